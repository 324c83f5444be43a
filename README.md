# Mailroom

A front desk register for a coworking space's mail. Type what's on an envelope, and it ranks the likely recipients from companies, staff, nicknames, trading names and past names. Then it says whether to hold, forward or return the item. It runs in the browser with no server, and opens on a made-up space that you can try and then erase.

It's written in Stet, whose pages are experimental. It has been tried only in Chromium.

    stet run --watch    # serves it at http://127.0.0.1:8080
    stet prove          # proves the claims
    stet test           # runs the tests, and with --scripts, those in test/ too
    stet release        # writes site/dist, for a host that serves index.html at every path

## Using it

- **Desk.** Type a label, with commas between its lines. The arrows pick a recipient, and Enter logs it. Write the item's number on it, and put it on the shelf that's shown.
- **Pickup.** Choose who's at the desk to gather all that they may collect, and to see what has to stay on those shelves.
- **Shelves.** Each pigeonhole shows its mail: red is overdue, amber is due within three days, green is held, and blue is to be forwarded or returned. A view such as *Overdue shelves* lights up the shelves to visit, and you can save your own. A large wall scrolls, so that the search stays in view.
- **Messages.** Open each one in your email program, or copy it, and then mark it as sent.
- **Outgoing.** Send today's bundles, print their slips, and record returns, one at a time or all at once. Each bundle and each return gives its shelf.
- **Members.** Keep each one's names, email address, plan, dated instructions, addresses and collectors, and remove their remembered labels.
- **Settings.** Set the building's address, and download or restore a backup. Before a restore, it says which mail that has left would be waiting again.

The latest change can be undone from its notice. Ctrl+K or ⌘K finds a person, and lists the other shortcuts.

## Remembered labels

Once you've chosen a recipient by hand, on the Desk or in an item's dialog, you can tick *Remember this label*. It starts unticked for each item, and is saved with the choice, under the same Undo. Nothing else remembers a label. If you forgot to tick it, open the item while it's still here.

- **A remembered label counts as their own name does:** as an exact match that scores 100. The ranking says that it was remembered, and so does the history of an item that it matches, even after the label is moved or removed.
- **The Desk still asks if there's a doubt,** going by the scores that the label would have today if it weren't remembered. So someone who joins later can raise one. The label stays remembered, and the notice warns if the Desk will ask. It asks if:
  - it's an exact match for someone else, or scores over 80 for them;
  - any two recipients share the top score, as for "Alex Chen, Flat 2";
  - it's remembered for a company, and a person scores as much or more;
  - it's remembered for a company, and has a title or a word such as "Private" that's no part of any of that company's names.
- **It's the whole label that's remembered,** with any title, "Ltd", "c/o" or building's address. Case, accents, punctuation and spacing don't count, but its words and their order do. Any punctuation but an apostrophe ends a word, so "K.Nair" is "K Nair", and "KNair" is another label. One with no letters or digits can't be remembered.
- **A label is remembered for one recipient at most.** Remembering it for someone else moves it, and the notice says from whom. Choosing someone else without the tick leaves it where it was.
- **Remembering, moving or removing a label changes no other label's match,** and no other item that's already logged, even one in the unsorted tray with the same label.
- **A recipient's page lists their labels,** and each can be removed. Backups keep them, and older registers and backups open with none.

## Messages and returns

**The page sends nothing itself, and can't know whether a message arrived.** It knows only that you marked one as sent, and counts a warning's seven days from then.

- **Anyone who gets mail may have an email address.** It needs one @ with text on both sides, and no spaces, commas or semicolons. Without one, their message can still be copied and marked. It never goes to an employer or a collector.
- **Each recipient with something to be told has one message,** about their own held mail, including what's due soon, overdue or can't be forwarded. It lists each item once, oldest first. A company's message never mentions its staff's mail.
- **New mail** is an item that isn't overdue, and that no message has told them of. It gives the day that it's held until, which is kept unless something is edited.
- **A final warning** is for an overdue item with no warning that counts. It gives the first day on which it may be returned: seven days from today, or the day after their grace ends if that's sooner.
- **Only an item's latest warning can count,** and only if it went to its present recipient, after the day that it's now held until. So a corrected recipient, or a hold that reaches the warning's day, calls for a fresh one.
- **A message that has changed since it was last opened or copied can't be marked,** until it's opened or copied again. That holds across tabs and reloads. A warning usually changes overnight, since its date does. One that was never opened or copied can be marked as it's shown, as after a phone call.
- **A warning's date doesn't allow for an instruction to return that has yet to begin,** or for a last day that's entered later. Either can send the mail back sooner.
- **Some messages have to be copied.** An address with a character such as < can't be opened from the page, and an email program may cut a very long message short.
- **An item's history keeps each message about it:** the day, whether it was a warning, and the recipient's name and address as they were then.
- **From the seventh day after a warning that counts,** an overdue item joins *To return*, and is still overdue on the shelves and in its dialog. *Return all* returns the list that was shown, with one Undo. If any of it may no longer go back, none does.
- **Unsorted mail, and mail that's marked for return** by an instruction or the end of the grace, goes back without a warning. That includes mail that you've moved to the unsorted tray. Any other item can be returned only by recording that its recipient refused it. A warning never delays a pickup or a bundle.
- **Registers and backups from before messages** open with no email addresses and nobody told, so their overdue mail needs a warning too.

## The rules that it keeps

The left column is proved for every register. The claims are in [site/src/rules](site/src/rules), starting from `register.stet`.

| Proved | Only tested |
|-|-|
| **A label whose names fit two members equally, and nobody better, is never assigned automatically, remembered or not.** Nor is one assigned automatically to a company if a person scores as much by name, or it's read as having a title or a mark of privacy that isn't in the company's names. Otherwise a new item is assigned automatically if, and only if, it has just one exact match, which leads every other by at least 20. Any other recipient is marked as chosen by hand. A recipient's present name, typed as it was entered, is an exact match for them that scores 100. | How any other label is read and scored, and what counts as exact, including hyphens, Care and Co. So it's only tested that two members who share a name tie on other spellings of it. Finding a label's titles, and which are part of a company's name. That a choice marked as by hand was really the manager's. |
| **A label is remembered for one recipient at most, and only by a choice by hand that asks for it.** It's then an exact match for them that scores 100, and is assigned by the rule above. Nobody else is assigned it automatically. Remembering, moving or removing it changes no other label's match, and no other item. An item keeps the record of whom its label was remembered for when it was logged. | Which spellings are the same label. That the box starts unticked, and that only a tick asks to remember. What the notice, the ranking, the history and the recipient's page say. |
| **Mail that's recorded as a person's is handed only to them, or to a collector that they named for that day.** A company's mail goes only to its named collectors, or to staff up to their own last day. A pickup gathers exactly what someone may collect, and they're never refused it. A handover is all or nothing. | That a label for a person is matched to them, and not to their company. That the dialog shows what was gathered, hands over what's ticked, and names what has to stay. That a collector's removal counts in every tab once it's saved. |
| **Each item is in at most one bundle,** and is listed there once. A bundle has one recipient's mail, and goes to their own address that's valid on the day it's sent. It needs an instruction to forward on that day, and a plan that forwards each item. Everything that's due is packed, and can be sent if nothing has changed since. | The Outgoing screen and the packing slips. |
| **Someone's mail goes back for just three reasons:** it's marked for return, it's recorded as refused by them, or it's overdue and a warning that counts is at least seven days old. *To return* lists exactly the mail that may go back for the first or the last of those. Returning that mail, or unsorted mail, is never turned down, and is all or nothing. | That Outgoing shows that list, and *Return all* takes what was shown. That only its button records a refusal. What an item's dialog says it's waiting for. |
| **No item or contact is dropped,** and no person becomes a company. An item's label, sender, kind and date stay as they were logged. The record of a message, a sent bundle or an item that has left never changes, though slips, and a history's lines other than messages, show people's present names. Removing an address or an instruction takes just that one off its list. | That the forms save what was entered, and that a valid contact is accepted. |
| **After a rename, a recipient's old name is one of their past names,** unless only its case or accents changed. | That a label that was an exact match for them still is, and that no name is added needlessly. |
| **Mail is held, forwarded or marked for return by the rules in the next section:** which instruction applies, when the grace ends, and how a hold stretches the plan's limit, and how a return that's to come cuts it short. Held mail is overdue exactly when that limit has passed. | The terms in the table of plans, which the proofs take as given. The reasons, lists and counts that are shown. |
| **Unless something is edited, mail is neither overdue nor marked for return on or before its "held until" day,** and can't be returned unless it's refused. It may be forwarded sooner, on an instruction. | That the Desk, an item's dialog, Shelves and a message's words show that day. |
| **A message lists only its own recipient's mail, and has their own email address or none.** It has each item that's new to them or needs a warning, once and oldest first, with its date as things stand that day. Only a message that's up to date can be marked as sent, and it's recorded on just its own items. | A message's words, its link and its copy. Which email addresses are accepted. That one which has changed since it was opened or copied is refused. |
| **Mail doesn't go back before the day that its final warning gave,** unless there's an instruction to return it, it's refused, its recipient is changed, or their details or their company's are edited. | |
| **Restore and Erase replace the register only after a yes.** Restore finds exactly the mail that has left, and would be waiting again. An item counts as the same if its number, label and day of receipt are. | That the question waits for its answer, and gives the count of that mail and its first ten numbers. That a yes is refused if that mail has changed unseen. |

**Checked each time a saved register or a backup is read:** every id refers to something, each forwarded item and its bundle name each other once and have the same recipient, collected mail has a recipient and was taken by a person, refused mail has a recipient, each remembered label has one too, and each contact's email address is well formed. If not, it's refused whole. Past matches, handovers, returns and addresses aren't checked again, since the names, collectors and addresses may have been edited since.

**Where the proofs stop:**

- **The rules protect the recipient that's recorded, who may be the wrong one.** The register can't check a choice by hand, and a remembered label repeats that choice. So private mail that's assigned to a company by hand can be collected by its staff. So can mail whose label is remembered for it, and names someone who isn't in the register, or who scores less than the company does. Mail that's moved to the unsorted tray has no recipient, so it can go back unwarned.
- **The register takes the manager's word** for who is at the desk, that a message was sent, and that an item was refused.
- **Undo, Restore and Erase replace the whole register,** so the rules about changes don't cover them.
- **The rules are told what day it is.** Reading the date is only tested. So are saving, sharing between tabs, forms that are left open, the warning about an unreadable register, and everything that's drawn.
- **A claim says nothing about a call that panics.** The page then undoes that action.
- **For whoever changes the code:** the claims on the `Register` type bind every method, including a new one. They don't bind a function in `register.stet` that isn't a method, or code that replaces the whole register. `package.stet` lists the few files that may save a choice by hand.

The scripts in [test](test) drive the built page, for what page tests can't show: the restore question's timing, a computer that wakes on a later day, storage that's really full, and 10,000 items and labels. They need node, and Chromium on the PATH.

## Where the brief was silent

- **All mail for a person is personal,** including that for their side business. So it's never forwarded to their employer's address, and is held if they have none of their own.
- **An automatic match** has to be the only exact one, and lead by 20 points in 100. Anything else, including a near tie, waits for the manager's choice, in the unsorted tray if need be.
- **A match is exact** if the label has a whole name, with no misspelling. An initial will do for a given name. Beside it there may only be their employer's name, or the whole of another of their own. A remembered label is exact too. A label of two words is read as one name, so "Sam Taylor" isn't taken for Sam of Taylor & Co.
- **A hyphenated name counts only whole,** and in its own order, with a hyphen or a space. So "Anna Jones" and "Anna Jones-Smith" rank Anna Smith-Jones, and ask. "M Kim" and "M J Kim" still do for Min-jun Kim. On a label, a hyphen with no spaces joins one name, so "Anna Smith-Jones" isn't taken for Anna Smith of Jones & Co.
- **A whole middle name may be left out.** The first of two unhyphenated surnames is taken for a middle name, so "María López" is assigned to María García López.
- **Titles and the order of words don't count in a name.** So "Mrs J Smith" is assigned to John Smith, and "James Martin" to Martin James. But a title or a word such as "Personal" in a business's name is part of it, next to the same word: "Dr Bike Ltd" is assigned to Dr Bike, while "Bike" and "Private, Dr Bike" ask. It adds nothing to the score, so "Personal Care Ltd" ties with any other member that has Care in its name.
- **Care and Co are names like any other,** except in "care of", and where "Co" or "& Co" follows a business's name. So "Mr Sam Co" and "Sam & Co" both ask.
- **Any name of a recipient's, typed as it was entered, is an exact match for them,** whatever words it has.
- **A new name keeps the old one as a past name,** for anyone but a visitor, so a label that was an exact match still is until one of their names is removed. Nothing is added if only case or accents changed, or if it's already a past name. A nickname counts with each surname, present or past.
- **The building's address is ignored when names are matched,** after the addressee, from the first line that has one of its numbers or is a whole line of it. So "George" is still a name in George Street.
- **Of two instructions or addresses that cover a day,** the one that began later wins, and then the one that was entered later. A person's own instruction comes before their employer's. Instructions also apply to mail that's already on the shelf.
- **A hold with a last day** stretches the plan's limit to that day, once it has begun. An open-ended one doesn't. A company's holds and other instructions cover its staff up to their own last day, and then stop. So such a hold stretches their limit no further than that day, and their mail may be overdue the next morning.
- **Mail is held until the day before an instruction to return would apply,** if that's sooner than its limit. *Due soon* goes by that day too.
- **Overdue mail stays** until the manager returns it, even once its warning has run out. Whatever is still here can be collected, even if it's marked to go.
- **After someone leaves,** their mail is handled as usual for the plan's grace period, and is then marked for return, whatever they asked. Staff leave when their company does, but may go on collecting its mail up to a last day of their own, if they have one.
- **Undo may bring back mail that has just left,** and Restore does once its warning is accepted. That mail can then go into another bundle, and a printed slip's number can be used again.
- **Nobody is deleted** from the directory. They're given a last day instead.
- **The four plans** are made up, and are fixed in `rules/plans.stet`:

| Plan | Holds mail for | Forwards | Grace after leaving |
|-|-|-|-|
| Hot desk | 14 days | nothing | 14 days |
| Resident desk | 30 days | letters and packets | 90 days |
| Private office | 45 days | everything | 365 days |
| Virtual office | 21 days | everything | 30 days |

The register is one value in this browser's storage, shared by its tabs. That has room for about 5 MB, and 10,000 items take about 2. A message about each of them takes about 1 more. The page warns if a save fails, and refuses an edit to someone's details if another tab has changed them since the form opened. If two tabs save within a few milliseconds of each other, one change may be lost.

**A tab that couldn't save goes on with its own changes, and saves them with the next one that there's room for.** But once another tab has saved anything, it refuses every change, including Undo and Restore, and says on every screen that it's out of date and needs a reload. Until then it shows the register as it had it, and its backup can still be downloaded. That backup lacks the other tab's work, so restoring it takes that work back.

**A form saves only to the person or item that it was opened for.** Restore, Erase and the Undo of either close every open form, in every tab, and clear a half-typed label. A tab that was asleep and missed one refuses its next change, and says why. Other changes leave a form usable. If Undo takes back a new person or item, a form lets go of them, and doesn't pass on to the next one to get their number. A tab that missed such an Undo refuses its next change too.

**If what's saved can't be read,** the page opens on the sample, and a tab that was already open goes on with what it had. A warning stays on every screen until a backup is restored or it's dismissed, and Undo of either brings it back. The warning and Settings offer each unread text as a download, exactly as it was saved. That text is never deleted, so if there's no room for a copy of it, no change can be saved.

## Limits

- **An old copy can block a new message.** If a message was opened or copied and never marked, that recipient's next one is refused as changed, even a month later. After a restore, so may that of whoever now has their place in the register. Open or copy the new one, and then mark it.
- **A tab of an older version can erase what it doesn't know of,** such as remembered labels, when it saves. Neither tab says so, so reload every tab after an update.
- **A hold doesn't always stop a return.** One with no last day, or one that has yet to begin, doesn't keep warned mail off *To return*, and the list doesn't mention it. To keep the mail, enter a hold that has begun and has a last day.
- **The register fills up,** at about 15,000 items with a message each. Nothing warns beforehand, and only Erase clears old mail, along with the members. A backup that's over the limit can be restored, but doesn't survive a reload.
- **A warning that went to a wrong address still counts.** Correcting the email address doesn't call for a new one, and the page can't send it again.
- **A change of shelf doesn't say which mail to move.** If someone's shelf or company is changed, the register gives the new shelf for mail that's still on the old one.
- **Visitors can share a name, with no warning.** Typing a new visitor's name always adds another person, so one collector's pickup may be split in two, and the list doesn't say which is which.

## Stet's parts

It uses the starter's look, data_table and its pagination, dialog, toasts, menus, tooltips, shortcuts, combobox, uploads, avatar and icons. These might have fitted, and were left:

- **combobox, for the ranking.** Its always-open list starts with the first option active, so Enter would settle a tie. The ranking is radio buttons, and the searches for a person are comboboxes.
- **MultiSelect, for names and collectors.** Each needs a kind or dates as it's entered.
- **data_table, for the messages.** Each is a letter to read, with no columns.
- **tabs, for saved views.** Often no view is selected, and your own views each have a delete button.
- **tree_view, panes and sortable.** The directory is two levels deep and needs columns, and nothing is resized or put in order by hand.
