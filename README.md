# Mailroom

Mailroom is a register for the front desk of a coworking space, where mail comes addressed to nicknames, side businesses and people who left last year. You type what's on an envelope, and it ranks the likely recipients and says whether to hold, forward or return the item. When someone comes to the desk, it gathers all that they may collect.

It runs in the browser with no server. It's written in Stet, whose pages are experimental, and has been tried only in Chromium.

## Try it

Run `stet run --watch`, and open http://127.0.0.1:8080. A first visit opens on a made-up space, whose dates are counted from that day.

1. On the Desk, type `Peggy Doyle`. It says "One clear match." and picks Margaret Doyle, whose nickname is Peggy.
2. Press Enter. It says "No. 22 is on shelf A2, for Margaret Doyle." You would write 22 on the envelope, and put it on that shelf.
3. When she comes for it, press *Pickup* and choose Margaret Doyle. It lists her own Nos. 21 and 22, and No. 11 for her company, Northlight Films.
4. Press *Hand over 3 items*. It says "Handed 3 items to Margaret Doyle."

Now type `Alex Chen`. It says "2 names fit equally, so the choice is yours." Pick one with the arrow keys, or press Enter to leave the item in the unsorted tray. When you're done, *Start your own register* erases the sample.

There are five more screens:

- **Shelves** shows each pigeonhole's mail. Red is overdue, amber is due soon, green is held, and blue is to be forwarded or returned. A view such as *Overdue shelves* lights up the shelves to visit, and you can save your own. A large wall scrolls, so that the search stays in view.
- **Messages** has what each recipient needs to be told.
- **Outgoing** sends today's bundles, prints their slips and records returns. It gives the shelf for each.
- **Members** keeps each one's names, email address, plan, instructions, addresses and collectors.
- **Settings** has the building's address, and downloads or restores a backup.

The latest change can be undone from its notice, unless another tab has made one since. Ctrl+K or ⌘K finds a person, and lists the other shortcuts.

## What's proved, and what's only tested

The left column is proved for every register. Its terms are explained by topic below.

| Proved | Only tested |
|-|-|
| **A label whose names fit two members equally, and nobody better, is never assigned automatically, remembered or not.** Given the scores, a new item is assigned just when [the rule for a match](#matching-a-label) says so. Any other recipient is marked as chosen by hand. | How a label is read and scored, what's exact, and which titles it has. So it's only tested that namesakes tie on other spellings. Which reason the Desk gives for asking, and that a choice by hand was really yours. |
| A recipient's present name, typed as it was entered, is an exact match that scores 100. A rename keeps the old name, apart from its case and accents. | That the same goes for their other names, that an exact match survives a rename, and that no name is added needlessly. |
| A label is remembered only by a choice that asks for it, and for one recipient. It counts as their name, and nobody else is assigned it automatically. Remembering, moving or removing it changes no other label's match, and no other item. | Which spellings are the same label, and that only a tick asks to remember. |
| **A person's mail is handed only to them, or to a collector that they named for that day.** A company's goes only to its collectors and present staff. A pickup gathers exactly what someone may collect, and they're never refused it. A handover is all or nothing. | That a person's label is matched to them, and not to their company. That the dialog hands over what's ticked, and that a collector's removal counts in every tab once it's saved. |
| **Each item is in at most one bundle, which goes to its recipient's own address for that day.** A bundle has one recipient's mail, lists each item once, and needs an instruction and a plan that forward it. All that's due is packed, and can be sent if nothing has changed since. | The packing slips. |
| Mail is held, overdue, forwarded or marked for return by [the rules for that](#holding-and-forwarding). Unless something is edited, it's neither overdue nor marked for return through its "held until" day, though an instruction may forward it sooner. | The terms in the table of plans, which the proofs take as given. |
| Someone's mail goes back only for [the three reasons](#returns). *To return* lists exactly the mail that may go for the first two. Returning that mail, or unsorted mail, is all or nothing, and is never turned down. | That *Return all* takes what was shown, and that only its button records a refusal. |
| Mail doesn't go back before the day that its final warning gave, unless there's an instruction to return it, it's refused, its recipient is changed, or their details or their company's are edited. | That the message's words give that day. |
| A message has just its own recipient's address, and just their items that are new or need a warning. It lists each once, oldest first, with that day's dates. Only an up-to-date message can be marked as sent, and it's recorded on just its own items. | Its words, link and copy. Which email addresses are accepted. That it's refused if it has changed since it was opened or copied. |
| No item or contact is dropped, and no person becomes a company. An item keeps its label, sender, kind and date, and whom its label was remembered for. The record of a message, a sent bundle or an item that has left never changes. Removing an address or an instruction takes just that one off its list. | That the forms save what was entered, and accept a valid contact. |
| Restore and Erase replace the register only after a yes. Restore finds exactly the mail that would be waiting again. | That the question waits for its answer, and that a yes is refused if that mail has changed unseen. |

Everything that's drawn is only tested. So are reading the date, saving, sharing between tabs, forms that are left open, and the warning about an unreadable register. The proofs also stop in these places:

- **They protect the recipient that's recorded, who may be the wrong one.** If you assign private mail to a company, its staff can collect it. A remembered label repeats that choice, even if it names someone who isn't in the register, or who scores less than the company does.
- **The register takes your word** for who is at the desk, that a message was sent, and that an item was refused.
- **Undo, Restore and Erase replace the whole register,** so the rules about changes don't cover them.
- **A claim says nothing about a call that panics.** The page then undoes that action.

## The rules

### Members and their names

A recipient is a company, one of its staff, or a member in their own right. Staff share their company's plan and shelf. A visitor only collects, and gets no mail. Nobody is deleted, so give someone who leaves a last day.

A recipient may have nicknames, trading names and past names. A nickname counts with each of their surnames, present or past. A rename keeps the old name as a past one, unless it already is one or only its case or accents changed. So a label that was an exact match stays one until a name is removed. Slips and histories show people's present names, except in the record of a message.

### Matching a label

Type a label with commas between its lines. Each recipient's *score* is the percentage of it that their names account for. The Desk assigns the item by itself if all of these hold, and otherwise asks:

- Just one recipient is an exact match, and they lead every other by at least 20.
- No two recipients share the top score by name.
- If the match is a company, no person scores as much by name. Nor does the label have a title, or a word such as "Private", that's no part of the company's names.

A match is *exact* if the label has a whole name of theirs, with no misspelling. Beside it there may only be their employer's name, or the whole of another of their own. Any name of theirs that's typed as it was entered is exact, whatever words it has. Other labels are read like this:

- **An initial will do for a given name, and a middle name may be left out.** The first of two unhyphenated surnames is taken for a middle name, so "María López" is assigned to María García López.
- **A label of two words is one name,** so "Sam Taylor" isn't taken for Sam of Taylor & Co.
- **A person's title and the order of words don't count.** So "Mrs J Smith" is assigned to John Smith, and "James Martin" to Martin James.
- **A title in a business's name is part of it,** next to the same word, and so is a word such as "Personal". "Dr Bike Ltd" is assigned to Dr Bike, while "Bike" and "Private, Dr Bike" ask. Such a word adds nothing to the score, so "Personal Care Ltd" ties with any other member that has Care in its name.
- **A hyphenated name counts only whole and in order,** with a hyphen or a space. "Anna Jones" and "Anna Jones-Smith" rank Anna Smith-Jones, and ask. "M Kim" and "M J Kim" still do for Min-jun Kim. On a label, a hyphen with no spaces joins one name, so "Anna Smith-Jones" isn't taken for Anna Smith of Jones & Co.
- **Care and Co are names like any other,** except in "care of", and where "Co" or "& Co" follows a business's name. So "Mr Sam Co" and "Sam & Co" both ask.
- **The building's address is ignored** after the addressee, from the first line that has one of its numbers or is a whole line of it. So "George" is still a name in George Street.

### Remembered labels

When you choose a recipient by hand, on the Desk or in an item's dialog, you can tick *Remember this label*. The box starts unticked, and is saved with the choice, under the same Undo. If you forgot to tick it, open the item while it's still here.

- **The label then counts as an exact match for them that scores 100.** The ranking says that it was remembered. So does the history of an item that it matched, even after the label is moved or removed.
- **The rule for a match still applies,** and "by name" means the scores that the label would have today if it weren't remembered. So "Alex Chen, Flat 2" still asks, and someone who joins later can raise a doubt. The label stays remembered, and the notice warns if the Desk will ask.
- **It's the whole label that's remembered,** with any title, "Ltd", "c/o" or address. Its words and their order count, but case, accents, punctuation and spacing don't. Any punctuation but an apostrophe ends a word, so "K.Nair" is "K Nair", and "KNair" is another label. One with no letters or digits can't be remembered.
- **Remembering it for someone else moves it,** and the notice says from whom. Choosing someone else without the tick doesn't. An item with the same label that's already in the unsorted tray stays there.
- **A recipient's page lists their labels,** and each can be removed. Backups keep them.

### Holding and forwarding

Mail is held, unless there's an instruction to forward or return it. Instructions also apply to mail that's already on the shelf. The four plans are made up, and are fixed in `site/src/rules/plans.stet`.

| Plan | Holds mail for | Forwards | Grace after leaving |
|-|-|-|-|
| Hot desk | 14 days | nothing | 14 days |
| Resident desk | 30 days | letters and packets | 90 days |
| Private office | 45 days | everything | 365 days |
| Virtual office | 21 days | everything | 30 days |

- **Of two instructions or addresses that cover a day,** the one that began later wins, and then the one that was entered later.
- **A company's instructions cover its staff** up to their own last day, but a person's own instruction comes first.
- **Mail is held until the plan's limit.** A hold with a last day stretches the limit to that day, once it has begun. A company's hold stretches it no further than a person's own last day, so their mail may be overdue the next morning.
- **It's held no later than** the end of the grace, or the day before an instruction to return would apply. Mail is *due soon* on its last day and the three before, and held mail is *overdue* after it.
- **Mail that's to be forwarded is held** if the plan doesn't forward its kind, or they have no address of their own for that day. An employer's address is never used.
- **After someone leaves,** their mail is handled as usual for the plan's grace, and is then marked for return, whatever they asked. Staff leave when their company does.

### Pickups

All mail for a person is personal, including that for their side business. Staff may collect their company's mail up to a last day of their own, even if the company has left. Whatever is still here can be collected, even if it's marked to go. The dialog also names the mail that has to stay on those shelves.

### Messages

The page sends nothing itself, and can't know whether a message arrived. Open each one in your email program or copy it, send it, and then mark it as sent.

- **Each recipient has at most one message,** about their own held mail, including what's overdue or can't be forwarded. It never goes to an employer or a collector, and a company's never mentions its staff's mail.
- **An email address is optional.** It needs one @ with text on both sides, and no spaces, commas or semicolons. Without one, a message can still be copied and marked.
- **New mail** is an item that isn't overdue, and that no message has told them of. The message gives the day that it's held until.
- **A final warning** is for an overdue item with no warning that counts. It gives the first day on which the item may be returned. That's seven days from today, or the day after their grace ends if that's sooner.
- **Only an item's latest warning can count,** and only if it went to its present recipient, after the day that it's now held until. So a corrected recipient, or a hold that reaches the warning's day, calls for a fresh one.
- **A message that has changed since it was last opened or copied can't be marked** until you do that again, in any tab and after a reload. A warning usually changes overnight, since its date does. One that was never opened or copied can be marked as it's shown, as after a phone call.
- **An item's history keeps each message about it,** with the day, whether it was a warning, and the recipient's name and address as they were then.

### Returns

Someone's mail can go back for three reasons:

1. It's marked for return, by an instruction or the end of the grace.
2. It's overdue, and a warning that counts was marked as sent at least seven days ago.
3. You record in its dialog that they refused it.

Mail joins *To return* on Outgoing for either of the first two, and stays until you return it. Warned mail is still shown as overdue elsewhere, and a warning never delays a pickup or a bundle. *Return all* returns the list that was shown, with one Undo. Unsorted mail can go back at any time with no warning, even if you moved it to the tray yourself.

### Saving, tabs and backups

The register is kept in this browser's storage, and its tabs share it.

- **A form saves only to the person or item that it was opened for.** Restore, Erase and the Undo of either close every form in every tab, and clear a half-typed label. If Undo takes back a new person or item, a form lets go of them. A tab that slept through any of these refuses its next change, and says why. Other changes leave a form usable.
- **An edit to someone's details is refused** if another tab has changed them since the form opened.
- **A tab that couldn't save says so,** goes on with its changes, and saves them with the next one that there's room for. Once another tab has saved anything, it's out of date, and refuses every change until it's reloaded, including Undo and Restore. It says so on every screen, and still shows the register as it had it. Its backup can be downloaded, but restoring that takes back the other tab's work.
- **Undo and Restore may bring back mail that has left.** That mail can go into another bundle, and a printed slip's number can be used again. Restore first gives its count and its first ten numbers. An item counts as the same if its number, label and day of receipt are.
- **A register or a backup is refused whole if it's inconsistent.** Each time one is read, every id has to refer to something, and every email address has to be well formed. A forwarded item and its bundle must name each other once, and have the same recipient. Collected mail, refused mail and remembered labels must have a recipient, and a collector must be a person. Past matches, handovers, returns and addresses aren't checked again, since the details may have been edited since.
- **If what's saved can't be read,** the page opens on the sample, and an open tab goes on with what it had. A warning stays on every screen until you restore a backup or dismiss it, and Undo of either brings it back. The warning and Settings offer each unread text as a download, exactly as it was saved. That text is never deleted, so no change can be saved if there's no room for a copy of it.
- **Older registers and backups still open,** without the email addresses, messages or remembered labels that came later. So their overdue mail needs a warning too.

## Limits

- **The register fills up.** There's room for about 5 MB. It takes about 2 MB for 10,000 items, and 1 MB more for a message about each. So it's full at about 15,000 items with a message each, which is some 14 months at 50 each working day. Nothing warns beforehand, and only Erase clears old mail, along with the members. A backup that's over the limit can be restored, but doesn't survive a reload.
- **One change may be lost** if two tabs save within a few milliseconds of each other.
- **A tab of an older version can erase what it doesn't know of,** such as remembered labels, when it saves. Neither tab says so, so reload every tab after an update.
- **A hold doesn't always stop a return.** One with no last day, or one that has yet to begin, doesn't keep warned mail off *To return*, and the list doesn't mention it. To keep the mail, enter a hold that has begun and has a last day.
- **A warning's date can be too late.** It doesn't allow for an instruction to return that has yet to begin, or for a last day that's entered later.
- **A warning that went to a wrong address still counts.** Correcting the email address doesn't call for a new one, and the page can't send it again.
- **An old copy can block a new message.** If a message was opened or copied and never marked, that recipient's next one is refused as changed, even a month later. After a restore, so may that of whoever now has their place in the register. Open or copy the new one, and then mark it.
- **Some messages have to be copied.** An address with a character such as < can't be opened from the page, and an email program may cut a very long message short.
- **A change of shelf doesn't say which mail to move.** If someone's shelf or company is changed, the register gives the new shelf for mail that's still on the old one.
- **Visitors can share a name, with no warning.** Typing a new visitor's name always adds another person, so one collector's pickup may be split in two, and the list doesn't say which is which.
- **The search on Shelves finds "16", but not "No. 16".**

## Changing the code

    stet prove          # proves the claims
    stet test           # runs the tests, and with --scripts, those in test/ too
    stet release        # writes site/dist, for a host that serves index.html at every path

The rules and their claims are in [site/src/rules](site/src/rules), starting from `register.stet`. A label is read by `labels.stet`, scored by `scoring.stet` and ranked by `candidates.stet`, and `matching.stet` decides whether to ask, and why. The screens make every change through `store.stet`, which saves it by way of `saving/`.

The claims on the `Register` type bind every method, including a new one. They don't bind a function in `register.stet` that isn't a method, or code that replaces the whole register. So `package.stet` lists the few files that may save a choice by hand, or change more than the register. The spec functions and the tests' plain models repeat the code on purpose, so don't merge them with it.

The page tests share `steps.tests`, `form_fields.tests` and `sample_pages.tests`. The scripts in [test](test) drive the built page, and need node, and Chromium on the PATH. They cover the restore question's timing, a computer that wakes on a later day, storage that's really full, and 10,000 items and labels.

Of Stet's parts, the page uses the starter's look, data_table and its pagination, dialog, toasts, menus, tooltips, shortcuts, combobox, uploads, avatar and icons. These might have fitted, and were left:

- The ranking is radio buttons, since a combobox starts with its first option active, and Enter would settle a tie.
- Names and collectors don't use MultiSelect, since each needs a kind or dates as it's entered.
- Messages aren't in a data_table, since each is a letter with no columns.
- Saved views aren't tabs, since often none is selected, and your own each have a delete button.
- Nothing uses tree_view, panes or sortable. The directory is two levels deep and needs columns, and nothing is resized or put in order by hand.
