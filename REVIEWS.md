# Reviews

## January 8, 2027, at c9b1ad6

Two bugs were found, neither of them in remembered labels. Each case was seen in the built page, in Chromium, and starts on the sample on March 1, 2027.

### Bugs

**1. Someone who is leaving is told that their mail is held until a day that it won't be.**

- **Input.** Give Kestrel Analytics a hold from March 1 to June 30. Give Alexandra Chen, of its staff, a last day of April 20. Then log "Alexandra Chen", and mark her message as sent. Change nobody's details after that.
- **Right answer.** The Desk and her message give a day no later than April 20. README.md says that a company's hold covers its staff "up to their own last day", and that a message "gives the day that it's held until". Both dates were in the register before the letter came.
- **What it did.** The Desk said "Hold until Jun 30, 2027", and her message said "held until June 30, 2027". On April 20, No. 22's dialog still said June 30. On April 21 it said "Its hold ended on Apr 15, 2027", and she had a final warning. With that marked, the letter was returned on April 28, nine weeks before the day that she was first given.
- That the hold stops on her last day is settled, and README.md warns that mail may then be overdue. The bug is the date that she's promised, which a test in `handling.tests` also expects.

**2. After a restore, a message that was never opened or copied is refused as changed.** This one is small, and loses nothing.

- **Input.** Press *Open in email* for Fernwood Studio, and don't mark it. Restore a backup of another register, whose first member, Acme, has a new letter. Press *Mark as sent* for Acme.
- **Right answer.** It's marked. README.md says "One that was never opened or copied can be marked as it's shown".
- **What it did.** It refused, with "That message has changed since you last opened or copied it, so do that again."

### For the owner to decide

These may be deliberate, and each could hurt someone.

1. **Should a remembered label still be picked once a namesake joins?** Remember "Priya K Nair" for Priya Nair, and then add a second Priya Nair at Kestrel. "Priya Nair" and "Priya J Nair" now ask, but "Priya K Nair" goes to the first as "One clear match", though her name fits it no better. Nothing warns of it. A remembered label also settles a tie that's already there, if that's at 80 or less: "Alex Chen, Flat 2" fits two members at 50, and goes to Alexandra once it's remembered for her.
2. **Should private mail be remembered for a company without a warning?** Remember "Private, Ms Jo Bloggs, Kestrel Analytics" for Kestrel. The notice says only that it's remembered. The next one is Kestrel's by Enter alone, and is in Ibrahim Sule's pickup.
3. **Should a tab from before remembered labels be able to erase them?** Leave a tab of the build at fdd8762 open, remember "Pixel Orchard" in a new one, and log an item in the old. The saved register then has no labels, and neither tab says so. README.md doesn't mention this. For now, reload every tab after an update.
4. **Should mail go back from someone who has asked for a hold?** Mark Dana Whitfield's warning, which says "let us know if you need more time", and give her a hold with no last day. Nos. 6 and 7 join *To return* on March 8 all the same, and their lines don't mention the hold. A hold from March 10 to 31 doesn't keep them off that list either.
5. **Should a notice of new mail allow for a return that has yet to begin?** Give Amara Diallo an instruction to return from March 5, and log a letter for her. Her message says "held until March 31, 2027", and it's under *To return* on March 5. The ticket settled this for a warning's date, but doesn't mention new mail.

Three gaps that are already settled were tried, and are as README.md says. "Mrs O Pryce" is assigned to Owen Pryce, staff may collect for a company that has left, and unsorted mail is offered for return with no warning.

### What else was tried, and held

- **Remembered labels:** remembering on the Desk and in a dialog, moving, removing, Undo, a reload, and a backup through Erase and Restore. Labels in five other scripts, and with odd spaces, apostrophes and symbols. Labels that are someone else's name. No. 16's shelf and No. 7's stamp.
- **The proved rules, in the built page:** 25 random registers of 80 items, against a separate model of README.md's rules. The returns, the bundles and their addresses, the items in messages, and a pickup all agreed.
- **Saving:** two tabs, Undo after another tab's change, full storage, a saved register that's cut short, and backups that are cut short, empty, older or inconsistent.
- **Entry:** double clicks on marking, sending and pickup, impossible and half-typed dates, odd email addresses and shelf codes, and printing a slip of 60 items.
- **Size:** with 500 members and 10,000 waiting items, each screen, a 2,200-character label and a handover of 2,000 items took under 2 s.

## January 8, 2027, second review, at 247fd85

This one looked where the first didn't, and found four more bugs. The code hasn't changed, so the first review's bugs and questions are still open. Each case was seen in the built page, in Chromium, and starts on the sample on March 1, 2027.

### Bugs

**1. Half of a hyphenated name counts as all of it, so a stranger's mail is assigned automatically.**

- **Input.** Add a member in their own right, Anna Smith-Jones, with an address and an instruction to forward. Type "Anna Jones", and press Enter.
- **Right answer.** The Desk ranks her, and asks, as it does for "Anna Smith". README.md says that a match is exact "if the label has a whole name", and makes an exception only for an initial.
- **What it did.** It said "One clear match" at 100%, and logged No. 22 as hers. The letter then went to her address in bundle 2. "Mrs A Jones" is picked for her too, as is "Min Kim" for Min-jun Kim, and "María López" for María García López.
- A test in `names.tests` lets a label leave out middle names, which README.md doesn't mention. What's left out here is part of a surname or of a given name.

**2. A name with "Care" or "Co" in it goes to the wrong member, or finds nobody.**

- **Input.** Type "Mr Sam Care", and press Enter. Then add the companies Bluebird Ltd and Personal Care Ltd, and type "Bluebird Care Ltd" and "Personal Care Ltd".
- **Right answer.** The first two ask, as "Sam Taylor" does, since README.md allows nothing beside a name but an employer's name or another of their own. The third ranks Personal Care Ltd first, since it's that member's name to the letter.
- **What it did.** Mr Care's letter was assigned to Samuel Okafor, and was in his pickup as "Their own mail". "Mr Sam Co" is picked for him too. "Bluebird Care Ltd" was "One clear match" for Bluebird Ltd. "Personal Care Ltd" got "Nobody in the register fits this label", and went to the unsorted tray, from which it can be returned unwarned.

**3. After a failed save, a tab hands personal mail to a collector who has been removed.** This takes full storage and two tabs.

- **Input.** Fill the storage, as in question 1 below, and log items in one tab until it warns that it couldn't save. In a second tab, remove Leo Marsh as Priya Nair's collector, which is saved. In the first, start a pickup for Leo, and hand over.
- **Right answer.** He's refused, or the tab says that it's out of date. SPEC.md releases personal mail "only to its addressee or their named collector", and README.md says that the register is shared by the browser's tabs.
- **What it did.** It offered No. 10 "As named collector for Priya Nair", and said "Handed 1 item to Leo Marsh". Its warning said only that its own changes couldn't be saved, and the second tab had no warning. When the storage was filled with other data and then cleared, the first tab still couldn't save.

**4. A copy of an old message blocks a new one, a month later.** This is small, and loses nothing. It's like the first review's bug 2, but needs no restore.

- **Input.** Copy Owen Pryce's message, and don't mark it, since he comes for No. 8. Hand that over. On April 1, log "Owen Pryce", and press *Mark as sent*.
- **Right answer.** It's marked. The message is about No. 22 alone, and README.md says "One that was never opened or copied can be marked as it's shown".
- **What it did.** It refused, with "That message has changed since you last opened or copied it, so do that again."

### For the owner to decide

1. **What should the desk do once the register is full?** README.md gives the limit of about 5 MB. Collected letters with an address on the label and one message each filled it at about 15,150 items, which is some 14 months at 50 each working day. Nothing warns beforehand, and mail that has left can't be cleared, except by Erase, which takes the members too. The warning says to download a backup, but one that's over the limit is no way out. Restoring it in a fresh browser said "Restored the backup", with the same warning, and a reload showed the sample.
2. **Should a warning count if it went to the wrong email address?** Mark Dana Whitfield's warning, and correct her address on March 2, as you would after a bounce. She has no new message, so the page can't send the warning again, and Nos. 6 and 7 join *To return* on March 8.
3. **Should a change of shelf say which mail to move?** Change Priya Nair's company to Kestrel Analytics. The notice says only "Saved Priya Nair". No. 10 was put on A1, but her pickup now looks for it on A4. Samuel Okafor's pickup from A1 no longer names it among the mail to leave there.
4. **Should a new visitor be allowed a name that's already in the register, with no warning?** On Owen Pryce's page, add a collector by typing "Leo Marsh" as a new visitor. Pickup then has two lines that read "Leo Marsh, Visitor, 1 item". If they're one man, each gathers only part of what he may collect. If they're two, the list doesn't say which is which.

### What else was tried, and held

- **Names:** Hindi, Thai and Japanese names that differ by one mark, "Soren Weiss" for Søren Weiß, full-width letters, soft hyphens, and a surname first. Labels with markup, control characters or broken Unicode, through a reload.
- **Shelves and Members:** search, status filters, six sort orders, a saved view whose shelf is renamed, and nonsense in the page's address. One nuisance is that the search on Shelves finds "16", but not "No. 16" or a shelf such as "A1".
- **Entry:** the browser's Back button with a form open, shortcuts inside a dialog, holding Enter down, double clicks that open a dialog under the pointer, and years of two or five digits.
- **Dates and messages:** midnight in four time zones, with clock changes and a leap day, browsers in four languages, and an email link whose sender has &, #, % and "?cc=".
- **Saving:** killing the browser 0.3 s after an item was logged lost nothing. A tab that had failed to save didn't overwrite another tab's work.
- **Layout:** no screen overflows sideways at 390 pixels.
