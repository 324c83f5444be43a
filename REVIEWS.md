# Reviews

## January 8, 2027, at c9b1ad6

Two bugs were found, neither of them in remembered labels. Each case was seen in the built page, in Chromium, and starts on the sample on March 1, 2027.

### Bugs

**1. Someone who is leaving is told that their mail is held until a day that it won't be.**

- **Input.** Give Kestrel Analytics a hold from March 1 to June 30. Give Alexandra Chen, of its staff, a last day of April 20. Then log "Alexandra Chen", and mark her message as sent. Change nobody's details after that.
- **Right answer.** The Desk and her message give a day no later than April 20. README.md says that a company's hold covers its staff "up to their own last day", and that a message "gives the day that it's held until". Both dates were in the register before the letter came.
- **What it did.** The Desk said "Hold until Jun 30, 2027", and her message said "held until June 30, 2027". On April 20, No. 22's dialog still said June 30. On April 21 it said "Its hold ended on Apr 15, 2027", and she had a final warning. With that marked, the letter was returned on April 28, nine weeks before the day that she was first given.
- That the hold stops on her last day is settled, and README.md warns that mail may then be overdue. The bug is the date that she's promised, which a test in `handling.tests` also expects.

**2. After a restore, a message that was never opened or copied is refused as changed.** This one is small, and loses nothing.

- **Input.** Press *Open in email* for Fernwood Studio, and don't mark it. Restore a backup of another register, whose first member, Acme, has a new letter. Press *Mark as sent* for Acme.
- **Right answer.** It's marked. README.md says "One that was never opened or copied can be marked as it's shown".
- **What it did.** It refused, with "That message has changed since you last opened or copied it, so do that again."

### For the owner to decide

These may be deliberate, and each could hurt someone.

1. **Should a remembered label still be picked once a namesake joins?** Remember "Priya K Nair" for Priya Nair, and then add a second Priya Nair at Kestrel. "Priya Nair" and "Priya J Nair" now ask, but "Priya K Nair" goes to the first as "One clear match", though her name fits it no better. Nothing warns of it. A remembered label also settles a tie that's already there, if that's at 80 or less: "Alex Chen, Flat 2" fits two members at 50, and goes to Alexandra once it's remembered for her.
2. **Should private mail be remembered for a company without a warning?** Remember "Private, Ms Jo Bloggs, Kestrel Analytics" for Kestrel. The notice says only that it's remembered. The next one is Kestrel's by Enter alone, and is in Ibrahim Sule's pickup.
3. **Should a tab from before remembered labels be able to erase them?** Leave a tab of the build at fdd8762 open, remember "Pixel Orchard" in a new one, and log an item in the old. The saved register then has no labels, and neither tab says so. README.md doesn't mention this. For now, reload every tab after an update.
4. **Should mail go back from someone who has asked for a hold?** Mark Dana Whitfield's warning, which says "let us know if you need more time", and give her a hold with no last day. Nos. 6 and 7 join *To return* on March 8 all the same, and their lines don't mention the hold. A hold from March 10 to 31 doesn't keep them off that list either.
5. **Should a notice of new mail allow for a return that has yet to begin?** Give Amara Diallo an instruction to return from March 5, and log a letter for her. Her message says "held until March 31, 2027", and it's under *To return* on March 5. The ticket settled this for a warning's date, but doesn't mention new mail.

Three gaps that are already settled were tried, and are as README.md says. "Mrs O Pryce" is assigned to Owen Pryce, staff may collect for a company that has left, and unsorted mail is offered for return with no warning.

### What else was tried, and held

- **Remembered labels:** remembering on the Desk and in a dialog, moving, removing, Undo, a reload, and a backup through Erase and Restore. Labels in five other scripts, and with odd spaces, apostrophes and symbols. Labels that are someone else's name. No. 16's shelf and No. 7's stamp.
- **The proved rules, in the built page:** 25 random registers of 80 items, against a separate model of README.md's rules. The returns, the bundles and their addresses, the items in messages, and a pickup all agreed.
- **Saving:** two tabs, Undo after another tab's change, full storage, a saved register that's cut short, and backups that are cut short, empty, older or inconsistent.
- **Entry:** double clicks on marking, sending and pickup, impossible and half-typed dates, odd email addresses and shelf codes, and printing a slip of 60 items.
- **Size:** with 500 members and 10,000 waiting items, each screen, a 2,200-character label and a handover of 2,000 items took under 2 s.
