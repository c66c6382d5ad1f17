# Reviews

## 2027-01-08, at 6108c17
I found no bug.

### What I tried
- **The built server, beside a model of my own.** About 12,000 random requests from two owners, two developers and an observer, with corrections, hand-backs, new shares, closes and kills. They agreed on every refusal, turn and balance, and on Mix's figures. No closed period changed.
- **Callers.** A stranger, 220 requests for the next task sent 16 at a time, six corrections of one task at once, an invitation whose sender was disabled, and reasons of blanks, markup and 200 emoji.
- **The page, in Chromium.** A correction's form while its task was corrected, finished, handed back or taken again, and across a reload, Back, a restart and a demotion. The forms for an edit, the shares and a close while someone else changed what they showed. Also a double click, odd amounts and addresses, and the longest text on a phone.
- **Saved data.** A board that the first version saved opens, and can be corrected and refunded. A second server on the same folder is refused. So is a journal that was cut short after a clean stop. After a kill, the server starts on what's left of one, and says so in its output.
- **Size.** With 3,000 tasks and 2,500 corrections of a closed period's tasks, the board, Mix and Tasks each showed within a second.

### For the owner to decide
README.md or NOTES.md allows each of these, and I saw each happen. The worst is first. Three figures are the balances of legal, service and upkeep, where + is owed. "The start" has shares of 30, 40 and 30, with #1 (service, 3) and #2 (upkeep, 5) taken, and #3 (service, 5) and #4 (upkeep, 3) waiting.

1. **Undoing a correction after a write-off leaves a debt for work that nobody did.** From the start, correct #1 to 21, close the period carrying nothing, and correct #1 back to 3. The balances are -5.4, +10.8, -5.4. With neither correction they'd be 0, 0, 0. Service is refunded 18 points whose charge was already written off, and the form doesn't say that the task's period has closed. This is the open question in NOTES.md. Should the form warn, or such a correction be refused?
2. **An owner can make the log show someone else's name for what they did.** One owner corrected #1 and closed a period, and then renamed themselves "bea", like the other owner. The log and the task's history then said that bea did both. The renaming isn't logged, and no screen shows which account it was. Should renamings be logged, or names be unique?
3. **A developer can put other work in an old task's place, by its notes.** From the start, with a newer service task waiting, #3's author was refused a new title. They could still replace its notes and cut its size from 5 to 1, and it kept its place. The log shows both sizes, but doesn't show the old notes. Should the notes lock with the title?
4. **A role that a removed owner gave to someone else's invitee stays.** A invites X as an observer. B makes X an owner before X has accepted, and A then disables B. X's link still works, and X joins as an owner, since the invitation is A's. Should changing an invitee's role count as sending the invitation?
5. **Data from the first version escapes three rules,** as the end of README.md says. After an upgrade, a disabled owner's old invitation let a new owner in, a developer handed back a task that had been finished and reopened, and an author cut an owner's size of 13 to 1. If you have such data, withdraw the open invitations, since the first of these gives away the whole board.
