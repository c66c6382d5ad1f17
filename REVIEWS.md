# Reviews

## 2027-01-08, at 6108c17
I found no bug.

### What I tried
- **The built server, beside a model of my own.** About 12,000 random requests from two owners, two developers and an observer, with corrections, hand-backs, new shares, closes and kills. They agreed on every refusal, turn and balance, and on Mix's figures. No closed period changed.
- **Callers.** A stranger, 220 requests for the next task sent 16 at a time, six corrections of one task at once, an invitation whose sender was disabled, and reasons of blanks, markup and 200 emoji.
- **The page, in Chromium.** A correction's form while its task was corrected, finished, handed back or taken again, and across a reload, Back, a restart and a demotion. The forms for an edit, the shares and a close while someone else changed what they showed. Also a double click, odd amounts and addresses, and the longest text on a phone.
- **Saved data.** A board that the first version saved opens, and can be corrected and refunded. A second server on the same folder is refused. So is a journal that was cut short after a clean stop. After a kill, the server starts on what's left of one, and says so in its output.
- **Size.** With 3,000 tasks and 2,500 corrections of a closed period's tasks, the board, Mix and Tasks each showed within a second.

### For the owner to decide
README.md or NOTES.md allows each of these, and I saw each happen. The worst is first. Three figures are the balances of legal, service and upkeep, where + is owed. "The start" has shares of 30, 40 and 30, with #1 (service, 3) and #2 (upkeep, 5) taken, and #3 (service, 5) and #4 (upkeep, 3) waiting.

1. **Undoing a correction after a write-off leaves a debt for work that nobody did.** From the start, correct #1 to 21, close the period carrying nothing, and correct #1 back to 3. The balances are -5.4, +10.8, -5.4. With neither correction they'd be 0, 0, 0. Service is refunded 18 points whose charge was already written off, and the form doesn't say that the task's period has closed. This is the open question in NOTES.md. Should the form warn, or such a correction be refused?
2. **An owner can make the log show someone else's name for what they did.** One owner corrected #1 and closed a period, and then renamed themselves "bea", like the other owner. The log and the task's history then said that bea did both. The renaming isn't logged, and no screen shows which account it was. Should renamings be logged, or names be unique?
3. **A developer can put other work in an old task's place, by its notes.** From the start, with a newer service task waiting, #3's author was refused a new title. They could still replace its notes and cut its size from 5 to 1, and it kept its place. The log shows both sizes, but doesn't show the old notes. Should the notes lock with the title?
4. **A role that a removed owner gave to someone else's invitee stays.** A invites X as an observer. B makes X an owner before X has accepted, and A then disables B. X's link still works, and X joins as an owner, since the invitation is A's. Should changing an invitee's role count as sending the invitation?
5. **Data from the first version escapes three rules,** as the end of README.md says. After an upgrade, a disabled owner's old invitation let a new owner in, a developer handed back a task that had been finished and reopened, and an author cut an owner's size of 13 to 1. If you have such data, withdraw the open invitations, since the first of these gives away the whole board.

## 2027-01-08, a second review, at 7961f5e
I found no bug. I looked where the review above didn't.

### What I tried
- **Accounts.** Inviting a member's address in another case, odd addresses, invitation and reset links across a disabling, a new password with a second session open, and ADMIN_EMAIL set to an invitee, a developer and a disabled owner. Disabling an owner ended all 600 of their invitations.
- **Mail, through a relay of my own.** With the relay down and the server killed, the open invitations arrived afterward, once each, and the ended ones never did. With a mail setting missing, inviting is refused.
- **The network, in Chromium.** Lost replies to a take, a new task and a close, with a kill or a 38-second outage in between for some. Each was saved once. A page from another origin couldn't take a task with a member's cookie.
- **The other forms.** A push, a withdrawal, a hand-back, a comment and a renaming while someone else changed what they showed. An edit whose card leaves its queue closes, and quotes what was typed. Also double clicks on Take and Finish, and another tab and Back after signing out.
- **Tasks and Log.** Every page of the log and of each sort, odd page numbers, and searches with punctuation and in several scripts.
- **Time.** Turns a minute either side of Monday 00:00 UTC, the twelfth week, a new year, and browsers at UTC-8 and UTC+14.
- **Size and disk.** With 6,000 tasks and ten tabs open, a take showed on another board within half a second. At a limit on file size, the write was refused with a reason, and every task that had been accepted was there after a kill.

I couldn't try out/backup or the Dockerfile, since `stet deploy` needs a tool that this copy of Stet lacks.

### For the owner to decide
These are on top of the five above. README.md or NOTES.md allows each, and I saw each happen. The worst is first. Each starts on a new board, and three figures are balances, as above.

1. **A removed owner can come back through a second account, and leave no line in the log.** B invites another of their own addresses as an owner, and accepts. A disables B. The second account then enables B and disables A, who needs another owner or a new ADMIN_EMAIL to get back in. README.md says to look through Team, but Team doesn't show who invited whom, and the log has none of this. Should changes to the team be logged?
2. **After a write-off, a developer can create a debt without any owner.** D adds and takes #1 (service, 21), and A closes the period carrying nothing. D hands #1 back and withdraws it. The balances go from 0, 0, 0 to -6.3, +12.6, -6.3, though no work was done. This is the first gap above, but any unfinished task can cause it, so settling the open question on corrections won't end it. Should only an owner hand back a closed period's task?
3. **A kind with a share of 0% can go before one that has a share.** Set the shares to 0, 50 and 50, and add #1 and #2 (service, 3) and #3 (legal, 21). They're taken as #1, #3, #2, since Upkeep's empty queue leaves Service ahead. An owner who sets 0% to pause a kind wouldn't expect that. Should such a kind wait until nothing else does?
4. **A kind that was the only one with work is shut out afterward.** Take 20 service tasks of 8 points while nothing else waits, and the balances are +48, -96, +48. Then add 20 legal, 20 service and one upkeep task, of 3 points each. Service gets none of the next 21 turns. Only a close or a push shortens that. Should a debt have a limit?
5. **An invitation that bounces looks like one that arrived.** The relay refused the address, and Team went on showing "Invited". Should it say that the mail failed?
