# Notes

## Open questions
There are none.

## Rules that always hold

### Who may do what
- A visitor, or someone who has been disabled, sees nothing but the forms for signing in.
- An observer sees the board, the mix of every period, every task and the log, and changes none of them.
- A developer also adds tasks, comments on any, takes the next one, and finishes or reopens their own. They may have several in hand.
- A developer edits or withdraws a task only if they added it, and it's waiting and hasn't been pushed ahead. They can't change its title while a newer task of its kind is waiting, urgent or not. Nor can they ever change a size that an owner has changed, by an edit or a correction. The size that a task is added with isn't a change.
- A developer hands back a task only if it's theirs, its period is still open, nobody has finished it since they took it, and they neither hold nor have finished one that they took later. So one who took #1, #2 and #3 can hand back #3 and then #2, but can't hand back #2 and keep #3. What their colleagues have taken since doesn't count.
- A product owner can do all that to anyone's task, without those limits. Only they set the shares, close a period, push a task ahead or put it back, move one to another kind, restore a withdrawn one, correct a size, manage the team and see email addresses.

### The team
- People join only by an owner's invitation. It belongs to whoever sent it last, whom Team shows even after it's accepted.
- An invitee joins in the role that their invitation gave. Until they've accepted, only sending it again changes that.
- When an owner is disabled or demoted, each of their invitations that hasn't been accepted ends for good, as if it had been withdrawn.
- An owner can't demote or disable themselves, so one is always left.

### The order
- Work that an owner has pushed ahead goes first, in the order of each task's latest push.
- Otherwise the next task is the oldest waiting one in the kind that's most points short of its share, by the open period's balances. A kind with nothing waiting is skipped, but one with a share of 0% isn't. A tie goes to the larger share, and then to the older task.
- Nobody gets any task but the next one, nobody takes one in another's name, and no two developers get the same one.
- A task's place in its queue goes by when it was first added, even after it has been handed back, restored or moved to another kind. No task is ever deleted.

### The accounts
- The shares are whole percentages that add up to 100.
- When a task is taken, urgent or not, its kind is charged its points, and each kind is due its share of them. The task always counts under the shares that held then. Finishing or reopening it moves nothing.
- A kind's balance is what it brought forward, plus its due, less what it took, plus its adjustments. Due and taken count only the period's own tasks.
- What some kinds are owed is exactly what the others are ahead by.
- Only a close writes a debt off. A kind that has nothing waiting goes on earning its share, and may get many turns in a row when its work arrives.
- Every bar of percentages that isn't empty adds up to 100. Each part is rounded down, and what's left goes, one each, to the parts that lost most. A tie goes in the order legal, service, upkeep.

### Hand-backs, corrections and adjustments
- A hand-back reverses all that a task has been charged, however often it was corrected. The task then waits at its present size, still urgent if it was, and whoever takes it next starts afresh.
- A correction gives a task that's in progress or done a different size, with a reason, and may be repeated. That's the only edit that can be made to such a task. Its kind is charged or refunded the difference, and each kind gains or loses its share of that. Correcting it back undoes that exactly, though what a close has written off in between stays written off.
- If the task was taken in the open period, either of those changes that period's due, taken and urgent points.
- If its period has closed, the whole amount goes into the open period as an *adjustment*, whatever has been written off since. Only an owner makes one. Before they confirm, the dialog names the closed period, says that what was written off stays written off, and shows the three balances that would result.

### Periods
- One period is always open. An owner may close it, even if it's empty, and the next begins at once. Nothing closes by itself, and a close can't be undone.
- A task belongs to the period in which it was taken, wherever it's finished.
- At a close, a kind that's owed carries what the owner enters, from 0 to all that it's owed, to a hundredth of a point.
- The kinds that are ahead carry the same total between them, in proportion to how far ahead each is. If there are two, the earlier in the order legal, service, upkeep is rounded toward 0 to a hundredth, and the other takes the remainder.
- The next period brings forward exactly what was carried, and the rest is written off. So a close never leaves a kind owed more, further ahead, or on the other side of its share. It changes no task or share.
- A closed period's figures never change.

### The log
- Every change to a task, the shares or the team, and every close, is logged under the name of whoever made it. The log is never rewritten.
- A request that's refused changes and logs nothing, and one that changes nothing logs nothing.
- A correction's line has both sizes and the reason.
- The changes to the team are an invitation, its withdrawal, a change of role, a disabling, an enabling and a renaming. The line names its subject as they were called then, gives the old and new roles or names, and says so if an owner renamed themselves. It has no email address.

## Other rules

### Limits and starting values
- A task's size is 1, 2, 3, 5, 8, 13 or 21 points.
- A title has up to 120 characters, its notes 2,000, a comment 1,000, the reason for a push or a correction 200, and a period's name 60. Only the notes may be blank.
- There's no limit on the number of tasks or comments, and periods' names needn't be unique.
- Every owner that ADMIN_EMAIL adds starts as "Product owner".
- The first period begins with the log's first entry, which may be a change to the team. So a board on which nothing has happened shows no date for it.

### Screens that are out of date
- The button takes whichever task is next when the server gets the request, which may not be the one that was on the screen. The page says which it was.
- A decision about a task is refused if the task has changed since the person's screen showed it, even if it has changed back. A comment isn't a change.
- A close is refused if the period has been closed since the form showed it, or if any kind's brought forward, due, taken, urgent points or adjustments differ from the form's. New shares don't refuse it, and the period records those that hold as it closes.
- An adjustment is refused if the task's period has closed and the dialog hadn't yet said so. The dialog keeps its balances current, and a change in those doesn't stop a press.
- If a task changes under the form for its correction, or the figures under the form for a close, the form shows that, stops the next press and keeps what was typed.
- On the board, the dialog for a correction or a hand-back closes if its card leaves In progress. A done task is corrected from its own screen.

### Tasks and forms
- The page offers a person only the moves that they may make, and the server says why it refuses any other.
- A withdrawn task is no longer urgent.
- An edit that changes anything that the person may not is refused whole. The form says which fields they can't change, and why. If one locks after they've changed it, their change stays in the form, and Save is refused until they put it back.
- The form for a correction shows the task's size and status.
- In the form for a close, each amount follows all that its kind is owed, until another is typed. It may have a decimal point or a decimal comma, but no mark for thousands.
- Before Team disables or demotes someone whom it's showing as an owner, it says that their invitations will end, and asks.

### What the log and the charts show
- An acceptance isn't logged, and nor is an invitation that ends with its sender's removal. One that's sent again is, with the role that it had, and the name if that differs.
- The log shows tasks by their present titles.
- The board and Mix show the open period. Mix also has each closed period, newest first, and all time, each at its own address.
- All time and Week by week count each task that's now taken once, at its present size, whichever period it's in. All time adds what has been written off. A task is in the week when it was taken, and weeks begin on Monday at 00:00 UTC.
- The board numbers the next 20 turns. The charts cover the last 40 turns and 12 weeks, whichever periods those are in, and a closed period has neither chart.
- Turn by turn marks each close among its turns, and ends at the current balances. A turn that's handed back in its own period is left out, and one that's corrected there is drawn at its new size. An adjustment is a step of its own, and leaves its turn as it was.
- Turn by turn draws Legal's line widest and Upkeep's narrowest, so that each shows where they coincide.
