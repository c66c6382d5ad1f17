# Notes

## Open questions
There are none.

## Rules that always hold

### Who may see and do what
- A visitor sees nothing but the forms for signing in. People join only by the product owner's invitation.
- An observer sees the board, the mix of every period, every task and the log, and changes none of them.
- A developer also adds tasks, comments on them, takes the next one, and finishes their own, or hands it back while its period is open. They can edit or withdraw a task that they added, while it's waiting and hasn't been pushed ahead. The limits on changing its title and size are under "The order".
- A product owner can do all that to anyone's task. Only they set the shares, close a period, push a task ahead, move one to another kind, correct the size of one that has been taken, restore a withdrawn one, invite, name and disable people, and see email addresses.
- An owner can't demote or disable themselves, so one is always left. Someone who has been disabled sees no more than a visitor.
- Nobody joins by an invitation whose sender has since been disabled or stopped being an owner. Each one that hasn't been accepted ends at that moment, whatever role it offered, as if it had been withdrawn. Enabling or promoting its sender brings none back.
- An invitation belongs to whoever sent it last, and its invitee joins in the role that they gave. Nobody changes the role of someone who hasn't accepted, except by sending the invitation again.
- Every invitation, withdrawal of one, change of role, disabling, enabling and renaming is logged under the name of the owner who made it. The line says to whom, gives the old and new roles or names, and says so if they renamed themselves.
- Such a line keeps the name that its subject had then, has no email address, and can be read by everyone who is signed in. A request that's refused or changes nothing logs nothing.
- Team shows who last invited each person, also after they've accepted.

### The order
- The next task is the oldest waiting one in the kind that's most points short of its share, by the open period's balances. A kind with nothing waiting is skipped.
- A tie goes to the kind with the larger share, and then to the older task.
- A kind with a share of 0% follows the same rule as any other. It earns nothing, but gets a turn if every other kind with work waiting is further ahead of its share.
- Work that the owner has pushed ahead goes before all of that, in the order in which it was pushed.
- Nobody gets any task but the next one, and nobody takes one in another's name.
- Two developers never get the same task, even if they ask together.
- Only the owner can override the order. It isn't an override to hold a task while a colleague takes the next, and then hand it back.
- A developer can't change a task's title while a newer task of its kind is waiting, urgent or not.
- Once an owner has changed a task's size, only an owner may change it again, whatever happens to the task. A correction is such a change, and the size that a task is added with isn't.
- A new task joins the back of its queue.
- A developer can't take several tasks and give back the ones that they don't fancy. While they hold or have finished a task that they took later, only the owner can hand back an earlier one. So a developer who took #1, #2 and #3 can hand back #3 and then #2, but can't hand back #2 and keep #3.

### The accounts
- The shares are whole percentages that add up to 100.
- Each kind is charged exactly the points of its tasks that have been taken, urgent or not.
- A kind's balance is what it brought forward, plus its due, less what it took, plus refunds and corrections for earlier periods' tasks. Due and taken count only the period's own tasks.
- New shares don't apply to the past. Each task counts under the shares that held when it was taken.
- A debt doesn't lapse, and only an owner's close writes anything off. A kind that has nothing waiting goes on earning its share, and may get many turns in a row when its work arrives.
- What some kinds are owed is exactly what the others are ahead by.
- Only an owner can take finished work out of the accounts. So only they can hand back a task that has been finished since it was last taken, whoever finished it. That refunds it, and whoever takes it next starts afresh.
- Every bar of percentages that isn't empty adds up to 100. Each part is rounded down, and what's left goes, one each, to the parts that lost most. A tie goes in the order legal, service, upkeep.
- Every change to a task or to the shares, and every close, is logged under the name of whoever made it. The log is never rewritten, and no task is ever deleted.

### Corrections
- Only an owner changes the size of a task that has been taken, and nothing else about it can be edited unless it's handed back.
- They correct a task that's in progress or done, to another of the usual sizes, with a reason, as often as they like. It's refused if the size is the same, or if the task has changed since the form showed it. A refusal changes and logs nothing.
- The task's kind is charged or refunded the difference, and each kind's due moves by its share of that, under the shares at which the task was taken.
- The task keeps its developer, status, kind, title, notes and urgency, and who may hand it back is unchanged. An urgent task's points are still all urgent.
- Correcting a size and then correcting it back leaves every balance as it was. If a close comes between the two, what it wrote off stays written off.
- However often a task was corrected, handing it back reverses exactly what it has been charged. It then waits at the corrected size.
- The log has who corrected it, both sizes and the reason.

### Periods
- One period is always open. An owner may close it, even if it's empty, and the next begins at once. Nothing closes by itself, and a close can't be undone.
- A task belongs to the period in which it was taken, wherever it's finished. Whatever was taken before there were periods is in the first.
- A kind that's owed carries what the owner enters, from 0 to all that it's owed, to a hundredth of a point.
- The kinds that are ahead carry the same total between them, in proportion to how far ahead each is. If there are two, the earlier in the order legal, service, upkeep is rounded toward 0 to a hundredth, and the other takes the remainder.
- The rest of each balance is written off. A close never leaves a kind owed more, further ahead, or on the other side of its share.
- Each period brings forward exactly what the one before carried.
- A closed period's figures never change, whatever later happens to its tasks or the shares.
- A close changes no task, queue, urgency or share.
- Only an owner hands back a task of a closed period, whatever was carried. Its developer isn't offered that, and is told why if they ask. They can still finish and reopen it.
- Only an owner's request puts an adjustment into the open period.
- A close is refused if the period has been closed, or its figures have changed, since the form showed them. A refused close changes nothing.
- New shares don't refuse a close whose form was already open. The period records the shares that hold as it closes.
- Handing back a task of the open period removes it from that period. Handing back one of a closed period reverses its whole charge in the open period, as a refund, under the shares at which it was taken and whatever has been written off since.
- Correcting a task of the open period changes that period's due and taken. Correcting one of a closed period posts the whole difference in the open period, with the refunds, whatever has been written off since. No period's due, taken or urgent moves, though all time's do. Mix shows the two together, as "Adjustments".
- Before an owner confirms a correction or a hand-back of a closed period's task, the dialog names that period, says that what was written off stays written off, and shows the three balances that would result.

## Other rules
- Before Team disables or demotes an owner, it says that their invitations will end, and asks. It goes by the role that it's showing, and doesn't ask about anyone else.
- An acceptance isn't logged, and nor is an invitation that ends with its sender's removal. One that's sent again is, with the role that it had, and the name if that differs.
- A task is charged when it's taken, and not when it's finished.
- A task that's handed back is refunded, and returns to the place in the queue that it had. An urgent one stays urgent.
- A task that's put back and then pushed ahead again goes behind the other urgent work.
- A finished task can be reopened by its developer or the owner, and isn't charged again.
- A withdrawn task is no longer urgent. If it's restored, or moved to another kind, it queues by when it was first added.
- A decision about a task is refused if the task has changed since the person's screen showed it, even if it has changed back. A comment isn't a change.
- An edit that changes anything that the person may not is refused whole, with the reason, and logs nothing.
- The edit form says which fields the person can't change, and why. If one locks after they've changed it, their change stays in the form, and Save is refused until they put it back.
- The form for a correction shows the task's size and status. If the task changes while it's open, it shows that, stops the next press and keeps what was typed. On the board it closes if the card leaves In progress, and a done task is corrected from its own screen.
- The dialogs for a correction and a hand-back keep their balances current, and a change in those doesn't stop a press. A press is refused if the task's period has closed and the dialog hadn't yet said so. On the board, the question for a hand-back closes if the card leaves In progress.
- A developer may have several tasks in hand.
- Names needn't be unique. Every owner that ADMIN_EMAIL adds starts as "Product owner".
- There's no limit on the number of tasks or comments.
- A title has up to 120 characters, its notes 2,000, a comment 1,000, and the reason for a push or a correction, which is required, 200.
- A period's name has up to 60 characters that aren't all blank, and needn't be unique.
- The first period begins with the log's first entry, which may be a change to the team. So a board on which nothing has happened shows no date for it.
- The figures that a close depends on are each kind's brought forward, due, taken, urgent, and refunds and corrections. If they change and change back before the form hears of it, the close is accepted.
- The form for a close starts with all that each kind is owed. If the figures change while it's open, it shows the new ones and stops the next press. It keeps what was typed, and an amount that wasn't typed follows its kind's balance. An amount may have a decimal point or a decimal comma, but no mark for thousands.
- The board and Mix show the open period. Mix also has each closed period, newest first, and all time, each at its own address.
- All time counts each task that's now taken once, whichever period it's in, and adds what has been written off.
- The board numbers the next 20 turns. The charts cover the last 40 turns and 12 weeks, whichever periods those are in, and a closed period has neither chart.
- Turn by turn marks each close among its turns, and ends at the current balances. A turn that's handed back in its own period is left out. One of a closed period stays, and its refund is a step of its own. Likewise, a turn that's corrected in its own period is drawn at its new size, and a later correction is a step of its own.
- Turn by turn draws Legal's line widest and Upkeep's narrowest, so that each shows where they coincide.
- Week by week and all time count a corrected task at its new size, and the former in the week when it was taken, even if its period has closed.
- The log, the closed periods and Team name whoever did something as they're called now, and the log does the same with tasks' titles.
- A task's size is 1, 2, 3, 5, 8, 13 or 21 points.
- Until the owner sets them, the shares are 30% legal changes, 40% service improvements and 30% upkeep.
- The button takes whichever task is next when the server gets the request, which may not be the one that was on the screen. The page says which it was.
- The charts' weeks begin on Monday at 00:00 UTC.
