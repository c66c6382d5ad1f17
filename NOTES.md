# Notes

## Open questions
There are none.

## Rules that always hold

### Who may see and do what
- A visitor sees nothing but the forms for signing in. People join only by the product owner's invitation.
- An observer sees the board, the mix, every task and the log, and changes none of them.
- A developer also adds tasks, comments on them, takes the next one, and finishes or hands back their own. They can edit or withdraw a task that they added, while it's waiting and hasn't been pushed ahead. The limits on changing its title and size are under "The order".
- A product owner can do all that to anyone's task. Only they set the shares, push a task ahead, move one to another kind, restore a withdrawn one, invite, name and disable people, and see email addresses.
- An owner can't demote or disable themselves, so one is always left. Someone who has been disabled sees no more than a visitor.
- Nobody joins by an invitation whose sender has since been disabled or stopped being an owner. Each one that hasn't been accepted ends at that moment, whatever role it offered, as if it had been withdrawn. Enabling or promoting its sender brings none back.
- An invitation belongs to whoever sent it last.

### The order
- The next task is the oldest waiting one in the kind that's most points short of its share. A kind with nothing waiting is skipped.
- A tie goes to the kind with the larger share, and then to the older task.
- A kind with a share of 0% follows the same rule as any other. It earns nothing, but gets a turn if every other kind with work waiting is further ahead of its share.
- Work that the owner has pushed ahead goes before all of that, in the order in which it was pushed.
- Nobody gets any task but the next one, and nobody takes one in another's name.
- Two developers never get the same task, even if they ask together.
- Only the owner can override the order. It isn't an override to hold a task while a colleague takes the next, and then hand it back.
- A developer can't change a task's title while a newer task of its kind is waiting, urgent or not.
- Once an owner has changed a task's size, only an owner may change it again, whatever happens to the task. The size that a task is added with isn't a change.
- A new task joins the back of its queue.
- A developer can't take several tasks and give back the ones that they don't fancy. While they hold or have finished a task that they took later, only the owner can hand back an earlier one. So a developer who took #1, #2 and #3 can hand back #3 and then #2, but can't hand back #2 and keep #3.

### The accounts
- The shares are whole percentages that add up to 100.
- Each kind is charged exactly the points of its tasks that have been taken, urgent or not.
- New shares don't apply to the past. Each task counts under the shares that held when it was taken.
- A debt doesn't lapse. A kind that has nothing waiting goes on earning its share, and may get many turns in a row when its work arrives.
- What some kinds are owed is exactly what the others are ahead by.
- Only an owner can take finished work out of the accounts. So only they can hand back a task that has been finished since it was last taken, whoever finished it. That refunds it, and whoever takes it next starts afresh.
- A task can't be edited once it has been taken, unless it's handed back.
- Every change to a task or to the shares is logged under the name of whoever made it. The log is never rewritten, and no task is ever deleted.

## Other rules
- Before Team disables or demotes an owner, it says that their invitations will end, and asks. It goes by the role that it's showing, and doesn't ask about anyone else.
- A task is charged when it's taken, and not when it's finished.
- A task that's handed back is refunded, and returns to the place in the queue that it had. An urgent one stays urgent.
- A task that's put back and then pushed ahead again goes behind the other urgent work.
- A finished task can be reopened by its developer or the owner, and isn't charged again.
- A withdrawn task is no longer urgent. If it's restored, or moved to another kind, it queues by when it was first added.
- A decision about a task is refused if the task has changed since the person's screen showed it, even if it has changed back. A comment isn't a change.
- An edit that changes anything that the person may not is refused whole, with the reason, and logs nothing.
- The edit form says which fields the person can't change, and why. If one locks after they've changed it, their change stays in the form, and Save is refused until they put it back.
- A developer may have several tasks in hand.
- Names needn't be unique. Every owner that ADMIN_EMAIL adds starts as "Product owner".
- There's no limit on the number of tasks or comments.
- A title has up to 120 characters, its notes 2,000, a comment 1,000, and the reason for a push, which is required, 200.
- The board numbers the next 20 turns. The charts cover the last 40 turns and 12 weeks, and the balances cover all time.
- The log shows people's names and tasks' titles as they are now.
- A task's size is 1, 2, 3, 5, 8, 13 or 21 points.
- Until the owner sets them, the shares are 30% legal changes, 40% service improvements and 30% upkeep.
- The button takes whichever task is next when the server gets the request, which may not be the one that was on the screen. The page says which it was.
- The charts' weeks begin on Monday at 00:00 UTC.
