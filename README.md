# A Fair Turn for Upkeep

This is a board for a product team whose legal changes, service improvements and upkeep compete for the same developers. It makes sure that each of those kinds of work gets its turn.

The product owner gives each kind a share of the team's effort. Developers add tasks, size them in points, and press one button. That hands them the oldest task of the kind that's most points short of its share, and says why. Charts compare the agreed mix with the actual one, and a log shows who did what.

## Try it
You need Stet, and Node 22.15 or later. Start the server from this folder. It saves the board in data/, and the example assumes that the board is new.

    ADMIN_EMAIL=you@example.com ADMIN_PASSWORD=choose-a-password stet run --watch

Open http://127.0.0.1:8081, and sign in with that address and password. You're the product owner, who can also do all that a developer can. The shares start at 30% for legal changes, 40% for service improvements and 30% for upkeep.

Add these four tasks, in this order. For each, press **New task**, fill in the form and press **Add task**.

| Title | Kind of work | Size in points |
|-|-|-|
| Patch the servers | Upkeep | 2 |
| Apply the new rates | Legal | 5 |
| Speed up search | Service | 8 |
| Shorten the letters | Service | 1 |

**Up next** now shows which task is next, and why. Press **Take the next task** four times, and watch the balance at the top of each queue.

1. You get "Speed up search". Nobody is owed anything yet, and a tie goes to the larger share. Service has now had 8 points, of which its share was 3.2, so it's 4.8 points ahead. Legal and Upkeep are each owed 2.4.
2. You get "Patch the servers". Legal and Upkeep are owed the same and have the same share, so the older task goes first. Legal is now owed 3 points and Upkeep 1, and Service is 4 ahead.
3. You get "Apply the new rates", since Legal is owed the most. That leaves Upkeep owed 2.5 points.
4. You get "Shorten the letters". Upkeep is owed more, but has nothing waiting, so it's skipped. It's now owed 2.8 points, and an upkeep task would be next if you added one.

The four tasks are now under **In progress**, where you can finish them. From here you can try the rest:
- **Change shares** sets the percentages for the tasks that are taken from then on.
- A waiting task's menu lets the owner push it ahead as urgent. Its kind pays for that, so the others catch up afterward.
- The menu of a task in progress lets you hand it back, and lets the owner correct its size.
- **Mix** has the charts. There the owner can close a period, such as a quarter, and choose how much of each debt is carried into the next. The rest is written off.
- **Team** invites developers, observers and other owners. `stet run` prints their invitations instead of mailing them.

## Reading the code
NOTES.md has the rules, and AGENTS.md says how to make a change. Start with share/ledger.stet and share/rota.stet, which decide whose turn it is. share/carry.stet decides what a close carries, and src/adjustments.stet handles a closed period's task. src/rules.stet lists the rules that guard every change, and src/access.stet says who may do what. The screens are in site/src/.

The page uses Stet's look, data tables, dialogs, menus, toasts, tooltips, avatars and icons. There's no part for charts, so those are drawn here. We left extra/sortable, since nobody puts the queues in order by hand; the range slider, since typed percentages are more exact; tabs, since each screen and each period has an address; and shortcuts, since a stray key shouldn't take a task.

## What's proved, and what's only tested
`stet prove --thorough` runs the proofs, and `stet test --thorough --scripts` runs the tests. The rules in src/rules/ are proved for every request that changes anything, and the server also checks them at each change. What a particular request accepts and does is proved for that request, provided that it keeps to the limits on text and sizes. Those limits are only tested.

### Whose turn it is
These are proved:
- A developer who asks is given a task whenever one is waiting, and it's the one that the order in NOTES.md puts next, including urgent work and ties.
- A task is only ever taken in its turn, by the person who asked. It never passes to another developer without being handed back.
- A new task goes to the back, and a push goes behind every earlier one. Only an owner sets the shares, pushes a task ahead or puts it back, changes its kind or restores it.
- If no kind is more than 21 points ahead or owed more than 42, that's still so after the next turn, as long as every kind has work waiting and none is urgent.

The board's numbering of later turns is only tested, against two plain models that share none of the code's logic.

### Changing a task
These are proved:
- A request to add, change or comment on a task, or to set the shares, is accepted exactly when NOTES.md allows it and what it would change is still as the person saw it. It does what they asked, and changes no other task.
- No request lets a developer go beyond the limits that NOTES.md puts on their editing, withdrawing, finishing and handing back. An observer changes nothing on the board.
- While a task is in progress or done, only an owner changes its size, and that leaves its developer and status as they were. Nobody changes its title, kind, notes or urgency.
- Every change to a task gives it a new revision number, by which the server can tell that a screen is out of date.

It's only tested that each card offers the right moves and locks the right fields. A model runs beside the whole server to check that.

### The accounts
These are proved:
- A task belongs to the period in which it was taken. The open period's due and taken are the sums of its own tasks, urgent or not.
- A kind's balance is its share of all the tasks that are in progress or done, less the points of its own, less what closes have written off. Each task counts at its present size, under the shares at which it was taken. So a hand-back reverses a task's whole charge, and a correction moves the balances by just the difference, even if the task's period has closed.
- What some kinds are owed is what the others are ahead by.
- Only an owner makes an adjustment. A request to correct or hand back a closed period's task is refused unless it says that they were warned.
- The percentages for a bar add up to 100, and are rounded as NOTES.md says.

The figures that Mix gets for each period, for all time and for its charts are only tested.

### Closing a period
These are proved:
- A close is accepted exactly when an owner asks, the open period and its figures are those that they saw, and each kind is to carry from 0 to what it's owed.
- The kinds that are owed carry what was asked, and those that are ahead share that total as NOTES.md says, rounding included. Carrying everything writes nothing off.
- A close never leaves a kind owed more, further ahead or on the other side of its share, and the next period brings forward exactly what it carried.
- A close records the owner's account, the time, the shares and the period's accounts as they stood, and changes no task or share. That record never changes.

Adding up a period's urgent points is only tested.

### The team
These are proved:
- An invitation is only ever recorded under the name of the owner who is sending it, and accepting it leaves that name on record.
- Inviting someone sets the role that was chosen, and a request to change a role only succeeds for someone who has accepted.
- Disabling or demoting an owner removes the record of every open invitation that they sent last, and of no other.
- An owner's renaming of someone is accepted if the name is still the one that they saw.
- None of the team's requests changes a task, a share or a balance.

The compiler also checks that the board's routes never look up a member's record, which is where their email address is.

These are only tested:
- Signing in and disabling an account work, and one owner is always left.
- After any history of the team, the right links work, each gives the right role, and Team names the right inviter. A plain model checks that.
- A visitor or someone who has left sees no task, and only an owner can tell a member's email address from a reply. That doesn't cover how long a reply takes. The team shares everything else, so no table has private rows.

### The log
These are proved:
- Every change to a task or the shares, every close, and every invitation and renaming adds an entry at the end of the log, with its time and the account that made it. No entry is ever changed.
- Each of the board's requests logs just what it did. A correction's entry has both sizes and the reason, and a close's has its name and what each kind carried and had written off.
- Each of the team's requests logs exactly one entry, or none if it changes nothing. That has the subject's name at the time, and the old and new roles or names.

The compiler also checks that no other request invites someone, withdraws an invitation, disables or enables someone or changes their role. That doesn't cover ADMIN_EMAIL, which adds an owner as the server starts, and isn't logged.

### The page and the running server
These are only tested:
- The charts, the explanations, the forms' warnings and the log's wording match answers that were worked out by hand, including the example above. The keyboard reaches each tooltip. The tests don't cover every word, or how the page looks.
- The board stays right when people act together, a screen is out of date, a reply is lost or the server crashes. Each simulated race tries only about ten orders.
- The built server opens the boards that four earlier builds saved.
- It takes 4,000 tasks, 1,600 corrections and 100 periods, eight requests at a time. The board, the mix, the periods, the log and a search then each answer every role within two seconds.

### Where the proofs stop
- They take Stet's store on trust, and its word for who is calling and in what role.
- They take the page's word for what a person saw. That it sends what was on their screen, including whether it warned of a close, is only tested.
- A request that's added later has to log its changes, but needs a claim of its own to show that it logs nothing false.
- They say nothing of a request that panics, which saves nothing. One would if a total didn't fit in 64 bits. That valid requests don't panic is only tested.
- They're about this version's changes. Of data that another version saved, the server only checks the accounts and the urgent tasks' places, as it starts.
- The claims and the code share the small functions that read a task's status, turn and charge, and a kind's share, balance and write-off. The models test those.

## Limits
- **An owner whom you remove may have a second account.** Any owner can demote or disable another, which ends their open invitations. People who have already accepted stay, since nobody can tell a second account from a colleague. If such an account is an owner, it can enable the one that you removed, and disable you. So when you remove an owner, check on Team whom they invited, and in the log whom they promoted.
- **An invitation that bounces still shows as "Invited".**
- **Two people can have the same name.** The log, Team and the closed periods record an account, but show its present name. Where two people share one, only the log's lines about renamings can help to tell them apart.
- **The board follows a task by its number, and not by the work that it describes.** An author can rewrite a waiting task's notes, and it keeps its place. The log shows that they did.
- **A kind can go past 21 points ahead or 42 owed.** An empty queue, urgent work, a correction or a hand-back can take it there. Until it's back, those limits aren't promised for any kind, and an ordinary turn can take another past them.
- **An adjustment ignores what has been written off.** So if a close comes between a correction and its undoing, a kind can end up owed, or ahead, for work that nobody did. The owner is shown those balances first.

## Putting it online
Stet's pages are experimental, so try the board in your team's browsers before you rely on it.

For a hosting service, run `stet release --verify --target x86_64-linux-gnu` and then `stet deploy docker`. That adds a Dockerfile and out/backup, and says what to do with them. Neither has been tried with this project, since its copy of Stet lacks a tool that `stet deploy` needs. Ship everything in out/, and give it these settings:
- HOST=0.0.0.0 serves other machines, and PORT is 8080 by default. HOSTS lists the names that people call it by, separated by commas, such as notes.example.com or a router's nas.lan or nas.fritz.box. The server refuses any other, apart from an address or a local name such as localhost.
- STET_BEHIND_PROXY=https says that a proxy in front of it handles TLS. With no proxy, as on a local network, set it to `none`. Passwords and cookies then travel unencrypted.
- DATA is the folder that it saves in, which has to be on a disk that lasts. After the first start, set DATA_THERE=1, so that it won't start empty if that disk is missing.
- ADMIN_EMAIL and ADMIN_PASSWORD add the first product owner. Use an address that's yours, since its mail can reset the password. If no owner can sign in, a new address adds another.
- SMTP is the mail relay's HOST:PORT, and SMTP_LOGIN is user:password@HOST if it needs a login. MAIL_FROM is the sender's address, and SITE_URL is where a mail's links lead.

Back the data up with `out/backup --from FOLDER --to NEW_FOLDER`, and never with cp. Do that before each upgrade too, since an older build may refuse what a newer one has saved.

### Data from an earlier build
It still opens, but some earlier builds didn't record everything that the rules now use:
- All that was saved before there were periods is in the first period.
- The log has none of the changes to the team that they made, and Team names no inviter for anyone who accepted under one of them.
- They let any owner change an invitee's role, so check on Team the role of each invitation that's still open.
- If Team names no inviter for an open invitation, it belongs to nobody, so it doesn't end when its sender is removed. Send it again or withdraw it.
- A task that was finished and then reopened under one of them counts as unfinished, so its developer can hand it back until it's finished again. One that's still done does count.
- An owner's resizing under one of them doesn't count, so the author can change that size until an owner changes it again.
