# A Fair Turn for Upkeep

A board for a product team whose legal changes, service improvements and upkeep compete for the same developers. The product owner gives each kind a share. Developers add sized tasks and press one button, which hands them the oldest task of the kind that's most points short of its share, and says why. The owner can push urgent work ahead, and its kind pays for that. If a task that has been taken turns out larger or smaller, they can correct its size. From Mix, they can also close a period, such as a quarter, and choose how much of each debt is carried into the next. Charts show the agreed and the actual mix for each period and for all time, and a log shows who did what.

    ADMIN_EMAIL=you@example.com ADMIN_PASSWORD=choose-a-password stet run --watch

Open http://127.0.0.1:8081 and sign in with those, as the product owner. The shares start at 30% legal changes, 40% service improvements and 30% upkeep. Change them on the board, and invite the others from Team. `stet run` prints their invitations, and needs Node 22.15 or later. Any product owner can demote or disable another, which ends the invitations that they sent and that haven't been accepted. People who have already accepted stay, since nobody can tell an owner's second account from a colleague. If such an account is an owner, it can enable the one that you removed, and disable you. So when you remove an owner, check on Team whom they invited, and in the log whom they promoted.

NOTES.md has the rules. To read the code, start at share/ledger.stet and share/rota.stet, which decide whose turn it is, and share/carry.stet, which decides what a close carries. src/rules.stet guards every change, src/access.stet says who may do what, and the screens are in site/src/.

## What's proved
`stet prove --thorough` proves these for every request that changes anything, and the server also checks them at each change:
- A task is only ever taken in its turn, by the person who asked, and never passes from one developer to another without being handed back.
- An invitation is only ever recorded under the name of the owner who is sending it, and accepting it leaves that name on record.
- Every invitation and renaming is logged under the name of the owner who made it.
- Only an owner sets the shares, pushes a task ahead or puts it back, changes its kind or restores it. A new task goes to the back.
- A task that's pushed ahead goes behind those that were pushed earlier.
- A developer edits or withdraws only their own waiting task, and finishes only their own work. They can't hand back a task while they hold, or have finished, one that they took later. An observer changes nothing on the board.
- Only an owner can take finished work out of the accounts, even once it has been reopened.
- Only an owner hands back a task of a closed period, or puts an adjustment into the open one.
- A developer can't retitle a task that has newer work of its kind waiting behind it, or change a size that an owner has changed.
- While a task is in progress or done, only an owner changes its size, and that leaves its developer and status as they were. Nobody changes its title, kind, notes or urgency.
- A task belongs to the period in which it was taken. The open period's due and taken are the sums of its own tasks, urgent or not.
- A kind's balance is its share of all the tasks that are in progress or done, less the points of its own, less what closes have written off. Each task counts at its present size, under the shares at which it was taken. So a hand-back reverses its whole charge, however often it was corrected.
- What some kinds are owed is what the others are ahead by.
- Only an owner closes a period. The close records their account, the time, the shares and the period's accounts as they stood, and changes no task or share. A closed period's record never changes.
- A close never leaves a kind owed more, further ahead or on the other side of its share, and each period brings forward exactly what the one before carried.
- Every change to a task or the shares, and every close, adds an entry at the end of the log, with its time and the account that made it. A close's entry has its name, and what each kind carried and had written off. No entry is ever changed.
- Every change to a task gives it a new revision number, by which the server can tell that a screen is out of date.

It proves these about particular requests. They're for requests that keep to the limits on text and sizes, which are only tested:
- A developer who asks is given a task whenever one is waiting. Urgent tasks go first, in the order in which they were pushed. Otherwise it's the oldest of its kind, and no kind with work waiting is owed more. A tie goes to the larger share, and then to the older task.
- If no kind is more than 21 points ahead or owed more than 42, that's still so after the next turn, as long as every kind has work waiting and none is urgent.
- A request to add, change or comment on a task, or to set the shares, is accepted exactly when NOTES.md allows it and what it would change is still as the person saw it. A hand-back of a closed period's task also has to say that the owner was warned. A request does what they asked, and changes no other task. The log records what was done.
- A correction is accepted exactly when an owner gives another size to a task that's in progress or done, and is still as they saw it, and they were warned if its period has closed. Its kind is charged or refunded the difference, and each kind gains or loses its share of that, under the shares at which the task was taken. That's so even if its period has closed. Correcting it back moves each balance by the opposite amount. The log records both sizes and the reason.
- A close is accepted exactly when an owner asks, the open period and its figures are those that they saw, and each kind is to carry from 0 to what it's owed. Those that are owed carry what was asked, and those that are ahead share that total as NOTES.md says, rounding included. Carrying everything writes nothing off. Adding up the period's urgent points is only tested.
- An owner's renaming of someone is accepted if the name is still the one that they saw.
- Inviting someone records who sent it, and sets the role that they chose. A request to change a role only succeeds for someone who has accepted. That the invitee then signs in with that role is only tested.
- Disabling or demoting an owner removes the record of every open invitation that they sent last, and of no other. That the links then stop working is only tested.
- An invitation, its withdrawal, a change of role, a disabling, an enabling or a renaming logs exactly one entry, or none if it changes nothing. That has the subject's name at the time, and the old and new roles or names. None of them changes a task, a share or a balance.

It also proves that the percentages for a bar add up to 100, and are rounded as NOTES.md says. That each bar shows those is only tested.

The compiler also checks that the board's routes never look up a member's record, which is where their email address is. And it checks that the only requests that invite someone, withdraw an invitation, disable or enable someone or change their role are the four that log it. That doesn't cover ADMIN_EMAIL, which adds an owner as the server starts, and isn't logged.

### Where the proofs stop
- They take Stet's store on trust, and its word for who is calling and in what role.
- They take the page's word for what a person saw. That it sends what was on their screen, including whether it warned of a close, is only tested.
- The log records an account, but shows its present name. So do Team and the closed periods. Names needn't be unique, so where two people share one, only the lines about renamings can help to tell them apart.
- They follow a task by its number, and not by the work that it describes. An author can still rewrite a waiting task's notes, and it keeps its place. The log shows that they did.
- An empty queue, urgent work, a correction or a hand-back can take a kind past 21 points ahead or 42 owed. Until it's back, those limits aren't promised for any kind, and an ordinary turn can take another past them.
- A correction or a hand-back ignores what has been written off. So if a close comes between a correction and its undoing, a kind can end up owed, or ahead, for work that nobody did. The owner is shown those balances first.
- The first list makes every request log its changes, but doesn't stop it logging something that didn't happen. Each of the board's and the team's requests has its own proof for that.
- They say nothing of a request that panics, which saves nothing. One would if a total didn't fit in 64 bits. That valid requests don't panic is only tested.
- They're about this version's changes. Of data that another version saved, the server only checks the accounts and the urgent tasks' places, as it starts. The last section says what earlier builds didn't record.
- The claims and the code share the small functions that read a task's status, turn and charge, and a kind's share, balance and write-off. The models below test those.

## What's only tested
`stet test --thorough --scripts` covers the rest:
- What the page shows, including the charts, the explanations and the log's wording. The tests compare those with answers that were worked out by hand. They also check that the keyboard reaches each tooltip. They don't cover every word, or how it looks.
- The forms for a close, a correction and a hand-back, including the period and the balances that they warn of, and the figures that Mix gets for each period, for all time, for Turn by turn and for Week by week.
- The numbered turns, against two plain models that share none of the code's logic. One runs beside the whole server while the shares change, periods are closed, and tasks are pushed ahead, handed back, edited, corrected, withdrawn and moved. It also checks the accounts of every period and of all time, which moves each card offers, and which fields it locks.
- The limits on text and sizes.
- Signing in, invitations, roles and disabling an account, and that one owner is always left. A plain model says which links should work after any history of the team, which role each gives, whom Team names as the inviter, and what the log says.
- Developers who ask together, owners who close or correct together, screens that are out of date, lost replies, crashes and restarts. Each simulated race tries only about ten orders.
- That a visitor or someone who has left sees no task, and that only an owner can tell a member's email address from a reply. That doesn't cover how long a reply takes. The team shares everything else, so no table has private rows.
- That the built server opens a board which was saved before there were periods, and can close it and refund its tasks. Also that it opens one from before there were corrections, and keeps a correction across a restart, and one from before changes to the team were logged.
- 4,000 tasks, 1,600 corrections and 100 periods going through the built server, eight requests at a time, and that the board, the mix, the periods, the log and a search then each answer every role within two seconds.

## Stet's parts
The page uses Stet's look, data tables, dialogs, menus, toasts, tooltips, avatars and icons. There's no part for charts, so those are drawn here. We left extra/sortable, since nobody puts the queues in order by hand; the range slider, since typed percentages are more exact; tabs, since each screen and each period has an address; and shortcuts, since a stray key shouldn't take a task.

## Putting it online
Stet's pages are experimental, and `stet doc KNOWN.pages` lists their known bugs.

For a hosting service, run `stet release --verify --target x86_64-linux-gnu` and then `stet deploy docker`, which adds a Dockerfile and out/backup. Ship everything in out/, and give it these settings. `stet doc DEPLOY BACKUPS` has the rest.
- HOST=0.0.0.0 serves other machines, and PORT is 8080 by default. HOSTS lists the names that people call it by, separated by commas, such as notes.example.com or a router's nas.lan or nas.fritz.box. The server refuses any other, apart from an address or a local name such as localhost.
- STET_BEHIND_PROXY=https says that a proxy in front of it handles TLS. With no proxy, as on a local network, set it to `none`. Passwords and cookies then travel unencrypted.
- DATA is the folder that it saves in, which has to be on a disk that lasts. After the first start, set DATA_THERE=1, so that it won't start empty if that disk is missing. Back it up with `out/backup --from FOLDER --to NEW_FOLDER`, and never with cp. Do that before each upgrade too, since an older build may refuse what a newer one has saved.
- ADMIN_EMAIL and ADMIN_PASSWORD add the first product owner. Use an address that's yours, since its mail can reset the password. If no owner can sign in, a new address adds another.
- SMTP is the mail relay's HOST:PORT, and SMTP_LOGIN is user:password@HOST if it needs a login. MAIL_FROM is the sender's address, and SITE_URL is where a mail's links lead. An invitation that bounces still shows as "Invited".

### Data from an earlier build
It still opens, but earlier builds didn't record everything that the rules now use:
- All that was saved before there were periods is in the first, which begins with the log's first entry. No earlier build can be relied on to open what this one has saved.
- The log has none of the changes to the team that they made, and Team names no inviter for anyone who accepted under one of them.
- They let any owner change an invitee's role, so check on Team the role of each invitation that's still open.
- If Team names no inviter for an open invitation, it belongs to nobody, so it doesn't end when its sender is removed. Send it again or withdraw it.
- A task that was finished and then reopened under one of them counts as unfinished, so its developer can hand it back until it's finished again. One that's still done does count.
- An owner's resizing under one of them doesn't count, so the author can change that size until an owner changes it again.
