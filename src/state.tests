// These tests break each rule on purpose. The mutations never do, so nothing else would notice if
// one were weakened.

import ../share/work
import ./saved_task { Urgency }

// Pat is the product owner, Vic is an observer, and everyone else is a developer.
table role_of(user_id: Str) -> Role {
  "pat" => :owner
  "vic" => :observer
  else  => :developer
}

const patch = Details { title: "Patch", kind: :upkeep, points: 3 }

fn task_by(author_id: Str) -> Task { Task { details: patch, author_id, added_at: Moment.epoch() } }

fn taken_by(developer_id: Str, shares: Shares = State {}.shares, entry_number: Int = 2) -> Task {
  turn = Turn { developer_id, at: Moment.epoch(), shares, entry_number }
  Task { ..task_by("ann"), stage: :in_progress(turn) }
}

// Ann added tasks 1 and 2, which are waiting, and 3 and 4, which Bo took in that order. She has
// withdrawn task 5.
fn sample() -> State {
  var db = State {}
  db.names.insert("ann", "Annie")
  for number in 1..=2 { db.tasks.insert(number, task_by("ann")) }
  for (number, task) in [(3, taken_by("bo")), (4, taken_by("bo", entry_number: 3))] {
    db.tasks.insert(number, task)
    db.ledger = db.ledger.charged(task.charge() else never)
  }

  db.tasks.insert(5, Task { ..task_by("ann"), stage: :withdrawn })
  db.record(saved_state.fake_tx("ann", Moment.epoch()), 1, :added(patch))
  db
}

// Returns the name of the first rule that this edit of the sample breaks.
fn broken_by(user_id: Str, make_edit: fn(edit State, Tx)) -> Text? {
  broken_from(sample(), user_id, make_edit)
}

fn broken_from(before: State, user_id: Str, make_edit: fn(edit State, Tx)) -> Text? {
  var after = copy before, tx = saved_state.fake_tx(user_id, Moment.epoch(), role_of(user_id).rank)
  make_edit(edit after, tx)
  saved_state.run_rules(before, after, edit tx)
  tx.broken_rule.map(rule => "{rule.text()}")
}

// The same for saving one task, with an entry in the log and the accounts kept right.
fn broken_by_saving(user_id: Str, number: Int, task: Task) -> Text? {
  broken_by(user_id, (db, tx) => save_with_accounts(edit db, tx, number, task))
}

fn save_with_accounts(edit db: State, tx: Tx, number: Int, task: Task) {
  if db.tasks.get(number)?.charge() is some(charge) { db.ledger = db.ledger.refunded(charge) }
  if task.charge() is some(charge) { db.ledger = db.ledger.charged(charge) }
  event: Event = if task.urgency is none { :added(patch) } else { :pushed_ahead("Now") }
  db.save_task(tx, number, task, event)
}

test "only the owner renames people" {
  expect broken_by("pat", (db, tx) => {
    db.names.put("ann", "Ann")
    db.record(tx, none, :team_changed("ann", "Annie", :renamed("Ann")))
  }) is none

  expect broken_by(each("ann", "bo"), (db, _) => db.names.put("ann", "Ann"))
    == "only the owner renames people"
  expect broken_by("bo", (db, _) => db.names.put("bo", "Bo")) is none
  expect broken_by("ann", (db, _) => db.names.put("bo", "Bo")) == "only the owner renames people"
}

fn invite_cy(edit db: State) {
  db.names.put("cy", "Cy")
  db.invitations.put("cy", Sender { id: "pat" })
}

test "an invitation belongs to the owner who sent it" {
  rule = "an invitation belongs to the owner who sent it"
  expect broken_by("pat", (db, tx) => {
    invite_cy(edit db)
    db.record(tx, none, :team_changed("cy", "Cy", :invited(:observer)))
  }) is none

  expect broken_by(each("pat", "ann"), (db, _) => db.invitations.put("cy", Sender { id: "ann" }))
    == rule

  var before = sample()
  invite_cy(edit before)
  expect broken_from(before, "pat", (db, _) => db.invitations.remove("cy")) is none
  expect broken_from(before, each("ann", "cy"), (db, _) => db.invitations.remove("cy")) == rule
  for (user_id, sender_id, is_kept) in [
    ("cy", "pat", true), ("cy", "ann", false), ("pat", "pat", false),
  ] {
    accepted = Sender { id: sender_id, is_accepted: true }
    broken = broken_from(before, user_id, (db, _) => db.invitations.put("cy", accepted))
    expect if is_kept { broken is none } else { broken == rule }
  }
}

test "every invitation and renaming is logged" {
  rule = "every invitation and renaming is logged"
  expect broken_by("pat", (db, _) => db.names.put(each("ann", "cy"), "Cy")) == rule
  expect broken_by("pat", (db, _) => db.invitations.put("cy", Sender { id: "pat" })) == rule
  wrong: List<Event> = [
    :team_changed("bo", "Cy", :invited(:observer)),
    :team_changed("cy", "Bo", :invited(:observer)),
    :team_changed("cy", "Cy", :enabled),
    :team_changed("bo", "Annie", :renamed("Ann")),
    :team_changed("ann", "Bo", :renamed("Ann")),
    :team_changed("ann", "Annie", :renamed("Bo")),
  ]

  for event in wrong {
    for is_renaming in [false, true] {
      expect broken_by("pat", (db, tx) => {
        if is_renaming { db.names.put("ann", "Ann") } else { invite_cy(edit db) }
        db.record(tx, none, event)
      }) == rule
    }
  }
}

test "an observer changes nothing" {
  expect broken_by("vic", (db, _) => db.tasks.put(6, task_by("vic")))
    == "an observer changes nothing"
  expect broken_by_saving("vic", 6, task_by("vic")) == "an observer changes nothing"
  expect broken_by("vic", (db, tx) => db.record(tx, 1, :finished)) == "an observer changes nothing"
}

test "a new task goes last, and none is deleted" {
  rule = "a new task goes last, and none is deleted"
  last = sample().tasks.size() + 1
  expect broken_by_saving("bo", last, task_by("bo")) is none
  expect broken_by_saving("bo", each(0, 1, last + 1), task_by("bo")) == rule
  expect broken_by_saving("bo", last, task_by("ann")) == rule
  expect broken_by("pat", (db, _) => db.tasks.remove(1)) == rule
}

test "every change is logged" {
  renamed = Task { ..task_by("ann"), details: Details { ..patch, title: "Upgrade" } }
  expect broken_by("ann", (db, _) => db.tasks.put(2, renamed)) == "every change is logged"
  expect broken_by("ann", (db, tx) => {
    db.tasks.put(2, renamed)
    db.record(tx, 1, :added(patch))
  }) == "every change is logged"
}

test "a changed task gets a new revision" {
  revision = each(0..=3)
  broken = broken_by("ann", (db, tx) => {
    db.tasks.put(1, Task { ..task_by("ann"), stage: :withdrawn, revision })
    db.record(tx, 1, :withdrawn)
  })

  expect if revision == 2 { broken is none } else { broken == "a changed task gets a new revision" }
}

test "the log is never rewritten or forged" {
  rule = "the log is never rewritten or forged"
  entry = Entry { at: Moment.epoch(), actor_id: "pat", task_number: 1, event: :added(patch) }
  expect broken_by("pat", (db, _) => db.log.remove(1)) == rule
  expect broken_by("pat", (db, _) => db.log.put(1, entry)) == rule
  expect broken_by("bo", (db, _) => db.log.put(2, entry)) == rule
}

test "a new entry goes last, with its true time" {
  rule = "a new entry goes last, with its true time"
  entry = Entry { at: Moment.epoch(), actor_id: "pat", task_number: 1, event: :commented("Hello") }
  expect broken_by("pat", (db, _) => db.log.put(2, entry)) is none
  number = each(0, 3)
  expect broken_by("pat", (db, _) => db.log.put(number, entry)) == rule
  expect broken_by("pat", (db, tx) => db.log.put(2, Entry { ..entry, at: tx.now + 1s })) == rule
}

fn urgent_at(place: Int) -> Task {
  Task { ..task_by("ann"), urgency: Urgency { reason: "Now", entry_number: place } }
}

test "a push goes behind every earlier one" {
  // Pat pushed task 1 in entry 2 and task 2 in entry 3, and may have put task 1 back since.
  var before = sample()
  pat = saved_state.fake_tx("pat", Moment.epoch())
  for number in 1..=2 {
    before.save_task(pat, number, urgent_at(number + 1), :pushed_ahead("Now"))
  }

  if each(true, false) { before.save_task(pat, 1, task_by("ann"), :put_back) }

  last = before.log.size() + 1
  for (number, place) in [(1, 0), (1, 3), (2, 2), (1, last - 1), (1, last)] {
    broken = broken_from(before, "pat", (db, tx) => {
      db.save_task(tx, number, urgent_at(place), :pushed_ahead("Now"))
    })

    expect if place == last {
      broken is none
    } else {
      broken == "a push goes behind every earlier one"
    }
  }
}

test "an urgent task's place is its push" {
  expect broken_by("pat", (db, tx) => db.save_task(tx, 1, urgent_at(2), :pushed_ahead("Now")))
    is none
  rule = "an urgent task's place is its push"
  event = each(Event.put_back, Event.pushed_ahead("Another reason"))
  expect broken_by("pat", (db, tx) => db.save_task(tx, 1, urgent_at(2), event)) == rule

  // A later push would get ahead of a place that the log hasn't reached.
  expect broken_by_saving("pat", 1, urgent_at(3)) == rule

  // This place is a push of another task.
  expect broken_by("pat", (db, tx) => {
    db.save_task(tx, 1, urgent_at(3), :pushed_ahead("Now"))
    db.record(tx, 2, :pushed_ahead("Now"))
  }) == rule
}

test "a task is only taken in its turn" {
  rule = "a task is only taken in its turn"
  user_id = each("cy", "pat")
  expect broken_by_saving(user_id, 1, taken_by(user_id)) is none
  expect broken_by_saving(user_id, 2, taken_by(user_id)) == rule
  expect broken_by_saving(user_id, 1, taken_by("bo")) == rule
  expect broken_by_saving(user_id, 1, taken_by(user_id, entry_number: 0)) == rule
  expect broken_by_saving("ann", 6, taken_by("ann")) == rule
  late = Turn { ..(taken_by(user_id).turn() else never), period: each(0, 2) }
  expect broken_by_saving(user_id, 1, Task { ..task_by("ann"), stage: :in_progress(late) }) == rule
  expect broken_by_saving("cy", 1, taken_by("cy", Shares { legal: 0, service: 0, upkeep: 100 }))
    == rule
  expect broken_by_saving("ann", 1, Task {
    ..taken_by("ann"),
    details: Details { ..patch, points: 1 },
  }) == rule
}

test "a task that's taken keeps its developer and its turn" {
  rule = "a task that's taken keeps its developer and its turn"
  expect broken_by_saving(each("cy", "pat"), 3, taken_by("cy")) == rule
  expect broken_by_saving("pat", 3, taken_by("bo", Shares { legal: 0, service: 0, upkeep: 100 }))
    == rule
}

// Task 3, once its size has gone from 3 to 13.
fn corrected_task() -> Task {
  Task { ..taken_by("bo"), details: Details { ..patch, points: 13 }, was_resized_by_owner: true }
}

test "a task that's taken is only edited by an owner's correction of its size" {
  rule = "a task that's taken is only edited by an owner's correction of its size"
  expect broken_by_saving("pat", 3, corrected_task()) is none
  expect broken_by_saving("bo", 3, Task { ..corrected_task(), was_resized_by_owner: false })
    == "a developer edits or withdraws only their own task"
  for task in [taken_by("bo"), corrected_task()] {
    for changed in [
      Task { ..task, details: Details { ..task.details, kind: :legal } },
      Task { ..task, details: Details { ..task.details, title: "Upgrade" } },
      Task { ..task, details: Details { ..task.details, notes: "By May" } },
      Task { ..task, urgency: Urgency { reason: "Now", entry_number: 2 } },
    ] {
      expect broken_by_saving("pat", 3, changed) == rule
    }
  }

  stage = each(:waiting, saved_task.Stage.done(taken_by("bo").turn() else never))
  expect broken_by_saving("pat", 3, Task { ..corrected_task(), stage }) == rule
}

test "what's owed is what others are ahead by" {
  rule = "what's owed is what others are ahead by"
  expect broken_by("pat", (db, _) => { db.ledger.upkeep.spent_points = 0 }) == rule
  expect broken_by("pat", (db, _) => { db.ledger.service.earned += 1 }) == rule
  expect broken_by("pat", (db, _) => { db.ledger.legal.earned = 0 }) == rule
}

// The books still balance after each of these.
test "the accounts are the sum of the tasks taken" {
  rule = "the accounts are the sum of the tasks taken"
  expect broken_by("pat", (db, _) => pad(edit db.ledger.legal)) == rule
  expect broken_by("pat", (db, _) => pad(edit db.ledger.service)) == rule
  expect broken_by("pat", (db, _) => pad(edit db.ledger.upkeep)) == rule
  expect broken_by("pat", (db, _) => {
    db.ledger.legal.earned += 1
    db.ledger.service.earned -= 1
  }) == rule

  expect broken_by("pat", (db, _) => {
    db.ledger.legal.spent_points += 1
    db.ledger.upkeep.spent_points -= 1
  }) == rule

  // A task is taken with no charge, and another is handed back with no refund.
  expect broken_by("cy", (db, tx) => db.save_task(tx, 1, taken_by("cy"), :added(patch))) == rule
  expect broken_by("bo", (db, tx) => db.save_task(tx, 4, task_by("ann"), :added(patch))) == rule
}

test "a balance is what all the tasks left, less what closes wrote off" {
  expect broken_by("pat", (db, _) => {
    db.ledger.legal.refunds -= 1
    db.ledger.upkeep.refunds += 1
  }) == "a balance is what all the tasks left, less what closes wrote off"
}

// Adds a point to both sides of an account.
fn pad(edit account: Account) {
  account.earned += 100
  account.spent_points += 1
}

test "a developer moves only their own task, and hands back only their latest" {
  rule = "a developer moves only their own task, and hands back only their latest"
  done = Task { ..task_by("ann"), stage: :done(taken_by("bo").turn() else never) }
  expect broken_by_saving(each("bo", "pat"), 3, done) is none
  expect broken_by_saving("ann", 3, done) == rule
  expect broken_by_saving("bo", 4, task_by("ann")) is none
  expect broken_by_saving("ann", 4, task_by("ann")) == rule
  expect broken_by_saving("bo", 3, task_by("ann")) == rule
  expect broken_by_saving("pat", 3, task_by("ann")) is none
}

test "only the owner takes finished work out of the accounts" {
  rule = "only the owner takes finished work out of the accounts"
  held = taken_by("bo", entry_number: 3)
  turn = held.turn() else never
  (done, reopened) = (Task { ..held, stage: :done(turn) }, Task { ..held, stage: :reopened(turn) })
  var before = sample()
  before.tasks.put(4, each(copy done, copy reopened))
  for (user_id, task, is_kept) in [
    ("bo", copy done, true), ("bo", copy reopened, true), ("pat", task_by("ann"), true),
    ("bo", task_by("ann"), false), ("bo", copy held, false), ("pat", copy held, false),
  ] {
    broken = broken_from(before, user_id, (db, tx) => save_with_accounts(edit db, tx, 4, task))
    expect if is_kept { broken is none } else { broken == rule }
  }
}

test "only the owner overrides the order" {
  rule = "only the owner overrides the order"
  urgent = Task { ..task_by("ann"), urgency: Urgency { reason: "Now", entry_number: 2 } }
  moved = Task { ..task_by("ann"), details: Details { ..patch, kind: :legal } }
  for (number, task) in [(2, copy urgent), (2, moved), (5, task_by("ann"))] {
    expect broken_by_saving("pat", number, task) is none
    expect broken_by_saving("ann", number, task) == rule
  }

  expect broken_by_saving("ann", 6, urgent) == rule
}

test "a developer edits or withdraws only their own task" {
  rule = "a developer edits or withdraws only their own task"
  changed = each(
    Task { ..task_by("ann"), stage: :withdrawn },
    Task { ..task_by("ann"), details: Details { ..patch, notes: "By May" } },
  )
  expect broken_by_saving(each("ann", "pat"), 1, changed) is none
  expect broken_by_saving("bo", each(1, 4), changed) == rule
  expect broken_by_saving("bo", 1, sized(21, by_owner: false)) == rule
}

test "a developer can't retitle a task that has newer work waiting behind it" {
  rule = "a developer can't retitle a task that has newer work waiting behind it"
  renamed = Task { ..task_by("ann"), details: Details { ..patch, title: "Upgrade" } }
  expect broken_by_saving("ann", 1, renamed) == rule
  expect broken_by_saving("pat", 1, renamed) is none

  // The tasks after this one have been taken or withdrawn.
  expect broken_by_saving("ann", 2, renamed) is none
}

fn sized(points: work.Points, by_owner: Bool) -> Task {
  Task { ..task_by("ann"), details: Details { ..patch, points }, was_resized_by_owner: by_owner }
}

test "only the owner changes an owner's size" {
  rule = "only the owner changes an owner's size"
  expect broken_by_saving("ann", 1, sized(5, by_owner: false)) is none
  expect broken_by_saving("pat", 1, sized(5, by_owner: true)) is none
  expect broken_by_saving("pat", 1, sized(5, by_owner: false)) == rule
  expect broken_by_saving("pat", 1, sized(3, by_owner: true)) == rule
  expect broken_by_saving("ann", each(1, 6), sized(5, by_owner: true)) == rule

  var before = sample()
  before.tasks.put(1, sized(13, by_owner: true))
  for (user_id, task, is_kept) in [
    ("pat", sized(3, by_owner: true), true),
    ("ann", sized(13, by_owner: true), true),
    ("ann", sized(3, by_owner: true), false),
    ("ann", sized(3, by_owner: false), false),
    ("ann", sized(13, by_owner: false), false),
    ("pat", sized(13, by_owner: false), false),
  ] {
    broken = broken_from(before, user_id, (db, tx) => save_with_accounts(edit db, tx, 1, task))
    expect if is_kept { broken is none } else { broken == rule }
  }
}

test "an author can't put back, edit or withdraw a task that has been pushed ahead" {
  var before = sample()
  before.save_task(
    saved_state.fake_tx("pat", Moment.epoch()),
    1,
    urgent_at(2),
    :pushed_ahead("Now"),
  )
  editing = "a developer edits or withdraws only their own task"
  for (task, rule) in [
    (task_by("ann"), "only the owner overrides the order"),
    (Task { ..urgent_at(2), stage: :withdrawn }, editing),
    (Task { ..urgent_at(2), details: Details { ..patch, points: 21 } }, editing),
  ] {
    expect broken_from(before, "ann", (db, tx) => db.save_task(tx, 1, task, :put_back)) == rule
  }
}

test "an author can't edit a task that has been withdrawn" {
  resized = Task { ..task_by("ann"), stage: :withdrawn, details: Details { ..patch, points: 21 } }
  expect broken_by_saving("ann", 5, resized) == "a developer edits or withdraws only their own task"
}

test "only the owner sets the shares, and that's logged" {
  shares = Shares { legal: 0, service: 0, upkeep: 100 }
  expect broken_by("pat", (db, _) => { db.shares = shares }) == "every change is logged"
  expect broken_by("pat", (db, tx) => {
    db.record(tx, none, :shares_set(db.shares))
    db.shares = shares
  }) == "every change is logged"

  broken = ["pat", "ann"].map(user_id => broken_by(user_id, (db, tx) => {
    db.shares = shares
    db.record(tx, none, :shares_set(shares))
  }))

  expect broken[0] is none and broken[1] == "only the owner sets the shares"
}

// ## Periods
// The sample's balances are +1.8, +2.4 and -4.2.

fn fair_close(db: State) -> ClosedPeriod {
  ClosedPeriod {
    name: "Q1",
    closed_at: Moment.epoch(),
    closer_id: "pat",
    shares: db.shares,
    ledger: db.ledger,
    urgent_points: Amounts {},
    carried: Amounts { legal: 100, service: 0, upkeep: -100 },
  }
}

fn save_close(edit db: State, tx: Tx, closed: ClosedPeriod) {
  db.periods.put(db.open_period(), closed)
  db.ledger = Ledger.bringing_forward(closed.carried)
  written_off = Amounts.by(kind => closed.written_off(kind))
  db.record(tx, none, :period_closed(closed.name, closed.carried, written_off))
}

fn broken_by_closing(user_id: Str, closed: ClosedPeriod) -> Text? {
  broken_by(user_id, (db, tx) => save_close(edit db, tx, closed))
}

// The same for a fair close that also makes this edit.
fn broken_by_closing_and(make_edit: fn(edit State, Tx)) -> Text? {
  broken_by("pat", (db, tx) => {
    save_close(edit db, tx, fair_close(sample()))
    make_edit(edit db, tx)
  })
}

fn closed_sample() -> State {
  var db = sample()
  save_close(edit db, saved_state.fake_tx("pat", Moment.epoch()), fair_close(sample()))
  db
}

test "a closed period never changes" {
  rule = "a closed period never changes"
  renamed = ClosedPeriod { ..fair_close(sample()), name: "Spring" }
  expect broken_from(closed_sample(), "pat", (db, _) => db.periods.put(1, renamed)) == rule
  expect broken_from(closed_sample(), "pat", (db, _) => db.periods.remove(1)) == rule
}

test "only the owner closes a period, in their own name" {
  (rule, fair) = ("only the owner closes a period, in their own name", fair_close(sample()))
  expect broken_by_closing("pat", fair) is none
  expect broken_by_closing("ann", ClosedPeriod { ..fair, closer_id: "ann" }) == rule
  expect broken_by_closing("pat", ClosedPeriod { ..fair, closer_id: "ann" }) == rule
  expect broken_by_closing("pat", ClosedPeriod { ..fair, closed_at: Moment.epoch() + 1s }) == rule
  expect broken_by("pat", (db, _) => db.periods.put(2, fair)) == rule
}

test "a close keeps the period's figures, and changes no task or share" {
  rule = "a close keeps the period's figures, and changes no task or share"
  (fair, shares) = (fair_close(sample()), Shares { legal: 0, service: 0, upkeep: 100 })
  for closed in [
    ClosedPeriod { ..fair, ledger: Ledger {} },
    ClosedPeriod { ..fair, urgent_points: Amounts { upkeep: 3 } },
    ClosedPeriod { ..fair, shares },
  ] {
    expect broken_by_closing("pat", closed) == rule
  }

  expect broken_by_closing_and((db, _) => { db.shares = shares }) == rule
  expect broken_by_closing_and((db, tx) => db.save_task(tx, 5, task_by("ann"), :restored)) == rule
}

test "a close leaves no kind further from its share, or on the other side" {
  for (legal, service, upkeep, is_kept) in [
    (180, 240, -420, true), (0, 0, 0, true),
    (181, 0, -181, false), (-1, 1, 0, false), (180, 240, -421, false), (0, 0, 1, false),
  ] {
    closed = ClosedPeriod { ..fair_close(sample()), carried: Amounts { legal, service, upkeep } }
    broken = broken_by_closing("pat", closed)
    expect if is_kept {
      broken is none
    } else {
      broken == "a close leaves no kind further from its share, or on the other side"
    }
  }
}

test "a period brings forward what the one before carried" {
  rule = "a period brings forward what the one before carried"
  expect broken_by_closing_and((db, _) => { db.ledger = Ledger {} }) == rule
  expect broken_from(closed_sample(), "pat", (db, _) => { db.ledger = Ledger {} }) == rule
}

test "a close is logged with its name and its figures" {
  fair = fair_close(sample())
  written_off = Amounts { legal: 80, service: 240, upkeep: -320 }
  event = each(
    Event.finished,
    Event.period_closed("Spring", fair.carried, written_off),
    Event.period_closed("Q1", Amounts {}, written_off),
    Event.period_closed("Q1", fair.carried, Amounts {}),
  )
  expect broken_by_closing_and((db, tx) => {
    db.log.remove(2)
    db.record(tx, none, event)
  }) == "every change is logged"
}

test "only the owner makes an adjustment, or hands back a closed period's task" {
  rule = "only the owner makes an adjustment, or hands back a closed period's task"
  charge = taken_by("bo").charge() else never
  (adjusts, hands_back) = each((true, true), (true, false), (false, true))
  expect broken_from(closed_sample(), "bo", (db, tx) => {
    if adjusts { db.ledger = db.ledger.refunded_after_close(charge) }
    if hands_back { db.save_task(tx, 4, task_by("ann"), :handed_back(charge)) }
  }) == rule
}

test "a closed period's task is refunded whole, and not out of the open period's own figures" {
  charge = taken_by("bo").charge() else never
  accounts = closed_sample().ledger
  for (ledger, rule) in [
    (accounts.refunded_after_close(charge), ""),
    (accounts.refunded(charge), "the accounts are the sum of the tasks taken"),
    (accounts, "a balance is what all the tasks left, less what closes wrote off"),
  ] {
    broken = broken_from(closed_sample(), "pat", (db, tx) => {
      db.ledger = ledger
      db.save_task(tx, 4, task_by("ann"), :handed_back(charge))
    })

    expect (broken else "") == rule
  }
}

test "a correction is charged in full, and to due and taken only in the task's own period" {
  (charge, is_closed) = (taken_by("bo").charge() else never, each(false, true))
  before = if is_closed { closed_sample() } else { sample() }
  for (ledger, is_kept) in [
    (before.ledger.corrected(charge, 13), not is_closed),
    (before.ledger.corrected_after_close(charge, 13), is_closed),
    (before.ledger.corrected(charge, 8), false),
    (before.ledger.corrected_after_close(charge, 8), false),
    (before.ledger, false),
  ] {
    broken = broken_from(before, "pat", (db, tx) => {
      db.ledger = ledger
      db.save_task(tx, 3, corrected_task(), :added(patch))
    })

    expect (broken is none) == is_kept
  }
}
