// What the tests in rules/ share. Those break each rule on purpose. The mutations never do, so
// nothing else would notice if one were weakened.

import ./saved_task { Urgency }

// Pat is the product owner, Vic is an observer, and everyone else is a developer.
table role_of(user_id: Str) -> Role {
  "pat" => :owner
  "vic" => :observer
  else  => :developer
}

const patch = Details { title: "Patch", kind: :upkeep, points: 3 }

fn task_by(author_id: Str) -> Task { Task { details: patch, author_id, added_at: Moment.epoch() } }

fn taken_by(developer_id: Str, shares: Shares = State {}.shares, entry_number: Int = 2) -> Task {
  turn = Turn { developer_id, at: Moment.epoch(), shares, entry_number }
  Task { ..task_by("ann"), stage: :in_progress(turn) }
}

// Ann added tasks 1 and 2, which are waiting, and 3 and 4, which Bo took in that order. She has
// withdrawn task 5.
fn sample() -> State {
  var db = State {}
  db.names.insert("ann", "Annie")
  for number in 1..=2 { db.tasks.insert(number, task_by("ann")) }
  for (number, task) in [(3, taken_by("bo")), (4, taken_by("bo", entry_number: 3))] {
    db.tasks.insert(number, task)
    db.ledger = db.ledger.charged(task.charge() else never)
  }

  db.tasks.insert(5, Task { ..task_by("ann"), stage: :withdrawn })
  db.record(saved_state.fake_tx("ann", Moment.epoch()), 1, :added(patch))
  db
}

// Returns the name of the first rule that this edit of the sample breaks.
fn broken_by(user_id: Str, make_edit: fn(edit State, Tx)) -> Text? {
  broken_from(sample(), user_id, make_edit)
}

fn broken_from(before: State, user_id: Str, make_edit: fn(edit State, Tx)) -> Text? {
  var after = copy before, tx = saved_state.fake_tx(user_id, Moment.epoch(), role_of(user_id).rank)
  make_edit(edit after, tx)
  saved_state.run_rules(before, after, edit tx)
  tx.broken_rule.map(rule => "{rule.text()}")
}

// The same for saving one task, with an entry in the log and the accounts kept right.
fn broken_by_saving(user_id: Str, number: Int, task: Task) -> Text? {
  broken_by(user_id, (db, tx) => save_with_accounts(edit db, tx, number, task))
}

fn save_with_accounts(edit db: State, tx: Tx, number: Int, task: Task) {
  if db.tasks.get(number)?.charge() is some(charge) {
    db.ledger = db.ledger.amended(charge.refund())
  }

  if task.charge() is some(charge) { db.ledger = db.ledger.charged(charge) }
  event: Event = if task.urgency is none { :added(patch) } else { :pushed_ahead("Now") }
  db.save_task(tx, number, task, event)
}

fn urgent_at(place: Int) -> Task {
  Task { ..task_by("ann"), urgency: Urgency { reason: "Now", entry_number: place } }
}

// Task 3, once its size has gone from 3 to 13.
fn corrected_task() -> Task {
  Task { ..taken_by("bo"), details: Details { ..patch, points: 13 }, was_resized_by_owner: true }
}

// ## Periods

fn fair_close(db: State) -> ClosedPeriod {
  ClosedPeriod {
    name: "Q1",
    closed_at: Moment.epoch(),
    closer_id: "pat",
    shares: db.shares,
    ledger: db.ledger,
    urgent_points: Amounts {},
    carried: Amounts { legal: 100, service: 0, upkeep: -100 },
  }
}

fn save_close(edit db: State, tx: Tx, closed: ClosedPeriod) {
  db.periods.put(db.open_period(), closed)
  db.ledger = Ledger.bringing_forward(closed.carried)
  written_off = Amounts.by(kind => closed.written_off(kind))
  db.record(tx, none, :period_closed(closed.name, closed.carried, written_off))
}

// The same for a fair close that also makes this edit.
fn broken_by_closing_and(make_edit: fn(edit State, Tx)) -> Text? {
  broken_by("pat", (db, tx) => {
    save_close(edit db, tx, fair_close(sample()))
    make_edit(edit db, tx)
  })
}

fn closed_sample() -> State {
  var db = sample()
  save_close(edit db, saved_state.fake_tx("pat", Moment.epoch()), fair_close(sample()))
  db
}
