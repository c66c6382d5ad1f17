test "every change is logged" {
  renamed = Task { ..task_by("ann"), details: Details { ..patch, title: "Upgrade" } }
  expect broken_by("ann", (db, _) => db.tasks.put(2, renamed)) == "every change is logged"
  expect broken_by("ann", (db, tx) => {
    db.tasks.put(2, renamed)
    db.record(tx, 1, :added(patch))
  }) == "every change is logged"
}

test "a close is logged with its name and its figures" {
  fair = fair_close(sample())
  written_off = Amounts { legal: 80, service: 240, upkeep: -320 }
  event = each(
    Event.finished,
    Event.period_closed("Spring", fair.carried, written_off),
    Event.period_closed("Q1", Amounts {}, written_off),
    Event.period_closed("Q1", fair.carried, Amounts {}),
  )
  expect broken_by_closing_and((db, tx) => {
    db.log.remove(2)
    db.record(tx, none, event)
  }) == "every change is logged"
}

test "the log is never rewritten or forged" {
  rule = "the log is never rewritten or forged"
  entry = Entry { at: Moment.epoch(), actor_id: "pat", task_number: 1, event: :added(patch) }
  expect broken_by("pat", (db, _) => db.log.remove(1)) == rule
  expect broken_by("pat", (db, _) => db.log.put(1, entry)) == rule
  expect broken_by("bo", (db, _) => db.log.put(2, entry)) == rule
}

test "a new entry goes last, with its true time" {
  rule = "a new entry goes last, with its true time"
  entry = Entry { at: Moment.epoch(), actor_id: "pat", task_number: 1, event: :commented("Hello") }
  expect broken_by("pat", (db, _) => db.log.put(2, entry)) is none
  number = each(0, 3)
  expect broken_by("pat", (db, _) => db.log.put(number, entry)) == rule
  expect broken_by("pat", (db, tx) => db.log.put(2, Entry { ..entry, at: tx.now + 1s })) == rule
}

test "a changed task gets a new revision" {
  revision = each(0..=3)
  broken = broken_by("ann", (db, tx) => {
    db.tasks.put(1, Task { ..task_by("ann"), stage: :withdrawn, revision })
    db.record(tx, 1, :withdrawn)
  })

  expect if revision == 2 { broken is none } else { broken == "a changed task gets a new revision" }
}
