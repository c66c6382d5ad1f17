test "only the owner sets the shares, and that's logged" {
  shares = Shares { legal: 0, service: 0, upkeep: 100 }
  expect broken_by("pat", (db, _) => { db.shares = shares }) == "every change is logged"
  expect broken_by("pat", (db, tx) => {
    db.record(tx, none, :shares_set(db.shares))
    db.shares = shares
  }) == "every change is logged"

  broken = ["pat", "ann"].map(user_id => broken_by(user_id, (db, tx) => {
    db.shares = shares
    db.record(tx, none, :shares_set(shares))
  }))

  expect broken[0] is none and broken[1] == "only the owner sets the shares"
}

test "only the owner makes an adjustment, or hands back a closed period's task" {
  rule = "only the owner makes an adjustment, or hands back a closed period's task"
  charge = taken_by("bo").charge() else never
  (adjusts, hands_back) = each((true, true), (true, false), (false, true))
  expect broken_from(closed_sample(), "bo", (db, tx) => {
    if adjusts { db.ledger = db.ledger.adjusted(charge.refund()) }
    if hands_back { db.save_task(tx, 4, task_by("ann"), :handed_back(charge)) }
  }) == rule
}

test "what's owed is what others are ahead by" {
  rule = "what's owed is what others are ahead by"
  expect broken_by("pat", (db, _) => { db.ledger.upkeep.spent_points = 0 }) == rule
  expect broken_by("pat", (db, _) => { db.ledger.service.earned += 1 }) == rule
  expect broken_by("pat", (db, _) => { db.ledger.legal.earned = 0 }) == rule
}

// The books still balance after each of these.
test "the accounts are the sum of the tasks taken" {
  rule = "the accounts are the sum of the tasks taken"
  expect broken_by("pat", (db, _) => pad(edit db.ledger.legal)) == rule
  expect broken_by("pat", (db, _) => pad(edit db.ledger.service)) == rule
  expect broken_by("pat", (db, _) => pad(edit db.ledger.upkeep)) == rule
  expect broken_by("pat", (db, _) => {
    db.ledger.legal.earned += 1
    db.ledger.service.earned -= 1
  }) == rule

  expect broken_by("pat", (db, _) => {
    db.ledger.legal.spent_points += 1
    db.ledger.upkeep.spent_points -= 1
  }) == rule

  // A task is taken with no charge, and another is handed back with no refund.
  expect broken_by("cy", (db, tx) => db.save_task(tx, 1, taken_by("cy"), :added(patch))) == rule
  expect broken_by("bo", (db, tx) => db.save_task(tx, 4, task_by("ann"), :added(patch))) == rule
}

// Adds a point to both sides of an account.
fn pad(edit account: Account) {
  account.earned += 100
  account.spent_points += 1
}

test "a balance is what all the tasks left, less what closes wrote off" {
  expect broken_by("pat", (db, _) => {
    db.ledger.legal.adjustments -= 1
    db.ledger.upkeep.adjustments += 1
  }) == "a balance is what all the tasks left, less what closes wrote off"
}

test "a closed period's task is refunded whole, and not out of the open period's own figures" {
  charge = taken_by("bo").charge() else never
  accounts = closed_sample().ledger
  for (ledger, rule) in [
    (accounts.adjusted(charge.refund()), ""),
    (accounts.amended(charge.refund()), "the accounts are the sum of the tasks taken"),
    (accounts, "a balance is what all the tasks left, less what closes wrote off"),
  ] {
    broken = broken_from(closed_sample(), "pat", (db, tx) => {
      db.ledger = ledger
      db.save_task(tx, 4, task_by("ann"), :handed_back(charge))
    })

    expect (broken else "") == rule
  }
}

test "a correction is charged in full, and to due and taken only in the task's own period" {
  (charge, is_closed) = (taken_by("bo").charge() else never, each(false, true))
  before = if is_closed { closed_sample() } else { sample() }
  for (ledger, is_kept) in [
    (before.ledger.amended(charge.correction(13)), not is_closed),
    (before.ledger.adjusted(charge.correction(13)), is_closed),
    (before.ledger.amended(charge.correction(8)), false),
    (before.ledger.adjusted(charge.correction(8)), false),
    (before.ledger, false),
  ] {
    broken = broken_from(before, "pat", (db, tx) => {
      db.ledger = ledger
      db.save_task(tx, 3, corrected_task(), :added(patch))
    })

    expect (broken is none) == is_kept
  }
}
