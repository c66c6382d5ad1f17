// The sample's balances are +1.8, +2.4 and -4.2.

fn broken_by_closing(user_id: Str, closed: ClosedPeriod) -> Text? {
  broken_by(user_id, (db, tx) => save_close(edit db, tx, closed))
}

test "a closed period never changes" {
  rule = "a closed period never changes"
  renamed = ClosedPeriod { ..fair_close(sample()), name: "Spring" }
  expect broken_from(closed_sample(), "pat", (db, _) => db.periods.put(1, renamed)) == rule
  expect broken_from(closed_sample(), "pat", (db, _) => db.periods.remove(1)) == rule
}

test "only the owner closes a period, in their own name" {
  (rule, fair) = ("only the owner closes a period, in their own name", fair_close(sample()))
  expect broken_by_closing("pat", fair) is none
  expect broken_by_closing("ann", ClosedPeriod { ..fair, closer_id: "ann" }) == rule
  expect broken_by_closing("pat", ClosedPeriod { ..fair, closer_id: "ann" }) == rule
  expect broken_by_closing("pat", ClosedPeriod { ..fair, closed_at: Moment.epoch() + 1s }) == rule
  expect broken_by("pat", (db, _) => db.periods.put(2, fair)) == rule
}

test "a close keeps the period's figures, and changes no task or share" {
  rule = "a close keeps the period's figures, and changes no task or share"
  (fair, shares) = (fair_close(sample()), Shares { legal: 0, service: 0, upkeep: 100 })
  for closed in [
    ClosedPeriod { ..fair, ledger: Ledger {} },
    ClosedPeriod { ..fair, urgent_points: Amounts { upkeep: 3 } },
    ClosedPeriod { ..fair, shares },
  ] {
    expect broken_by_closing("pat", closed) == rule
  }

  expect broken_by_closing_and((db, _) => { db.shares = shares }) == rule
  expect broken_by_closing_and((db, tx) => db.save_task(tx, 5, task_by("ann"), :restored)) == rule
}

test "a close leaves no kind further from its share, or on the other side" {
  for (legal, service, upkeep, is_kept) in [
    (180, 240, -420, true), (0, 0, 0, true),
    (181, 0, -181, false), (-1, 1, 0, false), (180, 240, -421, false), (0, 0, 1, false),
  ] {
    closed = ClosedPeriod { ..fair_close(sample()), carried: Amounts { legal, service, upkeep } }
    broken = broken_by_closing("pat", closed)
    expect if is_kept {
      broken is none
    } else {
      broken == "a close leaves no kind further from its share, or on the other side"
    }
  }
}

test "a period brings forward what the one before carried" {
  rule = "a period brings forward what the one before carried"
  expect broken_by_closing_and((db, _) => { db.ledger = Ledger {} }) == rule
  expect broken_from(closed_sample(), "pat", (db, _) => { db.ledger = Ledger {} }) == rule
}
