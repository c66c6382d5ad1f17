// A service task of 3 points, which leaves balances of +0.9, -1.8 and +0.9.
const search = Charge {
  kind: :service,
  points: 3,
  shares: Shares { legal: 30, service: 40, upkeep: 30 },
}

test "a correction moves what's due and taken by the difference" {
  accounts = Ledger {}.charged(search)
  expect accounts.amended(search.correction(13)) == Ledger {
    legal: Account { earned: 390 },
    service: Account { earned: 520, spent_points: 13 },
    upkeep: Account { earned: 390 },
  }

  expect Kind.all.map(kind => accounts.amended(search.correction(1)).owed(kind)) == [30, -60, 30]
}

test "a correction after a close moves only the balances" {
  expect Ledger {}.adjusted(search.correction(13)) == Ledger {
    legal: Account { adjustments: 300 },
    service: Account { adjustments: -600 },
    upkeep: Account { adjustments: 300 },
  }

  expect Kind.all.map(kind => Ledger {}.adjusted(search.correction(1)).owed(kind))
    == [-60, 120, -60]
}

test "a refund after a close moves the balances, but not the period's own due and taken" {
  accounts = Ledger.bringing_forward(Amounts { legal: -630, upkeep: 630 })
    .adjusted(Charge { ..search, kind: :legal, points: 21 }.refund())
  expect Kind.all.map(kind => accounts.account(kind).adjustments) == [1470, -840, -630]
  expect Kind.all.map(kind => accounts.owed(kind)) == [840, -840, 0]
  expect accounts.total_points() == 0 and accounts.legal.earned == 0
}
