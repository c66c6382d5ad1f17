// Each list has hundredths of a point for legal, service and upkeep.

fn amounts(each_kind: [Int; 3]) -> Amounts { Amounts.by(kind => each_kind[Int(kind)]) }

fn carries(balances: [Int; 3], chosen: [Int; 3]) -> [Int; 3] {
  found = carried(Ledger.bringing_forward(amounts(balances)), amounts(chosen))
  [found.legal, found.service, found.upkeep]
}

test carries {
  [0, 0, 0], [0, 0, 0]                => [0, 0, 0]
  [18000, -9000, -9000], [2000, 0, 0] => [2000, -1000, -1000]
  [390, -280, -110], [100, 0, 0]      => [100, -71, -29]
  [390, -280, -110], [390, 0, 0]      => [390, -280, -110]
  [390, -280, -110], [0, 0, 0]        => [0, 0, 0]
  [100, -71, -29], [1, 0, 0]          => [1, 0, -1]
  [180, -160, -20], [100, 0, 0]       => [100, -88, -12]
  [-1470, 840, 630], [0, 0, 630]      => [-630, 0, 630]
  [-280, 390, -110], [0, 100, 0]      => [-71, 100, -29]
  [-110, -280, 390], [0, 0, 100]      => [-28, -72, 100]
  [0, -630, 630], [0, 0, 5]           => [0, -5, 5]
}

test "the owner chooses from nothing to all that a kind is owed, and nothing for the others" {
  accounts = Ledger.bringing_forward(amounts([390, 0, -390]))
  for amount in [-390, -1, 0, 1, 390, 391] {
    expect may_choose(accounts, :legal, amount) == (amount is 0 | 1 | 390)
    expect may_choose(accounts, each(:service, :upkeep), amount) == (amount == 0)
  }
}
