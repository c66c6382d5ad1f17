import ./ledger { Charge, Ledger, Shares }

// Explains the next turn, after a task of 5 points has been taken from each kind in `taken`.
fn why(taken: [Kind], waiting: [Kind]) -> Text {
  shares = Shares { legal: 50, service: 30, upkeep: 20 }
  tickets = waiting.map(kind => Ticket { number: Int(kind), kind, points: 1 })
  var board = Rota { waiting: tickets, ledger: Ledger {}, shares }
  for kind in taken {
    board.ledger = board.ledger.charged(Charge { kind, points: 5, shares })
  }

  turn(board, board.next() else never)
}

expect why([:legal], Kind.all)
  == "Service is 1.5 points short of its share, and this is its oldest task."

expect why([], [:upkeep]) == "Only Upkeep has work waiting, and this is its oldest task."

expect why([], Kind.all)
  == "Legal is on its share, and this is its oldest task."
    + " It's a tie, which goes to the larger share, and then to the older task."

expect why([:service, :upkeep], [:service, :upkeep])
  == "Service is the least ahead of its share, and this is its oldest task."
    + " Legal is owed more, but has nothing waiting."

test "an empty kind is only mentioned if it's owed, and owed more" {
  // Upkeep is owed 1 point.
  expect why([:legal], [:service])
    == "Service is 1.5 points short of its share, and this is its oldest task."

  // Legal is on its share, service is 2 points ahead, and upkeep is owed those.
  expect why([:legal, :service], [:service])
    == "Only Service has work waiting, and this is its oldest task."
      + " Upkeep is owed more, but has nothing waiting."

  // Legal and upkeep are each owed 1.5.
  shares = Shares { legal: 30, service: 40, upkeep: 30 }
  accounts = Ledger {}.charged(Charge { kind: :service, points: 5, shares })
  next = Ticket { number: 1, kind: :legal, points: 1 }
  expect turn(Rota { waiting: [next], ledger: accounts, shares }, next)
    == "Legal is 1.5 points short of its share, and this is its oldest task."
}

test "the kind that's owed most is named first" {
  shares = Shares { legal: 20, service: 30, upkeep: 50 }
  expect who_is_owed(Ledger {}.charged(Charge { kind: :service, points: 5, shares }))
    == "Upkeep is owed 2.5 points, and Legal is owed 1 point"
}
