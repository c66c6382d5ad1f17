import ./ledger { Charge, Ledger, Shares }

// Explains the next turn, after a task of 5 points has been taken from each kind in `taken`.
fn why(taken: [Kind], waiting: [Kind]) -> Text {
  shares = Shares { legal: 50, service: 30, upkeep: 20 }
  tickets = waiting.map(kind => Ticket { number: Int(kind), kind, points: 1 })
  var board = Rota { waiting: tickets, ledger: Ledger {}, shares }
  for kind in taken {
    board.ledger = board.ledger.charged(Charge { kind, points: 5, shares })
  }

  turn(board, board.next() else never)
}

expect why([:legal], Kind.all)
  == "Service is 1.5 points short of its share, and this is its oldest task."

expect why([], [:upkeep]) == "Only Upkeep has work waiting, and this is its oldest task."

expect why([], Kind.all)
  == "Legal is on its share, and this is its oldest task."
    + " It's a tie, which goes to the larger share, and then to the older task."

expect why([:service, :upkeep], [:service, :upkeep])
  == "Service is the least ahead of its share, and this is its oldest task."
    + " Legal is owed more, but has nothing waiting."

test "the kind that's owed most is named first" {
  shares = Shares { legal: 20, service: 30, upkeep: 50 }
  expect who_is_owed(Ledger {}.charged(Charge { kind: :service, points: 5, shares }))
    == "Upkeep is owed 2.5 points, and Legal is owed 1 point"
}
