// Whose turn it is. The server uses this to hand out tasks, and the page to show what's coming.
import ./ledger { Charge, Ledger, Shares }
import ./work { Kind, Points }

// All that the order depends on in a waiting task. An older task has a lower `number`, and one that
// the owner pushed ahead earlier has a lower `urgent_place`.
pub data Ticket { number: Int, kind: Kind, points: Points, urgent_place: Int? = none }

pub data Rota { waiting: List<Ticket>, ledger: Ledger, shares: Shares }

pub fn Rota.next(self) -> Ticket? {
  claim (result is none) == @waiting.is_empty()
  claim if result is some(chosen) {
    @waiting.has(chosen) and every other in @waiting { may_precede(chosen, other, @ledger) }
  }

  claim if result is some(chosen) {
    every other in @waiting { not loses_tie(chosen, other, @ledger, @shares) }
  }

  @waiting.min_by(ticket => match ticket.urgent_place {
    some(place) => (0, place, 0, 0)
    none => (1, -@ledger.owed(ticket.kind), -@shares.percent(ticket.kind), ticket.number)
  })
}

// The order, in the brief's terms.
pub spec fn may_precede(first: Ticket, other: Ticket, ledger: Ledger) -> Bool {
  match (first.urgent_place, other.urgent_place) {
    (some(place), some(other_place)) => place <= other_place
    (some(_), none) => true
    (none, some(_)) => false
    (none, none) if first.kind == other.kind => first.number <= other.number
    (none, none) => ledger.owed(first.kind) >= ledger.owed(other.kind)
  }
}

// The brief doesn't say who wins a tie. NOTES.md gives it to the larger share, and then to the
// older task.
pub spec fn loses_tie(first: Ticket, other: Ticket, ledger: Ledger, shares: Shares) -> Bool {
  (share, other_share) = (shares.percent(first.kind), shares.percent(other.kind))
  first.urgent_place is none
    and ledger.owed(first.kind) == ledger.owed(other.kind)
    and (share < other_share or (share == other_share and first.number > other.number))
}

// The next `count` tasks, in the order that they'd be taken if nothing else changed.
pub fn Rota.forecast(self, count: Int) -> List<Ticket> {
  var future = copy self, turns = List<Ticket>()
  while turns.size < count and future.next() is some(ticket) {
    future.ledger = future.ledger_after(ticket)
    future.waiting.retain(other => other.number != ticket.number)
    turns.push(ticket)
  }

  turns
}

fn Rota.ledger_after(self, ticket: Ticket) -> Ledger {
  @ledger.charged(Charge { kind: ticket.kind, points: ticket.points, shares: @shares })
}

// The harm that the board is there to prevent is that one kind starves. While every kind has work
// waiting and none is urgent, no turn takes a kind more than the largest task ahead of its share,
// or more than two such tasks behind it. An empty ledger is within those bounds.
pub proof fn no_kind_starves(rota: Rota) {
  require every kind: Kind { rota.waiting.any(ticket => ticket.kind == kind) }
  require every ticket in rota.waiting { ticket.urgent_place is none }
  require is_near_shares(rota.ledger)
  claim rota.next() is some(ticket) and is_near_shares(rota.ledger_after(ticket))
}

spec fn is_near_shares(ledger: Ledger) -> Bool {
  ledger.total_owed() == 0 and every kind: Kind { -21 * 100 <= ledger.owed(kind) <= 42 * 100 }
}
