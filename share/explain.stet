// Says who is owed and why it's a task's turn, so that nobody has to take the board on trust.
import ./ledger { Ledger }
import ./rota { Rota, Ticket }
import ./words
import ./work { Kind }

pub fn who_is_owed(accounts: Ledger) -> Text {
  owed = Kind.all.filter(kind => accounts.owed(kind) > 0).sorted_by(kind => -accounts.owed(kind))
  if owed.is_empty() { return "Every kind is on its share" }
  owed
    .map(kind => "{kind.short_label} is owed {words.exact_points(accounts.owed(kind))}")
    .join(", and ")
}

pub fn turn(rota: Rota, next: Ticket) -> Text {
  name = next.kind.short_label
  if next.urgent_place is not none {
    return "The product owner has pushed this ahead. {name} will be charged for it as usual."
  }

  owed = rota.ledger.owed(next.kind)
  rivals = Kind.all.filter(kind => kind != next.kind and has_work(rota, kind))
  var text = if owed > 0 {
    "{name} is {words.exact_points(owed)} short of its share, and this is its oldest task."
  } else if rivals.is_empty() {
    "Only {name} has work waiting, and this is its oldest task."
  } else if owed == 0 {
    "{name} is on its share, and this is its oldest task."
  } else {
    "{name} is the least ahead of its share, and this is its oldest task."
  }

  if rivals.any(kind => rota.ledger.owed(kind) == owed) {
    text += " It's a tie, which goes to the larger share, and then to the older task."
  }

  for kind in Kind.all {
    if not has_work(rota, kind) and rota.ledger.owed(kind) > max(owed, 0) {
      text += " {kind.short_label} is owed more, but has nothing waiting."
    }
  }

  text
}

fn has_work(rota: Rota, kind: Kind) -> Bool { rota.waiting.any(ticket => ticket.kind == kind) }
