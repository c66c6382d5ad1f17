// The whole percentages that a bar shows.
import ./ledger { Amounts }
import ./work { Kind }

// Each kind's part of the total. Every part is rounded down, and what's left goes, one each, to
// those that lost most.
pub fn of(amounts: Amounts) -> Amounts {
  require amounts.total() > 0 and Kind.all.all(kind => amounts.get(kind) >= 0)
  claim result.legal + result.service + result.upkeep == 100

  // A bar leaves out a kind that has nothing, so the rest have to make up the 100.
  claim every kind: Kind {
    if amounts.get(kind) == 0 { result.get(kind) == 0 }
  }

  // No part is out by as much as 1%.
  claim every kind: Kind {
    -amounts.total() < excess(amounts, result, kind) < amounts.total()
  }

  // Moving 1% from one kind to another would be no more exact. A tie goes to the earlier kind.
  claim every giver: Kind {
    every taker: Kind {
      gap = excess(amounts, result, giver) - excess(amounts, result, taker)
      gap < amounts.total() or (gap == amounts.total() and Int(giver) < Int(taker))
    }
  }

  rounded = Amounts.by(kind => 100 * amounts.get(kind) / amounts.total())
  lost = Amounts.by(kind => 100 * amounts.get(kind) % amounts.total())
  Amounts.by(kind => {
    ahead = Kind.all.count(other => (lost.get(other), -Int(other)) > (lost.get(kind), -Int(kind)))
    rounded.get(kind) + (if ahead < 100 - rounded.total() { 1 } else { 0 })
  })
}

// How far a kind's percentage is above its exact part, multiplied by the total.
spec fn excess(amounts: Amounts, percents: Amounts, kind: Kind) -> Int {
  percents.get(kind) * amounts.total() - 100 * amounts.get(kind)
}
