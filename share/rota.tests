const shares = Shares { legal: 50, service: 30, upkeep: 20 }

// The tasks are numbered from 1, oldest first.
fn rota_of(tasks: [(Kind, Points)], ledger: Ledger = Ledger {}) -> Rota {
  waiting =
    List.filled_by(tasks.size, i => Ticket { number: i + 1, kind: tasks[i].0, points: tasks[i].1 })
  Rota { waiting, ledger, shares }
}

fn order(rota: Rota) -> List<Int> { rota.forecast(99).map(ticket => ticket.number) }

fn after_taking(kind: Kind, points: Points) -> Ledger {
  Ledger {}.charged(Charge { kind, points, shares })
}

expect rota_of([]).next() is none

test "it's points that count, and not tasks" {
  // After the 8 legal points, service is owed 2.4 and upkeep 1.6. One service point makes that 1.7
  // and 1.8, and one upkeep point then makes it 2.0 and 1.0.
  rota =
    rota_of([(:legal, 8), (:legal, 1), (:upkeep, 1), (:upkeep, 1), (:service, 1), (:service, 1)])
  expect order(rota) == [1, 5, 3, 6, 4, 2]
}

test "a kind with nothing waiting is skipped, though it's owed the most" {
  expect order(rota_of([(:service, 1), (:upkeep, 1)], after_taking(:service, 21))) == [2, 1]
}

test "a kind that's ahead still gets a turn if nothing else is waiting" {
  expect order(rota_of([(:service, 1)], after_taking(:service, 21))) == [1]
}

test "a tie goes to the larger share, and then to the older task" {
  rota = rota_of([(:upkeep, 1), (:service, 1), (:legal, 1)])
  expect rota.next()?.number == 3
  expect Rota { ..rota, shares: Shares { legal: 40, service: 40, upkeep: 20 } }.next()?.number == 2
}

test "urgent tasks go first, in the order that they were pushed, and their kind then waits" {
  var rota = rota_of([(:legal, 1), (:legal, 5), (:legal, 5), (:upkeep, 1)])
  rota.waiting[2].urgent_place = 10
  rota.waiting[1].urgent_place = 11
  expect order(rota) == [3, 2, 4, 1]
}

test "over a long run, each kind gets just its share" {
  turns = rota_of(List.filled_by(300, i => (Kind.all[i / 100], 1))).forecast(100)
  expect Kind.all.map(kind => turns.count(turn => turn.kind == kind)) == [50, 30, 20]
}

// Each pair of kinds is equal in one of these, and some give a kind nothing.
const splits: List<[ledger.Percent; 3]> = [
  [50, 30, 20],
  [40, 40, 20],
  [30, 40, 30],
  [20, 40, 40],
  [0, 50, 50],
  [0, 0, 100],
]

// The model follows the brief and NOTES.md word for word, with no ledger. src/model.tests has one
// of the whole server, in which the shares change and tasks are handed back.
test "the order matches a plain model" (tasks: List<(Kind, Points)>, pushes: List<u8>) {
  percents = splits[each(0..splits.size)]
  [legal, service, upkeep] = percents
  var rota = Rota { ..rota_of(tasks), shares: Shares { legal, service, upkeep } }
  var taken = List<Ticket>()
  for place, at in each([], pushes) {
    if rota.waiting.get(at) is none or rota.waiting[at].urgent_place is not none { continue }
    rota.waiting[at].urgent_place = place
    taken.push(rota.waiting[at])
  }

  var left = rota.waiting.filter(ticket => not taken.has(ticket))
  while not left.is_empty() {
    total = taken.sum(ticket => ticket.points)
    short = Kind.all.map(kind => {
      total * percents[Int(kind)] - 100 * taken.filter(it => it.kind == kind).sum(it => it.points)
    })

    // A younger task only goes first if its kind is shorter, or as short with a larger share.
    var best = 0
    for at, ticket in left {
      (kind, leader) = (Int(ticket.kind), Int(left[best].kind))
      if (short[kind], percents[kind]) > (short[leader], percents[leader]) { best = at }
    }

    taken.push(left.remove(best))
  }

  expect rota.forecast(tasks.size + 1) == taken
}
