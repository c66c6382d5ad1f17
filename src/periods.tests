// The ticket's cases, as the server answers them. Each list has an amount for legal, service and
// upkeep, and a balance is in hundredths of a point.
import tasks
import server/scenarios { TestClient, kill, start }
import ./account { signed_in }
import ./activity
import ./backlog { add_tasks }
import ./board { card, seen }
import ./main { play }
import ./mix
import ./people { invited }
import ./steering { share_out }
import ./turns { take_tasks }

with scenarios

// A call that closes the open period, as it is now.
pub fn closing(viewer: TestClient, name: PeriodName, chosen: [Int; 3]) -> calls.ExportCall<()> {
  figures = viewer.send(Server.mix.report()).open
  Server.periods.close(Seen.of(figures), name, Amounts.by(kind => chosen[Int(kind)]))
}

// The balances end at +3.9, -2.8 and -1.1.
pub fn take_two_tasks(developer: TestClient) {
  add_tasks(developer, [("Search", :service, 8), ("Patch", :upkeep, 5)])
  expect take_tasks(developer, 2) == [1, 2]
}

// The balances end at -14.7, +8.4 and +6.3.
pub fn take_urgent_task(developer: TestClient, owner: TestClient) {
  add_tasks(developer, [("Rates", :legal, 21), ("Search", :service, 3), ("Patch", :upkeep, 3)])
  owner.send(Server.steering.push_ahead(seen(owner, 1), "A court order"))
  expect take_tasks(developer, 1) == [1]
}

// There's no legal work, so the balances end at +180, -90 and -90.
pub fn take_120_turns(developer: TestClient) {
  for kind in [Kind.service, Kind.upkeep] {
    for _ in 0..100 { add_tasks(developer, [("Task", kind, 5)]) }
  }

  _ = take_tasks(developer, 120)
}

fn balances(viewer: TestClient) -> List<Int> {
  accounts = viewer.send(Server.board.show()).rota.ledger
  Kind.all.map(kind => accounts.owed(kind))
}

fn log_size(viewer: TestClient) -> Int {
  viewer.send(Server.activity.latest(none)).lines.first()?.number else 0
}

test "the turns after a close go by what was carried" {
  set_time_limit(120s)
  play(() => {
    (dee, owner) = (invited("dee"), signed_in("owner"))
    take_120_turns(dee)
    expect balances(dee) == [18000, -9000, -9000]
    carries_all = each(false, true)
    owner.send(closing(owner, "Q1", [if carries_all { 18000 } else { 2000 }, 0, 0]))
    for _ in 0..80 { add_tasks(dee, [("Task", :legal, 5)]) }

    expected = if carries_all {
      List.filled(50, Kind.legal)
    } else {
      List.filled(6, Kind.legal) + [Kind.service, Kind.upkeep]
    }

    expect dee.send(Server.board.show()).rota.forecast(expected.size).map(it => it.kind) == expected
    expect take_tasks(dee, expected.size).map(it => card(dee, it).summary.details.kind) == expected
  })
}

test "a close is logged once, with what each kind carried and had written off" {
  play(() => {
    (dee, owner) = (invited("dee"), signed_in("owner"))
    take_two_tasks(dee)
    owner.send(closing(owner, "Q1", [100, 0, 0]))
    expect balances(dee) == [100, -71, -29]
    line = copy dee.send(Server.activity.latest(none)).lines[0]
    expect (line.number, line.actor, line.verb) == (5, "Product owner", "closed the period “Q1”")
    expect line.detail
      == "Legal was owed 3.9 points: 1 carried, and 2.9 written off. "
        + "Service was 2.8 points ahead: 0.71 carried, and 2.09 written off. "
        + "Upkeep was 1.1 points ahead: 0.29 carried, and 0.81 written off."

    owner.send(closing(owner, "Q2", [1, 0, 0]))
    expect balances(dee) == [1, 0, -1]
  })
}

test "a closed period's task is refunded whole, under the shares at which it was taken" {
  play(() => {
    (dee, owner) = (invited("dee"), signed_in("owner"))
    take_urgent_task(dee, owner)
    (before, cards) = (dee.send(Server.board.show()), [1, 2, 3].map(it => card(dee, it)))
    expect balances(dee) == [-1470, 840, 630] and before.rota.next()?.number == 2
    owner.send(closing(owner, "Q1", [0, 0, 630]))
    expect balances(dee) == [-630, 0, 630]
    expect dee.send(Server.board.show()).rota.next()?.number == 3
    expect [1, 2, 3].map(it => card(dee, it)) == cards

    share_out(owner, 50, 25, 25)
    dee.send(Server.turns.hand_back(seen(dee, 1)))
    refunded = dee.send(Server.mix.report()).open
    expect balances(dee) == [840, -840, 0] and refunded.ledger.total_points() == 0
    expect take_tasks(dee, 1) == [1]
    expect balances(dee) == [-210, -315, 525]
    dee.send(Server.turns.hand_back(seen(dee, 1)))
    expect dee.send(Server.mix.report()).open == refunded
  })
}

test "a close doesn't change who may hand a task back" {
  play(() => {
    (dee, owner) = (invited("dee"), signed_in("owner"))
    take_two_tasks(dee)
    dee.send(Server.turns.finish(seen(dee, 2)))
    for name in ["Q1", "Q2"] { owner.send(closing(owner, name, [0, 0, 0])) }
    expect dee.send(Server.turns.hand_back(seen(dee, 1))) fails e and e.kind is :forbidden
    dee.send(Server.turns.reopen(seen(dee, 2)))
    expect dee.send(Server.turns.hand_back(seen(dee, 2))) fails e and e.kind is :forbidden
    owner.send(Server.turns.hand_back(seen(owner, 2)))
    kill()
    start([])
    expect balances(dee) == [-150, -200, 350]
  })
}

// Sends a close of the open period, with none of the page's checks.
fn post_close(person: TestClient, name: Str, chosen: Str) -> Int {
  figures = person.post_call(Server.mix.report()).json_at("open")
  body = "\{\"seen\":{figures},\"name\":\"{name}\",\"chosen\":\{{chosen}}}"
  person.post("/_calls/periods/close", body).status()
}

test "a close is refused, and logs nothing, unless an owner gives a fit name and amounts" {
  play(() => {
    (dee, vic, owner) = (invited("dee"), invited("vic", :observer), signed_in("owner"))
    take_two_tasks(dee)
    for person in [dee, vic] { expect post_close(person, "Q1", `"legal":100`) == 403 }
    for name in ["", "  ", "é".repeat(61)] { expect post_close(owner, name, `"legal":100`) == 400 }
    for chosen in [`"legal":391`, `"legal":-100`, `"legal":0.5`, `"service":-1`, `"upkeep":1`] {
      expect post_close(owner, "Q1", chosen) == 400
    }

    expect log_size(owner) == 4 and owner.send(Server.mix.report()).open.period == 1
    expect post_close(owner, "é".repeat(60), `"legal":390`) == 200
    expect log_size(owner) == 5 and balances(owner) == [390, -280, -110]
  })
}

type Change = takes_more | takes_evenly | retakes_as_urgent | closes

test "a close is refused if any figure has changed, even though the balances haven't" {
  play(() => {
    (dee, owner) = (invited("dee"), signed_in("owner"))
    take_two_tasks(dee)
    stale = closing(owner, "Q1", [100, 0, 0])
    change = each(Change.all)
    match change {
      :takes_more => {
        add_tasks(dee, [("Rates", :legal, 3)])
        _ = take_tasks(dee, 1)
      }
      :takes_evenly => {
        add_tasks(dee, [
          ("A", :legal, 3), ("B", :service, 3), ("C", :service, 1), ("D", :upkeep, 3),
        ])
        _ = take_tasks(dee, 4)
      }
      :retakes_as_urgent => {
        dee.send(Server.turns.hand_back(seen(dee, 2)))
        owner.send(Server.steering.push_ahead(seen(owner, 2), "Now"))
        _ = take_tasks(dee, 1)
      }
      :closes => owner.send(closing(owner, "Spring", [390, 0, 0]))
    }

    (figures, lines) = (owner.send(Server.mix.report()).open, log_size(owner))
    expect (balances(owner) == [390, -280, -110]) == (change != :takes_more)
    expect owner.send(stale) fails e and e.code == "changed_elsewhere"
    expect owner.send(Server.mix.report()).open == figures and log_size(owner) == lines
  })
}

test "finishing or adding a task, or setting the shares, doesn't get a close refused" {
  play(() => {
    (dee, owner) = (invited("dee"), signed_in("owner"))
    take_two_tasks(dee)
    call = closing(owner, "Q1", [100, 0, 0])
    dee.send(Server.turns.finish(seen(dee, 1)))
    add_tasks(dee, [("Rates", :legal, 3)])
    share_out(owner, 50, 25, 25)
    expect owner.send(call) succeeds
  })
}

fn is_closed_by(owner: TestClient, call: calls.ExportCall<()>) -> Bool {
  owner.send(call) catch e {
    expect e.code == "changed_elsewhere"
    return false
  }

  true
}

test "two owners close an empty period together, and only one of them does" {
  play(() => {
    owners = [signed_in("owner"), invited("bea", :owner)]
    call = closing(owners[0], "Q1", [0, 0, 0])
    closed = simulate(only: [], () => tasks.map_index(2, i => is_closed_by(owners[i], call)))
    expect closed.sorted() == [false, true]
    expect owners[0].send(Server.mix.report()).open.period == 2 and log_size(owners[0]) == 1
  })
}

test "a task that's taken as a period closes is charged once, to one period or the other" {
  play(() => {
    (dee, owner) = (invited("dee"), signed_in("owner"))
    take_two_tasks(dee)
    add_tasks(dee, [("Rates", :legal, 3)])
    call = closing(owner, "Q1", [100, 0, 0])
    done = simulate(only: [], () => tasks.map_index(2, i => {
      if i == 0 { is_closed_by(owner, call) } else { take_tasks(dee, 1) == [3] }
    }))

    expect done[1] and balances(dee) == (if done[0] { [-110, 49, 61] } else { [180, -160, -20] })
  })
}
