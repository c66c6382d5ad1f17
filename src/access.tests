import calls { Edit }
import server/access_test { Customer }
import server/scenarios { TestClient, anonymous }
import server/two_worlds
import ../share/work { Details }
import ./account { signed_in }
import ./backlog { add_tasks }
import ./board { seen }
import ./main { play }
import ./people { id_of, invited }
import ./steering
import ./turns { take_tasks }

// This finds each export by itself, and fails if a role can use one that it shouldn't. The team
// shares one board, so nothing is kept apart between two users of one role.
test "each role is refused what it may not use" with scenarios {
  set_time_limit(5m)
  access_test.run(play, set_up_users, [:shared("/*")])
}

// The test above lets a `:shared` route send anything. This one plays a scene twice, changing only
// a secret, and fails if any route then sends an outsider something different.
test "only the owner can tell what a member's email address is" with scenarios {
  set_time_limit(5m)
  two_worlds.run(play, worlds => {
    (owner, bo) = (signed_in("owner"), invited("bo"))
    _ = worlds.secretly_either(
      owner: owner,
      outsiders: [bo, anonymous()],
      () => owner.post_call(Server.people.invite("Ann", "ann@example.com", :developer)),
      () => owner.post_call(Server.people.invite("Ann", "amy@example.com", :developer)),
    )
  })
}

test "a visitor can't tell what's on the board" with scenarios {
  set_time_limit(5m)
  two_worlds.run(play, worlds => {
    ann = invited("ann")
    adding = Server.backlog.add(Details { title: "Fraud checks", kind: :legal, points: 8 })
    _ = worlds.secretly(owner: ann, outsiders: [anonymous()], () => ann.post_call(adding))
  })
}

const reads = """
  /_calls/board/show /_calls/mix/report /_calls/register/search
  /_calls/activity/latest /_calls/activity/of_task
  """

// What an observer may use follows `except`, so that a route that's added later is refused too.
const not_for_observers = """
  /_calls/* except /_calls/account/* /_calls/reset/* /_calls/session /_calls/sign_out
  /_calls/live {reads}
  """

// This is called for each of two users, on one server.
fn set_up_users(name: Str) -> Customer {
  (user, signed_out, owner) = (invited(name), invited("old-{name}"), signed_in("owner"))
  expect signed_out.post("/_calls/sign_out", "").status() == 204
  (observer, leaver) = (invited("observer-{name}", :observer), invited("left-{name}", :owner))
  leaving = Server.people.set_disabled(id_of(owner, "left-{name}"), true)
  fill_board(user, owner)
  Customer {
    people: [user],
    staff: [copy owner],
    staff_only: ["/_calls/people/*", "/_calls/steering/*", "/_calls/backlog/restore"],
    refused: [(signed_out, "/_calls/account/me {reads}"), (observer, not_for_observers)],
    leavers: [(leaver, owner.new_call(leaving))],
  }
}

// Makes each move once, and leaves plenty of tasks for the turns that are tried.
fn fill_board(developer: TestClient, owner: TestClient) {
  for _ in 0..30 { add_tasks(developer, [("Patch", :upkeep, 1)]) }
  [done, reopened, waiting, urgent] = take_tasks(developer, 4) else never
  for number in [done, reopened] { developer.send(Server.turns.finish(seen(owner, number))) }
  developer.send(Server.turns.reopen(seen(owner, reopened)))
  for number in [urgent, waiting] {
    developer.send(Server.turns.hand_back(seen(owner, number)))
    owner.send(Server.steering.push_ahead(seen(owner, number), "Now"))
  }

  owner.send(Server.steering.put_back(seen(owner, waiting)))
  rates = Details { title: "Rates", kind: :legal, points: 2 }
  own = developer.send(Server.backlog.add(rates))
  _ = developer.send(Server.backlog.revise(own, Edit.of(rates, Details {
    ..rates,
    notes: "By May",
  })))

  developer.send(Server.backlog.withdraw(seen(owner, own)))
  owner.send(Server.backlog.restore(seen(owner, own)))
}
