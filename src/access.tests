import calls { Edit }
import server/access_test { Customer }
import server/scenarios { Reply, TestClient, anonymous, as_user, checkpoint }
import server/two_worlds
import ../share/work { Details }
import ./account
import ./backlog
import ./board
import ./helpers {
  add_tasks, card, closing, id_of, invite, invited, joins_by, post_sign_in, seen, send_move,
  signed_in, take_tasks,
}
import ./main { play }
import ./people
import ./reset
import ./steering
import ./turns

// This finds each export by itself, and fails if a role can use one that it shouldn't. The team
// shares one board, so nothing is kept apart between two users of one role.
test "each role is refused what it may not use" with scenarios {
  set_time_limit(5m)

  // A leaver's ids aren't tried on a `:shared` route, so these two only share their replies.
  by_number = "/_calls/activity/of_task /_calls/activity/comment"
  access_test.run(play, set_up_users, [:shared("/* except {by_number}"), :shared_reply(by_number)])
}

// The test above lets a `:shared` route send anything. This one plays a scene twice, changing only
// a secret, and fails if any route then sends an outsider something different.
test "only the owner can tell what a member's email address is" with scenarios {
  set_time_limit(5m)
  two_worlds.run(play, worlds => {
    (owner, bo) = (signed_in("owner"), invited("bo"))
    _ = worlds.secretly_either(
      owner: owner,
      outsiders: [bo, anonymous()],
      () => owner.post_call(Server.people.invite("Ann", "ann@example.com", :developer)),
      () => owner.post_call(Server.people.invite("Ann", "amy@example.com", :developer)),
    )

    reach_each_stage(owner, owner)
    for outsider in [bo, anonymous()] { probe(outsider, owner) }
  })
}

// Here Ann has joined, so she's named on tasks and in the log. Stet would sign in with her own
// password, which is meant to work, so only `probe` tries that route.
test "a member's work doesn't give away their email address" with scenarios {
  set_time_limit(5m)
  two_worlds.run(
    play,
    worlds => {
      (owner, bo, vic) = (signed_in("owner"), invited("bo"), invited("vic", :observer))
      outsiders = [anonymous(), vic, copy bo]
      ann = as_user("Ann").with_login(
        worlds.secretly_either(
          owner: owner,
          outsiders: outsiders,
          () => join_as_ann(owner, "ann"),
          () => join_as_ann(owner, "amy"),
        )
      )

      reach_each_stage(ann, owner)
      for outsider in outsiders { probe(outsider, owner) }
    },
    except: ["POST /_calls/account/sign_in"],
  )
}

fn join_as_ann(owner: TestClient, mailbox: Str) -> Reply {
  expect joins_by(invite(owner, "Ann", mailbox: mailbox))
  post_sign_in(mailbox)
}

const rates = Details { title: "Rates", kind: :legal, points: 2 }

// Tasks 1 to 5 end up done, in progress, urgent, withdrawn and waiting.
fn reach_each_stage(developer: TestClient, owner: TestClient) {
  for _ in 0..5 { _ = developer.send(Server.backlog.add(rates)) }
  expect take_tasks(developer, 2) == [1, 2]
  developer.send(Server.turns.finish(seen(owner, 1)))
  owner.send(Server.steering.push_ahead(seen(owner, 3), "Now"))
  developer.send(Server.backlog.withdraw(seen(owner, 4)))
}

table task_for(move: Move) -> Int {
  :reopen                             => 1
  :finish or :hand_back or :correct   => 2
  :put_back                           => 3
  :restore                            => 4
  :push_ahead or :revise or :withdraw => 5
}

// Stet can't make up arguments that agree with a saved task, the shares or a period, so the scenes
// send these. They also ask about one of the two addresses.
fn probe(outsider: TestClient, owner: TestClient) {
  _ = outsider.post_call(Server.reset.send_link("ann@example.com"))
  _ = outsider.post_call(Server.account.sign_in("ann@example.com", "a-wrong-one"))
  shares = owner.send(Server.board.show()).rota.shares
  _ = outsider.post_call(Server.steering.set_shares(Edit.of(shares, shares)))
  expect outsider.send(closing(owner, "Q1", [0, 0, 0])) fails refusal
    and refusal.kind is :forbidden | :signed_out
  for move in Move.all {
    expect send_move(outsider, move, card(owner, task_for(move)).summary) fails e
      and e.kind is :forbidden | :signed_out
  }
}

test "a visitor can't tell what's on the board" with scenarios {
  set_time_limit(5m)
  two_worlds.run(play, worlds => {
    ann = invited("ann")
    adding = Server.backlog.add(Details { title: "Fraud checks", kind: :legal, points: 8 })
    _ = worlds.secretly(owner: ann, outsiders: [anonymous()], () => ann.post_call(adding))
  })
}

const reads = """
  /_calls/board/show /_calls/mix/report /_calls/register/search
  /_calls/activity/latest /_calls/activity/of_task /_calls/periods/list /_calls/periods/show
  """

// What an observer may use follows `except`, so that a route that's added later is refused too.
const not_for_observers = """
  /_calls/* except /_calls/account/* /_calls/reset/* /_calls/session /_calls/sign_out
  /_calls/live {reads}
  """

const not_for_visitors = """
  /_calls/* except /_calls/account/sign_in /_calls/reset/* /_calls/session /_calls/sign_out
  """

// This is called for each of two users, on one server.
fn set_up_users(name: Str) -> Customer {
  (user, signed_out, owner) = (invited(name), invited("old-{name}"), signed_in("owner"))
  expect signed_out.post("/_calls/sign_out", "").status() == 204
  (observer, leaver) = (invited("observer-{name}", :observer), invited("left-{name}", :owner))
  leaving = Server.people.set_disabled(id_of(owner, "left-{name}"), true)
  disabled = invited("gone-{name}", :owner)
  owner.send(Server.people.set_disabled(id_of(owner, "gone-{name}"), true))
  fill_board(user, owner)
  Customer {
    people: [user],
    staff: [copy owner],
    staff_only: [
      "/_calls/people/*", "/_calls/steering/*", "/_calls/backlog/restore", "/_calls/periods/close",
      "/_calls/corrections/*",
    ],
    refused: [
      (signed_out, "/_calls/account/me {reads}"),
      (observer, not_for_observers),
      (disabled, not_for_visitors),
    ],
    leavers: [(leaver, owner.new_call(leaving))],
  }
}

// Makes each move once, and leaves plenty of tasks for the turns that are tried.
fn fill_board(developer: TestClient, owner: TestClient) {
  for _ in 0..30 { add_tasks(developer, [("Patch", :upkeep, 1)]) }
  [done, reopened, waiting, urgent] = take_tasks(developer, 4) else never
  for number in [done, reopened] { developer.send(Server.turns.finish(seen(owner, number))) }
  developer.send(Server.turns.reopen(seen(owner, reopened)))
  send_move(owner, :correct, card(owner, done).summary)
  for number in [urgent, waiting] {
    developer.send(Server.turns.hand_back(seen(owner, number)))
    owner.send(Server.steering.push_ahead(seen(owner, number), "Now"))
  }

  owner.send(Server.steering.put_back(seen(owner, waiting)))
  own = developer.send(Server.backlog.add(rates))
  _ = developer.send(Server.backlog.revise(own, Edit.of(rates, Details {
    ..rates,
    notes: "By May",
  })))

  developer.send(Server.backlog.withdraw(seen(owner, own)))
  owner.send(Server.backlog.restore(seen(owner, own)))
  owner.send(closing(owner, "Q1", [0, 0, 0]))
}
