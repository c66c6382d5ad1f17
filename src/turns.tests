import tasks
import test_tabs { css }
import server/scenarios { TestClient, anonymous, kill, start }
import ../share/ledger { Ledger }
import ./board
import ./helpers {
  add_five_tasks, add_tasks, card, closing, id_of, invited, seen, signed_in, take_tasks,
}
import ./main { play }
import ./people

with scenarios

test "each turn goes to the oldest task of the kind that's most short, across a restart" {
  play(() => {
    ann = invited("ann")
    add_five_tasks(ann)

    // Service has the largest share. Its 8 points leave the others owed 2.4 each, and Patch is
    // older.
    expect take_tasks(ann, 2) == [4, 1]
    kill()
    start([])

    // Legal is owed 3, upkeep is owed 1, and service is 4 ahead.
    expect take_tasks(ann, 3) == [3, 2, 5]
    expect take_tasks(ann, 1) fails e and e.message.starts_with("Nothing is waiting.")
  })
}

test "two people who ask together get the next two tasks, and each is charged once" {
  play(() => {
    pair = [invited("ann"), signed_in("owner")]
    add_five_tasks(pair[0])
    got = simulate(only: [], () => tasks.map_index(2, i => take_tasks(pair[i], 1)[0]))
    expect got.sorted() == [1, 4]
    expect pair[0].send(Server.board.show()).rota.ledger.total_points() == 10
  })
}

test "five developers ask together for three tasks, and each task goes to just one" {
  play(() => {
    team = ["ann", "bo", "cy", "di", "ed"].map(name => invited(name))
    add_tasks(team[0], [("Patch", :upkeep, 2), ("Rates", :legal, 5), ("Search", :service, 8)])
    simulate(only: [], () => {
      got = tasks.map_index(team.size, i => take_tasks(team[i], 1) catch e {
        expect e.message.starts_with("Nothing is waiting.")
        []
      })

      expect got.flat_map(numbers => numbers).sorted() == [1, 2, 3]
    })
  })
}

test "a request that's sent again takes no second task, even if the server crashes" {
  play(() => {
    ann = invited("ann")
    add_tasks(ann, [("Patch", :upkeep, 2), ("Backups", :upkeep, 1)])
    same_call = ann.with_header("idempotency-key", "first-turn")
    _ = simulate(() => same_call.post_call(Server.turns.take_next()))
    expect take_tasks(same_call, 1) == [1]
    expect take_tasks(ann, 1) == [2]
  })
}

test "neither an observer nor a stranger can take a task" {
  play(() => {
    add_tasks(invited("ann"), [("Patch", :upkeep, 2)])
    expect take_tasks(invited("vic", :observer), 1) fails e and e.kind is :forbidden
    expect take_tasks(anonymous(), 1) fails e and e.kind is :signed_out
  })
}

test "a finished task leaves the board, and stays charged" with test_tabs {
  play(() => {
    ann = invited("ann")
    add_five_tasks(ann)
    tab = ann.open_tab("/")
    tab.click("Take the next task")
    tab.click("Finish Search")
    expect tab.is_visible("#4 is done.")
    expect tab.is_visible("Nobody has a task in hand.")
    expect tab.texts(css(".queue.service .standing")) == ["4.8 points ahead"]
  })
}

test "a task that's handed back is refunded, and is next again" with test_tabs {
  play(() => {
    ann = invited("ann")
    add_five_tasks(ann)
    tab = ann.open_tab("/")
    tab.click("Take the next task")
    tab.click("More for Search")
    tab.click("Hand back")
    expect tab.is_visible(
      "It returns to its place in the queue, and Service gets its 8 points back."
    )
    tab.click("Hand it back")
    expect tab.texts(css(".queue .standing")) == List.filled(3, "On its share")
    expect tab.texts(css(".next-title")) == ["Search"]
  })
}

test "only its developer or the owner can finish a task or hand it back" {
  play(() => {
    (ann, other) = (invited("ann"), invited("bo", each(:developer, :observer)))
    add_five_tasks(ann)
    _ = take_tasks(ann, 1)
    expect card(other, 4).moves.is_empty()
    expect other.send(Server.turns.finish(seen(other, 4))) fails e and e.kind is :forbidden
    expect other.send(Server.turns.hand_back(seen(other, 4))) fails e and e.kind is :forbidden
    signed_in("owner").send(Server.turns.finish(seen(ann, 4)))
  })
}

test "a developer can't skip a task by taking two and handing back the first" {
  play(() => {
    ann = invited("ann")
    add_five_tasks(ann)
    expect take_tasks(ann, 2) == [4, 1]
    if each(true, false) { ann.send(Server.turns.finish(seen(ann, 1))) }
    expect card(ann, 4).moves == [:finish]
    expect ann.send(Server.turns.hand_back(seen(ann, 4))) fails e
      and e.message.starts_with("You've taken another task since")
    signed_in("owner").send(Server.turns.hand_back(seen(ann, 4)))
  })
}

test "a developer can hand back several tasks, latest first, which passes over none" {
  play(() => {
    ann = invited("ann")
    add_five_tasks(ann)
    expect take_tasks(ann, 3) == [4, 1, 3]
    ann.send(Server.turns.hand_back(seen(ann, 3)))
    expect ann.send(Server.turns.hand_back(seen(ann, 4))) fails e and e.kind is :forbidden
    ann.send(Server.turns.hand_back(seen(ann, 1)))
    expect take_tasks(invited("bo"), 4) == [1, 3, 2, 5]

    // Someone else's later turns don't count against her.
    ann.send(Server.turns.hand_back(seen(ann, 4)))
  })
}

// Ann takes a task of 21 points, someone finishes it, and she reopens it.
fn reopen_large_task(ann: TestClient, finisher: TestClient) {
  add_tasks(ann, [("Patch", :upkeep, 21)])
  expect take_tasks(ann, 1) == [1]
  finisher.send(Server.turns.finish(seen(ann, 1)))
  ann.send(Server.turns.reopen(seen(ann, 1)))
}

test "a developer can finish a reopened task again, but can't hand it back" with test_tabs {
  play(() => {
    ann = invited("ann")
    reopen_large_task(ann, signed_in(each("owner", "ann")))
    expect ann.send(Server.turns.hand_back(seen(ann, 1))) fails e
      and e.message == "This task has been finished, so only the product owner can hand it back."

    tab = ann.open_tab("/")
    expect tab.texts(css(".in-progress button")) == ["Finish"]
    standings: List<Text> = ["Owed 6.3 points", "Owed 8.4 points", "14.7 points ahead"]
    expect tab.texts(css(".queue .standing")) == standings
    tab.click("Finish Patch")
    expect tab.is_visible("#1 is done.") and tab.texts(css(".queue .standing")) == standings
    expect ann.send(Server.board.show()).rota.ledger.upkeep.spent_points == 21
  })
}

test "a reopened task still counts as finished work after a restart" {
  play(() => {
    ann = invited("ann")
    reopen_large_task(ann, ann)
    kill()
    start([])
    expect ann.send(Server.turns.hand_back(seen(ann, 1))) fails e and e.kind is :forbidden
  })
}

test "the owner can hand back finished work, and whoever takes it next starts afresh" {
  play(() => {
    (ann, owner) = (invited("ann"), signed_in("owner"))
    reopen_large_task(ann, owner)
    owner.send(Server.turns.hand_back(seen(owner, 1)))
    expect ann.send(Server.board.show()).rota.ledger == Ledger {}
    expect take_tasks(ann, 1) == [1]
    ann.send(Server.turns.hand_back(seen(ann, 1)))
    expect ann.send(Server.board.show()).rota.ledger == Ledger {}
  })
}

test "a refused hand-back gives a close as its reason first, then a finish, then a later turn" {
  play(() => {
    (dee, owner) = (invited("dee"), signed_in("owner"))
    add_tasks(dee, [("Search", :service, 3), ("Letters", :service, 3)])
    expect take_tasks(dee, 2) == [1, 2]
    expect dee.send(Server.turns.hand_back(seen(dee, 1))) fails e
      and e.message
        == "You've taken another task since, so only the product owner can hand this one back."

    dee.send(Server.turns.finish(seen(dee, 1)))
    dee.send(Server.turns.reopen(seen(dee, 1)))
    expect dee.send(Server.turns.hand_back(seen(dee, 1))) fails e
      and e.message == "This task has been finished, so only the product owner can hand it back."

    owner.send(closing(owner, "Q1", [0, 0, 0]))
    expect dee.send(Server.turns.hand_back(seen(dee, 1))) fails e
      and e.message == "This task's period has closed, so only the product owner can hand it back."
  })
}

test "a screen that's behind can't refund a task twice, or take it from its new developer" {
  play(() => {
    (ann, bo, owner) = (invited("ann"), invited("bo"), signed_in("owner"))
    add_five_tasks(ann)
    _ = take_tasks(ann, 1)
    handing_back = Server.turns.hand_back(seen(ann, 4))
    ann.send(handing_back)
    expect owner.send(handing_back) fails e
      and e.message == "That can't be done, since #4 is now waiting."
    expect take_tasks(bo, 1) == [4]
    expect owner.send(handing_back) fails e and e.code == "changed_elsewhere"
  })
}

test "someone who has left can't see or take work, and the owner frees their task" {
  play(() => {
    (ann, bo, owner) = (invited("ann"), invited("bo"), signed_in("owner"))
    add_five_tasks(ann)
    expect take_tasks(ann, 1) == [4]
    owner.send(Server.people.set_disabled(id_of(owner, "ann"), true))
    expect ann.send(Server.board.show()) fails e and e.kind is :signed_out
    expect take_tasks(ann, 1) fails e and e.kind is :signed_out
    owner.send(Server.turns.hand_back(seen(owner, 4)))
    expect take_tasks(bo, 1) == [4]
  })
}
