import tasks
import server/scenarios { TestClient, anonymous, kill, start }
import ./backlog { add_tasks }
import ./board { add_five_tasks }
import ./main { play }
import ./people { invited }

with scenarios

// Takes the next `count` tasks, and returns their numbers.
pub fn take_tasks(developer: TestClient, count: Int) -> List<Int> {
  List.filled_by(count, _ => developer.send(Server.turns.take_next()).number)
}

test "each turn goes to the oldest task of the kind that's most short, across a restart" {
  play(() => {
    ann = invited("ann")
    add_five_tasks(ann)

    // Service has the largest share. Its 8 points leave the others owed 2.4 each, and Patch is
    // older.
    expect take_tasks(ann, 2) == [4, 1]
    kill()
    start([])

    // Legal is owed 3, upkeep is owed 1, and service is 4 ahead.
    expect take_tasks(ann, 3) == [3, 2, 5]
    expect take_tasks(ann, 1) fails e and e.message.starts_with("Nothing is waiting.")
  })
}

test "five developers ask together for three tasks, and each task goes to just one" {
  play(() => {
    team = ["ann", "bo", "cy", "di", "ed"].map(name => invited(name))
    add_tasks(team[0], [("Patch", :upkeep, 2), ("Rates", :legal, 5), ("Search", :service, 8)])
    simulate(only: [], () => {
      got = tasks.map_index(team.size, i => take_tasks(team[i], 1) catch e {
        expect e.message.starts_with("Nothing is waiting.")
        []
      })

      expect got.flat_map(numbers => numbers).sorted() == [1, 2, 3]
    })
  })
}

test "a request that's sent again takes no second task, even if the server crashes" {
  play(() => {
    ann = invited("ann")
    add_tasks(ann, [("Patch", :upkeep, 2), ("Backups", :upkeep, 1)])
    same_call = ann.with_header("idempotency-key", "first-turn")
    _ = simulate(() => same_call.post_call(Server.turns.take_next()))
    expect take_tasks(same_call, 1) == [1]
    expect take_tasks(ann, 1) == [2]
  })
}

test "neither an observer nor a stranger can take a task" {
  play(() => {
    add_tasks(invited("ann"), [("Patch", :upkeep, 2)])
    expect take_tasks(invited("vic", :observer), 1) fails e and e.kind is :forbidden
    expect take_tasks(anonymous(), 1) fails e and e.kind is :signed_out
  })
}
