// The figures behind the charts.
import server/backend { User }
import ../share/rota { Rota }
import ../share/work { Kind }
import ./access
import ./saved_task { Task }
import ./state { State }

// A list of amounts has one for each kind, in order.
pub data Report { rota: Rota, urgent_points: List<Int> }

export query report(user: User, db: State) -> Report {
  taken = (access.tasks_with(db, user, :done) + access.tasks_with(db, user, :in_progress)).map(
    row => row.1
  )
  Report {
    rota: access.current_rota(db, user),
    urgent_points: points_by_kind(taken, task => task.urgency is not none),
  }
}

fn points_by_kind(taken: [Task], counts: fn(Task) -> Bool) -> List<Int> {
  var points = List.filled(Kind.all.size, 0)
  for task in taken {
    if counts(task) { points[Int(task.details.kind)] += task.details.points }
  }

  points
}
