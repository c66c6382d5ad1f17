// Correcting the size of a task that has been taken.
import calls { Seen }
import server/backend { Tx }
import ../share/work { Details, Kind, Points, Reason }
import ./cards { Summary, check_warned, seen_task }
import ./promises { is_no_surprise, is_valid, saved }
import ./saved_task { Task }
import ./state { State }

// The task's kind is charged or refunded the difference, under the shares at which it was taken.
// `was_warned` says that the form named the task's closed period.
export mutation correct_size(
  edit db: State,
  edit tx: Tx,
  seen: Seen<Summary>,
  points: Points,
  reason: Reason,
  was_warned: Bool = false,
) {
  claim succeeds
    == (is_valid(:correct, old db, tx, seen.value)
      and is_no_surprise(old db, seen.value.number, was_warned)
      and points != seen.value.details.points)
  claim if succeeds {
    (old db).tasks.row(seen.value.number) is some(was)
      and was.charge() is some(charged)
      and saved(
        old db,
        db,
        seen.value.number,
        Task { ..was, details: Details { ..was.details, points }, was_resized_by_owner: true },
        :corrected(charged, points, reason),
      )
  }

  // The balances move by the same amounts whichever period the task is in.
  claim if succeeds {
    (old db).tasks.row(seen.value.number) is some(was)
      and was.turn() is some(turn)
      and every kind: Kind {
        db.ledger.owed(kind) - (old db).ledger.owed(kind)
          == (points - was.details.points)
            * (turn.shares.percent(kind) - (if kind == was.details.kind { 100 } else { 0 }))
      }
  }

  (number, task) = seen_task(db, tx, seen, :correct)
  check_warned(db, task, was_warned)
  if points == task.details.points {
    fail calls.invalid("That's the size that it has. Choose another.", field: "points")
  }

  charge = task.charge() else panic("it has been taken")
  db.ledger = if db.is_in_closed_period(task) {
    db.ledger.corrected_after_close(charge, points)
  } else {
    db.ledger.corrected(charge, points)
  }

  resized = Task { ..task, details: Details { ..task.details, points }, was_resized_by_owner: true }
  db.save_task(tx, number, resized, :corrected(charge, points, reason))
}
