// Correcting the size of a task that has been taken.
import calls { Seen }
import server/backend { Tx }
import ../share/work { Details, Kind, Points, Reason }
import ./adjustments
import ./cards { Summary, seen_task }
import ./promises { is_valid, saved, was_warned_of_any_adjustment }
import ./saved_task { Task }
import ./state { State }

// The task's kind is charged or refunded the difference, under the shares at which it was taken.
export mutation correct_size(
  edit db: State,
  edit tx: Tx,
  seen: Seen<Summary>,
  points: Points,
  reason: Reason,
  was_warned: Bool = false,
) {
  claim succeeds
    == (is_valid(:correct, old db, tx, seen.value)
      and was_warned_of_any_adjustment(old db, seen.value.number, was_warned)
      and points != seen.value.details.points)
  claim if succeeds {
    (old db).tasks.row(seen.value.number) is some(was)
      and was.charge() is some(charged)
      and saved(
        old db,
        db,
        seen.value.number,
        Task { ..was, details: Details { ..was.details, points }, was_resized_by_owner: true },
        :corrected(charged, points, reason),
      )
  }

  // The balances move by the same amounts whichever period the task is in.
  claim if succeeds {
    (old db).tasks.row(seen.value.number) is some(was)
      and was.turn() is some(turn)
      and every kind: Kind {
        db.ledger.owed(kind) - (old db).ledger.owed(kind)
          == (points - was.details.points)
            * (turn.shares.percent(kind) - (if kind == was.details.kind { 100 } else { 0 }))
      }
  }

  (number, task) = seen_task(db, tx, seen, :correct)
  charge = task.charge() else panic("it has been taken")
  accounts = adjustments.ledger_after(db, task, charge.correction(points), was_warned)
  if points == task.details.points {
    fail calls.invalid("That's the size that it has. Choose another.", field: "points")
  }

  db.ledger = accounts
  resized = Task { ..task, details: Details { ..task.details, points }, was_resized_by_owner: true }
  db.save_task(tx, number, resized, :corrected(charge, points, reason))
}
