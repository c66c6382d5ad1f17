// Taking the next task, and then finishing it or handing it back.
import calls { Seen }
import server/backend { Tx }
import ../share/ledger { Charge }
import ../share/roles { Role }
import ../share/work { Details }
import ./access
import ./adjustments
import ./cards { Summary, seen_task }
import ./promises { is_valid, saved, was_warned_of_any_adjustment }
import ./saved_task { Task, Turn }
import ./state { State }

pub data Taken { number: Int, details: Details }

// The caller doesn't name a task, so two who ask together each get one, and neither is refused.
export mutation take_next(edit db: State, edit tx: Tx) -> Taken {
  // A developer is never turned away while there's work, and is told the task that's now theirs.
  claim succeeds
    == (tx.role >= Role.developer.rank
      and any waiting: Int { (old db).tasks.row(waiting)?.stage is some(:waiting) })
  claim if succeeds {
    db.tasks.row(result.number)?.turn()?.developer_id == tx.user_id
  }

  // No task is passed over unless the owner said so.
  claim if succeeds {
    (old db).tasks.row(result.number) is some(chosen)
      and chosen.stage is :waiting
      and (chosen.urgency is not none or not passes_over(old db, result.number, chosen))
  }

  // Nor does a later push get ahead of an earlier one.
  claim if succeeds { not passes_earlier_push(old db, result.number) }

  // The log has the true charge, and the standing that earned the turn.
  claim if succeeds {
    (old db).tasks.row(result.number) is some(was)
      and result.details == was.details
      and db.tasks.row(result.number)?.stage is some(:in_progress(turn))
      and turn.at == tx.now
      and saved(
        old db,
        db,
        result.number,
        Task { ..was, stage: :in_progress(turn) },
        :taken(
          Charge { kind: was.details.kind, points: was.details.points, shares: db.shares },
          (old db).ledger.owed(was.details.kind),
          was.urgency is not none,
        ),
      )
  }

  access.permit(tx, :take_task)
  number = db.next_ticket()?.number
    else fail calls.invalid("Nothing is waiting. Someone may have just taken the last task.")
  var task = db.tasks.get(number) else panic("a ticket is for a saved task")
  task.stage = :in_progress(Turn {
    developer_id: tx.user_id,
    at: tx.now,
    shares: db.shares,
    entry_number: db.next_entry_number(),
    period: db.open_period(),
  })

  charge = task.charge() else panic("it has just been taken")
  owed = db.ledger.owed(charge.kind)
  db.ledger = db.ledger.charged(charge)
  db.save_task(tx, number, task, :taken(charge, owed, task.urgency is not none))
  Taken { number, details: task.details }
}

// This reads the saved fields, so it doesn't share the mistakes of the code that makes tickets.
spec fn passes_over(db: State, number: Int, chosen: Task) -> Bool {
  kind = chosen.details.kind
  any other_number: Int {
    db.tasks.row(other_number) is some(other)
      and other.stage is :waiting
      and (other.urgency is not none
        or (other.details.kind == kind and other_number < number)
        or db.ledger.owed(other.details.kind) > db.ledger.owed(kind))
  }
}

spec fn passes_earlier_push(db: State, number: Int) -> Bool {
  any other_number: Int {
    db.tasks.row(other_number) is some(other)
      and other.stage is :waiting
      and other.urgency is some(earlier)
      and db.tasks.row(number)?.urgency is some(later)
      and earlier.entry_number < later.entry_number
  }
}

export mutation finish(edit db: State, edit tx: Tx, seen: Seen<Summary>) {
  claim succeeds == is_valid(:finish, old db, tx, seen.value)
  claim if succeeds {
    (old db).tasks.row(seen.value.number) is some(was)
      and was.turn() is some(held)
      and saved(old db, db, seen.value.number, Task { ..was, stage: :done(held) }, :finished)
  }

  (number, task) = seen_task(db, tx, seen, :finish)
  turn = task.turn() else panic("it's in progress")
  db.save_task(tx, number, Task { ..task, stage: :done(turn) }, :finished)
}

export mutation reopen(edit db: State, edit tx: Tx, seen: Seen<Summary>) {
  claim succeeds == is_valid(:reopen, old db, tx, seen.value)
  claim if succeeds {
    (old db).tasks.row(seen.value.number) is some(was)
      and was.stage is :done(held)
      and saved(old db, db, seen.value.number, Task { ..was, stage: :reopened(held) }, :reopened)
  }

  (number, task) = seen_task(db, tx, seen, :reopen)
  turn = task.turn() else panic("it's done")
  db.save_task(tx, number, Task { ..task, stage: :reopened(turn) }, :reopened)
}

// The task keeps its number and any urgency, and so its place in the queue.
export mutation hand_back(
  edit db: State,
  edit tx: Tx,
  seen: Seen<Summary>,
  was_warned: Bool = false,
) {
  claim succeeds
    == (is_valid(:hand_back, old db, tx, seen.value)
      and was_warned_of_any_adjustment(old db, seen.value.number, was_warned))
  claim if succeeds {
    (old db).tasks.row(seen.value.number) is some(was)
      and was.charge() is some(refund)
      and saved(
        old db,
        db,
        seen.value.number,
        Task { ..was, stage: :waiting },
        :handed_back(refund),
      )
  }

  (number, task) = seen_task(db, tx, seen, :hand_back)
  charge = task.charge() else panic("it's in progress")
  db.ledger = adjustments.ledger_after(db, task, charge.refund(), was_warned)
  db.save_task(tx, number, Task { ..task, stage: :waiting }, :handed_back(charge))
}
