// Changing what's waiting.
import calls { Edit, Seen }
import server/backend { Tx }
import ../share/work { Details }
import ./access
import ./cards { Summary, seen_task }
import ./promises { is_developer, is_owner, is_valid, may_change, may_make, saved }
import ./saved_task { Task }
import ./state { State }

// Returns the new task's number.
export mutation add(edit db: State, edit tx: Tx, details: Details) -> Int {
  claim succeeds == is_developer(tx)
  claim if succeeds {
    saved(
      old db,
      db,
      result,
      Task { details, author_id: tx.user_id, added_at: tx.now, stage: :waiting, urgency: none },
      :added(details),
    )
  }

  access.permit(tx, :add_task)
  number = db.tasks.size() + 1
  revision = db.next_entry_number()
  db.tasks.insert(number, Task { details, author_id: tx.user_id, added_at: tx.now, revision })
  db.record(tx, number, :added(details))
  number
}

export mutation revise(edit db: State, edit tx: Tx, number: Int, change: Edit<Details>) -> Details {
  spec sent = change.stand_in()
  claim succeeds
    == (may_make(:revise, old db, tx, number)
      and (old db).tasks.row(number) is some(was)
      and sent.was == was.details
      and may_change(old db, tx, number, was, sent.now))
  claim if succeeds {
    result == sent.now
      and (old db).tasks.row(number) is some(was)
      and if result == was.details {
        identical(db, old db)
      } else {
        saved(
          old db,
          db,
          number,
          Task {
            ..was,
            details: result,
            was_resized_by_owner: was.was_resized_by_owner
              or (is_owner(tx) and result.points != was.details.points),
          },
          :edited(was.details, result),
        )
      }
  }

  task = access.task_to(:revise, db, tx, number)
  details = change.over(task.details)
  if details != task.details {
    revised = access.revised(db, tx, number, task, details)
    db.save_task(tx, number, revised, :edited(task.details, details))
  }

  details
}

export mutation withdraw(edit db: State, edit tx: Tx, seen: Seen<Summary>) {
  claim succeeds == is_valid(:withdraw, old db, tx, seen.value)
  claim if succeeds {
    (old db).tasks.row(seen.value.number) is some(was)
      and saved(
        old db,
        db,
        seen.value.number,
        Task { ..was, stage: :withdrawn, urgency: none },
        :withdrawn,
      )
  }

  (number, task) = seen_task(db, tx, seen, :withdraw)
  db.save_task(tx, number, Task { ..task, stage: :withdrawn, urgency: none }, :withdrawn)
}

export mutation restore(edit db: State, edit tx: Tx, seen: Seen<Summary>) {
  claim succeeds == is_valid(:restore, old db, tx, seen.value)
  claim if succeeds {
    (old db).tasks.row(seen.value.number) is some(was)
      and saved(old db, db, seen.value.number, Task { ..was, stage: :waiting }, :restored)
  }

  (number, task) = seen_task(db, tx, seen, :restore)
  db.save_task(tx, number, Task { ..task, stage: :waiting }, :restored)
}
