// Changing what's waiting.
import calls { Edit, Seen }
import server/backend { Tx }
import ../share/work { Details }
import ./access
import ./cards { Summary, seen_task }
import ./saved_task { Task }
import ./state { State }

// Returns the new task's number.
export mutation add(edit db: State, edit tx: Tx, details: Details) -> Int {
  access.permit(tx, :add_task)
  number = db.tasks.size() + 1
  db.tasks.insert(number, Task { details, author_id: tx.user_id, added_at: tx.now })
  db.record(tx, number, :added(details))
  number
}

export mutation revise(edit db: State, edit tx: Tx, number: Int, change: Edit<Details>) -> Details {
  task = access.task_to(:revise, db, tx, number)
  details = change.over(task.details)
  if details.kind != task.details.kind { access.permit(tx, :change_kind) }
  if details != task.details {
    db.save_task(tx, number, Task { ..task, details }, :edited(task.details, details))
  }

  details
}

export mutation withdraw(edit db: State, edit tx: Tx, seen: Seen<Summary>) {
  (number, task) = seen_task(db, tx, seen, :withdraw)
  db.save_task(tx, number, Task { ..task, stage: :withdrawn, urgency: none }, :withdrawn)
}

export mutation restore(edit db: State, edit tx: Tx, seen: Seen<Summary>) {
  (number, task) = seen_task(db, tx, seen, :restore)
  db.save_task(tx, number, Task { ..task, stage: :waiting }, :restored)
}
