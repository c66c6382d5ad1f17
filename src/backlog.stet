// Changing what's waiting.
import server/backend { Tx }
import ../share/work { Details }
import ./access
import ./saved_task { Task }
import ./state { State }

// Returns the new task's number.
export mutation add(edit db: State, edit tx: Tx, details: Details) -> Int {
  access.permit(tx, :add_task)
  number = db.tasks.size() + 1
  db.tasks.insert(number, Task { details, author_id: tx.user_id, added_at: tx.now })
  db.record(tx, number, :added(details))
  number
}
