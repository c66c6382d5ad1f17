// What only the product owner does to the order.
import calls { Seen }
import server/backend { Tx }
import ../share/work { Reason }
import ./cards { Summary, seen_task }
import ./saved_task { Task, Urgency }
import ./state { State }

export mutation push_ahead(edit db: State, edit tx: Tx, seen: Seen<Summary>, reason: Reason) {
  (number, task) = seen_task(db, tx, seen, :push_ahead)
  urgency = Urgency { reason, entry_number: db.next_entry_number() }
  db.save_task(tx, number, Task { ..task, urgency }, :pushed_ahead(reason))
}

// Undoes a push, so that the task waits its turn again.
export mutation put_back(edit db: State, edit tx: Tx, seen: Seen<Summary>) {
  (number, task) = seen_task(db, tx, seen, :put_back)
  db.save_task(tx, number, Task { ..task, urgency: none }, :put_back)
}
