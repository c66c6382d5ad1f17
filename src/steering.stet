// What only the product owner does to the order.
import calls { Edit, Seen }
import server/backend { Tx }
import ../share/ledger { Shares }
import ../share/work { Reason }
import ./access
import ./cards { Summary, seen_task }
import ./saved_task { Task, Urgency }
import ./state { State }

// The new shares count from the next task that's taken. What's already owed stays owed.
// allow(mass-assignment): the owner is meant to set all three shares.
export mutation set_shares(edit db: State, edit tx: Tx, change: Edit<Shares>) -> Shares {
  access.permit(tx, :set_shares)
  shares = change.over(db.shares)
  if shares != db.shares {
    db.shares = shares
    db.record(tx, none, :shares_set(shares))
  }

  shares
}

export mutation push_ahead(edit db: State, edit tx: Tx, seen: Seen<Summary>, reason: Reason) {
  (number, task) = seen_task(db, tx, seen, :push_ahead)
  urgency = Urgency { reason, entry_number: db.next_entry_number() }
  db.save_task(tx, number, Task { ..task, urgency }, :pushed_ahead(reason))
}

// Undoes a push, so that the task waits its turn again.
export mutation put_back(edit db: State, edit tx: Tx, seen: Seen<Summary>) {
  (number, task) = seen_task(db, tx, seen, :put_back)
  db.save_task(tx, number, Task { ..task, urgency: none }, :put_back)
}
