// What only the product owner does to the order.
import calls { Edit, Seen }
import server/backend { Tx }
import ../share/ledger { Shares }
import ../share/work { Reason }
import ./access
import ./cards { Summary, seen_task }
import ./promises { is_owner, is_valid, logged, saved }
import ./saved_task { Task, Urgency }
import ./state { State }

// The new shares count from the next task that's taken. What's already owed stays owed.
// allow(mass-assignment): the owner is meant to set all three shares.
export mutation set_shares(edit db: State, edit tx: Tx, change: Edit<Shares>) -> Shares {
  spec sent = change.stand_in()
  claim succeeds == (is_owner(tx) and sent.was == (old db).shares)
  claim if succeeds {
    result == sent.now
      and db.shares == result
      and db.ledger == (old db).ledger
      and identical(db.tasks, (old db).tasks)
  }

  claim if succeeds {
    if result == (old db).shares {
      identical(db.log, (old db).log)
    } else {
      logged(old db, db, none, :shares_set(result))
    }
  }

  access.permit(tx, :set_shares)
  shares = change.over(db.shares)
  if shares != db.shares {
    db.shares = shares
    db.record(tx, none, :shares_set(shares))
  }

  shares
}

export mutation push_ahead(edit db: State, edit tx: Tx, seen: Seen<Summary>, reason: Reason) {
  claim succeeds == is_valid(:push_ahead, old db, tx, seen.value)
  claim if succeeds {
    (old db).tasks.row(seen.value.number) is some(was)
      and saved(
        old db,
        db,
        seen.value.number,
        Task { ..was, urgency: Urgency { reason, entry_number: (old db).log.size() + 1 } },
        :pushed_ahead(reason),
      )
  }

  (number, task) = seen_task(db, tx, seen, :push_ahead)
  urgency = Urgency { reason, entry_number: db.next_entry_number() }
  db.save_task(tx, number, Task { ..task, urgency }, :pushed_ahead(reason))
}

// Undoes a push, so that the task waits its turn again.
export mutation put_back(edit db: State, edit tx: Tx, seen: Seen<Summary>) {
  claim succeeds == is_valid(:put_back, old db, tx, seen.value)
  claim if succeeds {
    (old db).tasks.row(seen.value.number) is some(was)
      and saved(old db, db, seen.value.number, Task { ..was, urgency: none }, :put_back)
  }

  (number, task) = seen_task(db, tx, seen, :put_back)
  db.save_task(tx, number, Task { ..task, urgency: none }, :put_back)
}
