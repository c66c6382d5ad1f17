// A closed period's figures never change. So when one of its tasks is handed back or corrected, the
// difference goes into the open period, as an adjustment. The owner has to be warned of that first.
import calls
import server/backend { User }
import ../share/ledger { Charge, Difference, Ledger }
import ./access
import ./saved_task { Task }
import ./state { State }

// What the page needs for its warning: the task's closed period, what the task has been charged,
// and the open period's accounts, which would be adjusted.
pub data ClosedTurn { period_name: Text, charge: Charge, accounts: Ledger }

pub fn closed_turn_of(db: State, user: User, task: Task) -> ClosedTurn? {
  if not db.is_in_closed_period(task) { return none }
  period = access.closed_period(db, user, try task.turn()?.period)
  ClosedTurn {
    period_name: period.name,
    charge: try task.charge(),
    accounts: access.open_accounts(db, user),
  }
}

// Returns the open period's accounts with this difference to the task's charge. `was_warned` says
// that the dialog named the task's closed period. A close isn't a change to a task, so a Summary
// can't tell whether it had.
pub fn ledger_after(db: State, task: Task, difference: Difference, was_warned: Bool) -> Ledger {
  if not db.is_in_closed_period(task) { return db.ledger.amended(difference) }
  if not was_warned {
    fail calls.invalid(
      "This task's period has just closed, so nothing changed. Check the balances, and try again."
    )
  }

  db.ledger.adjusted(difference)
}
