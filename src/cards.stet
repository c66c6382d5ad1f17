// A task as the page gets it.
import calls { Seen }
import server/backend { Tx, User }
import ../share/ledger { Charge, Ledger }
import ../share/work { Details, Lock, Status }
import ./access { Move }
import ./account
import ./saved_task { Task }
import ./state { State }

// What a decision about a task depends on. A screen may be out of date, so the page passes this
// back, and a mutation refuses if any of it has changed. `revision` differs after every change,
// even one that undoes another.
pub data Summary { number: Int, details: Details, status: Status, turn: Int?, revision: Int }

pub data Stamp { name: Text, at: Moment, is_me: Bool }

// A task's turn in a period that has closed, and the open period's accounts, which would be
// adjusted if it were corrected or handed back.
pub data ClosedTurn { period_name: Text, charge: Charge, accounts: Ledger }

pub data Card {
  summary: Summary,
  added: Stamp,
  taken: Stamp?,
  urgent_reason: Text?,
  moves: List<Move>,
  locks: List<Lock>,         // It's empty unless they may edit the task.
  closed_turn: ClosedTurn?,  // It's none unless they may adjust it.
}

// Returns the task that the caller saw, and its number, if it's unchanged and they may move it.
pub fn seen_task(db: State, tx: Tx, seen: Seen<Summary>, move: Move) -> (Int, Task) {
  number = seen.value.number
  task = access.task_to(move, db, tx, number)
  seen.check_unchanged(summary_of(number, task))
  (number, task)
}

// A close isn't a change to a task, so a Summary can't tell whether its screen had shown one.
pub fn check_warned(db: State, task: Task, was_warned: Bool) {
  if db.is_in_closed_period(task) and not was_warned {
    fail calls.invalid(
      "This task's period has just closed, so nothing changed. Check the balances, and try again."
    )
  }
}

fn summary_of(number: Int, task: Task) -> Summary {
  Summary {
    number,
    details: task.details,
    status: task.status(),
    turn: task.turn()?.entry_number,
    revision: task.revision,
  }
}

pub fn card_of(db: State, user: User, number: Int, task: Task) -> Card {
  moves = access.moves(db, user, task)
  Card {
    summary: summary_of(number, task),
    added: stamp(db, user, task.author_id, task.added_at),
    taken: task.turn().map(turn => stamp(db, user, turn.developer_id, turn.at)),
    urgent_reason: task.urgency?.reason,
    locks: if moves.has(:revise) { access.locks(db, user, number, task) } else { [] },
    closed_turn: if moves.has(:correct) { closed_turn_of(db, user, task) } else { none },
    moves,
  }
}

fn closed_turn_of(db: State, user: User, task: Task) -> ClosedTurn? {
  if not db.is_in_closed_period(task) { return none }
  period = access.closed_period(db, user, try task.turn()?.period)
  ClosedTurn {
    period_name: period.name,
    charge: try task.charge(),
    accounts: access.open_accounts(db, user),
  }
}

fn stamp(db: State, user: User, person_id: Str, at: Moment) -> Stamp {
  Stamp { name: account.name_of(db, person_id), at, is_me: person_id == user.id }
}
