// A task as the page gets it.
import calls { Seen }
import server/backend { Tx, User }
import ../share/work { Details, Lock, Status }
import ./access { Move }
import ./account
import ./adjustments { ClosedTurn }
import ./saved_task { Task }
import ./state { State }

// What a decision about a task depends on. A screen may be out of date, so the page passes this
// back, and a mutation refuses if any of it has changed. `revision` differs after every change,
// even one that undoes another.
pub data Summary { number: Int, details: Details, status: Status, turn: Int?, revision: Int }

pub data Stamp { name: Text, at: Moment, is_me: Bool }

pub data Card {
  summary: Summary,
  added: Stamp,
  taken: Stamp?,
  urgent_reason: Text?,
  moves: List<Move>,
  locks: List<Lock>,         // It's empty unless they may edit the task.
  closed_turn: ClosedTurn?,  // It's none unless they may adjust it.
}

// Returns the task that the caller saw, and its number, if it's unchanged and they may move it.
pub fn seen_task(db: State, tx: Tx, seen: Seen<Summary>, move: Move) -> (Int, Task) {
  number = seen.value.number
  task = access.task_to(move, db, tx, number)
  seen.check_unchanged(summary_of(number, task))
  (number, task)
}

fn summary_of(number: Int, task: Task) -> Summary {
  Summary {
    number,
    details: task.details,
    status: task.status(),
    turn: task.turn()?.entry_number,
    revision: task.revision,
  }
}

pub fn card_of(db: State, user: User, number: Int, task: Task) -> Card {
  moves = access.moves(db, user, task)
  Card {
    summary: summary_of(number, task),
    added: stamp(db, user, task.author_id, task.added_at),
    taken: task.turn().map(turn => stamp(db, user, turn.developer_id, turn.at)),
    urgent_reason: task.urgency?.reason,
    locks: if moves.has(:revise) { access.locks(db, user, number, task) } else { [] },
    closed_turn: if moves.has(:correct) {
      adjustments.closed_turn_of(db, user, task)
    } else {
      none
    },
    moves,
  }
}

fn stamp(db: State, user: User, person_id: Str, at: Moment) -> Stamp {
  Stamp { name: account.name_of(db, person_id), at, is_me: person_id == user.id }
}
