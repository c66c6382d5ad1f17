// The terms in which each mutation claims that it accepts just the valid requests, and does what
// they ask. rules.stet can't say that, since a server that refused everything would keep its rules.
//
// These follow NOTES.md and read the saved fields. Don't have them call access.stet, cards.stet or
// adjustments.stet, or a mistake there would change the claims too.
import server/backend { Tx }
import ../share/ledger { Amounts }
import ../share/roles { Role }
import ../share/work { Details, Kind }
import ./access { Move }
import ./cards { Summary }
import ./saved_task { Task, Turn }
import ./state { Entry, Event, Figures, State, TeamChange }

pub spec fn is_developer(tx: Tx) -> Bool { tx.role >= Role.developer.rank }
pub spec fn is_owner(tx: Tx) -> Bool { tx.role >= Role.owner.rank }

// The caller may make this move, and saw the task as it is now.
pub spec fn is_valid(move: Move, db: State, tx: Tx, seen: Summary) -> Bool {
  may_make(move, db, tx, seen.number)
    and db.tasks.row(seen.number) is some(task)
    and seen.details == task.details
    and seen.status == task.status()
    and seen.turn == task.turn()?.entry_number
    and seen.revision == task.revision
}

pub spec fn may_make(move: Move, db: State, tx: Tx, number: Int) -> Bool {
  task = db.tasks.row(number) else return false
  if not is_developer(tx) { return false }

  match (move, task.stage) {
    (:finish, :in_progress(turn) | :reopened(turn)) | (:reopen, :done(turn)) =>
      is_owner(tx) or turn.developer_id == tx.user_id
    (:hand_back, :in_progress(turn)) => is_owner(tx)
      or (turn.developer_id == tx.user_id
        and is_latest(db, turn)
        and turn.period == db.periods.size() + 1)
    (:hand_back, :reopened(_)) => is_owner(tx)
    (:correct, :in_progress(_) | :reopened(_) | :done(_)) => is_owner(tx)
    (:revise | :withdraw, :waiting) =>
      is_owner(tx) or (task.author_id == tx.user_id and task.urgency is none)
    (:push_ahead, :waiting) => is_owner(tx) and task.urgency is none
    (:put_back, :waiting) => is_owner(tx) and task.urgency is not none
    (:restore, :withdrawn) => is_owner(tx)
    else => false
  }
}

spec fn is_latest(db: State, turn: Turn) -> Bool {
  every number: Int {
    if db.tasks.row(number)?.turn() is some(other) and other.developer_id == turn.developer_id {
      other.entry_number <= turn.entry_number
    }
  }
}

// If this task's period has closed, the caller was told so before they confirmed.
pub spec fn was_warned_of_any_adjustment(db: State, number: Int, was_warned: Bool) -> Bool {
  was_warned or db.tasks.row(number)?.turn()?.period == db.periods.size() + 1
}

// The limits on which of a task's details a developer may change.
pub spec fn may_change(db: State, tx: Tx, number: Int, was: Task, now: Details) -> Bool {
  is_owner(tx)
    or (now.kind == was.details.kind
      and (now.title == was.details.title or is_last_of_kind(db, number, now.kind))
      and (now.points == was.details.points or not was.was_resized_by_owner))
}

spec fn is_last_of_kind(db: State, number: Int, kind: Kind) -> Bool {
  every other_number: Int {
    if db.tasks.row(other_number) is some(other)
        and other.stage is :waiting
        and other.details.kind == kind {
      other_number <= number
    }
  }
}

// The owner saw the open period as it is now, and no kind is to carry more than it's owed.
pub spec fn is_valid_close(db: State, seen: Figures, chosen: Amounts) -> Bool {
  seen == db.open_figures() and every kind: Kind {
    chosen.get(kind) == 0 or 0 < chosen.get(kind) <= db.ledger.owed(kind)
  }
}

// This task was saved, no other changed, the shares stayed, and the log gained just this event.
pub spec fn saved(before: State, after: State, number: Int, task: Task, event: Event) -> Bool {
  after.tasks.row(number) == Task { ..task, revision: before.log.size() + 1 }
    and after.tasks.differs_only_at(before.tasks, number)
    and after.shares == before.shares
    and logged(before, after, number, event)
}

pub spec fn logged(before: State, after: State, task_number: Int?, event: Event) -> Bool {
  last = before.log.size() + 1
  after.log.differs_only_at(before.log, last)
    and after.log.row(last) is some(entry)
    and entry.task_number == task_number
    and entry.event == event
}

pub spec fn left_board_alone(before: State, after: State) -> Bool {
  identical(after.tasks, before.tasks)
    and after.shares == before.shares
    and after.ledger == before.ledger
}

// The log gained just this change to this person, under their old name, or nothing if it's none.
pub spec fn logged_change(before: State, after: State, id: Text, change: TeamChange?) -> Bool {
  made = change else return identical(after.log, before.log)
  logged(before, after, none, :team_changed(id, before.names.row(id) else "", made))
}

// Every open invitation that this person sent last has gone, and the others are as they were.
pub spec fn ended_invitations(before: State, after: State, sender_id: Str) -> Bool {
  every invitee_id: Text {
    was = before.invitations.row(invitee_id)
    after.invitations.row(invitee_id)
      == (if was?.sender_id == sender_id and was?.is_accepted == false { none } else { was })
  }
}
