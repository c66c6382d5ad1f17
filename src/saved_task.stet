// A task, as it's saved.
import server/store
import ../share/ledger { Charge, Shares }
import ../share/rota { Ticket }
import ../share/work { Details, Reason, Status }

// Who took a task and when. `entry_number` is its place in the log, which orders turns even if the
// clock doesn't. One that was saved before there were periods is in the first.
pub data Turn { developer_id: Text, at: Moment, shares: Shares, entry_number: Int, period: Int = 1 }

// A reopened task is in progress again, but its work has been finished once in this turn.
pub type Stage = waiting | in_progress(Turn) | done(Turn) | withdrawn | reopened(Turn)

// Why the owner pushed a task ahead, and that push's place in the log.
pub data Urgency { reason: Reason, entry_number: Int }

pub data Task {
  details: Details,
  author_id: Text,
  added_at: Moment,
  stage: Stage = :waiting,
  urgency: Urgency? = none,

  // The place in the log of its latest change, or 0 if it was saved before tasks had revisions.
  revision: Int = 0,

  // An owner has changed its size at some time.
  was_resized_by_owner: Bool = false,
}

// `turn` has each developer's tasks in the order that they took them, `queue` has each kind's
// waiting tasks by age, and `urgent` has the urgent tasks that were taken in each period.
pub data TaskIndexes {
  status: store.Index<Text>,
  turn: store.Index<(Text, Int)>,
  queue: store.Index<Int>,
  urgent: store.Index<Int>,
}

pub TaskIndexes is store.Indexes<Int, Task> {
  fn add_keys(edit self, _number: Int, task: Task) {
    @status.add(task.status().name)
    if task.turn() is some(turn) { @turn.add((turn.developer_id, turn.entry_number)) }
    if task.stage is :waiting { @queue.add(Int(task.details.kind)) }
    if task.urgency is not none and task.turn() is some(turn) { @urgent.add(turn.period) }
  }
}

pub fn Task.status(self) -> Status {
  match @stage {
    :waiting => :waiting
    :in_progress(_) | :reopened(_) => :in_progress
    :done(_) => :done
    :withdrawn => :withdrawn
  }
}

pub fn Task.turn(self) -> Turn? {
  match @stage {
    :in_progress(turn) | :done(turn) | :reopened(turn) => turn
    :waiting | :withdrawn => none
  }
}

// What the task has put in the accounts, if it has been taken.
pub fn Task.charge(self) -> Charge? {
  Charge { kind: @details.kind, points: @details.points, shares: (try @turn()).shares }
}

pub fn Task.ticket(self, number: Int) -> Ticket {
  Ticket {
    number,
    kind: @details.kind,
    points: @details.points,
    urgent_place: @urgency?.entry_number,
  }
}
