// Who may see and do what. Queries and mutations get their rows from these functions, and don't
// test the user themselves.
import calls
import server/backend { Tx, User }
import ../share/ledger { Ledger }
import ../share/roles { Role }
import ../share/rota { Rota }
import ../share/work { Details, Lock, Status }
import ./saved_period { ClosedPeriod }
import ./saved_task { Task }
import ./state { Entry, Figures, State }

// What someone may do whichever task it's about, and the lowest role that may.
pub table Action | least: Role | refusal: Str {
  add_task       | :developer  | "An observer can't add tasks."
  take_task      | :developer  | "An observer can't take tasks."
  comment        | :developer  | "An observer can't comment."
  change_kind    | :owner      | "Only the product owner can change a task's kind."
  set_shares     | :owner      | "Only the product owner can set the shares."
  close_period   | :owner      | "Only the product owner can close a period."
  manage_people  | :owner      | "Only the product owner can manage the team."
}

pub fn allowed(user: User) -> List<Action> {
  Action.all.filter(action => user.role >= action.least.rank)
}

pub fn permit(tx: Tx, action: Action) {
  if tx.role < action.least.rank { fail calls.forbidden(action.refusal) }
}

// ## Changing a task

pub type Move =
  | finish
  | reopen
  | hand_back
  | correct
  | push_ahead
  | put_back
  | revise
  | withdraw
  | restore

// Whether a move makes sense for a task as it stands, whoever is asking.
table applies(move: Move, status: Status, is_urgent: Bool) -> Bool {
  :finish or :hand_back | :in_progress          | _     => true
  :revise or :withdraw  | :waiting              | _     => true
  :restore              | :withdrawn            | _     => true
  :reopen               | :done                 | _     => true
  :correct              | :in_progress or :done | _     => true
  :push_ahead           | :waiting              | false => true
  :put_back             | :waiting              | true  => true
  _                     | _                     | _     => false
}

// Returns the task if the caller may make this move. Otherwise the page shows why they may not.
pub fn task_to(move: Move, db: State, tx: Tx, number: Int) -> Task {
  task = find_task(db, number)
  if not applies(move, task.status(), task.urgency is not none) {
    fail calls.invalid("That can't be done, since #{number} is now {situation(task)}.")
  }

  if refusal(db, tx.user_id, tx.role, task, move) is some(reason) { fail calls.forbidden(reason) }
  task
}

fn situation(task: Task) -> Text {
  match task.status() {
    :waiting if task.urgency is not none => "pushed ahead"
    status => status.label.lower_ascii()
  }
}

// The page offers just these.
pub fn moves(db: State, user: User, task: Task) -> List<Move> {
  Move.all.filter(
    move => applies(move, task.status(), task.urgency is not none)
      and refusal(db, user.id, user.role, task, move) is none
  )
}

fn refusal(db: State, user_id: Str, rank: Int, task: Task, move: Move) -> Text? {
  if rank >= Role.owner.rank { return none }
  if rank < Role.developer.rank { return "An observer can't change tasks." }

  match move {
    :push_ahead | :put_back | :restore => "Only the product owner can override the order."
    :correct => "Only the product owner can correct a task's size."
    :revise | :withdraw if task.author_id != user_id =>
      "Only its author or the product owner can do that."
    :revise | :withdraw if task.urgency is not none =>
      "The product owner has pushed this ahead, so only they can change it."
    :finish | :reopen | :hand_back if task.turn()?.developer_id != user_id =>
      "Only its developer or the product owner can do that."
    :hand_back if db.is_in_closed_period(task) =>
      "This task's period has closed, so only the product owner can hand it back."
    :hand_back if task.stage is :reopened(_) =>
      "This task has been finished, so only the product owner can hand it back."
    :hand_back if task.turn() is some(turn) and db.has_later_turn(turn) =>
      "You've taken another task since, so only the product owner can hand this one back."
    :finish | :reopen | :hand_back | :revise | :withdraw => none
  }
}

// ## Editing a task
// These are on top of `task_to(:revise, …)`.

// Returns the task with these details, if the caller may change each part that differs.
pub fn revised(db: State, tx: Tx, number: Int, task: Task, details: Details) -> Task {
  if details.kind != task.details.kind { permit(tx, :change_kind) }
  is_resized = details.points != task.details.points
  if details.title != task.details.title { permit_change(db, tx, number, task, :title) }
  if is_resized { permit_change(db, tx, number, task, :size) }

  by_owner = is_resized and tx.role >= Role.owner.rank
  Task { ..task, details, was_resized_by_owner: task.was_resized_by_owner or by_owner }
}

// The form shows these.
pub fn locks(db: State, user: User, number: Int, task: Task) -> List<Lock> {
  Lock.all.filter(lock => is_locked(db, user.role, number, task, lock))
}

fn permit_change(db: State, tx: Tx, number: Int, task: Task, lock: Lock) {
  if is_locked(db, tx.role, number, task, lock) { fail calls.forbidden(lock.reason) }
}

fn is_locked(db: State, rank: Int, number: Int, task: Task, lock: Lock) -> Bool {
  if rank >= Role.owner.rank { return false }
  match lock {
    :title => db.has_newer_waiting(task.details.kind, number)
    :size => task.was_resized_by_owner
  }
}

// ## Reading
// The team shares one board, so whoever is signed in may read all of it. Each of these takes a
// User, which a visitor's request doesn't have.

pub fn current_rota(db: State, _user: User) -> Rota { db.rota() }

pub fn open_accounts(db: State, _user: User) -> Ledger { db.ledger }

pub fn open_figures(db: State, _user: User) -> Figures { db.open_figures() }

pub fn closed_periods(db: State, _user: User) -> List<(Int, ClosedPeriod)> {
  db.periods.all().to_list()
}

pub fn closed_period(db: State, _user: User, number: Int) -> ClosedPeriod {
  db.periods.get(number) else fail calls.not_found("There's no closed period {number}.")
}

// The first period begins with the log, so it has no date until something has happened.
pub fn period_start(db: State, _user: User, period: Int) -> Moment? {
  if period == 1 { db.log.get(1)?.at } else { db.periods.get(period - 1)?.closed_at }
}

pub fn all_tasks(db: State, _user: User) -> List<(Int, Task)> { db.tasks.all().to_list() }

pub fn tasks_with(db: State, _user: User, status: Status) -> List<(Int, Task)> {
  db.tasks.all_with_key(it => it.status, status.name).to_list()
}

pub fn one_task(db: State, _user: User, number: Int) -> Task { find_task(db, number) }

pub fn entries_about(db: State, _user: User, task_number: Int) -> List<(Int, Entry)> {
  db.log.all_with_key(it => it.task, task_number).to_list()
}

// The entries that moved the balances, oldest first.
pub fn account_entries(db: State, _user: User) -> List<Entry> {
  var found = List<Entry>()
  for row in db.log.all() {
    if row.value().event is :taken(..) | :handed_back(_) | :corrected(..) | :period_closed(..) {
      found.push(row.value())
    }
  }

  found
}

pub fn latest_entries(db: State, _user: User, before: Int?, count: Int) -> List<(Int, Entry)> {
  db.log.all().before(before).reversed().limit(count).to_list()
}

fn find_task(db: State, number: Int) -> Task {
  db.tasks.get(number) else fail calls.not_found("There's no task #{number}.")
}
