// Who may see and do what. Queries and mutations get their rows from these functions, and don't
// test the user themselves.
import calls
import server/backend { Tx, User }
import ../share/roles { Role }
import ../share/rota { Rota }
import ../share/work { Status }
import ./saved_task { Task }
import ./state { State }

// What someone may do whichever task it's about, and the lowest role that may.
pub table Action | least: Role | refusal: Str {
  add_task       | :developer  | "An observer can't add tasks."
  take_task      | :developer  | "An observer can't take tasks."
  manage_people  | :owner      | "Only the product owner can manage the team."
}

pub fn allowed(user: User) -> List<Action> {
  Action.all.filter(action => user.role >= action.least.rank)
}

pub fn permit(tx: Tx, action: Action) {
  if tx.role < action.least.rank { fail calls.forbidden(action.refusal) }
}

// ## Reading
// The team shares one board, so whoever is signed in may read all of it. Each of these takes a
// User, which a visitor's request doesn't have.

pub fn current_rota(db: State, _user: User) -> Rota { db.rota() }

pub fn tasks_with(db: State, _user: User, status: Status) -> List<(Int, Task)> {
  db.tasks.all_with_key(it => it.status, status.name).to_list()
}
