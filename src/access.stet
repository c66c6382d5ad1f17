// Who may see and do what. Queries and mutations get their rows from these functions, and don't
// test the user themselves.
import server/backend { User }
import ./state { State, Task }

// Everyone who is signed in sees every task, oldest first.
pub fn all_tasks(db: State, _user: User) -> List<(Int, Task)> { db.tasks.all().to_list() }
