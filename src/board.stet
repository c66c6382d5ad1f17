// What the board shows.
import server/backend { User }
import ../share/work { Details }
import ./access
import ./account
import ./state { State }

pub data Card { key number: Int, details: Details, author: Text, added_at: Moment }

export query show(user: User, db: State) -> List<Card> {
  access.all_tasks(db, user).map(((number, task)) => Card {
    number,
    details: task.details,
    author: account.name_of(db, task.author_id),
    added_at: task.added_at,
  })
}
