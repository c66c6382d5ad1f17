// Every task that has ever been added, a page at a time.
import fields
import text_search
import extra/data_table { Query, ServerPage }
import extra/text_order
import server/backend { User }
import ../share/work { Kind, Status }
import ./access
import ./account
import ./saved_task { Task }
import ./state { State }

// `developer` is empty unless the task has been taken.
pub data Row {
  number: Int,
  title: Text,
  kind: Kind,
  points: Int,
  status: Status,
  is_urgent: Bool,
  developer: Text,
  added_at: Moment,
}

pub Row is fields.Fields

export query search(user: User, db: State, query: Query) -> ServerPage<Row> {
  words = query.search_words()
  (kinds, statuses) = (query.filter_values("kind"), query.filter_values("status"))
  var found = List<Row>()
  for (number, task) in access.all_tasks(db, user) {
    row = row_of(db, number, task)
    if not (passes(kinds, row.kind.name) and passes(statuses, row.status.name)) { continue }
    text = "#{number} {row.title} {row.developer} {task.details.notes}"
    if has_all(text, words) { found.push(row) }
  }

  sort(edit found, query.order("-number"))
  query.page_of(found)
}

// Folding is the slow part, so it's done once however many words there are. They come folded.
fn has_all(text: Str, words: [Text]) -> Bool {
  if words.is_empty() { return true }
  folded = text_search.fold(text)
  words.all(word => folded.contains(word))
}

fn passes(ticked: [Text], value: Str) -> Bool { ticked.is_empty() or ticked.has(value) }

fn row_of(db: State, number: Int, task: Task) -> Row {
  Row {
    number,
    title: task.details.title,
    kind: task.details.kind,
    points: task.details.points,
    status: task.status(),
    is_urgent: task.urgency is not none,
    developer: task.turn().map(turn => account.name_of(db, turn.developer_id)) else "",
    added_at: task.added_at,
  }
}

fn sort(edit rows: List<Row>, order: data_table.Sort) {
  match order.field {
    "title" => text_order.sort_by(edit rows, row => row.title)
    "developer" => text_order.sort_by(edit rows, row => row.developer)
    "kind" => rows.sort_by(row => Int(row.kind))
    "points" => rows.sort_by(row => row.points)
    "status" => rows.sort_by(row => Int(row.status))
    else => rows.sort_by(row => row.number)
  }

  if order.is_descending { rows.reverse() }
}
