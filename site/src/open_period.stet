// What the board and Mix both say about the open period.
import locale

pub fn open_since(began_at: Moment?) -> Text {
  at = began_at else return "The first period is open, and nothing has happened in it yet."
  "The open period began on {locale.date_time(at)}."
}
