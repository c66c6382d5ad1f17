// How a piece of work is described. A form shows the message that follows each `where`.

pub table Kind | label: Str             | short_label: Str {
  legal        | "Legal changes"        | "Legal"
  service      | "Service improvements" | "Service"
  upkeep       | "Upkeep"               | "Upkeep"
}

pub type Points = Int
  where it is 1 | 2 | 3 | 5 | 8 | 13 | 21, "Choose a size of 1, 2, 3, 5, 8, 13 or 21 points."

pub const sizes: List<Points> = [1, 2, 3, 5, 8, 13, 21]

pub type Title = Text
  where not it.is_blank() and it.char_count() <= 120, "Enter a title of up to 120 characters."

pub type Notes = Text where it.char_count() <= 2_000, "Keep the notes to 2,000 characters."

pub type Reason = Text
  where not it.is_blank() and it.char_count() <= 200, "Say why, in up to 200 characters."

pub type Comment = Text
  where not it.is_blank() and it.char_count() <= 1_000, "Write a comment of up to 1,000 characters."

pub type PeriodName = Text
  where not it.is_blank() and it.char_count() <= 60, "Enter a name of up to 60 characters."

pub data Details { title: Title, kind: Kind, points: Points, notes: Notes = "" }

// A part of a task's details that its author may be unable to change.
pub table Lock | reason: Str {
  title        | "Newer work of its kind is waiting, so only the product owner can change the title."
  size         | "The product owner has changed the size, so only they can change it again."
}

pub table Status | label: Str {
  waiting        | "Waiting"
  in_progress    | "In progress"
  done           | "Done"
  withdrawn      | "Withdrawn"
}
