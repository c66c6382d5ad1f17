// The log, put into words, and the comments that people add to it.
import server/backend { Tx, User }
import ../share/ledger { Charge }
import ../share/roles { Role }
import ../share/words
import ../share/work { Comment, Details, Kind }
import ./access
import ./account
import ./cards { Card }
import ./promises { is_developer, logged }
import ./state { Entry, Event, State, TeamChange }

// It reads as "`actor` `verb` the task`particle`", as in "Ann handed the task back".
pub data Line {
  key number: Int,
  at: Moment,
  actor: Text,
  verb: Text,
  task: TaskLink?,
  particle: Text,
  detail: Text,
}

pub data TaskLink { number: Int, title: Text }
pub data TaskStory { card: Card, lines: List<Line> }

// `older` is what to pass as `before` for the following page, if there is one.
pub data LogPage { lines: List<Line>, older: Int? }

const page_size = 50

export query latest(user: User, db: State, before: Int?) -> LogPage {
  entries = access.latest_entries(db, user, before, page_size)
  lines = entries.map(((number, entry)) => line_of(db, user, number, entry))
  older = if lines.last() is some(last) and last.number > 1 { some(last.number) } else { none }
  LogPage { lines, older }
}

export query of_task(user: User, db: State, number: Int) -> TaskStory {
  TaskStory {
    card: cards.card_of(db, user, number, access.one_task(db, user, number)),
    lines: access.entries_about(db, user, number).map(row => line_of(db, user, row.0, row.1)),
  }
}

export mutation comment(user: User, edit db: State, edit tx: Tx, number: Int, text: Comment) {
  claim succeeds == (is_developer(tx) and (old db).tasks.row(number) is not none)
  claim if succeeds { logged(old db, db, number, :commented(text)) }
  claim identical(db.tasks, (old db).tasks)

  access.permit(tx, :comment)
  _ = access.one_task(db, user, number)
  db.record(tx, number, :commented(text))
}

fn line_of(db: State, user: User, number: Int, entry: Entry) -> Line {
  (verb, detail) = describe(entry)
  task = entry.task_number.map(it => TaskLink {
    number: it,
    title: access.one_task(db, user, it).details.title,
  })

  actor = account.name_of(db, entry.actor_id)
  Line { number, at: entry.at, actor, verb, task, particle: particle(entry.event), detail }
}

fn describe(entry: Entry) -> (Text, Text) {
  match entry.event {
    :added(details) => ("added", "{details.kind.short_label}, {words.points(details.points)}.")
    :taken(charge, owed, was_urgent) => {
      charged =
        "{charge.kind.short_label} {standing(owed)}, and was charged {words.points(charge.points)}."
      ("took", if was_urgent { "It was urgent. {charged}" } else { charged })
    }
    :finished => ("finished", "")
    :reopened => ("reopened", "")
    :handed_back(charge) =>
      ("handed", "{charge.kind.short_label} was refunded {words.points(charge.points)}.")
    :corrected(was, points, reason) =>
      ("corrected the size of", "{correction(was, points)} “{reason}”")
    :pushed_ahead(reason) => ("pushed", "“{reason}”")
    :put_back => ("put", "It waits its turn again.")
    :edited(was, now) => ("edited", differences(was, now).join(" "))
    :withdrawn => ("withdrew", "")
    :restored => ("restored", "It has its old place in the queue.")
    :commented(text) => ("commented on", "“{text.trim()}”")
    :shares_set(shares) => {
      parts = Kind.all.map(kind => "{kind.short_label} {shares.percent(kind)}%")
      ("set the shares", "{parts.join(", ")}.")
    }
    :period_closed(name, carried, written_off) => {
      parts = Kind.all.map(kind => settlement(kind, carried.get(kind), written_off.get(kind)))
      ("closed the period “{name}”", parts.join(" "))
    }
    :team_changed(subject_id, name, change) =>
      describe_team_change(change, name, is_own: subject_id == entry.actor_id)
  }
}

fn describe_team_change(change: TeamChange, name: Str, is_own: Bool) -> (Text, Text) {
  match change {
    :invited(role) => ("invited “{name}” as {with_article(role)}", "")
    :invited_again(role, was_role, was_name) => {
      renaming = if was_name == name { "" } else { ", under the name “{was_name}”" }
      (
        "invited “{name}” again, as {with_article(role)}",
        "They had been invited as {with_article(was_role)}{renaming}.",
      )
    }
    :invitation_withdrawn => ("withdrew the invitation to “{name}”", "")
    :role_changed(was, now) => (
      "changed the role of “{name}”",
      "It went from {was.label.lower_ascii()} to {now.label.lower_ascii()}.",
    )
    :disabled => ("disabled “{name}”", "")
    :enabled => ("enabled “{name}”", "")
    :renamed(now) => (
      if is_own { "renamed themselves" } else { "renamed “{name}”" },
      "Their name went from “{name}” to “{now}”.",
    )
  }
}

table with_article(role: Role) -> Str {
  :observer  => "an observer"
  :developer => "a developer"
  :owner     => "a product owner"
}

table particle(event: Event) -> Str {
  :handed_back(_) or :put_back => " back"
  :pushed_ahead(_)             => " ahead"
  else                         => ""
}

fn differences(was: Details, now: Details) -> List<Text> {
  var found = List<Text>()
  if now.title != was.title { found.push("It was called “{was.title}”.") }
  if now.kind != was.kind {
    found.push("It moved from {was.kind.short_label} to {now.kind.short_label}.")
  }

  if now.points != was.points {
    found.push("Its size went from {was.points} to {now.points}.")
  }

  if now.notes != was.notes { found.push("Its notes changed.") }
  found
}

fn correction(was: Charge, points: Int) -> Text {
  difference = words.points((points - was.points).abs())
  effect = if points > was.points { "charged {difference} more" } else { "refunded {difference}" }
  "It went from {was.points} to {points}, so {was.kind.short_label} was {effect}."
}

fn settlement(kind: Kind, carried: Int, written_off: Int) -> Text {
  "{kind.short_label} {standing(carried + written_off)}: {words.decimal(carried)} carried, "
    + "and {words.decimal(written_off)} written off."
}

fn standing(owed: Int) -> Text {
  if owed == 0 { return "was on its share" }
  amount = words.exact_points(owed)
  if owed > 0 { "was owed {amount}" } else { "was {amount} ahead" }
}
