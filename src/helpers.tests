// What the scenes share. A helper that only one file uses stays in that file, and main.tests has
// `play`, which starts the server. A list of amounts has one for legal, service and upkeep.
import calls { Edit, Seen }
import test_tabs { BrowserTab, css, role }
import server/scenarios {
  Checkpoint, Reply, TestClient, anonymous, as_user, becomes_true, checkpoint, last_as_reply,
}
import ../share/ledger { Amounts, Shares }
import ../share/roles { Role }
import ../share/work { Details, Kind, PeriodName, Points }
import ./access { Move }
import ./account
import ./activity
import ./backlog
import ./board
import ./cards { Card, Summary }
import ./corrections
import ./mix
import ./people
import ./periods
import ./reset
import ./steering
import ./turns

// ## People

// The settings in `play` add a product owner, who is `signed_in("owner")`.
pub fn signed_in(name: Str) -> TestClient { as_user(name).with_login(post_sign_in(name)) }

pub fn post_sign_in(name: Str) -> Reply {
  anonymous().post_call(Server.account.sign_in("{name}@example.com", "a-password"))
}

// Has the owner invite someone, who then chooses a password and signs in.
pub fn invited(name: Str, role: Role = :developer) -> TestClient {
  expect joins_by(invite(signed_in("owner"), name, role))
  signed_in(name)
}

// Returns the code in their link. Their address has their name, unless it's given a `mailbox`.
pub fn invite(owner: TestClient, name: Str, role: Role = :developer, mailbox: Str? = none) -> Text {
  (since, recipient) = (checkpoint(), mailbox else name)
  owner.send(Server.people.invite(name, "{recipient}@example.com", role))
  mailed_code(recipient, since)
}

// Opens the link and chooses a password. Returns false if the link is refused.
pub fn joins_by(code: Str) -> Bool {
  anonymous().send(Server.reset.set_password(code, "a-password")) catch e {
    expect e.code == "bad-link"
    return false
  }

  true
}

// Returns the code in the newest mail to them, which starts with a link that ends in it.
pub fn mailed_code(name: Str, since: Checkpoint) -> Text {
  to_them: Text = "MAIL {name.lower_ascii()}@example.com"
  expect becomes_true(20s, () => not since.outgoing_calls(to_them).is_empty())
  line = copy last_as_reply(since.outgoing_calls(to_them)).body.lines()[0]
  Text(line.cut('#').1 else line)
}

pub fn id_of(owner: TestClient, name: Str) -> Text {
  everyone = owner.send(Server.people.list())
  copy (everyone.first_where(it => it.email == "{name}@example.com") else panic("not listed")).id
}

// ## Changing the board

// Adds each title, kind and size in order, so on a new board they're numbered from 1.
pub fn add_tasks(author: TestClient, tasks: [(Str, Kind, Points)]) {
  for (title, kind, points) in tasks {
    _ = author.send(Server.backlog.add(Details { title, kind, points }))
  }
}

// Takes the next `count` tasks, and returns their numbers.
pub fn take_tasks(developer: TestClient, count: Int) -> List<Int> {
  List.filled_by(count, _ => developer.send(Server.turns.take_next()).number)
}

pub fn correct(owner: TestClient, number: Int, points: Points) {
  owner.send(
    Server.corrections.correct_size(seen(owner, number), points, "A wrong guess", was_warned: true)
  )
}

pub fn share_out(owner: TestClient, legal: Int, service: Int, upkeep: Int) {
  current = owner.send(Server.board.show()).rota.shares
  _ = owner.send(Server.steering.set_shares(Edit.of(current, Shares { legal, service, upkeep })))
}

// A call that closes the open period, as it is now.
pub fn closing(viewer: TestClient, name: PeriodName, chosen: [Int; 3]) -> calls.ExportCall<()> {
  figures = viewer.send(Server.mix.report()).open
  Server.periods.close(Seen.of(figures), name, Amounts.by(kind => chosen[Int(kind)]))
}

// Sends a close, and returns false if it's refused for being out of date.
pub fn is_closed_by(owner: TestClient, call: calls.ExportCall<()>) -> Bool {
  owner.send(call) catch e {
    expect e.code == "changed_elsewhere"
    return false
  }

  true
}

pub fn send_move(person: TestClient, move: Move, summary: Summary) {
  seen = Seen.of(summary)
  match move {
    :finish => person.send(Server.turns.finish(seen))
    :reopen => person.send(Server.turns.reopen(seen))
    :hand_back => person.send(Server.turns.hand_back(seen, was_warned: true))
    :correct => {
      points: Points = if summary.details.points == 13 { 5 } else { 13 }
      person.send(Server.corrections.correct_size(seen, points, "A wrong guess", was_warned: true))
    }
    :push_ahead => person.send(Server.steering.push_ahead(seen, "Now"))
    :put_back => person.send(Server.steering.put_back(seen))
    :withdraw => person.send(Server.backlog.withdraw(seen))
    :restore => person.send(Server.backlog.restore(seen))
    :revise => {
      change = Edit.of(summary.details, Details { ..summary.details, points: 13 })
      _ = person.send(Server.backlog.revise(summary.number, change))
    }
  }
}

pub fn is_accepted(person: TestClient, move: Move, summary: Summary) -> Bool {
  send_move(person, move, summary) catch e {
    expect e.kind is :forbidden | :invalid
    return false
  }

  true
}

// ## Reading the board

pub fn card(viewer: TestClient, number: Int) -> Card {
  viewer.send(Server.activity.of_task(number)).card
}

// A task as it is now, to pass to a mutation.
pub fn seen(viewer: TestClient, number: Int) -> Seen<Summary> {
  Seen.of(card(viewer, number).summary)
}

// In hundredths of a point.
pub fn balances(viewer: TestClient) -> List<Int> {
  accounts = viewer.send(Server.board.show()).rota.ledger
  Kind.all.map(kind => accounts.owed(kind))
}

// Where the log had got to. A test marks that once its scene is set, and so doesn't depend on how
// many lines that took.
pub data LogMark { viewer: TestClient, last_line: Int }

pub fn mark_log(viewer: TestClient) -> LogMark {
  lines = viewer.send(Server.activity.latest(none)).lines
  LogMark { viewer, last_line: lines.first()?.number else 0 }
}

pub fn lines_since(mark: LogMark) -> Int { mark_log(mark.viewer).last_line - mark.last_line }

// ## Ways to fill a new board

// Under the first shares, these are taken in the order Search, Patch, Rates, Backups, Letters.
pub fn add_five_tasks(author: TestClient) {
  add_tasks(author, [
    ("Patch", :upkeep, 2), ("Backups", :upkeep, 1), ("Rates", :legal, 5),
    ("Search", :service, 8), ("Letters", :service, 1),
  ])
}

// The balances end at +3.9, -2.8 and -1.1.
pub fn take_two_tasks(developer: TestClient) {
  add_tasks(developer, [("Search", :service, 8), ("Patch", :upkeep, 5)])
  expect take_tasks(developer, 2) == [1, 2]
}

// The balances end at -14.7, +8.4 and +6.3.
pub fn take_urgent_task(developer: TestClient, owner: TestClient) {
  add_tasks(developer, [("Rates", :legal, 21), ("Search", :service, 3), ("Patch", :upkeep, 3)])
  owner.send(Server.steering.push_ahead(seen(owner, 1), "A court order"))
  expect take_tasks(developer, 1) == [1]
}

// The balances end at +6.3, -12.6 and +6.3.
pub fn take_large_task(developer: TestClient) {
  add_tasks(developer, [("Search", :service, 21)])
  expect take_tasks(developer, 1) == [1]
}

// There's no legal work, so the balances end at +180, -90 and -90.
pub fn take_120_turns(developer: TestClient) {
  for kind in [Kind.service, Kind.upkeep] {
    for _ in 0..100 { add_tasks(developer, [("Task", kind, 5)]) }
  }

  _ = take_tasks(developer, 120)
}

// ## The page

pub fn sign_in_by_form(tab: BrowserTab, name: Str, password: Str) {
  tab.type("Email", "{name}@example.com")
  tab.type("Password", password)
  tab.click("Sign in")
}

// Opens the form for a new task, and fills it in.
pub fn fill_in_new_task(tab: BrowserTab, title: Str, kind: Str, points: Int) {
  tab.click("New task")
  tab.type("Title", title)
  tab.click(role(:radio, kind))
  tab.click(role(:radio, "{points}"))
}

// Fills in the form for a correction, which has to be open.
pub fn fill_in_correction(tab: BrowserTab, points: Int, reason: Str) {
  tab.click(role(:radio, "{points}"))
  tab.type("Why is it changing?", reason)
}

// The column of the table that has this heading.
pub fn column(tab: BrowserTab, heading: Str) -> List<Text> {
  at = tab.texts(css("thead th")).find(heading) else panic("there's no such column")
  tab.texts(css("tbody tr > :nth-child({at + 1})"))
}

// The points that each kind's line of Turn by turn goes through.
pub fn chart_lines(tab: BrowserTab) -> List<Text> {
  Kind.all.map(kind => tab.attribute(css("polyline.{kind.name}"), "points") else "")
}
