// Correcting a task of the open period. adjustments.tests has those of closed periods.
// Each list has an amount for legal, service and upkeep, and a balance is in hundredths of a point.
import calls { Edit }
import tasks
import test_tabs { BrowserTab, css, role }
import server/scenarios { TestClient, becomes_true, kill, start, wait }
import ./activity
import ./backlog
import ./board
import ./helpers {
  add_tasks, balances, card, chart_lines, column, correct, fill_in_correction, invited, lines_since,
  mark_log, seen, share_out, signed_in, take_tasks,
}
import ./main { play }
import ./steering
import ./turns

with scenarios

// Dee takes #1 and #2, which leaves #3 next.
fn set_up() -> (TestClient, TestClient) {
  (dee, owner) = (invited("dee"), signed_in("owner"))
  add_tasks(dee, [
    ("Search", :service, 3), ("Patch", :upkeep, 5), ("Letters", :service, 5),
    ("Backups", :upkeep, 3),
  ])
  expect take_tasks(dee, 2) == [1, 2]
  expect balances(dee) == [240, 20, -260] and next_task(dee) == 3
  (dee, owner)
}

fn next_task(viewer: TestClient) -> Int? { viewer.send(Server.board.show()).rota.next()?.number }

fn log_details(viewer: TestClient, number: Int) -> List<Text> {
  viewer.send(Server.activity.of_task(number)).lines.map(line => line.detail)
}

// Where each line of Turn by turn ends. The drawing's heights go downward.
fn line_ends(tab: BrowserTab) -> List<Int> {
  chart_lines(tab).map(line => -(line.cut_last(',').1?.to_int() else never))
}

test "an owner corrects a size from its card, and every screen follows" with test_tabs {
  play(() => {
    (dee, owner) = set_up()
    log = mark_log(dee)
    tab = owner.open_tab("/")
    tab.click("More for Search")
    tab.click("Correct size")
    expect tab.is_visible(
      "It's in progress, and has 3 points. Service will be charged or refunded the difference."
    )
    fill_in_correction(tab, 13, "The search index had to be rebuilt")
    tab.click("Correct it")
    expect tab.count(css("dialog")) == 0
    expect tab.texts(css(".in-progress :is(.task-title, .size, .developer)"))
      == ["Search", "13 points", "dee", "Patch", "5 points", "dee"]
    expect tab.texts(css(".next-title")) == ["Backups"]

    tab.click("Mix")
    expect column(tab, "Due") == ["5.4", "7.2", "5.4"] and column(tab, "Taken") == ["0", "13", "5"]
    expect column(tab, "Balance") == ["Owed 5.4 points", "5.8 points ahead", "Owed 0.4 points"]
    expect line_ends(tab) == [540, -580, 40] and tab.is_visible("2 turns ago")
    tab.click("Tasks")
    expect tab.texts(css("tbody tr > :nth-child(4)")) == ["3", "5", "5", "13"]

    tab.click(role(:link, "Search"))
    expect tab.texts(css(".deed")) == [
      "dee added this task",
      "dee took this task",
      "Product owner corrected the size of this task",
    ]
    correction = "It went from 3 to 13, so Service was charged 10 points more. "
      + "“The search index had to be rebuilt”"
    expect tab.texts(css(".detail"))
      == ["Service, 3 points.", "Service was on its share, and was charged 3 points.", correction]
    tab.click("Log")
    expect tab.texts(css(".deed"))[0] == "Product owner corrected the size of Search"
    expect tab.texts(css(".detail"))[0] == correction and lines_since(log) == 1
    expect take_tasks(dee, 1) == [4]
  })
}

test "a finished task is corrected from its own screen, and then corrected back" with test_tabs {
  play(() => {
    (dee, owner) = set_up()
    dee.send(Server.turns.finish(seen(dee, 2)))
    tab = owner.open_tab("/tasks/2")
    tab.click("Correct size Patch")
    fill_in_correction(tab, 1, "It was one line")
    tab.click("Correct it")
    expect tab.texts(css("article .badge")) == ["Upkeep", "1 point", "Done"]
    expect tab.is_visible("Taken by dee")
    expect balances(dee) == [120, -140, 20] and next_task(dee) == 4

    wait(2s)
    tab.click("Correct size Patch")
    expect tab.value("Why is it changing?") == ""
    fill_in_correction(tab, 5, "It wasn't")
    tab.click("Correct it")
    expect balances(dee) == [240, 20, -260] and next_task(dee) == 3
    expect log_details(dee, 2)[3..] == [
      "It went from 5 to 1, so Upkeep was refunded 4 points. “It was one line”",
      "It went from 1 to 5, so Upkeep was charged 4 points more. “It wasn't”",
    ]

    dee.send(Server.turns.reopen(seen(dee, 2)))
    expect dee.send(Server.turns.hand_back(seen(dee, 2))) fails e and e.kind is :forbidden
  })
}

test "an urgent task stays all urgent, and is corrected under the shares at which it was taken"
    with test_tabs {
  play(() => {
    (dee, owner) = (invited("dee"), signed_in("owner"))
    add_tasks(dee, [("Rates", :legal, 8)])
    owner.send(Server.steering.push_ahead(seen(owner, 1), "A court order"))
    expect take_tasks(dee, 1) == [1]
    share_out(owner, 50, 25, 25)
    correct(owner, 1, 21)
    tab = dee.open_tab(each("/mix", "/mix/all"))
    expect column(tab, "Due") == ["6.3", "8.4", "6.3"] and column(tab, "Taken") == ["21", "0", "0"]
    expect column(tab, "Of that, urgent") == ["21", "0", "0"]
    expect column(tab, "Balance") == ["14.7 points ahead", "Owed 8.4 points", "Owed 6.3 points"]
  })
}

test "a corrected task is refunded at its new size, and waits at that as an owner's"
    with test_tabs {
  play(() => {
    (dee, owner) = set_up()
    correct(owner, 2, 8)
    expect balances(dee) == [330, 140, -470]
    expect dee.send(Server.turns.hand_back(seen(dee, 1))) fails e and e.kind is :forbidden
    dee.send(Server.turns.hand_back(seen(dee, 2)))
    expect log_details(dee, 2).last() == "Upkeep was refunded 8 points."
    expect balances(dee) == [90, -180, 90] and line_ends(dee.open_tab("/mix")) == [90, -180, 90]

    was = card(dee, 2).summary.details
    expect next_task(dee) == 2 and was.points == 8
    expect dee.send(Server.backlog.revise(2, Edit.of(was, Details { ..was, points: 5 }))) fails e
      and e.message == "The product owner has changed the size, so only they can change it again."
    expect take_tasks(invited("eve"), 1) == [2]
    expect balances(dee) == [330, 140, -470]
  })
}

test "a correction doesn't change who may hand a task back" {
  play(() => {
    (dee, owner) = set_up()
    correct(owner, 1, 8)
    expect not card(dee, 1).moves.has(:hand_back) and card(dee, 2).moves.has(:hand_back)
    dee.send(Server.turns.finish(seen(dee, 2)))
    dee.send(Server.turns.reopen(seen(dee, 2)))
    correct(owner, 2, 8)
    expect card(dee, 2).moves == [:finish]
  })
}

test "the week in which a task was taken counts its new size, across a restart" with test_tabs {
  play(() => {
    (dee, owner) = set_up()
    wait(168h)
    correct(owner, 1, 13)
    if each(false, true) {
      kill()
      start([])
    }

    tab = dee.open_tab("/mix/all")
    expect [11, 12].map(week => tab.name_of(css(".weeks li:nth-child({week}) .column"))) == [
      "Week of Mar 1: Legal 0, Service 13, Upkeep 5",
      "Week of Mar 8: Legal 0, Service 0, Upkeep 0",
    ]
    expect column(tab, "Taken") == ["0", "13", "5"]
    expect column(tab, "Balance") == ["Owed 5.4 points", "5.8 points ahead", "Owed 0.4 points"]
  })
}

// ## Refusals

// Sends a correction of the task as it is now, with none of the page's checks.
fn post_correction(person: TestClient, number: Int, points: Int, reason: Str) -> Int {
  summary = person.post_call(Server.activity.of_task(number)).json_at("card.summary")
  body = "\{\"seen\":{summary},\"points\":{points},\"reason\":\"{reason}\"}"
  person.post("/_calls/corrections/correct_size", body).status()
}

test "a correction is refused, and logs nothing, unless an owner gives a new size and a reason" {
  play(() => {
    (dee, owner) = set_up()
    vic = invited("vic", :observer)
    log = mark_log(owner)
    for person in [copy dee, vic] { expect post_correction(person, 1, 8, "More") == 403 }

    for points in [3, 4, 0, -3, 34] { expect post_correction(owner, 1, points, "More") == 400 }
    for reason in ["", "  ", "é".repeat(201)] { expect post_correction(owner, 1, 8, reason) == 400 }
    expect post_correction(owner, 3, 8, "More") == 400 and lines_since(log) == 0
    dee.send(Server.backlog.withdraw(seen(dee, 3)))
    expect post_correction(owner, 3, 8, "More") == 400 and lines_since(log) == 1
    expect balances(dee) == [240, 20, -260]
    expect [1, 3].map(number => card(dee, number).summary.details.points) == [3, 5]

    expect post_correction(owner, 1, 8, "é".repeat(200)) == 200
    expect balances(dee) == [390, -280, -110] and lines_since(log) == 2
  })
}

test "only an owner is offered a correction, and only of a task that has been taken"
    with test_tabs {
  play(() => {
    (dee, owner) = set_up()
    for person in [copy dee, invited("vic", :observer)] {
      tab = person.open_tab("/tasks/1")
      expect tab.is_visible("Taken by dee") and not tab.is_visible("Correct size")
    }

    tab = dee.open_tab("/")
    tab.click("More for Patch")
    expect tab.texts(css("[role=menuitem]")) == ["Hand back"]

    dee.send(Server.backlog.withdraw(seen(dee, 4)))
    expect [1, 3, 4].map(number => owner.open_tab("/tasks/{number}").is_visible("Correct size"))
      == [true, false, false]
  })
}

fn open_form(owner: TestClient) -> BrowserTab {
  tab = owner.open_tab("/tasks/1")
  tab.click("Correct size Search")
  tab
}

test "the form asks for another size and a reason" with test_tabs {
  play(() => {
    (_, owner) = set_up()
    log = mark_log(owner)
    tab = open_form(owner)
    expect tab.texts(css("dialog .choices label")) == ["1", "2", "3", "5", "8", "13", "21"]
    expect tab.texts(css("dialog label:has(:disabled)")) == ["3"]
    tab.type("Why is it changing?", "More")
    tab.click("Correct it")
    for reason in [" ", "r".repeat(201)] {
      fill_in_correction(tab, 8, reason)
      tab.click("Correct it")
      expect tab.is_visible("Say why, in up to 200 characters.")
    }

    expect lines_since(log) == 0
    fill_in_correction(tab, 8, "r".repeat(200))
    tab.click("Correct it")
    expect lines_since(log) == 1
  })
}

test "a form that hasn't shown another owner's correction is refused, and keeps what was typed"
    with test_tabs {
  play(() => {
    (dee, owner) = set_up()
    (first, second) = (open_form(owner), open_form(invited("bea", :owner)))
    log = mark_log(dee)
    fill_in_correction(first, 8, "More")
    fill_in_correction(second, 13, "Much more")

    // The first comes while the second is on its way, or before the press.
    if each(true, false) {
      second.set_network(:late_request(2s))
      second.click("Correct it")
      first.click("Correct it")
      wait(5s)
      second.set_network(:ok)
    } else {
      first.click("Correct it")
      wait(each(0s, 15s))
      second.click("Correct it")
    }

    expect becomes_true(15s, () => second.has_text(css("dialog"), "and has 8 points"))
    expect second.count(css(".form-error")) == 1
    expect card(dee, 1).summary.details.points == 8
    expect balances(dee) == [390, -280, -110] and lines_since(log) == 1

    wait(5s)
    second.click("Correct it")
    expect log_details(dee, 1).last()
      == "It went from 8 to 13, so Service was charged 5 points more. “Much more”"
  })
}

test "two owners who choose the same size correct it once" with test_tabs {
  play(() => {
    (dee, owner) = set_up()
    tab = open_form(invited("bea", :owner))
    log = mark_log(dee)
    fill_in_correction(tab, 8, "More")
    correct(owner, 1, 8)
    wait(15s)
    for _ in 0..2 {
      tab.click("Correct it")
      wait(5s)
    }

    expect tab.count(css("dialog :is(.form-error, .field-error)")) == 1 and lines_since(log) == 1
  })
}

test "an owner's own correction doesn't stop their next decision" with test_tabs {
  play(() => {
    (dee, owner) = set_up()
    tab = open_form(owner)
    fill_in_correction(tab, 8, "More")
    tab.click("Correct it")
    wait(5s)
    tab.click("Finish Search")
    expect card(dee, 1).summary.status is :done
  })
}

test "one press makes one correction, whatever the network does" with test_tabs {
  play(() => {
    (dee, owner) = set_up()
    log = mark_log(dee)
    tab = open_form(owner)
    fill_in_correction(tab, 8, "More")
    tab.set_network(each(:ok, :lost_request(1), :lost_reply(1), :repeat(5s)))
    tab.double_click("Correct it")
    wait(45s)
    expect lines_since(log) == 1 and tab.count(css("dialog")) == 0
  })
}

test "of two corrections and a hand-back that are sent together, just one is accepted" {
  play(() => {
    (dee, owner) = set_up()
    (people, shown) = ([copy owner, invited("bea", :owner), copy dee], seen(dee, 2))
    log = mark_log(dee)
    requests = [
      Server.corrections.correct_size(shown, 8, "More"),
      Server.corrections.correct_size(shown, 1, "Less"),
      Server.turns.hand_back(shown),
    ]

    accepted = simulate(only: [], () => tasks.map_index(3, i => {
      people[i].send(requests[i]) catch e {
        expect e.kind is :invalid
        return false
      }

      true
    }))

    expect accepted.count(it => it) == 1 and lines_since(log) == 1
    expect balances(dee)
      == [[330, 140, -470], [120, -140, 20], [90, -180, 90]][accepted.find(true) else never]
  })
}
