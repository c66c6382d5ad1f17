// Each list has an amount for legal, service and upkeep, and a balance is in hundredths of a point.
import test_tabs { BrowserTab, css, role }
import server/scenarios { TestClient, wait }
import ./account { signed_in }
import ./activity
import ./backlog { add_tasks }
import ./board { card, seen }
import ./main { play }
import ./mix { column, lines }
import ./people { invited }
import ./periods { balances, log_size }
import ./turns { take_tasks }

with scenarios

// Dee takes #1 and #2, which leaves #3 next. The log then has six entries.
fn set_up() -> (TestClient, TestClient) {
  (dee, owner) = (invited("dee"), signed_in("owner"))
  add_tasks(dee, [
    ("Search", :service, 3), ("Patch", :upkeep, 5), ("Letters", :service, 5),
    ("Backups", :upkeep, 3),
  ])
  expect take_tasks(dee, 2) == [1, 2]
  expect balances(dee) == [240, 20, -260] and next_task(dee) == 3
  (dee, owner)
}

fn next_task(viewer: TestClient) -> Int? { viewer.send(Server.board.show()).rota.next()?.number }

fn log_details(viewer: TestClient, number: Int) -> List<Text> {
  viewer.send(Server.activity.of_task(number)).lines.map(line => line.detail)
}

// Fills in the form, which has to be open.
fn choose(tab: BrowserTab, points: Int, reason: Str) {
  tab.click(role(:radio, "{points}"))
  tab.type("Why is it changing?", reason)
}

// Where each line of Turn by turn ends. The drawing's heights go downward.
fn line_ends(tab: BrowserTab) -> List<Int> {
  lines(tab).map(line => -(line.cut_last(',').1?.to_int() else never))
}

test "an owner corrects a size from its card, and every screen follows" with test_tabs {
  play(() => {
    (dee, owner) = set_up()
    tab = owner.open_tab("/")
    tab.click("More for Search")
    tab.click("Correct size")
    expect tab.is_visible(
      "It's in progress, and has 3 points. Service will be charged or refunded the difference."
    )
    choose(tab, 13, "The search index had to be rebuilt")
    tab.click("Correct it")
    expect tab.count(css("dialog")) == 0
    expect tab.texts(css(".in-progress :is(.task-title, .size, .developer)"))
      == ["Search", "13 points", "dee", "Patch", "5 points", "dee"]
    expect tab.texts(css(".next-title")) == ["Backups"]

    tab.click("Mix")
    expect column(tab, "Due") == ["5.4", "7.2", "5.4"] and column(tab, "Taken") == ["0", "13", "5"]
    expect column(tab, "Balance") == ["Owed 5.4 points", "5.8 points ahead", "Owed 0.4 points"]
    expect line_ends(tab) == [540, -580, 40] and tab.is_visible("2 turns ago")
    tab.click("Tasks")
    expect tab.texts(css("tbody tr > :nth-child(4)")) == ["3", "5", "5", "13"]

    tab.click(role(:link, "Search"))
    expect tab.texts(css(".deed")) == [
      "dee added this task",
      "dee took this task",
      "Product owner corrected the size of this task",
    ]
    correction = "It went from 3 to 13, so Service was charged 10 points more. "
      + "“The search index had to be rebuilt”"
    expect tab.texts(css(".detail"))
      == ["Service, 3 points.", "Service was on its share, and was charged 3 points.", correction]
    tab.click("Log")
    expect tab.texts(css(".deed"))[0] == "Product owner corrected the size of Search"
    expect tab.texts(css(".detail"))[0] == correction and log_size(dee) == 7
    expect take_tasks(dee, 1) == [4]
  })
}

test "a finished task is corrected from its own screen, and then corrected back" with test_tabs {
  play(() => {
    (dee, owner) = set_up()
    dee.send(Server.turns.finish(seen(dee, 2)))
    tab = owner.open_tab("/tasks/2")
    tab.click("Correct size Patch")
    choose(tab, 1, "It was one line")
    tab.click("Correct it")
    expect tab.texts(css("article .badge")) == ["Upkeep", "1 point", "Done"]
    expect tab.is_visible("Taken by dee")
    expect balances(dee) == [120, -140, 20] and next_task(dee) == 4

    wait(2s)
    tab.click("Correct size Patch")
    expect tab.value("Why is it changing?") == ""
    choose(tab, 5, "It wasn't")
    tab.click("Correct it")
    expect balances(dee) == [240, 20, -260] and next_task(dee) == 3
    expect log_details(dee, 2)[3..] == [
      "It went from 5 to 1, so Upkeep was refunded 4 points. “It was one line”",
      "It went from 1 to 5, so Upkeep was charged 4 points more. “It wasn't”",
    ]

    dee.send(Server.turns.reopen(seen(dee, 2)))
    expect dee.send(Server.turns.hand_back(seen(dee, 2))) fails e and e.kind is :forbidden
  })
}
