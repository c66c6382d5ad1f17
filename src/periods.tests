// Each list has an amount for legal, service and upkeep, and a balance is in hundredths of a point.
// mix.tests reads back what each period then shows.
import tasks
import test_tabs { BrowserTab, css }
import server/scenarios { TestClient, becomes_true, kill, start, wait }
import ./activity
import ./board
import ./helpers {
  add_tasks, balances, card, closing, correct, invited, is_closed_by, lines_since, mark_log, seen,
  share_out, signed_in, take_120_turns, take_tasks, take_two_tasks, take_urgent_task,
}
import ./main { play }
import ./mix
import ./steering
import ./turns

with scenarios

test "the turns after a close go by what was carried" {
  set_time_limit(120s)
  play(() => {
    (dee, owner) = (invited("dee"), signed_in("owner"))
    take_120_turns(dee)
    expect balances(dee) == [18000, -9000, -9000]
    carries_all = each(false, true)
    owner.send(closing(owner, "Q1", [if carries_all { 18000 } else { 2000 }, 0, 0]))
    for _ in 0..80 { add_tasks(dee, [("Task", :legal, 5)]) }

    expected = if carries_all {
      List.filled(50, Kind.legal)
    } else {
      List.filled(6, Kind.legal) + [Kind.service, Kind.upkeep]
    }

    expect dee.send(Server.board.show()).rota.forecast(expected.size).map(it => it.kind) == expected
    expect take_tasks(dee, expected.size).map(it => card(dee, it).summary.details.kind) == expected
  })
}

test "a close is logged once, with what each kind carried and had written off" {
  play(() => {
    (dee, owner) = (invited("dee"), signed_in("owner"))
    take_two_tasks(dee)
    log = mark_log(dee)
    owner.send(closing(owner, "Q1", [100, 0, 0]))
    expect balances(dee) == [100, -71, -29]
    line = copy dee.send(Server.activity.latest(none)).lines[0]
    expect lines_since(log) == 1
    expect (line.actor, line.verb) == ("Product owner", "closed the period “Q1”")
    expect line.detail
      == "Legal was owed 3.9 points: 1 carried, and 2.9 written off. "
        + "Service was 2.8 points ahead: 0.71 carried, and 2.09 written off. "
        + "Upkeep was 1.1 points ahead: 0.29 carried, and 0.81 written off."

    owner.send(closing(owner, "Q2", [1, 0, 0]))
    expect balances(dee) == [1, 0, -1]
  })
}

test "a close's line in the log says so if a kind was on its share" {
  play(() => {
    (dee, owner) = (invited("dee"), signed_in("owner"))
    add_tasks(dee, [("Rates", :legal, 3), ("Search", :service, 2)])
    _ = take_tasks(dee, 2)
    owner.send(closing(owner, "Q1", [0, 0, 100]))
    expect dee.send(Server.activity.latest(none)).lines[0].detail
      == "Legal was 1.5 points ahead: 1 carried, and 0.5 written off. "
        + "Service was on its share: 0 carried, and 0 written off. "
        + "Upkeep was owed 1.5 points: 1 carried, and 0.5 written off."
    expect balances(dee) == [-100, 0, 100]
  })
}

// Sends a close of the open period, with none of the page's checks.
fn post_close(person: TestClient, name: Str, chosen: Str) -> Int {
  figures = person.post_call(Server.mix.report()).json_at("open")
  body = "\{\"seen\":{figures},\"name\":\"{name}\",\"chosen\":\{{chosen}}}"
  person.post("/_calls/periods/close", body).status()
}

test "a close is refused, and logs nothing, unless an owner gives a fit name and amounts" {
  play(() => {
    (dee, vic, owner) = (invited("dee"), invited("vic", :observer), signed_in("owner"))
    take_two_tasks(dee)
    log = mark_log(owner)
    for person in [dee, vic] { expect post_close(person, "Q1", `"legal":100`) == 403 }
    for name in ["", "  ", "é".repeat(61)] { expect post_close(owner, name, `"legal":100`) == 400 }
    for chosen in [`"legal":391`, `"legal":-100`, `"legal":0.5`, `"service":-1`, `"upkeep":1`] {
      expect post_close(owner, "Q1", chosen) == 400
    }

    expect lines_since(log) == 0 and owner.send(Server.mix.report()).open.period == 1
    expect post_close(owner, "é".repeat(60), `"legal":390`) == 200
    expect lines_since(log) == 1 and balances(owner) == [390, -280, -110]
  })
}

type Change = takes_more | takes_evenly | retakes_as_urgent | closes

test "a close is refused if any figure has changed, even though the balances haven't" {
  play(() => {
    (dee, owner) = (invited("dee"), signed_in("owner"))
    take_two_tasks(dee)
    stale = closing(owner, "Q1", [100, 0, 0])
    change = each(Change.all)
    match change {
      :takes_more => {
        add_tasks(dee, [("Rates", :legal, 3)])
        _ = take_tasks(dee, 1)
      }
      :takes_evenly => {
        add_tasks(dee, [
          ("A", :legal, 3), ("B", :service, 3), ("C", :service, 1), ("D", :upkeep, 3),
        ])
        _ = take_tasks(dee, 4)
      }
      :retakes_as_urgent => {
        dee.send(Server.turns.hand_back(seen(dee, 2)))
        owner.send(Server.steering.push_ahead(seen(owner, 2), "Now"))
        _ = take_tasks(dee, 1)
      }
      :closes => owner.send(closing(owner, "Spring", [390, 0, 0]))
    }

    (figures, log) = (owner.send(Server.mix.report()).open, mark_log(owner))
    expect (balances(owner) == [390, -280, -110]) == (change != :takes_more)
    expect owner.send(stale) fails e and e.code == "changed_elsewhere"
    expect owner.send(Server.mix.report()).open == figures and lines_since(log) == 0
  })
}

test "a close is refused if a task of any period has been corrected since its form showed" {
  play(() => {
    (dee, owner) = (invited("dee"), signed_in("owner"))
    take_two_tasks(dee)
    if each(false, true) { owner.send(closing(owner, "Q1", [0, 0, 0])) }
    stale = closing(owner, "Q2", [0, 0, 0])
    correct(owner, 1, 13)
    expect owner.send(stale) fails e and e.code == "changed_elsewhere"
    expect balances(dee) != [0, 0, 0]
  })
}

test "a close is accepted after changes that leave its figures as they were" {
  play(() => {
    (dee, owner) = (invited("dee"), signed_in("owner"))
    take_two_tasks(dee)
    call = closing(owner, "Q1", [100, 0, 0])
    dee.send(Server.turns.finish(seen(dee, 1)))
    add_tasks(dee, [("Rates", :legal, 3)])
    expect take_tasks(dee, 1) == [3]
    dee.send(Server.turns.hand_back(seen(dee, 3)))
    share_out(owner, 50, 25, 25)
    expect owner.send(call) succeeds
  })
}

test "two owners close an empty period together, and only one of them does" {
  play(() => {
    owners = [signed_in("owner"), invited("bea", :owner)]
    log = mark_log(owners[0])
    call = closing(owners[0], "Q1", [0, 0, 0])
    closed = simulate(only: [], () => tasks.map_index(2, i => is_closed_by(owners[i], call)))
    expect closed.sorted() == [false, true]
    expect owners[0].send(Server.mix.report()).open.period == 2 and lines_since(log) == 1
  })
}

test "a task that's taken as a period closes is charged once, to one period or the other" {
  play(() => {
    (dee, owner) = (invited("dee"), signed_in("owner"))
    take_two_tasks(dee)
    add_tasks(dee, [("Rates", :legal, 3)])
    call = closing(owner, "Q1", [100, 0, 0])
    done = simulate(only: [], () => tasks.map_index(2, i => {
      if i == 0 { is_closed_by(owner, call) } else { take_tasks(dee, 1) == [3] }
    }))

    expect done[1] and balances(dee) == (if done[0] { [-110, 49, 61] } else { [180, -160, -20] })
  })
}

// ## The form

const legal_field = "Points that Legal carries"

fn open_form(owner: TestClient) -> BrowserTab {
  tab = owner.open_tab("/mix")
  tab.click("Close the period")
  tab
}

// The form's balances, what would be carried, and what would be written off.
fn outcome(tab: BrowserTab) -> List<Text> {
  [2, 3, 4].map(column => tab.texts(css("dialog tbody tr > :nth-child({column})")).join(" "))
}

test "the form starts with all that's owed, and shows what a close will do" with test_tabs {
  play(() => {
    (dee, owner) = (invited("dee"), signed_in("owner"))
    take_two_tasks(dee)
    log = mark_log(owner)
    tab = open_form(owner)
    expect tab.count(css("dialog input")) == 2 and tab.value(legal_field) == "3.9"
    expect tab.texts(css("dialog thead th")) == ["Kind", "Balance", "Carried", "Written off"]
    expect outcome(tab) == ["+3.9 -2.8 -1.1", "+3.9 -2.8 -1.1", "0 0 0"]
    expect tab.is_visible("A close can't be undone.")

    tab.type("Its name", "Q1")
    tab.type(legal_field, "1")
    expect outcome(tab) == ["+3.9 -2.8 -1.1", "+1 -0.71 -0.29", "+2.9 -2.09 -0.81"]
    tab.click("Close this period")
    expect tab.is_visible("“Q1” is closed, and the next period has begun.")
    expect tab.is_visible("Legal is owed 1 point") and lines_since(log) == 1

    // Neither a close nor Cancel leaves anything in the form.
    for _ in 0..2 {
      wait(2s)
      tab.click("Close the period")
      expect tab.value("Its name") == "" and tab.value(legal_field) == "1"
      tab.type("Its name", "Q2")
      tab.type(legal_field, "0.01")
      expect outcome(tab) == ["+1 -0.71 -0.29", "+0.01 0 -0.01", "+0.99 -0.71 -0.28"]
      tab.click("Cancel")
    }

    tab.click("Log")
    expect tab.texts(css(".deed"))[0] == "Product owner closed the period “Q1”"
  })
}

test "the form asks about each kind that's owed, and only for a name if none is" with test_tabs {
  play(() => {
    owner = signed_in("owner")
    take_urgent_task(invited("dee"), owner)
    tab = open_form(owner)
    expect tab.is_visible("The team has taken 21 points in it, 21 of them urgent.")
    expect tab.count(css("dialog input")) == 3
    tab.type("Its name", "Q1")
    tab.type("Points that Service carries", "0")
    tab.click("Close this period")
    expect balances(owner) == [-630, 0, 630]

    owner.send(closing(owner, "Q2", [0, 0, 0]))
    tab.reload()
    tab.click("Close the period")
    expect tab.count(css("dialog input")) == 1
    tab.type("Its name", "Q3")
    tab.click("Close this period")
    expect owner.send(Server.periods.list()).map(it => it.name) == ["Q3", "Q2", "Q1"]
  })
}

test "only an owner is offered a close" with test_tabs {
  play(() => {
    tab = invited("dee", each(:developer, :observer)).open_tab("/mix")
    expect tab.is_visible("All time") and not tab.is_visible("Close the period")
  })
}

test "the form says what's wrong with a name or an amount" with test_tabs {
  play(() => {
    owner = signed_in("owner")
    take_two_tasks(invited("dee"))
    log = mark_log(owner)
    tab = open_form(owner)
    for name in [" ", "n".repeat(61)] {
      tab.type("Its name", name)
      tab.click("Close this period")
      expect tab.is_visible("Enter a name of up to 60 characters.")
    }

    tab.type("Its name", "n".repeat(60))
    for amount in ["3.91", "-1", "0.005", "", "all", "1e30", "1,000"] {
      wait(2s)
      tab.type(legal_field, amount)
      expect outcome(tab) == ["+3.9 -2.8 -1.1", "? ? ?", "? ? ?"]
      tab.click("Close this period")
      expect tab.texts(css(".field-error")) == ["Enter from 0 to 3.9, to a hundredth of a point."]
    }

    expect lines_since(log) == 0
    wait(2s)
    tab.type(legal_field, "3.9")
    tab.click("Close this period")
    expect lines_since(log) == 1 and balances(owner) == [390, -280, -110]
  })
}

test "an amount may have a decimal point or a decimal comma" with test_tabs {
  play(() => {
    owner = signed_in("owner")
    take_two_tasks(owner)
    tab = open_form(owner)
    tab.type(legal_field, each("1,95", "1.95"))
    expect outcome(tab)[1] == "+1.95 -1.4 -0.55"
  })
}

test "a close is refused once if the figures change, and the form keeps what was typed"
    with test_tabs {
  play(() => {
    (dee, owner) = (invited("dee"), signed_in("owner"))
    take_two_tasks(dee)
    tab = open_form(owner)
    tab.type("Its name", "Q1")
    tab.type(legal_field, "1")
    add_tasks(dee, [("Rates", :legal, 3)])

    // The change comes while the close is on its way, or before the press.
    if each(true, false) {
      tab.set_network(:late_request(2s))
      tab.click("Close this period")
      expect take_tasks(dee, 1) == [3]
      expect becomes_true(10s, () => tab.has_text(css("dialog"), "The figures have changed"))
      tab.set_network(:ok)
    } else {
      expect take_tasks(dee, 1) == [3]
      wait(each(0s, 15s))
      tab.click("Close this period")
    }

    wait(5s)
    expect owner.send(Server.periods.list()).is_empty() and tab.count(css(".form-error")) == 1
    expect outcome(tab) == ["+1.8 -1.6 -0.2", "+1 -0.88 -0.12", "+0.8 -0.72 -0.08"]
    expect tab.value("Its name") == "Q1" and tab.value(legal_field) == "1"

    dee.send(Server.turns.finish(seen(dee, 3)))
    add_tasks(dee, [("Letters", :service, 1)])
    wait(15s)
    tab.click("Close this period")
    expect balances(owner) == [100, -88, -12]
  })
}

test "an amount that wasn't typed follows its balance, and one that was waits for it"
    with test_tabs {
  play(() => {
    (dee, owner) = (invited("dee"), signed_in("owner"))
    take_urgent_task(dee, owner)
    tab = open_form(owner)
    (service, upkeep) = ("Points that Service carries", "Points that Upkeep carries")
    tab.type(service, "8")
    dee.send(Server.turns.hand_back(seen(dee, 1)))
    expect becomes_true(15s, () => outcome(tab) == List.filled(3, "0 0 0"))
    expect take_tasks(dee, 2) == [1, 2]
    expect becomes_true(15s, () => outcome(tab) == ["-13.8 +6.6 +7.2", "? ? ?", "? ? ?"])
    expect tab.value(service) == "8" and tab.value(upkeep) == "7.2"
  })
}

test "a form that's open when another owner closes the period doesn't close the next"
    with test_tabs {
  play(() => {
    (owner, bea) = (signed_in("owner"), invited("bea", :owner))
    tab = open_form(owner)
    tab.type("Its name", "Q1")
    bea.send(closing(bea, "Spring", [0, 0, 0]))
    wait(each(0s, 15s))
    tab.click("Close this period")
    wait(5s)
    expect tab.has_text(css("dialog"), "A period has been closed since you opened this form")
    expect tab.value("Its name") == "Q1"
    expect owner.send(Server.periods.list()).map(it => it.name) == ["Spring"]
  })
}

test "one press closes one period, whatever the network does" with test_tabs {
  play(() => {
    owner = signed_in("owner")
    tab = open_form(owner)
    tab.type("Its name", "Q1")
    tab.set_network(each(:ok, :lost_request(1), :lost_reply(1), :repeat(5s)))
    tab.double_click("Close this period")
    wait(45s)
    expect owner.send(Server.periods.list()).size == 1 and tab.count(css("dialog")) == 0
  })
}
