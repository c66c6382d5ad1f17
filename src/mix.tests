// These read each chart back, and compare it with answers that were worked out by hand.
import calls { Edit }
import test_tabs { BrowserTab, css, open_tab }
import server/scenarios { TestClient, kill, move_clock, start, wait }
import ../share/ledger { Shares }
import ../share/work { Details, Points }
import ./backlog
import ./helpers {
  add_five_tasks, add_tasks, card, chart_lines, closing, column, invited, seen, share_out,
  signed_in, take_120_turns, take_tasks, take_two_tasks, take_urgent_task,
}
import ./main { play }
import ./state { Event }
import ./steering
import ./turns

with scenarios

test "a new board's mix is empty, and owes nothing" with test_tabs {
  play(() => {
    tab = invited("vic", :observer).open_tab("/mix")
    expect tab.is_visible("Every kind is on its share")
    expect tab.is_visible("The team has taken 0 points of work in it so far.")
    expect tab.texts(css(".owed-row .amount")) == List.filled(3, "On its share")
    expect tab.is_visible("Nothing has been taken in the last 12 weeks.")
    expect not tab.is_visible("Change shares")
  })
}

test "the accounts count what's been taken, each under the shares of its day" with test_tabs {
  play(() => {
    (ann, owner) = (invited("ann"), signed_in("owner"))
    add_five_tasks(ann)
    expect take_tasks(ann, 1) == [4]
    ann.send(Server.turns.finish(seen(ann, 4)))
    share_out(owner, 20, 20, 60)
    for number in [3, 2] {
      owner.send(Server.steering.push_ahead(seen(owner, number), "Now"))
    }

    expect take_tasks(ann, 1) == [3]

    // That's 8 service points at 30/40/30, and 5 urgent legal points at 20/20/60.
    tab = ann.open_tab("/mix")
    expect tab.is_visible("Upkeep is owed 5.4 points")
    expect tab.is_visible("The team has taken 13 points of work in it so far.")
    expect tab.texts(css(".mix-bar [role=img]"))
      == ["20%", "20%", "60%", "26%", "32%", "42%", "38%", "62%"]
    expect tab.texts(css("tbody :is(th, td)")) == [
      "Legal", "20%", "0", "3.4", "5", "5", "0", "1.6 points ahead",
      "Service", "20%", "0", "4.2", "8", "0", "0", "3.8 points ahead",
      "Upkeep", "60%", "0", "5.4", "0", "0", "0", "Owed 5.4 points",
    ]
    expect tab.texts(css(".owed-row.ahead span"))
      == ["Legal", "1.6 points ahead", "Service", "3.8 points ahead"]
    for (kind, width) in [("legal", 29), ("service", 70), ("upkeep", 100)] {
      expect tab.attribute(css(".owed-row.{kind} .bar"), "style") == "width: {width}%;"
    }
  })
}

test "the history has each turn in its order and its week, but none that was handed back"
    with test_tabs {
  play(() => {
    ann = invited("ann")
    add_five_tasks(ann)
    expect take_tasks(ann, 1) == [4]
    wait(158h)  // It's now 23:00 on Sunday, March 7.
    expect take_tasks(ann, 1) == [1]
    wait(2h)
    ann.send(Server.turns.finish(seen(ann, 4)))  // It stays in the week in which it was taken.
    expect take_tasks(ann, 2) == [3, 2]
    ann.send(Server.turns.hand_back(seen(ann, 2)))

    tab = ann.open_tab("/mix")
    expect tab.texts(css(".lines span")) == ["Owed 5", "On share", "5 ahead", "3 turns ago", "Now"]
    expect tab.attribute(css(".lines svg"), "viewBox") == "0 -500 300 1000"
    expect Kind.all.map(kind => tab.attribute(css("polyline.{kind.name}"), "points") else "") == [
      "0,0 100,-240 200,-300 300,50",
      "0,0 100,480 200,400 300,200",
      "0,0 100,-240 200,-100 300,-250",
    ]

    (last_week, this_week) = (".weeks li:nth-child(11)", ".weeks li:nth-child(12)")
    expect tab.texts(css(".weeks .total")) == ["10", "5"]
    expect tab.name_of(css("{last_week} .column")) == "Week of Mar 1: Legal 0, Service 8, Upkeep 2"
    expect tab.name_of(css("{this_week} .column")) == "Week of Mar 8: Legal 5, Service 0, Upkeep 0"
    expect tab.attribute(css("{last_week} .upkeep"), "style") == "height: 20%;"
    expect tab.attribute(css("{this_week} .legal"), "style") == "height: 50%;"
  })
}

test "turns that are too old to chart still count in the balances" {
  play(() => {
    ann = invited("ann")
    for _ in 0..42 { add_tasks(ann, [("Patch", :upkeep, 1)]) }
    _ = take_tasks(ann, 42)
    shown = ann.send(Server.mix.report())
    expect shown.balances.size == 41 and shown.balances[0].owed(:service) == 80
    expect shown.balances[40] == shown.rota.ledger
  })
}

test "the scales stretch to fit a kind that's far ahead" with test_tabs {
  play(() => {
    ann = invited("ann")
    add_tasks(ann, [("Rates", :legal, 21)])
    _ = take_tasks(ann, 1)

    // Legal is 14.7 points ahead, and service is owed 8.4.
    tab = ann.open_tab("/mix")
    expect tab.texts(css(".scale span")) == ["Owed 15", "On share", "15 ahead"]
    expect tab.attribute(css(".owed-row.legal .bar"), "style") == "width: 100%;"
    expect tab.attribute(css(".owed-row.service .bar"), "style") == "width: 57%;"
  })
}

test "a small debt looks small" with test_tabs {
  play(() => {
    ann = invited("ann")
    add_tasks(ann, [("Rates", :legal, 1)])
    _ = take_tasks(ann, 1)

    // Service is owed 0.4 points, on a scale of 5.
    expect ann.open_tab("/mix").attribute(css(".owed-row.service .bar"), "style") == "width: 8%;"
  })
}

test "turns are charted in the order that they were taken, even if the clock is set back" {
  play(() => {
    ann = invited("ann")
    add_five_tasks(ann)
    wait(2h)
    expect take_tasks(ann, 1) == [4]
    move_clock(-1h)
    expect take_tasks(ann, 1) == [1]
    expect ann.send(Server.mix.report()).balances.map(it => it.total_points()) == [0, 8, 10]
  })
}

test "the keyboard can find out each kind's points in a week" with test_tabs {
  play(() => {
    ann = invited("ann")
    add_five_tasks(ann)
    expect take_tasks(ann, 2) == [4, 1]
    (tab, this_week) = (ann.open_tab("/mix"), css(".weeks li:last-child .column"))
    for _ in 0..50 {
      if not tab.is_focused(this_week) { tab.press("tab") }
    }

    wait(1s)
    expect tab.is_visible("Mar 1: Legal 0, Service 8, Upkeep 2")
  })
}

test "whatever has a tooltip can take the keyboard's focus, on every screen" with test_tabs {
  play(() => {
    owner = signed_in("owner")
    add_five_tasks(owner)
    _ = take_tasks(owner, 3)
    owner.send(closing(owner, "Q1", [0, 0, 100]))
    _ = take_tasks(owner, 1)
    tab = owner.open_tab(
      each(
        "/",
        "/mix",
        "/mix/all",
        "/mix/periods/1",
        "/tasks",
        "/tasks/1",
        "/log",
        "/people",
        "/account",
      )
    )
    expect tab.count(css(`[data-tip]:not(button, a[href], [tabindex="0"])`)) == 0
  })
}

// ## Bars and lines

fn take_all(owner: TestClient, tasks: [(Kind, Points)]) {
  for (kind, points) in tasks { add_tasks(owner, [("Task", kind, points)]) }
  _ = take_tasks(owner, tasks.size)
}

test "the actual bar adds up to 100%, wherever it's shown" with test_tabs {
  cases: List<(List<(Kind, Points)>, List<Text>)> = [
    (
      [(:legal, 13), (:legal, 5), (:service, 8), (:service, 3), (:upkeep, 8)],
      ["49%", "30%", "21%"],
    ),
    (
      [(:legal, 5), (:service, 13), (:service, 5), (:upkeep, 13), (:upkeep, 1)],
      ["13%", "49%", "38%"],
    ),
    ([(:legal, 1), (:service, 1), (:upkeep, 1)], ["34%", "33%", "33%"]),
    ([(:service, 3), (:upkeep, 21)], ["13%", "87%"]),
  ]

  (tasks, percents) = each(cases)
  play(() => {
    owner = signed_in("owner")
    take_all(owner, tasks)
    for address in ["/", "/mix", "/mix/all", "/mix/periods/1"] {
      if address == "/mix/periods/1" { owner.send(closing(owner, "Q1", [0, 0, 0])) }
      tab = owner.open_tab(address)
      expect tab.texts(css(".solid span")) == percents
      for at, kind in Kind.all[3 - percents.size..] {
        part = css(".solid .{kind.name}")
        expect tab.attribute(part, "data-tip") == "{kind.label}, {percents[at]}"
        expect tab.name_of(part) == "{kind.label}, {percents[at]}"
      }
    }
  })
}

test "the actual bar has a part for a kind that rounds to 0%, but none for one with nothing"
    with test_tabs {
  play(() => {
    dee = invited("dee")
    take_all(dee, [(:legal, 1)])
    for _ in 0..10 { take_all(dee, [(:service, 21)]) }
    tab = dee.open_tab(each("/", "/mix"))
    expect tab.count(css(".solid span")) == 2
    expect tab.attribute(css(".solid .legal"), "data-tip") == "Legal changes, 0%"
    expect tab.attribute(css(".solid .service"), "data-tip") == "Service improvements, 100%"
  })
}

test "the agreed average adds up to 100%" with test_tabs {
  play(() => {
    owner = signed_in("owner")
    take_all(owner, [(:legal, 1)])
    share_out(owner, 35, 35, 30)
    take_all(owner, [(:legal, 1)])
    expect owner.open_tab(each("/", "/mix", "/mix/all")).texts(css(".mix-bar span")) == [
      "Agreed now", "35%", "35%", "30%",
      "Agreed, on average", "33%", "37%", "30%",
      "Actual", "100%",
    ]
  })
}

test "each line of Turn by turn shows on both sides of any that's drawn over it" with test_tabs {
  play(() => {
    owner = signed_in("owner")
    take_all(owner, [(:service, 3), (:service, 5), (:service, 8)])
    tab = owner.open_tab("/mix")
    same: Text = "0,0 100,-90 200,-240 300,-480"
    expect chart_lines(tab) == [copy same, "0,0 100,180 200,480 300,960", same]

    // Any two may coincide, and a later one is drawn on top.
    widths = [1, 2, 3].map(place => {
      tab.attribute(css("polyline:nth-of-type({place})"), "stroke-width")?.to_float() else 0.0
    })

    expect widths[0] >= widths[1] + 2.5 and widths[1] >= widths[2] + 2.5 and widths[2] >= 2.0
  })
}

// ## Periods

test "the board and Mix say when the open period began, and count only its tasks" with test_tabs {
  play(() => {
    owner = signed_in("owner")
    tab = owner.open_tab(each("/", "/mix"))
    expect tab.is_visible("The first period is open, and nothing has happened in it yet.")
    wait(10m)
    dee = invited("dee")
    wait(10m)
    take_two_tasks(dee)
    tab.reload()
    expect tab.has_text(css("main"), "The open period began on Mar 1, 2027, 9:10")

    owner.send(closing(owner, "Q1", [100, 0, 0]))
    wait(10m)
    tab.reload()
    expect tab.has_text(css("main"), "The open period began on Mar 1, 2027, 9:20")
    expect tab.is_visible("Legal is owed 1 point")
    expect tab.texts(css(".mix-bar span"))
      == ["Agreed", "30%", "40%", "30%", "Actual", "Nothing has been taken yet"]
  })
}

test "the open period's table keeps a refund apart from its own tasks" with test_tabs {
  play(() => {
    (dee, owner) = (invited("dee"), signed_in("owner"))
    take_urgent_task(dee, owner)
    owner.send(closing(owner, "Q1", [0, 0, 630]))
    share_out(owner, 50, 25, 25)
    tab = dee.open_tab("/mix")
    expect column(tab, "Of that, urgent") == ["0", "0", "0"]

    owner.send(Server.turns.hand_back(seen(owner, 1), was_warned: true))
    tab.reload()
    expect tab.texts(css("tbody :is(th, td)")) == [
      "Legal", "50%", "-6.3", "0", "0", "0", "+14.7", "Owed 8.4 points",
      "Service", "25%", "0", "0", "0", "0", "-8.4", "8.4 points ahead",
      "Upkeep", "25%", "+6.3", "0", "0", "0", "-6.3", "On its share",
    ]

    expect take_tasks(dee, 1) == [1]
    tab.reload()
    expect tab.texts(css("tbody :is(th, td)")) == [
      "Legal", "50%", "-6.3", "10.5", "21", "21", "+14.7", "2.1 points ahead",
      "Service", "25%", "0", "5.25", "0", "0", "-8.4", "3.15 points ahead",
      "Upkeep", "25%", "+6.3", "5.25", "0", "0", "-6.3", "Owed 5.25 points",
    ]
    expect tab.texts(css(".mix-bar [role=img]")) == ["50%", "25%", "25%", "100%"]
  })
}

test "a closed period shows its mix, and what was written off and carried" with test_tabs {
  play(() => {
    (dee, owner) = (invited("dee"), signed_in("owner"))
    take_120_turns(dee)
    wait(48h)
    owner.send(closing(owner, "Q1", [2000, 0, 0]))
    tab = dee.open_tab("/")
    expect tab.is_visible("Legal is owed 20 points")
      and tab.is_visible("Nothing has been taken yet")

    tab.click("Mix")
    tab.click("Closed periods")
    tab.click(css("[role=menuitem]"))
    expect tab.address() == "/mix/periods/1" and tab.texts(css("h1")) == ["Q1"]
    expect tab.has_text(css("main"), "It began on Mar 1, 2027")
    expect tab.has_text(css("main"), "and Product owner closed it on Mar 3, 2027")
    expect tab.is_visible("The team took 600 points of work in it.")
    expect tab.texts(css(".mix-bar span"))
      == ["Agreed", "30%", "40%", "30%", "Actual", "55%", "45%"]
    expect tab.texts(css("thead th")) == [
      "Kind", "Share at close", "Brought forward", "Due", "Taken", "Of that, urgent", "Adjustments",
      "Balance", "Written off", "Carried",
    ]
    expect tab.texts(css("tbody :is(th, td)")) == [
      "Legal", "30%", "0", "180", "0", "0", "0", "Owed 180 points", "+160", "+20",
      "Service", "40%", "0", "240", "330", "0", "0", "90 points ahead", "-80", "-10",
      "Upkeep", "30%", "0", "180", "270", "0", "0", "90 points ahead", "-80", "-10",
    ]
  })
}

test "Mix lists the closed periods newest first, and an empty one still carries" with test_tabs {
  play(() => {
    (dee, owner) = (invited("dee"), signed_in("owner"))
    take_two_tasks(dee)
    wait(24h)
    owner.send(closing(owner, "Q1", [100, 0, 0]))
    wait(24h)
    owner.send(closing(owner, "Q2", [1, 0, 0]))
    tab = dee.open_tab("/mix")
    tab.click("Closed periods")
    expect tab.texts(css(".period > *"))
      == ["Q2", "Mar 2, 2027 to Mar 3, 2027", "Q1", "Mar 1, 2027 to Mar 2, 2027"]

    tab.click(css("[role=menuitem]:first-of-type"))
    expect tab.address() == "/mix/periods/2" and tab.is_visible("Nothing was taken")
    expect column(tab, "Brought forward") == ["+1", "-0.71", "-0.29"]
    expect column(tab, "Taken") == ["0", "0", "0"]
    expect column(tab, "Carried") == ["+0.01", "0", "-0.01"]

    tab.click("All time")
    expect tab.address() == "/mix/all"
    expect column(tab, "Written off") == ["+3.89", "-2.8", "-1.09"]
    tab.click("Open period")
    expect column(tab, "Brought forward") == ["+0.01", "0", "-0.01"]
  })
}

test "a closed period stays as it was, while all time follows its task" with test_tabs {
  play(() => {
    (dee, owner) = (invited("dee"), signed_in("owner"))
    take_urgent_task(dee, owner)
    owner.send(closing(owner, "Q1", [0, 0, 630]))
    tab = invited("vic", :observer).open_tab("/mix/periods/1")
    expect tab.texts(css("tbody :is(th, td)")) == [
      "Legal", "30%", "0", "6.3", "21", "21", "0", "14.7 points ahead", "-8.4", "-6.3",
      "Service", "40%", "0", "8.4", "0", "0", "0", "Owed 8.4 points", "+8.4", "0",
      "Upkeep", "30%", "0", "6.3", "0", "0", "0", "Owed 6.3 points", "0", "+6.3",
    ]

    as_closed = tab.texts(css("main"))
    share_out(owner, 50, 25, 25)
    for _ in 0..2 {
      owner.send(Server.turns.hand_back(seen(owner, 1), was_warned: true))
      tab.reload()
      expect tab.texts(css("main")) == as_closed
      expect take_tasks(dee, 1) == [1]
    }

    tab.reload()
    expect tab.texts(css("main")) == as_closed
    tab.click("All time")
    expect tab.is_visible("The team has taken 21 points of work so far.")
    expect tab.texts(css("thead th"))
      == ["Kind", "Share now", "Due", "Taken", "Of that, urgent", "Written off", "Balance"]
    expect tab.texts(css("tbody :is(th, td)")) == [
      "Legal", "50%", "10.5", "21", "21", "-8.4", "2.1 points ahead",
      "Service", "25%", "5.25", "0", "0", "+8.4", "3.15 points ahead",
      "Upkeep", "25%", "5.25", "0", "0", "0", "Owed 5.25 points",
    ]
  })
}

test "a closed period keeps a task's old kind and size, across a restart" with test_tabs {
  play(() => {
    (dee, owner) = (invited("dee"), signed_in("owner"))
    take_two_tasks(dee)
    for name in ["Q1", "Q2"] { owner.send(closing(owner, name, [0, 0, 0])) }
    owner.send(Server.turns.hand_back(seen(owner, 2), was_warned: true))
    was = card(owner, 2).summary.details
    _ = owner.send(Server.backlog.revise(2, Edit.of(was, Details {
      ..was,
      kind: :legal,
      points: 13,
    })))

    expect take_tasks(dee, 1) == [2]
    if each(false, true) {
      kill()
      start([])
    }

    tab = dee.open_tab("/mix")
    standings: List<Text> = ["10.6 points ahead", "Owed 3.2 points", "Owed 7.4 points"]
    expect column(tab, "Balance") == standings
    tab.visit("/mix/periods/1")
    expect column(tab, "Taken") == ["0", "8", "5"]
    tab.visit("/mix/periods/2")
    expect tab.texts(css("tbody tr > :nth-child(n + 3)")).all(it => it is "0" | "On its share")
    tab.visit("/mix/all")
    expect column(tab, "Taken") == ["13", "8", "0"] and column(tab, "Balance") == standings
    expect tab.texts(css(".mix-bar .solid span")) == ["62%", "38%"]
  })
}

test "a closed period's agreed mix goes by its own tasks, if the shares changed" with test_tabs {
  play(() => {
    (dee, owner) = (invited("dee"), signed_in("owner"))
    take_two_tasks(dee)
    share_out(owner, 50, 25, 25)
    owner.send(closing(owner, "Q1", [0, 0, 0]))
    share_out(owner, 0, 0, 100)
    expect dee.open_tab("/mix/periods/1").texts(css(".mix-bar span")) == [
      "Agreed at its close", "50%", "25%", "25%",
      "Agreed, on average", "30%", "40%", "30%",
      "Actual", "62%", "38%",
    ]
  })
}

test "a period's address shows nothing to a visitor, and explains a wrong number" with test_tabs {
  play(() => {
    owner = signed_in("owner")
    owner.send(closing(owner, "Spring", [0, 0, 0]))
    visitor = open_tab(each("/mix/periods/1", "/mix/all"))
    expect visitor.is_visible("Sign in") and not visitor.received_text().contains("Spring")
    expect owner.open_tab("/mix/periods/2").is_visible("There's no closed period 2.")
  })
}

test "turn by turn marks each close, keeps a closed period's turn, and ends at the balances"
    with test_tabs {
  play(() => {
    (dee, owner) = (invited("dee"), signed_in("owner"))
    take_urgent_task(dee, owner)
    owner.send(closing(owner, "Q1", [0, 0, 630]))
    tab = dee.open_tab(each("/mix", "/mix/all"))
    expect chart_lines(tab)
      == ["0,0 100,1470 200,630", "0,0 100,-840 200,0", "0,0 100,-630 200,-630"]
    expect tab.name_of(css(".close span")) == "“Q1” closed"
    expect tab.is_visible("1 turn ago") and tab.texts(css(".weeks .total")) == ["21"]

    // The first hand-back is a refund, and the second removes the turn before it.
    owner.send(Server.turns.hand_back(seen(owner, 1), was_warned: true))
    expect take_tasks(dee, 1) == [1]
    dee.send(Server.turns.hand_back(seen(dee, 1)))
    owner.send(closing(owner, "Q2", [100, 0, 0]))
    tab.reload()
    expect chart_lines(tab) == [
      "0,0 100,1470 200,630 300,-840 400,-100",
      "0,0 100,-840 200,0 300,840 400,100",
      "0,0 100,-630 200,-630 300,0 400,0",
    ]
    expect tab.attribute(css(".lines svg"), "viewBox") == "0 -1500 400 3000"
    expect tab.texts(css(".close")) == ["Q1", "Q2"]
    expect tab.attribute(css(".close:last-child"), "style") == "width: 50%;"
    expect tab.is_visible("Nothing has been taken in the last 12 weeks.")
  })
}

test "closes don't count towards the 40 turns, and one that's too old isn't marked" {
  play(() => {
    owner = signed_in("owner")
    for _ in 0..42 { add_tasks(owner, [("Patch", :upkeep, 1)]) }
    for (name, turns) in [("Q1", 1), ("Q2", 1), ("Q3", 40)] {
      _ = take_tasks(owner, turns)
      owner.send(closing(owner, name, [30, 0, 0]))
    }

    shown = owner.send(Server.mix.report())
    expect shown.steps.size == 42 and shown.steps.count(step => step is :turn(_)) == 40
    expect shown.steps[0] is :close("Q2", _) and shown.steps[41] is :close("Q3", _)
    expect shown.balances[0].owed(:legal) == 60 and shown.balances.last() == shown.rota.ledger
  })
}

test "a correction redraws its turn, unless that's in a closed period" {
  shares = Shares { legal: 30, service: 40, upkeep: 30 }
  [small, medium, large] =
    [3, 8, 13].map(points => Charge { kind: :service, points, shares }) else never
  events: List<Event> = [
    :taken(small, 0, false),
    :corrected(small, 13, "More to do"),
    :period_closed("Q1", Amounts {}, Amounts { legal: 390, service: -780, upkeep: 390 }),
    :corrected(large, 8, "Less to do"),
    :handed_back(medium),
    :taken(medium, 780, false),
    :corrected(medium, 3, "Less again"),
  ]

  steps = steps_in(events.map(event => Entry {
    at: Moment.epoch(),
    actor_id: "pat",
    task_number: 1,
    event,
  }))

  expect steps == [
    :turn(large),
    :close("Q1", Amounts {}),
    :correction(large, 8),
    :refund(medium),
    :turn(small),
  ]
  expect balances_through(steps).map(it => it.owed(:service)) == [0, -780, 0, 300, 780, 600]
}
