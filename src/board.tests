// These read the board back, and compare it with answers that were worked out by hand.
import test_tabs { css, open_tab }
import server/scenarios { TestClient, becomes_true, wait }
import ./helpers {
  add_five_tasks, add_tasks, fill_in_new_task, invited, sign_in_by_form, take_tasks,
}
import ./main { play }

with scenarios

test "the example in README.md runs as shown" with test_tabs {
  play(() => {
    tab = open_tab("/")
    sign_in_by_form(tab, "owner", "a-password")
    for (title, kind, points) in [
      ("Patch the servers", "Upkeep", 2), ("Apply the new rates", "Legal", 5),
      ("Speed up search", "Service", 8), ("Shorten the letters", "Service", 1),
    ] {
      fill_in_new_task(tab, title, kind, points)
      tab.click("Add task")
    }

    for (title, reason, standings) in [
      ("Speed up search", "It's a tie", "Owed 2.4 points, 4.8 points ahead, Owed 2.4 points"),
      ("Patch the servers", "It's a tie", "Owed 3 points, 4 points ahead, Owed 1 point"),
      (
        "Apply the new rates",
        "Legal is 3 points short",
        "0.5 points ahead, 2 points ahead, Owed 2.5 points",
      ),
      (
        "Shorten the letters",
        "Upkeep is owed more, but has nothing waiting.",
        "0.2 points ahead, 2.6 points ahead, Owed 2.8 points",
      ),
    ] {
      expect tab.texts(css(".next-title")) == [title] and tab.has_text(css(".why"), reason)
      wait(2s)
      tab.click("Take the next task")
      expect tab.texts(css(".queue .standing")).join(", ") == standings
    }

    expect tab.count(css(".in-progress .task")) == 4
  })
}

test "an empty board says so, and has nothing to take" with test_tabs {
  play(() => {
    tab = invited("ann").open_tab("/")
    expect tab.is_visible("Nothing is waiting") and tab.is_disabled("Take the next task")
    expect tab.texts(css(".queue .standing")) == List.filled(3, "On its share")
    expect tab.count(css(".standing.owed")) == 0
    expect tab.is_visible("Nobody has a task in hand.")
  })
}

test "taking a task moves it, and updates each kind's standing and the order" with test_tabs {
  play(() => {
    ann = invited("ann")
    add_five_tasks(ann)
    tab = ann.open_tab("/")
    tab.click("Take the next task")
    expect tab.is_visible("#4 is yours: Search")
    expect tab.texts(css(".in-progress :is(.task-title, .badge)"))
      == ["Search", "Service", "8 points"]
    expect tab.texts(css(".queue .standing"))
      == ["Owed 2.4 points", "4.8 points ahead", "Owed 2.4 points"]
    expect tab.texts(css(".queue header small")) == [
      "30% share · 1 task · 5 points",
      "40% share · 1 task · 1 point",
      "30% share · 2 tasks · 3 points",
    ]
    expect tab.texts(css(".queue :is(.task-title, .turn)"))
      == ["Rates", "Turn 2", "Letters", "Turn 4", "Patch", "Next", "Backups", "Turn 3"]

    wait(2s)
    tab.click("Take the next task")
    expect tab.texts(css(".up-next :is(.next-title, .badge, .why)")) == [
      "Rates",
      "Legal",
      "5 points",
      "Legal is 3 points short of its share, and this is its oldest task.",
    ]
    expect tab.is_visible("#3 · added by ann")
    expect tab.attribute(css(".next-title"), "href") == "/tasks/3"
  })
}

test "two developers who see the same next task get different ones, and are told" with test_tabs {
  play(() => {
    ann = invited("ann")
    add_five_tasks(ann)
    (fast, slow) = (ann.open_tab("/"), invited("bo").open_tab("/"))
    slow.set_network(:late_request(2s))
    slow.click("Take the next task")
    fast.click("Take the next task")
    expect fast.is_visible("#4 is yours: Search")
    expect becomes_true(
      5s,
      () => slow.is_visible("The board had just moved on, so #1 is yours: Patch"),
    )

    // Each sees their own task first.
    wait(10s)
    in_hand = css(".in-progress :is(.task-title, .developer)")
    expect slow.texts(in_hand) == ["Patch", "You", "Search", "ann"]
    expect fast.texts(in_hand) == ["Search", "You", "Patch", "bo"]
    expect fast.texts(css(".mine .task-title")) == ["Search"]
  })
}

test "one press takes one task, whatever the network does" with test_tabs {
  play(() => {
    ann = invited("ann")
    add_five_tasks(ann)
    tab = ann.open_tab("/")
    tab.set_network(each(:ok, :lost_request(1), :lost_reply(1), :repeat(5s)))
    tab.double_click("Take the next task")
    wait(45s)
    expect tab.texts(css(".in-progress .task-title")) == ["Search"]
  })
}

test "an observer's board follows the team, and has no buttons" with test_tabs {
  play(() => {
    (ann, tab) = (invited("ann"), invited("vic", :observer).open_tab("/"))
    add_five_tasks(ann)
    _ = take_tasks(ann, 1)
    expect becomes_true(
      15s,
      () => tab.texts(css(".next-title")) == ["Patch"] and tab.is_visible("ann"),
    )
    expect tab.count(css("main button")) == 0
  })
}

test "the chart compares points taken with the shares, and names who is owed" with test_tabs {
  play(() => {
    ann = invited("ann")
    add_five_tasks(ann)
    tab = ann.open_tab("/")
    expect tab.is_visible("Every kind is on its share")
    expect tab.texts(css(".mix-bar span"))
      == ["Agreed", "30%", "40%", "30%", "Actual", "Nothing has been taken yet"]

    // Of 15 points, legal has had 5, service 8 and upkeep 2. Upkeep's share of them is 4.5.
    _ = take_tasks(ann, 3)
    tab.reload()
    expect tab.is_visible("Upkeep is owed 2.5 points")
    expect tab.texts(css(".mix-bar .solid span")) == ["34%", "53%", "13%"]
    expect tab.name_of(css(".solid .service")) == "Service improvements, 53%"
    expect tab.texts(css(".legend .upkeep")) == ["Upkeep"]
    for (kind, points) in [("legal", 5), ("service", 8), ("upkeep", 2)] {
      expect tab.attribute(css(".solid .{kind}"), "style") == "flex-grow: {points};"
    }
  })
}

test "a card says when it was added and taken, and the queues that are owed stand out"
    with test_tabs {
  play(() => {
    ann = invited("ann")
    add_five_tasks(ann)
    wait(72h)
    _ = take_tasks(ann, 1)
    wait(49h)
    tab = ann.open_tab("/")
    expect tab.texts(css(".in-progress small")) == ["#4 · added 5 days ago", "Taken 2 days ago"]
    expect tab.texts(css(".standing.owed")) == List.filled(2, "Owed 2.4 points")
  })
}

test "the board numbers 20 turns, and lists work in hand as it was taken" with test_tabs {
  play(() => {
    ann = invited("ann")
    for _ in 0..22 { add_tasks(ann, [("Patch", :upkeep, 1)]) }
    add_tasks(ann, [("Search", :service, 1)])
    expect take_tasks(ann, 2) == [23, 1]
    tab = ann.open_tab("/")
    expect tab.texts(css(".in-progress .task-title")) == ["Search", "Patch"]
    turns = tab.texts(css(".queue .turn"))
    expect turns.size == 20 and turns[0] == "Next" and turns[19] == "Turn 20"
  })
}
