import test_tabs { css, open_tab, role }
import server/scenarios
import ./account { signed_in }
import ./board { add_five_tasks, seen }
import ./main { play }
import ./people { invited }
import ./turns { take_tasks }
import ./steering

with scenarios

test "a task's screen tells its whole story, and no other's" with test_tabs {
  play(() => {
    (ann, bo, owner) = (invited("ann"), invited("bo"), signed_in("owner"))
    add_five_tasks(ann)
    expect take_tasks(ann, 2) == [4, 1]
    ann.send(Server.turns.hand_back(seen(ann, 1)))
    owner.send(Server.steering.push_ahead(seen(owner, 1), "A known hole"))
    expect take_tasks(bo, 1) == [1]

    tab = bo.open_tab("/")
    tab.click(role(:link, "Patch"))
    tab.click("Finish Patch")
    expect tab.texts(css("article .badge")) == ["Upkeep", "2 points", "Done"]
    expect ann.send(Server.turns.reopen(seen(ann, 1))) fails e and e.kind is :forbidden
    tab.click("Reopen Patch")
    expect tab.is_visible("In progress") and tab.is_visible("Taken by bo")
    expect tab.is_visible("#1 · added by ann on Mar 1, 2027")
    expect tab.texts(css(".timeline p")) == [
      "ann added this task",
      "Upkeep, 2 points.",
      "ann took this task",
      "Upkeep was owed 2.4 points, and was charged 2 points.",
      "ann handed back this task",
      "Upkeep was refunded 2 points.",
      "Product owner pushed ahead this task",
      "“A known hole”",
      "bo took this task",
      "It was urgent. Upkeep was owed 2.4 points, and was charged 2 points.",
      "bo finished this task",
      "bo reopened this task",
    ]
  })
}

test "a task's address shows nothing to a visitor, and explains a wrong number" with test_tabs {
  play(() => {
    ann = invited("ann")
    add_five_tasks(ann)
    visitor = open_tab("/tasks/1")
    expect visitor.is_visible("Sign in") and not visitor.received_text().contains("Patch")
    expect ann.open_tab("/tasks/6").is_visible("There's no task #6.")
  })
}
