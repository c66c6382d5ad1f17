import test_tabs { css }
import server/scenarios { becomes_true }
import ./account { signed_in }
import ./board { add_five_tasks, card, seen }
import ./main { play }
import ./people { invited }
import ./turns { take_tasks }

with scenarios

test "urgent work goes first, and is charged to its kind when it's taken" with test_tabs {
  play(() => {
    add_five_tasks(invited("ann"))
    tab = signed_in("owner").open_tab("/")
    tab.click("More for Backups")
    tab.click("Push ahead")
    tab.type("Why is it urgent?", " ")
    tab.click("Push it ahead")
    expect tab.is_visible("Say why, in up to 200 characters.")
    tab.type("Why is it urgent?", "They failed last night")
    tab.click("Push it ahead")
    expect tab.texts(css(".up-next :is(.next-title, .urgent)"))
      == ["Backups", "Urgent: They failed last night"]
    expect tab.texts(css(".queue.upkeep .task-title")) == ["Backups", "Patch"]
    expect tab.texts(css(".queue .standing")) == List.filled(3, "On its share")

    tab.click("Take the next task")
    expect tab.texts(css(".queue .standing"))
      == ["Owed 0.3 points", "Owed 0.4 points", "0.7 points ahead"]
  })
}

test "urgent tasks go in the order that they were pushed, unless one is put back" with test_tabs {
  play(() => {
    (ann, owner) = (invited("ann"), signed_in("owner"))
    add_five_tasks(ann)
    for number in [5, 2, 3] {
      owner.send(Server.steering.push_ahead(seen(owner, number), "Now"))
    }

    tab = owner.open_tab("/")
    tab.click("More for Backups")
    tab.click("Put back in line")
    expect take_tasks(ann, 5) == [5, 3, 1, 4, 2]
  })
}

test "only the owner can push a task ahead or put it back, even its author can't" {
  play(() => {
    (ann, owner) = (invited("ann"), signed_in("owner"))
    add_five_tasks(ann)
    refusal = "Only the product owner can override the order."
    pushing = Server.steering.push_ahead(seen(ann, 2), "Now")
    expect not card(ann, 2).moves.has(:push_ahead)
    expect ann.send(pushing) fails e and e.message == refusal
    owner.send(pushing)
    expect card(ann, 2).moves.is_empty()
    expect ann.send(Server.steering.put_back(seen(ann, 2))) fails e and e.message == refusal
  })
}

test "the owner is told if a task was taken while their push was on its way" with test_tabs {
  play(() => {
    ann = invited("ann")
    add_five_tasks(ann)
    tab = signed_in("owner").open_tab("/")
    tab.click("More for Search")
    tab.click("Push ahead")
    tab.type("Why is it urgent?", "It's down")
    tab.set_network(:late_request(2s))
    tab.click("Push it ahead")
    expect take_tasks(ann, 1) == [4]
    expect becomes_true(10s, () => tab.has_text(css("body"), "#4 is now in progress"))
  })
}
