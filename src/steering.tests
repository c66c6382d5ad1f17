import test_tabs { BrowserTab, css, role }
import server/scenarios { Reply, TestClient, becomes_true }
import ./backlog
import ./board
import ./helpers { add_five_tasks, card, invited, seen, share_out, signed_in, take_tasks }
import ./main { play }
import ./turns

with scenarios

test "urgent work goes first, and is charged to its kind when it's taken" with test_tabs {
  play(() => {
    add_five_tasks(invited("ann"))
    tab = signed_in("owner").open_tab("/")
    tab.click("More for Backups")
    tab.click("Push ahead")
    tab.type("Why is it urgent?", " ")
    tab.click("Push it ahead")
    expect tab.is_visible("Say why, in up to 200 characters.")
    tab.type("Why is it urgent?", "They failed last night")
    tab.click("Push it ahead")
    expect tab.texts(css(".up-next :is(.next-title, .urgent)"))
      == ["Backups", "Urgent: They failed last night"]
    expect tab.texts(css(".queue.upkeep .task-title")) == ["Backups", "Patch"]
    expect tab.texts(css(".queue .standing")) == List.filled(3, "On its share")

    tab.click("Take the next task")
    expect tab.texts(css(".queue .standing"))
      == ["Owed 0.3 points", "Owed 0.4 points", "0.7 points ahead"]
    expect tab.texts(css(".task .urgent")) == ["Urgent: They failed last night"]
    tab.visit("/tasks/2")
    expect tab.texts(css("article .urgent")) == ["Urgent: They failed last night"]
  })
}

test "urgent tasks go in the order that they were pushed, unless one is put back" with test_tabs {
  play(() => {
    (ann, owner) = (invited("ann"), signed_in("owner"))
    add_five_tasks(ann)
    for number in [5, 2, 3] {
      owner.send(Server.steering.push_ahead(seen(owner, number), "Now"))
    }

    tab = owner.open_tab("/")
    tab.click("More for Backups")
    tab.click("Put back in line")
    expect take_tasks(ann, 5) == [5, 3, 1, 4, 2]
  })
}

test "only the owner can push a task ahead or put it back, and not its author" {
  play(() => {
    (ann, owner) = (invited("ann"), signed_in("owner"))
    add_five_tasks(ann)
    refusal = "Only the product owner can override the order."
    pushing = Server.steering.push_ahead(seen(ann, 2), "Now")
    expect not card(ann, 2).moves.has(:push_ahead)
    expect ann.send(pushing) fails e and e.message == refusal
    owner.send(pushing)
    expect owner.send(pushing) fails e and e.message.contains("#2 is now pushed ahead")
    expect card(ann, 2).moves.is_empty()
    expect ann.send(Server.steering.put_back(seen(ann, 2))) fails e and e.message == refusal
  })
}

test "the owner is told if a task was taken while their push was on its way" with test_tabs {
  play(() => {
    ann = invited("ann")
    add_five_tasks(ann)
    tab = signed_in("owner").open_tab("/")
    tab.click("More for Search")
    tab.click("Push ahead")
    expect tab.has_text(css("dialog"), "Service will be charged its 8 points")
    tab.type("Why is it urgent?", "It's down")
    tab.set_network(:late_request(2s))
    tab.click("Push it ahead")
    expect take_tasks(ann, 1) == [4]
    expect becomes_true(10s, () => tab.has_text(css("body"), "#4 is now in progress"))
  })
}

test "a screen that's behind can't put back a push that it never showed" {
  play(() => {
    (ann, owner) = (invited("ann", :owner), signed_in("owner"))
    add_five_tasks(ann)
    ann.send(Server.steering.push_ahead(seen(ann, 3), "For the demo"))
    putting_back = Server.steering.put_back(seen(ann, 3))
    owner.send(putting_back)
    owner.send(Server.steering.push_ahead(seen(owner, 3), "A court order"))
    expect ann.send(putting_back) fails e and e.code == "changed_elsewhere"
    expect card(ann, 3).urgent_reason == "A court order"
  })
}

test "the board and the table mark urgent work, until it's withdrawn" with test_tabs {
  play(() => {
    owner = signed_in("owner")
    add_five_tasks(owner)
    for number in [3, 2, 1] {
      owner.send(Server.steering.push_ahead(seen(owner, number), "Now"))
    }

    owner.send(Server.backlog.withdraw(seen(owner, 3)))
    owner.send(Server.backlog.restore(seen(owner, 3)))

    tab = owner.open_tab("/")
    expect tab.texts(css(".queue.upkeep .task-title")) == ["Backups", "Patch"]
    expect tab.is_visible(
      "The product owner has pushed this ahead. Upkeep will be charged for it as usual."
    )
    tab.click("Tasks")
    expect tab.texts(css("tbody :is(.row-link, .danger)"))
      == ["Letters", "Search", "Rates", "Backups", "Urgent", "Patch", "Urgent"]
  })
}

// ## The shares

fn type_shares(tab: BrowserTab, legal: Int, service: Int, upkeep: Int) {
  tab.type(role(:field, "Legal"), "{legal}")
  tab.type(role(:field, "Service"), "{service}")
  tab.type(role(:field, "Upkeep"), "{upkeep}")
}

test "the owner previews new shares, which then decide the order" with test_tabs {
  play(() => {
    ann = invited("ann")
    add_five_tasks(ann)
    tab = signed_in("owner").open_tab("/")
    tab.click("Change shares")
    type_shares(tab, 25, 15, 50)
    expect tab.is_visible("That's 90%, which leaves 10% to give out.")
    tab.click("Save shares")
    expect tab.has_text(css("dialog"), "The shares have to add up to 100%.")

    type_shares(tab, 25, 15, 60)
    expect tab.texts(css(".preview li")) == ["2", "5", "1", "8", "1"]
    expect tab.texts(css(".preview .upkeep")) == ["2", "1"]
    tab.click("Save shares")
    expect tab.texts(css(".mix-bar [role=img]")) == ["25%", "15%", "60%"]
    expect take_tasks(ann, 5) == [1, 3, 2, 4, 5]
  })
}

test "the form says by how much shares are over, and previews twelve turns" with test_tabs {
  play(() => {
    owner = signed_in("owner")
    for _ in 0..3 { add_five_tasks(owner) }
    tab = owner.open_tab("/")
    tab.click("Change shares")
    expect tab.count(css(".preview li")) == 12
    type_shares(tab, 25, 15, 65)
    expect tab.is_visible("That's 105%, which is 5% too much.")
  })
}

test "the form only gives a total that's the sum of what was typed" with test_tabs {
  play(() => {
    tab = signed_in("owner").open_tab("/")
    tab.click("Change shares")
    for kind in ["Legal", "Service", "Upkeep"] {
      type_shares(tab, 20, 20, 20)
      for typed in ["150", "101", "-1", "33.5"] {
        tab.type(role(:field, kind), typed)
        expect tab.texts(css(".outcome")) == ["Each share has to be a whole number from 0 to 100."]
      }

      for (typed, total) in [("", 40), ("0", 40), ("59", 99), ("61", 101), ("100", 140)] {
        tab.type(role(:field, kind), typed)
        expect tab.has_text(css(".outcome"), "That's {total}%")
      }
    }
  })
}

test "new shares leave old debts alone, and a refund uses the shares that were charged"
    with test_tabs {
  play(() => {
    ann = invited("ann")
    add_five_tasks(ann)
    expect take_tasks(ann, 1) == [4]
    share_out(signed_in("owner"), 10, 90, 0)
    tab = ann.open_tab("/")
    expect tab.is_visible("Legal is owed 2.4 points, and Upkeep is owed 2.4 points")
    expect tab.texts(css(".mix-bar span"))
      == ["Agreed now", "10%", "90%", "Agreed, on average", "30%", "40%", "30%", "Actual", "100%"]

    ann.send(Server.turns.hand_back(seen(ann, 4)))
    expect becomes_true(15s, () => tab.is_visible("Every kind is on its share"))
  })
}

test "nobody but the owner can set the shares" with test_tabs {
  play(() => {
    ann = invited("ann", each(:developer, :observer))
    expect not ann.open_tab("/").is_visible("Change shares")
    expect share_out(ann, 0, 0, 100) fails e
      and e.message == "Only the product owner can set the shares."
  })
}

test "the server refuses shares that don't add up, or that replace some the owner hasn't seen" {
  play(() => {
    owner = signed_in("owner")
    expect post_shares(owner, `{"legal":50,"service":40,"upkeep":30}`).status() == 400
    expect post_shares(owner, `{"legal":110,"service":-10,"upkeep":0}`).status() == 400
    expect post_shares(owner, `{"legal":50,"service":20,"upkeep":30}`).status() == 200
    expect post_shares(owner, `{"legal":20,"service":50,"upkeep":30}`).contains("changed_elsewhere")
    expect owner.send(Server.board.show()).rota.shares.legal == 50
  })
}

// Sends a change from the first shares, with none of the page's checks.
fn post_shares(owner: TestClient, shares: Str) -> Reply {
  body = `{"change":{"was":{"legal":30,"service":40,"upkeep":30},"now":` + shares + "}}"
  owner.post("/_calls/steering/set_shares", body)
}
