import test_tabs { css, open_tab, role }
import server/scenarios { wait }
import ./backlog
import ./helpers { add_five_tasks, add_tasks, invited, seen, share_out, signed_in, take_tasks }
import ./main { play }
import ./turns
import ./steering

with scenarios

test "a task's screen tells its whole story, and no other's" with test_tabs {
  play(() => {
    (ann, bo, owner) = (invited("ann"), invited("bo"), signed_in("owner"))
    add_five_tasks(ann)
    expect take_tasks(ann, 2) == [4, 1]
    ann.send(Server.turns.hand_back(seen(ann, 1)))
    owner.send(Server.steering.push_ahead(seen(owner, 1), "A known hole"))
    expect take_tasks(bo, 1) == [1]

    tab = bo.open_tab("/")
    tab.click(role(:link, "Patch"))
    tab.click("Finish Patch")
    expect tab.texts(css("article .badge")) == ["Upkeep", "2 points", "Done"]
    expect ann.send(Server.turns.reopen(seen(ann, 1))) fails e and e.kind is :forbidden
    tab.click("Reopen Patch")
    expect tab.is_visible("In progress") and tab.is_visible("Taken by bo")
    expect tab.is_visible("#1 · added by ann on Mar 1, 2027")
    expect tab.texts(css(".timeline p")) == [
      "ann added this task",
      "Upkeep, 2 points.",
      "ann took this task",
      "Upkeep was owed 2.4 points, and was charged 2 points.",
      "ann handed this task back",
      "Upkeep was refunded 2 points.",
      "Product owner pushed this task ahead",
      "“A known hole”",
      "bo took this task",
      "It was urgent. Upkeep was owed 2.4 points, and was charged 2 points.",
      "bo finished this task",
      "bo reopened this task",
    ]
  })
}

test "a task's address shows nothing to a visitor, and explains a wrong number" with test_tabs {
  play(() => {
    ann = invited("ann")
    add_five_tasks(ann)
    visitor = open_tab("/tasks/1")
    expect visitor.is_visible("Sign in") and not visitor.received_text().contains("Patch")
    expect ann.open_tab("/tasks/6").is_visible("There's no task #6.")
  })
}

test "the log is newest first, and its second page starts where the first ends" with test_tabs {
  play(() => {
    tab = signed_in("owner").open_tab("/log")
    expect tab.is_visible("Nothing has happened yet.")
    ann = invited("ann")
    for _ in 0..10 { add_five_tasks(ann) }
    _ = take_tasks(ann, 1)
    share_out(signed_in("owner"), 20, 45, 35)

    tab.reload()
    expect tab.count(css(".deed")) == 50
    expect tab.texts(css(".timeline p"))[..4] == [
      "Product owner set the shares",
      "Legal 20%, Service 45%, Upkeep 35%.",
      "ann took Search",
      "Service was on its share, and was charged 8 points.",
    ]
    tab.click("Older")
    expect tab.texts(css(".deed"))
      == ["ann added Backups", "ann added Patch", "Product owner invited “ann” as a developer"]
    expect not tab.is_visible("Older")
  })
}

test "the log's first entry can be reached when it has a page to itself" {
  play(() => {
    owner = signed_in("owner")
    for _ in 0..10 { add_five_tasks(owner) }
    expect owner.send(Server.activity.latest(none)).older is none
    _ = take_tasks(owner, 1)
    older = owner.send(Server.activity.latest(none)).older
    expect owner.send(Server.activity.latest(older)).lines.map(line => line.number) == [1]
  })
}

test "the log words each override, says when it was made, and links to the task" with test_tabs {
  play(() => {
    (ann, owner) = (invited("ann"), signed_in("owner"))
    add_tasks(ann, [("Patch", :upkeep, 2), ("Backups", :upkeep, 1)])
    _ = take_tasks(ann, 1)
    wait(72h)
    owner.send(Server.steering.push_ahead(seen(owner, 2), "Now"))
    owner.send(Server.steering.put_back(seen(owner, 2)))
    ann.send(Server.backlog.withdraw(seen(ann, 2)))
    owner.send(Server.backlog.restore(seen(owner, 2)))
    _ = take_tasks(ann, 1)
    wait(49h)

    tab = ann.open_tab("/log")
    expect tab.texts(css(".timeline p"))[..7] == [
      "ann took Backups",
      "Upkeep was 1.4 points ahead, and was charged 1 point.",
      "Product owner restored Backups",
      "It has its old place in the queue.",
      "ann withdrew Backups",
      "Product owner put Backups back",
      "It waits its turn again.",
    ]
    expect tab.texts(css(".timeline small"))
      == List<Text>.filled(5, "2 days ago") + List<Text>.filled(4, "5 days ago")
    tab.click(css(".timeline li:first-child a"))
    expect tab.is_visible("#2 · added by ann on Mar 1, 2027")
  })
}

test "the log and a task's history give each line's time without a mouse" with test_tabs {
  play(() => {
    ann = invited("ann")
    add_tasks(ann, [("Patch", :upkeep, 2)])
    wait(72h)
    tab = ann.open_tab(each("/log", "/tasks/1"))
    expect tab.has_text(css(".timeline"), "Mar 1, 2027, 9:00")
  })
}

test "a developer comments on anyone's task, and an observer only reads it" with test_tabs {
  play(() => {
    (ann, bo, vic) = (invited("ann"), invited("bo"), invited("vic", :observer))
    add_five_tasks(ann)
    tab = bo.open_tab("/tasks/3")
    tab.type("Your comment", "The ministry hasn't sent them.")
    tab.click("Add comment")
    expect tab.value("Your comment") == ""
    expect bo.send(Server.activity.comment(6, "Hello")) fails e and e.kind is :not_found

    watching = vic.open_tab("/tasks/3")
    expect watching.texts(css(".timeline p"))[2..]
      == ["bo commented on this task", "“The ministry hasn't sent them.”"]
    expect not watching.is_visible("Add comment")
    expect vic.send(Server.activity.comment(3, "Hello")) fails e and e.kind is :forbidden
  })
}
