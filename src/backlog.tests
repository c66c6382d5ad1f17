import test_tabs { BrowserTab, css, role }
import server/scenarios { TestClient, kill, start, wait }
import ../share/work { Kind, Points }
import ./activity
import ./helpers {
  add_five_tasks, add_tasks, card, fill_in_new_task, invited, seen, signed_in, take_tasks,
}
import ./main { play }
import ./steering
import ./turns

with scenarios

test "a new task joins the back of its own kind's queue" with test_tabs {
  play(() => {
    tab = invited("ann").open_tab("/")
    for at, (title, kind) in [("Patch", "Upkeep"), ("New rates", "Legal"), ("Backups", "Upkeep")] {
      fill_in_new_task(tab, title, kind, 5)
      tab.click("Add task")
      expect tab.is_visible("Task #{at + 1} has joined the queue.")
    }

    expect tab.texts(css(".queue.upkeep .task-title")) == ["Patch", "Backups"]
    expect tab.texts(css(".queue.legal .task-title")) == ["New rates"]
    expect tab.count(css(".queue.service .task-title")) == 0
  })
}

test "a blank title is explained, and the rest of the form stays" with test_tabs {
  play(() => {
    tab = invited("ann").open_tab("/")
    fill_in_new_task(tab, " ", "Legal", 8)
    tab.click("Add task")
    expect tab.is_visible("Enter a title of up to 120 characters.")
    expect tab.is_checked(role(:radio, "8"))
  })
}

test "a task is added once, whatever the network does" with test_tabs {
  play(() => {
    tab = invited("ann").open_tab("/")
    fill_in_new_task(tab, "Patch", "Upkeep", 3)
    tab.set_network(each(:lost_request(1), :lost_reply(1), :repeat(5s)))
    tab.click("Add task")
    wait(45s)
    expect tab.texts(css(".queue .task-title")) == ["Patch"]
  })
}

test "an observer isn't offered the form, and is refused without it" with test_tabs {
  play(() => {
    vic = invited("vic", :observer)
    expect not vic.open_tab("/").is_visible("New task")
    adding = Server.backlog.add(Details { title: "Patch", kind: :upkeep, points: 3 })
    expect vic.send(adding) fails e and e.message == "An observer can't add tasks."
  })
}

test "an edited task keeps its place, and the log says what changed" with test_tabs {
  play(() => {
    ann = invited("ann")
    add_five_tasks(ann)
    ann.send(Server.backlog.withdraw(seen(ann, 2)))  // She can't retitle Patch while Backups waits.
    tab = ann.open_tab("/")
    tab.click("More for Patch")
    tab.click("Edit")
    expect tab.is_disabled(role(:radio, "Legal"))
    tab.type("Title", "Upgrade")
    tab.click(role(:radio, "13"))
    tab.type("Notes (optional)", "Both servers")
    tab.click("Save")
    signed_in("owner").send(Server.backlog.restore(seen(ann, 2)))
    tab.reload()
    expect tab.texts(css(".queue.upkeep :is(.task-title, .size)"))
      == ["Upgrade", "13 points", "Backups", "1 point"]
    tab.click(role(:link, "Upgrade"))
    expect tab.is_visible("Both servers")
    expect tab.is_visible("It was called “Patch”. Its size went from 2 to 13. Its notes changed.")
  })
}

test "only the owner moves a task to another kind, where it queues by its age" with test_tabs {
  play(() => {
    ann = invited("ann")
    add_five_tasks(ann)
    patch = card(ann, 1).summary.details
    moving = Server.backlog.revise(1, Edit.of(patch, Details { ..patch, kind: :service }))
    expect ann.send(moving) fails e
      and e.message == "Only the product owner can change a task's kind."

    tab = signed_in("owner").open_tab("/")
    tab.click("More for Patch")
    tab.click("Edit")
    tab.click(role(:radio, "Service"))
    tab.click("Save")
    expect tab.texts(css(".queue.service .task-title")) == ["Patch", "Search", "Letters"]
    tab.visit("/tasks/1")
    expect tab.is_visible("It moved from Upkeep to Service.")
  })
}

test "a task can't be edited if it's someone else's, has changed or has been taken" {
  play(() => {
    (ann, bo, owner) = (invited("ann"), invited("bo"), signed_in("owner"))
    add_five_tasks(ann)
    search = card(ann, 4).summary.details
    shrinking = Server.backlog.revise(4, Edit.of(search, Details { ..search, points: 1 }))
    expect card(bo, 4).moves.is_empty()
    expect bo.send(shrinking) fails e and e.kind is :forbidden
    _ = owner.send(Server.backlog.revise(4, Edit.of(search, Details { ..search, points: 13 })))
    expect ann.send(shrinking) fails e and e.code == "changed_elsewhere"
    expect take_tasks(bo, 1) == [4]
    expect owner.send(shrinking) fails e and e.message.contains("#4 is now in progress")
  })
}

// ## What a developer can't change

const title_is_fixed =
  "Newer work of its kind is waiting, so only the product owner can change the title."

const size_is_fixed = "The product owner has changed the size, so only they can change it again."

// Edits task 1, starting from how it is now.
fn edit_first(editor: TestClient, change: fn(edit Details)) {
  was = card(editor, 1).summary.details
  var now = copy was
  change(edit now)
  _ = editor.send(Server.backlog.revise(1, Edit.of(was, now)))
}

test "a developer can retitle a task only while no newer one of its kind is waiting" {
  play(() => {
    (ann, bo, owner) = (invited("ann"), invited("bo"), signed_in("owner"))
    add_tasks(ann, [("Patch", :upkeep, 3)])
    add_tasks(bo, [("Rates", :legal, 3)])
    edit_first(ann, it => { it.title = "Upgrade" })
    add_tasks(bo, [("Backups", :upkeep, 3)])
    is_urgent = each(false, true)
    if is_urgent {
      owner.send(Server.steering.push_ahead(seen(owner, 3), "Now"))
    }

    log = ann.send(Server.activity.latest(none))
    expect edit_first(ann, it => { (it.title, it.points) = ("Rewrite", 5) }) fails e
      and e.message == title_is_fixed
    expect card(ann, 1).summary.details == Details { title: "Upgrade", kind: :upkeep, points: 3 }
    expect ann.send(Server.activity.latest(none)) == log

    edit_first(ann, it => { (it.notes, it.points) = ("Both servers", 5) })
    edit_first(owner, it => { it.title = "Upgrade both" })
    signed_in(if is_urgent { "owner" } else { "bo" }).send(Server.backlog.withdraw(seen(bo, 3)))
    edit_first(ann, it => { it.title = "Rewrite" })
    expect card(ann, 1).summary.details
      == Details { title: "Rewrite", kind: :upkeep, points: 5, notes: "Both servers" }
  })
}

test "once an owner has changed a task's size, its author can't, even after a hand-back" {
  play(() => {
    (ann, owner) = (invited("ann"), signed_in("owner"))
    add_tasks(ann, [("Patch", :upkeep, 3)])
    edit_first(owner, it => { it.notes = "By May" })
    edit_first(ann, it => { it.points = 5 })
    edit_first(owner, it => { it.points = 13 })
    expect edit_first(ann, it => { it.points = 3 }) fails e and e.message == size_is_fixed
    edit_first(ann, it => { it.notes = "By June" })

    expect take_tasks(ann, 1) == [1]
    ann.send(Server.turns.hand_back(seen(ann, 1)))
    expect edit_first(ann, it => { it.points = 3 }) fails e and e.message == size_is_fixed
    expect card(ann, 1).summary.details.points == 13
    ann.send(Server.backlog.withdraw(seen(ann, 1)))
  })
}

test "an owner's size is still theirs after a restart" {
  play(() => {
    ann = invited("ann")
    add_tasks(ann, [("Rates", :legal, 3)])
    edit_first(signed_in("owner"), it => { it.points = 8 })
    kill()
    start([])
    expect edit_first(ann, it => { it.points = 3 }) fails e and e.kind is :forbidden
  })
}

fn open_edit_form(editor: TestClient) -> BrowserTab {
  tab = editor.open_tab("/")
  tab.click("More for Patch")
  tab.click("Edit")
  tab
}

test "the form says which fields can't be changed and why, and saves the rest" with test_tabs {
  play(() => {
    (ann, owner) = (invited("ann"), signed_in("owner"))
    (has_newer, is_resized, editor) = (each(false, true), each(false, true), each("ann", "owner"))
    add_tasks(ann, [("Patch", :upkeep, 3), ("Other", if has_newer { :upkeep } else { :legal }, 3)])
    if is_resized {
      edit_first(owner, it => { it.points = 13 })
    }

    tab = open_edit_form(signed_in(editor))
    (title_locked, size_locked) = (has_newer and editor == "ann", is_resized and editor == "ann")
    expect tab.is_visible(title_is_fixed) == title_locked
    expect tab.count(css("input[readonly]")) == (if title_locked { 1 } else { 0 })
    expect tab.is_visible(size_is_fixed) == size_locked
    expect tab.is_disabled(role(:radio, "5")) == size_locked
    tab.type("Notes (optional)", "By May")
    tab.click("Save")
    points = if is_resized { 13 } else { 3 }
    expect card(ann, 1).summary.details
      == Details { title: "Patch", kind: :upkeep, points, notes: "By May" }
  })
}

test "a title that locks after it was typed is refused, and can be put back" with test_tabs {
  play(() => {
    (ann, bo) = (invited("ann"), invited("bo"))
    add_tasks(ann, [("Patch", :upkeep, 3)])
    tab = open_edit_form(ann)
    tab.type("Title", "Rewrite")
    tab.type("Notes (optional)", "By May")
    add_tasks(bo, [("Backups", :upkeep, 3)])
    wait(each(0s, 15s))  // The page may or may not have heard.
    tab.click("Save")
    expect tab.texts(css("dialog [role=alert]")) == [title_is_fixed]
    expect card(ann, 1).summary.details == Details { title: "Patch", kind: :upkeep, points: 3 }

    wait(15s)
    tab.click("Put the title back")
    tab.click("Save")
    expect card(ann, 1).summary.details
      == Details { title: "Patch", kind: :upkeep, points: 3, notes: "By May" }
  })
}

test "a size that locks after it was chosen doesn't undo the owner's" with test_tabs {
  play(() => {
    ann = invited("ann")
    add_tasks(ann, [("Patch", :upkeep, 3)])
    tab = open_edit_form(ann)
    tab.click(role(:radio, "5"))
    tab.type("Notes (optional)", "By May")
    edit_first(signed_in("owner"), it => { it.points = 13 })
    wait(each(0s, 15s))
    tab.click("Save")
    expect card(ann, 1).summary.details == Details { title: "Patch", kind: :upkeep, points: 13 }

    // The form asks about any part that two people have changed.
    wait(15s)
    if each(false, true) {
      tab.click("Use theirs")
    } else {
      tab.click("Keep mine")
      tab.click("Save")
      expect tab.texts(css("dialog [role=alert]")) == [size_is_fixed]
      tab.click("Put the size back")
    }

    tab.click("Save")
    expect card(ann, 1).summary.details
      == Details { title: "Patch", kind: :upkeep, points: 13, notes: "By May" }
  })
}

// ## Withdrawing

test "a withdrawn task is never handed out, until the owner restores it" with test_tabs {
  play(() => {
    ann = invited("ann")
    add_five_tasks(ann)
    expect invited("bo").send(Server.backlog.withdraw(seen(ann, 4))) fails e
      and e.kind is :forbidden
    tab = ann.open_tab("/")
    tab.click("More for Search")
    tab.click("Withdraw")
    tab.click("Withdraw it")
    expect take_tasks(ann, 4) == [5, 1, 3, 2]
    expect take_tasks(ann, 1) fails e and e.message.starts_with("Nothing is waiting.")

    expect ann.send(Server.backlog.restore(seen(ann, 4))) fails e and e.kind is :forbidden
    signed_in("owner").open_tab("/tasks/4").click("Restore Search")
    expect take_tasks(ann, 1) == [4]
  })
}

test "an author can't withdraw a task that the owner has pushed ahead" {
  play(() => {
    ann = invited("ann")
    add_five_tasks(ann)
    signed_in("owner").send(Server.steering.push_ahead(seen(ann, 2), "Now"))
    expect ann.send(Server.backlog.withdraw(seen(ann, 2))) fails e
      and e.message.starts_with("The product owner has pushed this ahead")
  })
}
