import test_tabs { BrowserTab, css, role }
import server/scenarios { TestClient, wait }
import ../share/work { Kind, Points }
import ./main { play }
import ./people { invited }

with scenarios

// Adds each title, kind and size in order, so on a new board they're numbered from 1.
pub fn add_tasks(author: TestClient, tasks: [(Str, Kind, Points)]) {
  for (title, kind, points) in tasks {
    _ = author.send(Server.backlog.add(Details { title, kind, points }))
  }
}

fn fill_in(tab: BrowserTab, title: Str, kind: Str, points: Int) {
  tab.click("New task")
  tab.type("Title", title)
  tab.click(role(:radio, kind))
  tab.click(role(:radio, "{points}"))
}

test "a new task joins the back of its own kind's queue" with test_tabs {
  play(() => {
    tab = invited("ann").open_tab("/")
    for (title, kind) in [("Patch", "Upkeep"), ("New rates", "Legal"), ("Backups", "Upkeep")] {
      fill_in(tab, title, kind, 5)
      tab.click("Add task")
    }

    expect tab.texts(css(".queue.upkeep .task-title")) == ["Patch", "Backups"]
    expect tab.texts(css(".queue.legal .task-title")) == ["New rates"]
    expect tab.count(css(".queue.service .task-title")) == 0
  })
}

test "a blank title is explained, and the rest of the form stays" with test_tabs {
  play(() => {
    tab = invited("ann").open_tab("/")
    fill_in(tab, " ", "Legal", 8)
    tab.click("Add task")
    expect tab.is_visible("Enter a title of up to 120 characters.")
    expect tab.is_checked(role(:radio, "8"))
  })
}

test "a task is added once, whatever the network does" with test_tabs {
  play(() => {
    tab = invited("ann").open_tab("/")
    fill_in(tab, "Patch", "Upkeep", 3)
    tab.set_network(each(:lost_request(1), :lost_reply(1), :repeat(5s)))
    tab.click("Add task")
    wait(45s)
    expect tab.texts(css(".queue .task-title")) == ["Patch"]
  })
}

test "an observer isn't offered the form, and is refused without it" with test_tabs {
  play(() => {
    vic = invited("vic", :observer)
    expect not vic.open_tab("/").is_visible("New task")
    adding = Server.backlog.add(Details { title: "Patch", kind: :upkeep, points: 3 })
    expect vic.send(adding) fails e and e.message == "An observer can't add tasks."
  })
}
