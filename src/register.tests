import test_tabs { css, role }
import server/scenarios { wait }
import ../share/work { Details }
import ./backlog
import ./helpers { add_five_tasks, invited, seen, take_tasks }
import ./main { play }
import ./turns

with scenarios

test "the table has every task, to search, filter, sort and page through" with test_tabs {
  play(() => {
    (ann, jo) = (invited("ann"), invited("jo"))
    tab = ann.open_tab("/tasks")
    expect tab.is_visible("No tasks have been added yet.")
    add_five_tasks(ann)
    expect take_tasks(jo, 2) == [4, 1]
    jo.send(Server.turns.finish(seen(jo, 4)))
    ann.send(Server.backlog.withdraw(seen(ann, 2)))

    titles = css(".row-link")
    tab.reload()
    expect tab.texts(titles) == ["Letters", "Search", "Rates", "Backups", "Patch"]
    tab.type(css("input[type=search]"), "JO")
    wait(1s)
    expect tab.texts(titles) == ["Search", "Patch"]
    tab.visit("/tasks?filter=status:done")
    expect tab.texts(css("tbody :is(th, td)"))
      == ["Search", "#4", "Service", "8", "Done", "jo", "Mar 1, 2027"]
    tab.visit("/tasks?filter=kind:upkeep&sort=-points")
    expect tab.texts(titles) == ["Patch", "Backups"]
    tab.click(role(:link, "Backups"))
    expect tab.address() == "/tasks/2" and tab.is_visible("Withdrawn")

    second = ann.send(Server.register.search(Query { sort: "title", page: 2, page_size: 2 }))
    expect second.rows.map(row => row.number) == [1, 3] and second.total == 5
  })
}

test "each column sorts by its own values, and a task's date is when it was added" {
  play(() => {
    (ann, jo) = (invited("ann"), invited("jo"))
    add_five_tasks(ann)
    wait(24h)
    expect take_tasks(ann, 1) == [4] and take_tasks(jo, 1) == [1]
    jo.send(Server.turns.finish(seen(jo, 1)))
    ann.send(Server.backlog.withdraw(seen(ann, 2)))
    for (column, numbers) in [
      ("kind", [3, 4, 5, 1, 2]),
      ("points", [2, 5, 1, 3, 4]),
      ("status", [3, 5, 4, 1, 2]),
      ("developer", [2, 3, 5, 4, 1]),
      ("added_at", [1, 2, 3, 4, 5]),
    ] {
      rows = ann.send(Server.register.search(Query { sort: column })).rows
      expect rows.map(row => row.number) == numbers
      expect rows.all(row => "{row.added_at}".starts_with("2027-03-01"))
    }
  })
}

test "a search finds a task by its notes or its number" {
  play(() => {
    ann = invited("ann")
    add_five_tasks(ann)
    _ = ann.send(Server.backlog.add(Details {
      title: "Fax",
      kind: :upkeep,
      points: 1,
      notes: "The modem",
    }))

    found = ann.send(Server.register.search(Query { search: each("fax modem", "#6", "a modem") }))
    expect found.rows.map(row => row.title) == ["Fax"]
  })
}

test "a search needs every word, and ignores case and accents on both sides" {
  text: Text = each("Café menu", "CAFE MENU")
  expect has_all(text, Query { search: each("", "menu cafe", "CAFÉ") }.search_words())
  expect not has_all(text, Query { search: "cafe prices" }.search_words())
}
