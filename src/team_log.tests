// What the log and Team say about changes to the team.
import calls { Edit }
import tasks
import test_tabs { BrowserTab, css }
import server/scenarios { kill, start }
import ./activity
import ./helpers {
  add_tasks, balances, column, id_of, invite, invited, joins_by, lines_since, mark_log, signed_in,
  take_tasks,
}
import ./main { play }
import ./people

with scenarios

// The newest lines' paragraphs. The tab has to be on the log.
fn newest(tab: BrowserTab, count: Int) -> List<Text> {
  tab.reload()
  tab.texts(css(".timeline li:nth-child(-n + {count}) p"))
}

test "everyone can read how a removed owner's invitee let them back in" with test_tabs {
  play(() => {
    (owner, dee, vic) = (signed_in("owner"), invited("dee"), invited("vic", :observer))
    bea = invited("bea", :owner)
    add_tasks(dee, [("Search", :service, 3)])
    _ = take_tasks(dee, 1)
    expect joins_by(invite(bea, "cy", :owner))
    owner.send(Server.people.set_disabled(id_of(owner, "bea"), true))
    cy = signed_in("cy")
    cy.send(Server.people.set_disabled(id_of(cy, "bea"), false))
    cy.send(Server.people.set_disabled(id_of(cy, "owner"), true))
    if each(false, true) {
      kill()
      start([])
    }

    for reader in [copy cy, copy dee, vic] {
      tab = reader.open_tab("/log")
      expect newest(tab, 4) == [
        "cy disabled “Product owner”",
        "cy enabled “bea”",
        "Product owner disabled “bea”",
        "bea invited “cy” as a product owner",
      ]
      expect not tab.received_text().contains("example.com")
    }

    team = cy.open_tab("/people")
    expect column(team, "Email").map(it => it.cut('@').0) == ["bea", "cy", "dee", "owner", "vic"]
    expect column(team, "Invited by")
      == ["Product owner", "bea", "Product owner", "", "Product owner"]
    expect dee.send(Server.activity.of_task(1)).lines.map(it => it.verb) == ["added", "took"]
    expect balances(dee) == [90, -180, 90]
  })
}

test "a renaming is logged, and a line keeps the name that its subject had" with test_tabs {
  play(() => {
    (owner, _) = (signed_in("owner"), invited("bea", :owner))
    _ = owner.send(Server.people.rename(id_of(owner, "owner"), Edit.of("Product owner", "bea")))
    _ = owner.send(Server.people.rename(id_of(owner, "bea"), Edit.of("bea", "Beatrice")))
    _ = invite(owner, "x")
    owner.send(Server.people.withdraw(id_of(owner, "x")))
    expect newest(owner.open_tab("/log"), 9) == [
      "bea withdrew the invitation to “x”",
      "bea invited “x” as a developer",
      "bea renamed “bea”",
      "Their name went from “bea” to “Beatrice”.",
      "bea renamed themselves",
      "Their name went from “Product owner” to “bea”.",
      "bea invited “bea” as a product owner",
    ]
  })
}

test "a change of role and a second invitation are logged with both roles" with test_tabs {
  play(() => {
    (owner, bea, _) = (signed_in("owner"), invited("bea", :owner), invited("x", :observer))
    owner.send(Server.people.set_role(id_of(owner, "x"), :developer))
    links = [invite(owner, "y", :observer), invite(bea, "y", :owner)]
    expect column(owner.open_tab("/people"), "Invited by")
      == ["Product owner", "", "Product owner", "bea"]

    owner.send(Server.people.set_disabled(id_of(owner, "bea"), true))
    expect not links.any(code => joins_by(code))
    expect newest(owner.open_tab("/log"), 4) == [
      "Product owner disabled “bea”",
      "bea invited “y” again, as a product owner",
      "They had been invited as an observer.",
      "Product owner invited “y” as an observer",
      "Product owner changed the role of “x”",
      "It went from observer to developer.",
    ]
  })
}

test "an invitation that's sent again under another name is logged with both" with test_tabs {
  play(() => {
    owner = signed_in("owner")
    for name in ["Yan", "Pat"] {
      owner.send(Server.people.invite(name, "y@example.com", :developer))
    }

    expect newest(owner.open_tab("/log"), 9) == [
      "Product owner invited “Pat” again, as a developer",
      "They had been invited as a developer, under the name “Yan”.",
      "Product owner invited “Yan” as a developer",
    ]
  })
}

test "a request that's refused or changes nothing logs nothing" {
  play(() => {
    (owner, dee) = (signed_in("owner"), invited("dee"))
    _ = invite(owner, "x")
    log = mark_log(owner)
    [owner_id, dee_id, x_id] = ["owner", "dee", "x"].map(name => id_of(owner, name)) else never
    owner.send(Server.people.set_role(dee_id, :developer))
    owner.send(Server.people.set_disabled(dee_id, false))
    _ = owner.send(Server.people.rename(dee_id, Edit.of("dee", "dee")))
    expect dee.send(Server.people.set_disabled(owner_id, true)) fails _
    expect owner.send(Server.people.rename(dee_id, Edit.of("Di", "Dot"))) fails _
    for call in [
      Server.people.set_role(x_id, :owner),
      Server.people.set_role(owner_id, :observer),
      Server.people.set_disabled(owner_id, true),
      Server.people.set_disabled("nobody", true),
      Server.people.withdraw(dee_id),
      Server.people.invite("Dot", "dee@example.com", :owner),
    ] {
      expect owner.send(call) fails e and e.kind is :invalid | :forbidden | :not_found
    }

    expect lines_since(log) == 0
    for _ in 0..2 { owner.send(Server.people.set_disabled(dee_id, true)) }
    expect lines_since(log) == 1
  })
}

test "two owners who disable someone together log it once" {
  play(() => {
    (owners, _) = ([signed_in("owner"), invited("bea", :owner)], invited("dee"))
    log = mark_log(owners[0])
    call = Server.people.set_disabled(id_of(owners[0], "dee"), true)
    statuses = simulate(only: [], () => tasks.map_index(2, i => owners[i].post_call(call).status()))
    expect statuses == [200, 200] and lines_since(log) == 1
  })
}
