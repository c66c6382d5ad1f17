import tasks
import test_tabs { css }
import server/scenarios { TestClient, anonymous, checkpoint, wait }
import ./account
import ./helpers { id_of, invite, invited, joins_by, mailed_code, signed_in }
import ./main { play }
import ./people

test "the owner invites another owner, demotes them, and disables them" with scenarios, test_tabs {
  play(() => {
    (office, since) = (signed_in("owner").open_tab("/"), checkpoint())
    office.click("Team")
    office.click("Invite someone")
    office.type("Their name", "ann")
    office.type("Their email", "ann@example.com")
    office.type("Their role", "Product owner")
    office.click("Send invitation")
    expect joins_by(mailed_code("ann", since))

    ann = signed_in("ann")
    expect ann.send(Server.people.list()).size == 2
    office.click("Manage ann@example.com")
    office.click("Make developer")
    office.click("Change it")
    expect office.texts(css("td .role")) == ["Developer", "Product owner"]
    expect ann.send(Server.people.list()) fails e and e.kind is :forbidden
    office.click("Manage ann@example.com")
    office.click("Disable account")
    expect ann.send(Server.people.list()) fails e and e.kind is :signed_out
  })
}

test "nobody but an owner can invite someone or change an account" with scenarios, test_tabs {
  play(() => {
    ann = invited("ann", each(:observer, :developer))
    expect not ann.open_tab("/").is_visible("Team")
    inviting = Server.people.invite("cy", "cy@example.com", :observer)
    expect ann.send(inviting) fails e and e.kind is :forbidden
    for person in signed_in("owner").send(Server.people.list()) {
      expect ann.send(Server.people.set_role(person.id, :owner)) fails e and e.kind is :forbidden
      expect ann.send(Server.people.set_disabled(person.id, true)) fails e and e.kind is :forbidden
    }
  })
}

test "an owner can disable another, even the first, but not themselves" with scenarios {
  play(() => {
    (ann, first) = (invited("ann", :owner), signed_in("owner"))
    ann.send(Server.people.set_disabled(id_of(ann, "owner"), true))
    expect first.send(Server.people.list()) fails e and e.kind is :signed_out
    leaving = Server.people.set_disabled(id_of(ann, "ann"), true)
    expect ann.send(leaving) fails e and e.kind is :forbidden
  })
}

test "the owner can rename anyone, including themselves, and nobody else can"
    with scenarios, test_tabs {
  play(() => {
    (owner, ann) = (signed_in("owner"), invited("ann"))
    tab = owner.open_tab("/people")
    tab.click("Manage owner@example.com")
    tab.click("Rename")
    tab.type("New name", "Pat")
    tab.click("Save")
    expect owner.send(Server.account.me()).name == "Pat"
    posing = Server.people.rename(id_of(owner, "ann"), Edit.of("ann", "Pat"))
    expect ann.send(posing) fails e and e.kind is :forbidden
  })
}

test "a disabled account is marked, and works again once it's enabled" with scenarios, test_tabs {
  play(() => {
    (_, tab) = (invited("ann"), signed_in("owner").open_tab("/people"))
    tab.click("Manage ann@example.com")
    tab.click("Disable account")
    expect tab.texts(css("td .badge")) == ["Disabled"]
    expect anonymous().send(Server.account.sign_in("ann@example.com", "a-password")) fails _
    wait(2s)
    tab.click("Manage ann@example.com")
    tab.click("Enable account")
    expect tab.count(css("td .badge")) == 0
    expect signed_in("ann").send(Server.account.me()).role is :developer

    tab.click("Manage owner@example.com")
    expect tab.is_visible("Rename") and not tab.is_visible("Disable account")
  })
}

test "a withdrawn invitation lets nobody in" with scenarios, test_tabs {
  play(() => {
    owner = signed_in("owner")
    (code, tab) = (invite(owner, "ann", :owner), owner.open_tab("/people"))
    expect tab.texts(css("td .badge")) == ["Invited"]
    tab.click("Manage ann@example.com")
    tab.click("Withdraw invitation")
    expect tab.texts(css("td .role")) == ["Product owner"]
    expect not joins_by(code)
  })
}

test "an owner can't demote themselves, even by an invitation" with scenarios {
  play(() => {
    owner = signed_in("owner")
    expect owner.send(Server.people.set_role(id_of(owner, "owner"), :developer)) fails _
    expect owner.send(Server.people.invite("Pat", "owner@example.com", :observer)) fails _
    expect owner.send(Server.account.me()).role is :owner
  })
}

test "two owners who demote each other together leave one" with scenarios {
  play(() => {
    pair = [invited("ann", :owner), signed_in("owner")]
    rivals = [id_of(pair[0], "owner"), id_of(pair[0], "ann")]
    _ = simulate(only: [], () => {
      tasks.map_index(2, i => pair[i].post_call(Server.people.set_role(rivals[i], :developer)))
    })

    expect pair.count(person => person.send(Server.account.me()).role is :owner) == 1
  })
}
