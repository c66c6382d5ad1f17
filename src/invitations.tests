// An invitation lasts only while whoever sent it is an owner who can sign in.
import server/scenarios { TestClient, anonymous, checkpoint, wait }
import ../share/roles { Role }
import ./account { mailed_code, signed_in }
import ./main { play }
import ./people { id_of, invited }
import ./reset

with scenarios

// Returns the code in their link.
fn invite(owner: TestClient, name: Str, role: Role = :developer) -> Text {
  since = checkpoint()
  owner.send(Server.people.invite(name, "{name}@example.com", role))
  mailed_code(name, since)
}

// Opens the link and chooses a password. Returns false if the link is refused.
fn joins_by(code: Str) -> Bool {
  anonymous().send(Server.reset.set_password(code, "a-password")) catch e {
    expect e.code == "bad_code"
    return false
  }

  true
}

fn still_invited(owner: TestClient) -> List<Text> {
  owner.send(Server.people.list()).filter(it => it.is_invited).map(it => it.name).sorted()
}

test "disabling an owner ends their invitations for good, and nobody else's" {
  play(() => {
    (owner, bea) = (signed_in("owner"), invited("bea", :owner))
    (x, y, z) = (invite(bea, "x", :owner), invite(bea, "y"), invite(owner, "z"))
    owner.send(Server.people.set_disabled(id_of(owner, "bea"), true))
    expect still_invited(owner) == ["z"]
    expect not joins_by(x) and not joins_by(y)

    // Within ten minutes of an invitation, nobody would be sent another link.
    wait(11m)
    since = checkpoint()
    for name in ["x", "y"] {
      anonymous().send(Server.reset.send_link("{name}@example.com"))
    }

    wait(1m)
    expect since.outgoing_calls("MAIL x@example.com").is_empty()
    expect since.outgoing_calls("MAIL y@example.com").is_empty()
    expect joins_by(z)

    owner.send(Server.people.set_disabled(id_of(owner, "bea"), false))
    expect not joins_by(x)
    new_x = invite(owner, "x")
    expect not joins_by(x) and joins_by(new_x)
    expect signed_in("x").send(Server.account.me()).role is :developer
  })
}

test "demoting an owner ends the invitations that they sent last, and whoever has joined stays" {
  play(() => {
    (owner, bea) = (signed_in("owner"), invited("bea", :owner))
    (x, y, _) = (invite(bea, "x"), invite(bea, "y"), invite(bea, "z"))
    expect joins_by(y)
    z = invite(owner, "z")
    owner.send(Server.people.set_role(id_of(owner, "bea"), :owner))
    expect still_invited(owner) == ["x", "z"]

    owner.send(Server.people.set_role(id_of(owner, "bea"), each(:developer, :observer)))
    expect not joins_by(x)
    expect signed_in("y").send(Server.account.me()).name == "y"
    expect joins_by(z)
  })
}
