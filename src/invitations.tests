// An invitation lasts only while whoever sent it is an owner who can sign in.
import calls { Edit }
import tasks
import test_tabs { css }
import server/scenarios { TestClient, anonymous, checkpoint, kill, start, wait }
import ../share/roles { Role }
import ./account
import ./activity
import ./helpers {
  column, id_of, invite, invited, joins_by, lines_since, mailed_code, mark_log, signed_in,
}
import ./main { play }
import ./people
import ./reset

with scenarios

fn role_of(name: Str) -> Role { signed_in(name).send(Server.account.me()).role }

fn still_invited(owner: TestClient) -> List<Text> {
  owner.send(Server.people.list()).filter(it => it.is_invited).map(it => it.name).sorted()
}

test "disabling an owner ends their invitations for good, and nobody else's" {
  play(() => {
    (owner, bea) = (signed_in("owner"), invited("bea", :owner))
    (x, y, z) = (invite(bea, "x", :owner), invite(bea, "y"), invite(owner, "z"))
    owner.send(Server.people.set_disabled(id_of(owner, "bea"), true))
    expect still_invited(owner) == ["z"]
    expect not joins_by(x) and not joins_by(y)

    // Within ten minutes of an invitation, nobody would be sent another link.
    wait(11m)
    since = checkpoint()
    for name in ["x", "y"] {
      anonymous().send(Server.reset.send_link("{name}@example.com"))
    }

    wait(1m)
    expect since.outgoing_calls("MAIL x@example.com").is_empty()
    expect since.outgoing_calls("MAIL y@example.com").is_empty()
    expect joins_by(z)

    owner.send(Server.people.set_disabled(id_of(owner, "bea"), false))
    expect not joins_by(x)
    new_x = invite(owner, "x")
    expect not joins_by(x) and joins_by(new_x)
    expect signed_in("x").send(Server.account.me()).role is :developer
  })
}

test "demoting an owner ends the invitations that they sent last, and whoever has joined stays" {
  play(() => {
    (owner, bea) = (signed_in("owner"), invited("bea", :owner))
    (x, y, _) = (invite(bea, "x"), invite(bea, "y"), invite(bea, "z"))
    expect joins_by(y)
    z = invite(owner, "z")
    owner.send(Server.people.set_role(id_of(owner, "bea"), :owner))
    expect still_invited(owner) == ["x", "z"]

    owner.send(Server.people.set_role(id_of(owner, "bea"), each(:developer, :observer)))
    expect not joins_by(x)
    expect signed_in("y").send(Server.account.me()).name == "y"
    expect joins_by(z)
  })
}

test "an invitee who joins by a link for a forgotten password has accepted" with test_tabs {
  play(() => {
    (owner, bea) = (signed_in("owner"), invited("bea", :owner))
    invitation = invite(bea, "x")
    wait(1h)
    (log, since) = (mark_log(owner), checkpoint())
    anonymous().send(Server.reset.send_link("x@example.com"))
    expect joins_by(mailed_code("x", since))
    expect not joins_by(invitation) and lines_since(log) == 0

    owner.send(Server.people.set_disabled(id_of(owner, "bea"), true))
    expect role_of("x") is :developer and lines_since(log) == 1
    tab = owner.open_tab("/people")
    expect column(tab, "Invited by") == ["Product owner", "", "bea"]
    expect tab.texts(css("td .badge")) == ["Disabled"]
  })
}

test "an invitee's role can't be changed until they've accepted" with test_tabs {
  play(() => {
    (owner, bea) = (signed_in("owner"), invited("bea", :owner))
    x = invite(owner, "x", :observer)
    for person in [copy bea, copy owner] {
      expect person.send(Server.people.set_role(id_of(owner, "x"), :owner)) fails e
        and e.message
          == "They haven't accepted yet. To change their role, send the invitation again."
    }

    tab = bea.open_tab("/people")
    tab.click("Manage x@example.com")
    expect tab.texts(css("[role=menuitem]")) == ["Rename", "Disable account", "Withdraw invitation"]

    owner.send(Server.people.set_disabled(id_of(owner, "bea"), true))
    expect joins_by(x) and role_of("x") is :observer
    owner.send(Server.people.set_role(id_of(owner, "x"), :developer))
    expect role_of("x") is :developer
  })
}

test "Team says that an owner's invitations will end, before it removes them" with test_tabs {
  play(() => {
    owner = signed_in("owner")
    _ = invite(invited("bea", :owner), "x")
    tab = owner.open_tab("/people")
    (choice, question, accept) = each(
      ("Disable account", "Disable bea's account?", "Disable it"),
      ("Make developer", "Change bea's role to developer?", "Change it"),
      ("Make observer", "Change bea's role to observer?", "Change it"),
    )

    for answer in ["Cancel", accept] {
      expect tab.is_visible("x@example.com")
      tab.click("Manage bea@example.com")
      tab.click(choice)
      expect tab.is_visible(question)
      expect tab.is_visible(
        "Any invitations that they've sent will end. People who have already accepted will stay."
      )
      expect still_invited(owner) == ["x"]
      tab.click(answer)
    }

    expect not tab.is_visible("x@example.com")
  })
}

test "an invitation that has expired, or whose account is disabled, ends with the rest" {
  play(() => {
    (owner, bea) = (signed_in("owner"), invited("bea", :owner))
    _ = invite(bea, "x", :owner)
    wait(200h)
    y = invite(bea, "y", :owner)
    bea.send(Server.people.set_disabled(id_of(bea, "y"), true))
    owner.send(Server.people.set_disabled(id_of(owner, "bea"), true))
    expect owner.send(Server.people.list()).map(it => it.name).sorted() == ["Product owner", "bea"]
    expect not joins_by(y)
  })
}

test "an invitation that's sent or accepted as its sender is removed is never left open" {
  play(() => {
    (owner, bea) = (signed_in("owner"), invited("bea", :owner))
    (x, bea_id, is_demoted) = (invite(bea, "x", :owner), id_of(owner, "bea"), each(true, false))
    simulate(only: [], () => {
      went_through = tasks.map_index(3, i => match i {
        0 => joins_by(x)
        1 => bea.post_call(Server.people.invite("y", "y@example.com", :owner)).status() == 200
        _ if is_demoted =>
          owner.post_call(Server.people.set_role(bea_id, :developer)).status() == 200
        else => owner.post_call(Server.people.set_disabled(bea_id, true)).status() == 200
      })

      expect went_through[2] and still_invited(owner).is_empty()
      expect owner.send(Server.people.list()).any(it => it.name == "x") == went_through[0]
    })
  })
}

test "who sent an invitation outlasts a restart" {
  play(() => {
    owner = signed_in("owner")
    x = invite(invited("bea", :owner), "x")
    kill()
    start([])
    owner.send(Server.people.set_disabled(id_of(owner, "bea"), true))
    expect not joins_by(x)
  })
}

// ## Any history of the team
// The model follows NOTES.md. The first owner makes the changes that name no sender.

type Sender = bea | cal
type Guest = x | y | z

type Step =
  | invite(Sender, Guest, Role)
  | invite_by_first_owner(Guest)
  | set_role(Sender, Role)
  | set_disabled(Sender, Bool)
  | set_guests_roles(Sender, Role)
  | rename(Sender, by: Sender, adds_letter: Bool)
  | withdraw(Guest)
  | accept(Guest)

// `sender` is none for the first owner.
data Link { guest: Guest, sender: Sender?, role: Role, code: Text, is_open: Bool = true }

data Model {
  roles: [Role; 2] = [:owner, :owner],
  is_disabled: [Bool; 2] = [false, false],
  links: List<Link> = [],
  joined: Map<Guest, Role> = Map(),
  names: [Text; 2] = ["bea", "cal"],

  // Who did each thing, and the log's words for it.
  log: List<(Sender?, Text)> = [
    (none, "invited “bea” as a product owner"),
    (none, "invited “cal” as a product owner"),
  ],
}

fn Model.name_of(self, sender: Sender?) -> Text {
  if sender is some(owner) { copy @names[Int(owner)] } else { "Product owner" }
}

fn Model.log_role(edit self, actor: Sender?, name: Str, was: Role, now: Role) {
  if was == now { return }
  (from, to) = (was.label.lower_ascii(), now.label.lower_ascii())
  @log.push((actor, "changed the role of “{name}” It went from {from} to {to}."))
}

fn Model.is_owner(self, sender: Sender) -> Bool {
  @roles[Int(sender)] is :owner and not @is_disabled[Int(sender)]
}

fn Model.is_invited(self, guest: Guest) -> Bool {
  @links.any(link => link.guest == guest and link.is_open)
}

fn Model.end_links(edit self, ends: fn(Link) -> Bool) {
  for edit link in @links {
    if ends(link) { link.is_open = false }
  }
}

test "links, the roles that they give and the log agree with a model, whatever the team does" (
  steps: [Step; 16],
) {
  set_time_limit(120s)
  play(() => {
    owner = signed_in("owner")
    for sender in Sender.all { _ = invited(sender.name, :owner) }
    var model = Model {}
    for at, step in steps {
      take_step(owner, edit model, step)
      for sender in Sender.all {
        if not model.is_owner(sender) { model.end_links(link => link.sender == sender) }
      }

      if at == steps.size / 2 {
        kill()
        start([])
      }

      open = model.links.filter(link => link.is_open).map(link => Text(link.guest.name))
      expect still_invited(owner) == open.sorted()
      lines = owner.send(Server.activity.latest(none)).lines.reversed()
      expect lines.map(line => Text("{line.actor} {line.verb} {line.detail}".trim()))
        == model.log.map(((actor, deed)) => "{model.name_of(actor)} {deed}")
    }

    for link in model.links { try_link(link) }
    for guest, role in model.joined { expect role_of(guest.name) == role }
    for person in owner.send(Server.people.list()) {
      link = model.links.last_where(it => it.guest.name == person.name) else continue
      expect person.invited_by == model.name_of(link.sender)
    }
  })
}

fn take_step(owner: TestClient, edit model: Model, step: Step) {
  match step {
    :invite(sender, guest, role) => {
      if model.is_owner(sender) {
        send_link(signed_in(sender.name), edit model, sender, guest, role)
      }
    }
    :invite_by_first_owner(guest) => send_link(owner, edit model, none, guest, :developer)
    :set_role(sender, role) => {
      owner.send(Server.people.set_role(id_of(owner, sender.name), role))
      model.log_role(none, model.name_of(sender), model.roles[Int(sender)], role)
      model.roles[Int(sender)] = role
    }
    :set_disabled(sender, is_disabled) => {
      owner.send(Server.people.set_disabled(id_of(owner, sender.name), is_disabled))
      if is_disabled != model.is_disabled[Int(sender)] {
        verb = if is_disabled { "disabled" } else { "enabled" }
        model.log.push((none, "{verb} “{model.name_of(sender)}”"))
      }

      model.is_disabled[Int(sender)] = is_disabled
    }
    :set_guests_roles(sender, role) => {
      if not model.is_owner(sender) { return }
      for guest in Guest.all {
        if not model.joined.has(guest) and not model.is_invited(guest) { continue }
        call = Server.people.set_role(id_of(owner, guest.name), role)
        expect signed_in(sender.name).post_call(call).status()
          == (if model.joined.has(guest) { 200 } else { 400 })
        was = model.joined.get(guest) else continue
        model.log_role(sender, guest.name, was, role)
        model.joined[guest] = role
      }
    }
    :rename(subject, actor, adds_letter) => {
      if not model.is_owner(actor) { return }
      was = model.name_of(subject)
      now = if adds_letter { "{was}s" } else { copy was }
      renaming = Server.people.rename(id_of(owner, subject.name), Edit.of(was, now))
      _ = signed_in(actor.name).send(renaming)
      whom = if subject == actor { "themselves" } else { "“{was}”" }
      if adds_letter {
        model.log.push((actor, "renamed {whom} Their name went from “{was}” to “{now}”."))
      }

      model.names[Int(subject)] = now
    }
    :withdraw(guest) => {
      if not model.is_invited(guest) { return }
      owner.send(Server.people.withdraw(id_of(owner, guest.name)))
      model.log.push((none, "withdrew the invitation to “{guest.name}”"))
      model.end_links(link => link.guest == guest)
    }
    :accept(guest) => {
      latest = model.links.last_where(link => link.guest == guest) else return
      try_link(latest)
      if latest.is_open { model.joined[guest] = latest.role }
      model.end_links(link => link.guest == guest)
    }
  }
}

fn try_link(link: Link) {
  expect joins_by(link.code) == link.is_open
  if link.is_open { expect role_of(link.guest.name) == link.role }
}

fn send_link(client: TestClient, edit model: Model, sender: Sender?, guest: Guest, role: Role) {
  if model.joined.has(guest) { return }
  model.log.push(
    (
      sender,
      match model.links.last_where(link => link.guest == guest and link.is_open) {
        some(earlier) =>
          "invited “{guest.name}” again, as {a(role)} They had been invited as {a(earlier.role)}."
        none => "invited “{guest.name}” as {a(role)}"
      },
    )
  )

  model.end_links(link => link.guest == guest)
  model.links.push(Link { guest, sender, role, code: invite(client, guest.name, role) })
}

fn a(role: Role) -> Str { ["an observer", "a developer", "a product owner"][Int(role)] }
