// What a product owner does to other people's accounts. Owners can demote or disable each other,
// but not themselves, so one is always left. Only an owner can call an export that takes `Staff`.
//
// Nothing here sets a password or an address, since whoever can do that can sign in as anyone, and
// read what's private to them. People choose their own passwords, by a link that's mailed to them.
import calls { Edit }
import fields
import server/backend { After, Staff, Tx }
import server/members
import server/password_reset
import ../share/roles { Role }
import ./account { UserName }
import ./account_mail
import ./promises { ended_invitations, left_board_alone, logged, logged_change }
import ./state { database, Invitation, State, TeamChange }

const gone = "They're no longer on the team."

// If the role went to whoever joined first, a stranger could take over a new server. If no owner
// can sign in, a new ADMIN_EMAIL adds another, who can then disable the old ones.
pub fn add_first_owner() {
  members.add_admin_from_env_with(
    "ADMIN_EMAIL",
    "ADMIN_PASSWORD",
    database,
    Role.owner.rank,
    (draft, owner) => { draft.state.names.insert(owner.id, "Product owner") },
  )
}

// `invited_by` is empty if nobody invited them, or that wasn't recorded.
pub data Person {
  key id: Text,
  name: Text,
  email: Text,
  role: Role,
  invited_by: Text,
  is_invited: Bool,
  is_disabled: Bool,
  may_change: Bool,
}

pub Person is fields.Fields

export query list(staff: Staff) -> List<Person> {
  database.members().list().items.map(member => Person {
    id: member.id,
    name: account.name_of(database.state(), member.id),
    email: member.name,
    role: roles.with_rank(member.role),
    invited_by: inviter_of(database.state(), member.id),
    is_invited: member.invited,
    is_disabled: member.disabled,
    may_change: member.id != staff.id,
  })
}

fn inviter_of(db: State, id: Str) -> Text {
  db.invitations.get(id).map(invitation => account.name_of(db, invitation.sender_id)) else ""
}

// Adds a member, and mails them a link. Until they've used it, inviting them again sends a new one.
// Checking the mail settings needs a port, which a transaction can't use. So this returns `After`,
// and InviteRequest's `save` is the transaction.
export mutation invite(
  _: Staff,
  name: UserName,
  email: Text,
  role: Role,
) -> After<InviteRequest, ()> {
  account_mail.check_can_send()
  After(InviteRequest { name, email, role })
}

data InviteRequest { name: UserName, email: Text, role: Role }

InviteRequest is backend.Change {
  fn save(self, staff: Staff, edit db: State, edit tx: Tx) {
    claim left_board_alone(old db, db)
    claim if succeeds {
      any password_reset.invite(_, _, _, _) returned invitee {
        db.invitations.row(invitee.id)?.sender_id == tx.user_id
          and db.invitations.differs_only_at((old db).invitations, invitee.id)
          and tx.members.new_roles().last() == members.NewRole { id: invitee.id, role: @role.rank }
      }
    }

    claim if succeeds {
      any password_reset.invite(_, _, _, _) returned invitee {
        logged(
          old db,
          db,
          none,
          :team_changed(invitee.id, @name, match (old db).names.row(invitee.id) {
            some(was_name) => :invited_again(@role, roles.with_rank(invitee.role), was_name)
            none => :invited(@role)
          }),
        )
      }
    }

    member = password_reset.invite(edit tx, @email, members.as_staff(staff), database)
    members.set_role(edit tx, member.id, @role.rank, members.as_staff(staff), database)
    change: TeamChange = match db.names.get(member.id) {
      some(was_name) => :invited_again(@role, roles.with_rank(member.role), was_name)
      none => :invited(@role)
    }

    db.names.put(member.id, @name)
    db.invitations.put(member.id, Invitation { sender_id: tx.user_id })
    db.record_team_change(tx, member.id, change)
  }
}

// Removes someone who hasn't accepted, which ends their link and frees their address.
export mutation withdraw(staff: Staff, edit db: State, edit tx: Tx, id: Text) {
  claim left_board_alone(old db, db)
  claim if succeeds {
    logged_change(old db, db, id, TeamChange.invitation_withdrawn)
  }

  db.record_team_change(tx, id, :invitation_withdrawn)
  end_invitation(staff, edit db, edit tx, id)
}

fn end_invitation(staff: Staff, edit db: State, edit tx: Tx, invitee_id: Str) {
  members.withdraw_invitation(edit tx, invitee_id, members.as_staff(staff), database)
  db.names.remove(invitee_id)
  db.invitations.remove(invitee_id)
}

// Otherwise an owner who has been removed could get back in, by inviting another of their
// addresses.
fn end_invitations_from(staff: Staff, edit db: State, edit tx: Tx, sender_id: Str) {
  claim if succeeds { ended_invitations(old db, db, sender_id) }

  invitee_ids = db.invitations.all_with_key(it => it.sender, sender_id).keys()
  for done, invitee_id in invitee_ids {
    invariant every id: Text {
      db.invitations.row(id)
        == (if invitee_ids[..done].has(id) { none } else { (old db).invitations.row(id) })
    }

    end_invitation(staff, edit db, edit tx, invitee_id)
  }
}

// Only an owner renames people, and that's logged, since a new name can pass as someone else's.
export mutation rename(
  _: Staff,
  edit db: State,
  edit tx: Tx,
  id: Text,
  change: Edit<UserName>,
) -> UserName {
  spec sent = change.stand_in()
  claim left_board_alone(old db, db)
  claim succeeds == ((old db).names.row(id) == sent.was)
  claim if succeeds {
    db.names.row(id) == sent.now and db.names.differs_only_at((old db).names, id)
  }

  claim if succeeds {
    logged_change(old db, db, id, if sent.now == sent.was { none } else { :renamed(sent.now) })
  }

  was = db.names.get(id) else fail calls.not_found(gone)
  name = change.over(was)
  if name != was { db.record_team_change(tx, id, :renamed(name)) }
  db.names.put(id, name)
  name
}

export mutation set_role(staff: Staff, edit db: State, edit tx: Tx, id: Text, role: Role) {
  // Only an invitation gives a role to someone who hasn't accepted.
  claim if succeeds { (old tx).members.get(id)?.invited == false }
  claim left_board_alone(old db, db)
  claim if succeeds {
    if role is :owner {
      identical(db.invitations, (old db).invitations)
    } else {
      ended_invitations(old db, db, id)
    }
  }

  claim if succeeds {
    (old tx).members.get(id) is some(was)
      and logged_change(
        old db,
        db,
        id,
        if was.role == role.rank { none } else { :role_changed(roles.with_rank(was.role), role) },
      )
  }

  member = tx.members.get(id) else fail calls.not_found(gone)
  if member.invited {
    fail calls.invalid(
      "They haven't accepted yet. To change their role, send the invitation again."
    )
  }

  members.set_role(edit tx, id, role.rank, members.as_staff(staff), database)
  if role.rank != member.role {
    db.record_team_change(tx, id, :role_changed(roles.with_rank(member.role), role))
  }

  if role is not :owner { end_invitations_from(staff, edit db, edit tx, id) }
}

// For someone who has left. They're signed out and can't sign in, and their rows stay.
export mutation set_disabled(
  staff: Staff,
  edit db: State,
  edit tx: Tx,
  id: Text,
  is_disabled: Bool,
) {
  claim left_board_alone(old db, db)
  claim if succeeds {
    if is_disabled {
      ended_invitations(old db, db, id)
    } else {
      identical(db.invitations, (old db).invitations)
    }
  }

  claim if succeeds {
    (old tx).members.get(id) is some(was)
      and logged_change(old db, db, id, match (was.disabled, is_disabled) {
        (false, true) => :disabled
        (true, false) => :enabled
        else => none
      })
  }

  member = tx.members.get(id) else fail calls.not_found(gone)
  if is_disabled != member.disabled {
    db.record_team_change(tx, id, if is_disabled { :disabled } else { :enabled })
  }

  if is_disabled {
    members.disable(edit tx, id, members.as_staff(staff), database)
    end_invitations_from(staff, edit db, edit tx, id)
  } else {
    members.enable(edit tx, id, members.as_staff(staff), database)
  }
}
