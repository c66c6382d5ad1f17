// The rules for people's names and invitations. A rule can't compare members' records, so
// people.stet has the claims about roles and disabling.
part of state

fn only_owner_renames(before: State, after: State, edit tx: Tx) {
  // The first owner's account is given its name as it's made.
  is_first_name =
    after.names.all_changes(before.names, (id, was, _) => id == tx.user_id and was is none)
  kept = tx.keeps_rule("only the owner renames people", is_owner(tx) or is_first_name)
  proved require kept
}

// Only its invitee accepts an invitation, and that leaves its sender on record.
fn invitation_belongs_to_sender(before: State, after: State, edit tx: Tx) {
  holds = after.invitations.all_changes(before.invitations, (invitee_id, was, new_invitation) => {
    invitation = new_invitation else return is_owner(tx)
    if invitation.is_accepted {
      invitee_id == tx.user_id and was?.sender_id == invitation.sender_id
    } else {
      is_owner(tx) and invitation.sender_id == tx.user_id
    }
  })

  kept = tx.keeps_rule("an invitation belongs to the owner who sent it", holds)
  proved require kept
}

fn team_change_is_logged(before: State, after: State, edit tx: Tx) {
  event = new_entry(before, after)?.event
  holds = after.invitations.all_changes(before.invitations, (id, _, invitation) => {
    invitation?.is_accepted != false or is_invitation_of(id, event, after)
  })
    and after.names.all_changes(before.names, (id, old_name, new_name) => {
      name = new_name else return true
      is_invitation_of(id, event, after) or match old_name {
        some(was) => was == name or event == Event.team_changed(id, was, :renamed(name))
        none => id == tx.user_id
      }
    })

  kept = tx.keeps_rule("every invitation and renaming is logged", holds)
  proved require kept
}

fn is_invitation_of(id: Str, event: Event?, after: State) -> Bool {
  event is some(:team_changed(subject_id, name, :invited(_) | :invited_again(..)))
    and subject_id == id
    and after.names.get(id) == name
}
