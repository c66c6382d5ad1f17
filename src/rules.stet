// The rules that every change has to follow, whichever mutation makes it. Each is checked as the
// change is saved, and proved for every mutation.
//
// This only lists them. Each is a function in its subject's file, and the tests beside that file
// break them on purpose, in the same order. A change that breaks several is refused for the first.
part of state

pub State is saved_state.Stored {
  keeps_members = true
  keeps_jobs = true
  staff_role = Role.owner.rank  // The lowest rank for an export that takes `Staff`.

  fn rules(before: State, after: State, edit tx: Tx) {
    // A new table won't compile until it's listed here.
    State { names: _, invitations: _, tasks: _, log: _, periods: _, shares: _, ledger: _ } = after

    // Each rule's `proved require` is for the mutations to prove, and only reaches them through a
    // function that has such a line itself.
    proved require true

    // rules/team.stet
    only_owner_renames(before, after, edit tx)
    invitation_belongs_to_sender(before, after, edit tx)
    team_change_is_logged(before, after, edit tx)

    // rules/tasks.stet
    observer_changes_nothing(before, after, edit tx)
    new_task_goes_last(before, after, edit tx)
    developer_edits_own_task(before, after, edit tx)
    taken_task_is_only_corrected(before, after, edit tx)
    newer_work_locks_title(before, after, edit tx)
    owners_size_is_locked(before, after, edit tx)

    // rules/order.stet
    task_is_taken_in_turn(before, after, edit tx)
    only_owner_overrides_order(before, after, edit tx)
    push_goes_last(before, after, edit tx)

    // rules/turns.stet
    taken_task_keeps_its_turn(before, after, edit tx)
    developer_moves_own_turn(before, after, edit tx)
    only_owner_refunds_finished_work(before, after, edit tx)

    // rules/accounts.stet
    only_owner_sets_shares(before, after, edit tx)
    only_owner_adjusts(before, after, edit tx)

    // rules/periods.stet
    closed_period_never_changes(before, after, edit tx)
    only_owner_closes(before, after, edit tx)
    close_keeps_figures(before, after, edit tx)
    close_only_writes_off(before, after, edit tx)
    period_brings_forward_carry(before, after, edit tx)

    // rules/log.stet
    change_is_logged(before, after, edit tx)
    log_is_never_rewritten(before, after, edit tx)
    new_entry_goes_last(before, after, edit tx)
    changed_task_gets_new_revision(before, after, edit tx)
  }

  // These are also checked as the server starts, on the rows that another build saved.
  fn invariants(before: State, after: State, edit checks: saved_state.Checks) {
    proved require true  // as in `rules`

    // rules/order.stet
    urgent_place_is_its_push(before, after, edit checks)

    // rules/accounts.stet
    balances_cancel_out(before, after, edit checks)  // Whatever breaks this also breaks the next.
    accounts_sum_the_tasks(before, after, edit checks)
    balances_sum_all_periods(before, after, edit checks)
  }
}

fn is_developer(tx: Tx) -> Bool { tx.role >= Role.developer.rank }
fn is_owner(tx: Tx) -> Bool { tx.role >= Role.owner.rank }
