// The rules for closing a period.
part of state

fn closed_period_never_changes(before: State, after: State, edit tx: Tx) {
  holds = after.periods.all_old_rows(before.periods, _ => false)
  kept = tx.keeps_rule("a closed period never changes", holds)
  proved require kept
}

fn only_owner_closes(before: State, after: State, edit tx: Tx) {
  holds = after.periods.all_changes(before.periods, (number, _, closed) => {
    is_owner(tx)
      and number == before.open_period()
      and closed?.closer_id == tx.user_id
      and closed?.closed_at == tx.now
  })

  kept = tx.keeps_rule("only the owner closes a period, in their own name", holds)
  proved require kept
}

fn close_keeps_figures(before: State, after: State, edit tx: Tx) {
  holds = after.periods.all_changes(before.periods, (_, _, new_period) => {
    closed = new_period else return false
    closed.ledger == before.ledger
      and closed.urgent_points == before.open_figures().urgent_points
      and closed.shares == before.shares
      and after.shares == before.shares
      and after.tasks.all_changes(before.tasks, (_, _, _) => false)
  })

  kept = tx.keeps_rule("a close keeps the period's figures, and changes no task or share", holds)
  proved require kept
}

// This goes by the balances that decide the turns, and not by what the close recorded.
fn close_only_writes_off(before: State, after: State, edit tx: Tx) {
  holds = after.open_period() == before.open_period() or Kind.all.all(kind => {
    (was, now) = (before.ledger.owed(kind), after.ledger.owed(kind))
    0 <= now <= was or was <= now <= 0
  })

  kept = tx.keeps_rule("a close leaves no kind further from its share, or on the other side", holds)
  proved require kept
}

fn period_brings_forward_carry(before: State, after: State, edit tx: Tx) {
  is_same_period = after.open_period() == before.open_period()
  holds = Kind.all.all(kind => {
    brought = after.ledger.account(kind).brought_forward
    if is_same_period {
      brought == before.ledger.account(kind).brought_forward
    } else {
      after.periods.get(before.open_period())?.carried.get(kind) == brought
    }
  })

  kept = tx.keeps_rule("a period brings forward what the one before carried", holds)
  proved require kept
}
