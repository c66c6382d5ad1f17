// The rules for the shares and the balances. They do their own sums, to check the ledger's.
part of state

fn only_owner_sets_shares(before: State, after: State, edit tx: Tx) {
  holds = is_owner(tx) or after.shares == before.shares
  kept = tx.keeps_rule("only the owner sets the shares", holds)
  proved require kept
}

fn only_owner_adjusts(before: State, after: State, edit tx: Tx) {
  holds = is_owner(tx) or makes_no_adjustment(before, after)
  kept =
    tx.keeps_rule("only the owner makes an adjustment, or hands back a closed period's task", holds)
  proved require kept
}

fn makes_no_adjustment(before: State, after: State) -> Bool {
  Kind.all.all(
    kind => after.ledger.account(kind).adjustments == before.ledger.account(kind).adjustments
  )
    and after.tasks.all_changes(before.tasks, (_, old_task, new_task) => {
      turn = old_task?.turn() else return true
      turn.period == before.open_period() or new_task?.turn() is not none
    })
}

// ## Invariants

// A new board's total is 0.
fn balances_cancel_out(before: State, after: State, edit checks: saved_state.Checks) {
  holds = after.ledger.total_owed() == before.ledger.total_owed()
  kept = checks.keeps_rule("what's owed is what others are ahead by", holds)
  proved require kept
}

fn accounts_sum_the_tasks(before: State, after: State, edit checks: saved_state.Checks) {
  holds = account_adds_up(before, after, :legal)
    and account_adds_up(before, after, :service)
    and account_adds_up(before, after, :upkeep)
  kept = checks.keeps_rule("the accounts are the sum of the tasks taken", holds)
  proved require kept
}

// The open period's due and taken count just its own tasks, so a new period's start from 0.
fn account_adds_up(before: State, after: State, kind: Kind) -> Bool {
  period = after.open_period()
  was = if before.open_period() == period { before.ledger.account(kind) } else { Account {} }
  now = after.ledger.account(kind)
  spent = after.tasks.total_change(before.tasks, task => {
    if task.turn()?.period == period { points_spent(task, kind) } else { 0 }
  })

  earned = after.tasks.total_change(before.tasks, task => {
    if task.turn()?.period == period { amount_earned(task, kind) } else { 0 }
  })

  spent == i128(now.spent_points) - i128(was.spent_points)
    and earned == i128(now.earned) - i128(was.earned)
}

fn balances_sum_all_periods(before: State, after: State, edit checks: saved_state.Checks) {
  holds = balance_adds_up(before, after, :legal)
    and balance_adds_up(before, after, :service)
    and balance_adds_up(before, after, :upkeep)
  kept =
    checks.keeps_rule("a balance is what all the tasks left, less what closes wrote off", holds)
  proved require kept
}

// This counts the tasks of every period, so it's also what makes an adjustment a whole one.
fn balance_adds_up(before: State, after: State, kind: Kind) -> Bool {
  from_tasks = after.tasks.total_change(before.tasks, task => {
    amount_earned(task, kind) - 100 * points_spent(task, kind)
  })

  written_off = after.periods.total_change(before.periods, period => period.written_off(kind))
  from_tasks - written_off == i128(after.ledger.owed(kind)) - i128(before.ledger.owed(kind))
}

fn points_spent(task: Task, kind: Kind) -> Int {
  if task.turn() is not none and task.details.kind == kind { task.details.points } else { 0 }
}

fn amount_earned(task: Task, kind: Kind) -> Hundredths {
  task.details.points * (task.turn()?.shares.percent(kind) else 0)
}
