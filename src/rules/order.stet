// The rules for which task is next.
part of state

fn task_is_taken_in_turn(before: State, after: State, edit tx: Tx) {
  holds = after.tasks.all_changes(before.tasks, (number, old_task, new_task) => {
    turn = new_task?.turn() else return true
    old_task?.turn() is not none
      or (before.next_ticket()?.number == number
        and new_task?.details == old_task?.details
        and turn.developer_id == tx.user_id
        and turn.shares == before.shares
        and turn.period == before.open_period()
        and turn.entry_number == before.next_entry_number())
  })

  kept = tx.keeps_rule("a task is only taken in its turn", holds)
  proved require kept
}

// A task would change its place by being pushed ahead or put back, by moving to another kind's
// queue, or by returning after it has been withdrawn.
fn only_owner_overrides_order(before: State, after: State, edit tx: Tx) {
  holds = is_owner(tx) or after.tasks.all_changes(before.tasks, (_, old_task, new_task) => {
    task = new_task else return false
    was = old_task else return task.urgency is none
    task.urgency == was.urgency
      and task.details.kind == was.details.kind
      and (was.stage is not :withdrawn or task.stage is :withdrawn)
  })

  kept = tx.keeps_rule("only the owner overrides the order", holds)
  proved require kept
}

// Urgent tasks go in the order of their places, and every earlier push's is already in the log.
fn push_goes_last(before: State, after: State, edit tx: Tx) {
  holds = after.tasks.all_changes(before.tasks, (_, old_task, new_task) => {
    urgency = new_task?.urgency else return true
    old_task?.urgency == urgency or urgency.entry_number > before.log.size()
  })

  kept = tx.keeps_rule("a push goes behind every earlier one", holds)
  proved require kept
}

// ## Invariants

// A task's place is the number of the entry that logged its push, so no two tasks share one.
fn urgent_place_is_its_push(before: State, after: State, edit checks: saved_state.Checks) {
  holds = after.tasks.all_changes(before.tasks, (number, old_task, new_task) => {
    urgency = new_task?.urgency else return true
    if old_task?.urgency == urgency { return true }
    entry = after.log.get(urgency.entry_number) else return false
    entry.task_number == number and entry.event == Event.pushed_ahead(urgency.reason)
  })

  kept = checks.keeps_rule("an urgent task's place is its push", holds)
  proved require kept
}
