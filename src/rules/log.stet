// The rules for the log. team.stet has the one that logs changes to the team.
part of state

fn change_is_logged(before: State, after: State, edit tx: Tx) {
  entry = new_entry(before, after)
  holds = after.tasks.all_changes(before.tasks, (number, _, _) => entry?.task_number == number)
    and (after.shares == before.shares or entry?.event == Event.shares_set(after.shares))
    and after.periods.all_changes(before.periods, (_, _, new_period) => {
      (some(closed), some(:period_closed(name, carried, written_off))) =
        (new_period, entry?.event) else return false
      name == closed.name
        and carried == closed.carried
        and Kind.all.all(kind => written_off.get(kind) == closed.written_off(kind))
    })

  kept = tx.keeps_rule("every change is logged", holds)
  proved require kept
}

fn new_entry(before: State, after: State) -> Entry? {
  number = before.next_entry_number()
  if before.log.has(number) { none } else { after.log.get(number) }
}

fn log_is_never_rewritten(before: State, after: State, edit tx: Tx) {
  holds = after.log.all_changes(before.log, (_, old_entry, entry) => {
    old_entry is none and entry?.actor_id == tx.user_id
  })

  kept = tx.keeps_rule("the log is never rewritten or forged", holds)
  proved require kept
}

fn new_entry_goes_last(before: State, after: State, edit tx: Tx) {
  holds = after.log.all_changes(before.log, (number, _, entry) => {
    before.log.size() < number <= after.log.size() and entry?.at == tx.now
  })

  kept = tx.keeps_rule("a new entry goes last, with its true time", holds)
  proved require kept
}

// The log only grows, so a task never returns to a revision that an old screen has.
fn changed_task_gets_new_revision(before: State, after: State, edit tx: Tx) {
  holds = after.tasks.all_changes(before.tasks, (_, _, task) => {
    task?.revision == before.next_entry_number()
  })

  kept = tx.keeps_rule("a changed task gets a new revision", holds)
  proved require kept
}
