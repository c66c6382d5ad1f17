// The rules that every change has to follow, whichever mutation makes it. Each is checked as the
// change is saved, and proved for every mutation. state.tests breaks each of them on purpose.
part of state

pub State is saved_state.Stored {
  keeps_members = true
  keeps_jobs = true
  staff_role = Role.owner.rank  // The lowest rank for an export that takes `Staff`.

  fn rules(before: State, after: State, edit tx: Tx) {
    // A new table won't compile until it's listed here.
    State { names, tasks, log } = after
    is_owner = tx.role >= Role.owner.rank

    only_own_name = names.all_changes(before.names, (id, _, _) => id == tx.user_id)
    kept_names = tx.keeps_rule("only the owner names someone else", is_owner or only_own_name)
    proved require kept_names

    no_task_changed = tasks.all_changes(before.tasks, (_, _, _) => false)
    kept_observers = tx.keeps_rule(
      "an observer changes no task",
      tx.role >= Role.developer.rank or no_task_changed,
    )
    proved require kept_observers

    kept_ages =
      tx.keeps_rule("a new task goes last, and none is deleted", keeps_ages(before, after, tx))
    proved require kept_ages

    kept_logged = tx.keeps_rule("every change is logged", is_logged(before, after))
    proved require kept_logged

    only_adds_own = log.all_changes(before.log, (_, old_entry, entry) => {
      old_entry is none and entry?.actor_id == tx.user_id
    })

    kept_log = tx.keeps_rule("the log is never rewritten or forged", only_adds_own)
    proved require kept_log
  }
}

fn keeps_ages(before: State, after: State, tx: Tx) -> Bool {
  after.tasks.all_changes(before.tasks, (number, old_task, new_task) => {
    task = new_task else return false
    match old_task {
      some(was) => task.author_id == was.author_id
      none => number == before.tasks.size() + 1 and task.author_id == tx.user_id
    }
  })
}

fn is_logged(before: State, after: State) -> Bool {
  number = before.next_entry_number()
  entry = if before.log.has(number) { none } else { after.log.get(number) }
  after.tasks.all_changes(before.tasks, (task_number, _, _) => entry?.task_number == task_number)
}
