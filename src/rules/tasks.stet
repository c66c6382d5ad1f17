// The rules for adding and editing tasks.
part of state

fn observer_changes_nothing(before: State, after: State, edit tx: Tx) {
  is_untouched = after.tasks.all_changes(before.tasks, (_, _, _) => false)
    and after.log.all_changes(before.log, (_, _, _) => false)
  kept = tx.keeps_rule("an observer changes nothing", is_developer(tx) or is_untouched)
  proved require kept
}

fn new_task_goes_last(before: State, after: State, edit tx: Tx) {
  holds = after.tasks.all_changes(before.tasks, (number, old_task, new_task) => {
    task = new_task else return false
    match old_task {
      some(was) => task.author_id == was.author_id
      none => number == before.tasks.size() + 1 and task.author_id == tx.user_id
    }
  })

  kept = tx.keeps_rule("a new task goes last, and none is deleted", holds)
  proved require kept
}

fn developer_edits_own_task(before: State, after: State, edit tx: Tx) {
  holds = is_owner(tx) or after.tasks.all_changes(before.tasks, (_, old_task, new_task) => {
    (some(was), some(task)) = (old_task, new_task) else return true
    if task.details == was.details and task.stage is not :withdrawn { return true }
    was.author_id == tx.user_id and was.stage is :waiting and was.urgency is none
  })

  kept = tx.keeps_rule("a developer edits or withdraws only their own task", holds)
  proved require kept
}

fn taken_task_is_only_corrected(before: State, after: State, edit tx: Tx) {
  holds = after.tasks.all_changes(before.tasks, (_, old_task, new_task) => {
    (some(was), some(task)) = (old_task, new_task) else return true
    if was.turn() is none { return true }
    task.details == Details { ..was.details, points: task.details.points }
      and task.urgency == was.urgency
      and (task.details.points == was.details.points or (is_owner(tx) and task.stage == was.stage))
  })

  kept =
    tx.keeps_rule("a task that's taken is only edited by an owner's correction of its size", holds)
  proved require kept
}

fn newer_work_locks_title(before: State, after: State, edit tx: Tx) {
  holds = is_owner(tx) or after.tasks.all_changes(before.tasks, (number, old_task, new_task) => {
    (some(was), some(task)) = (old_task, new_task) else return true
    task.details.title == was.details.title
      or not before.has_newer_waiting(was.details.kind, number)
  })

  kept =
    tx.keeps_rule("a developer can't retitle a task that has newer work waiting behind it", holds)
  proved require kept
}

// Nothing but an owner's resizing marks a task, and nothing takes the mark off.
fn owners_size_is_locked(before: State, after: State, edit tx: Tx) {
  holds = after.tasks.all_changes(before.tasks, (_, old_task, new_task) => {
    task = new_task else return true
    was = old_task else return not task.was_resized_by_owner
    if task.details.points == was.details.points {
      task.was_resized_by_owner == was.was_resized_by_owner
    } else {
      task.was_resized_by_owner == is_owner(tx) and (is_owner(tx) or not was.was_resized_by_owner)
    }
  })

  kept = tx.keeps_rule("only the owner changes an owner's size", holds)
  proved require kept
}
