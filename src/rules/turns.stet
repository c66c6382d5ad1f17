// The rules for a task that has been taken: who holds it, and who finishes it or hands it back.
part of state

fn taken_task_keeps_its_turn(before: State, after: State, edit tx: Tx) {
  holds = after.tasks.all_changes(before.tasks, (_, old_task, new_task) => {
    (some(old_turn), some(new_turn)) = (old_task?.turn(), new_task?.turn()) else return true
    new_turn == old_turn
  })

  kept = tx.keeps_rule("a task that's taken keeps its developer and its turn", holds)
  proved require kept
}

fn developer_moves_own_turn(before: State, after: State, edit tx: Tx) {
  holds = is_owner(tx) or after.tasks.all_changes(before.tasks, (_, old_task, new_task) => {
    turn = old_task?.turn() else return true
    turn.developer_id == tx.user_id
      and (new_task?.turn() is not none or not before.has_later_turn(turn))
  })

  kept =
    tx.keeps_rule("a developer moves only their own task, and hands back only their latest", holds)
  proved require kept
}

// Not even an owner may make a finished task look unfinished, or its developer could hand it back.
fn only_owner_refunds_finished_work(before: State, after: State, edit tx: Tx) {
  holds = after.tasks.all_changes(before.tasks, (_, old_task, new_task) => {
    (some(was), some(task)) = (old_task, new_task) else return true
    was.stage is not (:done(_) | :reopened(_))
      or task.stage is :done(_) | :reopened(_)
      or (is_owner(tx) and task.turn() is none)
  })

  kept = tx.keeps_rule("only the owner takes finished work out of the accounts", holds)
  proved require kept
}
