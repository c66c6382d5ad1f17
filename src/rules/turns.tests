test "a task that's taken keeps its developer and its turn" {
  rule = "a task that's taken keeps its developer and its turn"
  expect broken_by_saving(each("cy", "pat"), 3, taken_by("cy")) == rule
  expect broken_by_saving("pat", 3, taken_by("bo", Shares { legal: 0, service: 0, upkeep: 100 }))
    == rule
}

test "a developer moves only their own task, and hands back only their latest" {
  rule = "a developer moves only their own task, and hands back only their latest"
  done = Task { ..task_by("ann"), stage: :done(taken_by("bo").turn() else never) }
  expect broken_by_saving(each("bo", "pat"), 3, done) is none
  expect broken_by_saving("ann", 3, done) == rule
  expect broken_by_saving("bo", 4, task_by("ann")) is none
  expect broken_by_saving("ann", 4, task_by("ann")) == rule
  expect broken_by_saving("bo", 3, task_by("ann")) == rule
  expect broken_by_saving("pat", 3, task_by("ann")) is none
}

test "only the owner takes finished work out of the accounts" {
  rule = "only the owner takes finished work out of the accounts"
  held = taken_by("bo", entry_number: 3)
  turn = held.turn() else never
  (done, reopened) = (Task { ..held, stage: :done(turn) }, Task { ..held, stage: :reopened(turn) })
  var before = sample()
  before.tasks.put(4, each(copy done, copy reopened))
  for (user_id, task, is_kept) in [
    ("bo", copy done, true), ("bo", copy reopened, true), ("pat", task_by("ann"), true),
    ("bo", task_by("ann"), false), ("bo", copy held, false), ("pat", copy held, false),
  ] {
    broken = broken_from(before, user_id, (db, tx) => save_with_accounts(edit db, tx, 4, task))
    expect if is_kept { broken is none } else { broken == rule }
  }
}
