// These tests break each rule in `State.rules` on purpose. The mutations never do, so nothing else
// would notice if a rule were weakened or removed. The same works for a rule that you add.

// Returns whether the rules let `user_id` make this edit, starting from a State in which Ann has
// one task.
fn is_allowed(user_id: Str, role: Int = 0, make_edit: fn(edit State)) -> Bool {
  var before = State {}
  before.tasks.insert(1, task_by("ann"))
  var after = copy before, tx = saved_state.fake_tx(user_id, Moment.epoch(), role)
  make_edit(edit after)
  saved_state.run_rules(before, after, edit tx)
  tx.broken_rule is none  // It's an Error, whose text() is the rule's message, or else its name.
}

test "only the owner can set someone else's name" {
  expect is_allowed("ann", current => current.names.put("ann", "Ann"))
  expect not is_allowed("bo", current => current.names.put("ann", "Ann"))
  expect is_allowed("bo", Role.owner.rank, current => current.names.put("ann", "Ann"))
}

test "a new task goes last, and none is deleted" {
  expect is_allowed("ann", current => current.tasks.put(2, task_by("ann")))
  expect not is_allowed("ann", current => current.tasks.put(each(0, 3), task_by("ann")))
  expect not is_allowed("ann", current => current.tasks.remove(1))
}

fn task_by(author_id: Str) -> Task {
  details = Details { title: "Patch", kind: :upkeep, points: 3 }
  Task { details, author_id, added_at: Moment.epoch() }
}
