import ../saved_task { Stage, Urgency }

test "an observer changes nothing" {
  expect broken_by("vic", (db, _) => db.tasks.put(6, task_by("vic")))
    == "an observer changes nothing"
  expect broken_by_saving("vic", 6, task_by("vic")) == "an observer changes nothing"
  expect broken_by("vic", (db, tx) => db.record(tx, 1, :finished)) == "an observer changes nothing"
}

test "a new task goes last, and none is deleted" {
  rule = "a new task goes last, and none is deleted"
  last = sample().tasks.size() + 1
  expect broken_by_saving("bo", last, task_by("bo")) is none
  expect broken_by_saving("bo", each(0, 1, last + 1), task_by("bo")) == rule
  expect broken_by_saving("bo", last, task_by("ann")) == rule
  expect broken_by("pat", (db, _) => db.tasks.remove(1)) == rule
}

test "a developer edits or withdraws only their own task" {
  rule = "a developer edits or withdraws only their own task"
  changed = each(
    Task { ..task_by("ann"), stage: :withdrawn },
    Task { ..task_by("ann"), details: Details { ..patch, notes: "By May" } },
  )
  expect broken_by_saving(each("ann", "pat"), 1, changed) is none
  expect broken_by_saving("bo", each(1, 4), changed) == rule
  expect broken_by_saving("bo", 1, sized(21, by_owner: false)) == rule
}

test "an author can't put back, edit or withdraw a task that has been pushed ahead" {
  var before = sample()
  before.save_task(
    saved_state.fake_tx("pat", Moment.epoch()),
    1,
    urgent_at(2),
    :pushed_ahead("Now"),
  )
  editing = "a developer edits or withdraws only their own task"
  for (task, rule) in [
    (task_by("ann"), "only the owner overrides the order"),
    (Task { ..urgent_at(2), stage: :withdrawn }, editing),
    (Task { ..urgent_at(2), details: Details { ..patch, points: 21 } }, editing),
  ] {
    expect broken_from(before, "ann", (db, tx) => db.save_task(tx, 1, task, :put_back)) == rule
  }
}

test "an author can't edit a task that has been withdrawn" {
  resized = Task { ..task_by("ann"), stage: :withdrawn, details: Details { ..patch, points: 21 } }
  expect broken_by_saving("ann", 5, resized) == "a developer edits or withdraws only their own task"
}

test "a task that's taken is only edited by an owner's correction of its size" {
  rule = "a task that's taken is only edited by an owner's correction of its size"
  expect broken_by_saving("pat", 3, corrected_task()) is none
  expect broken_by_saving("bo", 3, Task { ..corrected_task(), was_resized_by_owner: false })
    == "a developer edits or withdraws only their own task"
  for task in [taken_by("bo"), corrected_task()] {
    for changed in [
      Task { ..task, details: Details { ..task.details, kind: :legal } },
      Task { ..task, details: Details { ..task.details, title: "Upgrade" } },
      Task { ..task, details: Details { ..task.details, notes: "By May" } },
      Task { ..task, urgency: Urgency { reason: "Now", entry_number: 2 } },
    ] {
      expect broken_by_saving("pat", 3, changed) == rule
    }
  }

  stage = each(:waiting, Stage.done(taken_by("bo").turn() else never))
  expect broken_by_saving("pat", 3, Task { ..corrected_task(), stage }) == rule
}

test "a developer can't retitle a task that has newer work waiting behind it" {
  rule = "a developer can't retitle a task that has newer work waiting behind it"
  renamed = Task { ..task_by("ann"), details: Details { ..patch, title: "Upgrade" } }
  expect broken_by_saving("ann", 1, renamed) == rule
  expect broken_by_saving("pat", 1, renamed) is none

  // The tasks after this one have been taken or withdrawn.
  expect broken_by_saving("ann", 2, renamed) is none
}

fn sized(points: Points, by_owner: Bool) -> Task {
  Task { ..task_by("ann"), details: Details { ..patch, points }, was_resized_by_owner: by_owner }
}

test "only the owner changes an owner's size" {
  rule = "only the owner changes an owner's size"
  expect broken_by_saving("ann", 1, sized(5, by_owner: false)) is none
  expect broken_by_saving("pat", 1, sized(5, by_owner: true)) is none
  expect broken_by_saving("pat", 1, sized(5, by_owner: false)) == rule
  expect broken_by_saving("pat", 1, sized(3, by_owner: true)) == rule
  expect broken_by_saving("ann", each(1, 6), sized(5, by_owner: true)) == rule

  var before = sample()
  before.tasks.put(1, sized(13, by_owner: true))
  for (user_id, task, is_kept) in [
    ("pat", sized(3, by_owner: true), true),
    ("ann", sized(13, by_owner: true), true),
    ("ann", sized(3, by_owner: true), false),
    ("ann", sized(3, by_owner: false), false),
    ("ann", sized(13, by_owner: false), false),
    ("pat", sized(13, by_owner: false), false),
  ] {
    broken = broken_from(before, user_id, (db, tx) => save_with_accounts(edit db, tx, 1, task))
    expect if is_kept { broken is none } else { broken == rule }
  }
}
