import ../saved_task { Urgency }

test "a task is only taken in its turn" {
  rule = "a task is only taken in its turn"
  user_id = each("cy", "pat")
  expect broken_by_saving(user_id, 1, taken_by(user_id)) is none
  expect broken_by_saving(user_id, 2, taken_by(user_id)) == rule
  expect broken_by_saving(user_id, 1, taken_by("bo")) == rule
  expect broken_by_saving(user_id, 1, taken_by(user_id, entry_number: 0)) == rule
  expect broken_by_saving("ann", 6, taken_by("ann")) == rule
  late = Turn { ..(taken_by(user_id).turn() else never), period: each(0, 2) }
  expect broken_by_saving(user_id, 1, Task { ..task_by("ann"), stage: :in_progress(late) }) == rule
  expect broken_by_saving("cy", 1, taken_by("cy", Shares { legal: 0, service: 0, upkeep: 100 }))
    == rule
  expect broken_by_saving("ann", 1, Task {
    ..taken_by("ann"),
    details: Details { ..patch, points: 1 },
  }) == rule
}

test "only the owner overrides the order" {
  rule = "only the owner overrides the order"
  urgent = Task { ..task_by("ann"), urgency: Urgency { reason: "Now", entry_number: 2 } }
  moved = Task { ..task_by("ann"), details: Details { ..patch, kind: :legal } }
  for (number, task) in [(2, copy urgent), (2, moved), (5, task_by("ann"))] {
    expect broken_by_saving("pat", number, task) is none
    expect broken_by_saving("ann", number, task) == rule
  }

  expect broken_by_saving("ann", 6, urgent) == rule
}

test "a push goes behind every earlier one" {
  // Pat pushed task 1 in entry 2 and task 2 in entry 3, and may have put task 1 back since.
  var before = sample()
  pat = saved_state.fake_tx("pat", Moment.epoch())
  for number in 1..=2 {
    before.save_task(pat, number, urgent_at(number + 1), :pushed_ahead("Now"))
  }

  if each(true, false) { before.save_task(pat, 1, task_by("ann"), :put_back) }

  last = before.log.size() + 1
  for (number, place) in [(1, 0), (1, 3), (2, 2), (1, last - 1), (1, last)] {
    broken = broken_from(before, "pat", (db, tx) => {
      db.save_task(tx, number, urgent_at(place), :pushed_ahead("Now"))
    })

    expect if place == last {
      broken is none
    } else {
      broken == "a push goes behind every earlier one"
    }
  }
}

test "an urgent task's place is its push" {
  expect broken_by("pat", (db, tx) => db.save_task(tx, 1, urgent_at(2), :pushed_ahead("Now")))
    is none
  rule = "an urgent task's place is its push"
  event = each(Event.put_back, Event.pushed_ahead("Another reason"))
  expect broken_by("pat", (db, tx) => db.save_task(tx, 1, urgent_at(2), event)) == rule

  // A later push would get ahead of a place that the log hasn't reached.
  expect broken_by_saving("pat", 1, urgent_at(3)) == rule

  // This place is a push of another task.
  expect broken_by("pat", (db, tx) => {
    db.save_task(tx, 1, urgent_at(3), :pushed_ahead("Now"))
    db.record(tx, 2, :pushed_ahead("Now"))
  }) == rule
}
