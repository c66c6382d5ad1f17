test "only the owner renames people" {
  expect broken_by("pat", (db, tx) => {
    db.names.put("ann", "Ann")
    db.record(tx, none, :team_changed("ann", "Annie", :renamed("Ann")))
  }) is none

  expect broken_by(each("ann", "bo"), (db, _) => db.names.put("ann", "Ann"))
    == "only the owner renames people"
  expect broken_by("bo", (db, _) => db.names.put("bo", "Bo")) is none
  expect broken_by("ann", (db, _) => db.names.put("bo", "Bo")) == "only the owner renames people"
}

fn invite_cy(edit db: State) {
  db.names.put("cy", "Cy")
  db.invitations.put("cy", Invitation { sender_id: "pat" })
}

test "an invitation belongs to the owner who sent it" {
  rule = "an invitation belongs to the owner who sent it"
  expect broken_by("pat", (db, tx) => {
    invite_cy(edit db)
    db.record(tx, none, :team_changed("cy", "Cy", :invited(:observer)))
  }) is none

  expect broken_by(each("pat", "ann"), (db, _) => db.invitations.put("cy", Invitation {
    sender_id: "ann",
  })) == rule

  var before = sample()
  invite_cy(edit before)
  expect broken_from(before, "pat", (db, _) => db.invitations.remove("cy")) is none
  expect broken_from(before, each("ann", "cy"), (db, _) => db.invitations.remove("cy")) == rule
  for (user_id, sender_id, is_kept) in [
    ("cy", "pat", true), ("cy", "ann", false), ("pat", "pat", false),
  ] {
    accepted = Invitation { sender_id, is_accepted: true }
    broken = broken_from(before, user_id, (db, _) => db.invitations.put("cy", accepted))
    expect if is_kept { broken is none } else { broken == rule }
  }
}

test "every invitation and renaming is logged" {
  rule = "every invitation and renaming is logged"
  expect broken_by("pat", (db, _) => db.names.put(each("ann", "cy"), "Cy")) == rule
  expect broken_by("pat", (db, _) => db.invitations.put("cy", Invitation { sender_id: "pat" }))
    == rule
  wrong: List<Event> = [
    :team_changed("bo", "Cy", :invited(:observer)),
    :team_changed("cy", "Bo", :invited(:observer)),
    :team_changed("cy", "Cy", :enabled),
    :team_changed("bo", "Annie", :renamed("Ann")),
    :team_changed("ann", "Bo", :renamed("Ann")),
    :team_changed("ann", "Annie", :renamed("Bo")),
  ]

  for event in wrong {
    for is_renaming in [false, true] {
      expect broken_by("pat", (db, tx) => {
        if is_renaming { db.names.put("ann", "Ann") } else { invite_cy(edit db) }
        db.record(tx, none, event)
      }) == rule
    }
  }
}
