// The rules that every change has to follow, whichever mutation makes it. Each is checked as the
// change is saved, and proved for every mutation. state.tests breaks each of them on purpose.
part of state

pub State is saved_state.Stored {
  keeps_members = true
  keeps_jobs = true
  staff_role = Role.owner.rank  // The lowest rank for an export that takes `Staff`.

  fn rules(before: State, after: State, edit tx: Tx) {
    // A new table won't compile until it's listed here.
    State { names, invitations: _, tasks, log, periods, shares, ledger: _ } = after
    (is_developer, is_owner) = (tx.role >= Role.developer.rank, tx.role >= Role.owner.rank)

    // The first owner's account is given its name as it's made.
    is_first_name =
      names.all_changes(before.names, (id, was, _) => id == tx.user_id and was is none)
    kept_names = tx.keeps_rule("only the owner renames people", is_owner or is_first_name)
    proved require kept_names

    kept_senders = tx.keeps_rule(
      "an invitation belongs to the owner who sent it",
      keeps_senders(before, after, tx, is_owner),
    )
    proved require kept_senders

    kept_shares =
      tx.keeps_rule("only the owner sets the shares", is_owner or shares == before.shares)
    proved require kept_shares

    is_untouched = tasks.all_changes(before.tasks, (_, _, _) => false)
      and log.all_changes(before.log, (_, _, _) => false)
    kept_observers = tx.keeps_rule("an observer changes nothing", is_developer or is_untouched)
    proved require kept_observers

    kept_ages =
      tx.keeps_rule("a new task goes last, and none is deleted", keeps_ages(before, after, tx))
    proved require kept_ages

    kept_order =
      tx.keeps_rule("a task is only taken in its turn", is_taken_in_turn(before, after, tx))
    proved require kept_order

    kept_holders = tx.keeps_rule(
      "a task that's taken keeps its developer and its turn",
      keeps_turns(before, after),
    )
    proved require kept_holders

    kept_own_turns = tx.keeps_rule(
      "a developer moves only their own task, and hands back only their latest",
      is_owner or moves_own_turns(before, after, tx),
    )
    proved require kept_own_turns

    kept_finished = tx.keeps_rule(
      "only the owner takes finished work out of the accounts",
      keeps_finished_work(before, after, is_owner),
    )
    proved require kept_finished

    kept_adjustments = tx.keeps_rule(
      "only the owner makes an adjustment, or hands back a closed period's task",
      is_owner or makes_no_adjustment(before, after),
    )
    proved require kept_adjustments

    kept_overrides =
      tx.keeps_rule("only the owner overrides the order", is_owner or keeps_places(before, after))
    proved require kept_overrides

    kept_authors = tx.keeps_rule(
      "a developer edits or withdraws only their own task",
      is_owner or edits_own_tasks(before, after, tx),
    )
    proved require kept_authors

    kept_taken = tx.keeps_rule(
      "a task that's taken is only edited by an owner's correction of its size",
      only_corrects_sizes(before, after, is_owner),
    )
    proved require kept_taken

    kept_titles = tx.keeps_rule(
      "a developer can't retitle a task that has newer work waiting behind it",
      is_owner or keeps_titles(before, after),
    )
    proved require kept_titles

    kept_sizes = tx.keeps_rule(
      "only the owner changes an owner's size",
      keeps_owners_sizes(before, after, is_owner),
    )
    proved require kept_sizes

    kept_closed = tx.keeps_rule(
      "a closed period never changes",
      periods.all_old_rows(before.periods, _ => false),
    )
    proved require kept_closed

    is_own_close = periods.all_changes(before.periods, (number, _, closed) => {
      is_owner
        and number == before.open_period()
        and closed?.closer_id == tx.user_id
        and closed?.closed_at == tx.now
    })

    kept_closers = tx.keeps_rule("only the owner closes a period, in their own name", is_own_close)
    proved require kept_closers

    kept_figures = tx.keeps_rule(
      "a close keeps the period's figures, and changes no task or share",
      closes_as_it_stands(before, after),
    )
    proved require kept_figures

    kept_sides = tx.keeps_rule(
      "a close leaves no kind further from its share, or on the other side",
      only_writes_off(before, after),
    )
    proved require kept_sides

    kept_carried = tx.keeps_rule(
      "a period brings forward what the one before carried",
      brings_forward(before, after),
    )
    proved require kept_carried

    kept_logged = tx.keeps_rule("every change is logged", is_logged(before, after))
    proved require kept_logged

    kept_team_logged =
      tx.keeps_rule("every invitation and renaming is logged", logs_team(before, after, tx))
    proved require kept_team_logged

    only_adds_own = log.all_changes(before.log, (_, old_entry, entry) => {
      old_entry is none and entry?.actor_id == tx.user_id
    })

    kept_log = tx.keeps_rule("the log is never rewritten or forged", only_adds_own)
    proved require kept_log

    is_appended = log.all_changes(before.log, (number, _, entry) => {
      before.log.size() < number <= log.size() and entry?.at == tx.now
    })

    kept_sequence = tx.keeps_rule("a new entry goes last, with its true time", is_appended)
    proved require kept_sequence

    kept_pushes = tx.keeps_rule("a push goes behind every earlier one", pushes_last(before, after))
    proved require kept_pushes

    // The log only grows, so a task never returns to a revision that an old screen has.
    is_revised = tasks.all_changes(before.tasks, (_, _, task) => {
      task?.revision == before.next_entry_number()
    })

    kept_revisions = tx.keeps_rule("a changed task gets a new revision", is_revised)
    proved require kept_revisions
  }

  fn invariants(before: State, after: State, edit checks: saved_state.Checks) {
    // A new board's total is 0. This comes first, since whatever breaks it also breaks the next.
    is_balanced = after.ledger.total_owed() == before.ledger.total_owed()
    kept_balance = checks.keeps_rule("what's owed is what others are ahead by", is_balanced)
    proved require kept_balance

    adds_up = account_adds_up(before, after, :legal)
      and account_adds_up(before, after, :service)
      and account_adds_up(before, after, :upkeep)
    kept_accounts = checks.keeps_rule("the accounts are the sum of the tasks taken", adds_up)
    proved require kept_accounts

    is_accounted_for = balance_adds_up(before, after, :legal)
      and balance_adds_up(before, after, :service)
      and balance_adds_up(before, after, :upkeep)
    kept_debts = checks.keeps_rule(
      "a balance is what all the tasks left, less what closes wrote off",
      is_accounted_for,
    )
    proved require kept_debts

    kept_places =
      checks.keeps_rule("an urgent task's place is its push", places_follow_log(before, after))
    proved require kept_places
  }
}

// Only its invitee accepts an invitation, and that leaves its sender on record.
fn keeps_senders(before: State, after: State, tx: Tx, is_owner: Bool) -> Bool {
  after.invitations.all_changes(before.invitations, (invitee_id, was, new_sender) => {
    sender = new_sender else return is_owner
    if sender.is_accepted {
      invitee_id == tx.user_id and was?.id == sender.id
    } else {
      is_owner and sender.id == tx.user_id
    }
  })
}

fn keeps_ages(before: State, after: State, tx: Tx) -> Bool {
  after.tasks.all_changes(before.tasks, (number, old_task, new_task) => {
    task = new_task else return false
    match old_task {
      some(was) => task.author_id == was.author_id
      none => number == before.tasks.size() + 1 and task.author_id == tx.user_id
    }
  })
}

fn is_taken_in_turn(before: State, after: State, tx: Tx) -> Bool {
  after.tasks.all_changes(before.tasks, (number, old_task, new_task) => {
    turn = new_task?.turn() else return true
    old_task?.turn() is not none
      or (before.next_ticket()?.number == number
        and new_task?.details == old_task?.details
        and turn.developer_id == tx.user_id
        and turn.shares == before.shares
        and turn.period == before.open_period()
        and turn.entry_number == before.next_entry_number())
  })
}

fn keeps_turns(before: State, after: State) -> Bool {
  after.tasks.all_changes(before.tasks, (_, old_task, new_task) => {
    (some(old_turn), some(new_turn)) = (old_task?.turn(), new_task?.turn()) else return true
    new_turn == old_turn
  })
}

fn moves_own_turns(before: State, after: State, tx: Tx) -> Bool {
  after.tasks.all_changes(before.tasks, (_, old_task, new_task) => {
    turn = old_task?.turn() else return true
    turn.developer_id == tx.user_id
      and (new_task?.turn() is not none or not before.has_later_turn(turn))
  })
}

// Not even an owner may make a finished task look unfinished, or its developer could hand it back.
fn keeps_finished_work(before: State, after: State, is_owner: Bool) -> Bool {
  after.tasks.all_changes(before.tasks, (_, old_task, new_task) => {
    (some(was), some(task)) = (old_task, new_task) else return true
    was.stage is not (:done(_) | :reopened(_))
      or task.stage is :done(_) | :reopened(_)
      or (is_owner and task.turn() is none)
  })
}

fn makes_no_adjustment(before: State, after: State) -> Bool {
  Kind.all.all(kind => after.ledger.account(kind).refunds == before.ledger.account(kind).refunds)
    and after.tasks.all_changes(before.tasks, (_, old_task, new_task) => {
      turn = old_task?.turn() else return true
      turn.period == before.open_period() or new_task?.turn() is not none
    })
}

// A task would change its place by being pushed ahead or put back, by moving to another kind's
// queue, or by returning after it has been withdrawn.
fn keeps_places(before: State, after: State) -> Bool {
  after.tasks.all_changes(before.tasks, (_, old_task, new_task) => {
    task = new_task else return false
    was = old_task else return task.urgency is none
    task.urgency == was.urgency
      and task.details.kind == was.details.kind
      and (was.stage is not :withdrawn or task.stage is :withdrawn)
  })
}

// Urgent tasks go in the order of their places, and every earlier push's is already in the log.
fn pushes_last(before: State, after: State) -> Bool {
  after.tasks.all_changes(before.tasks, (_, old_task, new_task) => {
    urgency = new_task?.urgency else return true
    old_task?.urgency == urgency or urgency.entry_number > before.log.size()
  })
}

// A task's place is the number of the entry that logged its push, so no two tasks share one.
fn places_follow_log(before: State, after: State) -> Bool {
  after.tasks.all_changes(before.tasks, (number, old_task, new_task) => {
    urgency = new_task?.urgency else return true
    if old_task?.urgency == urgency { return true }
    entry = after.log.get(urgency.entry_number) else return false
    entry.task_number == number and entry.event == Event.pushed_ahead(urgency.reason)
  })
}

fn edits_own_tasks(before: State, after: State, tx: Tx) -> Bool {
  after.tasks.all_changes(before.tasks, (_, old_task, new_task) => {
    (some(was), some(task)) = (old_task, new_task) else return true
    if task.details == was.details and task.stage is not :withdrawn { return true }
    was.author_id == tx.user_id and was.stage is :waiting and was.urgency is none
  })
}

fn only_corrects_sizes(before: State, after: State, is_owner: Bool) -> Bool {
  after.tasks.all_changes(before.tasks, (_, old_task, new_task) => {
    (some(was), some(task)) = (old_task, new_task) else return true
    if was.turn() is none { return true }
    task.details == Details { ..was.details, points: task.details.points }
      and task.urgency == was.urgency
      and (task.details.points == was.details.points or (is_owner and task.stage == was.stage))
  })
}

fn keeps_titles(before: State, after: State) -> Bool {
  after.tasks.all_changes(before.tasks, (number, old_task, new_task) => {
    (some(was), some(task)) = (old_task, new_task) else return true
    task.details.title == was.details.title
      or not before.has_newer_waiting(was.details.kind, number)
  })
}

// Nothing but an owner's resizing marks a task, and nothing takes the mark off.
fn keeps_owners_sizes(before: State, after: State, is_owner: Bool) -> Bool {
  after.tasks.all_changes(before.tasks, (_, old_task, new_task) => {
    task = new_task else return true
    was = old_task else return not task.was_resized_by_owner
    if task.details.points == was.details.points {
      task.was_resized_by_owner == was.was_resized_by_owner
    } else {
      task.was_resized_by_owner == is_owner and (is_owner or not was.was_resized_by_owner)
    }
  })
}

fn closes_as_it_stands(before: State, after: State) -> Bool {
  after.periods.all_changes(before.periods, (_, _, new_period) => {
    closed = new_period else return false
    closed.ledger == before.ledger
      and closed.urgent_points == before.open_figures().urgent_points
      and closed.shares == before.shares
      and after.shares == before.shares
      and after.tasks.all_changes(before.tasks, (_, _, _) => false)
  })
}

// This goes by the balances that decide the turns, and not by what the close recorded.
fn only_writes_off(before: State, after: State) -> Bool {
  after.open_period() == before.open_period() or Kind.all.all(kind => {
    (was, now) = (before.ledger.owed(kind), after.ledger.owed(kind))
    0 <= now <= was or was <= now <= 0
  })
}

fn brings_forward(before: State, after: State) -> Bool {
  is_same_period = after.open_period() == before.open_period()
  Kind.all.all(kind => {
    brought = after.ledger.account(kind).brought_forward
    if is_same_period {
      brought == before.ledger.account(kind).brought_forward
    } else {
      after.periods.get(before.open_period())?.carried.get(kind) == brought
    }
  })
}

fn new_entry(before: State, after: State) -> Entry? {
  number = before.next_entry_number()
  if before.log.has(number) { none } else { after.log.get(number) }
}

fn is_logged(before: State, after: State) -> Bool {
  entry = new_entry(before, after)
  after.tasks.all_changes(before.tasks, (task_number, _, _) => entry?.task_number == task_number)
    and (after.shares == before.shares or entry?.event == Event.shares_set(after.shares))
    and after.periods.all_changes(before.periods, (_, _, new_period) => {
      (some(closed), some(:period_closed(name, carried, written_off))) =
        (new_period, entry?.event) else return false
      name == closed.name
        and carried == closed.carried
        and Kind.all.all(kind => written_off.get(kind) == closed.written_off(kind))
    })
}

// A rule can't compare members' records, so people.stet has the claims about roles and disabling.
fn logs_team(before: State, after: State, tx: Tx) -> Bool {
  event = new_entry(before, after)?.event
  after.invitations.all_changes(before.invitations, (id, _, sender) => {
    sender?.is_accepted != false or is_invitation_of(id, event, after)
  })
    and after.names.all_changes(before.names, (id, old_name, new_name) => {
      name = new_name else return true
      is_invitation_of(id, event, after) or match old_name {
        some(was) => was == name or event == Event.team_changed(id, was, :renamed(name))
        none => id == tx.user_id
      }
    })
}

fn is_invitation_of(id: Str, event: Event?, after: State) -> Bool {
  event is some(:team_changed(subject_id, name, :invited(_) | :invited_again(..)))
    and subject_id == id
    and after.names.get(id) == name
}

// The open period's due and taken count just its own tasks, so a new period's start from 0.
fn account_adds_up(before: State, after: State, kind: Kind) -> Bool {
  period = after.open_period()
  was = if before.open_period() == period { before.ledger.account(kind) } else { Account {} }
  now = after.ledger.account(kind)
  spent = after.tasks.total_change(before.tasks, task => {
    if task.turn()?.period == period { points_spent(task, kind) } else { 0 }
  })

  earned = after.tasks.total_change(before.tasks, task => {
    if task.turn()?.period == period { amount_earned(task, kind) } else { 0 }
  })

  spent == i128(now.spent_points) - i128(was.spent_points)
    and earned == i128(now.earned) - i128(was.earned)
}

// This counts the tasks of every period, so it's also what makes a late refund a whole one.
fn balance_adds_up(before: State, after: State, kind: Kind) -> Bool {
  from_tasks = after.tasks.total_change(before.tasks, task => {
    amount_earned(task, kind) - 100 * points_spent(task, kind)
  })

  written_off = after.periods.total_change(before.periods, period => period.written_off(kind))
  from_tasks - written_off == i128(after.ledger.owed(kind)) - i128(before.ledger.owed(kind))
}

fn points_spent(task: Task, kind: Kind) -> Int {
  if task.turn() is not none and task.details.kind == kind { task.details.points } else { 0 }
}

fn amount_earned(task: Task, kind: Kind) -> Hundredths {
  task.details.points * (task.turn()?.shares.percent(kind) else 0)
}
