// What the server saves. rules.stet says how it may change.
part rules
part rules/team, rules/tasks, rules/order, rules/turns, rules/accounts, rules/periods, rules/log

import server/members
import server/saved_state { Tx }
import server/store
import ../share/ledger { Account, Amounts, Charge, Hundredths, Ledger, Shares }
import ../share/roles { Role }
import ../share/rota { Rota, Ticket }
import ../share/work { Comment, Details, Kind, PeriodName, Points, Reason }
import ./saved_period { ClosedPeriod }
import ./saved_task { Task, TaskIndexes, Turn }

// A form shows the message that follows each `where`.
pub type UserName = Text
  where not it.is_blank() and it.char_count() <= 100, "Enter a name of up to 100 characters."

// What an owner did to someone's account.
pub type TeamChange =
  | invited(Role)
  | invited_again(role: Role, was_role: Role, was_name: Text)
  | invitation_withdrawn
  | role_changed(was: Role, now: Role)
  | disabled
  | enabled
  | renamed(now: UserName)

// `owed` is what the task's kind was owed just before it was taken. A change to the team has the
// name that its subject had then, which for a renaming is the old one.
pub type Event =
  | added(Details)
  | taken(charge: Charge, owed: Hundredths, was_urgent: Bool)
  | finished
  | reopened
  | handed_back(Charge)
  | pushed_ahead(Reason)
  | put_back
  | edited(was: Details, now: Details)
  | withdrawn
  | restored
  | commented(Comment)
  | shares_set(Shares)
  | period_closed(name: PeriodName, carried: Amounts, written_off: Amounts)
  | corrected(was: Charge, points: Points, reason: Reason)
  | team_changed(subject_id: Text, name: Text, change: TeamChange)

pub data Entry { at: Moment, actor_id: Text, task_number: Int?, event: Event }
pub data EntryIndexes { task: store.Index<Int> }

pub EntryIndexes is store.Indexes<Int, Entry> {
  fn add_keys(edit self, _number: Int, entry: Entry) {
    if entry.task_number is some(number) { @task.add(number) }
  }
}

// `sender_id` is whoever sent it last. The index has just those that haven't been accepted.
pub data Invitation { sender_id: Text, is_accepted: Bool = false }
pub Invitation is store.Row { sender_id as "id" }  // the name that it was first saved under
pub data InvitationIndexes { sender: store.Index<Text> }

pub InvitationIndexes is store.Indexes<Text, Invitation> {
  fn add_keys(edit self, _invitee_id: Text, invitation: Invitation) {
    if not invitation.is_accepted { @sender.add(invitation.sender_id) }
  }
}

// Everyone who is signed in may see all of these rows.
pub type State {
  // By user id. Show these to others, and not email addresses.
  pub names: store.Table<Text, UserName> = store.Table(),

  // By the invitee's id. README.md says which of an earlier build's invitations have no row.
  pub invitations: store.Table<Text, Invitation, store.InMemory, InvitationIndexes> = store.Table(),

  // By number. Those count from 1 in the order that tasks were added, so the lowest is the oldest.
  pub tasks: store.Table<Int, Task, store.InMemory, TaskIndexes> = store.Table(),

  // What everyone has done, numbered from 1 in the order that they did it.
  pub log: store.Table<Int, Entry, store.InMemory, EntryIndexes> = store.Table(),

  // The periods that have been closed, numbered from 1.
  pub periods: store.Table<Int, ClosedPeriod> = store.Table(),

  pub shares: Shares = Shares { legal: 30, service: 40, upkeep: 30 },
  pub ledger: Ledger = Ledger {},  // The open period's accounts.
}

pub State is store.Tables

pub const database = saved_state.Database<State>.new()

// Users sign in with an email address that they've shown is theirs. Their session is in a cookie.
pub const store_options: saved_state.Options = saved_state.Options {
  members: members.Options {
    token_transport: :cookie,
    names: :confirmed_emails,
    top_role: Role.owner.rank,  // so that an owner who leaves can be removed by another
  },
}

pub fn State.open_period(self) -> Int { @periods.size() + 1 }

pub fn State.is_in_closed_period(self, task: Task) -> Bool {
  task.turn() is some(turn) and turn.period != @open_period()
}

// A period's number, and all that a close would freeze of it.
pub data Figures { period: Int, ledger: Ledger, urgent_points: Amounts }

pub fn State.open_figures(self) -> Figures {
  claim result.period == @periods.size() + 1 and result.ledger == @ledger

  period = @open_period()
  urgent = @tasks.all_with_key(it => it.urgent, period).values()
  urgent_points = Amounts.by(kind => {
    urgent.sum(task => if task.details.kind == kind { task.details.points } else { 0 })
  })

  Figures { period, ledger: @ledger, urgent_points }
}

pub fn State.rota(self) -> Rota {
  waiting = @tasks.all_with_key(it => it.status, "waiting").to_list()
  Rota { waiting: waiting.map(row => row.1.ticket(row.0)), ledger: @ledger, shares: @shares }
}

// This repeats what `Rota.next` claims in terms of the saved rows, so it also covers finding them.
pub fn State.next_ticket(self) -> Ticket? {
  claim if result is some(chosen) {
    @tasks.row(chosen.number) is some(task)
      and task.stage is :waiting
      and chosen == task.ticket(chosen.number)
  }

  claim every number: Int {
    if @tasks.row(number) is some(other) and other.stage is :waiting {
      result is some(chosen)
        and rota.may_precede(chosen, other.ticket(number), @ledger)
        and not rota.loses_tie(chosen, other.ticket(number), @ledger, @shares)
    }
  }

  @rota().next()
}

// Whether this turn's developer has, or has finished, a task that they took after it.
pub fn State.has_later_turn(self, turn: Turn) -> Bool {
  claim result == any number: Int {
    @tasks.row(number)?.turn() is some(other)
      and other.developer_id == turn.developer_id
      and other.entry_number > turn.entry_number
  }

  // The board asks this for each card in hand, so it must not walk all of their tasks.
  theirs = @tasks.all_by(it => it.turn).under(turn.developer_id)
  for _ in theirs.after((turn.developer_id, turn.entry_number)) { return true }
  false
}

// Whether a task of this kind that was added after this one is waiting, urgent or not.
pub fn State.has_newer_waiting(self, kind: Kind, number: Int) -> Bool {
  claim result == any newer: Int {
    newer > number
      and @tasks.row(newer) is some(other)
      and other.stage is :waiting
      and other.details.kind == kind
  }

  // The board asks this for each waiting card, so it must not walk the queue.
  for _ in @tasks.all_with_key(it => it.queue, Int(kind)).after(number) { return true }
  false
}

pub fn State.next_entry_number(self) -> Int { @log.size() + 1 }

pub fn State.record(edit self, tx: Tx, task_number: Int?, take event: Event) {
  @log.insert(@next_entry_number(), Entry { at: tx.now, actor_id: tx.user_id, task_number, event })
}

// The entry keeps the name that its subject has now. So call this after an invitation has named
// them, and before a renaming or a withdrawal.
pub fn State.record_team_change(edit self, tx: Tx, subject_id: Text, take change: TeamChange) {
  @record(tx, none, :team_changed(subject_id, @names.get(subject_id) else "", change))
}

// Saves a changed task, and logs what happened to it.
pub fn State.save_task(edit self, tx: Tx, number: Int, take task: Task, take event: Event) {
  task.revision = @next_entry_number()
  @tasks.put(number, task)
  @record(tx, number, event)
}
