// What the server saves. rules.stet says how it may change.
part rules

import server/members
import server/saved_state { Tx }
import server/store
import ../share/roles { Role }
import ../share/work { Details }

// A form shows the message that follows each `where`.
pub type UserName = Text
  where not it.is_blank() and it.char_count() <= 100, "Enter a name of up to 100 characters."

pub data Task { details: Details, author_id: Text, added_at: Moment }

pub type Event = added(Details)

pub data Entry { at: Moment, actor_id: Text, task_number: Int?, event: Event }
pub data EntryIndexes { task: store.Index<Int> }

pub EntryIndexes is store.Indexes<Int, Entry> {
  fn add_keys(edit self, _number: Int, entry: Entry) {
    if entry.task_number is some(number) { @task.add(number) }
  }
}

// Everyone who is signed in may see all of these rows.
pub type State {
  // By user id. Show these to others, and not email addresses.
  pub names: store.Table<Text, UserName> = store.Table(),

  // By number. Those count from 1 in the order that tasks were added, so the lowest is the oldest.
  pub tasks: store.Table<Int, Task> = store.Table(),

  // What everyone has done, numbered from 1 in the order that they did it.
  pub log: store.Table<Int, Entry, store.InMemory, EntryIndexes> = store.Table(),
}

pub State is store.Tables

pub const database = saved_state.Database<State>.new()

// Users sign in with an email address that they've shown is theirs. Their session is in a cookie.
pub const store_options: saved_state.Options = saved_state.Options {
  members: members.Options {
    token_transport: :cookie,
    names: :confirmed_emails,
    top_role: Role.owner.rank,  // so that an owner who leaves can be removed by another
  },
}

pub fn State.next_entry_number(self) -> Int { @log.size() + 1 }

pub fn State.record(edit self, tx: Tx, task_number: Int?, take event: Event) {
  @log.insert(@next_entry_number(), Entry { at: tx.now, actor_id: tx.user_id, task_number, event })
}
