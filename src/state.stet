// The guild's saved data, and the rules that every change to it has to follow.
import server/saved_state
import server/store
import ./refusal { Refusal }
import ./words { Name }

pub const max_members = 1_000

data Member { password_hash: Text }

pub type State { members: store.Table<Name, Member> = store.Table() }

pub State is store.Tables

pub const database = saved_state.Database<State>.new()

pub State is saved_state.Stored {
  fn rules(_before: State, _after: State, edit _tx: saved_state.Tx) {}
}

// ## Members

pub fn State.add_member(edit self, name: Name, password_hash: Str) {
  if @members.has(name) { fail Refusal.taken }
  if @members.size() >= max_members { fail Refusal.full }
  @members.insert(name, Member { password_hash })
}

pub fn State.password_hash(self, name: Str) -> Text? {
  @members.get(try Name.of(name))?.password_hash
}
