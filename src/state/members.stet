// Who has joined the guild.
part of state

pub const max_members = 1_000

pub fn State.add_member(edit self, name: Name, password_hash: Str) {
  if @members.has(name) { fail Refusal.taken }
  if @members.size() >= max_members { fail Refusal.full }
  @members.insert(name, Member { password_hash })
}

pub fn State.member_count(self) -> Int { @members.size() }

pub fn State.password_hash(self, name: Str) -> Text? {
  @members.get(try Name.of(name))?.password_hash
}
