// Why a command was refused. The member gets "ERR", the case's name and its advice.
pub table Refusal | advice: Str {
  unknown         | "that isn't a command"
  usage           | "that command takes other words"
  name            | "a name is 1 to 32 letters, digits and hyphens"
  password        | "a password needs 8 characters or more, and can't be a common one"
  taken           | "someone already has that name"
  full            | "the guild has no room for more members"
  slow            | "that's too many for now, so try again later"
  busy            | "nothing was changed, so try again later"
  unsure          | "that may or may not have been saved, so check before you try again"
}

pub fn Refusal.line(self) -> Text { "ERR {@name} - {@advice}" }
