import error

// Why a command was refused. The member gets "ERR", the case's name and its advice.
pub table Refusal | advice: Str {
  unknown         | "that isn't a command, and HELP lists them"
  usage           | "HELP shows what that command takes"
  stranger        | "JOIN or LOGIN first"
  name            | "a name is 1 to 32 letters, digits and hyphens"
  password        | "a password needs 8 characters or more, and can't be a common one"
  taken           | "someone already has that name"
  login           | "that name or password is wrong"
  already         | "you're logged in already"
  word            | "a color or a material is one short word of letters, digits and hyphens"
  size            | "a size is WIDTHxLENGTH in inches, such as 18x22 or 2.5x42"
  message         | "a message is 1 to 500 bytes of plain text"
  missing         | "you have nothing with that number"
  many            | "you have too many of those listed, so DROP one first"
  held            | "that's in an open ring, so REJECT the ring first"
  closed          | "that ring is closed"
  agreed          | "you've agreed to that ring already"
  full            | "the guild has no room for more members"
  slow            | "that's too many for now, so try again later"
  busy            | "nothing was changed, so try again later"
  unsure          | "that may or may not have been saved, so check before you try again"
}

pub fn Refusal.line(self) -> Text { "ERR {@name} - {@advice}" }

// Runs `work`, and turns a failure of the server's own, such as a full disk, into a Refusal.
pub fn on_failure<T: Owned>(work: fn() -> T fails Refusal | error.Error) -> T fails Refusal {
  work() catch error.Error(failure) {
    Log.line("a command failed: {failure}")
    fail if failure.had_no_effect() { Refusal.busy } else { Refusal.unsure }
  }
}
