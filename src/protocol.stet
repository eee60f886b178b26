// Parses a line into a request.
import ./refusal { Refusal }
import ./words { Name }

pub const max_line_size = 1_024

pub type Request =
  | join(name: Name, password: Text)
  | login(name: Name, password: Text)
  | help
  | quit
  | blank

pub const help = """
  - JOIN name password              become a member
  - LOGIN name password             come back
  - QUIT                            hang up
  OK
  """

pub fn parse(line: [u8]) -> Request {
  text = line.utf8() else fail Refusal.unknown
  (verb, rest) = first_word(text)
  match verb.upper_ascii() {
    "JOIN" => {
      (name, password) = parse_credentials(rest)
      :join(name, password)
    }
    "LOGIN" => {
      (name, password) = parse_credentials(rest)
      :login(name, password)
    }
    "HELP" => :help
    "QUIT" => :quit
    "" => :blank
    else => fail Refusal.unknown
  }
}

// Returns the first word and what follows it, without the spaces around either.
fn first_word(text: Str) -> (Str, Str) {
  (word, rest) = text.trim().cut(' ')
  (word, (rest else "").trim())
}

fn parse_credentials(text: Str) -> (Name, Text) {
  (name, password) = first_word(text)
  if password.is_empty() { fail Refusal.usage }
  (words.parse_name(name) else fail Refusal.name, password)
}

expect parse(" join  Ann nine patch ") == :join("ann", "nine patch")
expect parse(each("JOIN", "LOGIN ann")) fails :usage
expect parse("JOIN a:b nine patch") fails :name
expect parse("GET / HTTP/1.1") fails :unknown
