// Parses a line into a request.
import ./refusal { Refusal }
import ./words { Name }

pub type Request = join(name: Name, password: Text)

pub fn parse(line: [u8]) -> Request {
  text = line.utf8() else fail Refusal.unknown
  (verb, rest) = first_word(text)
  match verb.upper_ascii() {
    "JOIN" => {
      (name, password) = first_word(rest)
      :join(words.parse_name(name) else fail Refusal.name, password)
    }
    else => fail Refusal.unknown
  }
}

// Returns the first word and what follows it, without the spaces around either.
fn first_word(text: Str) -> (Str, Str) {
  (word, rest) = text.trim().cut(' ')
  (word, (rest else "").trim())
}

expect parse(" join  Ann nine patch ") == :join("ann", "nine patch")
expect parse("JOIN") fails :name
expect parse("GET / HTTP/1.1") fails :unknown
