// The text that members type and others read. Each kind is checked once, where it comes in.

pub type Name = Text where is_name(it)

fn is_name(text: Str) -> Bool {
  1 <= text.size <= 32 and text.bytes.all(byte => byte is 'a'..='z' | '0'..='9' | '-')
}

pub fn parse_name(text: Str) -> Name? { Name.of(text.lower_ascii()) }

expect parse_name("Mary-Jo2") == "mary-jo2"
expect parse_name(each("", "mary jo", "ann:", "a".repeat(33))) is none
