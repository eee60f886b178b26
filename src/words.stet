// The text that members type and others read. Each kind is checked once, where it comes in.
import unicode

pub type Name = Text where is_name(it)
pub type Word = Text where is_word(it)  // a color or a material
pub type Message = Text where is_message(it)

fn is_name(text: Str) -> Bool {
  1 <= text.size <= 32 and text.bytes.all(byte => byte is 'a'..='z' | '0'..='9' | '-')
}

fn is_word(text: Str) -> Bool {
  1 <= text.size <= 32
    and text.chars.all(c => unicode.is_letter(c) or is_visible_mark(c) or c.is_digit() or c == '-')
}

// Many scripts write their vowels and tones as marks. An invisible one would only spoil a match.
fn is_visible_mark(c: Char) -> Bool {
  unicode.category(c) is :nonspacing_mark | :spacing_mark and not unicode.is_default_ignorable(c)
}

// With a control character, such as CR, a message could pass for a line of the server's.
fn is_message(text: Str) -> Bool {
  1 <= text.size <= 500 and not text.chars.any(c => c.is_unsafe_to_print())
}

pub fn parse_name(text: Str) -> Name? { Name.of(text.lower_ascii()) }

// Two members' words match however they're capitalized, and however their accents are encoded.
// `lower` would turn İ into an i with a second dot, which nobody types.
pub fn parse_word(text: Str) -> Word? {
  Word.of(unicode.nfc(unicode.lower(unicode.nfc(text).replace("İ", "i"))))
}

expect parse_name("Mary-Jo2") == "mary-jo2"
expect parse_name(each("", "mary jo", "ann:", "a".repeat(33))) is none
expect parse_word(each("ÉCRU", "e\u{301}cru")) == "écru"
expect parse_word(each("İpek", "I\u{307}PEK")) == "ipek"
expect parse_word("रेशम") == "रेशम" and parse_word("ผ้าฝ้าย") == "ผ้าฝ้าย"
expect parse_word(each("", "red\r", "red\u{fe0f}", "a".repeat(33))) is none

test "every letter and visible mark can be in a word, and a capital matches its small letter" {
  for code in 0..=0x10_ffff {
    c = Char.of(u32(code)) else continue
    if unicode.is_default_ignorable(c) { continue }
    kind = unicode.category(c).label
    if kind.starts_with("L") {
      expect parse_word("{c}x") is not none
      expect parse_word("{c}x") == parse_word("{unicode.lower_char(c)}x")
    }

    if kind is "Mn" | "Mc" { expect parse_word("x{c}") is not none }
  }
}
