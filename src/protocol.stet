// Parses a line into a request.
import ./fabric { Dimensions, Fabric, ListingId }
import ./refusal { Refusal }
import ./ring { RingId }
import ./words { Message, Name }

pub const max_line_size = 1_024

pub type Request =
  | join(name: Name, password: Text)
  | login(name: Name, password: Text)
  | help
  | quit
  | blank
  | change(Change)
  | query(Query)

pub type Change =
  | have(Fabric, Dimensions, may_cut: Bool)
  | need(Fabric, Dimensions, may_turn: Bool)
  | resize(ListingId, Dimensions)
  | drop(ListingId)
  | agree(RingId)
  | reject(RingId)
  | say(RingId, Message)

pub type Query = list | rings | show(RingId)

pub const help = """
  - JOIN name password               become a member
  - LOGIN name password              come back
  - HAVE color material WxL [cut]    offer a piece, as in HAVE red cotton 18x22; with "cut",
  -                                  you hand over what she needs and keep the rest
  - NEED color material WxL [turn]   ask for at least that size; with "turn", sideways will do
  - LIST                             see your pieces and needs
  - RESIZE number WxL                correct a size, and keep your place in line; an open ring
  -                                  that holds it is withdrawn, and may be proposed again
  - DROP number                      take one off your list
  - RINGS                            see your open rings and your latest closed ones
  - SHOW ring                        see who would hand what to whom, and what's been said
  - SAY ring message                 talk to the others in it
  - AGREE ring                       say yes; the swap is made when everyone has
  - REJECT ring                      say no; that ring won't be proposed again
  - QUIT                             hang up
  OK
  """

pub fn parse(line: [u8]) -> Request {
  text = line.utf8() else fail Refusal.unknown
  (verb, rest) = first_word(text)
  match verb.upper_ascii() {
    "JOIN" => {
      (name, password) = parse_credentials(rest)
      :join(name, password)
    }
    "LOGIN" => {
      (name, password) = parse_credentials(rest)
      :login(name, password)
    }
    "HAVE" => {
      (cloth, size, may_cut) = parse_listing(rest, "cut")
      :change(:have(cloth, size, may_cut))
    }
    "NEED" => {
      (cloth, size, may_turn) = parse_listing(rest, "turn")
      :change(:need(cloth, size, may_turn))
    }
    "LIST" => if rest.is_empty() { :query(:list) } else { fail Refusal.usage }
    "RESIZE" => {
      [number, size] = rest.words().list() else fail Refusal.usage
      :change(:resize(parse_number(number), parse_size(size)))
    }
    "DROP" => :change(:drop(parse_number(rest)))
    "RINGS" => if rest.is_empty() { :query(:rings) } else { fail Refusal.usage }
    "SHOW" => :query(:show(parse_number(rest)))
    "SAY" => {
      (number, message) = first_word(rest)
      :change(:say(parse_number(number), Message.of(message) else fail Refusal.message))
    }
    "AGREE" => :change(:agree(parse_number(rest)))
    "REJECT" => :change(:reject(parse_number(rest)))
    "HELP" => :help
    "QUIT" => :quit
    "" => :blank
    else => fail Refusal.unknown
  }
}

// Returns the first word and what follows it, without the spaces around either.
fn first_word(text: Str) -> (Str, Str) {
  (word, rest) = text.trim().cut(' ')
  (word, (rest else "").trim())
}

fn parse_credentials(text: Str) -> (Name, Text) {
  (name, password) = first_word(text)
  if password.is_empty() { fail Refusal.usage }
  (words.parse_name(name) else fail Refusal.name, password)
}

// Reads a color, a material and a size, and whether the word `option` follows them.
fn parse_listing(text: Str, option: Str) -> (Fabric, Dimensions, Bool) {
  (color, material, size, has_option) = match text.words().list() {
    [color, material, size] => (color, material, size, false)
    [color, material, size, last] if last.equals_no_case_ascii(option) =>
      (color, material, size, true)
    else => fail Refusal.usage
  }

  (parse_fabric(color, material), parse_size(size), has_option)
}

fn parse_fabric(color: Str, material: Str) -> Fabric {
  Fabric {
    color: words.parse_word(color) else fail Refusal.word,
    material: words.parse_word(material) else fail Refusal.word,
  }
}

fn parse_size(text: Str) -> Dimensions { fabric.parse_size(text) else fail Refusal.size }

fn parse_number(text: Str) -> Int { text.to_int() else fail Refusal.usage }

expect parse(" join  Ann nine patch ") == :join("ann", "nine patch")
expect parse(each("JOIN", "LOGIN ann")) fails :usage
expect parse("JOIN a:b nine patch") fails :name
expect parse("GET / HTTP/1.1") fails :unknown
expect parse("NEED red cotton 5x9") is :change(:need(_, _, false))
expect parse("NEED red cotton 5x9 Turn") is :change(:need(_, _, true))

expect parse(
  each("NEED red cotton 5x9 no", "HAVE red cotton 5x9 turn", "DROP", "LIST bo")
) fails :usage

expect parse("HAVE red cotton 5x9 CUT") is :change(:have(_, _, true))
expect parse("HAVE red! cotton 5x9") fails :word
expect parse("HAVE red cotton big") fails :size
expect parse("SAY 3 Tuesday,  café?") == :change(:say(3, "Tuesday,  café?"))

expect parse(
  each("SAY 3", "SAY 3 a\r* ring 3: bo agrees", "SAY 3 {"a".repeat(501)}")
) fails :message

test "no line makes the parser panic" (line: List<u8>) {
  _ = parse(line) catch _ { return }
}

test "a piece, a need or an answer is read as it was typed" (
  size: Dimensions,
  may_turn: Bool,
  number: Int,
) {
  cloth = Fabric { color: "sky-blue", material: "linen" }
  item = "Sky-Blue  linen {size.text()}"
  expect parse("HAVE {item}") == :change(:have(cloth, size, false))
  expect parse("HAVE {item} cut") == :change(:have(cloth, size, true))
  expect parse("NEED {item} {if may_turn { "turn" } else { "" }}")
    == :change(:need(cloth, size, may_turn))
  expect parse("RESIZE {number}  {size.text()}") == :change(:resize(number, size))
  expect parse("DROP {number}") == :change(:drop(number))
  expect parse("AGREE {number}") == :change(:agree(number))
  expect parse("REJECT {number}") == :change(:reject(number))
}
