import ./samples { inches }

fn red_cotton() -> Fabric { Fabric { color: "red", material: "cotton" } }

fn accepts(smallest: Str, may_turn: Bool, offered: Str, fabric: Fabric = red_cotton()) -> Bool {
  need = Need { owner: "ann", fabric: red_cotton(), smallest: inches(smallest), may_turn }
  need.accepts(Piece { owner: "bo", fabric, size: inches(offered) })
}

test "a piece has to be large enough in both directions, whatever its area" {
  may_turn = each(false, true)
  expect accepts("10x20", may_turn, each("10x20", "10.125x20", "30x30"))
  expect not accepts("10x20", may_turn, each("9.999x20", "10x19.999", "2.5x900", "19x19"))
}

test "a piece is turned only if she allows it" {
  expect accepts("10x20", true, "20x10")
  expect not accepts("10x20", false, "20x10")
}

test "both the color and the material have to match" {
  expect not accepts("1x1", true, "9x9", Fabric { color: "red", material: "wool" })
  expect not accepts("1x1", true, "9x9", Fabric { color: "blue", material: "cotton" })
}

test "a size reads back as it was written" (size: Dimensions) {
  expect parse_size(size.text()) == size
}

expect inches("2.50X100").text() == "2.5x100"

// A fourth decimal place is refused, since rounding it could offer a piece that's too small.
expect parse_size(each("", "5", "5x", "0x5", "5x-1", "5x5x5", "1.0004x5", "100001x1")) is none

// What a quilter takes one side to mean, in thousandths of an inch.
fn plain_side(text: Str) -> Int? {
  var digits = 0, scale = 1, has_point = false
  for byte in text.bytes {
    if byte == '.' and not has_point {
      has_point = true
    } else {
      digits = digits * 10 + Int(try byte.to_digit(10))
      if has_point { scale *= 10 }
    }
  }

  is_exact = digits * 1_000 % scale == 0
  if is_exact and 0 < digits <= 100_000 * scale { digits * 1_000 / scale } else { none }
}

// Returns every text of up to `length` of these characters.
fn spellings(characters: Str, length: Size) -> List<Text> {
  var all: List<Text> = [""]
  for _ in 0..length {
    all = [Text("")] + all.flat_map(start => characters.char_list().map(c => "{start}{c}"))
  }

  all
}

test "however a side is typed, it's read as the plain number that it is, or refused" {
  printable = List.filled_by(95, i => "{Char(u8(32 + i))}").join("")
  for side in spellings("019.e+-_,", 4) + spellings("05.", 7) + spellings("{printable}½٥", 2) {
    expect parse_size("{side}x7")?.width.units == plain_side(side)
    expect parse_size("7x{side}")?.length.units == plain_side(side)
  }
}
