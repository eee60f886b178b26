// Pieces, needs, and the rule for when one meets the other.
import server/store
import ./words { Name, Word }

// Three places are enough for an eighth of an inch.
pub type Inches = Decimal(3)
pub type Length = Inches where 0 < it <= 100_000

pub data Fabric { color: Word, material: Word }

// A size. The length runs along the grain, or the way that the print stands.
pub data Dimensions { width: Length, length: Length }

pub data Piece { owner: Name, fabric: Fabric, size: Dimensions, may_cut: Bool = false }
pub data Need { owner: Name, fabric: Fabric, smallest: Dimensions, may_turn: Bool }

pub Piece is store.Row { size as "cut" }  // Saved data has this field under its old name.

// Pieces and needs are numbered together as they're listed, so a lower number has waited longer.
pub type ListingId = Int

pub fn Dimensions.covers(self, other: Dimensions) -> Bool {
  @width >= other.width and @length >= other.length
}

// In millionths of a square inch.
pub fn Dimensions.area(self) -> Int { @width.units * @length.units }

pub fn Dimensions.turned(self) -> Dimensions { Dimensions { width: @length, length: @width } }

pub fn Need.accepts_size(self, size: Dimensions) -> Bool {
  // Whichever way it lies, she never gets less cloth than she asked for.
  claim if result {
    size.width.units * size.length.units >= @smallest.width.units * @smallest.length.units
  }

  size.covers(@smallest) or (@may_turn and size.turned().covers(@smallest))
}

pub fn Need.accepts(self, piece: Piece) -> Bool {
  spec is_her_fabric =
    piece.fabric.color == @fabric.color and piece.fabric.material == @fabric.material
  spec fits_upright = piece.size.width >= @smallest.width and piece.size.length >= @smallest.length
  spec fits_sideways = piece.size.length >= @smallest.width and piece.size.width >= @smallest.length

  claim result == (is_her_fabric and (fits_upright or (@may_turn and fits_sideways)))

  @accepts_size(piece.size) and piece.fabric == @fabric
}

// ## Reading and writing

// Reads a size such as "18x22" or "2.5x42".
pub fn parse_size(text: Str) -> Dimensions? {
  lower = text.lower_ascii()
  (width, length) = lower.cut('x')
  Dimensions { width: try parse_length(width), length: try parse_length(try length) }
}

fn parse_length(text: Str) -> Length? {
  // `read` would also take a sign or an exponent.
  if not text.bytes.all(byte => byte.is_digit() or byte == '.') { return none }
  Length.of(try Inches.read(text))
}

fn length_text(length: Inches) -> Text { length.text().without_trailing_zeros() }

pub fn Dimensions.text(self) -> Text { "{length_text(@width)}x{length_text(@length)}" }

pub fn Fabric.text(self) -> Text { "{@color} {@material}" }

pub fn Piece.text(self) -> Text {
  "{@fabric.text()} {@size.text()}{if @may_cut { " cut" } else { "" }}"
}

pub fn Need.text(self) -> Text {
  "{@fabric.text()} {@smallest.text()}{if @may_turn { " turn" } else { "" }}"
}
