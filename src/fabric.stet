// Pieces, needs, and the rule for when one meets the other.
import ./words { Name, Word }

// Three places are enough for an eighth of an inch.
pub type Inches = Decimal(3)
pub type Length = Inches where 0 < it <= 100_000

pub data Fabric { color: Word, material: Word }

// The length runs along the grain, or the way that the print stands.
pub data Cut { width: Length, length: Length }

pub data Piece { owner: Name, fabric: Fabric, cut: Cut, may_cut: Bool = false }
pub data Need { owner: Name, fabric: Fabric, smallest: Cut, may_turn: Bool }

// Pieces and needs are numbered together as they're listed, so a lower number has waited longer.
pub type ListingId = Int

pub fn Cut.covers(self, other: Cut) -> Bool { @width >= other.width and @length >= other.length }

// In millionths of a square inch.
pub fn Cut.area(self) -> Int { @width.units * @length.units }

pub fn Cut.turned(self) -> Cut { Cut { width: @length, length: @width } }

pub fn Need.accepts_cut(self, cut: Cut) -> Bool {
  // Whichever way it lies, she never gets less cloth than she asked for.
  claim if result {
    cut.width.units * cut.length.units >= @smallest.width.units * @smallest.length.units
  }

  cut.covers(@smallest) or (@may_turn and cut.turned().covers(@smallest))
}

pub fn Need.accepts(self, piece: Piece) -> Bool {
  spec is_her_fabric =
    piece.fabric.color == @fabric.color and piece.fabric.material == @fabric.material
  spec fits_upright = piece.cut.width >= @smallest.width and piece.cut.length >= @smallest.length
  spec fits_sideways = piece.cut.length >= @smallest.width and piece.cut.width >= @smallest.length

  claim result == (is_her_fabric and (fits_upright or (@may_turn and fits_sideways)))

  @accepts_cut(piece.cut) and piece.fabric == @fabric
}

// ## Reading and writing

// Reads a size such as "18x22" or "2.5x42".
pub fn parse_cut(text: Str) -> Cut? {
  lower = text.lower_ascii()
  (width, length) = lower.cut('x')
  Cut { width: try parse_length(width), length: try parse_length(try length) }
}

fn parse_length(text: Str) -> Length? {
  // `read` would also take a sign or an exponent.
  if not text.bytes.all(byte => byte.is_digit() or byte == '.') { return none }
  Length.of(try Inches.read(text))
}

fn length_text(length: Inches) -> Text { length.text().without_trailing_zeros() }

pub fn Cut.text(self) -> Text { "{length_text(@width)}x{length_text(@length)}" }

pub fn Fabric.text(self) -> Text { "{@color} {@material}" }

pub fn Piece.text(self) -> Text {
  "{@fabric.text()} {@cut.text()}{if @may_cut { " cut" } else { "" }}"
}

pub fn Need.text(self) -> Text {
  "{@fabric.text()} {@smallest.text()}{if @may_turn { " turn" } else { "" }}"
}
