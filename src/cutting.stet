// How a piece is cut for a need.
//
// A ring saves only its pieces and needs. So a change to these rules would also change what saved
// rings hand over, and which offers count as rejected.
import ./fabric { Dimensions, Inches, Length, Need, Piece }

const min_leftover: Inches = 2

// Each size is as it lies in the piece:
//
//     handed | side
//     -------+-----
//          end
pub data Parts { handed: Dimensions, end: Dimensions? = none, side: Dimensions? = none }

pub fn divide(piece: Piece, need: Need) -> Parts {
  spec whole = piece.size
  spec wanted = if whole.covers(need.smallest) { need.smallest } else { need.smallest.turned() }

  // **No cloth is made or lost.**
  claim result.fit_together_as(whole)

  // **Fit.** It's still large enough, and has to be turned only if the whole piece would.
  claim need.accepts_size(result.handed) == need.accepts_size(whole)
  claim result.handed.covers(need.smallest) == whole.covers(need.smallest)

  // A cut is made exactly when she allows it and it leaves 2 inches, and then just at the need.
  claim (result.end is not none) == (piece.may_cut and whole.length - wanted.length >= 2)
  claim (result.side is not none) == (piece.may_cut and whole.width - wanted.width >= 2)
  claim result.handed.length == if result.end is none { whole.length } else { wanted.length }
  claim result.handed.width == if result.side is none { whole.width } else { wanted.width }

  if not piece.may_cut { return Parts { handed: piece.size } }
  laid_out = if piece.size.covers(need.smallest) { need.smallest } else { need.smallest.turned() }
  (length, end_length) = cut_at(piece.size.length, laid_out.length)
  (width, side_width) = cut_at(piece.size.width, laid_out.width)
  Parts {
    handed: Dimensions { width, length },
    end: end_length.map(rest => Dimensions { width: piece.size.width, length: rest }),
    side: side_width.map(rest => Dimensions { width: rest, length }),
  }
}

// Returns how much is handed over, and how much is left. A sliver isn't cut off.
fn cut_at(whole: Length, mark: Length) -> (Length, Length?) {
  if whole - mark < min_leftover { (whole, none) } else { (mark, Length(whole - mark)) }
}

// Whether each spot of `whole` is in exactly one part, and no part reaches outside it.
spec fn Parts.fit_together_as(self, whole: Dimensions) -> Bool {
  every x: Int {
    every y: Int {
      layers(whole, x, y)
        == layers(@handed, x, y)
          + layers(@side, x - @handed.width.units, y)
          + layers(@end, x, y - @handed.length.units)
    }
  }
}

// How many layers of cloth a part has at a spot, which is measured from its own corner.
spec fn layers(part: Dimensions?, x: Int, y: Int) -> Int {
  if part is some(it) and 0 <= x < it.width.units and 0 <= y < it.length.units { 1 } else { 0 }
}

// What the giver keeps, with the end before the side.
pub fn Parts.kept(self) -> List<Dimensions> {
  claim every size: Dimensions { result.has(size) == (@end == size or @side == size) }

  var kept = List<Dimensions>()
  if @end is some(end) { kept.push(end) }
  if @side is some(side) { kept.push(side) }
  kept
}

// Which of those go on her list. There's always room for one, in place of the piece.
pub fn Parts.listed(self, may_list_both: Bool) -> List<Dimensions> {
  claim every size in result { @end == size or @side == size }
  claim if may_list_both or @kept().size < 2 {
    result == @kept()
  } else {
    result.size == 1 and every size in @kept() { size.area() <= result[0].area() }
  }

  if not may_list_both and @end is some(end) and @side is some(side) {
    return [if side.area() > end.area() { side } else { end }]
  }

  @kept()
}
