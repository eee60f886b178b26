import ./samples { need, piece }

// Returns what's handed over, and then what's kept.
fn sizes(listed: Str, needed: Str, may_turn: Bool = false, may_cut: Bool = true) -> Text {
  parts = divide(piece("ann", "red", listed, may_cut), need("bo", "red", needed, may_turn))
  ([parts.handed] + parts.kept()).map(size => size.text()).join(" ")
}

test "the end is as wide as the piece, and the side is as long as the strip" {
  expect sizes("44x36", "10x10") == "10x10 44x26 34x10"
}

test "the need is laid sideways only if it doesn't fit upright" {
  expect sizes("12x30", "24x10", may_turn: true) == "10x24 12x6 2x24"
  expect sizes("44x36", "24x10", may_turn: true) == "24x10 44x26 20x10"
}

test "a sliver of under 2 inches stays on what's handed over" {
  expect sizes("22x18", "20x9") == "20x9 22x9 2x9"
  expect sizes("22x18", "20.001x9") == "22x9 22x9"
  expect sizes("42x2.5", "10x2") == "10x2.5 32x2.5"
  expect sizes("11.999x11.999", "10x10") == "11.999x11.999"
}

test "a leftover may be under 2 inches along its cut" {
  expect sizes("44x36", "1x1") == "1x1 44x35 43x1"
  expect sizes("100000x100000", "0.001x0.001") == "0.001x0.001 100000x99999.999 99999.999x0.001"
}

test "a piece that isn't marked goes whole" {
  expect sizes("44x36", "10x10", may_cut: false) == "44x36"
}

test "with room for one leftover, the larger is listed, or the end on a tie" {
  (size, expected) = each(("20x15", "20x5"), ("20x14.999", "10x10"), ("20x10", "10x10"))
  parts = divide(piece("ann", "red", size, may_cut: true), need("bo", "red"))
  expect parts.listed(may_list_both: false).map(leftover => leftover.text()) == [expected]
}
