// Short ways to write pieces and needs in tests. All of them are cotton.
import ./fabric { Cut, Fabric, Need, Piece }
import ./words { Name, Word }

fn cut(size: Str) -> Cut { fabric.parse_cut(size) else panic("that's a size") }

pub fn piece(owner: Name, color: Word, size: Str = "10x10", may_cut: Bool = false) -> Piece {
  Piece { owner, fabric: Fabric { color, material: "cotton" }, cut: cut(size), may_cut }
}

pub fn need(owner: Name, color: Word, size: Str = "10x10", may_turn: Bool = false) -> Need {
  Need { owner, fabric: Fabric { color, material: "cotton" }, smallest: cut(size), may_turn }
}
