// Helpers that several modules' tests share. Their pieces and needs are all cotton.
import ./fabric { Dimensions, Fabric, Need, Piece }
import ./ring { Ring }
import ./words { Name, Word }

pub fn inches(size: Str) -> Dimensions { fabric.parse_size(size) else panic("that's a size") }

pub fn piece(owner: Name, color: Word, size: Str = "10x10", may_cut: Bool = false) -> Piece {
  Piece { owner, fabric: Fabric { color, material: "cotton" }, size: inches(size), may_cut }
}

pub fn need(owner: Name, color: Word, size: Str = "10x10", may_turn: Bool = false) -> Need {
  Need { owner, fabric: Fabric { color, material: "cotton" }, smallest: inches(size), may_turn }
}

pub fn oldest_need(ring: Ring) -> Int {
  ring.handovers.map(handover => handover.need_id).min() else panic("a ring has handovers")
}
