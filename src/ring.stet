// One ring, and how its members answer it. Other modules can't write its fields.
import crc
import sha256
import server/store
import ./cutting { Parts }
import ./fabric { Dimensions, Fabric, ListingId, Need, Piece }
import ./refusal { Refusal }
import ./words { Name }

pub const min_size = 2
pub const max_size = 4

pub type RingId = Int

pub data Handover { piece_id: ListingId, piece: Piece, need_id: ListingId, need: Need }

pub fn Handover.giver(self) -> read Name { @piece.owner }
pub fn Handover.receiver(self) -> read Name { @need.owner }
pub fn Handover.parts(self) -> Parts { cutting.divide(@piece, @need) }

// Whether `leftover` is the end or the side that's cut off, as its owner would list it.
pub spec fn Handover.leaves(self, leftover: Piece) -> Bool {
  leftover.owner == @piece.owner
    and leftover.fabric == @piece.fabric
    and leftover.may_cut
    and (@parts().end == leftover.size or @parts().side == leftover.size)
}

// Who hands what to whom. It's the same from whichever piece, and for whichever need.
pub data Terms { giver: Name, receiver: Name, fabric: Fabric, size: Dimensions }

pub fn Handover.terms(self) -> Terms {
  Terms { giver: @piece.owner, receiver: @need.owner, fabric: @piece.fabric, size: @parts().handed }
}

pub type Status = open | swapped | rejected(by: Name) | withdrawn(by: Name)

// Whether the ring has closed without a swap.
pub fn Status.is_called_off(self) -> Bool { self is :rejected(_) | :withdrawn(_) }

pub type Ring {
  pub readonly handovers: List<Handover>,
  pub readonly agreed: List<Name> = [],
  pub readonly status: Status = :open,
}
  claim min_size <= @handovers.size <= max_size

  // **Fit.** Every piece meets the need that it's offered for.
  claim every handover in @handovers { handover.need.accepts(handover.piece) }

  // **One for one.** Whoever gets a piece gives the next one, and nobody gives twice.
  claim every i in 0..@handovers.size {
    @handovers[i].need.owner == @handovers[(i + 1) % @handovers.size].piece.owner
  }
  // allow(slow-guard): a ring has at most four handovers
  claim every i in 0..@handovers.size {
    every j in 0..i { @handovers[i].piece.owner != @handovers[j].piece.owner }
  }

  // **Agreement.** A swap is complete exactly when everyone has agreed.
  // allow(slow-guard): a ring has at most four members
  claim (@status is :swapped) == @handovers.all(handover => @agreed.has(handover.piece.owner))

pub Ring is store.Row

// Returns an open ring, or none if these handovers don't make one.
pub fn Ring.of(handovers: [Handover]) -> Ring? {
  claim if result is some(made) {
    made.handovers == handovers and made.status is :open and made.agreed.is_empty()
  }

  if not min_size <= handovers.size <= max_size { return none }
  for i, handover in handovers {
    if not handover.need.accepts(handover.piece) { return none }
    if handover.receiver() != handovers[(i + 1) % handovers.size].giver() { return none }
    if handovers[..i].any(earlier => earlier.giver() == handover.giver()) { return none }
  }

  Ring { handovers }
}

pub fn Ring.members(self) -> List<Name> {
  claim every name: Name { result.has(name) == @has_member(name) }

  @handovers.map(handover => handover.giver())
}

pub fn Ring.has_member(self, name: Name) -> Bool {
  claim result == any handover in @handovers { handover.need.owner == name }

  @handovers.any(handover => handover.giver() == name)
}

pub spec fn Ring.has_listing(self, id: ListingId) -> Bool {
  any handover in @handovers { handover.piece_id == id or handover.need_id == id }
}

// Whether the same pieces go to the same needs, going only by their numbers.
pub spec fn have_same_numbers(a: [Handover], b: [Handover]) -> Bool {
  a.size == b.size and every i in 0..a.size {
    a[i].piece_id == b[i].piece_id and a[i].need_id == b[i].need_id
  }
}

pub spec fn Ring.has_same_numbers(self, other: Ring) -> Bool {
  have_same_numbers(@handovers, other.handovers)
}

// Whether the same people would hand over the same fabric, wherever each ring is read from.
pub fn Ring.repeats(self, earlier: Ring) -> Bool {
  claim result
    == (@handovers.size == earlier.handovers.size and every theirs in earlier.handovers {
      any ours in @handovers {
        ours.piece.owner == theirs.piece.owner
          and ours.need.owner == theirs.need.owner
          and ours.piece.fabric == theirs.piece.fabric
          and ours.parts().handed == theirs.parts().handed
      }
    })

  @handovers.size == earlier.handovers.size
    and earlier.handovers.all(theirs => @handovers.any(ours => ours.terms() == theirs.terms()))
}

// A number that a ring shares with every ring that repeats it, and with few others.
pub fn Ring.fingerprint(self) -> Int { @handovers.sum(handover => Int(checksum(handover.terms()))) }

fn checksum(terms: Terms) -> u32 {
  var sum = crc.crc32(0, terms.giver)
  sum = crc.crc32(sum, terms.fabric.color)
  sum = crc.crc32(sum, terms.fabric.material)
  sum = crc.crc32(sum, u32(terms.size.width.units).be_bytes())
  sum = crc.crc32(sum, u32(terms.size.length.units).be_bytes())
  crc.crc32(sum, terms.receiver)
}

// Stands for a ring in a search, which has no room for all the rejected ones. Unlike a fingerprint,
// it's too long for two rings to share unless one repeats the other.
pub type Digest = (u64, u64)

pub fn digest_of(handovers: [Handover]) -> Digest {
  first = handovers.find_min_by(handover => handover.giver()[..]) else panic("it has handovers")
  var hash = sha256.Sha256()
  for i in 0..handovers.size {
    handover = handovers[(first + i) % handovers.size]
    Dimensions { width, length } = handover.parts().handed
    Piece { owner, fabric, .. } = handover.piece
    hash.add("{owner} {fabric.color} {fabric.material} {width.units} {length.units} ")
  }

  sum = hash.digest()
  (sum.load_le64(0), sum.load_le64(8))
}

pub proof fn repeat_has_same_fingerprint(ring: Ring, earlier: Ring) {
  require ring.repeats(earlier)

  claim ring.fingerprint() == earlier.fingerprint()

  spec ours = ring.handovers.map(handover => handover.terms())
  spec theirs = earlier.handovers.map(handover => handover.terms())
  prove ours.all_distinct(each => each)
  pigeonhole(theirs, each => each, ours)
  prove is_permutation(ours, theirs)
  permutation_sum(ours, theirs, each => Int(checksum(each)))
}

fn Ring.check_can_answer(self, member: Name) {
  if not @has_member(member) { fail Refusal.missing }
  if @status is not :open { fail Refusal.closed }
}

pub fn Ring.agree(edit self, member: Name) {
  claim succeeds
    == (old @status is :open and (old self).has_member(member) and not (old @agreed).has(member))

  // Nobody agrees for anyone else, and what she agrees to doesn't change.
  claim if succeeds {
    @agreed == old @agreed + [member] and @status is :open | :swapped
  }

  claim @handovers == old @handovers

  @check_can_answer(member)
  if @agreed.has(member) { fail Refusal.agreed }
  @agreed.push(member)
  if @handovers.all(handover => @agreed.has(handover.giver())) { @status = :swapped }
}

// A member may change her mind and reject a ring, until the last one agrees.
pub fn Ring.reject(edit self, member: Name) {
  claim succeeds == (old @status is :open and (old self).has_member(member))
  claim if succeeds { @status == :rejected(member) }
  claim @handovers == old @handovers and @agreed == old @agreed

  @check_can_answer(member)
  @status = :rejected(member)
}

// Closes a ring whose sizes a member has corrected. Unlike a rejected one, it may come back.
pub fn Ring.withdraw(edit self, member: Name) {
  claim succeeds == (old @status is :open and (old self).has_member(member))
  claim if succeeds { @status == :withdrawn(member) }
  claim @handovers == old @handovers and @agreed == old @agreed

  @check_can_answer(member)
  @status = :withdrawn(member)
}
