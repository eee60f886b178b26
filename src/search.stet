// Looks for rings. It only proposes them, and each is checked again before it's opened.
//
// The need that has waited longest goes first, and gets the shortest ring that there is for it. If
// there are several, its owner gives to the longest-waiting need that lets the ring close, and so
// does each member after her. Where several of a member's pieces would do, she gives the smallest
// in area, or the oldest on a tie.
import bitset { BitSet }
import ./cutting
import ./fabric { Dimensions, Fabric, Length, ListingId, Need, Piece }
import ./ring { Digest, Handover }
import ./words { Name }

// The pieces and needs that aren't in a ring, oldest first, and the rings that were rejected.
pub data Market {
  pieces: List<(ListingId, Piece)> = [],
  needs: List<(ListingId, Need)> = [],
  rejected: List<Digest> = [],
}

pub fn Market.leave_out(edit self, members: Set<Name>) {
  @pieces.retain(((_, piece)) => not members.has(piece.owner))
  @needs.retain(((_, need)) => not members.has(need.owner))
}

// Returns up to `limit` rings that share no piece or need, in the order that they deserve.
pub fn find_rings(market: Market, limit: Size) -> List<List<Handover>> {
  var search = Search(market), found = List<List<Handover>>()
  for (id, need) in market.needs {
    if found.size == limit { break }

    // Taking a ring never makes another possible, so each need is tried only once.
    handovers = search.ring_for(id, need.owner) else continue
    for handover in handovers { search.remove(handover) }
    found.push(handovers)
  }

  found
}

// ## Who can give to whom

type Seat = Size    // A member's number in one search, so that sets of members can be bits.
type ShelfId = Int  // A fabric's number in one search, which is quicker to compare than its words.

// A copy is just like an older piece or need of hers that's still free, so it waits for that one.
data Offer { id: ListingId, piece: read Piece, shelf: ShelfId, is_copy: Bool = false }

// `givers` is the other members who have a piece for this need.
data Want {
  id: ListingId,
  need: read Need,
  seat: Seat,
  shelf: ShelfId,
  givers: BitSet = BitSet(),
  is_copy: Bool = false,
}

// What one member has left, with her offers in the order that she'd give them, and her oldest want
// first. `givers` is everyone who has a piece for any of her needs.
data Stall { offers: List<Offer> = [], wants: List<Want> = [], givers: BitSet = BitSet() }

type Search { seats: Map<Name, Seat> = Map(), stalls: List<Stall> = [], rejected: Set<Digest> }

// One fabric's pieces and needs. A need that may be turned is here twice, once for each way.
data Shelf { pieces: List<ShelvedPiece> = [], needs: List<ShelvedNeed> = [] }
data ShelvedPiece { seat: Seat, size: Dimensions }
data ShelvedNeed { seat: Seat, place_in_stall: Size, size: Dimensions }

type Shelves = Map<Fabric, Shelf>  // A shelf's position in this is its id.

fn Search.new(market: Market) -> Search {
  var search = Search { rejected: Set.of(market.rejected) }, shelves = Shelves()
  for (id, piece) in market.pieces { search.add_offer(id, piece, edit shelves) }
  for (id, need) in market.needs { search.add_want(id, need, edit shelves) }
  for _, edit shelf in shelves { search.find_givers(edit shelf) }
  for edit stall in search.stalls { stall.arrange() }
  search
}

fn Search.add_offer(edit self, id: ListingId, piece: read Piece, edit shelves: Shelves) {
  from piece

  seat = @seat_for(piece.owner)
  shelf = shelves.position_or_insert(piece.fabric, Shelf {})
  @stalls[seat].offers.push(Offer { id, piece, shelf })
  shelves.value_at(shelf).pieces.push(ShelvedPiece { seat, size: piece.size })
}

// The offers have to be added first, since a need is left out if nobody has its fabric.
fn Search.add_want(edit self, id: ListingId, need: read Need, edit shelves: Shelves) {
  from need

  seat = @seat_for(need.owner)
  shelf = shelves.position(need.fabric) else return
  place_in_stall = @stalls[seat].wants.size
  @stalls[seat].wants.push(Want { id, need, seat, shelf })

  edit needs = shelves.value_at(shelf).needs
  upright = ShelvedNeed { seat, place_in_stall, size: need.smallest }
  needs.push(upright)
  if need.may_turn {
    needs.push(ShelvedNeed { ..upright, size: need.smallest.turned() })
  }
}

// Fills in the givers of one shelf's needs. Going from the widest to the narrowest, it compares a
// need only with each member's longest piece that's wide enough, and not with every piece.
fn Search.find_givers(edit self, edit shelf: Shelf) {
  shelf.pieces.sort_by_int(piece => -piece.size.width.units)
  shelf.needs.sort_by_int(need => -need.size.width.units)

  var longest = Map<Seat, Length>(), next_piece = 0
  for need in shelf.needs {
    while shelf.pieces.get(next_piece) is some(piece) and piece.size.width >= need.size.width {
      edit length = longest.get_or_insert(piece.seat, piece.size.length)
      length = max(length, piece.size.length)
      next_piece += 1
    }

    edit givers = @stalls[need.seat].wants[need.place_in_stall].givers
    for giver, length in longest {
      if length >= need.size.length and giver != need.seat { givers.add(giver) }
    }
  }
}

// Puts her offers in the order that she'd give them, once all of her givers have been found.
fn Stall.arrange(edit self) {
  @offers.sort_by(offer => (offer.piece.size.area(), offer.id))
  @refresh()
}

fn Search.seat_for(edit self, name: Name) -> Seat {
  if @seats.get(name) is some(seat) { return seat }
  seat = @stalls.size
  @seats.put(name, seat)
  @stalls.push(Stall {})
  seat
}

fn Search.seat_of(self, name: Name) -> Seat {
  @seats.get(name) else panic("everyone in the market has a seat")
}

// Takes a handover's piece and need off the market.
fn Search.remove(edit self, handover: Handover) {
  giver = @seat_of(handover.giver())
  receiver = @seat_of(handover.receiver())
  at = @stalls[giver].offers.find_where(offer => offer.id == handover.piece_id)
    else panic("it was her offer")
  given = @stalls[giver].offers.remove(at)
  @stalls[receiver].wants.retain(want => want.id != handover.need_id)
  for seat in [giver, receiver] { @stalls[seat].refresh() }

  // Her largest come first, as they're the likeliest to do in its place.
  var others = @stalls[giver].offers.filter_map(offer => if offer.shelf == given.shelf {
    offer.piece.size
  } else {
    none
  })

  others.reverse()
  if others.any(other => other.covers(given.piece.size)) { return }
  for edit stall in @stalls {
    if stall.givers.has(giver) { stall.recheck(giver, given, others) }
  }
}

// Marks the copies, and gathers the givers.
fn Stall.refresh(edit self) {
  var pieces = Set<(ShelfId, Dimensions, Bool)>(), needs = Set<(ShelfId, Dimensions, Bool)>()
  for edit offer in @offers {
    offer.is_copy = not pieces.add((offer.shelf, offer.piece.size, offer.piece.may_cut))
  }

  @givers.clear()
  for edit want in @wants {
    want.is_copy = not needs.add((want.shelf, want.need.smallest, want.need.may_turn))
    @givers.add_all(want.givers)
  }
}

// Brings the sets of givers up to date, now that `giver` has only `others` on the shelf of `given`.
fn Stall.recheck(edit self, giver: Seat, given: Offer, others: [Dimensions]) {
  var has_changed = false
  for edit want in @wants {
    was_met = want.shelf == given.shelf and want.need.accepts_size(given.piece.size)
    if was_met and not others.any(other => want.need.accepts_size(other)) {
      want.givers.remove(giver)
      has_changed = true
    }
  }

  if has_changed and not @wants.any(want => want.givers.has(giver)) { @givers.remove(giver) }
}

// ## One need's ring

fn Search.ring_for(self, need_id: ListingId, owner: Name) -> List<Handover>? {
  seat = @seat_of(owner)
  goal = try @stalls[seat].wants.first_where(want => want.id == need_id)
  for size in ring.min_size..=ring.max_size {
    if @finish([], seat, size, goal) is some(handovers) { return handovers }
  }

  none
}

// Finishes a ring of `size` that begins with `chosen`. It's `giver`'s turn, and the last piece has
// to meet `goal`.
// allow(deep-input): it goes one level deeper for each member, and a ring has at most four
fn Search.finish(self, chosen: [Handover], giver: Seat, size: Int, goal: Want) -> List<Handover>? {
  decreases size - chosen.size

  var tried = Tried()
  if chosen.size >= size - 1 {
    return @new_choices(giver, goal, edit tried)
      .map(last => chosen + [last])
      .first_where(handovers => not @rejected.has(ring.digest_of(handovers)))
  }

  var in_ring = BitSet.of(chosen.map(handover => @seat_of(handover.giver())))
  in_ring.add(giver)

  // The first want usually does, so the queue has only each receiver's next.
  var wants = Heap<read Want>()
  for receiver in @leading_to(goal, size - chosen.size - 1, in_ring).iter() {
    if @stalls[receiver].next_want(giver, none) is some(first) { wants.push(first, is_older) }
  }

  while wants.pop(is_older) is some(want) {
    for choice in @new_choices(giver, want, edit tried) {
      found = @finish(chosen + [choice], want.seat, size, goal)
      if found is not none { return found }
    }

    if @stalls[want.seat].next_want(giver, want.id) is some(next) { wants.push(next, is_older) }
  }

  none
}

fn is_older(a: Want, b: Want) -> Bool { a.id < b.id }

// Returns her oldest want that `giver` can meet, or the oldest that was listed after `last`.
fn Stall.next_want(self, giver: Seat, last: ListingId?) -> read Want? {
  if not @givers.has(giver) { return none }
  start = if last is some(id) { @wants.partition_point(want => want.id <= id) } else { 0 }
  @wants[start..].first_where(want => not want.is_copy and want.givers.has(giver))
}

// Returns the members from whom a chain of `steps` handovers leads to `goal`. Going only to these,
// the search meets a dead end only where a ring was rejected.
fn Search.leading_to(self, goal: Want, steps: Int, excluded: BitSet) -> BitSet {
  var members = copy goal.givers
  members.remove_all(excluded)
  for _ in 1..steps {
    var earlier = BitSet()
    for member in members.iter() { earlier.add_all(@stalls[member].givers) }
    earlier.remove_all(excluded)
    members = earlier
  }

  members
}

// The terms that one giver has tried, each as its receiver, shelf and size.
type Tried = Set<(Seat, ShelfId, Dimensions)>

// Returns the ways for `giver` to meet a need on terms that she hasn't tried yet. Many pieces and
// needs can give the same terms, so one rejection could otherwise leave millions of rings to try.
fn Search.new_choices(self, giver: Seat, want: Want, edit tried: Tried) -> List<Handover> {
  var choices = List<Handover>()
  for offer in @stalls[giver].offers {
    fits = offer.shelf == want.shelf and want.need.accepts_size(offer.piece.size)
    if offer.is_copy or not fits { continue }
    handed = cutting.divide(offer.piece, want.need).handed
    if not tried.add((want.seat, want.shelf, handed)) { continue }
    choices.push(Handover {
      piece_id: offer.id,
      piece: offer.piece,
      need_id: want.id,
      need: want.need,
    })
  }

  choices
}
