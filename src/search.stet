// Looks for rings. It only proposes them, and each is checked again before it's opened.
//
// The need that has waited longest goes first, and gets the shortest ring that there is for it. If
// there are several, its owner gives to the longest-waiting need that lets the ring close, and so
// does each member after her. Where several of a member's pieces would do, she gives the smallest
// in area, or the oldest on a tie.
import bitset { BitSet }
import ./fabric { Cut, Fabric, ListingId, Need, Piece }
import ./ring { Handover, Terms }
import ./words { Name }

// The pieces and needs that aren't in a ring, oldest first, and the rings that were rejected.
pub data Market {
  pieces: List<(ListingId, Piece)> = [],
  needs: List<(ListingId, Need)> = [],
  rejected: List<List<Handover>> = [],
}

pub fn Market.leave_out(edit self, members: Set<Name>) {
  @pieces.retain(((_, piece)) => not members.has(piece.owner))
  @needs.retain(((_, need)) => not members.has(need.owner))
}

// Returns up to `limit` rings that share no piece or need, in the order that they deserve.
pub fn find_rings(market: Market, limit: Size) -> List<List<Handover>> {
  var search = Search(market), found = List<List<Handover>>()
  for (id, need) in market.needs {
    if found.size == limit { break }

    // Taking a ring never makes another possible, so each need is tried only once.
    handovers = search.ring_for(id, need.owner) else continue
    for handover in handovers { search.remove(handover) }
    found.push(handovers)
  }

  found
}

// ## Who can give to whom

type Seat = Size  // A member's number in one search, so that sets of members can be bits.

data Offer { id: ListingId, piece: Piece }

// `givers` is the other members who have a piece for this need.
data Want { id: ListingId, need: Need, givers: BitSet }

// What one member has left, with her offers in the order that she'd give them. `givers` is everyone
// who has a piece for any of her needs.
data Stall { offers: List<Offer> = [], wants: List<Want> = [], givers: BitSet = BitSet() }

type Search { seats: Map<Name, Seat> = Map(), stalls: List<Stall> = [], rejected: Set<List<Terms>> }

fn Search.new(market: Market) -> Search {
  var search = Search { rejected: Set.of(market.rejected.map(handovers => terms_of(handovers))) }
  var shelves = Map<Fabric, List<(Seat, Cut)>>()
  for (id, piece) in market.pieces {
    seat = search.seat_for(piece.owner)
    search.stalls[seat].offers.push(Offer { id, piece })
    shelves.get_or_insert(piece.fabric, []).push((seat, piece.cut))
  }

  for edit stall in search.stalls {
    stall.offers.sort_by(offer => (offer.piece.cut.area(), offer.id))
  }

  for (id, need) in market.needs {
    seat = search.seat_for(need.owner)
    shelf = shelves.get(need.fabric) else continue
    var givers = BitSet()
    for (giver, cut) in shelf {
      if need.accepts_cut(cut) and giver != seat { givers.add(giver) }
    }

    search.stalls[seat].givers.add_all(givers)
    search.stalls[seat].wants.push(Want { id, need, givers })
  }

  search
}

fn Search.seat_for(edit self, name: Name) -> Seat {
  if @seats.get(name) is some(seat) { return seat }
  seat = @stalls.size
  @seats.put(name, seat)
  @stalls.push(Stall {})
  seat
}

fn Search.seat_of(self, name: Name) -> Seat {
  @seats.get(name) else panic("everyone in the market has a seat")
}

// Takes a handover's piece and need off the market.
fn Search.remove(edit self, handover: Handover) {
  giver = @seat_of(handover.giver())
  @stalls[giver].offers.retain(offer => offer.id != handover.piece_id)
  @stalls[@seat_of(handover.receiver())].wants.retain(want => want.id != handover.need_id)

  offers = copy @stalls[giver].offers
  for edit stall in @stalls {
    if stall.givers.has(giver) { stall.recheck(giver, offers) }
  }
}

// Brings the sets of givers up to date, now that `giver` has only these offers.
fn Stall.recheck(edit self, giver: Seat, offers: [Offer]) {
  @givers.clear()
  for edit want in @wants {
    if want.givers.has(giver) and not offers.any(offer => want.need.accepts(offer.piece)) {
      want.givers.remove(giver)
    }

    @givers.add_all(want.givers)
  }
}

// ## One need's ring

fn terms_of(handovers: [Handover]) -> List<Terms> {
  handovers.map(handover => handover.terms()).sorted_by(terms => terms.giver[..])
}

fn Search.ring_for(self, need_id: ListingId, owner: Name) -> List<Handover>? {
  seat = @seat_of(owner)
  goal = try @stalls[seat].wants.first_where(want => want.id == need_id)
  for size in ring.min_size..=ring.max_size {
    if @finish([], seat, size, goal) is some(handovers) { return handovers }
  }

  none
}

// Finishes a ring of `size` that begins with `chosen`. It's `giver`'s turn, and the last piece has
// to meet `goal`.
// allow(deep-input): it goes one level deeper for each member, and a ring has at most four
fn Search.finish(self, chosen: [Handover], giver: Seat, size: Int, goal: Want) -> List<Handover>? {
  decreases size - chosen.size

  if chosen.size >= size - 1 {
    return @choices(giver, [copy goal])
      .map(last => chosen + [last])
      .first_where(handovers => not @rejected.has(terms_of(handovers)))
  }

  var in_ring = BitSet.of(chosen.map(handover => @seat_of(handover.giver())))
  in_ring.add(giver)

  var choices = List<Handover>()
  for receiver in @leading_to(goal, size - chosen.size - 1, in_ring).iter() {
    if @stalls[receiver].givers.has(giver) {
      choices.append(@choices(giver, @stalls[receiver].wants))
    }
  }

  choices.sort_by(handover => handover.need_id)
  for choice in choices {
    found = @finish(chosen + [choice], @seat_of(choice.receiver()), size, goal)
    if found is not none { return found }
  }

  none
}

// Returns the members from whom a chain of `steps` handovers leads to `goal`. Going only to these,
// the search meets a dead end only where a ring was rejected.
fn Search.leading_to(self, goal: Want, steps: Int, excluded: BitSet) -> BitSet {
  var members = copy goal.givers
  members.remove_all(excluded)
  for _ in 1..steps {
    var earlier = BitSet()
    for member in members.iter() { earlier.add_all(@stalls[member].givers) }
    earlier.remove_all(excluded)
    members = earlier
  }

  members
}

// Returns the different things that `giver` could hand to the member who has these wants. Identical
// pieces count once, and each meets only the oldest need that it can. The rest would have the same
// terms, so one rejection could leave millions of rings to try.
fn Search.choices(self, giver: Seat, wants: [Want]) -> List<Handover> {
  var choices = List<Handover>()
  for offer in @stalls[giver].offers {
    want = wants.first_where(want => want.need.accepts(offer.piece)) else continue
    if choices.any(earlier => earlier.piece == offer.piece) { continue }
    choices.push(Handover {
      piece_id: offer.id,
      piece: offer.piece,
      need_id: want.id,
      need: want.need,
    })
  }

  choices
}
