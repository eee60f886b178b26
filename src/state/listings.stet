// Each member's pieces and needs.
part of state

pub const max_listings = 50  // A member may have this many pieces, and as many needs.

pub fn Item.owner(self) -> Name {
  match self {
    :piece(piece) => piece.owner
    :need(need) => need.owner
  }
}

fn Item.resized(self, size: Dimensions) -> Item {
  match self {
    :piece(piece) => :piece(Piece { ..piece, size })
    :need(need) => :need(Need { ..need, smallest: size })
  }
}

pub spec fn Item.has_size(self, size: Dimensions) -> Bool {
  match self {
    :piece(piece) => piece.size == size
    :need(need) => need.smallest == size
  }
}

// This checks `resized`, so it mustn't call that.
pub fn Item.is_same_but_for_size(self, other: Item) -> Bool {
  match (self, other) {
    (:piece(a), :piece(b)) => a.owner == b.owner and a.fabric == b.fabric and a.may_cut == b.may_cut
    (:need(a), :need(b)) => a.owner == b.owner and a.fabric == b.fabric and a.may_turn == b.may_turn
    else => false
  }
}

pub fn State.listings_of(self, member: Name) -> List<(ListingId, Listing)> {
  // It has exactly her listings, oldest first.
  claim every (id, listing) in result { @her_listing(member, id) == listing }
  claim every id: ListingId {
    if @her_listing(member, id) is some(listing) { result.has((id, listing)) }
  }

  claim result.strictly_sorted((a, b) => a.0 < b.0)

  @listings.all_with_key(it => it.owner, member).to_list()
}

pub fn State.add_listing(edit self, item: Item) -> ListingId {
  claim if succeeds and (old self).is_valid() { @is_valid() }
  claim if succeeds { @listings.row(result) == Listing { item } }

  if not @is_under_limit_for(item) { fail Refusal.many }
  @put_in_line(item)
}

fn State.is_under_limit_for(self, item: Item) -> Bool {
  listed = @listings_of(item.owner())
  listed.count(((_, other)) => (other.item is :piece(_)) == (item is :piece(_))) < max_listings
}

fn State.put_in_line(edit self, item: Item) -> ignorable ListingId {
  id = @advance(:listings)
  @listings.insert(id, Listing { item })
  @advance(:market_changes)
  id
}

// An open ring's members agree to its sizes, and its cuts are worked out from them. So giving
// another size to a listing that it holds withdraws it. Returns the ring that was withdrawn, if
// any.
pub fn State.resize_listing(edit self, member: Name, id: ListingId, size: Dimensions) -> RingId? {
  claim if succeeds and (old self).is_valid() { @is_valid() }

  listing = @listings.get(id) else fail Refusal.missing
  if listing.item.owner() != member { fail Refusal.missing }
  item = listing.item.resized(size)
  if item == listing.item { return none }
  if listing.ring is some(holder) { @withdraw(member, holder) }
  @listings.put(id, Listing { item })
  @history.add_correction(Correction { at: @advance(:market_changes), listing: id, size })
  listing.ring
}

pub fn State.drop_listing(edit self, member: Name, id: ListingId) {
  claim if succeeds and (old self).is_valid() { @is_valid() }
  claim succeeds
    == ((old @listings).row(id) is some(was) and was.item.owner() == member and was.ring is none)
  claim if succeeds { @listings.row(id) is none }

  listing = @listings.get(id) else fail Refusal.missing
  if listing.item.owner() != member { fail Refusal.missing }
  if listing.ring is not none { fail Refusal.held }
  @listings.remove(id)
  @advance(:market_changes)
}

// Whether no listing has been added, resized or removed since `before`, though rings may now hold
// others.
pub spec fn State.has_same_items(self, before: State) -> Bool {
  every id: ListingId { @listings.row(id)?.item == before.listings.row(id)?.item }
}
