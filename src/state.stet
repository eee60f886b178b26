// The guild's saved data, and the rules that every change to it has to follow.
import server/saved_state
import server/store
import ./fabric { ListingId, Need, Piece }
import ./refusal { Refusal }
import ./ring { Ring, RingId }
import ./rooms { Rooms }
import ./search { Market }
import ./words { Message, Name }

pub const max_members = 1_000
pub const max_listings = 50  // A member may have this many pieces, and as many needs.

data Member { password_hash: Text }

pub type Item = piece(Piece) | need(Need)
pub data Listing { item: Item, ring: RingId? = none }  // `ring` is the open ring that holds it.

data ListingIndexes { owner: store.Index<Name> }

ListingIndexes is store.Indexes<ListingId, Listing> {
  fn add_keys(edit self, _id: ListingId, listing: Listing) { @owner.add(listing.item.owner()) }
}

// A rejected ring is filed in `rejected` under its first giver.
data RingIndexes { member: store.Index<Name>, rejected: store.Index<Name> }

RingIndexes is store.Indexes<RingId, Ring> {
  fn add_keys(edit self, _id: RingId, ring: Ring) {
    for handover in ring.handovers { @member.add(handover.piece.owner) }
    if ring.status is :rejected(_) { @rejected.add(ring.handovers[0].piece.owner) }
  }
}

// The counters are rows, because a change to a plain field of State wakes every connection.
type Counter = listings | rings | market_changes

pub type State {
  members: store.Table<Name, Member> = store.Table(),
  listings: store.Table<ListingId, Listing, store.InMemory, ListingIndexes> = store.Table(),
  rings: store.Table<RingId, Ring, store.InMemory, RingIndexes> = store.Table(),
  pub rooms: Rooms = Rooms(),
  counters: store.Table<Text, Int> = store.Table(),
}

pub State is store.Tables

pub const database = saved_state.Database<State>.new()

pub State is saved_state.Stored {
  fn rules(_before: State, _after: State, edit _tx: saved_state.Tx) {}
}

fn State.count(self, counter: Counter) -> Int { @counters.get(counter.name) else 0 }

fn State.advance(edit self, counter: Counter) -> ignorable Int {
  next = @count(counter) + 1
  @counters.put(counter.name, next)
  next
}

// ## Members

pub fn State.add_member(edit self, name: Name, password_hash: Str) {
  if @members.has(name) { fail Refusal.taken }
  if @members.size() >= max_members { fail Refusal.full }
  @members.insert(name, Member { password_hash })
}

pub fn State.password_hash(self, name: Str) -> Text? {
  @members.get(try Name.of(name))?.password_hash
}

// ## Listings

fn Item.owner(self) -> Name {
  match self {
    :piece(piece) => piece.owner
    :need(need) => need.owner
  }
}

pub fn State.listings_of(self, member: Name) -> List<(ListingId, Listing)> {
  @listings.all_with_key(it => it.owner, member).to_list()
}

pub fn State.add_listing(edit self, item: Item) -> ListingId {
  listed = @listings_of(item.owner())
  of_its_kind = listed.count(((_, other)) => (other.item is :piece(_)) == (item is :piece(_)))
  if of_its_kind >= max_listings { fail Refusal.many }

  id = @advance(:listings)
  @listings.insert(id, Listing { item })
  @advance(:market_changes)
  id
}

pub fn State.drop_listing(edit self, member: Name, id: ListingId) {
  listing = @listings.get(id) else fail Refusal.missing
  if listing.item.owner() != member { fail Refusal.missing }
  if listing.ring is not none { fail Refusal.held }
  @listings.remove(id)
  @advance(:market_changes)
}

// This changes whenever `market` may have.
pub fn State.market_version(self) -> Int { @count(:market_changes) }

pub fn State.market(self) -> Market {
  var market = Market {}
  for row in @listings.all() {
    listing = row.value()
    if listing.ring is not none { continue }
    match listing.item {
      :piece(piece) => market.pieces.push((row.key(), piece))
      :need(need) => market.needs.push((row.key(), need))
    }
  }

  market.rejected = @rings.all_by(it => it.rejected).map(row => row.value().handovers)
  market
}

// ## Rings

// To anyone who isn't in it, a ring looks like one that doesn't exist.
pub fn State.ring_for(self, member: Name, id: RingId) -> Ring {
  claim if succeeds { result.has_member(member) }

  found = @rings.get(id) else fail Refusal.missing
  if not found.has_member(member) { fail Refusal.missing }
  found
}

// Returns all of a member's open rings and her `latest` rings of any kind, oldest first.
pub fn State.rings_of(self, member: Name, latest: Size) -> List<(RingId, Ring)> {
  var ids = @rings.all_with_key(it => it.member, member).reversed().limit(latest).keys()
  ids.append(@listings_of(member).filter_map(((_, listing)) => listing.ring))
  ids.sort()
  ids.dedup()
  @rings.get_all(ids)
}

fn State.was_rejected(self, proposed: Ring) -> Bool {
  for handover in proposed.handovers {
    for row in @rings.all_with_key(it => it.rejected, handover.piece.owner) {
      if proposed.repeats(row.value()) { return true }
    }
  }

  false
}

// Opens a ring and holds its listings. Returns none if one of them has been taken or dropped, or if
// the ring has been rejected before.
pub fn State.open_ring(edit self, proposed: Ring) -> RingId? {
  require proposed.status is :open and proposed.agreed.is_empty()

  for handover in proposed.handovers {
    if @listings.get(handover.piece_id) != Listing { item: :piece(handover.piece) } { return none }
    if @listings.get(handover.need_id) != Listing { item: :need(handover.need) } { return none }
  }

  if @was_rejected(proposed) { return none }

  id = @advance(:rings)
  @rings.insert(id, proposed)
  @set_holder(proposed, id)
  @rooms.post(id, proposed, :opened)
  id
}

// Returns the ring as it now stands. Once it's swapped, its pieces and needs are gone.
pub fn State.agree(edit self, member: Name, id: RingId) -> Ring {
  var answered = @ring_for(member, id)
  answered.agree(member)
  @rings.put(id, answered)
  @rooms.post(id, answered, :agreed(member))
  if answered.status is :swapped {
    @rooms.post(id, answered, :swapped)
    for handover in answered.handovers {
      @listings.remove(handover.piece_id)
      @listings.remove(handover.need_id)
    }
  }

  answered
}

// The ring's listings keep their numbers, so nobody loses her place in line.
pub fn State.reject(edit self, member: Name, id: RingId) {
  var answered = @ring_for(member, id)
  answered.reject(member)
  @rings.put(id, answered)
  @set_holder(answered, none)
  @rooms.post(id, answered, :rejected(member))
}

// A room stays open after its swap, so that its members can arrange to meet.
pub fn State.say(edit self, member: Name, id: RingId, message: Message) {
  room = @ring_for(member, id)
  if room.status is :rejected(_) { fail Refusal.closed }
  @rooms.post(id, room, :said(member, message))
}

// Marks a ring's pieces and needs as held by the ring `holder`, or as free.
fn State.set_holder(edit self, ring: Ring, holder: RingId?) {
  for handover in ring.handovers {
    @listings.put(handover.piece_id, Listing { item: :piece(handover.piece), ring: holder })
    @listings.put(handover.need_id, Listing { item: :need(handover.need), ring: holder })
  }

  @advance(:market_changes)
}
