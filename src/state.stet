// The guild's saved data. state_rules.stet has the rules that every change to it has to follow.
part state_rules

import server/saved_state
import server/store
import ./blame { Correction, History }
import ./fabric { Dimensions, ListingId, Need, Piece }
import ./refusal { Refusal }
import ./ring { Handover, Ring, RingId }
import ./rooms { Rooms }
import ./search { Market }
import ./walks
import ./words { Message, Name }

pub const max_members = 1_000
pub const max_listings = 50  // A member may have this many pieces, and as many needs.

data Member { password_hash: Text }

pub type Item = piece(Piece) | need(Need)
pub data Listing { item: Item, ring: RingId? = none }  // `ring` is the open ring that holds it.

data ListingIndexes { owner: store.Index<Name> }

ListingIndexes is store.Indexes<ListingId, Listing> {
  fn add_keys(edit self, _id: ListingId, listing: Listing) { @owner.add(listing.item.owner()) }
}

data RingIndexes {
  member: store.Index<Name>,
  is_open: store.Index<Bool>,  // with the number of listings that it holds
  is_rejected: store.Index<Bool>,
  fingerprint: store.Index<Int>,  // only of rejected rings
}

RingIndexes is store.Indexes<RingId, Ring> {
  fn add_keys(edit self, _id: RingId, ring: Ring) {
    claim @is_rejected.has(true) == ((old @is_rejected).has(true) or ring.status is :rejected(_))
    claim every name: Name {
      @member.has(name) == ((old @member).has(name) or ring.has_member(name))
    }

    claim every key: Int {
      @fingerprint.has(key)
        == ((old @fingerprint).has(key)
          or (ring.status is :rejected(_) and ring.fingerprint() == key))
    }

    for handover in ring.handovers { @member.add(handover.piece.owner) }
    if ring.status is :open { @is_open.add_amount(true, 2 * ring.handovers.size) }
    if ring.status is :rejected(_) {
      @is_rejected.add(true)
      @fingerprint.add(ring.fingerprint())
    }
  }
}

// The counters are rows, because a change to a plain field of State wakes every connection.
type Counter = listings | rings | market_changes

pub type State {
  members: store.Table<Name, Member> = store.Table(),
  listings: store.Table<ListingId, Listing, store.InMemory, ListingIndexes> = store.Table(),
  rings: store.Table<RingId, Ring, store.InMemory, RingIndexes> = store.Table(),
  pub rooms: Rooms = Rooms(),
  pub history: History = History(),
  counters: store.Table<Text, Int> = store.Table(),
}

pub State is store.Tables

pub const database = saved_state.Database<State>.new()

pub fn State.new() -> State { State {} }

// The rows, for other modules' claims. Their code can't call these.
pub spec fn State.listing_at(self, id: ListingId) -> Listing? { @listings.row(id) }
pub spec fn State.ring_at(self, id: RingId) -> Ring? { @rings.row(id) }
pub spec fn State.has_member(self, name: Name) -> Bool { @members.row(name) is not none }
pub spec fn State.last_listing_id(self) -> ListingId { @count(:listings) }

pub spec fn State.her_listing(self, member: Name, id: ListingId) -> Listing? {
  if @listings.row(id) is some(listing) and listing.item.owner() == member { listing } else { none }
}

pub spec fn State.her_ring(self, member: Name, id: RingId) -> Ring? {
  if @rings.row(id) is some(each) and each.has_member(member) { each } else { none }
}

fn State.count(self, counter: Counter) -> Int { @counters.get(counter.name) else 0 }

fn State.advance(edit self, counter: Counter) -> ignorable Int {
  next = @count(counter) + 1
  @counters.put(counter.name, next)
  next
}

// ## Members

pub fn State.add_member(edit self, name: Name, password_hash: Str) {
  if @members.has(name) { fail Refusal.taken }
  if @members.size() >= max_members { fail Refusal.full }
  @members.insert(name, Member { password_hash })
}

pub fn State.member_count(self) -> Int { @members.size() }

pub fn State.password_hash(self, name: Str) -> Text? {
  @members.get(try Name.of(name))?.password_hash
}

// ## Listings

pub fn Item.owner(self) -> Name {
  match self {
    :piece(piece) => piece.owner
    :need(need) => need.owner
  }
}

fn Item.resized(self, size: Dimensions) -> Item {
  match self {
    :piece(piece) => :piece(Piece { ..piece, size: size })
    :need(need) => :need(Need { ..need, smallest: size })
  }
}

pub spec fn Item.has_size(self, size: Dimensions) -> Bool {
  match self {
    :piece(piece) => piece.size == size
    :need(need) => need.smallest == size
  }
}

// This checks `resized`, so it mustn't call that.
pub fn Item.is_same_but_for_size(self, other: Item) -> Bool {
  match (self, other) {
    (:piece(a), :piece(b)) => a.owner == b.owner and a.fabric == b.fabric and a.may_cut == b.may_cut
    (:need(a), :need(b)) => a.owner == b.owner and a.fabric == b.fabric and a.may_turn == b.may_turn
    else => false
  }
}

pub fn State.listings_of(self, member: Name) -> List<(ListingId, Listing)> {
  // It has exactly her listings, oldest first.
  claim every (id, listing) in result { @her_listing(member, id) == listing }
  claim every id: ListingId {
    if @her_listing(member, id) is some(listing) { result.has((id, listing)) }
  }

  claim result.strictly_sorted((a, b) => a.0 < b.0)

  @listings.all_with_key(it => it.owner, member).to_list()
}

pub fn State.add_listing(edit self, item: Item) -> ListingId {
  claim if succeeds and (old self).is_valid() { @is_valid() }
  claim if succeeds { @listings.row(result) == Listing { item } }

  if not @is_under_limit_for(item) { fail Refusal.many }
  @put_in_line(item)
}

fn State.is_under_limit_for(self, item: Item) -> Bool {
  listed = @listings_of(item.owner())
  listed.count(((_, other)) => (other.item is :piece(_)) == (item is :piece(_))) < max_listings
}

fn State.put_in_line(edit self, item: Item) -> ignorable ListingId {
  id = @advance(:listings)
  @listings.insert(id, Listing { item })
  @advance(:market_changes)
  id
}

// An open ring's members agree to its sizes, and its cuts are worked out from them. So giving
// another size to a listing that it holds withdraws it.
pub fn State.resize_listing(edit self, member: Name, id: ListingId, size: Dimensions) {
  claim if succeeds and (old self).is_valid() { @is_valid() }

  listing = @listings.get(id) else fail Refusal.missing
  if listing.item.owner() != member { fail Refusal.missing }
  item = listing.item.resized(size)
  if item == listing.item { return }
  if listing.ring is some(holder) { @withdraw(member, holder) }
  @listings.put(id, Listing { item })
  @history.add_correction(Correction { at: @advance(:market_changes), listing: id, size })
}

pub fn State.drop_listing(edit self, member: Name, id: ListingId) {
  claim if succeeds and (old self).is_valid() { @is_valid() }
  claim succeeds
    == ((old @listings).row(id) is some(was) and was.item.owner() == member and was.ring is none)
  claim if succeeds { @listings.row(id) is none }

  listing = @listings.get(id) else fail Refusal.missing
  if listing.item.owner() != member { fail Refusal.missing }
  if listing.ring is not none { fail Refusal.held }
  @listings.remove(id)
  @advance(:market_changes)
}

// Whether no listing has been added, resized or removed since `before`, though rings may now hold
// others.
pub spec fn State.has_same_items(self, before: State) -> Bool {
  every id: ListingId { @listings.row(id)?.item == before.listings.row(id)?.item }
}

pub fn State.free_listing_count(self) -> Int {
  @listings.size() - @rings.sum_by(it => it.is_open, true)
}

pub fn State.rejection_count(self) -> Int { @rings.count_by(it => it.is_rejected, true) }

// This changes whenever `market` may have.
pub fn State.market_version(self) -> Int { @count(:market_changes) }

pub fn State.market(self) -> Market {
  // It has exactly the free pieces, the free needs and the rejected rings.
  claim every id: ListingId {
    every piece: Piece {
      result.pieces.has((id, piece)) == (@listings.row(id) == Listing { item: :piece(piece) })
    }
  }

  claim every id: ListingId {
    every need: Need {
      result.needs.has((id, need)) == (@listings.row(id) == Listing { item: :need(need) })
    }
  }

  claim every id: RingId {
    if @rings.row(id) is some(each) and each.status is :rejected(_) {
      result.rejected.has(ring.digest_of(each.handovers))
    }
  }

  claim every digest in result.rejected {
    any id: RingId {
      @rings.row(id) is some(each)
        and each.status is :rejected(_)
        and ring.digest_of(each.handovers) == digest
    }
  }

  // The oldest come first, and none comes twice.
  claim every j in 0..result.pieces.size {
    every i in 0..j { result.pieces[i].0 < result.pieces[j].0 }
  }

  claim every j in 0..result.needs.size {
    every i in 0..j { result.needs[i].0 < result.needs[j].0 }
  }

  var market = Market {}
  for row in @listings.all() {
    listing = row.value()
    if listing.ring is not none { continue }
    match listing.item {
      :piece(piece) => market.pieces.push((row.key(), piece))
      :need(need) => market.needs.push((row.key(), need))
    }
  }

  market.rejected = @rings
    .all_with_key(it => it.is_rejected, true)
    .map(row => ring.digest_of(row.value().handovers))
  market
}

// ## Rings

// To anyone who isn't in it, a ring looks like one that doesn't exist.
pub fn State.ring_for(self, member: Name, id: RingId) -> Ring {
  claim if succeeds { result.has_member(member) }
  claim if @her_ring(member, id) is some(hers) {
    succeeds and result == hers
  } else {
    fails :missing
  }

  found = @rings.get(id) else fail Refusal.missing
  if not found.has_member(member) { fail Refusal.missing }
  found
}

// Returns all of a member's open rings and her `latest` rings of any kind, oldest first.
pub fn State.rings_of(self, member: Name, latest: Size) -> List<(RingId, Ring)> {
  claim result.map(row => row.0) == merge_ids(@latest_rings(member, latest), @listings_of(member))
  claim every (id, each) in result { @her_ring(member, id) == each }

  ids = merge_ids(@latest_rings(member, latest), @listings_of(member))
  ids.map(id => (id, @ring_for(member, id) catch _ { panic("her listings are only in her rings") }))
}

// Adds the rings that hold these listings.
fn merge_ids(take ids: List<RingId>, listings: [(ListingId, Listing)]) -> List<RingId> {
  ids.append(listings.filter_map(((_, listing)) => listing.ring))
  ids.sort()
  ids.dedup()
  ids
}

pub fn State.latest_rings(self, member: Name, limit: Size) -> List<RingId> {
  claim walks.is_first(result, limit, id => @her_ring(member, id) is not none, (a, b) => a > b)

  @rings.all_with_key(it => it.member, member).reversed().limit(limit).keys()
}

pub spec fn State.has_rejected(self, proposed: Ring) -> Bool {
  any id: RingId {
    @rings.row(id) is some(earlier) and earlier.status is :rejected(_) and proposed.repeats(earlier)
  }
}

// Whether its pieces and needs are listed and free, and it was never rejected.
pub spec fn State.can_open(self, proposed: Ring) -> Bool {
  @are_free(proposed.handovers) and not @has_rejected(proposed)
}

pub spec fn State.are_free(self, handovers: [Handover]) -> Bool {
  every handover in handovers {
    @listings.row(handover.piece_id) == Listing { item: :piece(handover.piece) }
      and @listings.row(handover.need_id) == Listing { item: :need(handover.need) }
  }
}

// Whether the only change to the rings and their rooms since `before` is that some were opened, and
// none of those repeats a rejected one.
pub spec fn State.has_only_opened_since(self, before: State) -> Bool {
  spec rings_are_new = every id: RingId {
    if before.rings.row(id) is none and @rings.row(id) is some(opened) {
      opened.status is :open and not before.has_rejected(opened)
    } else {
      @rings.row(id) == before.rings.row(id)
    }
  }

  spec posts_announce_them = every id: rooms.PostId {
    if before.rooms.post_at(id) is none and @rooms.post_at(id) is some(post) {
      post.event is :opened
        and before.rings.row(post.ring) is none
        and @rings.row(post.ring) is some(opened)
        and post.is_for(opened)
    } else {
      @rooms.post_at(id) == before.rooms.post_at(id)
    }
  }

  rings_are_new and posts_announce_them
}

pub fn State.was_rejected(self, proposed: Ring) -> Bool {
  claim result == @has_rejected(proposed)

  not @rejections_of(proposed).is_empty()
}

pub spec fn State.is_rejecter(self, member: Name, proposed: Ring) -> Bool {
  any id: RingId {
    @rings.row(id) is some(earlier)
      and earlier.status == :rejected(member)
      and proposed.repeats(earlier)
  }
}

pub data Rejection { ring: RingId, by: Name }

// Returns the rejections of rings that are just like this one. Every other change waits for this,
// so it mustn't read all that the ring's members have rejected.
pub fn State.rejections_of(self, proposed: Ring) -> List<Rejection> {
  claim result.is_empty() != @has_rejected(proposed)
  claim every rejection in result { @is_rejecter(rejection.by, proposed) }

  prove every id: RingId {
    if @rings.row(id) is some(earlier) and proposed.repeats(earlier) {
      proposed.fingerprint() == earlier.fingerprint()
    }
  } by {
    if @rings.row(id) is some(earlier) and proposed.repeats(earlier) {
      ring.repeat_has_same_fingerprint(proposed, earlier)
    }
  }

  @rings
    .all_with_key(it => it.fingerprint, proposed.fingerprint())
    .to_list()
    .filter_map(((id, earlier)) => {
      :rejected(by) = earlier.status else return none
      if proposed.repeats(earlier) { Rejection { ring: id, by } } else { none }
    })
}

// Returns a handover with the sizes that its piece and its need now have.
pub fn State.as_listed(self, handover: Handover) -> Handover {
  var piece = handover.piece, need = handover.need
  if @listings.get(handover.piece_id)?.item is some(:piece(now)) { piece = now }
  if @listings.get(handover.need_id)?.item is some(:need(now)) { need = now }
  Handover { ..handover, piece, need }
}

// Whether it's listed just like this, and no ring holds it.
pub fn State.is_on_market(self, id: ListingId, take item: Item) -> Bool {
  @listings.get(id) == Listing { item }
}

// Opens a ring and holds its listings. Returns none if one of them has been taken, resized or
// dropped, or if the ring has been rejected before.
pub fn State.open_ring(edit self, proposed: Ring) -> RingId? {
  require proposed.status is :open and proposed.agreed.is_empty()

  claim if (old self).is_valid() { @is_valid() }
  claim @has_only_opened_since(old self)
  claim if result is not none { @market_version() > (old self).market_version() }

  // It takes no listing away and frees none. It only holds this ring's.
  claim every id: ListingId {
    if result is not none and proposed.has_listing(id) {
      (old @listings).row(id) is some(was) and @listings.row(id) == Listing { ..was, ring: result }
    } else {
      @listings.row(id) == (old @listings).row(id)
    }
  }

  // **No repeats.** A ring is opened exactly when its listings are free and it was never rejected.
  claim (result is not none) == (old self).can_open(proposed)
  claim match result {
    some(opened) => (old @rings).row(opened) is none
      and @rings.row(opened) == proposed
      and @rings.differs_only_at(old @rings, opened)
    none => identical(self, old self)
  }

  for handover in proposed.handovers {
    if not @is_on_market(handover.piece_id, :piece(handover.piece)) { return none }
    if not @is_on_market(handover.need_id, :need(handover.need)) { return none }
  }

  if @was_rejected(proposed) { return none }

  id = @advance(:rings)
  @rings.insert(id, proposed)
  @set_holder(proposed, id)
  @rooms.post(id, proposed, :opened)
  id
}

// Returns the ring as it now stands. Once it's swapped, its pieces and needs are gone, and its
// leftovers are listed.
pub fn State.agree(edit self, member: Name, id: RingId) -> Ring {
  claim if succeeds and (old self).is_valid() { @is_valid() and @version_follows(old self) }
  claim if succeeds {
    @rings.row(id) == result and @rings.differs_only_at(old @rings, id)
  }

  claim if succeeds {
    (old @rings).row(id) is some(was)
      and was.has_member(member)
      and result.agreed == was.agreed + [member]
  }

  claim if succeeds and (old self).is_valid() and result.status is :swapped {
    @has_leftovers_of(result, old self)
  }

  claim every post_id: rooms.PostId {
    if succeeds and @rooms.post_at(post_id) != (old @rooms).post_at(post_id) {
      (old @rooms).post_at(post_id) is none
        and @rooms.post_at(post_id) is some(post)
        and post.ring == id
        and (post.event == :agreed(member) or post.event is :swapped)
    }
  }

  var answered = @ring_for(member, id)
  answered.agree(member)
  if answered.status is :swapped { @swap_listings(answered) }

  @rings.put(id, answered)
  @rooms.post(id, answered, :agreed(member))
  if answered.status is :swapped { @rooms.post(id, answered, :swapped) }
  answered
}

// Whether each leftover that there was room for has been listed since `before`, and none twice.
pub spec fn State.has_leftovers_of(self, ring: Ring, before: State) -> Bool {
  spec none_is_lost = every handover in ring.handovers {
    every size in handover.parts().listed(before.is_under_limit_for(:piece(handover.piece))) {
      any id: ListingId {
        before.listings.row(id) is none
          and @listings.row(id) == Listing { item: :piece(Piece { ..handover.piece, size: size }) }
      }
    }
  }

  spec none_is_twice = every a: ListingId {
    every b: ListingId {
      if a != b and before.listings.row(a) is none and before.listings.row(b) is none {
        @listings.row(a) is none or @listings.row(a) != @listings.row(b)
      }
    }
  }

  none_is_lost and none_is_twice
}

// The ring's listings keep their numbers, so nobody loses her place in line.
pub fn State.reject(edit self, member: Name, id: RingId) {
  claim if succeeds and (old self).is_valid() { @is_valid() }
  claim if succeeds {
    @rings.row(id) is some(now) and now.status == :rejected(member) and now.has_member(member)
  }

  var answered = @ring_for(member, id)
  answered.reject(member)
  @rings.put(id, answered)
  @set_holder(answered, none)
  @history.add_rejection(id, @market_version())
  @rooms.post(id, answered, :rejected(member))
}

fn State.withdraw(edit self, member: Name, id: RingId) {
  claim if (old self).is_valid() { @is_valid() }
  claim every post_id: rooms.PostId {
    if @rooms.post_at(post_id) != (old @rooms).post_at(post_id) {
      (old @rooms).post_at(post_id) is none
        and @rooms.post_at(post_id) is some(post)
        and post.ring == id
        and post.event == :withdrawn(member)
    }
  }

  var holder = @rings.get(id) else panic("a listing's ring is saved")
  holder.withdraw(member) catch _ {
    panic("a listing is held only by an open ring of its owner's")
  }

  @rings.put(id, holder)
  @set_holder(holder, none)
  @rooms.post(id, holder, :withdrawn(member))
}

// A room stays open after its swap, so that its members can arrange to meet.
pub fn State.say(edit self, member: Name, id: RingId, message: Message) {
  room = @ring_for(member, id)
  if room.status.is_called_off() { fail Refusal.closed }
  @rooms.post(id, room, :said(member, message))
}

// Marks a ring's pieces and needs as held by the ring `holder`, or as free.
fn State.set_holder(edit self, ring: Ring, holder: RingId?) {
  claim every id: ListingId {
    if ring.has_listing(id) and (old @listings).row(id) is some(listing) {
      @listings.row(id) == Listing { ..listing, ring: holder }
    } else {
      @listings.row(id) == (old @listings).row(id)
    }
  }

  claim @count(:listings) == (old self).count(:listings)
  claim @market_version() > (old self).market_version()

  for handover in ring.handovers {
    _ = @listings.update(handover.piece_id, listing => { listing.ring = holder })
    _ = @listings.update(handover.need_id, listing => { listing.ring = holder })
  }

  @advance(:market_changes)
}

// Lists a swapped ring's leftovers, and takes its pieces and needs off the lists.
fn State.swap_listings(edit self, ring: Ring) {
  claim every id: ListingId {
    if ring.has_listing(id) {
      @listings.row(id) is none
    } else if @listings.row(id) != (old @listings).row(id) {
      (old @listings).row(id) is none
        and (old self).count(:listings) < id <= @count(:listings)
        and @market_version() > (old self).market_version()
        and @listings.row(id) is some(Listing { item: :piece(leftover), ring: none })
        and any handover in ring.handovers { handover.leaves(leftover) }
    }
  }

  claim @count(:listings) >= (old self).count(:listings)
  claim @market_version() >= (old self).market_version()

  spec was_listed = every id: ListingId {
    if ring.has_listing(id) { id <= (old self).count(:listings) }
  }

  claim if was_listed { @has_leftovers_of(ring, old self) }

  @list_leftovers(@leftovers_of(ring))
  @remove_listings(ring)
}

// Returns what a swap adds to its members' lists, which still have the ring's own pieces.
fn State.leftovers_of(self, ring: Ring) -> List<Piece> {
  claim result.all_distinct(leftover => leftover)
  claim every leftover in result {
    any handover in ring.handovers { handover.leaves(leftover) }
  }

  claim every handover in ring.handovers {
    every size in handover.parts().listed(@is_under_limit_for(:piece(handover.piece))) {
      result.has(Piece { ..handover.piece, size: size })
    }
  }

  ring.handovers.flat_map(handover => {
    handover.parts()
      .listed(may_list_both: @is_under_limit_for(:piece(handover.piece)))
      .map(size => Piece { ..handover.piece, size: size })
  })
}

fn State.list_leftovers(edit self, leftovers: [Piece]) {
  spec first = (old self).count(:listings) + 1

  claim every id: ListingId {
    if first <= id < first + leftovers.size {
      (old @listings).row(id) is none
        and @listings.row(id) == Listing { item: :piece(leftovers[id - first]) }
    } else {
      @listings.row(id) == (old @listings).row(id)
    }
  }

  claim @count(:listings) == (old self).count(:listings) + leftovers.size
  claim @market_version() == (old self).market_version() + leftovers.size

  for leftover in leftovers { @put_in_line(:piece(leftover)) }
}

fn State.remove_listings(edit self, ring: Ring) {
  claim every id: ListingId {
    @listings.row(id) == if ring.has_listing(id) { none } else { (old @listings).row(id) }
  }

  for handover in ring.handovers {
    @listings.remove(handover.piece_id)
    @listings.remove(handover.need_id)
  }
}
