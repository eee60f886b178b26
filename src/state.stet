// The guild's saved data. The parts in state/ read and change it, and state/rules.stet has the
// rules that every change has to follow.
part state/members, state/listings, state/market, state/rings, state/rejections, state/leftovers
part state/rules

import server/saved_state
import server/store
import ./blame { Correction, History }
import ./fabric { Dimensions, ListingId, Need, Piece }
import ./refusal { Refusal }
import ./ring { Handover, Ring, RingId }
import ./rooms { Rooms }
import ./search { Market }
import ./walks
import ./words { Message, Name }

data Member { password_hash: Text }

pub type Item = piece(Piece) | need(Need)
pub data Listing { item: Item, ring: RingId? = none }  // `ring` is the open ring that holds it.

data ListingIndexes { owner: store.Index<Name> }

ListingIndexes is store.Indexes<ListingId, Listing> {
  fn add_keys(edit self, _id: ListingId, listing: Listing) { @owner.add(listing.item.owner()) }
}

data RingIndexes {
  member: store.Index<Name>,
  is_open: store.Index<Bool>,  // with the number of listings that it holds
  is_rejected: store.Index<Bool>,
  fingerprint: store.Index<Int>,  // only of rejected rings
}

RingIndexes is store.Indexes<RingId, Ring> {
  fn add_keys(edit self, _id: RingId, ring: Ring) {
    claim @is_rejected.has(true) == ((old @is_rejected).has(true) or ring.status is :rejected(_))
    claim every name: Name {
      @member.has(name) == ((old @member).has(name) or ring.has_member(name))
    }

    claim every key: Int {
      @fingerprint.has(key)
        == ((old @fingerprint).has(key)
          or (ring.status is :rejected(_) and ring.fingerprint() == key))
    }

    for handover in ring.handovers { @member.add(handover.piece.owner) }
    if ring.status is :open { @is_open.add_amount(true, 2 * ring.handovers.size) }
    if ring.status is :rejected(_) {
      @is_rejected.add(true)
      @fingerprint.add(ring.fingerprint())
    }
  }
}

// The counters are rows, because a change to a plain field of State wakes every connection.
type Counter = listings | rings | market_changes

pub type State {
  members: store.Table<Name, Member> = store.Table(),
  listings: store.Table<ListingId, Listing, store.InMemory, ListingIndexes> = store.Table(),
  rings: store.Table<RingId, Ring, store.InMemory, RingIndexes> = store.Table(),
  pub rooms: Rooms = Rooms(),
  pub history: History = History(),
  counters: store.Table<Text, Int> = store.Table(),
}

pub State is store.Tables

pub const database = saved_state.Database<State>.new()

pub fn State.new() -> State { State {} }

// The rows, for other modules' claims. Their code can't call these.
pub spec fn State.listing_at(self, id: ListingId) -> Listing? { @listings.row(id) }
pub spec fn State.ring_at(self, id: RingId) -> Ring? { @rings.row(id) }
pub spec fn State.has_member(self, name: Name) -> Bool { @members.row(name) is not none }
pub spec fn State.last_listing_id(self) -> ListingId { @count(:listings) }

pub spec fn State.her_listing(self, member: Name, id: ListingId) -> Listing? {
  if @listings.row(id) is some(listing) and listing.item.owner() == member { listing } else { none }
}

pub spec fn State.her_ring(self, member: Name, id: RingId) -> Ring? {
  if @rings.row(id) is some(each) and each.has_member(member) { each } else { none }
}

fn State.count(self, counter: Counter) -> Int { @counters.get(counter.name) else 0 }

fn State.advance(edit self, counter: Counter) -> ignorable Int {
  next = @count(counter) + 1
  @counters.put(counter.name, next)
  next
}
