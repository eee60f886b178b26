// The guild's saved data, and the rules that every change to it has to follow.
import server/saved_state
import server/store
import ./fabric { ListingId, Need, Piece }
import ./refusal { Refusal }
import ./words { Name }

pub const max_members = 1_000
pub const max_listings = 50  // A member may have this many pieces, and as many needs.

data Member { password_hash: Text }

pub type Item = piece(Piece) | need(Need)
pub data Listing { item: Item }

data ListingIndexes { owner: store.Index<Name> }

ListingIndexes is store.Indexes<ListingId, Listing> {
  fn add_keys(edit self, _id: ListingId, listing: Listing) { @owner.add(listing.item.owner()) }
}

// The counters are rows, because a change to a plain field of State wakes every connection.
type Counter = | listings

pub type State {
  members: store.Table<Name, Member> = store.Table(),
  listings: store.Table<ListingId, Listing, store.InMemory, ListingIndexes> = store.Table(),
  counters: store.Table<Text, Int> = store.Table(),
}

pub State is store.Tables

pub const database = saved_state.Database<State>.new()

pub State is saved_state.Stored {
  fn rules(_before: State, _after: State, edit _tx: saved_state.Tx) {}
}

fn State.count(self, counter: Counter) -> Int { @counters.get(counter.name) else 0 }

fn State.advance(edit self, counter: Counter) -> Int {
  next = @count(counter) + 1
  @counters.put(counter.name, next)
  next
}

// ## Members

pub fn State.add_member(edit self, name: Name, password_hash: Str) {
  if @members.has(name) { fail Refusal.taken }
  if @members.size() >= max_members { fail Refusal.full }
  @members.insert(name, Member { password_hash })
}

pub fn State.password_hash(self, name: Str) -> Text? {
  @members.get(try Name.of(name))?.password_hash
}

// ## Listings

fn Item.owner(self) -> Name {
  match self {
    :piece(piece) => piece.owner
    :need(need) => need.owner
  }
}

pub fn State.listings_of(self, member: Name) -> List<(ListingId, Listing)> {
  @listings.all_with_key(it => it.owner, member).to_list()
}

pub fn State.add_listing(edit self, item: Item) -> ListingId {
  listed = @listings_of(item.owner())
  of_its_kind = listed.count(((_, other)) => (other.item is :piece(_)) == (item is :piece(_)))
  if of_its_kind >= max_listings { fail Refusal.many }

  id = @advance(:listings)
  @listings.insert(id, Listing { item })
  id
}

pub fn State.drop_listing(edit self, member: Name, id: ListingId) {
  listing = @listings.get(id) else fail Refusal.missing
  if listing.item.owner() != member { fail Refusal.missing }
  @listings.remove(id)
}
