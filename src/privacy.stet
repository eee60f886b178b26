// Proves that what a member is sent doesn't depend on the rings that she isn't in. Nothing calls
// this code.
import ./commands
import ./fabric { ListingId }
import ./news
import ./protocol { Change, Query }
import ./refusal { Refusal }
import ./ring { Ring, RingId }
import ./rooms { Post, PostId }
import ./state { State }
import ./walks
import ./words { Name }

// Whether these states agree on her listings, her rings and their rooms. Any other ring may have
// other handovers, answers and talk, or not be there at all.
spec fn look_alike(a: State, b: State, member: Name) -> Bool {
  spec has_same_listings = every id: ListingId {
    a.her_listing(member, id) == b.her_listing(member, id)
  }

  spec has_same_rings = every id: RingId { a.her_ring(member, id) == b.her_ring(member, id) }
  spec has_same_posts = every id: PostId { her_post(a, member, id) == her_post(b, member, id) }

  has_same_listings
    and has_same_rings
    and has_same_posts
    and a.rooms.inbox(member) == b.rooms.inbox(member)
}

spec fn her_post(state: State, member: Name, id: PostId) -> Post? {
  if state.rooms.post_at(id) is some(post) and state.her_ring(member, post.ring) is not none {
    post
  } else {
    none
  }
}

type Reply = answered(Text) | refused(Refusal)

fn reply_to_query(state: State, member: Name, query: Query) -> Reply {
  :answered(commands.answer(state, member, query) catch reason { return :refused(reason) })
}

// LIST, RINGS and SHOW get the same reply, or the same refusal.
pub fn queries_hide_other_rings(a: State, b: State, member: Name, query: Query) -> Bool
    fails nothing {
  proved require a.is_valid(), b.is_valid(), look_alike(a, b, member)

  claim result

  proof listings_agree(a, b, member)
  if query is :rings and not rings_agree(a, b, member, commands.rings_listed) { return false }
  if query is :show(id) {
    proof conversations_agree(a, b, member, id)
  }

  reply_to_query(a, member, query) == reply_to_query(b, member, query)
}

fn reply_to_change(edit state: State, member: Name, change: Change) -> Reply {
  outcome = commands.apply(edit state, member, change) catch reason { return :refused(reason) }
  :answered(outcome.reply)
}

// So does every change. A new listing's number does show how many the guild has made.
pub fn changes_hide_other_rings(edit a: State, edit b: State, member: Name, change: Change) -> Bool
    fails nothing {
  proved require look_alike(a, b, member), a.last_listing_id() == b.last_listing_id()

  claim result

  proof listings_agree(a, b, member)
  reply_to_change(edit a, member, change) == reply_to_change(edit b, member, change)
}

// Nothing that others do outside her rings is copied to where she could see it.
pub fn others_leave_no_trace(edit state: State, member: Name, other: Name, change: Change) {
  proved require state.is_valid(),
    other != member,
    not commands.touches_ring_of(change, state, member)

  claim if succeeds { look_alike(old state, state, member) }

  _ = commands.apply(edit state, other, change)
  proof rooms_untouched(old state, state, member, other, change)
}

// Nor is a ring that's opened without her.
pub fn opening_leaves_no_trace(edit state: State, member: Name, proposed: Ring) {
  require proposed.status is :open and proposed.agreed.is_empty()
  proved require state.is_valid(), not proposed.has_member(member)

  claim look_alike(old state, state, member)

  _ = state.open_ring(proposed)
}

// She's told the same news, however far she had got.
pub fn news_hides_other_rings(a: State, b: State, member: Name, sent: PostId) -> Bool {
  proved require a.is_valid(), b.is_valid(), look_alike(a, b, member)

  claim result

  proof posts_agree(a, b, member, sent, news.posts_per_batch)
  news.batch_after(a, member, sent) == news.batch_after(b, member, sent)
}

// This is code, because a lemma wouldn't know that the calls inside `rings_of` have returned.
fn rings_agree(a: State, b: State, member: Name, limit: Size) -> Bool {
  proved require look_alike(a, b, member)

  claim result

  proof listings_agree(a, b, member)
  proof latest_rings_agree(a, b, member, limit)
  if a.listings_of(member) != b.listings_of(member) { return false }
  if a.latest_rings(member, limit) != b.latest_rings(member, limit) { return false }

  ours = a.rings_of(member, limit)
  theirs = b.rings_of(member, limit)
  ours == theirs
}

proof fn posts_agree(a: State, b: State, member: Name, last: PostId, limit: Size) {
  require a.is_valid(), b.is_valid(), look_alike(a, b, member)

  claim a.rooms.posts_after(member, last, limit) == b.rooms.posts_after(member, last, limit)

  spec ours = a.rooms.posts_after(member, last, limit)
  spec theirs = b.rooms.posts_after(member, last, limit)
  prove every id: PostId {
    (her_post(a, member, id) is not none)
      == (a.rooms.post_at(id) is some(post) and post.readers.has(member))
  }

  walks.first_ids_agree(
    ours.map(row => row.0),
    theirs.map(row => row.0),
    limit,
    id => id > last and her_post(a, member, id) is not none,
    (x, y) => x < y,
  )
}

proof fn listings_agree(a: State, b: State, member: Name) {
  require look_alike(a, b, member)

  claim a.listings_of(member) == b.listings_of(member)

  same_members_sorted(a.listings_of(member), b.listings_of(member), (x, y) => x.0 < y.0)
}

proof fn latest_rings_agree(a: State, b: State, member: Name, limit: Size) {
  require look_alike(a, b, member)

  claim a.latest_rings(member, limit) == b.latest_rings(member, limit)

  walks.first_ids_agree(
    a.latest_rings(member, limit),
    b.latest_rings(member, limit),
    limit,
    id => a.her_ring(member, id) is not none,
    (x, y) => x > y,
  )
}

proof fn conversations_agree(a: State, b: State, member: Name, id: RingId) {
  require look_alike(a, b, member)

  claim if a.her_ring(member, id) is not none {
    a.rooms.conversation(id) == b.rooms.conversation(id)
  }

  if a.her_ring(member, id) is not none {
    same_members_sorted(a.rooms.conversation(id), b.rooms.conversation(id), (x, y) => x.0 < y.0)
  }
}

proof fn rooms_untouched(before: State, after: State, member: Name, other: Name, change: Change) {
  require not commands.touches_ring_of(change, before, member)
  require commands.answers_only_as(other, change, before, after)
  require commands.talks_only_as(other, change, before, after)

  claim every id: RingId { before.her_ring(member, id) == after.her_ring(member, id) }
  claim every id: PostId { her_post(before, member, id) == her_post(after, member, id) }
}
