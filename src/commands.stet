// What a member can ask and change. Each returns its reply, and nothing here waits. A change edits
// a draft of the State, which is discarded if the change is refused.
import ./fabric { ListingId, Need, Piece }
import ./protocol { Change, Query }
import ./ring { RingId }
import ./rooms { PostId }
import ./state { Item, Listing, State }
import ./wording
import ./words { Name }

pub const rings_listed = 50

// `printed` is for the server's own output, once the change is saved. `withdrawn` is the ring that
// a correction withdrew.
pub data Outcome { reply: Text = "OK", printed: List<Text> = [], withdrawn: RingId? = none }

pub fn apply(edit state: State, member: Name, change: Change) -> Outcome {
  // **Only as herself.** She lists, corrects, drops, answers and talks for nobody else, apart from
  // leftovers.
  claim if succeeds { lists_only_as(member, change, old state, state) }
  claim if succeeds { answers_only_as(member, change, old state, state) }
  claim if succeeds { talks_only_as(member, change, old state, state) }

  // Only the members of the ring that she names or withdraws have any news of it.
  claim every other: Name {
    if succeeds and not touches_ring_of(change, old state, other) {
      state.rooms.inbox(other) == (old state).rooms.inbox(other)
    }
  }

  claim if succeeds and (old state).is_valid() { state.version_follows(old state) }
  claim if succeeds { result.withdrawn == ring_to_withdraw(change, old state) }

  // **Leftovers.** They're listed in the same change as their swap.
  claim if succeeds and (old state).is_valid() and change is :agree(id) {
    state.ring_at(id) is some(now)
      and if now.status is :swapped { state.has_leftovers_of(now, old state) }
  }

  // **Her place in line.** The new size is listed under the same number, and no other is used up.
  claim if succeeds and change is :resize(id, size) {
    state.her_listing(member, id) is some(now)
      and now.item.has_size(size)
      and state.last_listing_id() == (old state).last_listing_id()
  }

  // Refusing everything would meet those, so this says when a change is accepted. For HAVE and
  // NEED, that's only tested, and this says that they make exactly one listing.
  claim match change {
    :have(..) | :need(..) => if succeeds {
      any id: ListingId {
        (old state).listing_at(id) is none
          and state.listing_at(id) is not none
          and every other: ListingId {
            other == id or state.listing_at(other) == (old state).listing_at(other)
          }
      }
    }
    :resize(id, _) => succeeds == ((old state).her_listing(member, id) is not none)
    :drop(id) => succeeds
      == ((old state).listing_at(id) is some(was)
        and was.item.owner() == member
        and was.ring is none)
    :agree(id) => succeeds
      == ((old state).her_ring(member, id) is some(was)
        and was.status is :open
        and not was.agreed.has(member))
    :reject(id) =>
      succeeds == ((old state).her_ring(member, id) is some(was) and was.status is :open)
    :say(id, _) =>
      succeeds == ((old state).her_ring(member, id) is some(was) and was.status is :open | :swapped)
  }

  match change {
    :have(fabric, size, may_cut) => {
      id = state.add_listing(:piece(Piece { owner: member, fabric, size, may_cut }))
      return Outcome { reply: "OK piece {id}" }
    }
    :need(fabric, smallest, may_turn) => {
      id = state.add_listing(:need(Need { owner: member, fabric, smallest, may_turn }))
      return Outcome { reply: "OK need {id}" }
    }
    :resize(id, size) => return Outcome { withdrawn: state.resize_listing(member, id, size) }
    :drop(id) => state.drop_listing(member, id)
    :agree(id) => {
      ring = state.agree(member, id)
      if ring.status is :swapped { return Outcome { printed: wording.handover_lines(id, ring) } }
    }
    :reject(id) => state.reject(member, id)
    :say(id, message) => state.say(member, id, message)
  }

  Outcome {}
}

pub spec fn touches_ring_of(change: Change, state: State, member: Name) -> Bool {
  (change is :agree(id) | :reject(id) | :say(id, _) and state.her_ring(member, id) is not none)
    or (ring_to_withdraw(change, state) is some(holder)
      and state.her_ring(member, holder) is not none)
}

// The ring that holds a listing which this change gives another size.
pub spec fn ring_to_withdraw(change: Change, state: State) -> RingId? {
  if change is :resize(id, size)
      and state.listing_at(id) is some(listing)
      and not listing.item.has_size(size) {
    listing.ring
  } else {
    none
  }
}

// A new listing is hers, and is what she typed, unless it's left over from a swap that she
// completes. An old one changes only if it's hers and she corrects or drops it, or if it's in the
// ring that she answers or withdraws.
pub spec fn lists_only_as(member: Name, change: Change, before: State, after: State) -> Bool {
  every id: ListingId {
    after.listing_at(id) == before.listing_at(id) or match (before.listing_at(id), change) {
      (none, :have(fabric, size, may_cut)) =>
        after.listing_at(id)?.item == Item.piece(Piece { owner: member, fabric, size, may_cut })
      (none, :need(fabric, smallest, may_turn)) =>
        after.listing_at(id)?.item == Item.need(Need { owner: member, fabric, smallest, may_turn })
      (none, :agree(ring_id)) => after.her_ring(member, ring_id) is some(ring)
        and ring.status is :swapped
        and after.listing_at(id)?.item is some(:piece(leftover))
        and any handover in ring.handovers { handover.leaves(leftover) }
      (some(listing), :resize(resized, _)) => if id == resized {
        listing.item.owner() == member
          and after.listing_at(id) is some(Listing { item, ring: none })
          and item != listing.item
          and item.is_same_but_for_size(listing.item)
      } else {
        ring_to_withdraw(change, before) is some(ring_id)
          and is_in_her_ring(before, member, ring_id, id)
          and after.listing_at(id) == Listing { item: listing.item }
      }
      (some(listing), :drop(dropped)) =>
        id == dropped and listing.item.owner() == member and after.listing_at(id) is none
      (some(_), :agree(ring_id)) =>
        is_in_her_ring(before, member, ring_id, id) and after.listing_at(id) is none
      (some(listing), :reject(ring_id)) => is_in_her_ring(before, member, ring_id, id)
        and after.listing_at(id) == Listing { item: listing.item }
      else => false
    }
  }
}

spec fn is_in_her_ring(state: State, member: Name, ring_id: RingId, id: ListingId) -> Bool {
  state.her_ring(member, ring_id) is some(ring) and ring.has_listing(id)
}

// The ring that she answers or withdraws gets her answer and no other, and every other ring is left
// alone.
pub spec fn answers_only_as(member: Name, change: Change, before: State, after: State) -> Bool {
  every id: RingId {
    if change == :agree(id) {
      before.ring_at(id) is some(was)
        and after.ring_at(id) is some(now)
        and now.handovers == was.handovers
        and now.agreed == was.agreed + [member]
        and now.status is :open | :swapped
    } else if change == :reject(id) or ring_to_withdraw(change, before) == id {
      before.ring_at(id) is some(was)
        and after.ring_at(id) is some(now)
        and now.handovers == was.handovers
        and now.agreed == was.agreed
        and now.status == if change is :reject(_) { :rejected(member) } else { :withdrawn(member) }
    } else {
      after.ring_at(id) == before.ring_at(id)
    }
  }
}

// A new post says what she typed, in the room that she named. It can only push out her own there.
pub spec fn talks_only_as(member: Name, change: Change, before: State, after: State) -> Bool {
  every id: PostId {
    after.rooms.post_at(id) == before.rooms.post_at(id) or match after.rooms.post_at(id) {
      some(post) => before.rooms.post_at(id) is none and match post.event {
        :said(by, message) => by == member and change == :say(post.ring, message)
        :agreed(by) => by == member and change == :agree(post.ring)
        :rejected(by) => by == member and change == :reject(post.ring)
        :withdrawn(by) => by == member and ring_to_withdraw(change, before) == post.ring
        :swapped => change == :agree(post.ring)
        :opened => false
      }
      none => before.rooms.post_at(id) is some(removed)
        and removed.event is :said(by, _)
        and by == member
        and change is :say(ring_id, _)
        and removed.ring == ring_id
    }
  }
}

pub fn answer(state: State, member: Name, query: Query) -> Text {
  lines = match query {
    :list => state.listings_of(member).map(((id, listing)) => wording.listing_line(id, listing))
    :rings =>
      state.rings_of(member, rings_listed).map(((id, ring)) => wording.status_line(id, ring))
    :show(id) => {
      ring = state.ring_for(member, id)
      said = state.rooms.conversation(id).flat_map(((_, post)) => wording.news_lines(post, ring))
      [wording.status_line(id, ring)] + wording.handover_lines(id, ring) + said
    }
  }

  lines.map(line => "- {line}\n").join("") + "OK"
}
