// The rules that every change to the saved data has to follow, whichever code makes it.
part of state

pub State is saved_state.Stored {
  // This runs after every change, and nothing is saved if a rule is broken.
  fn rules(before: State, after: State, edit tx: saved_state.Tx) {
    members_are_fixed = after.members.all_old_rows(before.members, _ => false)
    kept_members_fixed =
      tx.keeps_rule("a member keeps her name and her password", members_are_fixed)
    proved require kept_members_fixed

    rings_are_fixed = after.rings.all_changes(before.rings, (_, was, now) => may_become(was, now))
    kept_rings_fixed = tx.keeps_rule(
      "a ring starts unanswered, keeps its handovers, and closes for good",
      rings_are_fixed,
    )
    proved require kept_rings_fixed

    // A rule can't see who made the change, so main.stet claims whose answer it is.
    answers_are_single = after.rings.all_changes(before.rings, (_, was, now) => {
      if was is some(earlier) and now is some(later) { is_one_answer(earlier, later) } else { true }
    })

    kept_answers_single = tx.keeps_rule(
      "a ring takes one member's answer at a time, and loses none",
      answers_are_single,
    )
    proved require kept_answers_single

    // This looks at `after`, so one change can't reject a ring and also open it again.
    rings_are_new = after.rings.all_changes(before.rings, (_, was, now) => {
      was is not none or (now is some(opened) and not after.was_rejected(opened))
    })

    kept_rings_new = tx.keeps_rule("a rejected ring isn't proposed again", rings_are_new)
    proved require kept_rings_new

    listings_are_fixed = after.listings.all_changes(before.listings, (id, was, now) => {
      later = now else return true
      earlier = was else return id > before.count(:listings)
      later.item == earlier.item or is_correction(earlier, later, after)
    })

    kept_listings_fixed = tx.keeps_rule(
      "a listing starts last in line, and changes only in size, which withdraws any ring it's in",
      listings_are_fixed,
    )
    proved require kept_listings_fixed

    // The matcher sleeps until the version moves.
    has_same_listings =
      after.listings.all_changes(before.listings, (_, was, now) => free_item(was) == free_item(now))
    has_same_rejections =
      after.rings.all_changes(before.rings, (_, _, now) => now?.status is not some(:rejected(_)))
    market_is_same = has_same_listings and has_same_rejections
    version_follows = after.market_version() > before.market_version()
      or (after.market_version() == before.market_version() and market_is_same)
    tx.guard_rule("a change to the market moves its version on", version_follows)

    posts_stay_inside = after.rooms.all_changes(before.rooms, (was, now) => {
      post = now else return true
      room = after.rings.get(post.ring) else return false
      is_by_outsider = post.event.author() is some(author) and not room.has_member(author)
      was is none and post.is_for(room) and not is_by_outsider
    })

    kept_posts_inside = tx.keeps_rule(
      "a post is by and for its ring's members, and is never edited",
      posts_stay_inside,
    )
    proved require kept_posts_inside

    if not tx.skips_proof {
      proved require if before.is_valid() { after.is_valid() }
      proved require if before.is_valid() { version_follows }
    }
  }
}

// `was` is none for a new ring, and `now` for one that's been removed.
fn may_become(was: Ring?, now: Ring?) -> Bool {
  later = now else return false
  earlier = was else return later.status is :open and later.agreed.is_empty()
  earlier.status is :open and later.handovers == earlier.handovers
}

fn is_one_answer(earlier: Ring, later: Ring) -> Bool {
  if later.status is :rejected(member) | :withdrawn(member) {
    return earlier.has_member(member) and later.agreed == earlier.agreed
  }

  member = later.agreed.last() else return false
  earlier.has_member(member) and later.agreed == earlier.agreed + [member]
}

// Only the size changes, and no ring goes on holding the listing.
fn is_correction(earlier: Listing, later: Listing, after: State) -> Bool {
  if not later.item.is_same_but_for_size(earlier.item) or later.ring is not none { return false }

  // A free listing can always be corrected. A held one's owner has to withdraw its ring.
  holder = earlier.ring else return true
  after.rings.get(holder)?.status == :withdrawn(earlier.item.owner())
}

fn free_item(listing: Listing?) -> Item? {
  found = try listing
  if found.ring is none { found.item } else { none }
}

// The rule on the version, for claims on the code that makes a change.
pub spec fn State.version_follows(self, before: State) -> Bool {
  spec has_same_listings = every id: ListingId {
    free_item(@listings.row(id)) == free_item(before.listings.row(id))
  }

  spec has_same_rejections = every id: RingId {
    if @rings.row(id)?.status is some(:rejected(_)) { @rings.row(id) == before.rings.row(id) }
  }

  @market_version() > before.market_version()
    or (@market_version() == before.market_version() and has_same_listings and has_same_rejections)
}

pub spec fn State.is_valid(self) -> Bool {
  @no_piece_is_promised_twice()
    and @listings_match_rings()
    and @only_open_rings_hold()
    and @posts_match_rings()
}

// **One ring each.** Two rings share a piece only if one of them was rejected or withdrawn.
spec fn State.no_piece_is_promised_twice(self) -> Bool {
  every a: RingId {
    every b: RingId {
      if a != b and @rings.row(a) is some(first) and @rings.row(b) is some(second) {
        first.status is :rejected(_) | :withdrawn(_)
          or second.status is :rejected(_) | :withdrawn(_)
          or every x in first.handovers {
            every y in second.handovers { x.piece_id != y.piece_id }
          }
      }
    }
  }
}

// An open ring holds each of its listings, just as their owners listed them. A swapped piece or
// need is off the list, and its number won't be given out again.
spec fn State.listings_match_rings(self) -> Bool {
  @numbers_are_counted() and every id: RingId {
    if @rings.row(id) is some(each) {
      every handover in each.handovers {
        if each.status is :open {
          @listings.row(handover.piece_id) == Listing { item: :piece(handover.piece), ring: id }
            and @listings.row(handover.need_id) == Listing { item: :need(handover.need), ring: id }
        }
          and if each.status is :swapped {
            @is_gone(handover.piece_id) and @is_gone(handover.need_id)
          }
      }
    }
  }
}

// **Nothing is stuck.** A listing is kept off the market only by an open ring that it's in.
spec fn State.only_open_rings_hold(self) -> Bool {
  every id: ListingId {
    if @listings.row(id) is some(listing) and listing.ring is some(holder) {
      @rings.row(holder) is some(each) and each.status is :open and each.has_listing(id)
    }
  }
}

spec fn State.posts_match_rings(self) -> Bool {
  every id: rooms.PostId {
    if @rooms.post_at(id) is some(post) {
      @rings.row(post.ring) is some(room) and post.is_for(room)
    }
  }
}

spec fn State.numbers_are_counted(self) -> Bool {
  every id: ListingId {
    if @listings.row(id) is not none { id <= @count(:listings) }
  }
}

spec fn State.is_gone(self, id: ListingId) -> Bool {
  @listings.row(id) is none and id <= @count(:listings)
}

pub proof fn new_state_is_valid() { claim State {}.is_valid() }
