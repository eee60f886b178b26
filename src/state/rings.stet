// Looks rings up, opens them, and takes their answers.
part of state

// ## Looking up

// To anyone who isn't in it, a ring looks like one that doesn't exist.
pub fn State.ring_for(self, member: Name, id: RingId) -> Ring {
  claim if succeeds { result.has_member(member) }
  claim if @her_ring(member, id) is some(hers) {
    succeeds and result == hers
  } else {
    fails :missing
  }

  found = @rings.get(id) else fail Refusal.missing
  if not found.has_member(member) { fail Refusal.missing }
  found
}

// Returns all of a member's open rings and her `latest` rings of any kind, oldest first.
pub fn State.rings_of(self, member: Name, latest: Size) -> List<(RingId, Ring)> {
  claim result.map(row => row.0) == merge_ids(@latest_rings(member, latest), @listings_of(member))
  claim every (id, each) in result { @her_ring(member, id) == each }

  ids = merge_ids(@latest_rings(member, latest), @listings_of(member))
  ids.map(id => (id, @ring_for(member, id) catch _ { panic("her listings are only in her rings") }))
}

// Adds the rings that hold these listings.
fn merge_ids(take ids: List<RingId>, listings: [(ListingId, Listing)]) -> List<RingId> {
  ids.append(listings.filter_map(((_, listing)) => listing.ring))
  ids.sort()
  ids.dedup()
  ids
}

pub fn State.latest_rings(self, member: Name, limit: Size) -> List<RingId> {
  claim walks.is_first(result, limit, id => @her_ring(member, id) is not none, (a, b) => a > b)

  @rings.all_with_key(it => it.member, member).reversed().limit(limit).keys()
}

// ## Opening

// Whether its pieces and needs are listed and free, and it was never rejected.
pub spec fn State.can_open(self, proposed: Ring) -> Bool {
  @are_free(proposed.handovers) and not @has_rejected(proposed)
}

// Whether the only change to the rings and their rooms since `before` is that some were opened, and
// none of those repeats a rejected one.
pub spec fn State.has_only_opened_since(self, before: State) -> Bool {
  spec rings_are_new = every id: RingId {
    if before.rings.row(id) is none and @rings.row(id) is some(opened) {
      opened.status is :open and not before.has_rejected(opened)
    } else {
      @rings.row(id) == before.rings.row(id)
    }
  }

  spec posts_announce_them = every id: rooms.PostId {
    if before.rooms.post_at(id) is none and @rooms.post_at(id) is some(post) {
      post.event is :opened
        and before.rings.row(post.ring) is none
        and @rings.row(post.ring) is some(opened)
        and post.is_for(opened)
    } else {
      @rooms.post_at(id) == before.rooms.post_at(id)
    }
  }

  rings_are_new and posts_announce_them
}

// Opens a ring and holds its listings. Returns none if one of them has been taken, resized or
// dropped, or if the ring has been rejected before.
pub fn State.open_ring(edit self, proposed: Ring) -> RingId? {
  require proposed.status is :open and proposed.agreed.is_empty()

  claim if (old self).is_valid() { @is_valid() }
  claim @has_only_opened_since(old self)
  claim if result is not none { @market_version() > (old self).market_version() }

  // Only its members have any news of it.
  claim every name: Name {
    proposed.has_member(name) or @rooms.inbox(name) == (old @rooms).inbox(name)
  }

  // It takes no listing away and frees none. It only holds this ring's.
  claim every id: ListingId {
    if result is not none and proposed.has_listing(id) {
      (old @listings).row(id) is some(was) and @listings.row(id) == Listing { ..was, ring: result }
    } else {
      @listings.row(id) == (old @listings).row(id)
    }
  }

  // **No repeats.** A ring is opened exactly when its listings are free and it was never rejected.
  claim (result is not none) == (old self).can_open(proposed)
  claim match result {
    some(opened) => (old @rings).row(opened) is none
      and @rings.row(opened) == proposed
      and @rings.differs_only_at(old @rings, opened)
    none => identical(self, old self)
  }

  for handover in proposed.handovers {
    if not @is_on_market(handover.piece_id, :piece(handover.piece)) { return none }
    if not @is_on_market(handover.need_id, :need(handover.need)) { return none }
  }

  if @was_rejected(proposed) { return none }

  id = @advance(:rings)
  @rings.insert(id, proposed)
  @set_holder(proposed, id)
  @rooms.post(id, proposed, :opened)
  id
}

// Marks a ring's pieces and needs as held by the ring `holder`, or as free.
fn State.set_holder(edit self, ring: Ring, holder: RingId?) {
  claim every id: ListingId {
    if ring.has_listing(id) and (old @listings).row(id) is some(listing) {
      @listings.row(id) == Listing { ..listing, ring: holder }
    } else {
      @listings.row(id) == (old @listings).row(id)
    }
  }

  claim @count(:listings) == (old self).count(:listings)
  claim @market_version() > (old self).market_version()

  for handover in ring.handovers {
    _ = @listings.update(handover.piece_id, listing => { listing.ring = holder })
    _ = @listings.update(handover.need_id, listing => { listing.ring = holder })
  }

  @advance(:market_changes)
}

// ## Answering

// Returns the ring as it now stands. Once it's swapped, its pieces and needs are gone, and its
// leftovers are listed.
pub fn State.agree(edit self, member: Name, id: RingId) -> Ring {
  claim if succeeds and (old self).is_valid() { @is_valid() and @version_follows(old self) }
  claim if succeeds {
    @rings.row(id) == result and @rings.differs_only_at(old @rings, id)
  }

  claim if succeeds {
    (old @rings).row(id) is some(was)
      and was.has_member(member)
      and result.agreed == was.agreed + [member]
  }

  claim if succeeds and (old self).is_valid() and result.status is :swapped {
    @has_leftovers_of(result, old self)
  }

  claim every post_id: rooms.PostId {
    if succeeds and @rooms.post_at(post_id) != (old @rooms).post_at(post_id) {
      (old @rooms).post_at(post_id) is none
        and @rooms.post_at(post_id) is some(post)
        and post.ring == id
        and (post.event == :agreed(member) or post.event is :swapped)
    }
  }

  var answered = @ring_for(member, id)
  answered.agree(member)
  if answered.status is :swapped { @swap_listings(answered) }

  @rings.put(id, answered)
  @rooms.post(id, answered, :agreed(member))
  if answered.status is :swapped { @rooms.post(id, answered, :swapped) }
  answered
}

pub fn State.reject(edit self, member: Name, id: RingId) {
  claim if succeeds and (old self).is_valid() { @is_valid() }
  claim if succeeds {
    @rings.row(id) is some(now) and now.status == :rejected(member) and now.has_member(member)
  }

  var answered = @ring_for(member, id)
  answered.reject(member)
  @call_off(id, answered, :rejected(member))
  @history.add_rejection(id, @market_version())
}

fn State.withdraw(edit self, member: Name, id: RingId) {
  claim if (old self).is_valid() { @is_valid() }
  claim every post_id: rooms.PostId {
    if @rooms.post_at(post_id) != (old @rooms).post_at(post_id) {
      (old @rooms).post_at(post_id) is none
        and @rooms.post_at(post_id) is some(post)
        and post.ring == id
        and post.event == :withdrawn(member)
    }
  }

  var holder = @rings.get(id) else panic("a listing's ring is saved")
  holder.withdraw(member) catch _ {
    panic("a listing is held only by an open ring of its owner's")
  }

  @call_off(id, holder, :withdrawn(member))
}

// Saves a ring that has closed without a swap, frees its listings and tells its members. The
// listings keep their numbers, so nobody loses her place in line.
fn State.call_off(edit self, id: RingId, closed: Ring, news: rooms.Event) {
  @rings.put(id, closed)
  @set_holder(closed, none)
  @rooms.post(id, closed, news)
}

// A room stays open after its swap, so that its members can arrange to meet.
pub fn State.say(edit self, member: Name, id: RingId, message: Message) {
  room = @ring_for(member, id)
  if room.status.is_called_off() { fail Refusal.closed }
  @rooms.post(id, room, :said(member, message))
}
