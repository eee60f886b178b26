// Works out who has spoiled a search.
//
// A search reads a snapshot, so a drop, a correction or a rejection may rule out one of its rings
// before that's opened. The ring's other members come before those of the later rings, so the
// search is run again for them. Only a member whose own change ruled the ring out is blamed.
import server/store
import ./fabric { Dimensions, ListingId }
import ./ring { Handover, Ring, RingId }
import ./state { Listing, State }
import ./words { Name }

// ## Who is blamed

// Returns whoever has put a proposal out of date, by dropping or resizing one of its listings or by
// rejecting a ring just like it. Call `with_corrections` first, to spare the harmless ones.
pub fn spoilers_of(state: State, proposed: Ring) -> List<Name> {
  claim result.is_empty() == state.can_open(proposed)
  claim every member in result { has_spoiled(state, member, proposed) }

  var members = state.rejections_of(proposed).map(rejection => rejection.by)
  for at, handover in proposed.handovers {
    invariant members.is_empty()
      == (state.are_free(proposed.handovers[..at]) and not state.has_rejected(proposed))

    Handover { piece_id, piece, need_id, need } = handover
    if not state.is_on_market(piece_id, :piece(piece)) { members.push(piece.owner) }
    if not state.is_on_market(need_id, :need(need)) { members.push(need.owner) }
  }

  members
}

pub spec fn has_spoiled(state: State, member: Name, proposed: Ring) -> Bool {
  spec has_changed_listing = any handover in proposed.handovers {
    (handover.piece.owner == member
        and state.listing_at(handover.piece_id) != Listing { item: :piece(handover.piece) })
      or (handover.need.owner == member
        and state.listing_at(handover.need_id) != Listing { item: :need(handover.need) })
  }

  has_changed_listing or state.is_rejecter(member, proposed)
}

// Who has spoiled a search in one round of matching. Whoever spoils a second is left out until the
// round ends, or she could hold everyone up for as long as she liked.
pub type Spoilers { blamed: Set<Name> = Set(), pub readonly left_out: Set<Name> = Set() }

pub fn Spoilers.new() -> Spoilers { Spoilers {} }

pub fn Spoilers.blame(edit self, members: Set<Name>) {
  @left_out.add_all(members.intersection(@blamed))
  @blamed.add_all(members)
}

// ## Corrections that did no harm

// Brings a proposal up to date with sizes that were corrected during its search, so that those cost
// nobody her turn. It leaves out any that ruled the ring out, for `spoilers_of` to find.
pub fn with_corrections(state: State, proposed: Ring) -> Ring {
  claim result.has_same_numbers(proposed)

  // If those listings can make that ring at the sizes that they now have, that's the result.
  claim every possible: Ring {
    if possible.has_same_numbers(proposed) and state.can_open(possible) {
      result.handovers == possible.handovers
    }
  }

  handovers = proposed.handovers.map(handover => state.as_listed(handover))
  prove every possible: Ring {
    if possible.has_same_numbers(proposed) and state.are_free(possible.handovers) {
      handovers == possible.handovers
    }
  }

  if Ring.of(handovers) is some(corrected) and not state.was_rejected(corrected) {
    return corrected
  }

  with_harmless_corrections(state, proposed)
}

// Goes through the corrections in order. One is harmless if the ring was possible after it, or
// would have been without those that had done harm.
fn with_harmless_corrections(state: State, proposed: Ring) -> Ring {
  claim result.has_same_numbers(proposed)

  // `listed` has every correction so far, and `kept` has the harmless ones.
  var listed = copy proposed.handovers, kept = copy proposed
  for correction in state.history.corrections_to(proposed) {
    listed = correction.applied_to(listed)
    kept = ring_if_harmless(state, kept, listed, correction.at)
      else ring_if_harmless(state, kept, correction.applied_to(kept.handovers), correction.at)
      else continue
  }

  kept
}

// Returns the ring that a correction made of `before`. Returns none if the correction ruled it out,
// because a piece no longer met its need, or because it became a ring that was rejected by then.
fn ring_if_harmless(state: State, before: Ring, corrected: [Handover], at: Version) -> Ring? {
  claim if result is some(made) { made.handovers == corrected }

  after = try Ring.of(corrected)

  // The same things are handed over, so if that's a rejected ring, it isn't the correction's doing.
  if after.repeats(before) { return after }

  was_rejected = state.rejections_of(after)
    .any(rejection => not state.history.was_rejected_after(rejection.ring, at))
  if was_rejected { none } else { after }
}

// ## What was changed during a search

pub type Version = Int  // The market's version once the change was made.

pub data Correction { at: Version, listing: ListingId, size: Dimensions }

fn Correction.applied_to(self, handovers: [Handover]) -> List<Handover> {
  claim ring.have_same_numbers(result, handovers)

  handovers.map(handover => {
    var corrected = copy handover
    if handover.piece_id == @listing { corrected.piece.size = @size }
    if handover.need_id == @listing { corrected.need.smallest = @size }
    corrected
  })
}

// When sizes were corrected and rings rejected since the last search. Two corrections can rule a
// ring out only together, and then just their order shows which one did the harm.
//
// None of this is saved, since no search outlasts a restart.
pub type History {
  corrections: store.Table<(ListingId, Version), Dimensions, store.Unsaved> = store.Table(),
  rejections: store.Table<RingId, Version, store.Unsaved> = store.Table(),
}

pub History is store.Tables

pub fn History.new() -> History { History {} }

pub fn History.add_correction(edit self, correction: Correction) {
  @corrections.put((correction.listing, correction.at), correction.size)
}

pub fn History.add_rejection(edit self, id: RingId, at: Version) { @rejections.put(id, at) }

pub fn History.clear(edit self) {
  @corrections.clear()
  @rejections.clear()
}

// Returns the corrections to a ring's pieces and needs, in the order that they were made.
pub fn History.corrections_to(self, proposed: Ring) -> List<Correction> {
  proposed.handovers
    .flat_map(handover => [handover.piece_id, handover.need_id])
    .flat_map(id => @corrections.all().under(id).to_list())
    .map((((listing, at), size)) => Correction { at, listing, size })
    .sorted_by(correction => correction.at)
}

fn History.was_rejected_after(self, id: RingId, version: Version) -> Bool {
  @rejections.get(id) is some(at) and at > version
}
