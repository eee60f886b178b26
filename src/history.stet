// When sizes were corrected and rings rejected since the last search. Two corrections can rule a
// ring out only together, and then just their order shows which one did the harm.
//
// None of this is saved, since no search outlasts a restart.
import server/store
import ./fabric { Dimensions, ListingId }
import ./ring { Handover, Ring, RingId }

pub type Version = Int  // The market's version once the change was made.

pub data Correction { at: Version, listing: ListingId, size: Dimensions }

pub fn Correction.applied_to(self, handovers: [Handover]) -> List<Handover> {
  claim ring.have_same_numbers(result, handovers)

  handovers.map(handover => {
    var corrected = copy handover
    if handover.piece_id == @listing { corrected.piece.size = @size }
    if handover.need_id == @listing { corrected.need.smallest = @size }
    corrected
  })
}

pub type History {
  corrections: store.Table<(ListingId, Version), Dimensions, store.Unsaved> = store.Table(),
  rejections: store.Table<RingId, Version, store.Unsaved> = store.Table(),
}

pub History is store.Tables

pub fn History.new() -> History { History {} }

pub fn History.add_correction(edit self, correction: Correction) {
  @corrections.put((correction.listing, correction.at), correction.size)
}

pub fn History.add_rejection(edit self, id: RingId, at: Version) { @rejections.put(id, at) }

pub fn History.clear(edit self) {
  @corrections.clear()
  @rejections.clear()
}

// Returns the corrections to a ring's pieces and needs, in the order that they were made.
pub fn History.corrections_to(self, proposed: Ring) -> List<Correction> {
  proposed.handovers
    .flat_map(handover => [handover.piece_id, handover.need_id])
    .flat_map(id => @corrections.all().under(id).to_list())
    .map((((listing, at), size)) => Correction { at, listing, size })
    .sorted_by(correction => correction.at)
}

pub fn History.was_rejected_after(self, id: RingId, version: Version) -> Bool {
  @rejections.get(id) is some(at) and at > version
}
