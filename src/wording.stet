// How listings, rings and news are put into words.
import ./fabric { ListingId }
import ./ring { Handover, Ring, RingId }
import ./rooms { Post }
import ./state { Listing }

pub fn listing_line(id: ListingId, listing: Listing) -> Text {
  held = if listing.ring is some(ring_id) { " (in ring {ring_id})" } else { "" }
  match listing.item {
    :piece(piece) => "piece {id}: {piece.text()}{held}"
    :need(need) => "need {id}: {need.text()}{held}"
  }
}

pub fn status_line(id: RingId, ring: Ring) -> Text {
  members = ring.members()
  status = match ring.status {
    :open => "waiting for {members.filter(name => not ring.agreed.has(name)).join(", ")}"
    :swapped => "swapped"
    :rejected(by) => "rejected by {by}"
    :withdrawn(by) => "withdrawn by {by}"
  }

  "ring {id} ({members.join(", ")}): {status}"
}

pub fn handover_lines(id: RingId, ring: Ring) -> List<Text> {
  ring.handovers.flat_map(handover => handover_texts(handover)).map(text => "ring {id}: {text}")
}

fn handover_texts(handover: Handover) -> List<Text> {
  Handover { piece_id, piece, need_id, need } = handover
  parts = handover.parts()
  turned = if parts.handed.covers(need.smallest) { "" } else { ", turned sideways" }
  hands = "{piece.owner} hands {need.owner} {piece.fabric.text()} {parts.handed.text()}"
  source = "piece {piece_id} for need {need_id}{turned}"
  kept = parts.kept().map(size => size.text())
  if kept.is_empty() { return ["{hands} ({source})"] }
  ["{hands} (cut from {source})", "{piece.owner} keeps {piece.fabric.text()} {kept.join(" and ")}"]
}

pub fn news_lines(post: Post, ring: Ring) -> List<Text> {
  id = post.ring
  match post.event {
    :opened => ["ring {id}: proposed, so AGREE {id} or REJECT {id}"] + handover_lines(id, ring)
    :agreed(by) => ["ring {id}: {by} agrees"]
    :rejected(by) => ["ring {id}: {by} rejects it, so its pieces and needs are free again"]
    :withdrawn(by) => ["ring {id}: {by} corrects a size, so its pieces and needs are free again"]
    :said(by, message) => ["ring {id}: {by} says: {message}"]
    :swapped => ["ring {id}: everyone has agreed, so it's a swap"] + handover_lines(id, ring)
  }
}
