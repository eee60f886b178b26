// The pieces and needs that are free, as a search sees them.
part of state

pub fn State.free_listing_count(self) -> Int {
  @listings.size() - @rings.sum_by(it => it.is_open, true)
}

// This changes whenever `market` may have.
pub fn State.market_version(self) -> Int { @count(:market_changes) }

pub fn State.market(self) -> Market {
  // It has exactly the free pieces, the free needs and the rejected rings.
  claim every id: ListingId {
    every piece: Piece {
      result.pieces.has((id, piece)) == (@listings.row(id) == Listing { item: :piece(piece) })
    }
  }

  claim every id: ListingId {
    every need: Need {
      result.needs.has((id, need)) == (@listings.row(id) == Listing { item: :need(need) })
    }
  }

  claim every id: RingId {
    if @rings.row(id) is some(each) and each.status is :rejected(_) {
      result.rejected.has(ring.digest_of(each.handovers))
    }
  }

  claim every digest in result.rejected {
    any id: RingId {
      @rings.row(id) is some(each)
        and each.status is :rejected(_)
        and ring.digest_of(each.handovers) == digest
    }
  }

  // The oldest come first, and none comes twice.
  claim every j in 0..result.pieces.size {
    every i in 0..j { result.pieces[i].0 < result.pieces[j].0 }
  }

  claim every j in 0..result.needs.size {
    every i in 0..j { result.needs[i].0 < result.needs[j].0 }
  }

  var market = Market {}
  for row in @listings.all() {
    listing = row.value()
    if listing.ring is not none { continue }
    match listing.item {
      :piece(piece) => market.pieces.push((row.key(), piece))
      :need(need) => market.needs.push((row.key(), need))
    }
  }

  market.rejected = @rings
    .all_with_key(it => it.is_rejected, true)
    .map(row => ring.digest_of(row.value().handovers))
  market
}

// Whether it's listed just like this, and no ring holds it.
pub fn State.is_on_market(self, id: ListingId, take item: Item) -> Bool {
  @listings.get(id) == Listing { item }
}

pub spec fn State.are_free(self, handovers: [Handover]) -> Bool {
  every handover in handovers {
    @listings.row(handover.piece_id) == Listing { item: :piece(handover.piece) }
      and @listings.row(handover.need_id) == Listing { item: :need(handover.need) }
  }
}

// Returns a handover with the sizes that its piece and its need now have.
pub fn State.as_listed(self, handover: Handover) -> Handover {
  var piece = handover.piece, need = handover.need
  if @listings.get(handover.piece_id)?.item is some(:piece(now)) { piece = now }
  if @listings.get(handover.need_id)?.item is some(:need(now)) { need = now }
  Handover { ..handover, piece, need }
}
