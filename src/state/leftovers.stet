// What a swap does to its members' lists.
part of state

// Whether each leftover that there was room for has been listed since `before`, and none twice.
pub spec fn State.has_leftovers_of(self, ring: Ring, before: State) -> Bool {
  spec none_is_lost = every handover in ring.handovers {
    every size in handover.parts().listed(before.is_under_limit_for(:piece(handover.piece))) {
      any id: ListingId {
        before.listings.row(id) is none
          and @listings.row(id) == Listing { item: :piece(Piece { ..handover.piece, size }) }
      }
    }
  }

  spec none_is_twice = every a: ListingId {
    every b: ListingId {
      if a != b and before.listings.row(a) is none and before.listings.row(b) is none {
        @listings.row(a) is none or @listings.row(a) != @listings.row(b)
      }
    }
  }

  none_is_lost and none_is_twice
}

// Lists a swapped ring's leftovers, and takes its pieces and needs off the lists.
fn State.swap_listings(edit self, ring: Ring) {
  claim every id: ListingId {
    if ring.has_listing(id) {
      @listings.row(id) is none
    } else if @listings.row(id) != (old @listings).row(id) {
      (old @listings).row(id) is none
        and (old self).count(:listings) < id <= @count(:listings)
        and @market_version() > (old self).market_version()
        and @listings.row(id) is some(Listing { item: :piece(leftover), ring: none })
        and any handover in ring.handovers { handover.leaves(leftover) }
    }
  }

  claim @count(:listings) >= (old self).count(:listings)
  claim @market_version() >= (old self).market_version()

  spec was_listed = every id: ListingId {
    if ring.has_listing(id) { id <= (old self).count(:listings) }
  }

  claim if was_listed { @has_leftovers_of(ring, old self) }

  @list_leftovers(@leftovers_of(ring))
  @remove_listings(ring)
}

// Returns what a swap adds to its members' lists, which still have the ring's own pieces.
fn State.leftovers_of(self, ring: Ring) -> List<Piece> {
  claim result.all_distinct(leftover => leftover)
  claim every leftover in result {
    any handover in ring.handovers { handover.leaves(leftover) }
  }

  claim every handover in ring.handovers {
    every size in handover.parts().listed(@is_under_limit_for(:piece(handover.piece))) {
      result.has(Piece { ..handover.piece, size })
    }
  }

  ring.handovers.flat_map(handover => {
    handover.parts()
      .listed(may_list_both: @is_under_limit_for(:piece(handover.piece)))
      .map(size => Piece { ..handover.piece, size })
  })
}

fn State.list_leftovers(edit self, leftovers: [Piece]) {
  spec first = (old self).count(:listings) + 1

  claim every id: ListingId {
    if first <= id < first + leftovers.size {
      (old @listings).row(id) is none
        and @listings.row(id) == Listing { item: :piece(leftovers[id - first]) }
    } else {
      @listings.row(id) == (old @listings).row(id)
    }
  }

  claim @count(:listings) == (old self).count(:listings) + leftovers.size
  claim @market_version() == (old self).market_version() + leftovers.size

  for leftover in leftovers { @put_in_line(:piece(leftover)) }
}

fn State.remove_listings(edit self, ring: Ring) {
  claim every id: ListingId {
    @listings.row(id) == if ring.has_listing(id) { none } else { (old @listings).row(id) }
  }

  for handover in ring.handovers {
    @listings.remove(handover.piece_id)
    @listings.remove(handover.need_id)
  }
}
