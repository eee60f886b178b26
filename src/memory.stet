// Keeps back the memory that matching needs. The store would go on accepting changes until a search
// had no room to run, or its rings had none to be saved in.
import error
import server/config
import ./protocol { Change }
import ./state { State }

// These are in bytes, and were measured with the longest words. test/full_memory.py checks them.
const per_free_listing = 768  // This is for a search, and then for the ring that it finds.
const per_rejection = 100
const per_member = 16 << 10  // She may connect at any time.
const for_opening_rings = 4 << 20

// Talk and called-off rings stop this much sooner, so that they leave others room to swap.
const for_swaps = 2 << 20

pub fn has_room_to_join(state: State) -> Bool { config.has_memory_for_growth(kept_back(state)) }

pub fn has_room_for(change: Change, state: State) -> Bool {
  match change {
    :drop(_) => true
    :have(..) | :need(..) | :agree(_) => config.has_memory_for_growth(kept_back(state))
    :resize(..) | :reject(_) | :say(..) =>
      config.has_memory_for_growth(kept_back(state) + for_swaps)
  }
}

// It's logged, and the member gets "ERR busy".
pub fn shortage() -> error.Error {
  error.new(507, "the memory that's left is kept for matching")
}

fn kept_back(state: State) -> Int {
  state.free_listing_count() * per_free_listing
    + state.rejection_count() * per_rejection
    + state.member_count() * per_member
    + for_opening_rings
}
