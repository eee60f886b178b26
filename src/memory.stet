// Keeps back the memory that matching needs. The store would go on accepting changes until a search
// had no room to run, or its rings had none to be saved in.
//
// Memory is measured before a change, because code inside a change isn't allowed to. It's checked
// at the end of the change, which is then discarded. So a member hears of her own mistake ahead of
// "ERR busy", and it's known by then whether a correction withdrew a ring.
import error
import server/config
import ./commands { Outcome }
import ./protocol { Change }
import ./state { State }

// These are in bytes, and were measured with the longest words. test/full_memory.py checks them.
const per_free_listing = 768  // This is for a search, and then for the ring that it finds.
const per_rejection = 100
const per_member = 16 << 10  // She may connect at any time.
const for_opening_rings = 4 << 20

// Talk and called-off rings stop this much sooner, so that they leave others room to swap.
const for_swaps = 2 << 20

// What there's memory for, beyond what's kept back.
pub type Headroom = anything | swaps_only | exhausted

pub fn measure(state: State) -> Headroom {
  kept = kept_back(state)
  if config.has_memory_for_growth(kept + for_swaps) { return :anything }
  if config.has_memory_for_growth(kept) { :swaps_only } else { :exhausted }
}

pub fn Headroom.check_join(self) { @check(:toward_swap) }

pub fn Headroom.check_change(self, change: Change, outcome: Outcome) {
  @check(growth_of(change, outcome))
}

// The data that a change adds.
type Growth = no_data | toward_swap | other_data

fn growth_of(change: Change, outcome: Outcome) -> Growth {
  match change {
    :drop(_) => :no_data
    :have(..) | :need(..) | :agree(_) => :toward_swap
    :reject(_) | :say(..) => :other_data
    :resize(..) => if outcome.withdrawn is none { :no_data } else { :other_data }
  }
}

table allows(headroom: Headroom, growth: Growth) -> Bool {
  :anything   | _            => true
  :swaps_only | :toward_swap => true
  _           | :no_data     => true
  _           | _            => false
}

// The failure is logged, and the member gets "ERR busy".
fn Headroom.check(self, growth: Growth) {
  if not allows(self, growth) {
    fail error.new(507, "the memory that's left is kept for matching")
  }
}

fn kept_back(state: State) -> Int {
  state.free_listing_count() * per_free_listing
    + state.rejection_count() * per_rejection
    + state.member_count() * per_member
    + for_opening_rings
}
