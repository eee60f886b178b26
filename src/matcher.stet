// Opens rings in the background. It searches a snapshot, so members' commands never wait for it.
import cores
import tasks
import server/rules
import server/saved_state
import ./ring { Ring, RingId }
import ./search { Market }
import ./state { database, State }

// Listings that arrive this close together are matched together.
const pause_before_round = 1s
const max_rings_per_round = 400  // This keeps a round's change under 10,000 rows.

// Returns a market's rings, or none if it's cut short. A test passes one that acts meanwhile.
type Finder = concurrent fn(Market) -> List<Ring>?

pub fn run() { run_with(market => cores.compute(() => propose(market))) }

fn run_with(find: Finder) {
  while tasks.sleep(pause_before_round) is :woke {
    tasks.isolated(() => run_round_and_wait(find)) catch e {
      if not tasks.is_canceled() {
        Log.line("a round of matching failed, and will be tried again: {e}")
      }
    }
  }
}

fn run_round_and_wait(find: Finder) {
  // It waits on a version from before the round, so a change during the round calls for another.
  claim before market_version() { run_round never called }
  claim before wait_for_change(seen) { market_version returned seen and run_round returned _ }

  version = market_version()
  run_round(find)
  wait_for_change(version)
}

fn market_version() -> Int { database.state().market_version() }

fn wait_for_change(version: Int) {
  news = database.watch(state => state.market_version() != version)
  _ = news.key.wait_until(forever, () => news.is_due())
}

// What to do at a proposal that's out of date, because a listing was dropped during the search.
pub type OnStale = stop | skip

// The other members of a stale proposal come before those of the later ones, so it searches again
// for them. It does that only once, or a member who kept dropping things would hold everyone up.
fn run_round(find: Finder) {
  claim if succeeds { last search_and_open returned true }

  if not search_and_open(find, :stop) { _ = search_and_open(find, :skip) }
}

// Returns false if it held any proposals back. If it's cut short it fails, and so is tried again.
fn search_and_open(find: Finder, on_stale: OnStale) -> Bool {
  claim if succeeds and on_stale is :skip { result }
  claim saved_state.Database.change.calls.size <= 1

  market = database.state().market()
  proposals = find(market) else fail NoAnswer {}
  if proposals.is_empty() { return true }
  database.change(rules.no_caller(), (state, _) => {
    claim state.has_same_items(old state)

    open_rings(edit state, proposals, on_stale)
  })
}

pub fn propose(market: Market) -> List<Ring> {
  search.find_rings(market, max_rings_per_round)
    .map(handovers => Ring.of(handovers) else panic("the search proposes only valid rings"))
}

// Returns false if it stopped at a stale proposal.
pub fn open_rings(edit state: State, proposals: [Ring], on_stale: OnStale) -> Bool {
  claim state.has_only_opened_since(old state) and state.has_same_items(old state)
  claim state.market_version() > (old state).market_version() or identical(state, old state)

  // **Nobody loses her turn.** A ring is opened only if every proposal ahead of it is.
  claim every id: RingId {
    if (old state).ring_at(id) is none and state.ring_at(id) is some(opened) {
      any at in 0..proposals.size {
        proposals[at] == opened
          and every ahead in proposals[..at] { was_opened(ahead, old state, state) }
      }
    }
  }

  // **Nobody is held up.** Unless it stops, it leaves no proposal that could still be opened.
  claim if on_stale is :skip { result }
  claim if result {
    every proposed in proposals { not state.can_open(proposed) }
  }

  for at, proposed in proposals {
    invariant state.has_only_opened_since(old state) and state.has_same_items(old state)
    invariant every earlier in proposals[..at] { not state.can_open(earlier) }

    if state.open_ring(proposed) is none and on_stale is :stop { return false }
  }

  true
}

pub spec fn was_opened(proposed: Ring, before: State, after: State) -> Bool {
  any id: RingId { before.ring_at(id) is none and after.ring_at(id) == proposed }
}
