// Opens rings in the background. It searches a snapshot, so members' commands never wait for it.
import cores
import tasks
import server/rules
import server/saved_state
import ./blame
import ./ring { Ring, RingId }
import ./search { Market }
import ./state { database, State }
import ./words { Name }

// Listings that arrive this close together are matched together.
const pause_before_round = 1s
const max_rings_per_search = 400  // This keeps the change that opens them under 10,000 rows.

// Returns a market's rings, or none if it's cut short. A test passes one that acts meanwhile.
type Finder = concurrent fn(Market) -> List<Ring>?

pub fn run() { run_with(market => cores.compute(() => propose(market))) }

fn run_with(find: Finder) {
  while tasks.sleep(pause_before_round) is :woke {
    tasks.isolated(() => run_round_and_wait(find)) catch e {
      if not tasks.is_canceled() {
        Log.line("a round of matching failed, and will be tried again: {e}")
      }
    }
  }
}

fn run_round_and_wait(find: Finder) {
  // It waits on a version from before the round, so a change during the round calls for another.
  claim before market_version() { run_round never called }
  claim before wait_for_change(seen) { market_version returned seen and run_round returned _ }

  version = market_version()
  run_round(find)
  wait_for_change(version)
}

fn market_version() -> Int { database.state().market_version() }

fn wait_for_change(version: Int) {
  news = database.watch(state => state.market_version() != version)
  _ = news.key.wait_until(forever, () => news.is_due())
}

// Searches until no ring is waiting. A search that was spoiled is run again.
fn run_round(find: Finder) {
  claim if succeeds { last search_and_open returned :finished }

  var spoilers = blame.Spoilers()
  loop {
    match search_and_open(find, spoilers.left_out) {
      :finished => return
      :more_to_find => {}
      :spoiled(members) => spoilers.blame(members)
    }
  }
}

type Progress = finished | more_to_find | spoiled(by: Set<Name>)

// If it's cut short it fails, and so is tried again.
fn search_and_open(find: Finder, left_out: Set<Name>) -> Progress {
  claim saved_state.Database.change.calls.size <= 1

  var market = database.state().market()
  market.leave_out(left_out)
  found = find(market) else fail NoAnswer {}
  database.change(rules.no_caller(), (state, _) => {
    claim state.has_same_items(old state)
    claim if result is :finished {
      every each in found {
        was_opened(blame.with_corrections(old state, each), old state, state)
      }
    }

    proposals = found.map(each => blame.with_corrections(state, each))
    state.history.clear()
    held_back = proposals[open_rings(edit state, proposals)..]
    if held_back.is_empty() {
      return if proposals.size < max_rings_per_search { Progress.finished } else { :more_to_find }
    }

    // Counting every spoiled ring keeps members who drop at once from costing two searches each.
    Progress.spoiled(Set.of(held_back.flat_map(proposed => blame.spoilers_of(state, proposed))))
  })
}

pub fn propose(market: Market) -> List<Ring> {
  search.find_rings(market, max_rings_per_search)
    .map(handovers => Ring.of(handovers) else panic("the search proposes only valid rings"))
}

// Opens the proposals in order, up to the first that's out of date. Returns how many it opened.
pub fn open_rings(edit state: State, proposals: [Ring]) -> Size {
  claim state.has_only_opened_since(old state) and state.has_same_items(old state)
  claim state.market_version() > (old state).market_version() or identical(state, old state)
  claim result <= proposals.size

  // **Nobody loses her turn.** A ring is opened only if every proposal ahead of it is.
  claim every proposed in proposals[..result] { was_opened(proposed, old state, state) }
  claim every id: RingId {
    if (old state).ring_at(id) is none and state.ring_at(id) is some(opened) {
      proposals[..result].has(opened)
    }
  }

  // **Nobody is held up.** It stops only at a proposal that can't be opened.
  claim if result < proposals.size { not state.can_open(proposals[result]) }

  for at, proposed in proposals {
    invariant state.has_only_opened_since(old state) and state.has_same_items(old state)

    if state.open_ring(proposed) is none { return at }
  }

  proposals.size
}

pub spec fn was_opened(proposed: Ring, before: State, after: State) -> Bool {
  any id: RingId { before.ring_at(id) is none and after.ring_at(id) == proposed }
}
