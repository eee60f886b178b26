// Opens rings in the background. It searches a snapshot, so members' commands never wait for it.
import cores
import tasks
import server/rules
import ./ring { Handover, Ring }
import ./search
import ./state { database, State }

// Listings that arrive this close together are matched together.
const pause_before_round = 1s
const max_rings_per_round = 400  // This keeps a round's change under 10,000 rows.

pub fn run() {
  while tasks.sleep(pause_before_round) is :woke {
    tasks.isolated(run_round_and_wait) catch e {
      if not tasks.is_canceled() {
        Log.line("a round of matching failed, and will be tried again: {e}")
      }
    }
  }
}

fn run_round_and_wait() {
  // It waits on a version from before the round, so a change during the round calls for another.
  claim before market_version() { run_round never called }
  claim before wait_for_change(seen) { market_version returned seen and run_round returned _ }

  version = market_version()
  run_round()
  wait_for_change(version)
}

fn market_version() -> Int { database.state().market_version() }

fn wait_for_change(version: Int) {
  news = database.watch(state => state.market_version() != version)
  _ = news.key.wait_until(forever, () => news.is_due())
}

// A round that's cut short fails, so that it's tried again.
fn run_round() {
  market = database.state().market()
  proposals = cores.compute(() => search.find_rings(market, max_rings_per_round))
    else fail NoAnswer {}
  if proposals.is_empty() { return }
  database.change(rules.no_caller(), (state, _) => open_rings(edit state, proposals))
}

// Stops at a proposal that's out of date, since its members come before those of the later ones.
// Whatever outdated it has also called for another round.
pub fn open_rings(edit state: State, proposals: [List<Handover>]) {
  claim state.has_only_opened_since(old state)
  claim state.market_version() > (old state).market_version() or identical(state, old state)

  for handovers in proposals {
    invariant state.has_only_opened_since(old state)

    proposed = Ring.of(handovers) else panic("the search proposes only valid rings")
    if state.open_ring(proposed) is none { return }
  }
}
