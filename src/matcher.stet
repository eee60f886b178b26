// Opens rings in the background. It searches a snapshot, so members' commands never wait for it.
import cores
import tasks
import server/rules
import ./ring { Handover, Ring }
import ./search
import ./state { database, State }

// Listings that arrive this close together are matched together.
const pause_before_round = 1s
const max_rings_per_round = 400  // This keeps a round's change under 10,000 rows.

pub fn run() {
  while tasks.sleep(pause_before_round) is :woke {
    tasks.isolated(() => {
      version = database.state().market_version()
      run_round()
      news = database.watch(state => state.market_version() != version)
      _ = news.key.wait_until(forever, () => news.is_due())
    }) catch e {
      if not tasks.is_canceled() {
        Log.line("a round of matching failed, and will be tried again: {e}")
      }
    }
  }
}

fn run_round() {
  market = database.state().market()
  proposals = cores.compute(() => search.find_rings(market, max_rings_per_round)) else return
  if proposals.is_empty() { return }
  database.change(rules.no_caller(), (state, _) => open_rings(edit state, proposals))
}

// Stops at a proposal that's out of date, since its members come before those of the later ones.
// Whatever outdated it has also called for another round.
pub fn open_rings(edit state: State, proposals: [List<Handover>]) {
  claim state.has_only_opened_since(old state)

  for handovers in proposals {
    invariant state.has_only_opened_since(old state)

    proposed = Ring.of(handovers) else panic("the search proposes only valid rings")
    if state.open_ring(proposed) is none { return }
  }
}
