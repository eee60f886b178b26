// Counts each member's tries at a change, so that nobody can fill the server. The counts aren't
// saved.
import rate_limit { Window, WindowLimit }
import ./words { Name }

// Without `exact`, a try could count for 22 minutes too long, as it does with a `rate.Rate`.
const limit = WindowLimit { n: 2_000, per: 24h, exact: 2_000 }

// A try counts while this is held, and for 24 hours after that. So a slow save can't put more than
// the limit in one day.
pub unique type Attempt { member: Name, number: Int } cleanup Counts.end(member, number)

// Returns none, and counts nothing, if she has used up her day.
pub fn begin(member: Name) -> Attempt? { Attempt { member, number: try Counts.begin(member) } }

pub shared port Counts = Tally { begin, end }

default Counts = Tally {}

type Tally { days: Map<Name, Day> = Map() }
type Day { begun: Int = 0, under_way: Set<Int> = Set(), ended: Window = Window() }

fn Tally.begin(edit self, member: Name) -> Int? {
  edit day = @days.get_or_insert(member, Day {})
  if day.under_way.size >= day.ended.remaining(limit, Clock.monotonic()) { return none }
  day.begun += 1
  day.under_way.add(day.begun)
  day.begun
}

// A cleanup that's interrupted runs again, so this does nothing the second time.
fn Tally.end(edit self, member: Name, number: Int) {
  edit day = @days.get_or_insert(member, Day {})
  if day.under_way.swap_remove(number) {
    _ = day.ended.try_take(limit, Clock.monotonic())  // `begin` kept room for it.
  }
}

test "a try counts once, whether it's under way, ended or ended twice" {
  var tally = Tally {}
  for i in 0..2_000 {
    number = tally.begin("ann") else panic("she has tries left")
    for _ in 0..i % 3 { tally.end("ann", number) }
  }

  expect tally.begin("ann") is none
}
