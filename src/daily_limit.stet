// Counts each member's tries at a change, so that nobody can fill the server. The counts aren't
// saved.
import rate_limit { Window, WindowLimit }
import ./words { Name }

// Without `exact`, a try could count for 22 minutes too long, as it does with a `rate.Rate`.
const limit = WindowLimit { n: 2_000, per: 24h, exact: 2_000 }

// A try counts while this is held, and for 24 hours after that. So a slow save can't put more than
// the limit in one day.
pub unique type Attempt { member: Name } cleanup Counts.end(member)

// Returns none, and counts nothing, if she has used up her day.
pub fn begin(member: Name) -> Attempt? {
  if Counts.begin(member) { Attempt { member } } else { none }
}

pub shared port Counts = Tally { begin, end }

default Counts = Tally {}

type Tally { days: Map<Name, Day> = Map() }
type Day { under_way: Int = 0, ended: Window = Window() }

fn Tally.begin(edit self, member: Name) -> Bool {
  edit day = @days.get_or_insert(member, Day {})
  if day.under_way >= day.ended.remaining(limit, Clock.monotonic()) { return false }
  day.under_way += 1
  true
}

fn Tally.end(edit self, member: Name) {
  edit day = @days.get_or_insert(member, Day {})
  day.under_way -= 1
  _ = day.ended.try_take(limit, Clock.monotonic())  // `begin` kept room for it.
}
