import random
import ./blame
import ./matcher
import ./ring { Handover, Ring }
import ./samples { oldest_need }
import ./search

pub fn parse_change(line: Str) -> Change {
  :change(change) = protocol.parse(line) else panic("that's a change")
  change
}

pub fn apply_line(edit state: State, member: Name, line: Str) {
  _ = apply(edit state, member, parse_change(line))
}

// ## Random play

const names: List<Name> = ["ann", "bo", "cy", "di", "em"]

fn pick(edit rng: random.Rng, choices: [Str]) -> Text { choices[rng.below(choices.size)] }

// Most numbers are of her own listings and rings, or few commands would do anything.
fn random_line(edit rng: random.Rng, state: State, member: Name) -> Text {
  size = pick(edit rng, ["5x5", "5x9", "9x5", "10x16"])
  cloth = "{pick(edit rng, ["red", "tan", "blue"])} cotton {size}"
  listing = rng.choice(state.listings_of(member).map(((id, _)) => id)) else 1
  ring_id = rng.choice(state.rings_of(member, 0).map(((id, _)) => id)) else 1
  match rng.below(9) {
    0 | 1 => "HAVE {cloth} {pick(edit rng, ["", "cut"])}"
    2 | 3 => "NEED {cloth} {pick(edit rng, ["", "turn"])}"
    4 => "DROP {listing}"
    5 => "REJECT {ring_id}"
    6 => "RESIZE {listing} {size}"
    else => "AGREE {ring_id}"
  }
}

// `outcome` is none if the change was refused, and `opened` is the rings that it led to.
data Move { member: Name, change: Change, outcome: Outcome? = none, opened: List<Ring> = [] }

// Has someone try a change, and then opens the rings that a search finds.
fn play_move(edit state: State, edit rng: random.Rng) -> Move {
  member = names[rng.below(names.size)]
  change = parse_change(random_line(edit rng, state, member))
  var draft = copy state
  outcome = apply(edit draft, member, change) catch _ { return Move { member, change } }
  state = draft

  // A proposal that the State kept refusing would hold back every ring after it.
  proposals = matcher.propose(state.market())
  expect matcher.open_rings(edit state, proposals) == proposals.size
  Move { member, change, outcome, opened: proposals }
}

// Who would hand what to whom, as the members are told it, without the listings' numbers.
fn as_told(ring: Ring) -> List<Text> {
  wording.handover_lines(0, ring)
    .filter(line => line.contains(" hands "))
    .map(line => Text(line.cut('(').0))
    .sorted()
}

// The area of all the pieces that are listed.
fn listed_area(state: State) -> Int {
  names.flat_map(name => state.listings_of(name)).sum(((_, listing)) => {
    if listing.item is :piece(piece) { piece.size.area() } else { 0 }
  })
}

test "whatever members do, every proposal opens, none was rejected, and no cloth is lost" {
  var swaps = 0, cuts = 0, rejections = 0
  for seed in 0..50 {
    var rng = random.new(u64(seed)), state = State.new(), rejected = Set<List<Text>>()
    for _ in 0..150 {
      area_before = listed_area(state)
      move = play_move(edit state, edit rng)
      outcome = move.outcome else continue
      if move.change is :agree(id) {
        ring = state.ring_for(move.member, id)
        handed = ring.handovers.sum(handover => handover.parts().handed.area())
        expect area_before - listed_area(state) == if ring.status is :swapped { handed } else { 0 }
      }

      cuts += outcome.printed.count(line => line.contains(" keeps "))
      if not outcome.printed.is_empty() { swaps += 1 }
      if move.change is :reject(id) { rejected.add(as_told(state.ring_for(move.member, id))) }

      expect move.opened.all(new => not rejected.has(as_told(new)))
      market = state.market()
      expect search.find_rings(market, 100).is_empty()
      expect state.free_listing_count() == market.pieces.size + market.needs.size
      expect state.rejection_count() == market.rejected.size
    }

    rejections += rejected.size
  }

  expect swaps > 30 and cuts > 30 and rejections > 30
}

// Whether these listings would still make this ring, at the sizes that they now have.
fn is_still_possible(ring: Ring, state: State) -> Bool {
  items = Map.of(names.flat_map(name => state.listings_of(name)), ((id, it)) => (id, it.item))
  now = Ring.of(ring.handovers.filter_map(handover => {
    :piece(piece) = try items.get(handover.piece_id) else return none
    :need(need) = try items.get(handover.need_id) else return none
    Handover { ..handover, piece, need }
  })) else return false

  names
    .flat_map(name => state.rings_of(name, 1_000))
    .all(((_, earlier)) => earlier.status is not :rejected(_) or as_told(earlier) != as_told(now))
}

test "any held listing can be corrected, and a ring that's still possible keeps its turn" {
  var kept = 0
  for seed in 0..30 {
    var rng = random.new(u64(seed)), state = State.new()
    for _ in 0..150 {
      listed = names.flat_map(name => state.listings_of(name))
      move = play_move(edit state, edit rng)
      :resize(id, _) = move.change else continue
      (_, listing) = listed.first_where(row => row.0 == id) else continue
      holder = listing.ring else continue
      if listing.item.owner() != move.member { continue }

      expect move.outcome is not none
      ring = state.ring_for(move.member, holder)
      expect ring.status is not :rejected(_)
      if ring.status is :open or not is_still_possible(ring, state) { continue }

      expect move.opened.first() is some(first) and oldest_need(first) <= oldest_need(ring)
      kept += 1
    }
  }

  expect kept > 30
}

// ## Who is blamed for a spoiled search

// Has each of these members list a piece that fits the next one's need.
fn list_circle(edit state: State, edit rng: random.Rng, members: [Name]) {
  for i, member in members {
    apply_line(
      edit state,
      member,
      "HAVE c{i} cotton 9x{10 + rng.below(2)} {pick(edit rng, ["", "cut"])}",
    )
    apply_line(edit state, member, "NEED c{(i + 1) % members.size} cotton 9x{9 + rng.below(2)}")
  }
}

// Ring 1 is much like the one that's found, and may be rejected before the search or during it.
test "whatever is done during a search, nobody is blamed whose changes left her ring possible" {
  var spared = 0
  for seed in 0..3_000 {
    var rng = random.new(u64(seed)), state = State.new(), did_harm = Set<Name>()
    members = names[..2 + rng.below(2) * rng.below(3)]
    list_circle(edit state, edit rng, members)
    expect matcher.open_rings(edit state, matcher.propose(state.market())) == 1
    list_circle(edit state, edit rng, members)

    var found: Ring? = none, acted = Set<Name>()
    search_begins = rng.below(3)
    for step in 0..search_begins + 1 + rng.below(8) {
      if step == search_begins { found = matcher.propose(state.market()).first() }
      at = rng.below(members.size)
      listing = 2 * (members.size + at) + 1 + rng.below(2)
      line = match rng.below(20) {
        0 => "DROP {listing}"
        1..=4 => "REJECT 1"
        else => "RESIZE {listing} 9x{8 + rng.below(5)}"
      }

      apply_line(edit state, members[at], line) catch _ { continue }
      proposed = found else continue
      acted.add(members[at])
      if not is_still_possible(proposed, state) { did_harm.add(members[at]) }
    }

    proposed = found else continue
    blamed = Set.of(blame.spoilers_of(state, blame.with_corrections(state, proposed)))
    expect blamed.is_empty() == is_still_possible(proposed, state)
    expect did_harm.has_all(blamed)
    if not blamed.is_empty() and not did_harm.has_all(acted) { spared += 1 }
  }

  expect spared > 100
}
