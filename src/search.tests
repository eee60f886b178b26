import random
import runtime
import ./samples { need, piece }

fn Market.have(
  edit self,
  owner: Name,
  color: words.Word,
  size: Str = "10x10",
  may_cut: Bool = false,
) {
  @pieces.push((@pieces.size + @needs.size + 1, piece(owner, color, size, may_cut)))
}

fn Market.want(
  edit self,
  owner: Name,
  color: words.Word,
  size: Str = "10x10",
  may_turn: Bool = false,
) {
  @needs.push((@pieces.size + @needs.size + 1, need(owner, color, size, may_turn)))
}

fn Market.reject(edit self, handovers: [Handover]) { @rejected.push(ring.digest_of(handovers)) }

// Each trader has one color and needs another, and they list in this order.
fn market_of(traders: [(Name, words.Word, words.Word)]) -> Market {
  var market = Market {}
  for (name, has, needs) in traders {
    market.have(name, has)
    market.want(name, needs)
  }

  market
}

// Returns each ring as its givers, in order.
fn circles(market: Market) -> List<Text> {
  find_rings(market, 100)
    .map(handovers => handovers.map(handover => handover.piece.owner).join(" "))
}

test "a ring of four is found, but not one of five, and nobody swaps with herself" {
  chain: List<(Name, words.Word, words.Word)> = [
    ("ann", "a", "z"),
    ("bo", "b", "a"),
    ("cy", "c", "b"),
  ]
  expect circles(market_of(chain + [("di", "z", "c")])) == ["ann bo cy di"]
  expect circles(market_of(chain + [("di", "d", "c"), ("em", "z", "d")])) == []
  expect circles(market_of([("ann", "red", "red")])) == []
  expect circles(Market {}) == []
}

test "whoever has waited longest gets the one piece, even by a longer ring" {
  market = market_of([
    ("ann", "tan", "red"),
    ("bo", "blue", "red"),
    ("cy", "blue", "tan"),
    ("di", "red", "blue"),
  ])
  expect circles(market) == ["ann cy di"]
}

test "a need gets its shortest ring" {
  market = market_of([
    ("ann", "tan", "red"),
    ("bo", "blue", "tan"),
    ("cy", "red", "blue"),
    ("di", "red", "tan"),
  ])
  expect circles(market) == ["ann di"]
}

test "of her pieces that would do, she gives the smallest in area, and the oldest on a tie" {
  var market = Market {}
  for size in ["44x72", "10x40", "22x18", "18x22", "9x9"] { market.have("ann", "red", size) }
  market.want("ann", "blue")
  market.have("bo", "blue", "11x11")
  market.have("bo", "blue")
  market.want("bo", "red")
  expect find_rings(market, 100)[0].map(handover => handover.piece_id) == [3, 8]
}

test "after a rejection the next best ring is found, however many copies there are of the first" {
  var market = Market {}
  for _ in 0..50 {
    for (name, has, needs) in [
      ("ann", "a", "d"),
      ("bo", "b", "a"),
      ("cy", "c", "b"),
      ("di", "d", "c"),
    ] {
      market.have(Name(name), words.Word(has))
      market.want(Name(name), words.Word(needs))
    }
  }

  expect find_rings(market, 100).size == 50
  market.reject(find_rings(market, 1)[0])
  expect circles(market) == []

  market.have("cy", "c", "11x10")
  expect circles(market) == ["ann bo cy di"]
}

test "one rejection rules out every piece and need that would come to the same size" {
  names: List<Name> = ["ann", "bo", "cy", "di"]
  var market = Market {}
  for n in 0..50 {
    for i, name in names {
      market.have(name, words.Word("c{i}"), "11x{20 + n}", may_cut: true)
      market.want(name, words.Word("c{(i + 3) % 4}"), "10.{10 + n}x10")
    }
  }

  expect find_rings(market, 100).size == 50
  market.reject(find_rings(market, 1)[0])
  expect circles(market) == []

  market.want("cy", "c1", "10x12")
  expect circles(market) == ["ann bo cy di"]
}

// ## A plain version, which tries every ring

fn plain_fits(offered: Piece, wanted: Need) -> Bool {
  Dimensions { width, length } = offered.size
  offered.fabric == wanted.fabric
    and ((width >= wanted.smallest.width and length >= wanted.smallest.length)
      or (wanted.may_turn and length >= wanted.smallest.width and width >= wanted.smallest.length))
}

// Returns every ring that begins with `chain`.
fn plain_rings(possible: [Handover], chain: [Handover]) -> List<List<Handover>> {
  last = chain[chain.size - 1]
  if last.need.owner == chain[0].piece.owner {
    return if chain.size > 1 { [chain] } else { [] }
  }

  if chain.size == 4 or chain.any(step => step.piece.owner == last.need.owner) { return [] }
  possible
    .filter(next => next.piece.owner == last.need.owner)
    .flat_map(next => plain_rings(possible, chain + [next]))
}

fn plain_handed(step: Handover) -> Piece {
  var size = copy step.piece.size
  var across = step.need.smallest.width
  var along = step.need.smallest.length
  if across > size.width or along > size.length { swap(edit across, edit along) }
  if step.piece.may_cut and size.length >= along + 2 { size.length = along }
  if step.piece.may_cut and size.width >= across + 2 { size.width = across }
  Piece { ..step.piece, size, may_cut: false }
}

fn plain_is_same(a: [Handover], b: [Handover]) -> Bool {
  a.size == b.size
    and a.all(x => b.any(y => x.need.owner == y.need.owner and plain_handed(x) == plain_handed(y)))
}

fn plain_rank(handovers: [Handover]) -> List<Int> {
  var rank: List<Int> = [handovers[handovers.size - 1].need_id, handovers.size]
  for handover in handovers {
    Dimensions { width, length } = handover.piece.size
    rank.extend([handover.need_id, width.units * length.units, handover.piece_id])
  }

  rank
}

fn plain_search(market: Market, rejected: [List<Handover>]) -> List<List<Handover>> {
  var possible = List<Handover>()
  for (piece_id, offered) in market.pieces {
    for (need_id, wanted) in market.needs {
      if plain_fits(offered, wanted) {
        possible.push(Handover { piece_id, piece: offered, need_id, need: wanted })
      }
    }
  }

  var rings = possible.flat_map(first => plain_rings(possible, [first]))
  rings.retain(handovers => not rejected.any(other => plain_is_same(handovers, other)))
  rings.sort_by(handovers => plain_rank(handovers))

  var found = List<List<Handover>>(), used = Set<Int>()
  for handovers in rings {
    if handovers.any(step => used.has(step.piece_id) or used.has(step.need_id)) { continue }
    for step in handovers { used.extend([step.piece_id, step.need_id]) }
    found.push(handovers)
  }

  found
}

fn random_market(seed: u64) -> Market {
  names: List<Name> = ["ann", "bo", "cy", "di", "em", "flo", "gwen"]
  colors: List<words.Word> = ["red", "tan", "blue", "gold", "pink"]
  sizes = ["5x5", "5x9", "9x5", "9x9", "7x9", "6x12"]
  var rng = random.new(seed), market = Market {}
  name_count = 3 + rng.below(5)
  color_count = 2 + rng.below(4)
  size_count = 4 + rng.below(3)
  cut_halves = rng.below(3)  // None, half or all of the pieces may be cut.
  for _ in 0..10 + rng.below(20) {
    name = names[rng.below(name_count)]
    color = colors[rng.below(color_count)]
    size = sizes[rng.below(size_count)]
    if rng.below(2) == 0 {
      market.have(name, color, size, rng.below(2) < cut_halves)
    } else {
      market.want(name, color, size, rng.below(2) == 0)
    }
  }

  market
}

test "the search agrees with the plain version, as more and more rings are rejected" {
  var sizes_seen = Set<Int>()
  for seed in 0..200 {
    var market = random_market(u64(seed)), rejected = List<List<Handover>>()
    for _ in 0..12 {
      found = find_rings(market, 100)
      expect found == plain_search(market, rejected)
      expect found.all(handovers => ring.Ring.of(handovers) is not none)
      first = found.first() else break
      sizes_seen.add(first.size)
      market.reject(first)
      rejected.push(first)
    }
  }

  expect sizes_seen == Set.of([2, 3, 4])
}

// Sets of members are bits, so idle members push the others past the first few words of them.
test "it agrees in a large guild with two materials, and a limit keeps the first rings" (
  seed: u64,
  idle_members: u8,
) {
  busy = random_market(seed)
  var rng = random.new(seed), market = Market {}
  for (id, offered) in busy.pieces {
    for _ in 0..Int(idle_members) / busy.pieces.size {
      place = market.pieces.size
      market.pieces.push((id * 1_000 + place - 999, piece(Name("idle-{place}"), "unwanted")))
    }

    market.pieces.push((id * 1_000, Piece { ..offered, fabric: redrawn(offered.fabric, edit rng) }))
  }

  for (id, wanted) in busy.needs {
    market.needs.push((id * 1_000, Need { ..wanted, fabric: redrawn(wanted.fabric, edit rng) }))
  }

  var rejected = List<List<Handover>>()
  for _ in 0..4 {
    expected = plain_search(market, rejected)
    for limit in [0, 1, 2, 100] {
      expect find_rings(market, limit) == expected.first_items(limit)
    }

    chosen = rng.choice(expected) else break
    market.reject(chosen)
    rejected.push(chosen)
  }
}

fn redrawn(cloth: Fabric, edit rng: random.Rng) -> Fabric {
  if rng.below(5) == 0 { Fabric { ..cloth, material: "wool" } } else { cloth }
}

// ## The work that a burst takes

fn any_size(edit rng: random.Rng, low: Int, high: Int) -> Text {
  List.filled_by(2, _ => "{low + rng.below(high - low)}.{rng.below(10)}").join("x")
}

fn steps_so_far() -> Int { runtime.read(:test_steps) else panic("this is a test") }

// A burst takes dozens of searches, so none may compare each need with each piece of its fabric.
test "a search of a hundred full lists takes little work for each listing, whatever is listed" {
  colors = each(1, 3, 100)
  (piece_low, piece_high, need_low, need_high) =
    each((5, 72, 5, 72), (2, 30, 8, 44), (2, 9, 10, 44), (30, 40, 2, 9))
  is_flexible = each(false, true)

  var rng = random.new(1), market = Market {}
  for number in 0..100 * 50 {
    name = Name("m{number % 100}")
    (has, needs) = (words.Word("c{rng.below(colors)}"), words.Word("c{rng.below(colors)}"))
    market.have(name, has, any_size(edit rng, piece_low, piece_high), is_flexible)
    market.want(name, needs, any_size(edit rng, need_low, need_high), is_flexible)
  }

  before = steps_so_far()
  expect find_rings(market, 400).size == if piece_high < need_low { 0 } else { 400 }
  expect (steps_so_far() - before) / (100 * 100) < 20_000
}
