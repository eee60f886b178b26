// These tests run the matcher on a real store, and have members act during its searches.
import random
import system { FakeDisk, FakeEnv }
import ./commands
import ./samples { oldest_need }

shared port Searches = SearchCount { advance, count }

type SearchCount { so_far: Int = 0 }

fn SearchCount.advance(edit self) { @so_far += 1 }
fn SearchCount.count(self) -> Int { @so_far }

with Searches = SearchCount {}
with Env = FakeEnv {}, Fs, Disk, FileInfo, FileControl = FakeDisk.new()
with saved_state.Store = database.open_in("data")

const search_time = 10s

// Runs the matcher for as long as `limit` searches take. `act` is what members do during each one,
// and gets its number, from 1.
fn run_searches(limit: Int, act: concurrent fn(Int)) {
  _ = tasks.within((search_time + pause_before_round) * limit + 1ms, () => run_with(market => {
    if tasks.sleep(search_time) is not :woke { return none }
    Searches.advance()
    act(Searches.count())
    propose(market)
  }))
}

fn send(member: Str, line: Str) {
  database.change(rules.no_caller(), (state, _) => {
    commands.apply_line(edit state, Name(member), line)
  }) catch e {
    panic("{line} was refused: {e}")
  }
}

// Sends HAVE or NEED for each of `listings`, such as "ann blue, bo red", in order.
fn list(verb: Str, listings: Str, copies: Int = 1) {
  for listing in listings.split(',') {
    [member, color] = listing.words().list() else panic("that's a name and a color")
    for _ in 0..copies { send(member, "{verb} {color} cotton 9x9") }
  }
}

// Returns her rings, each as its givers and their pieces' numbers, such as "ann 1, bo 2".
fn rings_of(member: Name) -> List<Text> {
  database.state().rings_of(member, 100).map(((_, ring)) => {
    ring.handovers.map(handover => "{handover.giver()} {handover.piece_id}").join(", ")
  })
}

// Ann has waited longest, and can swap with Dee or Bo. Cy would like Bo's red too. The pieces are
// numbered 1 to 3, and Dee's from 4.
fn list_rivals_for_red(reds: Int = 50) {
  list("HAVE", "ann blue, bo red, cy green")
  list("HAVE", "dee red", reds)
  list("NEED", "ann red, dee blue, bo green, bo blue, cy red")
}

test "after one spoiled search, the dropper's other pieces still count" {
  list_rivals_for_red()
  drops = each(1, 3)
  run_searches(2, search => if search == 1 {
    for n in 1..=drops { send("dee", "DROP {3 + n}") }
  })

  expect rings_of("ann") == ["ann 1, dee {4 + drops}"]
  expect rings_of("cy") == ["bo 2, cy 3"]
}

test "a listing that's added during a search doesn't go ahead of that search's rings" {
  list("HAVE", "bo red, cy green")
  list("NEED", "ann red, bo green, bo blue, cy red")
  run_searches(2, search => if search == 1 { list("HAVE", "ann blue") })
  expect rings_of("bo") == ["bo 1, cy 2"]
}

test "a member keeps her turn while each piece that's found for her is dropped" {
  list_rivals_for_red()
  run_searches(3, search => send("dee", "DROP {3 + search}"))
  expect rings_of("ann") == ["ann 1, bo 2"]
  expect rings_of("cy") == []
}

test "a member who drops and lists without end costs nobody her turn, and delays nobody for long" {
  list_rivals_for_red()
  list("HAVE", "eve pink, fay teal")
  list("NEED", "eve teal, fay pink")
  run_searches(3, search => {
    send("dee", "DROP {3 + search}")
    list("HAVE", "dee red")
  })

  expect rings_of("ann") == ["ann 1, bo 2"]
  expect rings_of("eve") == ["eve 59, fay 60"]
}

test "a member keeps her turn when three others each drop the piece that was found for her" {
  list("HAVE", "dee red, gil red, hal red, ann blue, bo red, cy green")
  list("NEED", "ann red, dee blue, gil blue, hal blue, bo green, bo blue, cy red")
  droppers = ["dee", "gil", "hal"]
  run_searches(4, search => if search <= 3 { send(droppers[search - 1], "DROP {search}") })
  expect rings_of("ann") == ["ann 4, bo 5"]
  expect rings_of("cy") == []
}

test "a member who spoiled two searches is matched again without sending anything" {
  list_rivals_for_red(reds: 49)  // Her pink is the fiftieth piece, which fills her list.
  list("HAVE", "dee pink, fay teal")
  list("NEED", "dee teal, fay pink")
  run_searches(4, search => if search <= 2 { send("dee", "DROP {3 + search}") })
  expect rings_of("ann") == ["ann 1, bo 2"]
  expect rings_of("dee") == ["dee 58, fay 59"]
}

test "a need that was left out keeps its place" {
  list_rivals_for_red(reds: 49)
  list("HAVE", "dee pink, gil pink")
  list("NEED", "dee teal, gil teal, fay pink")
  run_searches(4, search => {
    if search <= 2 { send("dee", "DROP {3 + search}") }
    if search == 3 { list("HAVE", "fay teal") }
  })

  expect rings_of("fay") == ["dee 58, fay 63"]
}

test "members who all keep dropping at once delay the others no more than one does" {
  list("HAVE", "dee red, gil tan, hal gold", 10)
  list("HAVE", "ann blue, bo blue, cy blue, eve pink, fay teal")
  list("NEED", "dee blue, gil blue, hal blue, ann red, bo tan, cy gold, eve teal, fay pink")
  run_searches(3, search => {
    for i, member in ["dee", "gil", "hal"] { send(member, "DROP {10 * i + search}") }
  })

  expect rings_of("eve") == ["eve 34, fay 35"]
}

test "a dropper stays left out while there are more rings than one search can open" {
  list("HAVE", "dee red", 10)
  list("HAVE", "ann blue")
  list("NEED", "ann red, dee blue")
  for pair in 0..9 {
    list("HAVE", "a{pair} a{pair}, b{pair} b{pair}", 50)
    list("NEED", "a{pair} b{pair}, b{pair} a{pair}", 50)
  }

  run_searches(4, search => send("dee", "DROP {search}"))
  expect rings_of("a8").size == 50
}

// Dee has five open rings with Bo, each with a different size. Then she lists the same again.
test "a member who keeps rejecting the twins of her proposals delays nobody for long" {
  list("HAVE", "bo blue", 10)
  list("NEED", "bo red, dee blue", 10)
  for length in 10..15 { send("dee", "HAVE red cotton 9x{length}") }
  run_searches(4, search => if search == 1 {
    for length in 10..15 { send("dee", "HAVE red cotton 9x{length}") }
    list("HAVE", "eve pink, fay teal")
    list("NEED", "eve teal, fay pink")
  } else {
    send("dee", "REJECT {search - 1}")
  })

  expect rings_of("eve") == ["eve 41, fay 42"]
  expect rings_of("dee").size == 5
}

// ## Corrections during a search

test "corrections that still fit cost her no turn, and her ring has the new sizes" {
  list_rivals_for_red(reds: 0)
  run_searches(3, search => if rings_of("ann").is_empty() {
    send("ann", "RESIZE 1 9x{9 + search}")
    send("ann", "RESIZE 4 9x{9 - search}")
  })

  expect rings_of("ann") == ["ann 1, bo 2"]
  expect rings_of("cy") == []
  handovers = database.state().ring_for("ann", 1).handovers
  expect (handovers[0].piece.size.text(), handovers[1].need.smallest.text()) == ("9x10", "9x8")
}

test "a member who keeps making her chosen piece too small is left out, and nobody else is" {
  list_rivals_for_red(reds: 2)
  list("HAVE", "eve pink, fay teal")
  list("NEED", "eve teal, fay pink")
  ann_corrects_too = each(false, true)
  run_searches(3, search => {
    send("dee", "RESIZE {5 - search % 2} 1x1")
    send("dee", "RESIZE {4 + search % 2} 9x9")
    if ann_corrects_too { send("ann", "RESIZE 6 9x{9 - search}") }
  })

  expect rings_of("ann") == ["ann 1, bo 2"]
  expect rings_of("eve") == ["eve 11, fay 12"]
}

test "a correction can't bring back a rejected ring, or have its rejecter left out" {
  list("HAVE", "ann blue, dee red")
  list("NEED", "ann red, dee blue")
  run_searches(1, _ => {})
  send("ann", "REJECT 1")
  for _ in 0..2 { send("dee", "HAVE red cotton 10x10") }
  list("HAVE", "bo red, cy green")
  list("NEED", "bo green, bo blue, cy red")

  // These are searches 2 to 4, and the first two choose Dee's pieces 5 and 6.
  run_searches(3, search => if search <= 3 { send("dee", "RESIZE {3 + search} 9x9") })
  expect rings_of("ann") == ["ann 1, dee 2", "ann 1, bo 7"]
}

// Bo and Cy can swap with each other, and Bo could swap with Ann.
fn list_newer_rivals() {
  list("HAVE", "bo red")
  list("NEED", "bo blue")
  list("HAVE", "cy blue")
  list("NEED", "cy red")
}

test "a member whose corrections did no harm keeps her turn when another's then rule her ring out" {
  send("ann", "HAVE blue cotton 20x20")
  list("NEED", "ann red")
  list("HAVE", "dee red")
  list("NEED", "dee blue", 2)
  list_newer_rivals()
  (dee_drops, ann_corrects_again) = (each(false, true), each(false, true))
  run_searches(3, search => if search <= 2 {
    send("ann", "RESIZE 1 20x{20 - search}")
    send(
      "dee",
      if dee_drops { "DROP {3 + search}" } else { "RESIZE {3 + search} 20x{21 - search}" },
    )
    if ann_corrects_again { send("ann", "RESIZE 1 20x{19 - search}.5") }
  })

  expect rings_of("ann") == ["ann 1, bo 6"]
  expect rings_of("cy") == []
}

test "she keeps it too when another's corrections turn her ring into one that she rejected" {
  list("HAVE", "ann blue, dee red")
  list("NEED", "ann red, dee blue")
  run_searches(1, _ => {})
  send("ann", "REJECT 1")
  for _ in 0..2 { send("dee", "HAVE red cotton 10x10") }
  list_newer_rivals()

  // These are searches 2 to 4, and the first two choose Dee's pieces 5 and 6.
  ann_goes_first = each(true, false)
  run_searches(3, search => if search <= 3 {
    if ann_goes_first { send("ann", "RESIZE 3 9x{10 - search}") }
    send("dee", "RESIZE {3 + search} 9x9")
    if not ann_goes_first { send("ann", "RESIZE 3 9x{10 - search}") }
  })

  expect rings_of("ann") == ["ann 1, dee 2", "ann 1, bo 7"]
  expect rings_of("cy") == []
}

test "a correction is forgotten after the next search, even one that finds nothing" {
  list("HAVE", "ann blue, bo red")
  list("NEED", "ann red, bo blue")
  pair = propose(database.state().market())[0]
  send("ann", "RESIZE 1 5x5")
  expect database.state().history.corrections_to(pair).size == 1
  run_searches(1, _ => {})
  expect database.state().history.corrections_to(pair).is_empty()
}

// ## Any drops or corrections, in any market

const quilters: List<Name> = ["ann", "bo", "cy", "dee", "eve", "fay", "gil"]

fn list_at_random(edit rng: random.Rng, member: Name) {
  color = ["red", "tan", "blue", "gold"][rng.below(4)]
  list(["HAVE", "NEED"][rng.below(2)], "{member} {color}")
}

// The droppers mostly drop or resize something from each ring that's being found for them, and may
// list more.
fn spoil_at_random(edit rng: random.Rng, droppers: [Name], may_resize: Bool) {
  for handover in propose(database.state().market()).flat_map(ring => ring.handovers) {
    (owner, id) = if rng.below(2) == 0 {
      (handover.piece.owner, handover.piece_id)
    } else {
      (handover.need.owner, handover.need_id)
    }

    if not droppers.has(owner) { continue }
    resizes = may_resize and rng.below(4) > 0
    send(owner, if resizes { "RESIZE {id} 9x{8 + rng.below(3)}" } else { "DROP {id}" })
    if rng.below(2) == 0 { list_at_random(edit rng, owner) }
  }
}

type DropperCount = Int where 1 <= it <= 3

fn check_turns_are_kept(seed: u64, dropper_count: DropperCount, may_resize: Bool) {
  var rng = random.new(seed)
  for _ in 0..50 { list_at_random(edit rng, quilters[rng.below(quilters.size)]) }

  droppers = quilters[..dropper_count]
  var others = database.state().market()
  others.pieces.retain(((_, piece)) => not droppers.has(piece.owner))
  others.needs.retain(((_, need)) => not droppers.has(need.owner))

  run_searches(2 * dropper_count + 1, search => {
    var dice = random.new(seed +% u64(search))
    spoil_at_random(edit dice, droppers, may_resize)
  })

  // `others` is what the rest of the guild still had free as each ring was opened.
  var opened = quilters.flat_map(member => database.state().rings_of(member, 100))
  opened.sort_by(((id, _)) => id)
  opened.dedup()
  for (_, ring) in opened {
    expect propose(others).all(possible => oldest_need(ring) <= oldest_need(possible))
    others.pieces.retain(((id, _)) => ring.handovers.all(handover => handover.piece_id != id))
    others.needs.retain(((id, _)) => ring.handovers.all(handover => handover.need_id != id))
  }

  expect propose(others).is_empty()
}

test "a need that can have a ring without the droppers soon gets one, ahead of every newer need" (
  seed: u64,
  dropper_count: DropperCount,
  may_resize: Bool,
) {
  check_turns_are_kept(seed, dropper_count, may_resize)
}

test "turns are kept in a market where one dropper's rings come ahead of others" {
  check_turns_are_kept(5, 1, each(false, true))
}
