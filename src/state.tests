import ./blame
import ./matcher
import ./samples { inches, need, piece }
import ./search

// Ann and Bo can swap, and Cy could take Bo's place. Their pieces are listings 1, 3 and 5.
fn three_quilters() -> State {
  var state = State {}
  for item in [
    Item.piece(piece("ann", "red")),
    :need(need("ann", "blue")),
    :piece(piece("bo", "blue")),
    :need(need("bo", "red")),
    :piece(piece("cy", "blue")),
    :need(need("cy", "red")),
  ] {
    _ = state.add_listing(item)
  }

  state
}

fn State.best_ring(self) -> Ring {
  Ring.of(search.find_rings(@market(), 1)[0]) else panic("that's a ring")
}

test "a ring that was found earlier isn't opened once a listing in it has been dropped" {
  var state = three_quilters()
  proposed = state.best_ring()
  state.drop_listing("bo", each(3, 4))
  expect state.open_ring(proposed) is none
  expect state.listings_of("ann").all(((_, listing)) => listing.ring is none)
}

test "a piece that's in an open ring can't be put in another, or dropped" {
  var state = three_quilters(), without_bo = three_quilters()
  without_bo.drop_listing("bo", 3)
  expect state.open_ring(state.best_ring()) == 1
  expect state.open_ring(without_bo.best_ring()) is none
  expect state.drop_listing("ann", each(1, 2)) fails :held
}

test "a proposal that's out of date holds back the ones after it" {
  var state = three_quilters()
  with_bo = state.best_ring()
  state.drop_listing("bo", 3)
  proposals = [with_bo, state.best_ring()]
  expect matcher.open_rings(edit state, proposals) == 0
  expect state.rings.size() == 0
  expect proposals.map(proposed => blame.spoilers_of(state, proposed)) == [["bo"], []]

  expect matcher.open_rings(edit state, proposals[1..]) == 1
  expect state.rings_of("ann", 9).map(((_, each)) => each.members()) == [["ann", "cy"]]
}

test "a ring that was found earlier isn't opened once it has been rejected" {
  var state = three_quilters()
  proposed = state.best_ring()
  expect state.open_ring(proposed) == 1
  state.reject(each("ann", "bo"), 1)
  expect state.open_ring(proposed) is none
  expect state.best_ring().members() == ["ann", "cy"]
}

test "an open ring is listed however many newer ones there are" {
  var state = three_quilters()
  _ = state.open_ring(state.best_ring())
  for item in [Item.piece(piece("ann", "red")), :need(need("ann", "blue"))] {
    _ = state.add_listing(item)
  }

  _ = state.open_ring(state.best_ring())
  state.reject("cy", 2)
  expect state.rings_of("ann", 1).map(((id, _)) => id) == [1, 2]
  expect state.rings_of("ann", 0).map(((id, _)) => id) == [1]
}

test "the guild holds a thousand members" {
  var state = State {}
  for number in 0..1_000 { state.add_member(Name("m{number}"), "hash") }
  expect state.add_member("ann", "hash") fails :full
}

// ## Breaking the rules on purpose, which the commands never do

// Ring 1 was rejected by Bo, and ring 2 is open between Ann and Cy.
fn with_two_rings() -> State {
  var state = three_quilters()
  _ = state.open_ring(state.best_ring())
  state.reject("bo", 1)
  _ = state.open_ring(state.best_ring())
  state
}

// Returns the first rule that this edit breaks.
fn broken_rule(make_edit: fn(edit State) fails Refusal) -> Text? {
  broken_rule_from(with_two_rings(), make_edit)
}

fn broken_rule_from(before: State, make_edit: fn(edit State) fails Refusal) -> Text? {
  var after = copy before, tx = saved_state.fake_tx("", Moment.epoch())
  make_edit(edit after)
  saved_state.run_rules(before, after, edit tx)
  tx.broken_rule.map(rule => "{rule.text()}")
}

test "a member can't be removed, or given another password" {
  rule = "a member keeps her name and her password"
  var before = State {}
  before.add_member("ann", "hash")
  expect broken_rule_from(before, state => state.add_member("bo", "other")) is none
  expect broken_rule_from(before, state => state.members.remove("ann")) == rule
  expect broken_rule_from(before, state => state.members.put("ann", Member {
    password_hash: "other",
  })) == rule
}

test "a ring can't be forgotten, reopened, given other handovers or opened already agreed" {
  rule = "a ring starts unanswered, keeps its handovers, and closes for good"
  with_bo = three_quilters().best_ring()
  expect broken_rule(state => { _ = state.agree("cy", 2) }) is none
  expect broken_rule(state => state.rings.remove(each(1, 2))) == rule
  expect broken_rule(state => state.rings.put(each(1, 2), with_bo)) == rule

  var agreed = copy with_bo
  agreed.agree("bo")
  expect broken_rule(state => state.rings.put(3, agreed)) == rule
}

test "no change can put in a ring that was rejected, even one that it has just rejected itself" {
  expect broken_rule(state => {
    state.reject("cy", 2)
    [first, second] =
      (state.rings.get(each(1, 2)) else panic("it's there")).handovers else panic("it's a pair")
    again = Ring.of(each([first, second], [second, first])) else panic("that's a ring")
    state.rings.put(3, again)
    state.set_holder(again, 3)
  }) == "a rejected ring isn't proposed again"
}

test "a change can't agree for everyone at once, or take an agreement away or replace it" {
  rule = "a ring takes one member's answer at a time, and loses none"
  expect broken_rule(state => {
    for name in [Name("ann"), "cy"] { _ = state.agree(name, 2) }
  }) == rule

  var before = with_two_rings(), replacement = before.ring_for("ann", 2)
  _ = before.agree("ann", 2)
  match each("nothing", "agree", "reject") {
    "agree" => replacement.agree("cy")
    "reject" => replacement.reject("cy")
    else => {}
  }

  expect broken_rule_from(before, state => state.rings.put(2, replacement)) == rule
}

test "a change that the matcher has to hear of can't leave the market's version as it was" {
  rule = "a change to the market moves its version on"
  expect broken_rule(state => {
    version = state.market_version()
    match each("list", "drop", "reject") {
      "list" => _ = state.add_listing(:piece(piece("di", "red")))
      "drop" => state.drop_listing("bo", 3)
      else => state.reject("cy", 2)
    }

    state.counters.put(Counter.market_changes.name, version)
  }) == rule

  expect broken_rule(state => state.counters.put(Counter.market_changes.name, 0)) == rule
}

const listing_rule =
  "a listing starts last in line, and changes only in size, which withdraws any ring it's in"

test "a listing can't be reworded, given to someone else, or put in an earlier place in line" {
  (id, item) = each(
    (4, Item.need(need("bo", "tan"))),
    (4, :need(need("bo", "red", may_turn: true))),
    (4, :need(need("di", "red"))),
    (4, :piece(piece("bo", "red"))),
    (3, :piece(piece("bo", "tan"))),
    (3, :piece(piece("bo", "blue", may_cut: true))),
    (3, :piece(piece("di", "blue"))),
  )
  expect broken_rule(state => state.listings.put(each(0, id), Listing { item })) == listing_rule
}

test "a listing's size can change, but a held one's only if its ring is withdrawn" {
  free = Listing { item: :need(need("bo", "red", "1x1")) }
  held = Listing { item: :need(need("cy", "red", "1x1")), ring: 2 }
  expect broken_rule(state => { _ = state.resize_listing("bo", 4, inches("1x1")) }) is none
  expect broken_rule(state => state.listings.put(0, free)) == listing_rule
  expect broken_rule(state => state.listings.put(6, each(held, Listing { item: held.item })))
    == listing_rule
  expect broken_rule(state => { _ = state.resize_listing("cy", 6, inches("1x1")) }) is none
}

test "a post can't be sent to an outsider, or made in an outsider's name" {
  rule = "a post is by and for its ring's members, and is never edited"
  expect broken_rule(state => state.say("ann", 2, "Hello")) is none
  expect broken_rule(state => {
    state.rooms.post(each(2, 3), state.ring_for("ann", 1), :said("ann", "Hello"))
  }) == rule

  expect broken_rule(state => {
    state.rooms.post(2, state.ring_for("ann", 2), each(rooms.Event.said("bo", "Hi"), :agreed("bo")))
  }) == rule
}
