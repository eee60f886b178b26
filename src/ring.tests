import ./samples { need, piece }

fn hand(giver: Name, receiver: Name, size: Str = "10x10", id: ListingId = 1) -> Handover {
  Handover {
    piece_id: id,
    piece: piece(giver, "red", size),
    need_id: -id,
    need: need(receiver, "red"),
  }
}

fn circle(names: [Name]) -> List<Handover> {
  List.filled_by(names.size, i => hand(names[i], names[(i + 1) % names.size]))
}

fn ring_of(handovers: [Handover]) -> Ring { Ring.of(handovers) else panic("that's a ring") }

test "a ring has two to four different people" {
  names: List<Name> = ["ann", "bo", "cy", "di", "em"]
  for size in 0..=5 {
    expect (Ring.of(circle(names[..size])) is not none) == (2 <= size <= 4)
  }

  expect Ring.of(circle(["ann", "bo", "ann", "cy"])) is none
  expect Ring.of(circle(["ann", "ann"])) is none
}

test "a ring has to close, and every piece has to fit" {
  expect Ring.of([hand("ann", "bo"), hand("bo", "cy")]) is none
  expect Ring.of([hand("ann", "bo"), hand("bo", "ann", "9x10")]) is none
}

test "the swap completes when the last member agrees, and is then final" {
  var ring = ring_of(circle(["ann", "bo", "cy"]))
  ring.agree("cy")
  ring.agree("ann")
  expect ring.agree("ann") fails :agreed
  expect ring.agree("di") fails :missing
  expect ring.status is :open

  ring.agree("bo")
  expect ring.status is :swapped
  expect ring.reject("bo") fails :closed
}

test "any member can reject an open ring, even after agreeing, and that's final" {
  var ring = ring_of(circle(["ann", "bo"]))
  ring.agree("ann")
  expect ring.reject("di") fails :missing
  ring.reject("ann")
  expect ring.agree("bo") fails :closed
  expect ring.status == :rejected("ann")
}

test "a ring is unchanged by where it starts, or by its listings' numbers" {
  ring = ring_of(circle(["ann", "bo", "cy"]))
  expect ring_of(circle(["cy", "ann", "bo"])).repeats(ring)
  expect ring_of([hand("ann", "bo", id: 7), hand("bo", "cy"), hand("cy", "ann")]).repeats(ring)

  expect not ring_of(circle(["cy", "bo", "ann"])).repeats(ring)
  expect not ring_of([hand("ann", "bo", "11x10"), hand("bo", "cy"), hand("cy", "ann")])
    .repeats(ring)
}

test "a ring is unchanged if the same size is handed over, whole or cut from any piece" {
  whole = ring_of(circle(["ann", "bo"]))
  (size, is_same) = each(("44x36", true), ("10x12", true), ("10x10", true), ("11x36", false))
  from_yardage = Handover { ..hand("ann", "bo"), piece: piece("ann", "red", size, may_cut: true) }
  cut = ring_of([from_yardage, hand("bo", "ann")])
  expect cut.repeats(whole) == is_same
  expect (digest_of(cut.handovers) == digest_of(whole.handovers)) == is_same
  expect (cut.fingerprint() == whole.fingerprint()) == is_same
}

// Opening a ring reads every rejected one that has its fingerprint.
test "the rings that four members could reject seldom share a fingerprint" {
  names: List<Name> = ["ann", "bo", "cy", "di"]
  var counts = Map<Int, Int>()
  for number in 0..8.pow(4) {
    handovers =
      List.filled_by(4, i => hand(names[i], names[(i + 1) % 4], "{10 + number / 8.pow(i) % 8}x10"))
    counts.increment(ring_of(handovers).fingerprint())
  }

  expect counts.values().all(count => count <= 4)
}
