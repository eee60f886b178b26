// Which rings are opened, and how soon.
import sim
import tasks
import server/scenarios { set_disk_fault, wait }
import ../main { cotton, join, join_and_send, send, send_and_wait, shown, with_server }
import ../refusal { Refusal }

with scenarios

test "three members who can't swap in pairs are put in a ring, which only they can see" {
  with_server(() => {
    join_and_send("ann", cotton(has: "red", needs: "gold"))
    join_and_send("bo", cotton(has: "blue", needs: "red"))
    join_and_send("di", cotton(has: "pink", needs: "red"))
    join("cy")
    _ = send("cy", "HAVE gold cotton 12x24\nNEED blue cotton 20x10")
    wait(2s)
    expect send("cy", "RINGS") == "OK"

    expect send("cy", "NEED blue cotton 20x10 turn") == "OK need 9"
    wait(2s)
    expect send("bo", "SHOW 1") == """
      - ring 1 (ann, bo, cy): waiting for ann, bo, cy
      - ring 1: ann hands bo red cotton 10x20 (piece 1 for need 4)
      - ring 1: bo hands cy blue cotton 10x20 (piece 3 for need 9, turned sideways)
      - ring 1: cy hands ann gold cotton 12x24 (piece 7 for need 2)
      OK
      """
    expect send("ann", "RINGS") == "- ring 1 (ann, bo, cy): waiting for ann, bo, cy\nOK"
    expect send("ann", "LIST").starts_with("- piece 1: red cotton 10x20 (in ring 1)\n")
    expect send("di", "RINGS") == "OK"
    expect send("di", "SHOW 1") == Refusal.missing.line()
  })
}

test "words match however their capitals and accents are typed, but navy isn't blue" {
  with_server(() => {
    join_and_send("ann", ["HAVE ÉCRU Linen 9x9", "NEED blue cotton 9x9"])
    join_and_send("bo", ["HAVE navy cotton 9x9", "NEED e\u{301}cru linen 9x9"])
    expect send("ann", "RINGS") == "OK"

    send_and_wait("bo", ["HAVE Blue cotton 9x9"])
    expect shown(1) == [
      "ann hands bo écru linen 9x9 (piece 1 for need 4)",
      "bo hands ann blue cotton 9x9 (piece 5 for need 2)",
    ]
  })
}

test "a ring that couldn't be saved is opened once the disk has room" {
  with_server(() => {
    join_and_send("ann", cotton(has: "red", needs: "blue"))
    join("bo")
    wait(2s)
    _ = send("bo", "HAVE blue cotton 10x20\nNEED red cotton 10x20")
    set_disk_fault(:full)
    wait(5s)
    expect send("ann", "RINGS") == "OK"

    set_disk_fault(:ok)
    wait(5s)
    expect send("ann", "RINGS").ends_with("- ring 1 (ann, bo): waiting for ann, bo\nOK")
  })
}

test "more rings than one search can open are all opened, with no further change to prompt them" {
  with_server(() => {
    pairs = List.filled_by(9, i => i)
    for i in pairs {
      for name in ["a{i}", "b{i}"] { join(name) }
      _ = send("a{i}", "HAVE a{i} silk 5x5\nNEED b{i} silk 5x5\n".repeat(50))
      _ = send("b{i}", "NEED a{i} silk 5x5\n".repeat(50))
    }

    wait(3s)
    _ = tasks.map(pairs, i => send("b{i}", "HAVE b{i} silk 5x5\n".repeat(50)))
    wait(5s)
    for i in pairs { expect send("a{i}", "RINGS").count("waiting for") == 50 }
  })
}

test "a listing is matched even if it comes while a round is being saved" {
  with_server(() => {
    join_and_send("cy", cotton(has: "gold", needs: "pink"))
    join("di")
    _ = send("di", "HAVE pink cotton 10x20")
    join_and_send("ann", cotton(has: "red", needs: "blue"))
    join("bo")
    _ = send("bo", "HAVE blue cotton 10x20")
    wait(3s)

    // Bo's need calls for a round a second later, and Di's comes at about that time.
    replies = simulate(
      only: [],
      () => tasks.all(
        () => send("bo", "NEED red cotton 10x20"),
        () => {
          wait(Duration.from_ms(990 + Sim.below(30)))
          send("di", "NEED gold cotton 10x20")
        },
      ),
    )
    expect replies == ("OK need 7", "OK need 8")
    wait(5s)
    for name in ["ann", "di"] { expect send(name, "RINGS").count("waiting for") == 1 }
  })
}

// Eve's need is the oldest. Each round finds her a ring, and she has dropped its piece by the time
// that it's opened. The slow disk stands in for a long search.
test "a member who keeps dropping her pieces doesn't hold up other people's rings" {
  with_server(() => {
    join("eve")
    _ = send("eve", "HAVE gold cotton 10x20\n".repeat(50) + "NEED pink cotton 10x20")
    for name in ["pat", "ann", "bo"] { join(name) }
    _ = send("pat", "HAVE pink cotton 10x20")
    _ = send("ann", "HAVE red cotton 10x20\nNEED blue cotton 10x20")
    _ = send("bo", "HAVE blue cotton 10x20")

    set_disk_fault(:slow(700ms))
    _ = send("eve", List.filled_by(50, i => "DROP {i + 1}").join("\n"))
    _ = send("pat", "NEED gold cotton 10x20")
    _ = send("bo", "NEED red cotton 10x20")
    wait(10s)
    set_disk_fault(:ok)
    expect send("ann", "RINGS").contains("(ann, bo): waiting for ann, bo")
  })
}

// The first search gives Bo's piece to Ann and Cy's to Di, who has waited less.
test "a member keeps her turn when the piece that was found for her is dropped meanwhile" {
  with_server(() => {
    for name in ["ann", "bo", "cy", "di"] { join(name) }
    _ = send("ann", "NEED blue cotton 10x20\nHAVE red cotton 10x20")
    _ = send("bo", "HAVE blue cotton 10x20")
    _ = send("di", "NEED blue cotton 10x20\nHAVE red cotton 10x20")
    _ = send("cy", "HAVE blue cotton 10x20")
    wait(3s)

    for name in ["bo", "cy"] { _ = send(name, "NEED red cotton 10x20") }
    set_disk_fault(:slow(1.5s))
    expect send("bo", "DROP 3") == "OK"
    set_disk_fault(:ok)
    wait(5s)
    expect send("cy", "RINGS") == "- ring 1 (ann, cy): waiting for ann, cy\nOK"
  })
}

test "one drop that's slow to save spoils only one search, so her next piece is offered" {
  with_server(() => {
    for name in ["ann", "bo", "cy"] { join(name) }
    _ = send("bo", "HAVE blue cotton 10x20\n".repeat(2) + "NEED red cotton 10x20")
    _ = send("cy", "HAVE blue cotton 10x20\nNEED red cotton 10x20")
    _ = send("ann", "HAVE red cotton 10x20")
    wait(3s)

    _ = send("ann", "NEED blue cotton 10x20")
    set_disk_fault(:slow(1.5s))
    expect send("bo", "DROP 1") == "OK"
    set_disk_fault(:ok)
    wait(5s)
    expect send("ann", "SHOW 1").contains("bo hands ann blue cotton 10x20 (piece 2 for need 7)")
  })
}

// What a member does next to her lists, where she begins with 40 pieces and 40 needs.
type Churn = drop_piece | drop_need | list_piece | list_need | reject

// Repeats `habit` for 40 lines, each time with her oldest listing or the next ring.
fn churn_lines(habit: [Churn]) -> Text {
  var pieces = 0, needs = 40, rings = 0
  lines = List.filled_by(40, i => match habit[i % habit.size] {
    :drop_piece => {
      pieces += 1
      "DROP {pieces}"
    }
    :drop_need => {
      needs += 1
      "DROP {needs}"
    }
    :list_piece => "HAVE gold cotton 11x20"
    :list_need => "NEED pink cotton 9x20"
    :reject => {
      rings += 1
      "REJECT {rings}"
    }
  })

  lines.join("\n")
}

type SaveMs = Int where 400 <= it <= 900

test "whatever those ahead of them do, two members who can swap soon get their ring" (
  first: Churn,
  then: Churn?,
  save_ms: SaveMs,
) {
  with_server(() => {
    for name in ["eve", "pat", "ann", "bo"] { join(name) }
    _ = send("eve", "HAVE gold cotton 10x20\n".repeat(40) + "NEED pink cotton 10x20\n".repeat(40))
    _ = send("pat", "HAVE pink cotton 10x20")
    _ = send("ann", "HAVE red cotton 10x20\nNEED blue cotton 10x20")
    _ = send("bo", "HAVE blue cotton 10x20")

    set_disk_fault(:slow(Duration.from_ms(save_ms)))
    _ = send("eve", churn_lines([first, then else first]))
    _ = send("pat", "NEED gold cotton 10x20")
    _ = send("bo", "NEED red cotton 10x20")
    wait(8s)
    set_disk_fault(:ok)
    expect send("ann", "RINGS").contains("(ann, bo): waiting for ann, bo")
  })
}
