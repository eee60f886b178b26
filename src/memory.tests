import ./commands

// Returns the verbs of the changes that are refused. A RESIZE withdraws the ring `withdrawn`.
fn refused(headroom: Headroom, withdrawn: Int? = none) -> Text {
  ["HAVE a a 1x1", "NEED a a 1x1", "RESIZE 1 9x9", "DROP 1", "SAY 1 Hi", "AGREE 1", "REJECT 1"]
    .filter(line => {
      headroom.check_change(commands.parse_change(line), Outcome { withdrawn }) catch _ {
        return true
      }

      false
    })
    .map(line => Text(line.cut(' ').0))
    .join(" ")
}

test "talk, rejections and withdrawals are refused first, and then all else that adds data" {
  expect refused(:anything, withdrawn: 1) == ""
  expect refused(:swaps_only) == "SAY REJECT"
  expect refused(:swaps_only, withdrawn: 1) == "RESIZE SAY REJECT"
  expect refused(:exhausted) == "HAVE NEED SAY AGREE REJECT"
  expect Headroom.swaps_only.check_join() succeeds
  expect Headroom.exhausted.check_join() fails _
}
