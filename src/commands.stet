// What a member can ask and change. Each returns its reply, and nothing here waits. A change edits
// a draft of the State, which is discarded if the change is refused.
import ./fabric { ListingId, Need, Piece }
import ./protocol { Change, Query }
import ./state { Listing, State }
import ./words { Name }

pub fn apply(edit state: State, member: Name, change: Change) -> Text {
  match change {
    :have(fabric, cut) =>
      "OK piece {state.add_listing(:piece(Piece { owner: member, fabric, cut }))}"
    :need(fabric, smallest, may_turn) => {
      need = Need { owner: member, fabric, smallest, may_turn }
      "OK need {state.add_listing(:need(need))}"
    }
    :drop(id) => {
      state.drop_listing(member, id)
      "OK"
    }
  }
}

pub fn answer(state: State, member: Name, query: Query) -> Text {
  lines = match query {
    :list => state.listings_of(member).map(((id, listing)) => listing_line(id, listing))
  }

  lines.map(line => "- {line}\n").join("") + "OK"
}

fn listing_line(id: ListingId, listing: Listing) -> Text {
  match listing.item {
    :piece(piece) => "piece {id}: {piece.text()}"
    :need(need) => "need {id}: {need.text()}"
  }
}
