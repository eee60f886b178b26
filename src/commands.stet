// What a member can ask and change. Each returns its reply, and nothing here waits. A change edits
// a draft of the State, which is discarded if the change is refused.
import ./fabric { Need, Piece }
import ./protocol { Change, Query }
import ./state { State }
import ./wording
import ./words { Name }

const rings_listed = 50

pub fn apply(edit state: State, member: Name, change: Change) -> Text {
  match change {
    :have(fabric, cut) =>
      "OK piece {state.add_listing(:piece(Piece { owner: member, fabric, cut }))}"
    :need(fabric, smallest, may_turn) => {
      need = Need { owner: member, fabric, smallest, may_turn }
      "OK need {state.add_listing(:need(need))}"
    }
    :drop(id) => {
      state.drop_listing(member, id)
      "OK"
    }
  }
}

pub fn answer(state: State, member: Name, query: Query) -> Text {
  lines = match query {
    :list => state.listings_of(member).map(((id, listing)) => wording.listing_line(id, listing))
    :rings =>
      state.rings_of(member, rings_listed).map(((id, ring)) => wording.status_line(id, ring))
    :show(id) => {
      ring = state.ring_for(member, id)
      [wording.status_line(id, ring)] + wording.handover_lines(id, ring)
    }
  }

  lines.map(line => "- {line}\n").join("") + "OK"
}
