// What a member can ask and change. Each returns its reply, and nothing here waits. A change edits
// a draft of the State, which is discarded if the change is refused.
import ./fabric { Need, Piece }
import ./protocol { Change, Query }
import ./state { State }
import ./wording
import ./words { Name }

const rings_listed = 50

// `printed` is for the server's own output, once the change is saved.
pub data Outcome { reply: Text = "OK", printed: List<Text> = [] }

pub fn apply(edit state: State, member: Name, change: Change) -> Outcome {
  match change {
    :have(fabric, cut) => {
      id = state.add_listing(:piece(Piece { owner: member, fabric, cut }))
      return Outcome { reply: "OK piece {id}" }
    }
    :need(fabric, smallest, may_turn) => {
      id = state.add_listing(:need(Need { owner: member, fabric, smallest, may_turn }))
      return Outcome { reply: "OK need {id}" }
    }
    :drop(id) => state.drop_listing(member, id)
    :agree(id) => {
      ring = state.agree(member, id)
      if ring.status is :swapped { return Outcome { printed: wording.handover_lines(id, ring) } }
    }
    :reject(id) => state.reject(member, id)
    :say(id, message) => state.say(member, id, message)
  }

  Outcome {}
}

pub fn answer(state: State, member: Name, query: Query) -> Text {
  lines = match query {
    :list => state.listings_of(member).map(((id, listing)) => wording.listing_line(id, listing))
    :rings =>
      state.rings_of(member, rings_listed).map(((id, ring)) => wording.status_line(id, ring))
    :show(id) => {
      ring = state.ring_for(member, id)
      said = state.rooms.conversation(id).flat_map(post => wording.news_lines(post, ring))
      [wording.status_line(id, ring)] + wording.handover_lines(id, ring) + said
    }
  }

  lines.map(line => "- {line}\n").join("") + "OK"
}
