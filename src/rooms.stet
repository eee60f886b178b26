// Each ring's room: what has happened and been said in it, and how much of that each member has
// been told.
import server/store
import ./ring { Ring, RingId }
import ./walks
import ./words { Message, Name }

// Her older messages in that room are forgotten. So a flood of talk can only push out its own
// author's words, and nobody in her other rooms can tell that it happened.
const messages_kept_per_member_and_room = 200

pub type PostId = Int  // Posts are numbered from 1, across all rooms.

pub type Event =
  | opened
  | agreed(by: Name)
  | rejected(by: Name)
  | swapped
  | said(by: Name, Message)
  | withdrawn(by: Name)

pub fn Event.author(self) -> Name? {
  match self {
    :agreed(by) | :rejected(by) | :said(by, _) | :withdrawn(by) => by
    :opened | :swapped => none
  }
}

pub data Post { ring: RingId, readers: List<Name>, event: Event }

// Whether its readers are exactly this ring's members.
pub fn Post.is_for(self, ring: Ring) -> Bool {
  @readers.all(name => ring.has_member(name))
    and ring.handovers.all(handover => @readers.has(handover.piece.owner))
}

data PostIndexes {
  reader: store.Index<Name>,
  author: store.Index<(Name, RingId)>,
  conversation: store.Index<RingId>,
}

PostIndexes is store.Indexes<PostId, Post> {
  fn add_keys(edit self, _id: PostId, post: Post) {
    claim every key: (Name, RingId) {
      @author.has(key)
        == ((old @author).has(key) or (post.event is :said(by, _) and key == (by, post.ring)))
    }

    claim every name: Name {
      @reader.has(name) == ((old @reader).has(name) or post.readers.has(name))
    }

    claim every room: RingId {
      @conversation.has(room)
        == ((old @conversation).has(room) or (post.event is :said(..) and post.ring == room))
    }

    for name in post.readers { @reader.add(name) }
    if post.event is :said(author, _) {
      @author.add((author, post.ring))
      @conversation.add(post.ring)
    }
  }
}

// A member's latest post, and the latest that she's known to have been told.
pub data Inbox { latest: PostId = 0, told: PostId = 0 }

pub type Rooms {
  posts: store.Table<PostId, Post, store.InMemory, PostIndexes> = store.Table(),
  inboxes: store.Table<Name, Inbox> = store.Table(),
}

pub Rooms is store.Tables

pub fn Rooms.new() -> Rooms { Rooms {} }

pub spec fn Rooms.post_at(self, id: PostId) -> Post? { @posts.row(id) }

// For the rules on every change. `was` is none for a new post, and `now` for one that's removed.
pub inline fn Rooms.all_changes(self, before: Rooms, rule: fn(Post?, Post?) -> Bool) -> Bool {
  @posts.all_changes(before.posts, (_, was, now) => rule(was, now))
}

pub fn Rooms.inbox(self, member: Name) -> Inbox { @inboxes.get(member) else Inbox {} }

pub fn Rooms.post(edit self, ring_id: RingId, ring: Ring, event: Event) {
  // It adds only this post, and can only remove an earlier message by its author in its room.
  claim every id: PostId {
    @post_at(id) == (old self).post_at(id) or match @post_at(id) {
      some(added) => (old self).post_at(id) is none
        and added.ring == ring_id
        and added.event == event
        and added.is_for(ring)
      none => (old self).post_at(id) is some(removed)
        and removed.ring == ring_id
        and removed.event is :said(author, _)
        and event.author() == author
    }
  }

  claim every name: Name {
    ring.has_member(name) or @inbox(name) == (old self).inbox(name)
  }

  id = (@posts.all().reversed().limit(1).keys().first() else 0) + 1
  readers = ring.members()
  for reader in readers { @inboxes.put(reader, Inbox { ..@inbox(reader), latest: id }) }

  @posts.insert(id, Post { ring: ring_id, readers, event })
  if event is :said(author, _)
      and @posts.count_by(it => it.author, (author, ring_id)) > messages_kept_per_member_and_room {
    @posts.remove(@posts.all_with_key(it => it.author, (author, ring_id)).limit(1).keys()[0])
  }
}

// Returns what has been said in a ring's room, oldest first.
pub fn Rooms.conversation(self, ring_id: RingId) -> List<(PostId, Post)> {
  claim every (id, post) in result {
    @post_at(id) == post and post.ring == ring_id and post.event is :said(..)
  }

  claim every id: PostId {
    if @post_at(id) is some(post) and post.ring == ring_id and post.event is :said(..) {
      result.has((id, post))
    }
  }

  claim result.strictly_sorted((a, b) => a.0 < b.0)

  @posts.all_with_key(it => it.conversation, ring_id).to_list()
}

// Returns the first `limit` of a member's posts that come after `last`.
pub fn Rooms.posts_after(self, member: Name, last: PostId, limit: Size) -> List<(PostId, Post)> {
  claim every (id, post) in result { @post_at(id) == post }
  claim walks.is_first(
    result.map(row => row.0),
    limit,
    id => id > last and @post_at(id) is some(post) and post.readers.has(member),
    (a, b) => a < b,
  )

  walk = @posts.all_with_key(it => it.reader, member).after(last)
  prove every id: PostId {
    if walk.plan.rows.has(id) { id > last }
  }

  prove every id: PostId {
    if walk.plan.rows.get(id) is some(post) { @post_at(id) == post and post.readers.has(member) }
  }

  prove every id: PostId {
    if id > last and @post_at(id) is some(post) and post.readers.has(member) {
      walk.plan.rows.has(id)
    }
  }

  walk.limit(limit).to_list()
}

// She may have two connections, so the other one may have got further.
pub fn Rooms.mark_told(edit self, member: Name, last: PostId) {
  inbox = @inbox(member)
  if last > inbox.told { @inboxes.put(member, Inbox { ..inbox, told: last }) }
}
