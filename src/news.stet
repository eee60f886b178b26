// Tells a member, on one connection, what happens in her rooms.
import tasks
import server/listener
import server/rules
import server/saved_state
import ./protocol
import ./ring { Ring }
import ./rooms { Post, PostId }
import ./state { database, State }
import ./wording
import ./words { Name }

pub const posts_per_batch = 100

// `sent` is the last post that this connection has sent, and `answerable` is the last that it sent
// before her next line began to arrive.
pub type Feed { member: Name, sent: PostId, answerable: PostId = 0 }

// Begins with whatever she missed while she was away.
pub fn Feed.new(member: Name) -> Feed {
  Feed { member, sent: database.state().rooms.inbox(member).told }
}

// Sends her news as it happens, until she sends a line. Returns that line.
pub fn Feed.read_line(edit self, edit connection: listener.Connection) -> List<u8> {
  loop {
    latest = database.state().rooms.inbox(@member).latest
    while @sent < latest {
      batch = batch_after(database.state(), @member, @sent)
      @sent = batch.last
      connection.send(batch.text)
    }

    news = database.watch(state => state.rooms.inbox(@member).latest > @sent) catch e {
      Log.line("can't watch for news: {e}")
      fail listener.EndReason.aborted
    }

    connection.mark_idle()
    if @answerable < @sent and not has_typed_ahead(edit connection, news.key) {
      @answerable = @sent
    }

    line =
      connection.read_line_or(protocol.max_line_size, news.key, () => news.is_due()) else continue
    @mark_told()
    return line
  }
}

// The system may hold input that isn't in the connection's buffer yet, and a wait of 0s misses
// that.
fn has_typed_ahead(edit connection: listener.Connection, key: tasks.Notify) -> Bool {
  connection.wait_for_input_or(key, 1ms, () => false) is :input
}

// Some of a member's news, up to and including the post `last`.
pub data Batch { text: Text, last: PostId }

pub fn batch_after(state: State, member: Name, sent: PostId) -> Batch {
  posts = state.rooms.posts_after(member, sent, posts_per_batch)
  texts = posts.map(((_, post)) => post_text(post, room_of(state, member, post)))
  Batch { text: texts.join(""), last: posts.last()?.0 else state.rooms.inbox(member).latest }
}

fn room_of(state: State, member: Name, post: Post) -> Ring {
  state.ring_for(member, post.ring) catch _ { panic("a post's readers are in its ring") }
}

fn post_text(post: Post, room: Ring) -> Text {
  wording.news_lines(post, room).map(line => "* {line}\n").join("")
}

// A write to a dead connection succeeds, so news only counts as told once she has sent a line after
// it. If this isn't saved, she's just told again at her next login.
fn Feed.mark_told(self) {
  claim saved_state.Database.change.calls.size <= 1

  if @answerable <= database.state().rooms.inbox(@member).told { return }
  database.change(rules.no_caller(), (state, _) => {
    claim state.has_same_items(old state)

    state.rooms.mark_told(@member, @answerable)
  }) catch e {
    Log.line("can't record what a member has been told: {e}")
  }
}
