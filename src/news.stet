// Tells a member, on one connection, what happens in her rooms.
import server/listener
import server/rules
import ./protocol
import ./ring { Ring }
import ./rooms { Post, PostId }
import ./state { database, State }
import ./wording
import ./words { Name }

pub const posts_per_batch = 100

// `sent` is the last post that this connection has sent.
pub type Feed { member: Name, sent: PostId }

// Begins with whatever she missed while she was away.
pub fn Feed.new(member: Name) -> Feed {
  Feed { member, sent: database.state().rooms.inbox(member).told }
}

// Sends her news as it happens, until she sends a line. Returns that line.
pub fn Feed.read_line(edit self, edit connection: listener.Connection) -> List<u8> {
  loop {
    latest = database.state().rooms.inbox(@member).latest
    while @sent < latest {
      batch = batch_after(database.state(), @member, @sent)
      @sent = batch.last
      connection.send(batch.text)
    }

    news = database.watch(state => state.rooms.inbox(@member).latest > @sent) catch e {
      Log.line("can't watch for news: {e}")
      fail listener.EndReason.aborted
    }

    connection.mark_idle()
    line =
      connection.read_line_or(protocol.max_line_size, news.key, () => news.is_due()) else continue
    @mark_told()
    return line
  }
}

// Some of a member's news, up to and including the post `last`.
pub data Batch { text: Text, last: PostId }

pub fn batch_after(state: State, member: Name, sent: PostId) -> Batch {
  posts = state.rooms.posts_after(member, sent, posts_per_batch)
  texts = posts.map(((_, post)) => post_text(post, room_of(state, member, post)))
  Batch { text: texts.join(""), last: posts.last()?.0 else state.rooms.inbox(member).latest }
}

fn room_of(state: State, member: Name, post: Post) -> Ring {
  state.ring_for(member, post.ring) catch _ { panic("a post's readers are in its ring") }
}

fn post_text(post: Post, room: Ring) -> Text {
  wording.news_lines(post, room).map(line => "* {line}\n").join("")
}

// A write to a dead connection succeeds, so news only counts as told once she has sent a line after
// it. If this isn't saved, she's just told again at her next login.
fn Feed.mark_told(self) {
  if @sent <= database.state().rooms.inbox(@member).told { return }
  database.change(rules.no_caller(), (state, _) => state.rooms.mark_told(@member, @sent)) catch e {
    Log.line("can't record what a member has been told: {e}")
  }
}
