// The stored data, and the rules that every change to it has to pass.
import server/saved_state { Tx }
import server/store

pub type PostText = Text where 1 <= it.char_count() <= 4_000, "must have 1 to 4,000 characters"

// The text is kept exactly as it was sent, since highlights count its characters.
pub data Post { writer: Text, text: PostText, posted_at: Moment }

pub data PostIndexes { writer: store.Index<Text> }

pub PostIndexes is store.Indexes<Text, Post> {
  fn add_keys(edit self, _id: Text, post: Post) { @writer.add(post.writer) }
}

pub type State { pub posts: store.Table<Text, Post, store.InMemory, PostIndexes> = store.Table() }
pub State is store.Tables

pub const database = saved_state.Database<State>.new()

pub State is saved_state.Stored {
  keeps_members = true

  fn rules(before: State, after: State, edit tx: Tx) {
    State { posts } = after  // A new table won't compile until it's listed here.

    own_posts = posts.all_old_rows(before.posts, post => post.writer == tx.user_id)
      and posts.all_new_values(before.posts, post => post.writer, id => id == tx.user_id)
    kept_own_posts = tx.keeps_rule("only its writer changes a post", own_posts)
    proved require kept_own_posts

    post_count = posts.count_by(it => it.writer, tx.user_id)
    tx.guard_rule(
      "a member has at most 10,000 posts",
      post_count <= 10_000,
      message: "You have too many posts.",
    )
  }
}
