// The rules that every change to the stored data has to pass, by subject. `State.rules` calls each.
import server/private_rows { Private }
import server/saved_state { Tx }
import ./choices { Choices }
import ./mentions { Mention }
import ./people { could_mean, look_up, Name }
import ./state { editor_role, Post, State }
import ./words { Passage }

pub fn check_tables(before: State, after: State, edit tx: Tx) {
  same_tables = after.scripts.all_changes(before.scripts, (_, _, _) => false)
    and after.exceptions.all_changes(before.exceptions, (_, _, _) => false)
    and after.variations == before.variations
    and after.endings.all_changes(before.endings, (_, _, _) => false)
  kept_tables =
    tx.keeps_rule("only editors change the tables", same_tables or tx.role >= editor_role)
  proved require kept_tables

  tx.guard_rule(
    "there are at most 32 scripts and 5,000 exceptions",
    after.scripts.size() <= 32 and after.exceptions.size() <= 5_000,
    message: "There can be at most 32 scripts and 5,000 exceptions.",
  )

  tx.guard_rule(
    "there are at most 32 lists of endings",
    after.endings.size() <= 32,
    message: "There can be at most 32 lists of endings.",
  )
}

pub fn check_people(before: State, after: State, edit tx: Tx) {
  own_name = after.people.all_changes(before.people, (id, _, person) => {
    id == tx.user_id and person is not none
  })

  kept_own_name =
    tx.keeps_rule("a member changes only their own name, and always has one", own_name)
  proved require kept_own_name
}

pub fn check_posts(before: State, after: State, edit tx: Tx) {
  own_posts = after.posts.all_changes(before.posts, (_, earlier, later) => match (earlier, later) {
    (some(post), some(edited)) => post.writer == tx.user_id and edited.writer == tx.user_id
    (some(post), none) => post.writer == tx.user_id or tx.role >= editor_role
    (none, some(post)) => post.writer == tx.user_id
    (none, none) => true
  })

  kept_own_posts =
    tx.keeps_rule("only its writer changes a post, or an editor removes it", own_posts)
  proved require kept_own_posts

  only_chosen = after.posts.all_changes(
    before.posts,
    (_, earlier, later) => match (earlier, later) {
      (some(post), some(edited)) => only_adds_notices(post, edited)
      else => true
    },
  )

  kept_only_chosen = tx.keeps_rule("a post's text and whom it notified never change", only_chosen)
  proved require kept_only_chosen

  tx.guard_rule(
    "a member has at most 10,000 posts",
    after.posts.count_by(it => it.writer, tx.user_id) <= 10_000,
    message: "You have too many posts.",
  )
}

fn only_adds_notices(post: Post, edited: Post) -> Bool {
  edited.text == post.text
    and edited.mentions.size == post.mentions.size
    and every i in 0..post.mentions.size {
      post.mentions[i].addressee is not :notified(_) or edited.mentions[i] == post.mentions[i]
    }
}

pub fn check_mentions(before: State, after: State, edit tx: Tx) {
  by_choice = after.posts.all_changes(before.posts, (id, earlier, later) => match (earlier, later) {
    (some(post), some(edited)) => follows_choice(after.choices, id, post, edited)
    else => true
  })

  kept_by_choice = tx.keeps_rule("a mention waits until its writer chooses", by_choice)
  proved require kept_by_choice

  // These rules are proved and not also guarded, which would read each name a second time.
  if not tx.skips_proof {
    // Older posts keep their mentions, wherever those ended at the time.
    proved require every id: Text {
      if before.posts.row(id) is none and after.posts.row(id) is some(post) {
        every mention in post.mentions { mention.is_written_in(Passage(post.text)) }
      }
    }

    proved require every id: Text {
      if after.posts.row(id) is some(post) { cuts_no_word(before.posts.row(id), post) }
    }

    proved require every id: Text {
      if after.posts.row(id) is some(post) { notifies_rightly(before, before.posts.row(id), post) }
    }
  }
}

// Whether each mention that differs is in the same place, and has the notice that its writer chose.
fn follows_choice(choices: Choices, id: Str, post: Post, edited: Post) -> Bool {
  every number, mention in edited.mentions {
    earlier = post.mentions.get(number)
    earlier == some(mention)
      or (mention.addressee is :notified(notice)
        and earlier is some(waiting)
        and mention == Mention { ..waiting, addressee: mention.addressee }
        and choices.has(post.writer, id, number, notice))
  }
}

// Whether each mention is whole words of the post, unless it was saved in just that place before.
spec fn cuts_no_word(earlier: Post?, post: Post) -> Bool {
  every number, mention in post.mentions {
    words.is_whole(post.text.char_list(), mention.start, mention.end)
      or (earlier is some(saved)
        and saved.text == post.text
        and saved.mentions.get(number) is some(same)
        and same.start == mention.start
        and same.end == mention.end)
  }
}

// Whether each mention that has just notified someone could mean them. In a new post, whose writer
// hasn't chosen yet, it also has to fit them as written, and mean nobody else.
spec fn notifies_rightly(before: State, earlier: Post?, post: Post) -> Bool {
  every number, mention in post.mentions {
    if mention.addressee is :notified(notice) and earlier?.mentions.get(number) != some(mention) {
      if look_up_name(before, post.text, mention) returns name {
        before.people.row(notice.person) is not none and every id: Text {
          if before.people.row(id) is some(person) {
            if could_mean(name.with_bases, person) returns fits {
              if id != notice.person {
                not fits or earlier is not none
              } else {
                fits
                  and if could_mean(name.written, person) returns fits_as_written {
                    fits_as_written or earlier is not none
                  }
              }
            }
          }
        }
      }
    }
  }
}

// Returns how the mention's name is spelled among people's names.
fn look_up_name(state: State, text: Str, mention: Mention) -> Name {
  look_up(state, state.matcher(), mention.name_in(text))
}

pub fn check_searches(before: State, after: State, edit tx: Tx) {
  own_searches = after.searches.all_changes(before.searches, ((reader, _), _, row) => {
    is_own(reader, row, tx.user_id)
  })

  kept_own_searches = tx.keeps_rule("a reader changes only their own searches", own_searches)
  proved require kept_own_searches

  tx.guard_rule(
    "a reader has at most 50 searches",
    after.searches.count_under(tx.user_id) <= 50,
    message: "You have too many saved searches.",
  )
}

pub fn check_rejections(before: State, after: State, edit tx: Tx) {
  own_rejections = after.rejections.all_changes(before.rejections, ((reader, _), _, row) => {
    is_own(reader, row, tx.user_id)
  })

  kept_own_rejections = tx.keeps_rule("a reader changes only their own rejections", own_rejections)
  proved require kept_own_rejections

  tx.guard_rule(
    "a reader has at most 1,000 rejections",
    after.rejections.count_under(tx.user_id) <= 1_000,
    message: "You have rejected too many spellings.",
  )
}

// Whether a row that's under `reader` is the user's to change, and is still theirs afterward.
fn is_own<T: Copy>(reader: Str, row_after: Private<T>?, user_id: Str) -> Bool {
  reader == user_id and if row_after is some(row) { row.owner == user_id } else { true }
}
