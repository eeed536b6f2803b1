// The stored data, and the rules that every change to it has to pass.
import server/private_rows { Private }
import server/saved_state { Tx }
import server/store
import ./choices { Choices }
import ./endings { Shortener }
import ./lookups { Matcher }
import ./matching { Leeway }
import ./mentions { Mention }
import ./older_data
import ./people { could_mean, look_up, Name }
import ./sounds { Speller }
import ./tables { EndingLists, Exceptions, Script, Variations }
import ./words { Passage }

pub const editor_role = 1
pub const admin_role = 2

pub type FullName = Text where it.char_count() <= 100, "must have at most 100 characters"

// `name` is the one that they log in with, so no two people share it.
pub data Person { name: Text, full_name: FullName }

pub spec fn Person.has_word(self, spelling: Text) -> Bool {
  words.can_match(spelling)
    and (words.spellings_in(@name).has(spelling) or words.spellings_in(@full_name).has(spelling))
}

pub data PersonIndexes { word: store.Index<Text> }

pub PersonIndexes is store.Indexes<Text, Person> {
  fn add_keys(edit self, _id: Text, person: Person) {
    claim every spelling: Text {
      @word.has(spelling) == ((old @word).has(spelling) or person.has_word(spelling))
    }

    spellings = words_to_index(person.name).union(words_to_index(person.full_name)).keys()
    prove every spelling: Text { spellings.has(spelling) == person.has_word(spelling) }
    for done, spelling in spellings {
      invariant every other: Text {
        @word.has(other) == ((old @word).has(other) or spellings[..done].has(other))
      }

      @word.add(spelling)
    }
  }
}

pub type PostText = Text where 1 <= it.char_count() <= 4_000, "must have 1 to 4,000 characters"

// The text is kept exactly as it was sent, since highlights count its characters.
pub data Post { writer: Text, text: PostText, posted_at: Moment, mentions: List<Mention> = [] }

pub Post is store.Row {
  version = 3
  fn upgrade(take old: older_data.PostV2) -> Post { old.upgraded() }
}

pub data PostIndexes {
  writer: store.Index<Text>,
  word: store.Index<Text>,
  notice: store.Index<(Text, Text)>,  // by person and arrival
}

pub PostIndexes is store.Indexes<Text, Post> {
  fn add_keys(edit self, _id: Text, post: Post) {
    @writer.add(post.writer)
    for spelling in words_to_index(post.text) { @word.add(spelling) }
    for mention in post.mentions {
      if mention.notice() is some(notice) { @notice.add((notice.person, notice.arrival)) }
    }
  }
}

fn words_to_index(text: Str) -> Set<Text> {
  claim every spelling: Text {
    result.has(spelling) == (words.spellings_in(text).has(spelling) and words.can_match(spelling))
  }

  Set.of(words.spellings_in(text).filter(spelling => words.can_match(spelling)))
}

pub data Search { text: Text }
pub data Rejection { spellings: List<Text> }

pub Rejection is store.Row {
  version = 2
  fn upgrade(take old: older_data.RejectionV1) -> Rejection { old.upgraded() }
}

pub data ScriptIndexes { letter: store.Index<Text> }

pub ScriptIndexes is store.Indexes<Text, Script> {
  fn add_keys(edit self, _name: Text, script: Script) {
    for spelling in script.spellings() { @letter.add_unique(spelling) }
  }
}

pub type State {
  pub people: store.Table<Text, Person, store.InMemory, PersonIndexes> = store.Table(),
  pub posts: store.Table<Text, Post, store.InMemory, PostIndexes> = store.Table(),
  pub choices: Choices = Choices.new(),
  // These two are by reader and id.
  pub searches: store.Table<(Text, Text), Private<Search>> = store.Table(),
  pub rejections: store.Table<(Text, Text), Private<Rejection>> = store.Table(),
  pub scripts: store.Table<Text, Script, store.InMemory, ScriptIndexes> = store.Table(),
  pub exceptions: Exceptions = store.Table(),
  pub variations: Frozen<Variations> = Frozen.of(Variations.none_listed()),
  pub endings: EndingLists = store.Table(),
}

pub State is store.Tables

pub const database = saved_state.Database<State>.new()

pub fn State.speller(self) -> Speller {
  var speller = Speller(copy @exceptions)
  for row in @scripts.all() { speller.add_script(row.value()) }
  speller
}

pub fn State.shortener(self) -> Shortener {
  Shortener { lists: copy @endings, exceptions: copy @exceptions }
}

pub fn State.matcher(self) -> Matcher {
  Matcher(@speller(), Leeway(@variations.value), @shortener())
}

// Returns the first spelling in any post that doesn't sort before `from`.
pub fn State.first_posted_word(self, from: Str) -> Text? {
  for row in @posts.all_by(it => it.word).from(from) { return row.walk_key() }
  none
}

// The same for the words of people's names.
pub fn State.first_name_word(self, from: Str) -> Text? {
  for row in @people.all_by(it => it.word).from(from) { return row.walk_key() }
  none
}

fn only_adds_notices(post: Post, edited: Post) -> Bool {
  edited.text == post.text
    and edited.mentions.size == post.mentions.size
    and every i in 0..post.mentions.size {
      post.mentions[i].addressee is not :notified(_) or edited.mentions[i] == post.mentions[i]
    }
}

// Whether each mention that differs has the same words, and the notice that its writer chose.
fn follows_choice(choices: Choices, id: Str, post: Post, edited: Post) -> Bool {
  every number, mention in edited.mentions {
    earlier = post.mentions.get(number)
    earlier == some(mention)
      or (mention.addressee is :notified(notice)
        and earlier is some(waiting)
        and mention == Mention { ..waiting, addressee: mention.addressee }
        and choices.has(post.writer, id, number, notice))
  }
}

// Whether each mention that has just notified someone could mean them. In a new post, whose writer
// hasn't chosen yet, it also has to fit them as written, and mean nobody else.
spec fn notifies_rightly(before: State, earlier: Post?, post: Post) -> Bool {
  every number, mention in post.mentions {
    if mention.addressee is :notified(notice) and earlier?.mentions.get(number) != some(mention) {
      if name_in(before, post.text, mention) returns name {
        before.people.row(notice.person) is not none and every id: Text {
          if before.people.row(id) is some(person) {
            if could_mean(name.with_bases, person) returns fits {
              if id != notice.person {
                not fits or earlier is not none
              } else {
                fits
                  and if could_mean(name.written, person) returns fits_as_written {
                    fits_as_written or earlier is not none
                  }
              }
            }
          }
        }
      }
    }
  }
}

// How the mention's name is spelled among people's names.
fn name_in(state: State, text: Str, mention: Mention) -> Name {
  look_up(state, state.matcher(), mention.name_in(text))
}

// Whether a row that's under `reader` is the user's to change, and is still theirs afterward.
fn is_own<T: Copy>(reader: Str, row_after: Private<T>?, user_id: Str) -> Bool {
  reader == user_id and if row_after is some(row) { row.owner == user_id } else { true }
}

pub State is saved_state.Stored {
  keeps_members = true

  fn rules(before: State, after: State, edit tx: Tx) {
    // A new table won't compile until it's listed here.
    State {
      people,
      posts,
      choices,
      searches,
      rejections,
      scripts,
      exceptions,
      variations,
      endings,
    } = after

    same_tables = scripts.all_changes(before.scripts, (_, _, _) => false)
      and exceptions.all_changes(before.exceptions, (_, _, _) => false)
      and variations == before.variations
      and endings.all_changes(before.endings, (_, _, _) => false)
    kept_tables =
      tx.keeps_rule("only editors change the tables", same_tables or tx.role >= editor_role)
    proved require kept_tables

    tx.guard_rule(
      "there are at most 32 scripts and 5,000 exceptions",
      scripts.size() <= 32 and exceptions.size() <= 5_000,
      message: "There can be at most 32 scripts and 5,000 exceptions.",
    )

    tx.guard_rule(
      "there are at most 32 lists of endings",
      endings.size() <= 32,
      message: "There can be at most 32 lists of endings.",
    )

    own_name = people.all_changes(before.people, (id, _, person) => {
      id == tx.user_id and person is not none
    })

    kept_own_name =
      tx.keeps_rule("a member changes only their own name, and always has one", own_name)
    proved require kept_own_name

    own_posts = posts.all_changes(before.posts, (_, earlier, later) => match (earlier, later) {
      (some(post), some(edited)) => post.writer == tx.user_id and edited.writer == tx.user_id
      (some(post), none) => post.writer == tx.user_id or tx.role >= editor_role
      (none, some(post)) => post.writer == tx.user_id
      (none, none) => true
    })

    kept_own_posts =
      tx.keeps_rule("only its writer changes a post, or an editor removes it", own_posts)
    proved require kept_own_posts

    only_chosen = posts.all_changes(before.posts, (_, earlier, later) => match (earlier, later) {
      (some(post), some(edited)) => only_adds_notices(post, edited)
      else => true
    })

    kept_only_chosen = tx.keeps_rule("a post's text and whom it notified never change", only_chosen)
    proved require kept_only_chosen

    by_choice = posts.all_changes(before.posts, (id, earlier, later) => match (earlier, later) {
      (some(post), some(edited)) => follows_choice(choices, id, post, edited)
      else => true
    })

    kept_by_choice = tx.keeps_rule("a mention waits until its writer chooses", by_choice)
    proved require kept_by_choice

    // These rules are proved and not also guarded, which would read each name a second time.
    if not tx.skips_proof {
      // Older posts keep their mentions, wherever those ended at the time.
      proved require every id: Text {
        if before.posts.row(id) is none and posts.row(id) is some(post) {
          every mention in post.mentions { mention.is_written_in(Passage(post.text)) }
        }
      }

      proved require every id: Text {
        if posts.row(id) is some(post) { notifies_rightly(before, before.posts.row(id), post) }
      }
    }

    post_count = posts.count_by(it => it.writer, tx.user_id)
    tx.guard_rule(
      "a member has at most 10,000 posts",
      post_count <= 10_000,
      message: "You have too many posts.",
    )

    own_searches = searches.all_changes(before.searches, ((reader, _), _, row) => {
      is_own(reader, row, tx.user_id)
    })

    kept_own_searches = tx.keeps_rule("a reader changes only their own searches", own_searches)
    proved require kept_own_searches

    tx.guard_rule(
      "a reader has at most 50 searches",
      searches.count_under(tx.user_id) <= 50,
      message: "You have too many saved searches.",
    )

    own_rejections = rejections.all_changes(before.rejections, ((reader, _), _, row) => {
      is_own(reader, row, tx.user_id)
    })

    kept_own_rejections =
      tx.keeps_rule("a reader changes only their own rejections", own_rejections)
    proved require kept_own_rejections

    tx.guard_rule(
      "a reader has at most 1,000 rejections",
      rejections.count_under(tx.user_id) <= 1_000,
      message: "You have rejected too many spellings.",
    )
  }
}
