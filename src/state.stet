// The stored data. rules.stet has the rules that every change to it has to pass.
import server/private_rows { Private }
import server/saved_state { Tx }
import server/store
import ./choices { Choices }
import ./endings { Shortener }
import ./lookups { Matcher }
import ./matching { Leeway }
import ./mentions { Mention }
import ./older_data
import ./rules
import ./sounds { Speller }
import ./tables { EndingLists, Exceptions, Script, Variations }
import ./words

pub const editor_role = 1
pub const admin_role = 2

pub type FullName = Text where it.char_count() <= 100, "must have at most 100 characters"

// `name` is the one that they log in with, so no two people share it.
pub data Person { name: Text, full_name: FullName }

pub spec fn Person.has_word(self, spelling: Text) -> Bool {
  words.can_match(spelling)
    and (words.spellings_in(@name).has(spelling) or words.spellings_in(@full_name).has(spelling))
}

pub data PersonIndexes { word: store.Index<Text> }

pub PersonIndexes is store.Indexes<Text, Person> {
  fn add_keys(edit self, _id: Text, person: Person) {
    claim every spelling: Text {
      @word.has(spelling) == ((old @word).has(spelling) or person.has_word(spelling))
    }

    spellings = words_to_index(person.name).union(words_to_index(person.full_name)).keys()
    prove every spelling: Text { spellings.has(spelling) == person.has_word(spelling) }
    for done, spelling in spellings {
      invariant every other: Text {
        @word.has(other) == ((old @word).has(other) or spellings[..done].has(other))
      }

      @word.add(spelling)
    }
  }
}

pub type PostText = Text where 1 <= it.char_count() <= 4_000, "must have 1 to 4,000 characters"

// The text is kept exactly as it was sent, since highlights count its characters.
pub data Post { writer: Text, text: PostText, posted_at: Moment, mentions: List<Mention> = [] }

pub Post is store.Row {
  version = 3
  fn upgrade(take old: older_data.PostV2) -> Post { old.upgraded() }
}

pub data PostIndexes {
  writer: store.Index<Text>,
  word: store.Index<Text>,
  notice: store.Index<(Text, Text)>,  // by person and arrival
}

pub PostIndexes is store.Indexes<Text, Post> {
  fn add_keys(edit self, _id: Text, post: Post) {
    @writer.add(post.writer)
    for spelling in words_to_index(post.text) { @word.add(spelling) }
    for mention in post.mentions {
      if mention.notice() is some(notice) { @notice.add((notice.person, notice.arrival)) }
    }
  }
}

fn words_to_index(text: Str) -> Set<Text> {
  claim every spelling: Text {
    result.has(spelling) == (words.spellings_in(text).has(spelling) and words.can_match(spelling))
  }

  Set.of(words.spellings_in(text).filter(spelling => words.can_match(spelling)))
}

pub data Search { text: Text }
pub data Rejection { spellings: List<Text> }

pub Rejection is store.Row {
  version = 2
  fn upgrade(take old: older_data.RejectionV1) -> Rejection { old.upgraded() }
}

pub data ScriptIndexes { letter: store.Index<Text> }

pub ScriptIndexes is store.Indexes<Text, Script> {
  fn add_keys(edit self, _name: Text, script: Script) {
    for spelling in script.spellings() { @letter.add_unique(spelling) }
  }
}

pub type State {
  pub people: store.Table<Text, Person, store.InMemory, PersonIndexes> = store.Table(),
  pub posts: store.Table<Text, Post, store.InMemory, PostIndexes> = store.Table(),
  pub choices: Choices = Choices.new(),
  // These two are by reader and id.
  pub searches: store.Table<(Text, Text), Private<Search>> = store.Table(),
  pub rejections: store.Table<(Text, Text), Private<Rejection>> = store.Table(),
  pub scripts: store.Table<Text, Script, store.InMemory, ScriptIndexes> = store.Table(),
  pub exceptions: Exceptions = store.Table(),
  pub variations: Frozen<Variations> = Frozen.of(Variations.none_listed()),
  pub endings: EndingLists = store.Table(),
}

pub State is store.Tables

pub const database = saved_state.Database<State>.new()

pub fn State.speller(self) -> Speller {
  var speller = Speller(copy @exceptions)
  for row in @scripts.all() { speller.add_script(row.value()) }
  speller
}

pub fn State.shortener(self) -> Shortener {
  Shortener { lists: copy @endings, exceptions: copy @exceptions }
}

pub fn State.matcher(self) -> Matcher {
  Matcher(@speller(), Leeway(@variations.value), @shortener())
}

// Returns the first spelling in any post that doesn't sort before `from`.
pub fn State.first_posted_word(self, from: Str) -> Text? {
  for row in @posts.all_by(it => it.word).from(from) { return row.walk_key() }
  none
}

// The same for the words of people's names.
pub fn State.first_name_word(self, from: Str) -> Text? {
  for row in @people.all_by(it => it.word).from(from) { return row.walk_key() }
  none
}

pub State is saved_state.Stored {
  keeps_members = true

  fn rules(before: State, after: State, edit tx: Tx) {
    // A new table won't compile until it's listed here, which is the time to give it rules.
    State {
      people: _,
      posts: _,
      choices: _,
      searches: _,
      rejections: _,
      scripts: _,
      exceptions: _,
      variations: _,
      endings: _,
    } = after

    rules.check_tables(before, after, edit tx)
    rules.check_people(before, after, edit tx)
    rules.check_posts(before, after, edit tx)
    rules.check_mentions(before, after, edit tx)
    rules.check_searches(before, after, edit tx)
    rules.check_rejections(before, after, edit tx)

    // Having one such line passes those of the functions above on to each route. Without it, they'd
    // have to be proved here, of any two states at all.
    proved require true
  }
}
