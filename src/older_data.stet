// All that data from older releases needs. No route saves any of this today.
//
// Rows that are upgraded as they're read:
// - A post's mentions were saved as word numbers (`PostV1`, `PostV2`), and are now characters.
//   Nothing proves that those places cut no word, so `Mention.excerpt_in` checks each as it's
//   shown.
// - A rejection's spellings could have a keycap or ℹ in them (`RejectionV1`). So once it's
//   upgraded, its reader may have the same one twice, and has to delete both.
//
// Rows that stay as they were saved, and that a route has to allow for:
// - A search may be all emoji, and so have no word (`words_of_search`). A scan is still
//   charged for it, as for any search.
// - An exception may have an emoji in it, and so not be a word (`exception_saved_as`).
//
// Rows that stay as they were saved, and need no code:
// - A mention may be a number, a link's `/@` or part of a joined name. So the rule that refuses
//   those is only about new posts.
// - A rejection that the first release saved has two words where a zero-width space parted one, so
//   it no longer hides that word.
//
// Each of test/release_*.py opens a board that the release in its name saved.
import unicode
import server/store
import ./mentions { Addressee, Mention }
import ./state { Post, PostText, Rejection }
import ./tables { Exceptions }
import ./words

// Words `first` to `last` of a post are the name, as `numbered_words` counts them.
data NumberedMention { first: Size, last: Size, addressee: Addressee }

// A post as release 125897c saved it. Its mentions count words as if a zero-width space ended one.
data PostV1 {
  writer: Text,
  text: PostText,
  posted_at: Moment,
  mentions: List<NumberedMention> = [],
}

pub PostV1 is store.Row

// A post as the releases from 000f34f to fc86c05 saved it.
pub data PostV2 {
  writer: Text,
  text: PostText,
  posted_at: Moment,
  mentions: List<NumberedMention> = [],
}

pub PostV2 is store.Row {
  version = 2
  fn upgrade(take old: PostV1) -> PostV2 {
    mentions = renumbered(old.mentions, old.text)
    PostV2 { writer: old.writer, text: old.text, posted_at: old.posted_at, mentions }
  }
}

pub fn PostV2.upgraded(self) -> Post {
  Post { writer: @writer, text: @text, posted_at: @posted_at, mentions: placed(@mentions, @text) }
}

data Place { start: Size, end: Size }

// Finds the words that saved numbers count. To them, ℹ is like any letter and U+20E3 like any sign.
//
// This is how those releases split a text, so it mustn't ever change, or old mentions would move.
// That's why it shares nothing with words.stet, where the rules may change again.
fn numbered_words(text: Str) -> List<Place> {
  var places = List<Place>(), begun: Size? = none
  chars = text.char_list()
  for at, c in chars {
    match unicode.category(c) {
      :uppercase_letter | :lowercase_letter | :titlecase_letter | :modifier_letter | :other_letter
        | :decimal_number => begun = begun else at
      :nonspacing_mark | :spacing_mark | :enclosing_mark => {}
      else => if not unicode.is_default_ignorable(c) and begun.take() is some(start) {
        places.push(Place { start, end: at })
      }
    }
  }

  if begun is some(start) { places.push(Place { start, end: chars.size }) }
  places
}

fn placed(mentions: [NumberedMention], text: Str) -> List<Mention> {
  if mentions.is_empty() { return [] }

  // No row has a number past its last word, but an upgrade can't panic.
  all = numbered_words(text)
  mentions.map(mention => Mention {
    start: all.get(mention.first)?.start else 0,
    end: all.get(mention.last)?.end else 0,
    addressee: mention.addressee,
  })
}

fn renumbered(mentions: [NumberedMention], text: Str) -> List<NumberedMention> {
  (split, whole) = (numbered_words(text.replace("\u{200b}", " ")), numbered_words(text))
  mentions.map(mention => NumberedMention {
    ..mention,
    first: word_holding(whole, split, mention.first),
    last: word_holding(whole, split, mention.last),
  })
}

// Returns the number of the word in `whole` that contains word `number` of `split`.
fn word_holding(whole: [Place], split: [Place], number: Size) -> Size {
  part = split.get(number) else return number  // No row has that, but an upgrade can't panic.
  whole.count(word => word.end <= part.start)
}

// A rejection as the releases up to fc86c05 saved it.
pub data RejectionV1 { spellings: List<Text> }
pub RejectionV1 is store.Row

// This does use today's words, since those are what a rejection is compared with. One that's all
// emoji stays as it is, so that its reader can tell it. No word is spelled so.
pub fn RejectionV1.upgraded(self) -> Rejection {
  parted = words.spellings_in(@spellings.join(" "))
  Rejection { spellings: if parted.is_empty() { @spellings } else { parted } }
}

// Returns none if the search has no word, and so nothing to look up.
pub fn words_of_search(text: Str) -> List<Text>? {
  spellings = words.spellings_in(text)
  if spellings.is_empty() { none } else { spellings }
}

// Finds an exception by the whole text, without first splitting that into words.
pub fn exception_saved_as(exceptions: Exceptions, text: Str) -> Text? {
  spelling = words.spelling_of(text)
  if exceptions.has(spelling) { spelling } else { none }
}
