// What a mention is, and whom it notifies.
import unicode
import ./words { Excerpt, Passage }

// `arrival` is an id from the change that notified them, and places the post in their inbox.
pub data Notice { person: Text, arrival: Text }

pub type Addressee = unknown | ambiguous | notified(Notice)

// The name is a post's characters from `start` up to `end`. So a saved one stays where it is, even
// if text comes to be split into words in another way.
pub data Mention { start: Size, end: Size, addressee: Addressee }

// Returns the spellings of the name's words.
pub fn Mention.name_in(self, text: Str) -> List<Text> {
  words.spellings_in(words.text_between(text.char_list(), @start, @end))
}

// Returns the name as it was written. Every place that a route saves is proved to pass the check
// (in rules.stet), so that's only for those from older releases.
pub fn Mention.excerpt_in(self, passage: Passage) -> Excerpt {
  require passage.can_quote(@start, @end)
  claim result.is_faithful_to(passage.chars)
  claim result.start == @start and result.end == @end

  passage.excerpt_at(@start, @end)
}

pub fn Mention.notice(self) -> Notice? {
  if @addressee is :notified(notice) { notice } else { none }
}

// `candidates` are the people whom the name could mean, or at least two of them. `is_guess`
// says that the first only fits once an ending is taken off.
pub fn addressee_among(candidates: [Text], is_guess: Bool, arrival: Str) -> Addressee {
  claim (result is :notified(_)) == (candidates.size == 1 and not is_guess)
  claim (result is :unknown) == candidates.is_empty()

  // Nobody is notified of a mention that may have been meant for someone else.
  claim if result is :notified(notice) {
    every person in candidates { person == notice.person }
  }

  match candidates {
    [] => :unknown
    [person] if not is_guess => :notified(Notice { person, arrival })
    else => :ambiguous
  }
}

// Whether the symbol is at `at`, and nothing else is drawn between there and `end`.
spec fn is_last_seen(passage: Passage, symbol: Char, at: Int, end: Int) -> Bool {
  0 <= at < end <= passage.chars.size
    and passage.chars[at] == symbol
    and every i in at + 1..end { unicode.is_default_ignorable(passage.chars[i]) }
}

// Whether the symbol is all that a reader sees between word `at` and the word before it. Whatever
// is unseen before the symbol is part of that word.
spec fn is_tied_by(passage: Passage, at: Int, symbol: Char) -> Bool {
  0 < at < passage.words.size
    and is_last_seen(passage, symbol, passage.words[at - 1].end, passage.words[at].start)
}

// Whether word `at` goes on with a name that the word before it is in.
spec fn continues_name(passage: Passage, at: Int) -> Bool {
  any symbol in ['_', '-', '\u{2010}', '\u{2011}', '.', '॰', '\'', '’'] {
    is_tied_by(passage, at, symbol)
  }
}

// Whether a reader sees word `at` straight after an @, and that after neither a word nor a slash.
spec fn begins_mention(passage: Passage, at: Int) -> Bool {
  not is_tied_by(passage, at, '@') and any at_symbol in 0..passage.words[at].start {
    is_last_seen(passage, '@', at_symbol, passage.words[at].start)
      and not any slash in 0..at_symbol { is_last_seen(passage, '/', slash, at_symbol) }
  }
}

spec fn has_letter(passage: Passage, at: Int) -> Bool {
  any i in passage.words[at].start..passage.words[at].end { unicode.is_letter(passage.chars[i]) }
}

// Whether there's a letter anywhere in the name that starts at word `first`.
spec fn is_more_than_a_number(passage: Passage, first: Int) -> Bool {
  any word in first..passage.words.size {
    has_letter(passage, word) and every at in first + 1..word + 1 { continues_name(passage, at) }
  }
}

// Whether a writer meant these words as a mention, and not as a time or a price. It has the whole
// name, since a part of one could mean someone else.
spec fn is_name(passage: Passage, first: Int, last: Int) -> Bool {
  0 <= first <= last < passage.words.size
    and begins_mention(passage, first)
    and (every at in first + 1..last + 1 { continues_name(passage, at) })
    and not continues_name(passage, last + 1)
    and any at in first..last + 1 { has_letter(passage, at) }
}

pub spec fn Mention.is_written_in(self, passage: Passage) -> Bool {
  // So a new mention cuts no word, whether or not anything goes on to check that.
  claim if result { words.is_whole(passage.chars, @start, @end) }

  any first in 0..passage.words.size {
    passage.words[first].start == @start and any last in first..passage.words.size {
      passage.words[last].end == @end and is_name(passage, first, last)
    }
  }
}

// U+2010 and U+2011 are hyphens that look like the first, and ॰ is Devanagari's abbreviation dot.
const joining_symbols = ['_', '-', '\u{2010}', '\u{2011}', '.', '॰', '\'', '’']

// Finds each name such as "@Ram", "@ram.kumar" or "@राम_कुमार", without deciding whom it means.
pub fn written_in(passage: Passage) -> List<Mention> {
  claim every mention in result { mention.is_written_in(passage) }
  claim every at in 0..passage.words.size {
    (begins_mention(passage, at) and is_more_than_a_number(passage, at))
      == result.any(mention => mention.start == passage.words[at].start)
  }

  var found = List<Mention>()
  for first in 0..passage.words.size {
    last = end_of_name(passage, first) else continue
    (start, end) = (passage.words[first].start, passage.words[last].end)
    found.push(Mention { start, end, addressee: :unknown })
  }

  found
}

// Returns the last word of the mention that starts at word `first`, if one does.
fn end_of_name(passage: Passage, first: Size) -> Size? {
  require first < passage.words.size
  claim if result is some(last) { is_name(passage, first, last) }
  claim (result is not none)
    == (begins_mention(passage, first) and is_more_than_a_number(passage, first))

  at_symbol = try symbol_before(passage, passage.words[first].start, '@')

  // In "ram@example.com" the @ joins two words, and in "example.com/@ram" it's part of a link.
  if is_joined(passage, first, '@') or symbol_before(passage, at_symbol, '/') is not none {
    return none
  }

  var last = first
  while last + 1 < passage.words.size
      and joining_symbols.any(symbol => is_joined(passage, last + 1, symbol)) {
    last += 1
  }

  // "@10.30" is a time or a price.
  if any word in first..last + 1 { contains_letter(passage, word) } { last } else { none }
}

fn contains_letter(passage: Passage, at: Size) -> Bool {
  require at < passage.words.size
  claim result == has_letter(passage, at)

  word = passage.words[at]
  passage.chars[word.start..word.end].any(c => unicode.is_letter(c))
}

// Returns where the symbol is, if it's the last character before `end` that's drawn.
fn symbol_before(passage: Passage, end: Size, symbol: Char) -> Size? {
  at = try passage.chars[..end].find_last_where(c => not unicode.is_default_ignorable(c))
  if passage.chars[at] == symbol { at } else { none }
}

// Whether the symbol is all that's drawn between this word and the one before.
fn is_joined(passage: Passage, word: Size, symbol: Char) -> Bool {
  word > 0
    and symbol_before(passage, passage.words[word].start, symbol)
      == some(passage.words[word - 1].end)
}
