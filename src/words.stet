// Splits text into words. A word keeps its place in the text as it was written, and has a spelling,
// by which it's compared with others.
import json { Json }
import unicode

// Longer words stay in a post, but nothing matches them.
pub fn can_match(spelling: Str) -> Bool { spelling.char_count() <= 64 }

// A *sign* is any of Unicode's combining marks, such as a vowel sign, a virama, a nukta or an
// accent.
fn counts_as_sign(c: Char) -> Bool {
  unicode.category(c) is :nonspacing_mark | :spacing_mark | :enclosing_mark
}

fn starts_word(c: Char) -> Bool {
  unicode.category(c) is :uppercase_letter | :lowercase_letter | :titlecase_letter
    | :modifier_letter | :other_letter | :decimal_number
}

// Joiners, soft hyphens, zero-width spaces and the like only change how a word is drawn.
fn is_invisible(c: Char) -> Bool { unicode.is_default_ignorable(c) and not starts_word(c) }

pub fn continues_word(c: Char) -> Bool {
  claim result == is_word_part(c)

  starts_word(c) or counts_as_sign(c) or is_invisible(c)
}

// Whether it can only be in a word that something else has started.
pub fn needs_letter(c: Char) -> Bool { counts_as_sign(c) or is_invisible(c) }

// Whether ℹ or a keycap, such as 1️⃣, starts here. What follows its first character starts no word.
fn starts_emoji(chars: [Char], at: Size) -> Bool {
  require at < chars.size
  claim result == is_emoji_at(chars, at)

  if chars[at] is not '0'..='9' { return chars[at] == 'ℹ' }

  var next = at + 1
  while next < chars.size and is_invisible(chars[next]) { next += 1 }
  next < chars.size and chars[next] == '\u{20e3}'
}

// Leaves out what a reader can't see or wouldn't count: case, joiners, and whether a letter with a
// sign was typed as one character or two.
pub fn spelling_of(written: Str) -> Text {
  unicode.name_key(text_of(written.char_list().filter(c => not is_invisible(c))))
}

fn text_of(chars: [Char]) -> Text {
  claim result.char_list() == chars

  var text = ""
  for at, c in chars {
    invariant text.char_list() == chars[..at]

    text.push_char(c)
  }

  text
}

pub fn text_between(chars: [Char], start: Size, end: Size) -> Text { text_of(chars[start..end]) }

// The claims ask Unicode what a character is, and not the functions above, so that a slip in those
// can't change both.
spec fn is_letter_or_digit(c: Char) -> Bool {
  unicode.category(c) is :uppercase_letter | :lowercase_letter | :titlecase_letter
    | :modifier_letter | :other_letter | :decimal_number
}

spec fn is_sign(c: Char) -> Bool {
  unicode.category(c) is :nonspacing_mark | :spacing_mark | :enclosing_mark
}

// The two joiners, and whatever else isn't drawn.
spec fn is_joiner(c: Char) -> Bool {
  c is '\u{200c}' | '\u{200d}' or unicode.is_default_ignorable(c)
}

spec fn is_sign_or_joiner(c: Char) -> Bool { is_word_part(c) and not is_letter_or_digit(c) }

spec fn is_word_part(c: Char) -> Bool { is_letter_or_digit(c) or is_sign(c) or is_joiner(c) }

// Whether ℹ or a keycap starts here. They're emoji, though Unicode has a letter or a digit in them.
spec fn is_emoji_at(chars: [Char], at: Int) -> Bool {
  chars[at] == 'ℹ'
    or (chars[at] is '0'..='9' and any cap in at + 1..chars.size {
      chars[cap] == '\u{20e3}'
        and every i in at + 1..cap { is_joiner(chars[i]) and not is_letter_or_digit(chars[i]) }
    })
}

spec fn is_word_part_at(chars: [Char], at: Int) -> Bool {
  is_word_part(chars[at]) and not is_emoji_at(chars, at)
}

// Two rules say where a text mustn't be cut, and neither covers the other. Nothing is ever cut
// where that `leads_to_sign`. A highlight isn't cut where that `parts_a_word` either, though a
// preview may be.

// Whether there's a sign at `at`, or nothing but joiners between there and one.
pub spec fn leads_to_sign(chars: [Char], at: Int) -> Bool {
  0 <= at and any sign in at..chars.size {
    is_sign(chars[sign]) and every i in at..sign { is_sign_or_joiner(chars[i]) }
  }
}

// This is the harm that the first rule is there to stop. Any other cut isn't just before a sign,
// and doesn't put a letter on one side and one of the signs that are written on it on the other.
pub proof fn other_cuts_keep_every_sign(chars: [Char], at: Int) {
  require 0 <= at < chars.size and not leads_to_sign(chars, at)
  claim not is_sign(chars[at])
  claim not any letter in 0..at {
    is_letter_or_digit(chars[letter]) and any sign in at..chars.size {
      is_sign(chars[sign]) and every i in letter + 1..sign + 1 { is_sign_or_joiner(chars[i]) }
    }
  }
}

// Whether cutting before `chars[at]` would part a letter from the signs, joiners and letters that
// follow it, however many those are. So it's true on both sides of a joiner or a virama in a word.
spec fn parts_a_word(chars: [Char], at: Int) -> Bool {
  at < chars.size and any letter in 0..at {
    is_letter_or_digit(chars[letter]) and every i in letter..at + 1 { is_word_part_at(chars, i) }
  }
}

// Whether the next character that's drawn, from `at` on, is a sign.
pub fn sign_comes_next(chars: [Char], at: Size) -> Bool {
  claim result == leads_to_sign(chars, at)

  var next = at
  while next < chars.size and not counts_as_sign(chars[next]) and is_invisible(chars[next]) {
    next += 1
  }

  next < chars.size and counts_as_sign(chars[next])
}

// Positions count Unicode code points from 0, and `end` is just past the word.
pub data Word { start: Size, end: Size, spelling: Text }

// Whether it starts at a letter or a digit, and goes on for as long as a word can.
spec fn Word.is_in(self, chars: [Char]) -> Bool {
  @start < @end <= chars.size
    and is_letter_or_digit(chars[@start])
    and (every i in @start..@end { is_word_part_at(chars, i) })
    and (@end == chars.size or not is_word_part_at(chars, @end))
}

// A text and its words.
pub type Passage { pub readonly chars: List<Char>, pub readonly words: List<Word> }
  claim every word in @words { word.is_in(@chars) }
  claim every i in 0..@words.size {
    every j in i + 1..@words.size { @words[i].end < @words[j].start }
  }
  // No letter is left out.
  claim every at, c in @chars {
    if is_letter_or_digit(c) and not is_emoji_at(@chars, at) {
      any word in @words { word.start <= at < word.end }
    }
  }

pub fn Passage.new(text: Str) -> Passage {
  claim result.chars == text.char_list()
  claim every word in result.words {
    word.spelling == spelling_of(text_of(result.chars[word.start..word.end]))
  }

  chars = text.char_list()
  var words = List<Word>(), at = 0
  while at < chars.size {
    invariant every word in words { word.is_in(chars) and word.end <= at }

    start = at
    at += 1
    if not starts_word(chars[start]) or starts_emoji(chars, start) { continue }
    while at < chars.size and continues_word(chars[at]) and not starts_emoji(chars, at) {
      invariant start < at <= chars.size and every i in start..at { is_word_part_at(chars, i) }

      at += 1
    }

    words.push(Word { start, end: at, spelling: spelling_of(text_of(chars[start..at])) })
  }

  Passage { chars, words }
}

pub fn Passage.spellings(self) -> List<Text> {
  claim result.size == @words.size
  claim every i, word in @words { result[i] == word.spelling }

  @words.map(word => word.spelling)
}

pub fn spellings_in(text: Str) -> List<Text> { Passage(text).spellings() }

// Some whole words of a passage, as they were written.
pub data Excerpt is Json { start: Size, end: Size, text: Text }

// Whether these characters start at a letter or a digit, and have no word or sign cut at an end.
pub spec fn is_whole(chars: [Char], start: Int, end: Int) -> Bool {
  0 <= start < end <= chars.size
    and is_letter_or_digit(chars[start])
    and not leads_to_sign(chars, start)
    and not leads_to_sign(chars, end)
    and not parts_a_word(chars, start)
    and not parts_a_word(chars, end)
}

// Whether the excerpt is exactly the characters at its place, and those are whole.
pub spec fn Excerpt.is_faithful_to(self, chars: [Char]) -> Bool {
  is_whole(chars, @start, @end) and @text.char_list() == chars[@start..@end]
}

pub fn Passage.excerpt_at(self, start: Size, end: Size) -> Excerpt {
  proved require is_whole(@chars, start, end)
  claim result.is_faithful_to(@chars)
  claim result.start == start and result.end == end

  Excerpt { start, end, text: text_of(@chars[start..end]) }
}

// Returns the text from the start of word `first` to the end of word `last`.
pub fn Passage.excerpt(self, first: Size, last: Size) -> Excerpt {
  require first <= last < @words.size
  claim result.is_faithful_to(@chars)
  claim result.start == @words[first].start and result.end == @words[last].end

  @excerpt_at(@words[first].start, @words[last].end)
}

// Checks a place that may not have come from these words. It looks at all of them, so it's too slow
// for every highlight.
pub fn Passage.can_quote(self, start: Size, end: Size) -> Bool {
  claim result == is_whole(@chars, start, end)

  start < end <= @chars.size
    and starts_word(@chars[start])
    and not sign_comes_next(@chars, end)
    and not @words.any(word => word.start < start < word.end or word.start < end < word.end)
}

// A reader rejects a highlight by sending its text back. That has just the words that it had in the
// post, so the rejection that's saved is the one that hides it.
pub proof fn excerpt_keeps_its_spellings(text: Str, first: Size, last: Size) {
  require first <= last < Passage(text).words.size
  claim spellings_in(Passage(text).excerpt(first, last).text) == spellings_in(text)[first..last + 1]

  whole = Passage(text)
  cut = Passage(whole.excerpt(first, last).text)
  offset = whole.words[first].start
  prove every k in 0..last - first + 1 {
    k < cut.words.size
      and cut.words[k].start + offset == whole.words[first + k].start
      and cut.words[k].end + offset == whole.words[first + k].end
  } by {
    same_word(whole, cut, first, last, k)
  }

  prove cut.words.size == last - first + 1 by { same_word(whole, cut, first, last, last - first) }

  prove every k in 0..cut.words.size { cut.words[k].spelling == whole.words[first + k].spelling }
}

// Word `k` of an excerpt is where it was in the whole passage.
proof fn same_word(whole: Passage, cut: Passage, first: Int, last: Int, k: Int) {
  require 0 <= first <= first + k <= last < whole.words.size
  require cut.chars == whole.chars[whole.words[first].start..whole.words[last].end]
  claim k < cut.words.size
  claim if first + k == last { cut.words.size == k + 1 }
  claim cut.words[k].start + whole.words[first].start == whole.words[first + k].start
  claim cut.words[k].end + whole.words[first].start == whole.words[first + k].end
  decreases k

  offset = whole.words[first].start
  word = whole.words[first + k]
  if k > 0 { same_word(whole, cut, first, last, k - 1) }

  // The word's first letter is in some word of the excerpt, and not in one of those before.
  prove is_letter_or_digit(cut.chars[word.start - offset])
  prove k < cut.words.size and cut.words[k].start <= word.start - offset
}
