fn written_words(text: Str) -> List<Text> {
  passage = Passage(text)
  List.filled_by(passage.words.size, i => passage.excerpt(i, i).text)
}

test "words end at spaces and punctuation, and keep their signs" {
  expect written_words("रामपुर में मेला। Ward-12") == ["रामपुर", "में", "मेला", "Ward", "12"]
  expect written_words("(சென்னை), ಬೆಂಗಳೂರು!") == ["சென்னை", "ಬೆಂಗಳೂರು"]
  expect written_words("राम\u{200b} \u{200b}पुर") == ["राम\u{200b}", "पुर"]
  expect written_words(" 🙂 … ").is_empty()
}

test "a joiner stays in its word" {
  expect written_words("രാമന്\u{200d} क्\u{200c}ष") == ["രാമന്\u{200d}", "क्\u{200c}ष"]
}

test "neither a joiner nor a virama ends a word" {
  joiner = each("", "\u{200c}", "\u{200d}", "\u{200d}\u{200c}", "\u{ad}", "\u{34f}")
  word = each("क{joiner}ि", "क्{joiner}ष", "র{joiner}\u{09cd}যা", "க்{joiner}ஷே", "ന്{joiner}റെ")
  expect written_words("({word})") == [word]
}

test "no character that isn't drawn changes a word, wherever in it that's typed" {
  chars = "सीता".char_list()
  var wrong = Set<Char>()
  for code in 0..0xe1000 {
    c = Char.of(u32(code)) else continue

    // Korean's fillers aren't drawn either, but they're letters.
    if not unicode.is_default_ignorable(c) or unicode.is_letter(c) { continue }
    for at in 1..=chars.size {
      word = "{text_of(chars[..at])}{c}{text_of(chars[at..])}"
      if written_words(word) != [word] or spellings_in(word) != ["सीता"] { _ = wrong.add(c) }
    }
  }

  expect wrong.map(c => Int(c).hex(4)) == []
}

test "a sign with no letter starts no word" { expect written_words("ाि राम") == ["राम"] }

test "positions count code points" {
  expect Passage("🙂 राम पुर.").excerpt(0, 1) == Excerpt { start: 2, end: 9, text: "राम पुर" }
}

test "a spelling ignores case, joiners and how a letter was encoded" {
  expect spellings_in("RAMpur Ra\u{304}m Ram\u{ad}pur") == ["rampur", "rām", "rampur"]
  expect spelling_of("\u{95b}िला") == spelling_of("ज\u{93c}िला")
  expect spelling_of("க\u{bc6}\u{200c}\u{bbe}") == spelling_of("க\u{bca}")
  expect spelling_of("कमल") != spelling_of("कमाल")
}

// This checks the categories, which the claims rely on, against Unicode's own idea of a character.
test "no word ends inside what a reader sees as one character, in any Indian script" {
  for code in 0x900..0xe00 {
    c = Char.of(u32(code)) else panic("no surrogate is this low")

    // Unicode joins Malayalam's dot reph to whatever follows it, even a space, but not to a
    // newline.
    gap = if c == '\u{d4e}' { "\n" } else { " " }
    joined: List<Text> = ["क\u{200d}{c}{gap}", "क{c}\u{200c}ि ", "क{c}\u{200d}क"]
    for text in ["क{c}{gap}", "क{c}क", "क्{c}ि "] + joined {
      for word in Passage(text).words {
        for at in [word.start, word.end] {
          offset = text_of(text.char_list()[..at]).size
          expect unicode.grapheme_start(text, offset) == offset
        }
      }
    }
  }
}

test "every word has a spelling, which is its own spelling" (text: Text) {
  for spelling in spellings_in(text) { expect spellings_in(spelling) == [spelling] }
}

table Key | text: Str {
  letter  | "a"
  sign    | "\u{93e}"
  digit   | "7"
  space   | " "
  unseen  | "\u{200b}"
  emoji   | "📍"
}

test "every keycap, and ℹ, parts words just as 📍 does" (keys: List<Key>) {
  text = keys.map(key => key.text).join("")
  for selector in ["", "\u{fe0f}"] {
    for emoji in List.filled_by(10, digit => "{digit}{selector}\u{20e3}") + ["ℹ{selector}"] {
      pins = "📍".repeat(emoji.char_count())
      expect Passage(text.replace("📍", emoji)).words == Passage(text.replace("📍", pins)).words
    }
  }
}

test "a keycap is an ASCII digit and its cap, whatever is unseen between them" {
  expect written_words("a12\u{200b}\u{fe0f}\u{20e3}\u{fe0f}b") == ["a1", "b"]
  word = each("a1\u{fe0f}b", "१\u{20e3}b", "a\u{20e3}b", "1\u{301}\u{20e3}b")
  expect written_words(word) == [word]
}
