// A phrase is the words of a search, a rejection or a name, and the ways in which they're spelled.
import ./words { can_match }

pub const max_words = 6

// Whether these are few enough, and short enough, to be looked up as a phrase.
pub fn is_phrase(spellings: [Text]) -> Bool {
  1 <= spellings.size <= max_words and spellings.all(spelling => can_match(spelling))
}

// A phrase as someone typed it. It may be as long as a post, so that any highlight is one.
pub type PhraseText = Text
  where it.char_count() <= 4_000 and is_phrase(words.spellings_in(it)),
    "must have 1 to 6 words of up to 64 characters, and 4,000 characters in all"

// For each word of a phrase, the spellings in the index that sound like it.
pub data Phrase { words: List<Set<Text>> }
  where words.size >= 1 and every word in words {
    every spelling in word { can_match(spelling) }
  }

// A word's forms are the spellings that have a base that sounds like it. Each has those bases.
pub type Forms = Map<Text, List<Text>>

// Whether these words, and no more, are a way to spell the phrase.
pub spec fn Phrase.is_spelled_by(self, spellings: [Text]) -> Bool {
  spellings.size == @words.size and every i, spelling in spellings { @words[i].has(spelling) }
}

// Whether the phrase's words come one after another, starting at `spellings[at]`.
pub fn Phrase.is_at(self, spellings: [Text], at: Size) -> Bool {
  claim result
    == (at + @words.size <= spellings.size and @is_spelled_by(spellings[at..at + @words.size]))

  at + @words.size <= spellings.size
    and every i in 0..@words.size { @words[i].has(spellings[at + i]) }
}

pub spec fn Phrase.is_spelled_in(self, spellings: [Text]) -> Bool {
  opaque

  // So an index of any one of its words finds whatever has the phrase.
  claim if result {
    every word in @words {
      any spelling in spellings { word.has(spelling) }
    }
  }

  any at in 0..spellings.size - @words.size + 1 { @is_spelled_by(spellings[at..at + @words.size]) }
}

pub fn Phrase.is_in(self, spellings: [Text]) -> Bool {
  claim result == @is_spelled_in(spellings)

  any at in 0..spellings.size { @is_at(spellings, at) }
}

// Returns the phrase with more ways to spell its last word.
pub fn Phrase.widened(self, more: Set<Text>) -> Phrase {
  claim result.words.size == @words.size
  claim every i in 0..@words.size {
    every spelling: Text {
      result.words[i].has(spelling)
        == (@words[i].has(spelling) or (i == @words.size - 1 and more.has(spelling)))
    }
  }

  // So an ending never loses what matched without it.
  claim every spellings: List<Text> {
    if @is_spelled_in(spellings) { result.is_spelled_in(spellings) }
  }

  last = @words.size - 1
  Phrase { words: @words[..last] + [@words[last].union(more)] }
}

// Whatever has the phrase has one of these spellings, which are those of its rarest word.
pub fn Phrase.rarest_word(self, count: fn(Str) -> Int) -> Set<Text> {
  claim any word in @words { identical(word, result) }

  counts = @words.map(word => word.keys().sum(spelling => count(spelling)))
  @words[counts.find_min_by(it => it) else panic("a phrase has a word")]
}
