// Finds how a phrase is spelled in an index of words, such as those of all the posts.
//
// The index holds spellings, and not sounds, so a change to the tables never makes it stale.
import unicode
import ./budget { Budget }
import ./endings { Shortener }
import ./matching { Leeway, Pattern, Verdict }
import ./sounds { Speller }
import ./words { can_match }

pub const max_words = 6

// Whether these are few enough, and short enough, to be looked up as a phrase.
pub fn is_phrase(spellings: [Text]) -> Bool {
  1 <= spellings.size <= max_words and spellings.all(spelling => can_match(spelling))
}

// A phrase as someone typed it. It may be as long as a post, so that any highlight is one.
pub type PhraseText = Text
  where it.char_count() <= 4_000 and is_phrase(words.spellings_in(it)),
    "must have 1 to 6 words of up to 64 characters, and 4,000 characters in all"

pub type Matcher {
  speller: Speller,
  leeway: Leeway,
  shortener: Shortener,
  alphabet: List<Char>,  // Any other character can only match itself.
}

// Even if no table has one of these, it stands for a sound that a reading can name.
const sound_names = "0123456789abcdefghijklmnopqrstuvwxyz"

pub fn Matcher.new(
  take speller: Speller,
  take leeway: Leeway,
  take shortener: Shortener,
) -> Matcher {
  alphabet = Set.of(speller.characters() + sound_names.char_list()).keys().sorted()
  Matcher { alphabet, speller, leeway, shortener }
}

// For each word of a phrase, the spellings in the index that sound like it.
pub data Phrase { words: List<Set<Text>> }
  where words.size >= 1 and every word in words {
    every spelling in word { can_match(spelling) }
  }

// `first_from(text)` returns the index's first spelling that doesn't sort before `text`. The walk
// stops once the budget is spent, and what it has found is then of no use.
pub fn Matcher.look_up(
  self,
  spellings: [Text],
  edit budget: Budget,
  first_from: fn(Str) -> Text?,
) -> Phrase {
  require spellings.size >= 1

  Phrase { words: spellings.map(spelling => @alike_spellings([spelling], edit budget, first_from)) }
}

// Returns the index's spellings that sound like one of the word's bases.
pub fn Matcher.like_bases_of(
  self,
  word: Str,
  edit budget: Budget,
  first_from: fn(Str) -> Text?,
) -> Set<Text> {
  claim @shortener.has_lists() or result.is_empty()

  bases = @shortener.bases_of(word).filter(base => can_match(base))
  if bases.is_empty() { Set() } else { @alike_spellings(bases, edit budget, first_from) }
}

// These sort before and after any character of a word.
const lowest = " "
const highest: Char = '\u{10ffff}'

// Finds what sounds like any of `wanted`. It walks the index in order, and jumps over all the words
// that start with what can't match.
fn Matcher.alike_spellings(
  self,
  wanted: [Text],
  edit budget: Budget,
  first_from: fn(Str) -> Text?,
) -> Set<Text> {
  pattern = Pattern.any_of(wanted.map(word => @speller.pronounce(word)), @leeway)
  usable = (@alphabet + Set.of(wanted.join("").char_list()).keys()).sorted()
  var found = Set<Text>(), from = ""
  while not budget.is_spent() and first_from(from) is some(spelling) {
    budget.spend_reading(spelling)
    verdict = pattern.judge(@speller.pronounce_by_tables(spelling), edit budget)
    if verdict is :alike and not @speller.exceptions.has(spelling) { _ = found.add(spelling) }
    from = match verdict {
      :no_word_starting(size) => past(spelling[..size], usable)
      :alike | :unlike => spelling + lowest
    }
  }

  for spelling in @alike_exceptions(pattern, edit budget) {
    if budget.is_spent() { break }
    nearest = first_from(spelling) else continue
    budget.spend_reading(nearest)
    if nearest == spelling { _ = found.add(spelling) }
  }

  found
}

// A word's forms are the spellings that have a base that sounds like it. Each has those bases.
pub type Forms = Map<Text, List<Text>>

// Walks the index as `alike_spellings` does, but a jump stops wherever an ending could start.
pub fn Matcher.forms_of(
  self,
  wanted: Str,
  edit budget: Budget,
  first_from: fn(Str) -> Text?,
) -> Forms {
  claim @shortener.has_lists() or result.is_empty()

  if not @shortener.has_lists() { return Forms() }

  pattern = Pattern(@speller.pronounce(wanted), @leeway)
  (exceptions, merged) =
    (@alike_exceptions(pattern, edit budget).sorted(), @shortener.merged_characters())
  usable =
    Set.of(@alphabet + (wanted + exceptions.join("")).char_list()).union(merged).keys().sorted()
  var forms = Forms(), from = ""
  while not budget.is_spent() and first_from(from) is some(spelling) {
    budget.spend_reading(spelling)
    verdict = pattern.judge(@speller.pronounce_by_tables(spelling), edit budget)
    ruled_out = no_base_starting(spelling, verdict, exceptions, merged)
    bases = @shortener.bases_cut_in(spelling, ruled_out else spelling.size)
    for base in bases { budget.spend_reading(base) }
    alike = bases.filter(base => {
      can_match(base) and pattern.judge(@speller.pronounce(base), edit budget) is :alike
    })

    if not alike.is_empty() { forms[spelling] = alike }

    from = spelling + lowest
    if ruled_out is some(size) {
      from = past(spelling[..size], usable)
      if @shortener.next_cut_in(spelling, size) is some(form) and form < from { from = form }
    }
  }

  forms
}

// Returns a size such that no word's base can match if its ending comes after that much of this
// spelling. That start has to be one that the tables rule out, that none of the alike `exceptions`
// has, and that no replacement can change.
fn no_base_starting(
  spelling: Str,
  verdict: Verdict,
  exceptions: [Text],
  merged: Set<Char>,
) -> Size? {
  :no_word_starting(by_tables) = verdict else return none
  for (at, c) in unicode.char_indices(spelling) {
    start = spelling[..at + c.utf8_size()]
    if start.size < by_tables or merged.has(c) or words.is_sorted_sign(c) { continue }
    nearest = exceptions.get(exceptions.partition_point(it => it < start)) else return start.size
    if not nearest.starts_with(start) { return start.size }
  }

  none
}

// Returns where to go on from, when no word with this start can match. If it ends in a character
// that isn't usable, that also passes the others like it, of which Chinese alone has thousands.
fn past(start: Str, usable: [Char]) -> Text {
  var stem = copy start
  last = stem.pop() else panic("a start has a character")
  next = usable.get(usable.partition_point(c => c < last)) else highest
  if next == last { "{start}{highest}" } else { "{stem}{next}" }
}

// Finding a reading in its index takes as long as this many of the matcher's steps.
const steps_to_find_reading = 250

// How an exception is spelled says nothing about how it sounds, so these are walked by sound.
fn Matcher.alike_exceptions(self, pattern: Pattern, edit budget: Budget) -> List<Text> {
  var found = List<Text>(), from = ""
  while not budget.is_spent() and @first_reading(from) is some(reading) {
    budget.spend_steps(steps_to_find_reading + reading.size)
    heard = sounds.sounds_in(reading)
    verdict = pattern.judge_sounds(heard, edit budget)
    if verdict is :alike {
      found += @speller.exceptions.all_with_key(it => it.reading, reading).keys()
    }

    // A space comes between two sounds, and "!" sorts after that but before any sound's letters.
    from = match verdict {
      :no_word_starting(size) => heard[..size].join(" ") + "!"
      :alike | :unlike => reading + lowest
    }
  }

  found
}

fn Matcher.first_reading(self, from: Str) -> Text? {
  for row in @speller.exceptions.all_by(it => it.reading).from(from) { return row.walk_key() }
  none
}

// A word of some phrase, and what has been found for it. Only a phrase's last word has forms.
data Sought { pattern: Pattern, is_last: Bool, alike: Set<Text> = Set(), forms: Forms = Forms() }

// Finds what `look_up` and `forms_of` would, but is given the words one by one, in any order. So it
// can't jump over any, but its results are whole wherever it stops.
pub type Sieve {
  sought: Map<Text, Sought>,
  // It's charged for reading a spelling once in each of the walks that it stands in for.
  word_walks: Size,
  form_walks: Size,
}

pub fn Matcher.sieve_for(self, phrases: [List<Text>]) -> Sieve {
  var sought = Map<Text, Sought>()
  for word in Set.of(phrases.flat_map(it => it)) {
    sought[word] = Sought {
      pattern: Pattern(@speller.pronounce(word), @leeway),
      is_last: phrases.any(it => it.last() == some(word)),
    }
  }

  Sieve {
    sought,
    word_walks: phrases.sum(phrase => phrase.size),
    form_walks: if @shortener.has_lists() { phrases.size } else { 0 },
  }
}

// Compares a spelling that can match, and its bases, with every word that's sought. It finishes
// even if the budget is spent.
pub fn Matcher.sift(self, edit sieve: Sieve, spelling: Str, edit budget: Budget) {
  bases = @shortener.bases_of(spelling)
  budget.spend_reading(spelling, times: sieve.word_walks + sieve.form_walks)
  for base in bases { budget.spend_reading(base, times: sieve.form_walks) }

  parts = @speller.pronounce(spelling)
  said = bases.filter(base => can_match(base)).map(base => (base, @speller.pronounce(base)))
  for _, edit word in sieve.sought {
    if word.pattern.judge(parts, edit budget) is :alike { _ = word.alike.add(spelling) }
    if not word.is_last { continue }
    for (base, base_parts) in said {
      if word.pattern.judge(base_parts, edit budget) is :alike {
        word.forms.get_or_insert(spelling, []).push(base)
      }
    }
  }
}

// Returns one of the sieve's phrases, and the forms of its last word.
pub fn Sieve.found_for(self, phrase: [Text]) -> (Phrase, Forms) {
  (
    Phrase { words: phrase.map(word => @sought_as(word).alike) },
    @sought_as(phrase[phrase.size - 1]).forms,
  )
}

fn Sieve.sought_as(self, word: Str) -> read Sought {
  @sought.get(word) else panic("the sieve was made for this word")
}

// Whether these words, and no more, are a way to spell the phrase.
pub spec fn Phrase.is_spelled_by(self, spellings: [Text]) -> Bool {
  spellings.size == @words.size and every i, spelling in spellings { @words[i].has(spelling) }
}

// Whether the phrase's words come one after another, starting at `spellings[at]`.
pub fn Phrase.is_at(self, spellings: [Text], at: Size) -> Bool {
  claim result
    == (at + @words.size <= spellings.size and @is_spelled_by(spellings[at..at + @words.size]))

  at + @words.size <= spellings.size
    and every i in 0..@words.size { @words[i].has(spellings[at + i]) }
}

pub spec fn Phrase.is_spelled_in(self, spellings: [Text]) -> Bool {
  opaque

  // So an index of any one of its words finds whatever has the phrase.
  claim if result {
    every word in @words {
      any spelling in spellings { word.has(spelling) }
    }
  }

  any at in 0..spellings.size - @words.size + 1 { @is_spelled_by(spellings[at..at + @words.size]) }
}

pub fn Phrase.is_in(self, spellings: [Text]) -> Bool {
  claim result == @is_spelled_in(spellings)

  any at in 0..spellings.size { @is_at(spellings, at) }
}

// Returns the phrase with more ways to spell its last word.
pub fn Phrase.widened(self, more: Set<Text>) -> Phrase {
  claim result.words.size == @words.size
  claim every i in 0..@words.size {
    every spelling: Text {
      result.words[i].has(spelling)
        == (@words[i].has(spelling) or (i == @words.size - 1 and more.has(spelling)))
    }
  }

  // So an ending never loses what matched without it.
  claim every spellings: List<Text> {
    if @is_spelled_in(spellings) { result.is_spelled_in(spellings) }
  }

  last = @words.size - 1
  Phrase { words: @words[..last] + [@words[last].union(more)] }
}

// Whatever has the phrase has one of these spellings, which are those of its rarest word.
pub fn Phrase.rarest_word(self, count: fn(Str) -> Int) -> Set<Text> {
  claim any word in @words { identical(word, result) }

  counts = @words.map(word => word.keys().sum(spelling => count(spelling)))
  @words[counts.find_min_by(it => it) else panic("a phrase has a word")]
}
