// Finds how a phrase is spelled in an index of words, such as those of all the posts.
//
// The index holds spellings, and not sounds, so a change to the tables never makes it stale.
import unicode
import ./budget { Budget }
import ./endings { Shortener }
import ./matching { Leeway, Pattern, Verdict }
import ./merging
import ./phrases { Forms, Phrase }
import ./sounds { Speller }
import ./words { can_match }

pub type Matcher {
  pub readonly speller: Speller,
  pub readonly leeway: Leeway,
  pub readonly shortener: Shortener,
  alphabet: List<Char>,  // Any other character can only match itself.
}

// Even if no table has one of these, it stands for a sound that a reading can name.
const sound_names = "0123456789abcdefghijklmnopqrstuvwxyz"

pub fn Matcher.new(
  take speller: Speller,
  take leeway: Leeway,
  take shortener: Shortener,
) -> Matcher {
  alphabet = Set.of(speller.characters() + sound_names.char_list()).keys().sorted()
  Matcher { alphabet, speller, leeway, shortener }
}

// `first_from(text)` returns the index's first spelling that doesn't sort before `text`. The walk
// stops once the budget is spent, and what it has found is then of no use.
pub fn Matcher.look_up(
  self,
  spellings: [Text],
  edit budget: Budget,
  first_from: fn(Str) -> Text?,
) -> Phrase {
  require spellings.size >= 1

  Phrase { words: spellings.map(spelling => @alike_spellings([spelling], edit budget, first_from)) }
}

// Returns the index's spellings that sound like one of the word's bases.
pub fn Matcher.like_bases_of(
  self,
  word: Str,
  edit budget: Budget,
  first_from: fn(Str) -> Text?,
) -> Set<Text> {
  claim @shortener.has_lists() or result.is_empty()

  bases = @shortener.bases_of(word).filter(base => can_match(base))
  if bases.is_empty() { Set() } else { @alike_spellings(bases, edit budget, first_from) }
}

// These sort before and after any character of a word.
const lowest = " "
const highest: Char = '\u{10ffff}'

// Finds what sounds like any of `wanted`. It walks the index in order, and jumps over all the words
// that start with what can't match.
fn Matcher.alike_spellings(
  self,
  wanted: [Text],
  edit budget: Budget,
  first_from: fn(Str) -> Text?,
) -> Set<Text> {
  pattern = Pattern.any_of(wanted.map(word => @speller.pronounce(word)), @leeway)
  usable = (@alphabet + Set.of(wanted.join("").char_list()).keys()).sorted()
  var found = Set<Text>(), from = ""
  while not budget.is_spent() and first_from(from) is some(spelling) {
    budget.spend_reading(spelling)
    verdict = pattern.judge(@speller.pronounce_by_tables(spelling), edit budget)
    if verdict is :alike and not @speller.exceptions.has(spelling) { _ = found.add(spelling) }
    from = match verdict {
      :no_word_starting(size) => past(spelling[..size], usable)
      :alike | :unlike => spelling + lowest
    }
  }

  for spelling in @alike_exceptions(pattern, edit budget) {
    if budget.is_spent() { break }
    nearest = first_from(spelling) else continue
    budget.spend_reading(nearest)
    if nearest == spelling { _ = found.add(spelling) }
  }

  found
}

// Walks the index as `alike_spellings` does, but a jump stops wherever an ending could start.
pub fn Matcher.forms_of(
  self,
  wanted: Str,
  edit budget: Budget,
  first_from: fn(Str) -> Text?,
) -> Forms {
  claim @shortener.has_lists() or result.is_empty()

  if not @shortener.has_lists() { return Forms() }

  pattern = Pattern(@speller.pronounce(wanted), @leeway)
  (exceptions, merged) =
    (@alike_exceptions(pattern, edit budget).sorted(), @shortener.merged_characters())
  usable =
    Set.of(@alphabet + (wanted + exceptions.join("")).char_list()).union(merged).keys().sorted()
  var forms = Forms(), from = ""
  while not budget.is_spent() and first_from(from) is some(spelling) {
    budget.spend_reading(spelling)
    verdict = pattern.judge(@speller.pronounce_by_tables(spelling), edit budget)
    ruled_out = no_base_starting(spelling, verdict, exceptions, merged)
    bases = @shortener.bases_cut_in(spelling, ruled_out else spelling.size)
    for base in bases { budget.spend_reading(base) }
    alike = bases.filter(base => {
      can_match(base) and pattern.judge(@speller.pronounce(base), edit budget) is :alike
    })

    if not alike.is_empty() { forms[spelling] = alike }

    from = spelling + lowest
    if ruled_out is some(size) {
      from = past(spelling[..size], usable)
      if @shortener.next_cut_in(spelling, size) is some(form) and form < from { from = form }
    }
  }

  forms
}

// Returns a size such that no word's base can match if its ending comes after that much of this
// spelling. That start has to be one that the tables rule out, that none of the alike `exceptions`
// has, and that no replacement can change.
fn no_base_starting(
  spelling: Str,
  verdict: Verdict,
  exceptions: [Text],
  merged: Set<Char>,
) -> Size? {
  :no_word_starting(by_tables) = verdict else return none
  for (at, c) in unicode.char_indices(spelling) {
    start = spelling[..at + c.utf8_size()]
    if start.size < by_tables or merged.has(c) or merging.is_sorted_sign(c) { continue }
    nearest = exceptions.get(exceptions.partition_point(it => it < start)) else return start.size
    if not nearest.starts_with(start) { return start.size }
  }

  none
}

// Returns where to go on from, when no word with this start can match. If it ends in a character
// that isn't usable, that also passes the others like it, of which Chinese alone has thousands.
fn past(start: Str, usable: [Char]) -> Text {
  var stem = copy start
  last = stem.pop() else panic("a start has a character")
  next = usable.get(usable.partition_point(c => c < last)) else highest
  if next == last { "{start}{highest}" } else { "{stem}{next}" }
}

// Finding a reading in its index takes as long as this many of the matcher's steps.
const steps_to_find_reading = 250

// How an exception is spelled says nothing about how it sounds, so these are walked by sound.
fn Matcher.alike_exceptions(self, pattern: Pattern, edit budget: Budget) -> List<Text> {
  var found = List<Text>(), from = ""
  while not budget.is_spent() and @first_reading(from) is some(reading) {
    budget.spend_steps(steps_to_find_reading + reading.size)
    heard = sounds.sounds_in(reading)
    verdict = pattern.judge_sounds(heard, edit budget)
    if verdict is :alike {
      found += @speller.exceptions.all_with_key(it => it.reading, reading).keys()
    }

    // A space comes between two sounds, and "!" sorts after that but before any sound's letters.
    from = match verdict {
      :no_word_starting(size) => heard[..size].join(" ") + "!"
      :alike | :unlike => reading + lowest
    }
  }

  found
}

fn Matcher.first_reading(self, from: Str) -> Text? {
  for row in @speller.exceptions.all_by(it => it.reading).from(from) { return row.walk_key() }
  none
}
