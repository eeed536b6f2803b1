// Finds what the walks in lookups.stet would, but is given the words one by one, in any order. So
// it can't jump over any, but its results are whole wherever it stops.
import ./budget { Budget }
import ./lookups { Matcher }
import ./matching { Pattern }
import ./phrases { Forms, Phrase }
import ./words { can_match }

// A word of some phrase, and what has been found for it. Only a phrase's last word has forms.
data Sought { pattern: Pattern, is_last: Bool, alike: Set<Text> = Set(), forms: Forms = Forms() }

pub type Sieve {
  sought: Map<Text, Sought>,
  seen: Set<Text> = Set(),
  // It's charged for reading a spelling once in each of the walks that it stands in for.
  word_walks: Size,
  form_walks: Size,
}

pub fn Sieve.new(matcher: Matcher, phrases: [List<Text>]) -> Sieve {
  var sought = Map<Text, Sought>()
  for word in Set.of(phrases.flat_map(it => it)) {
    sought[word] = Sought {
      pattern: Pattern(matcher.speller.pronounce(word), matcher.leeway),
      is_last: phrases.any(it => it.last() == some(word)),
    }
  }

  Sieve {
    sought,
    word_walks: phrases.sum(phrase => phrase.size),
    form_walks: if matcher.shortener.has_lists() { phrases.size } else { 0 },
  }
}

// Compares a new spelling, and its bases, with every word that's sought. It finishes even if the
// budget is spent.
pub fn Sieve.sift(edit self, matcher: Matcher, spelling: Str, edit budget: Budget) {
  if not can_match(spelling) or not @seen.add(spelling) { return }

  bases = matcher.shortener.bases_of(spelling)
  budget.spend_reading(spelling, times: @word_walks + @form_walks)
  for base in bases { budget.spend_reading(base, times: @form_walks) }

  parts = matcher.speller.pronounce(spelling)
  said = bases.filter(base => can_match(base)).map(base => (base, matcher.speller.pronounce(base)))
  for _, edit word in @sought {
    if word.pattern.judge(parts, edit budget) is :alike { _ = word.alike.add(spelling) }
    if not word.is_last { continue }
    for (base, base_parts) in said {
      if word.pattern.judge(base_parts, edit budget) is :alike {
        word.forms.get_or_insert(spelling, []).push(base)
      }
    }
  }
}

// Returns one of the sieve's phrases, and the forms of its last word.
pub fn Sieve.found_for(self, phrase: [Text]) -> (Phrase, Forms) {
  (
    Phrase { words: phrase.map(word => @sought_as(word).alike) },
    @sought_as(phrase[phrase.size - 1]).forms,
  )
}

fn Sieve.sought_as(self, word: Str) -> read Sought {
  @sought.get(word) else panic("the sieve was made for this word")
}
