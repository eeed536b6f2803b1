// Decides what to mark in a post for one reader.
import format
import json { Json }
import ./phrases { Phrase }
import ./words { Excerpt, Passage }

pub data SavedSearch { id: Text, phrase: Phrase }

// What a reader is looking for. Each of `rejected` is the spelling of one word or several.
pub data Interests { searches: List<SavedSearch>, rejected: Set<List<Text>> }

pub fn Interests.rejects_part_of(self, spellings: [Text]) -> Bool {
  any start in 0..spellings.size {
    any last in start..spellings.size { @rejected.has(spellings[start..last + 1]) }
  }
}

// Words `first` to `last` of a post match the search with this id.
pub data Match { first: Size, last: Size, search: Text }

// Returns the matches in the order that they start.
pub fn matches(spellings: [Text], interests: Interests) -> List<Match> {
  claim every found in result {
    found.first <= found.last < spellings.size
      and not interests.rejects_part_of(spellings[found.first..found.last + 1])
  }

  var all = List<Match>()
  for first in 0..spellings.size {
    for search in interests.searches {
      if not search.phrase.is_at(spellings, first) { continue }
      last = first + search.phrase.words.size - 1
      if interests.rejects_part_of(spellings[first..last + 1]) { continue }
      all.push(Match { first, last, search: search.id })
    }
  }

  all
}

pub data Highlight is Json { excerpt: format.Flat<Excerpt>, search: Text }

pub fn highlights(text: Str, interests: Interests) -> List<Highlight> {
  claim every highlight in result { highlight.excerpt.value.is_faithful_to(text.char_list()) }

  passage = Passage(text)
  matches(passage.spellings(), interests).map(found => {
    Highlight {
      excerpt: format.Flat(passage.excerpt(found.first, found.last)),
      search: found.search,
    }
  })
}
