// Decides what to mark in a post for one reader.
import format
import json { Json }
import ./phrases { Phrase }
import ./words { Excerpt, Passage }

pub data SavedSearch { id: Text, phrase: Phrase }

// Words `first` to `last` of a post match the search with this id.
pub data Match { first: Size, last: Size, search: Text }

// Returns the matches in the order that they start.
pub fn matches(spellings: [Text], searches: [SavedSearch]) -> List<Match> {
  claim every found in result { found.first <= found.last < spellings.size }

  var all = List<Match>()
  for first in 0..spellings.size {
    for search in searches {
      if search.phrase.is_at(spellings, first) {
        all.push(Match { first, last: first + search.phrase.words.size - 1, search: search.id })
      }
    }
  }

  all
}

pub data Highlight is Json { excerpt: format.Flat<Excerpt>, search: Text }

pub fn highlights(text: Str, searches: [SavedSearch]) -> List<Highlight> {
  claim every highlight in result { highlight.excerpt.value.is_faithful_to(text.char_list()) }

  passage = Passage(text)
  matches(passage.spellings(), searches).map(found => {
    Highlight {
      excerpt: format.Flat(passage.excerpt(found.first, found.last)),
      search: found.search,
    }
  })
}
