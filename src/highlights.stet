// Decides what to mark in a post for one reader.
import format
import json { Json }
import ./mentions { Mention }
import ./phrases { Phrase }
import ./words { Excerpt, Passage }

pub data SavedSearch { id: Text, phrase: Phrase }

// What a reader is looking for. Each of `rejected` is the spelling of one word or several.
pub data Interests { reader: Text, searches: List<SavedSearch>, rejected: Set<List<Text>> }

// Whether the reader has rejected all of these words together, or some run of them.
pub fn Interests.rejects_part_of(self, spellings: [Text]) -> Bool {
  claim if @rejected.has(spellings) { result }
  claim every at in 0..spellings.size {
    if @rejected.has([spellings[at]]) { result }
  }

  claim if @rejected.is_empty() { not result }

  prove every at in 0..spellings.size { spellings[at..at + 1] == [spellings[at]] }
  @rejected.has(spellings) or any start in 0..spellings.size {
    any last in start..spellings.size { @rejected.has(spellings[start..last + 1]) }
  }
}

spec fn notifies(mention: Mention, reader: Str) -> Bool {
  mention.addressee is :notified(notice) and notice.person == reader
}

// A search is given by its id, and a mention by its place among the post's.
type Reason = search(Text) | mention(Size)

// Words `first` to `last` of a post, and why they concern the reader.
data Match { first: Size, last: Size, reason: Reason }

fn search_matches(spellings: [Text], searches: [SavedSearch]) -> List<Match> {
  claim every found in result { found.reason is :search(_) }

  var found = List<Match>()
  for search in searches {
    for first in 0..spellings.size {
      if search.phrase.is_at(spellings, first) {
        last = first + search.phrase.words.size - 1
        found.push(Match { first, last, reason: :search(search.id) })
      }
    }
  }

  found
}

fn mention_matches(written: [Mention], reader: Str) -> List<Match> {
  claim every found in result {
    found.reason is :mention(number) and number < written.size and notifies(written[number], reader)
  }

  var found = List<Match>()
  for number, mention in written {
    if mention.notice() is some(notice) and notice.person == reader {
      found.push(Match { first: mention.first, last: mention.last, reason: :mention(number) })
    }
  }

  found
}

// Returns the matches in the order that they start.
fn matches(spellings: [Text], written: [Mention], interests: Interests) -> List<Match> {
  // A rejection hides nothing but the matches that contain it.
  claim every found in search_matches(spellings, interests.searches) {
    result.has(found) or interests.rejects_part_of(spellings[found.first..found.last + 1])
  }

  // No match is, or contains, a spelling that the reader has rejected.
  claim every found in result {
    not interests.rejects_part_of(spellings[found.first..found.last + 1])
  }

  all = search_matches(spellings, interests.searches) + mention_matches(written, interests.reader)
  kept = all.filter(found => not interests.rejects_part_of(spellings[found.first..found.last + 1]))
  kept.sorted_by(found => found.first)
}

// It has either a `search` or a `mention`.
pub data Highlight is Json { excerpt: format.Flat<Excerpt>, search: Text?, mention: Size? }

pub fn highlights(text: Str, written: [Mention], interests: Interests) -> List<Highlight> {
  claim every highlight in result { highlight.excerpt.value.is_faithful_to(text.char_list()) }

  // A mention is only shown to the person whom it has notified.
  claim every highlight in result {
    if highlight.mention is some(number) {
      number < written.size and notifies(written[number], interests.reader)
    }
  }

  passage = Passage(text)
  matches(passage.spellings(), written, interests).map(found => {
    excerpt = format.Flat(passage.excerpt(found.first, found.last))
    match found.reason {
      :search(id) => Highlight { excerpt, search: id, mention: none }
      :mention(number) => Highlight { excerpt, search: none, mention: number }
    }
  })
}
