// Decides what to mark in a post for one reader.
import format
import json { Json }
import ./interests { Interests }
import ./mentions { Mention }
import ./words { Excerpt, Passage }

// It has either a `search` or a `mention`. A search's has the `base` of its `Fit`.
pub data Highlight is Json {
  excerpt: format.Flat<Excerpt>,
  search: Text?,
  mention: Size?,
  base: Text?,
}

// Whether it marks words `first` to `last`.
spec fn Highlight.covers(self, passage: Passage, first: Int, last: Int) -> Bool {
  0 <= first <= last < passage.words.size
    and @excerpt.value.start == passage.words[first].start
    and @excerpt.value.end == passage.words[last].end
}

spec fn notifies(mention: Mention, reader: Str) -> Bool {
  mention.addressee is :notified(notice) and notice.person == reader
}

// Whether it marks one of the mentions, which has notified the reader.
spec fn Highlight.is_of_mention(self, written: [Mention], reader: Str) -> Bool {
  @mention is some(number)
    and number < written.size
    and notifies(written[number], reader)
    and @excerpt.value.start == written[number].start
    and @excerpt.value.end == written[number].end
    and @base is none
}

// Whether every mention that has notified the reader is marked, unless they've rejected its name.
spec fn has_every_mention(
  marked: [Highlight],
  text: Str,
  written: [Mention],
  interests: Interests,
) -> Bool {
  every number, mention in written {
    if notifies(mention, interests.reader)
        and mention.name_in(text) returns name
        and not interests.has_rejected_part_of(name) {
      any highlight in marked { highlight.mention == some(number) }
    }
  }
}

// Whether its words, which are `spelled` so, spell the search that it names.
spec fn Highlight.is_of_search(self, spelled: [Text], interests: Interests) -> Bool {
  @mention is none and any search in interests.searches {
    @search == some(search.id) and interests.spells(search, spelled, @base)
  }
}

// Whether every run of words that the reader wants is marked, for each search that it matches.
spec fn has_every_match(
  marked: [Highlight],
  passage: Passage,
  spellings: [Text],
  interests: Interests,
) -> Bool {
  every search in interests.searches {
    every first in 0..spellings.size {
      every last in first..spellings.size {
        if interests.wants(search, spellings[first..last + 1]) {
          any highlight in marked {
            highlight.search == some(search.id) and highlight.covers(passage, first, last)
          }
        }
      }
    }
  }
}

// Returns them in the order that they start.
pub fn highlights(text: Str, written: [Mention], interests: Interests) -> List<Highlight> {
  claim every highlight in result { highlight.excerpt.value.is_faithful_to(text.char_list()) }

  // No highlight's own text is, or contains, a spelling that the reader has rejected.
  claim every highlight in result {
    if words.spellings_in(highlight.excerpt.value.text) returns spelled {
      not interests.has_rejected_part_of(spelled)
    }
  }

  // Nothing else is marked, so a mention is only shown to the person whom it has notified.
  claim every highlight in result {
    if words.spellings_in(highlight.excerpt.value.text) returns spelled {
      highlight.is_of_mention(written, interests.reader)
        or highlight.is_of_search(spelled, interests)
    }
  }

  // A rejection hides nothing but the matches that contain it.
  claim has_every_match(result, Passage(text), words.spellings_in(text), interests)
  claim has_every_mention(result, text, written, interests)

  all = search_highlights(text, interests) + mention_highlights(text, written, interests)
  all.sorted_by(highlight => highlight.excerpt.value.start)
}

fn search_highlights(text: Str, interests: Interests) -> List<Highlight> {
  claim has_every_match(result, Passage(text), words.spellings_in(text), interests)
  claim every highlight in result {
    highlight.excerpt.value.is_faithful_to(text.char_list())
      and if words.spellings_in(highlight.excerpt.value.text) returns spelled {
        highlight.is_of_search(spelled, interests) and not interests.has_rejected_part_of(spelled)
      }
  }

  passage = Passage(text)
  spellings = passage.spellings()
  var marked = List<Highlight>()
  for search in interests.searches {
    size = search.phrase.words.size
    for first in 0..spellings.size - size + 1 {
      fit = interests.fit(search, spellings[first..first + size]) else continue
      last = first + size - 1

      // The claims are about the words of a highlight's own text, and these are the post's.
      proof words.excerpt_keeps_its_spellings(text, first, last)
      excerpt = format.Flat(passage.excerpt(first, last))
      marked.push(Highlight { excerpt, search: search.id, mention: none, base: fit.base })
    }
  }

  marked
}

fn mention_highlights(text: Str, written: [Mention], interests: Interests) -> List<Highlight> {
  claim has_every_mention(result, text, written, interests)
  claim every highlight in result {
    highlight.is_of_mention(written, interests.reader)
      and highlight.excerpt.value.is_faithful_to(text.char_list())
      and not interests.has_rejected_part_of(words.spellings_in(highlight.excerpt.value.text))
  }

  if not written.any(mention => mention.notice()?.person == some(interests.reader)) { return [] }

  passage = Passage(text)
  var marked = List<Highlight>()
  for number, mention in written {
    if mention.notice() is some(notice)
        and notice.person == interests.reader
        and not interests.rejects_part_of(mention.name_in(text)) {
      excerpt = format.Flat(mention.excerpt_in(passage))
      marked.push(Highlight { excerpt, search: none, mention: number, base: none })
    }
  }

  marked
}
