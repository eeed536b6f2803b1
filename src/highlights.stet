// Decides what to mark in a post for one reader.
import format
import json { Json }
import ./interests { Interests, SavedSearch, some_base_is_first }
import ./mentions { Mention }
import ./words { Excerpt, Passage }

// Words `first` to `last` of a post, and the id of the search that they spell. It has a `base` if
// they don't match as written.
data Match { first: Size, last: Size, search: Text, base: Text? = none }

spec fn Match.is_of_search(
  self,
  spellings: [Text],
  search: SavedSearch,
  interests: Interests,
) -> Bool {
  @search == search.id
    and @first <= @last < spellings.size
    and search.phrase.is_spelled_by(spellings[@first..@last + 1]) == (@base is none)
    and if @base is some(base) {
      interests.is_first_base(search, spellings[@first..@last + 1], base)
    }
}

fn search_matches(spellings: [Text], interests: Interests) -> List<Match> {
  claim every found in result {
    any search in interests.searches { found.is_of_search(spellings, search, interests) }
  }

  claim every search in interests.searches {
    every found: Match {
      if found.is_of_search(spellings, search, interests) { result.has(found) }
    }
  }

  var found = List<Match>()
  for search in interests.searches {
    for first in 0..spellings.size {
      invariant every one: Match {
        if one.first < first and one.is_of_search(spellings, search, interests) { found.has(one) }
      }

      last = first + search.phrase.words.size - 1
      if search.phrase.is_at(spellings, first) {
        found.push(Match { first, last, search: search.id })
      } else if not search.forms.is_empty()
          and last < spellings.size
          and interests.first_base(search, spellings[first..last + 1]) is some(base) {
        found.push(Match { first, last, search: search.id, base })
      }
    }
  }

  found
}

// Whether these words are ones that the reader is looking for, and hasn't rejected.
spec fn Match.is_wanted(self, spellings: [Text], interests: Interests) -> Bool {
  (any search in interests.searches { @is_of_search(spellings, search, interests) })
    and @first <= @last + 1 <= spellings.size
    and not interests.has_rejected_part_of(spellings[@first..@last + 1])
}

fn matches(spellings: [Text], interests: Interests) -> List<Match> {
  claim every found in result { found.is_wanted(spellings, interests) }
  claim every found: Match {
    if found.is_wanted(spellings, interests) { result.has(found) }
  }

  search_matches(spellings, interests)
    .filter(found => not interests.rejects_part_of(spellings[found.first..found.last + 1]))
}

// It has either a `search` or a `mention`. A search's has a `base` if it doesn't match as written,
// which is its words' spellings, with the base in place of the last.
pub data Highlight is Json {
  excerpt: format.Flat<Excerpt>,
  search: Text?,
  mention: Size?,
  base: Text?,
}

// Whether it marks words `first` to `last`.
spec fn Highlight.covers(self, passage: Passage, first: Int, last: Int) -> Bool {
  0 <= first <= last < passage.words.size
    and @excerpt.value.start == passage.words[first].start
    and @excerpt.value.end == passage.words[last].end
}

spec fn notifies(mention: Mention, reader: Str) -> Bool {
  mention.addressee is :notified(notice) and notice.person == reader
}

// Whether it marks one of the mentions, which has notified the reader.
spec fn Highlight.is_of_mention(self, written: [Mention], reader: Str) -> Bool {
  @mention is some(number)
    and number < written.size
    and notifies(written[number], reader)
    and @excerpt.value.start == written[number].start
    and @excerpt.value.end == written[number].end
    and @base is none
}

// Whether every mention that has notified the reader is marked, unless they've rejected its name.
spec fn has_every_mention(
  marked: [Highlight],
  text: Str,
  written: [Mention],
  interests: Interests,
) -> Bool {
  every number, mention in written {
    if notifies(mention, interests.reader)
        and mention.name_in(text) returns name
        and not interests.has_rejected_part_of(name) {
      any highlight in marked { highlight.mention == some(number) }
    }
  }
}

// Whether it spells one of the reader's searches. It does so as written, or else through the first
// base that the reader hasn't rejected, which it shows.
spec fn Highlight.is_of_search(self, spelled: [Text], interests: Interests) -> Bool {
  @mention is none and any search in interests.searches {
    @search == some(search.id)
      and if search.phrase.is_spelled_by(spelled) {
        @base is none
      } else {
        any base: Text {
          interests.is_first_base(search, spelled, base)
            and if shown_with(spelled, base) returns shown { @base == some(shown) }
        }
      }
  }
}

// Whether every match of a search is marked, unless it contains one of the reader's rejections.
// What matches as written is marked whatever forms there are.
spec fn has_every_match(
  marked: [Highlight],
  passage: Passage,
  spellings: [Text],
  interests: Interests,
) -> Bool {
  every search in interests.searches {
    every first in 0..spellings.size {
      every last in first..spellings.size {
        run = spellings[first..last + 1]
        if (search.phrase.is_spelled_by(run)
              or any base: Text { interests.counts_base(search, run, base) })
            and not interests.has_rejected_part_of(run) {
          any highlight in marked {
            highlight.search == some(search.id) and highlight.covers(passage, first, last)
          }
        }
      }
    }
  }
}

// Returns them in the order that they start.
pub fn highlights(text: Str, written: [Mention], interests: Interests) -> List<Highlight> {
  claim every highlight in result { highlight.excerpt.value.is_faithful_to(text.char_list()) }

  // No highlight's own text is, or contains, a spelling that the reader has rejected.
  claim every highlight in result {
    if words.spellings_in(highlight.excerpt.value.text) returns spelled {
      not interests.has_rejected_part_of(spelled)
    }
  }

  // Nothing else is marked, so a mention is only shown to the person whom it has notified.
  claim every highlight in result {
    if words.spellings_in(highlight.excerpt.value.text) returns spelled {
      highlight.is_of_mention(written, interests.reader)
        or highlight.is_of_search(spelled, interests)
    }
  }

  // A rejection hides nothing but the matches that contain it.
  claim has_every_match(result, Passage(text), words.spellings_in(text), interests)
  claim has_every_mention(result, text, written, interests)

  all = search_highlights(text, interests) + mention_highlights(text, written, interests)
  all.sorted_by(highlight => highlight.excerpt.value.start)
}

fn search_highlights(text: Str, interests: Interests) -> List<Highlight> {
  claim has_every_match(result, Passage(text), words.spellings_in(text), interests)
  claim every highlight in result {
    highlight.excerpt.value.is_faithful_to(text.char_list())
      and if words.spellings_in(highlight.excerpt.value.text) returns spelled {
        highlight.is_of_search(spelled, interests) and not interests.has_rejected_part_of(spelled)
      }
  }

  passage = Passage(text)
  spellings = passage.spellings()
  all = matches(spellings, interests)
  marked = all.map(found => highlight_of(passage, spellings, found))
  prove every i, found in all {
    words.spellings_in(marked[i].excerpt.value.text) == spellings[found.first..found.last + 1]
  } by {
    words.excerpt_keeps_its_spellings(text, found.first, found.last)
  }

  prove every i, found in all {
    if found.base is some(base) {
      marked[i].base == some(shown_with(spellings[found.first..found.last + 1], base))
    } else {
      marked[i].base is none
    }
  }

  prove every i, found in all {
    any search in interests.searches {
      marked[i].search == some(search.id) and found.is_of_search(spellings, search, interests)
    }
  }

  prove every i, found in all {
    marked[i].is_of_search(spellings[found.first..found.last + 1], interests)
  }

  prove every search in interests.searches {
    every first in 0..spellings.size {
      every last in first..spellings.size {
        run = spellings[first..last + 1]
        if search.phrase.is_spelled_by(run) and not interests.has_rejected_part_of(run) {
          all.has(Match { first, last, search: search.id })
        }
      }
    }
  }

  prove every search in interests.searches {
    every first in 0..spellings.size {
      every last in first..spellings.size {
        run = spellings[first..last + 1]
        if not search.phrase.is_spelled_by(run) and not interests.has_rejected_part_of(run) {
          every base: Text {
            if interests.is_first_base(search, run, base) {
              all.has(Match { first, last, search: search.id, base })
            }
          }
        }
      }
    }
  }

  prove every search in interests.searches {
    every first in 0..spellings.size {
      every last in first..spellings.size {
        run = spellings[first..last + 1]
        if any base: Text { interests.counts_base(search, run, base) } {
          any base: Text { interests.is_first_base(search, run, base) }
        }
      }
    }
  } by {
    some_base_is_first(interests, search, spellings[first..last + 1])
  }

  marked
}

fn mention_highlights(text: Str, written: [Mention], interests: Interests) -> List<Highlight> {
  claim has_every_mention(result, text, written, interests)
  claim every highlight in result {
    highlight.is_of_mention(written, interests.reader)
      and highlight.excerpt.value.is_faithful_to(text.char_list())
      and not interests.has_rejected_part_of(words.spellings_in(highlight.excerpt.value.text))
  }

  if not written.any(mention => mention.notice()?.person == some(interests.reader)) { return [] }

  passage = Passage(text)
  var marked = List<Highlight>()
  for number, mention in written {
    if mention.notice() is some(notice)
        and notice.person == interests.reader
        and not interests.rejects_part_of(mention.name_in(text)) {
      excerpt = format.Flat(mention.excerpt_in(passage))
      marked.push(Highlight { excerpt, search: none, mention: number, base: none })
    }
  }

  marked
}

fn highlight_of(passage: Passage, spellings: [Text], found: Match) -> Highlight {
  claim result.covers(passage, found.first, found.last)
  claim result.search == some(found.search) and result.mention is none
  claim result.excerpt.value == passage.excerpt(found.first, found.last)
  claim if found.base is some(base) {
    found.first <= found.last < spellings.size
      and result.base == some(shown_with(spellings[found.first..found.last + 1], base))
  } else {
    result.base is none
  }

  excerpt = format.Flat(passage.excerpt(found.first, found.last))
  base = found.base.map(it => shown_with(spellings[found.first..found.last + 1], it))
  Highlight { excerpt, search: found.search, mention: none, base }
}

fn shown_with(run: [Text], base: Str) -> Text { (run[..run.size - 1] + [base]).join(" ") }
