// What a reader is looking for and has rejected, and so which words match for them.
import ./phrases { Forms, Phrase }

// `forms` are those of its last word.
pub data SavedSearch { id: Text, phrase: Phrase, forms: Forms }

// What a reader is looking for. Each of `rejected` is the spelling of one word or several.
pub data Interests { reader: Text, searches: List<SavedSearch>, rejected: Set<List<Text>> }

spec fn is_run_at(spellings: [Text], run: [Text], at: Int) -> Bool {
  0 <= at < at + run.size <= spellings.size and spellings[at..at + run.size] == run
}

// Whether one of the reader's rejections is these words, or is found among them.
pub spec fn Interests.has_rejected_part_of(self, spellings: [Text]) -> Bool {
  opaque

  // The body already says both of these. They state the harm without it, so that a slip in the body
  // and the code alike still couldn't let a rejected phrase or word through.
  claim if @rejected.has(spellings) { result }
  claim every at in 0..spellings.size {
    if @rejected.has([spellings[at]]) { result }
  }

  any run in @rejected {
    run == spellings or any at in 0..spellings.size { is_run_at(spellings, run, at) }
  }
}

// Whether the reader has rejected all of these words together, or some run of them.
pub fn Interests.rejects_part_of(self, spellings: [Text]) -> Bool {
  claim result == @has_rejected_part_of(spellings)

  if @rejected.has(spellings) { return true }
  for start in 0..spellings.size {
    for last in start..spellings.size {
      invariant every run in @rejected {
        if start + run.size <= last { not is_run_at(spellings, run, start) }
      }

      if @rejected.has(spellings[start..last + 1]) { return true }
    }
  }

  false
}

spec fn with_base(run: [Text], base: Text) -> [Text] {
  if run.is_empty() { run } else { run[..run.size - 1] + [base] }
}

// Whether these words spell the search with that base in place of the last, and then contain none
// of the reader's rejections.
pub spec fn Interests.counts_base(self, search: SavedSearch, run: [Text], base: Text) -> Bool {
  run.size == search.phrase.words.size
    and (every i in 0..run.size - 1 { search.phrase.words[i].has(run[i]) })
    and search.forms.get(run[run.size - 1]) is some(bases)
    and bases.has(base)
    and not @has_rejected_part_of(with_base(run, base))
}

pub spec fn Interests.is_first_base(self, search: SavedSearch, run: [Text], base: Text) -> Bool {
  @counts_base(search, run, base) and every other: Text {
    if @counts_base(search, run, other) { base <= other }
  }
}

pub proof fn some_base_is_first(interests: Interests, search: SavedSearch, run: [Text]) {
  claim if any base: Text { interests.counts_base(search, run, base) } {
    any base: Text { interests.is_first_base(search, run, base) }
  }

  if run.last() is some(word)
      and search.forms.get(word) is some(bases)
      and bases.filter(base => interests.counts_base(search, run, base)).min() is some(least) {
    prove interests.is_first_base(search, run, least)
  }
}

pub fn Interests.first_base(self, search: SavedSearch, run: [Text]) -> Text? {
  require run.size == search.phrase.words.size
  claim if result is some(base) { @is_first_base(search, run, base) }
  claim if result is none {
    every base: Text { not @counts_base(search, run, base) }
  }

  last = run.size - 1
  bases = try search.forms.get(run[last])
  if not every i in 0..last { search.phrase.words[i].has(run[i]) } { return none }
  bases.filter(base => not @rejects_part_of(run[..last] + [base])).min()
}
