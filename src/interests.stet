// What a reader is looking for and has rejected, and so which words match for them.
import ./phrases { Forms, Phrase }

// `forms` are those of its last word.
pub data SavedSearch { id: Text, phrase: Phrase, forms: Forms }

// What a reader is looking for. Each of `rejected` is the spelling of one word or several.
pub data Interests { reader: Text, searches: List<SavedSearch>, rejected: Set<List<Text>> }

spec fn is_run_at(spellings: [Text], run: [Text], at: Int) -> Bool {
  0 <= at < at + run.size <= spellings.size and spellings[at..at + run.size] == run
}

// Whether one of the reader's rejections is these words, or is found among them.
pub spec fn Interests.has_rejected_part_of(self, spellings: [Text]) -> Bool {
  opaque

  // The body already says both of these. They state the harm without it, so that a slip in the body
  // and the code alike still couldn't let a rejected phrase or word through.
  claim if @rejected.has(spellings) { result }
  claim every at in 0..spellings.size {
    if @rejected.has([spellings[at]]) { result }
  }

  any run in @rejected {
    run == spellings or any at in 0..spellings.size { is_run_at(spellings, run, at) }
  }
}

// Whether the reader has rejected all of these words together, or some run of them.
pub fn Interests.rejects_part_of(self, spellings: [Text]) -> Bool {
  claim result == @has_rejected_part_of(spellings)

  if @rejected.has(spellings) { return true }
  for start in 0..spellings.size {
    for last in start..spellings.size {
      invariant every run in @rejected {
        if start + run.size <= last { not is_run_at(spellings, run, start) }
      }

      if @rejected.has(spellings[start..last + 1]) { return true }
    }
  }

  false
}

spec fn with_base(run: [Text], base: Text) -> [Text] {
  if run.is_empty() { run } else { run[..run.size - 1] + [base] }
}

// Whether these words spell the search with that base in place of the last, and then contain none
// of the reader's rejections.
spec fn Interests.counts_base(self, search: SavedSearch, run: [Text], base: Text) -> Bool {
  run.size == search.phrase.words.size
    and (every i in 0..run.size - 1 { search.phrase.words[i].has(run[i]) })
    and search.forms.get(run[run.size - 1]) is some(bases)
    and bases.has(base)
    and not @has_rejected_part_of(with_base(run, base))
}

spec fn Interests.is_first_base(self, search: SavedSearch, run: [Text], base: Text) -> Bool {
  @counts_base(search, run, base) and every other: Text {
    if @counts_base(search, run, other) { base <= other }
  }
}

fn Interests.first_base(self, search: SavedSearch, run: [Text]) -> Text? {
  require run.size == search.phrase.words.size
  claim if result is some(base) { @is_first_base(search, run, base) }
  claim if result is none {
    every base: Text { not @counts_base(search, run, base) }
  }

  last = run.size - 1
  bases = try search.forms.get(run[last])
  if not every i in 0..last { search.phrase.words[i].has(run[i]) } { return none }
  bases.filter(base => not @rejects_part_of(run[..last] + [base])).min()
}

fn shown_with(run: [Text], base: Str) -> Text { (run[..run.size - 1] + [base]).join(" ") }

// Whether these words match the search, as written or through a base, and contain none of the
// reader's rejections. What matches as written does so whatever forms there are.
pub spec fn Interests.wants(self, search: SavedSearch, run: [Text]) -> Bool {
  (search.phrase.is_spelled_by(run) or any base: Text { @counts_base(search, run, base) })
    and not @has_rejected_part_of(run)
}

// Whether these words spell the search. They do so as written, with no base to show, or else
// through the first base that the reader hasn't rejected, which is shown.
pub spec fn Interests.spells(self, search: SavedSearch, run: [Text], shown: Text?) -> Bool {
  if search.phrase.is_spelled_by(run) {
    shown is none
  } else {
    any base: Text {
      @is_first_base(search, run, base)
        and if shown_with(run, base) returns text { shown == some(text) }
    }
  }
}

// It has a `base` if the words don't match as written, which is their spellings, with the base in
// place of the last.
pub data Fit { base: Text? }

// Returns how the words match the search, if the reader wants them. Every search tries every word
// of a post, and nearly all of those miss, so a call would take a good part of the time.
pub inline fn Interests.fit(self, search: SavedSearch, run: [Text]) -> Fit? {
  require run.size == search.phrase.words.size
  claim (result is not none) == @wants(search, run)
  claim if result is some(fit) { @spells(search, run, fit.base) }

  var base: Text? = none
  if not search.phrase.is_at(run, 0) {
    if search.forms.is_empty() { return none }
    base = try @first_base(search, run)
  }

  if @rejects_part_of(run) { return none }
  Fit { base: base.map(it => shown_with(run, it)) }
}
