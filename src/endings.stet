// Takes the editors' endings off words, to give their bases.
import unicode
import ./tables { EndingLists, Exceptions, longest_ending }
import ./words

// This shares the store's rows, which are too many to copy.
pub data Shortener { lists: EndingLists, exceptions: Exceptions }

pub fn Shortener.has_lists(self) -> Bool { @lists.size() > 0 }

// Returns the bases in code point order, without repeats.
pub fn Shortener.bases_of(self, spelling: Str) -> List<Text> {
  @bases_cut_in(spelling, spelling.size)
}

// The same for just the endings that start in the first `size` bytes.
pub fn Shortener.bases_cut_in(self, spelling: Str, size: Size) -> List<Text> {
  if not @has_lists() or not words.can_match(spelling) or @exceptions.has(spelling) { return [] }

  var bases = Set<Text>()
  for cut in last_cuts(spelling[..size]) {
    for row in @lists.all_by(it => it.ending).under(spelling[cut..]) {
      // It's spelled again, since a replacement's first sign may merge with the letter before it.
      _ = bases.add(words.spelling_of(spelling[..cut] + row.walk_key().1))
    }
  }

  bases.keys().sorted()
}

// Returns the first text after `spelling` that's fewer than `size` of its bytes and then an ending.
pub fn Shortener.next_cut_in(self, spelling: Str, size: Size) -> Text? {
  last_cuts(spelling[..size])
    .filter_map(cut => spelling[..cut] + try @ending_after(spelling[cut..]))
    .min()
}

fn Shortener.ending_after(self, text: Str) -> Text? {
  for row in @lists.all_by(it => it.ending).after(text) { return row.walk_key().0 }
  none
}

// The characters that a replacement may merge with, so that the base doesn't have them.
pub fn Shortener.merged_characters(self) -> Set<Char> {
  Set.of(@lists.all_by(it => it.merged).map(row => row.walk_key().char_list()[0]))
}

// Returns each place where an ending could start and still have the text's last character.
fn last_cuts(text: Str) -> List<Size> {
  copy unicode.char_indices(text)
    .map(((at, _)) => at)
    .filter(at => at > 0)
    .last_items(longest_ending)
}
