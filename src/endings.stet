// Takes the editors' endings off words, to give their bases.
import unicode
import ./tables { EndingLists, Exceptions, longest_ending }
import ./words

// This shares the store's rows, which are too many to copy.
pub data Shortener { lists: EndingLists, exceptions: Exceptions }

// Returns the bases in code point order, without repeats.
pub fn Shortener.bases_of(self, spelling: Str) -> List<Text> {
  if @lists.size() == 0 or not words.can_match(spelling) or @exceptions.has(spelling) { return [] }

  var bases = Set<Text>()
  for cut in last_cuts(spelling) {
    for row in @lists.all_by(it => it.ending).under(spelling[cut..]) {
      // It's spelled again, since a replacement's first sign may merge with the letter before it.
      _ = bases.add(words.spelling_of(spelling[..cut] + row.walk_key().1))
    }
  }

  bases.keys().sorted()
}

// Returns each place where an ending could start and still have the text's last character.
fn last_cuts(text: Str) -> List<Size> {
  copy unicode.char_indices(text)
    .map(((at, _)) => at)
    .filter(at => at > 0)
    .last_items(longest_ending)
}
