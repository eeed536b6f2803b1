// How a spelling's last characters can change when more are added to it. A base is a word's start
// and then a replacement, so a walk that looks for bases mustn't jump over these.
import unicode

// Each character that's also spelled as several, with those.
const composites = all_composites()

fn all_composites() -> List<(Char, List<Char>)> {
  var found = List<(Char, List<Char>)>()
  for code in 0..0x20000 {
    c = Char.of(u32(code)) else continue
    parts = unicode.nfd("{c}").char_list()
    if parts.size > 1 { found.push((c, parts)) }
  }

  found
}

// Returns the characters that may merge into others when one of these texts is added to a spelling,
// as "a" does with a macron.
pub fn merged_by(added: [Text]) -> Set<Char> {
  signs = Set.of(added.join("").char_list().map(c => unicode.nfd("{c}").char_list()[0]))
  roots = Set.of(composites.filter_map(((_, parts)) => {
    if parts[1..].any(part => signs.has(part)) { parts[0] } else { none }
  }))

  Set.of(composites.flat_map(((whole, parts)) => if roots.has(parts[0]) {
    parts + [whole]
  } else {
    []
  }))
}

// Whether it's a sign, such as a nukta or a virama, that a spelling may put after one that was
// typed later. Unicode sorts all of those before U+0345.
pub fn is_sorted_sign(c: Char) -> Bool { not unicode.nfd("\u{345}{c}").starts_with("\u{345}") }
