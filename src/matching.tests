import ./tables { Variation }

// Takes each part's choices, as in "k, a|, m".
fn word(parts: Str) -> List<Part> {
  parts.split(',').map(part => Part {
    choices: Frozen.of(part.split('|').map(choice => sounds.sounds_in(choice))),
    decided_by: none,
  })
}

pub fn accepts(pattern: Pattern, parts: [Part]) -> Bool {
  var budget = Budget.unlimited()
  pattern.judge(parts, edit budget) is :alike
}

fn are_alike(a: Str, b: Str, max_per_word: VariationCount = 0) -> Bool {
  listed = [("v", "b"), ("b", "p"), ("k k", "k"), ("h", "")]
  pairs = listed.map(((one, other)) => Variation { one, other })
  accepts(Pattern(word(a), Leeway(Variations { max_per_word, pairs })), word(b))
}

test "words match if they share a sound sequence, however it's divided" {
  expect are_alike("k, a|, m, a|", "k, a|aa, m")
  expect are_alike("k s|k sh, i", "k, sh i")
  expect not are_alike("k, a|, m", "k, aa, m")
  expect not are_alike("k, a, m", "k, a") and not are_alike("k, a", "k, a, m")
}

test "a listed variation works both ways, and no other does" {
  expect are_alike("v, a", "b, a", 1) and are_alike("b, a", "v, a", 1)
  expect are_alike("a, k, a|, k", "a, k", 1) and are_alike("a, k", "a, k, a|, k", 1)
  expect are_alike("a, h", "a", 1) and are_alike("a", "h, a", 1)
  expect not are_alike("v, a", "m, a", 3)
}

test "variations are counted, and don't build on each other" {
  expect not are_alike("v, a", "b, a", 0)
  expect not are_alike("v, a, v", "b, a, b", 1) and are_alike("v, a, v", "b, a, b", 2)
  expect not are_alike("v", "p", 3)
}

test "variations that start alike are told apart, and one that's only begun matches nothing" {
  listed = [("n n a b", ""), ("n n c", ""), ("n n", "k"), ("n n a", "m")]
  pairs = listed.map(((one, other)) => Variation { one, other })
  pattern = Pattern(word("k, m"), Leeway(Variations { max_per_word: 3, pairs }))
  for heard in ["n n, n n a", "k, n n a b, m", "n n c, n n, m", "k, n n a, n n a b"] {
    expect accepts(pattern, word(heard))
  }

  for heard in ["n n a, m", "k, n n", "k, m, n n a", "k, m, n", "k, n n a b", "k, n n c b, m"] {
    expect not accepts(pattern, word(heard))
  }
}

test "a word with more sound sequences than could be listed is matched at once" {
  many = List.filled(64, "a|b|k|v").join(",")
  expect are_alike(many, many, 3) and not are_alike(many, "{many}, m", 3)
}

// A slow model, which lists every sequence and tries every variation at every place.
type Sound = a | b | c
type Run = List<Sound> where it.size <= 2
type Options = List<Run> where 1 <= it.size <= 2
type ModelWord = List<Options> where it.size <= 4
type Pairs = List<(Run, Run)> where it.size <= 3

fn spelled(run: [Sound]) -> Text { run.map(sound => sound.name).join(" ") }
fn joined(run: [Sound]) -> Text { run.map(sound => sound.name).join("") }

fn sequences(parts: [Options]) -> List<Text> {
  last = parts.last() else return [""]
  sequences(parts[..parts.size - 1]).flat_map(start => last.map(run => start + joined(run)))
}

fn can_become(a: Str, b: Str, pairs: [(Text, Text)], allowed: Int) -> Bool {
  if a == b { return true }
  if not a.is_empty() and a.get(0) == b.get(0) and can_become(a[1..], b[1..], pairs, allowed) {
    return true
  }

  allowed > 0 and pairs.any(((from, to)) => {
    a.starts_with(from)
      and b.starts_with(to)
      and can_become(a[from.size..], b[to.size..], pairs, allowed - 1)
  })
}

fn parts_of(model: ModelWord) -> List<Part> {
  model.map(options => Part {
    choices: Frozen.of(options.map(run => sounds.sounds_in(spelled(run)))),
    decided_by: none,
  })
}

test "matching agrees with a model that lists every sequence" (
  a: ModelWord,
  b: ModelWord,
  drawn: Pairs,
  max_per_word: VariationCount,
) {
  listed = drawn.filter(((one, other)) => one != other)
  both_ways = listed.map(((one, other)) => (joined(one), joined(other)))
    + listed.map(((one, other)) => (joined(other), joined(one)))
  expected = sequences(a).any(x => sequences(b).any(y => can_become(x, y, both_ways, max_per_word)))

  pairs = listed.map(((one, other)) => Variation { one: spelled(one), other: spelled(other) })
  leeway = Leeway(Variations { max_per_word, pairs })
  expect accepts(Pattern(parts_of(a), leeway), parts_of(b)) == expected
  expect accepts(Pattern(parts_of(b), leeway), parts_of(a)) == expected
}

test "a pattern of several words matches what any one of them would" (
  start: ModelWord,
  ends: List<ModelWord>,
  heard: ModelWord,
  drawn: Pairs,
  max_per_word: VariationCount,
) {
  pairs = drawn
    .filter(((one, other)) => one != other)
    .map(((one, other)) => Variation { one: spelled(one), other: spelled(other) })
  leeway = Leeway(Variations { max_per_word, pairs })
  several = ends.first_items(4).map(end => parts_of(start) + parts_of(end))
  pattern = Pattern.any_of(several, leeway)
  for parts in several + [parts_of(heard), parts_of(start), parts_of(start) + parts_of(heard)] {
    expect accepts(pattern, parts) == several.any(one => accepts(Pattern(one, leeway), parts))
  }
}

test "words that share a pattern don't borrow each other's parts" {
  several = ["a, b, c", "a, b", "a, b, d", "a, e, d", "f, e, c"].map(parts => word(parts))
  pattern = Pattern.any_of(several, Leeway(Variations.none_listed()))
  expect several.all(parts => accepts(pattern, parts))
  expect not accepts(pattern, word(each("a", "a, e", "a, e, c", "f, e, d", "f, b")))
}
