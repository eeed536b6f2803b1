import random { Rng }
import server/store
import ./budget { Work }
import ./samples
import ./sieve { Sieve }
import ./tables { EndingList, Exceptions }

// Takes each exception's spelling and reading, and each ending and its replacement.
fn sample_matcher(exceptions: [(Text, Text)] = [], endings: [(Text, Text)] = []) -> Matcher {
  var listed: Exceptions = store.Table()
  for (spelling, reading) in exceptions { listed.put(spelling, [reading]) }
  matcher_with(listed, endings)
}

fn matcher_with(exceptions: Exceptions, endings: [(Text, Text)] = []) -> Matcher {
  var shortener = Shortener { lists: store.Table(), exceptions: copy exceptions }
  for i, (ending, replacement) in endings {
    shortener.lists.put("{i}", EndingList { endings: Map.of_pairs([(ending, [replacement])]) })
  }

  Matcher(samples.speller(copy exceptions), samples.leeway(), shortener)
}

fn first_in(index: [Text], from: Str) -> Text? { index.get(index.partition_point(it => it < from)) }

fn found_in(matcher: Matcher, wanted: Str, text: Str) -> Phrase {
  index = words.spellings_in(text).sorted()
  var budget = Budget.unlimited()
  matcher.look_up(words.spellings_in(wanted), edit budget, from => first_in(index, from))
}

test "a phrase is found where its words come together and in order" {
  text = "नगर राम, राम नगर ram"
  phrase = found_in(sample_matcher(), "Ram Nagar", text)
  spellings = words.spellings_in(text)
  expect [0, 1, 2, 3, 4, 5].filter(at => phrase.is_at(spellings, at)) == [2]
  expect phrase.rarest_word(word => spellings.count(it => it == word)).keys() == ["नगर"]
}

test "an exception is found by its own reading, and not by the tables'" {
  var matcher = sample_matcher()
  text = "Lucknow लखनऊ लुकनोव"
  expect found_in(matcher, "लखनऊ", text).words == [Set.of(["लखनऊ"])]
  matcher = sample_matcher([("lucknow", "l a kh n a uu")])
  expect found_in(matcher, "लखनऊ", text).words == [Set.of(["लखनऊ", "lucknow"])]
  expect found_in(matcher, "लुकनोव", text).words == [Set.of(["लुकनोव"])]
}

test "an exception is found by any of its readings, among others that share or begin with them" {
  var listed: Exceptions = store.Table()
  listed.put("w", ["k", "k h", "kh"])
  listed.put("x", ["", "k aa", "kh aa", "kh aa"])
  listed.put("y", ["kh aa"])
  listed.put("z", ["kh aa m", "khaa"])
  matcher = matcher_with(listed)
  expect found_in(matcher, "खा", "w x y z").words == [Set.of(["x", "y"])]
}

test "a lookup visits few of the index's words" {
  letters = ["a", "k", "m", "p", "r", "u"]
  var index: List<Text> = [""], visits = 0, budget = Budget.unlimited()
  for _ in 0..6 {
    index = index.flat_map(start => letters.map(letter => start + letter))
  }

  phrase = sample_matcher().look_up(["रामपुर"], edit budget, from => {
    visits += 1
    first_in(index, from)
  })

  expect phrase.words == [Set.of(["rampur"])] and index.size > 40_000 and visits < 400
}

test "a lookup jumps over characters that are in no table, and still finds its own" {
  index = List.filled_by(10_000, i => "{Char.of(u32(0x4e00 + i)) else panic("it's Chinese")}")
  var visits = 0, budget = Budget.unlimited()
  phrase = sample_matcher().look_up(["仁"], edit budget, from => {
    visits += 1
    first_in(index, from)
  })

  expect phrase.words == [Set.of(["仁"])] and visits < 10
}

test "a lookup stops once its budget is spent, among the words or the exceptions" {
  index = List.filled_by(50, i => "k{"\u{94d}".repeat(i)}x")
  matcher = sample_matcher(List.filled_by(50, i => ("y{i}", "k")), [("x", "")])
  var visits = 0
  var budget = Budget(each(Work { bytes: 0, steps: 1 << 40 }, Work { bytes: 1 << 40, steps: 0 }))
  _ = matcher.look_up(["k"], edit budget, from => {
    visits += 1
    first_in(index, from)
  })

  _ = matcher.forms_of("k", edit budget, from => {
    visits += 1
    first_in(index, from)
  })

  expect visits == 1 and budget.is_spent()
}

test "walks and a sieve are charged alike for each spelling and base that they read" {
  (matcher, index) = (sample_matcher(endings: [("m", "")]), words.spellings_in("ram"))
  var walked = Budget.unlimited(), sieved = Budget.unlimited()
  _ = matcher.look_up(["ram"], edit walked, from => first_in(index, from))
  _ = matcher.forms_of("ram", edit walked, from => first_in(index, from))
  var sieve = Sieve(matcher, [["ram"]])
  sieve.sift(matcher, "ram", edit sieved)

  // Both walks read "ram", and the second reads its base "ra" too.
  expect walked.spent.bytes == 19 + 19 + 18 and sieved.spent.bytes == walked.spent.bytes
}

// What a sieve finds for the word, even with a budget that's soon spent.
fn sifted(matcher: Matcher, wanted: Str, index: [Text]) -> (Phrase, Forms) {
  var sieve = Sieve(matcher, [[wanted, "other"], [wanted]])
  var budget = Budget(Work { bytes: 0, steps: 0 })
  for word in index { sieve.sift(matcher, word, edit budget) }

  sieve.found_for([wanted])
}

// Few enough that words often match, and some are the start of a longer letter.
table Piece | text: Str {
  a         | "a"
  c         | "c"
  h         | "h"
  j         | "j"
  alif      | "ا"
  village   | "村"
  ca        | "च"
  ja        | "ज"
  nya       | "ञ"
  aa        | "ा"
  virama    | "\u{94d}"
}

type Sound = a | aa | c | j
type Said = List<Sound> where it.size <= 3
type Drawn = List<Piece> where 1 <= it.size <= 4

fn spelled(pieces: Drawn) -> Text { pieces.map(piece => piece.text).join("") }

test "jumping ahead finds just what trying every word would" (
  wanted: Drawn,
  others: List<Drawn>,
  exceptions: List<(Drawn, Said)>,
) {
  matcher = sample_matcher(exceptions.map(((word, said)) => {
    (spelled(word), said.map(sound => sound.name).join(" "))
  }))

  index = (others + [wanted] + exceptions.map(it => it.0)).map(word => spelled(word)).sorted()

  pattern = Pattern(matcher.speller.pronounce(spelled(wanted)), matcher.leeway)
  expected = index.filter(word => matching.accepts(pattern, matcher.speller.pronounce(word)))
  var budget = Budget.unlimited()
  found = matcher.look_up([spelled(wanted)], edit budget, from => first_in(index, from))
  expect found.words == [Set.of(expected)] and expected.has(spelled(wanted))
  expect sifted(matcher, spelled(wanted), index).0 == found
}

fn forms_in(matcher: Matcher, wanted: Str, text: Str) -> List<Text> {
  index = words.spellings_in(text).sorted()
  var budget = Budget.unlimited()
  matcher.forms_of(words.spelling_of(wanted), edit budget, from => first_in(index, from)).keys()
}

test "a form is found behind words that start as it does, even if its base is an exception" {
  matcher = sample_matcher([("lucknow", "l a kh n a uu")], [("xyz", ""), ("ppp", "ow")])
  expect forms_in(matcher, "राम", "ram ramxa ramxya ramxyz ramxyzxyz ramxz") == ["ramxyz"]
  expect forms_in(matcher, "लखनऊ", "lua lucka luckna lucknppp lucknowxyz")
    == ["lucknowxyz", "lucknppp"]
}

test "a base of over 64 characters matches nothing" {
  matcher = sample_matcher(endings: [("x", "kk")])
  text = "{"k".repeat(62)}x {"k".repeat(63)}x"
  expect forms_in(matcher, "k".repeat(64), text) == ["{"k".repeat(62)}x"]
}

test "a form is found when its replacement merges with a letter, or moves before a sign" {
  (wanted, replacement, others, form) = each<(Text, Text, Text, Text)>(
    ("க\u{bca}", "\u{bbe}", "க\u{bc6}a", "க\u{bc6}x"),
    ("서울", "\u{11af}", "서가 서우a", "서우x"),
    ("\u{1ead}", "\u{323}", "\u{e0} \u{e2}a", "\u{e2}x"),
    ("क\u{94d}\u{951}", "\u{94d}", "क\u{951}a", "क\u{951}x"),
  )

  matcher = sample_matcher(endings: [("x", replacement)])
  expect forms_in(matcher, wanted, "{others} {form}") == [form]
}

test "a lookup of forms visits few of the index's words too" {
  var index: List<Text> = [""], visits = 0, budget = Budget.unlimited()
  for _ in 0..6 {
    index = index.flat_map(start => ["a", "k", "m", "p", "r", "u"].map(it => start + it))
  }

  index += List.filled_by(10_000, i => "{Char.of(u32(0x4e00 + i)) else panic("it's Chinese")}")

  matcher = sample_matcher(endings: [("pur", ""), ("kkk", "m"), ("\u{9be}র", "\u{9be}")])
  forms = matcher.forms_of("राम", edit budget, from => {
    visits += 1
    first_in(index, from)
  })

  expect forms.keys() == ["raakkk", "ramkkk", "rampur", "rrakkk"] and visits < 400
}

// In each of these, some characters merge or change places, or are in no table.
const awkward = [
  "achj村",
  "ac\u{304}\u{323}\u{302}",
  "नक\u{93c}\u{94d}\u{951}",
  "a우가\u{11af}\u{1100}",
  "கம\u{bc6}\u{bbe}\u{bcd}",
]

fn draw(edit rng: Rng, chars: Str, fewest: Int, most: Int) -> Text {
  all = chars.char_list()
  List.filled_by(fewest + rng.below(most - fewest + 1), _ => "{all[rng.below(all.size)]}").join("")
}

fn forms_by_trying(matcher: Matcher, wanted: Str, index: [Text]) -> Forms {
  pattern = Pattern(matcher.speller.pronounce(wanted), matcher.leeway)
  var forms = Forms()
  for word in index {
    alike = matcher.shortener.bases_of(word)
      .filter(base => matching.accepts(pattern, matcher.speller.pronounce(base)))
    if not alike.is_empty() { forms[word] = alike }
  }

  forms
}

// Generated lists seldom have a word with an ending, so this draws its own.
test "jumping ahead finds just the forms that trying every word would" {
  set_time_limit(120s)
  var rng = random.new(1), budget = Budget.unlimited()
  for round in 0..200 {
    chars = awkward[round % awkward.size]
    endings = List.filled_by(4, _ => (draw(edit rng, chars, 1, 3), draw(edit rng, chars, 0, 2)))
    text = List.filled_by(
      200,
      _ => draw(edit rng, chars, 1, 3) + endings[rng.below(4)].0 + draw(edit rng, chars, 0, 1),
    )
    index = words.spellings_in(text.join(" ")).sorted()
    shortener = sample_matcher([], endings).shortener
    bases = index.flat_map(word => shortener.bases_of(word)) + index
    expect bases.all(base => words.spellings_in(base) == [base])  // So each can be rejected.
    some_bases = List.filled_by(8, _ => bases[rng.below(bases.size)])
    matcher = sample_matcher(some_bases[..3].map(base => (base, "a")), endings)
    for wanted in some_bases {
      expected = forms_by_trying(matcher, wanted, index)
      expect matcher.forms_of(wanted, edit budget, from => first_in(index, from)) == expected
      expect sifted(matcher, wanted, index).1 == expected
    }
  }
}
