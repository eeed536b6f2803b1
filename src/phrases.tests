import server/store
import ./samples
import ./tables { Exceptions }

// Takes each exception's spelling and reading.
fn sample_matcher(exceptions: [(Text, Text)] = []) -> Matcher {
  var listed: Exceptions = store.Table()
  for (spelling, reading) in exceptions { listed.put(spelling, [reading]) }
  Matcher(samples.speller(listed), samples.leeway())
}

fn first_in(index: [Text], from: Str) -> Text? { index.get(index.partition_point(it => it < from)) }

fn found_in(matcher: Matcher, wanted: Str, text: Str) -> Phrase {
  index = words.spellings_in(text).sorted()
  matcher.look_up(words.spellings_in(wanted), from => first_in(index, from))
}

test "a phrase is found where its words come together and in order" {
  text = "नगर राम, राम नगर ram"
  phrase = found_in(sample_matcher(), "Ram Nagar", text)
  spellings = words.spellings_in(text)
  expect [0, 1, 2, 3, 4, 5].filter(at => phrase.is_at(spellings, at)) == [2]
  expect phrase.rarest_word(word => spellings.count(it => it == word)).keys() == ["नगर"]
}

test "an exception is found by its own reading, and not by the tables'" {
  var matcher = sample_matcher()
  text = "Lucknow लखनऊ लुकनोव"
  expect found_in(matcher, "लखनऊ", text).words == [Set.of(["लखनऊ"])]
  matcher = sample_matcher([("lucknow", "l a kh n a uu")])
  expect found_in(matcher, "लखनऊ", text).words == [Set.of(["लखनऊ", "lucknow"])]
  expect found_in(matcher, "लुकनोव", text).words == [Set.of(["लुकनोव"])]
}

test "an exception is found by any of its readings, among others that share or begin with them" {
  var listed: Exceptions = store.Table()
  listed.put("w", ["k", "k h", "kh"])
  listed.put("x", ["", "k aa", "kh aa", "kh aa"])
  listed.put("y", ["kh aa"])
  listed.put("z", ["kh aa m", "khaa"])
  matcher = Matcher(samples.speller(listed), samples.leeway())
  expect found_in(matcher, "खा", "w x y z").words == [Set.of(["x", "y"])]
}

test "a lookup visits few of the index's words" {
  letters = ["a", "k", "m", "p", "r", "u"]
  var index: List<Text> = [""], visits = 0
  for _ in 0..6 {
    index = index.flat_map(start => letters.map(letter => start + letter))
  }

  phrase = sample_matcher().look_up(["रामपुर"], from => {
    visits += 1
    first_in(index, from)
  })

  expect phrase.words == [Set.of(["rampur"])] and index.size > 40_000 and visits < 400
}

test "a lookup jumps over characters that are in no table, and still finds its own" {
  index = List.filled_by(10_000, i => "{Char.of(u32(0x4e00 + i)) else panic("it's Chinese")}")
  var visits = 0
  phrase = sample_matcher().look_up(["仁"], from => {
    visits += 1
    first_in(index, from)
  })

  expect phrase.words == [Set.of(["仁"])] and visits < 10
}

// Few enough that words often match, and some are the start of a longer letter.
table Piece | text: Str {
  a         | "a"
  c         | "c"
  h         | "h"
  j         | "j"
  alif      | "ا"
  village   | "村"
  ca        | "च"
  ja        | "ज"
  nya       | "ञ"
  aa        | "ा"
  virama    | "\u{94d}"
}

type Sound = a | aa | c | j
type Said = List<Sound> where it.size <= 3
type Drawn = List<Piece> where 1 <= it.size <= 4

fn spelled(pieces: Drawn) -> Text { pieces.map(piece => piece.text).join("") }

test "jumping ahead finds just what trying every word would" (
  wanted: Drawn,
  others: List<Drawn>,
  exceptions: List<(Drawn, Said)>,
) {
  matcher = sample_matcher(exceptions.map(((word, said)) => {
    (spelled(word), said.map(sound => sound.name).join(" "))
  }))

  index = (others + [wanted] + exceptions.map(it => it.0)).map(word => spelled(word)).sorted()

  pattern = Pattern(matcher.speller.pronounce(spelled(wanted)), matcher.leeway)
  expected = index.filter(word => pattern.judge(matcher.speller.pronounce(word)) is :alike)
  found = matcher.look_up([spelled(wanted)], from => first_in(index, from))
  expect found.words == [Set.of(expected)] and expected.has(spelled(wanted))
}
