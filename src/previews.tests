import format
import ./words { Passage }

// A preview's text, and then what each of its highlights marks, with "|" between. Each of `runs` is
// a highlight's first and last word.
fn shown(text: Str, runs: [(Size, Size)], length: PreviewLength) -> Text {
  marked = runs.map(((first, last)) => Highlight {
    excerpt: format.Flat(Passage(text).excerpt(first, last)),
    search: "a search",
    mention: none,
    base: none,
  })

  preview = preview_of(text, marked, length)
  chars = preview.text.char_list()
  expect chars == text.char_list()[preview.start..preview.end]
  ([preview.text] + preview.highlights.map(it => words.text_between(chars, it.start, it.end))).join(
    "|"
  )
}

test "a preview starts at most 10 characters early, and leaves spaces as they are" {
  expect shown("12345678 Ram", [(1, 1)], 20) == "12345678 Ram|Ram"
  expect shown("123456789 Ram", [(1, 1)], 20) == "123456789 Ram|Ram"
  expect shown("0123456789 Ram", [(1, 1)], 20) == "123456789 Ram|Ram"
  expect shown("a \n 🙂\t  b\r\nRam \n", [(2, 2)], 20) == " \n 🙂\t  b\r\nRam \n|Ram"
}

test "a highlight that begins at a preview's end isn't in it" {
  text = "Ram and his brother Shyam"
  expect shown(text, [(0, 0), (4, 4)], 20) == "Ram and his brother |Ram"
  expect shown(text, [(0, 0), (4, 4)], 21) == "Ram and his brother S|Ram|S"
}

test "a preview ends early rather than cut a highlight between a letter and its sign" {
  text = "Ram and the bus to सीतापुर"
  runs: List<(Size, Size)> = [(0, 0), (5, 5)]
  expect shown(text, runs, 20) == "Ram and the bus to |Ram"
  expect shown(text, runs, 21) == "Ram and the bus to सी|Ram|सी"
  expect shown(text, runs, 22) == "Ram and the bus to सी|Ram|सी"
  expect shown(text, runs, 23) == "Ram and the bus to सीता|Ram|सीता"
}

test "a letter stays with all of its marks, whatever joiners are among them" {
  letter = each("ज\u{93c}िं", "क\u{200d}ि", "क\u{200b}\u{200c}ि", "க\u{bc6}\u{bbe}", "a\u{304}", "क्")
  stem = "k".repeat(19)
  for length in 20..19 + letter.char_count() {
    expect shown("{stem}{letter}k", [(0, 0)], length) == "{stem}|{stem}"
  }

  expect shown("{stem}{letter}k", [(0, 0)], 19 + letter.char_count())
    == "{stem}{letter}|{stem}{letter}"
}

test "a joiner that leads to no mark doesn't shorten a preview" {
  stem = "k".repeat(20)
  expect shown(stem + each("\u{ad}k", "\u{200d}", "\u{200b} k"), [(0, 0)], 20) == "{stem}|{stem}"
}

test "highlights that overlap are cut at the same place" {
  expect shown("Buses leave for नवी मुंबई", [(3, 4), (4, 4)], 20) == "leave for नवी मुंबई|नवी मुंबई|मुंबई"
  expect shown("Buses leave for नवीन कोल्हापूर", [(3, 4), (4, 4)], 20)
    == "leave for नवीन कोल्|नवीन कोल्|कोल्"
}

test "outside its highlights, a preview starts and ends just where its limits are" {
  expect shown("सीता goes to Ram and सीता", [(3, 3)], 21) == "\u{93e} goes to Ram and सीत|Ram"
}

test "a first letter whose marks don't fit is left out, though that leaves no highlight" {
  heavy = "क" + "\u{901}".repeat(20)
  expect shown("to {heavy}", [(1, 1)], 23) == "to "
  expect shown(heavy, [(0, 0)], 20) == ""
  expect shown(heavy, [(0, 0)], 21) == "{heavy}|{heavy}"
}
