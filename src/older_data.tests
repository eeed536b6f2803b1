import ./words { Passage }

test "a mention that was saved when a zero-width space ended a word keeps its name" {
  mentions =
    [(2, 3), (5, 5)].map(((first, last)) => NumberedMention { first, last, addressee: :unknown })
  text = "पु\u{200b}लिस @Ram_Rao\u{200b}ji @Sita"
  passage = Passage(text)
  expect placed(renumbered(mentions, text), text).map(it => it.excerpt_in(passage).text)
    == ["Ram_Rao\u{200b}ji", "Sita"]
}

test "saved numbers count a keycap, ℹ and joiners as parts of words" {
  text = "\u{93e} 1\u{fe0f}\u{20e3}a, \u{200b}ℹ\u{200b}सीता_\u{3164}"
  expect numbered_words(text).map(it => (it.start, it.end)) == [(2, 6), (9, 15), (16, 17)]
}
