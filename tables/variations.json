{
  "max_per_word": 2,
  "pairs": [
    {"one": "a", "other": "aa"}, {"one": "i", "other": "ii"}, {"one": "u", "other": "uu"},
    {"one": "ai", "other": "a y"}, {"one": "ai", "other": "a ii"}, {"one": "au", "other": "a v"},
    {"one": "v", "other": "b"}, {"one": "s", "other": "sh"}, {"one": "j", "other": "z"},
    {"one": "ph", "other": "f"}, {"one": "n", "other": "N"}, {"one": "l", "other": "L"},
    {"one": "c ch", "other": "ch"}, {"one": "t th", "other": "th"},
    {"one": "d dh", "other": "dh"}, {"one": "k kh", "other": "kh"}, {"one": "k k", "other": "k"},
    {"one": "g g", "other": "g"}, {"one": "c c", "other": "c"}, {"one": "j j", "other": "j"},
    {"one": "T T", "other": "T"}, {"one": "D D", "other": "D"}, {"one": "N N", "other": "N"},
    {"one": "t t", "other": "t"}, {"one": "d d", "other": "d"}, {"one": "n n", "other": "n"},
    {"one": "p p", "other": "p"}, {"one": "b b", "other": "b"}, {"one": "m m", "other": "m"},
    {"one": "y y", "other": "y"}, {"one": "r r", "other": "r"}, {"one": "l l", "other": "l"},
    {"one": "L L", "other": "L"}, {"one": "v v", "other": "v"}, {"one": "s s", "other": "s"},
    {"one": "ai", "other": "aa y"}, {"one": "a n a", "other": "n a"},
    {"one": "a l a", "other": "l a"}
  ]
}
