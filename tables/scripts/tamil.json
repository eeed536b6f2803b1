{
  "inherent_vowel": ["a"],
  "consonants": {
    "க": ["k", "g", "kh", "gh", "h"], "ங": ["n"], "ச": ["c", "s", "j", "ch", "sh"], "ஜ": ["j"],
    "ஞ": ["n", "n y"], "ட": ["T", "D", "Th", "Dh"], "ண": ["N"], "த": ["t", "d", "th", "dh"],
    "ந": ["n"], "ன": ["n"], "ப": ["p", "b", "ph", "bh"], "ம": ["m"], "ய": ["y"], "ர": ["r"],
    "ற": ["r", "T"], "ல": ["l"], "ள": ["L"], "ழ": ["zh", "L"], "வ": ["v"], "ஶ": ["sh"],
    "ஷ": ["sh"], "ஸ": ["s"], "ஹ": ["h"], "ஃப": ["f"]
  },
  "vowel_signs": {
    "ா": ["aa"], "ி": ["i"], "ீ": ["ii"], "ு": ["u"], "ூ": ["uu"], "ெ": ["e"], "ே": ["e"],
    "ை": ["ai"], "ொ": ["o"], "ோ": ["o"], "ௌ": ["au"], "்": [""]
  },
  "letters": {
    "அ": ["a"], "ஆ": ["aa"], "இ": ["i"], "ஈ": ["ii"], "உ": ["u"], "ஊ": ["uu"], "எ": ["e"],
    "ஏ": ["e"], "ஐ": ["ai"], "ஒ": ["o"], "ஓ": ["o"], "ஔ": ["au"], "ஂ": ["n", "m", "N"],
    "ஃ": ["h", "k"], "௦": ["0"], "௧": ["1"], "௨": ["2"], "௩": ["3"], "௪": ["4"], "௫": ["5"],
    "௬": ["6"], "௭": ["7"], "௮": ["8"], "௯": ["9"]
  }
}
