{
  "inherent_vowel": ["a", "o", ""],
  "consonants": {
    "କ": ["k"], "ଖ": ["kh"], "ଗ": ["g"], "ଘ": ["gh"], "ଙ": ["n"], "ଚ": ["c"], "ଛ": ["ch"],
    "ଜ": ["j"], "ଝ": ["jh"], "ଞ": ["n", "n y"], "ଟ": ["T"], "ଠ": ["Th"], "ଡ": ["D"], "ଢ": ["Dh"],
    "ଣ": ["N"], "ତ": ["t"], "ଥ": ["th"], "ଦ": ["d"], "ଧ": ["dh"], "ନ": ["n"], "ପ": ["p"],
    "ଫ": ["ph"], "ବ": ["b", "v"], "ଭ": ["bh"], "ମ": ["m"], "ଯ": ["j", "y"], "ର": ["r"],
    "ଲ": ["l"], "ଳ": ["L"], "ଵ": ["v"], "ଶ": ["sh"], "ଷ": ["sh"], "ସ": ["s"], "ହ": ["h"],
    "ଡ଼": ["D", "r"], "ଢ଼": ["Dh", "r h"], "ୟ": ["y"], "ୱ": ["v"]
  },
  "vowel_signs": {
    "ା": ["aa"], "ି": ["i"], "ୀ": ["ii"], "ୁ": ["u"], "ୂ": ["uu"], "ୃ": ["r i", "r u"],
    "େ": ["e"], "ୈ": ["ai"], "ୋ": ["o"], "ୌ": ["au"], "୍": [""]
  },
  "letters": {
    "ଅ": ["a", "o"], "ଆ": ["aa"], "ଇ": ["i"], "ଈ": ["ii"], "ଉ": ["u"], "ଊ": ["uu"],
    "ଋ": ["r i", "r u"], "ଏ": ["e"], "ଐ": ["ai"], "ଓ": ["o"], "ଔ": ["au"], "ଁ": ["n", ""],
    "ଂ": ["n", "m", "N"], "ଃ": ["h", ""], "୦": ["0"], "୧": ["1"], "୨": ["2"], "୩": ["3"],
    "୪": ["4"], "୫": ["5"], "୬": ["6"], "୭": ["7"], "୮": ["8"], "୯": ["9"]
  }
}
