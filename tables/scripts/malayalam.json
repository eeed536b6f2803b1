{
  "inherent_vowel": ["a"],
  "consonants": {
    "ക": ["k", "g"], "ഖ": ["kh"], "ഗ": ["g"], "ഘ": ["gh"], "ങ": ["n"], "ച": ["c"], "ഛ": ["ch"],
    "ജ": ["j"], "ഝ": ["jh"], "ഞ": ["n", "n y"], "ട": ["T", "D"], "ഠ": ["Th"], "ഡ": ["D"],
    "ഢ": ["Dh"], "ണ": ["N"], "ത": ["t", "d"], "ഥ": ["th"], "ദ": ["d"], "ധ": ["dh"], "ന": ["n"],
    "ഩ": ["n"], "പ": ["p", "b"], "ഫ": ["ph"], "ബ": ["b"], "ഭ": ["bh"], "മ": ["m"], "യ": ["y"],
    "ര": ["r"], "റ": ["r"], "ല": ["l"], "ള": ["L"], "ഴ": ["zh", "L"], "വ": ["v"], "ശ": ["sh"],
    "ഷ": ["sh"], "സ": ["s"], "ഹ": ["h"], "റ്റ": ["T", "T T"], "ന്റ": ["n T", "n D"],
    "ങ്ങ": ["n g", "n n"]
  },
  "vowel_signs": {
    "ാ": ["aa"], "ി": ["i"], "ീ": ["ii"], "ു": ["u"], "ൂ": ["uu"], "ൃ": ["r i", "r u"],
    "െ": ["e"], "േ": ["e"], "ൈ": ["ai"], "ൊ": ["o"], "ോ": ["o"], "ൌ": ["au"], "്": [""],
    "ൗ": ["au"]
  },
  "letters": {
    "അ": ["a"], "ആ": ["aa"], "ഇ": ["i"], "ഈ": ["ii"], "ഉ": ["u"], "ഊ": ["uu"],
    "ഋ": ["r i", "r u"], "എ": ["e"], "ഏ": ["e"], "ഐ": ["ai"], "ഒ": ["o"], "ഓ": ["o"],
    "ഔ": ["au"], "ഁ": ["n", ""], "ം": ["n", "m", "N"], "ഃ": ["h", ""], "ൺ": ["N"], "ൻ": ["n"],
    "ർ": ["r"], "ൽ": ["l"], "ൾ": ["L"], "ൿ": ["k"], "൦": ["0"], "൧": ["1"], "൨": ["2"],
    "൩": ["3"], "൪": ["4"], "൫": ["5"], "൬": ["6"], "൭": ["7"], "൮": ["8"], "൯": ["9"]
  }
}
