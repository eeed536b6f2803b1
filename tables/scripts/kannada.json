{
  "inherent_vowel": ["a", ""],
  "consonants": {
    "ಕ": ["k"], "ಖ": ["kh"], "ಗ": ["g"], "ಘ": ["gh"], "ಙ": ["n"], "ಚ": ["c"], "ಛ": ["ch"],
    "ಜ": ["j"], "ಝ": ["jh"], "ಞ": ["n", "n y"], "ಟ": ["T"], "ಠ": ["Th"], "ಡ": ["D"], "ಢ": ["Dh"],
    "ಣ": ["N"], "ತ": ["t"], "ಥ": ["th"], "ದ": ["d"], "ಧ": ["dh"], "ನ": ["n"], "ಪ": ["p"],
    "ಫ": ["ph"], "ಬ": ["b"], "ಭ": ["bh"], "ಮ": ["m"], "ಯ": ["y"], "ರ": ["r"], "ಱ": ["r"],
    "ಲ": ["l"], "ಳ": ["L"], "ವ": ["v"], "ಶ": ["sh"], "ಷ": ["sh"], "ಸ": ["s"], "ಹ": ["h"],
    "ಜ಼": ["z"], "ಫ಼": ["f"]
  },
  "vowel_signs": {
    "ಾ": ["aa"], "ಿ": ["i"], "ೀ": ["ii"], "ು": ["u"], "ೂ": ["uu"], "ೃ": ["r i", "r u"],
    "ೆ": ["e"], "ೇ": ["e"], "ೈ": ["ai"], "ೊ": ["o"], "ೋ": ["o"], "ೌ": ["au"], "್": [""]
  },
  "letters": {
    "ಅ": ["a"], "ಆ": ["aa"], "ಇ": ["i"], "ಈ": ["ii"], "ಉ": ["u"], "ಊ": ["uu"],
    "ಋ": ["r i", "r u"], "ಎ": ["e"], "ಏ": ["e"], "ಐ": ["ai"], "ಒ": ["o"], "ಓ": ["o"],
    "ಔ": ["au"], "ಁ": ["n", ""], "ಂ": ["n", "m", "N"], "ಃ": ["h", ""], "೦": ["0"], "೧": ["1"],
    "೨": ["2"], "೩": ["3"], "೪": ["4"], "೫": ["5"], "೬": ["6"], "೭": ["7"], "೮": ["8"],
    "೯": ["9"]
  }
}
