{
  "inherent_vowel": ["a", ""],
  "consonants": {
    "ક": ["k"], "ખ": ["kh"], "ગ": ["g"], "ઘ": ["gh"], "ઙ": ["n"], "ચ": ["c"], "છ": ["ch"],
    "જ": ["j"], "ઝ": ["jh", "z"], "ઞ": ["n", "n y"], "ટ": ["T"], "ઠ": ["Th"], "ડ": ["D"],
    "ઢ": ["Dh"], "ણ": ["N"], "ત": ["t"], "થ": ["th"], "દ": ["d"], "ધ": ["dh"], "ન": ["n"],
    "પ": ["p"], "ફ": ["ph"], "બ": ["b"], "ભ": ["bh"], "મ": ["m"], "ય": ["y"], "ર": ["r"],
    "લ": ["l"], "ળ": ["L"], "વ": ["v"], "શ": ["sh"], "ષ": ["sh"], "સ": ["s"], "હ": ["h"],
    "જ઼": ["z"], "ફ઼": ["f"], "જ્ઞ": ["g y", "g n", "j n"]
  },
  "vowel_signs": {
    "ા": ["aa"], "િ": ["i"], "ી": ["ii"], "ુ": ["u"], "ૂ": ["uu"], "ૃ": ["r i", "r u"],
    "ૅ": ["e", "a"], "ે": ["e"], "ૈ": ["ai"], "ૉ": ["o", "aa"], "ો": ["o"], "ૌ": ["au"],
    "્": [""]
  },
  "letters": {
    "અ": ["a"], "આ": ["aa"], "ઇ": ["i"], "ઈ": ["ii"], "ઉ": ["u"], "ઊ": ["uu"],
    "ઋ": ["r i", "r u"], "ઍ": ["e", "a"], "એ": ["e"], "ઐ": ["ai"], "ઑ": ["o", "aa"], "ઓ": ["o"],
    "ઔ": ["au"], "ઁ": ["n", ""], "ં": ["n", "m", "N"], "ઃ": ["h", ""], "૦": ["0"], "૧": ["1"],
    "૨": ["2"], "૩": ["3"], "૪": ["4"], "૫": ["5"], "૬": ["6"], "૭": ["7"], "૮": ["8"],
    "૯": ["9"]
  }
}
