{
  "inherent_vowel": ["a"],
  "consonants": {
    "క": ["k"], "ఖ": ["kh"], "గ": ["g"], "ఘ": ["gh"], "ఙ": ["n"], "చ": ["c"], "ఛ": ["ch"],
    "జ": ["j"], "ఝ": ["jh"], "ఞ": ["n", "n y"], "ట": ["T"], "ఠ": ["Th"], "డ": ["D"], "ఢ": ["Dh"],
    "ణ": ["N"], "త": ["t"], "థ": ["th"], "ద": ["d"], "ధ": ["dh"], "న": ["n"], "ప": ["p"],
    "ఫ": ["ph"], "బ": ["b"], "భ": ["bh"], "మ": ["m"], "య": ["y"], "ర": ["r"], "ఱ": ["r"],
    "ల": ["l"], "ళ": ["L"], "ఴ": ["zh", "L"], "వ": ["v"], "శ": ["sh"], "ష": ["sh"], "స": ["s"],
    "హ": ["h"]
  },
  "vowel_signs": {
    "ా": ["aa"], "ి": ["i"], "ీ": ["ii"], "ు": ["u"], "ూ": ["uu"], "ృ": ["r i", "r u"],
    "ె": ["e"], "ే": ["e"], "ై": ["ai"], "ొ": ["o"], "ో": ["o"], "ౌ": ["au"], "్": [""]
  },
  "letters": {
    "అ": ["a"], "ఆ": ["aa"], "ఇ": ["i"], "ఈ": ["ii"], "ఉ": ["u"], "ఊ": ["uu"],
    "ఋ": ["r i", "r u"], "ఎ": ["e"], "ఏ": ["e"], "ఐ": ["ai"], "ఒ": ["o"], "ఓ": ["o"],
    "ఔ": ["au"], "ఁ": ["n", ""], "ం": ["n", "m", "N"], "ః": ["h", ""], "౦": ["0"], "౧": ["1"],
    "౨": ["2"], "౩": ["3"], "౪": ["4"], "౫": ["5"], "౬": ["6"], "౭": ["7"], "౮": ["8"],
    "౯": ["9"]
  }
}
