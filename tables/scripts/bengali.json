{
  "inherent_vowel": ["a", "o", ""],
  "consonants": {
    "ক": ["k"], "খ": ["kh"], "গ": ["g"], "ঘ": ["gh"], "ঙ": ["n"], "চ": ["c"], "ছ": ["ch"],
    "জ": ["j"], "ঝ": ["jh"], "ঞ": ["n", "n y"], "ট": ["T"], "ঠ": ["Th"], "ড": ["D"], "ঢ": ["Dh"],
    "ণ": ["N"], "ত": ["t"], "থ": ["th"], "দ": ["d"], "ধ": ["dh"], "ন": ["n"], "প": ["p"],
    "ফ": ["ph"], "ব": ["b", "v"], "ভ": ["bh"], "ম": ["m"], "য": ["j", "y"], "র": ["r"],
    "ল": ["l"], "শ": ["sh"], "ষ": ["sh"], "স": ["s"], "হ": ["h"], "জ়": ["z"], "ড়": ["D", "r"],
    "ঢ়": ["Dh", "r h"], "য়": ["y"], "ক্ষ": ["k sh", "k kh", "kh"],
    "জ্ঞ": ["g y", "j n", "g g"], "ৰ": ["r"], "ৱ": ["v"]
  },
  "vowel_signs": {
    "া": ["aa"], "ি": ["i"], "ী": ["ii"], "ু": ["u"], "ূ": ["uu"], "ৃ": ["r i", "r u"],
    "ে": ["e"], "ৈ": ["ai"], "ো": ["o"], "ৌ": ["au"], "্": [""]
  },
  "letters": {
    "অ": ["a", "o"], "আ": ["aa"], "ই": ["i"], "ঈ": ["ii"], "উ": ["u"], "ঊ": ["uu"],
    "ঋ": ["r i", "r u"], "এ": ["e"], "ঐ": ["ai"], "ও": ["o"], "ঔ": ["au"], "ঁ": ["n", ""],
    "ং": ["n", "m", "n g"], "ঃ": ["h", ""], "ৎ": ["t"], "০": ["0"], "১": ["1"], "২": ["2"],
    "৩": ["3"], "৪": ["4"], "৫": ["5"], "৬": ["6"], "৭": ["7"], "৮": ["8"], "৯": ["9"]
  }
}
