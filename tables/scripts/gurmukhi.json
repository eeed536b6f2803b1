{
  "inherent_vowel": ["a", ""],
  "consonants": {
    "ਕ": ["k"], "ਖ": ["kh"], "ਗ": ["g"], "ਘ": ["gh"], "ਙ": ["n"], "ਚ": ["c"], "ਛ": ["ch"],
    "ਜ": ["j"], "ਝ": ["jh"], "ਞ": ["n", "n y"], "ਟ": ["T"], "ਠ": ["Th"], "ਡ": ["D"], "ਢ": ["Dh"],
    "ਣ": ["N"], "ਤ": ["t"], "ਥ": ["th"], "ਦ": ["d"], "ਧ": ["dh"], "ਨ": ["n"], "ਪ": ["p"],
    "ਫ": ["ph"], "ਬ": ["b"], "ਭ": ["bh"], "ਮ": ["m"], "ਯ": ["y"], "ਰ": ["r"], "ਲ": ["l"],
    "ਵ": ["v"], "ਸ": ["s"], "ਹ": ["h"], "ਖ਼": ["kh"], "ਗ਼": ["g"], "ਜ਼": ["z"], "ਫ਼": ["f"],
    "ਲ਼": ["L"], "ਸ਼": ["sh"], "ੜ": ["D", "r"]
  },
  "vowel_signs": {
    "ਾ": ["aa"], "ਿ": ["i"], "ੀ": ["ii"], "ੁ": ["u"], "ੂ": ["uu"], "ੇ": ["e"], "ੈ": ["ai"],
    "ੋ": ["o"], "ੌ": ["au"], "੍": [""]
  },
  "letters": {
    "ਅ": ["a"], "ਆ": ["aa"], "ਇ": ["i"], "ਈ": ["ii"], "ਉ": ["u"], "ਊ": ["uu"], "ਏ": ["e"],
    "ਐ": ["ai"], "ਓ": ["o"], "ਔ": ["au"], "ਁ": ["n", ""], "ਂ": ["n", "m", "N"], "ਃ": ["h", ""],
    "ੰ": ["n", "m", "N"], "ੱ": [""], "੦": ["0"], "੧": ["1"], "੨": ["2"], "੩": ["3"], "੪": ["4"],
    "੫": ["5"], "੬": ["6"], "੭": ["7"], "੮": ["8"], "੯": ["9"]
  }
}
