{
  "inherent_vowel": ["a", ""],
  "consonants": {
    "क": ["k"], "ख": ["kh"], "ग": ["g"], "घ": ["gh"], "ङ": ["n"], "च": ["c"], "छ": ["ch"],
    "ज": ["j"], "झ": ["jh"], "ञ": ["n", "n y"], "ट": ["T"], "ठ": ["Th"], "ड": ["D"], "ढ": ["Dh"],
    "ण": ["N"], "त": ["t"], "थ": ["th"], "द": ["d"], "ध": ["dh"], "न": ["n"], "ऩ": ["n"],
    "प": ["p"], "फ": ["ph"], "ब": ["b"], "भ": ["bh"], "म": ["m"], "य": ["y"], "र": ["r"],
    "ऱ": ["r"], "ल": ["l"], "ळ": ["L"], "ऴ": ["zh", "L"], "व": ["v"], "श": ["sh"], "ष": ["sh"],
    "स": ["s"], "ह": ["h"], "क़": ["k"], "ख़": ["kh"], "ग़": ["g"], "ज़": ["z"],
    "ड़": ["D", "r"], "ढ़": ["Dh", "r h"], "फ़": ["f"], "य़": ["y"],
    "ज्ञ": ["g y", "j n", "d n y"]
  },
  "vowel_signs": {
    "ा": ["aa"], "ि": ["i"], "ी": ["ii"], "ु": ["u"], "ू": ["uu"], "ृ": ["r i", "r u"],
    "ॅ": ["e", "a"], "ॆ": ["e"], "े": ["e"], "ै": ["ai"], "ॉ": ["o", "aa"], "ॊ": ["o"],
    "ो": ["o"], "ौ": ["au"], "्": [""]
  },
  "letters": {
    "अ": ["a"], "आ": ["aa"], "इ": ["i"], "ई": ["ii"], "उ": ["u"], "ऊ": ["uu"],
    "ऋ": ["r i", "r u"], "ऍ": ["e", "a"], "ऎ": ["e"], "ए": ["e"], "ऐ": ["ai"], "ऑ": ["o", "aa"],
    "ऒ": ["o"], "ओ": ["o"], "औ": ["au"], "ँ": ["n", ""], "ं": ["n", "m", "N"], "ः": ["h", ""],
    "ॐ": ["o m"], "०": ["0"], "१": ["1"], "२": ["2"], "३": ["3"], "४": ["4"], "५": ["5"],
    "६": ["6"], "७": ["7"], "८": ["8"], "९": ["9"]
  }
}
