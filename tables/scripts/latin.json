{
  "letters": {
    "a": ["a", "aa"], "aa": ["aa"], "ai": ["ai", "a i", "aa i", "aa ii", "a ii"],
    "au": ["au", "a u", "aa u", "a uu"], "e": ["e"], "ee": ["ii"], "ei": ["e", "ai", "e i"],
    "i": ["i", "ii"], "ii": ["ii"], "o": ["o"], "oo": ["uu", "u"], "ou": ["au", "uu"],
    "ow": ["au", "o v"], "u": ["u", "uu"], "uu": ["uu"], "y": ["y", "i", "ii"], "b": ["b"],
    "bh": ["bh"], "c": ["k", "c", "s"], "cch": ["c c", "c ch"], "ch": ["c", "ch"], "chh": ["ch"],
    "ck": ["k", "k k"], "d": ["d", "D"], "dh": ["dh", "Dh", "d"], "f": ["f", "ph"], "g": ["g"],
    "gh": ["gh"], "h": ["h"], "j": ["j"], "jh": ["jh"], "k": ["k"], "kh": ["kh"],
    "l": ["l", "L"], "m": ["m"], "n": ["n", "N"], "p": ["p"], "ph": ["ph", "f"], "q": ["k"],
    "r": ["r"], "rh": ["r h", "Dh"], "s": ["s"], "sh": ["sh"], "t": ["t", "T"],
    "th": ["th", "Th", "t"], "v": ["v"], "w": ["v"], "x": ["k s", "k sh"], "z": ["z", "j"],
    "zh": ["zh"], "ā": ["aa"], "ē": ["e"], "ī": ["ii"], "ō": ["o"], "ū": ["uu"], "ḍ": ["D"],
    "ḍh": ["Dh"], "ḥ": ["h"], "ḷ": ["L"], "ṃ": ["n", "m"], "ṅ": ["n"], "ñ": ["n", "n y"],
    "ṇ": ["N"], "ṛ": ["r i", "r u", "D"], "ś": ["sh"], "ṣ": ["sh"], "ṭ": ["T"], "ṭh": ["Th"],
    "0": ["0"], "1": ["1"], "2": ["2"], "3": ["3"], "4": ["4"], "5": ["5"], "6": ["6"],
    "7": ["7"], "8": ["8"], "9": ["9"]
  }
}
