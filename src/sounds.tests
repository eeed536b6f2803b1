import json
import server/store

fn speller() -> Speller {
  var exceptions: Exceptions = store.Table()
  exceptions.put("shs", ["z", "s s"])
  var speller = Speller(exceptions)
  speller.add_script(json.decode<Script>("""
    \{
      "inherent_vowel": ["a", ""],
      "consonants": \{"क": ["k"], "म": ["m"], "ज": ["j"], "ज़": ["z"], "ज्ञ": ["g y", "j n"]},
      "vowel_signs": \{"ा": ["aa"], "\u{094d}": [""]},
      "letters": \{"आ": ["aa"], "\u{0902}": ["n", "m"]}
    }
    """))
  speller.add_script(Script { letters: Map.of_pairs([("S", ["s"]), ("sh", ["sh"])]) })
  speller
}

// Shows each part's choices, as in "k, a|".
fn said(spelling: Str) -> Text {
  parts = speller().pronounce(spelling)
  parts.map(part => part.choices.map(sounds => sounds.join(" ")).join("|")).join(", ")
}

test "a consonant has the inherent vowel, unless a vowel sign or a virama follows" {
  expect said("कम") == "k, a|, m, a|"
  expect said("काम") == "k, aa, m, a|"
  expect said("क्मा") == "k, , m, aa"
  expect said("कंआ") == "k, a|, n|m, aa"
}

test "the longest letter wins" {
  expect said("ज्ञा") == "g y|j n, aa"
  expect said("ज्मा") == "j, , m, aa"
  expect said("ज\u{93c}ा") == "z, aa"
  expect said("ssh") == "s, sh"
}

test "an exception replaces the tables' reading of that whole word alone" {
  expect said("shs") == "z|s s"
  expect said("shss") == "sh, s, s"
}

test "a character that's in no table stands for itself" { expect said("क村7") == "k, a|, 村, 7" }

table Piece | text: Str {
  ka        | "क"
  ja        | "ज"
  nya       | "ञ"
  aa        | "ा"
  virama    | "\u{094d}"
  s         | "s"
  h         | "h"
}

test "a part doesn't depend on what comes after the bytes that decided it" (
  start: List<Piece>,
  other_end: List<Piece>,
) {
  spelling = start.map(piece => piece.text).join("")
  parts = speller().pronounce_by_tables(spelling)
  for at, part in parts {
    size = part.decided_by else continue
    other = spelling[..size] + other_end.map(piece => piece.text).join("")
    expect speller().pronounce_by_tables(other)[..=at] == parts[..=at]
  }
}
