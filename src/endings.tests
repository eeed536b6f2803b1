import json
import server/scenarios { anonymous }
import server/store
import ./helpers { log_in, with_endings }
import ./tables { EndingList }

fn shortener(lists: [Str]) -> Shortener {
  var made = Shortener { lists: store.Table(), exceptions: store.Table() }
  for i, endings in lists {
    made.lists.put("{i}", json.decode<EndingList>("\{\"endings\":{endings}}"))
  }

  made
}

test "every ending that fits counts, from every list, and each base comes once" {
  lists = shortener([`{"s":["","x"],"es":["e",""]}`, `{"S":["y",""],"oes":["a"]}`])
  expect lists.bases_of("goes") == ["ga", "go", "goe", "goex", "goey"]
  expect lists.bases_of("es") == ["e", "ex", "ey"]
  expect lists.bases_of("s").is_empty() and lists.bases_of("so").is_empty()
}

test "a word of over 64 characters has no bases, and the longest ending fits" {
  lists = shortener([`{"abcdefghijklmnop":["Q"]}`])
  expect lists.bases_of("क".repeat(48) + "abcdefghijklmnop") == ["क".repeat(48) + "q"]
  expect lists.bases_of("क".repeat(49) + "abcdefghijklmnop").is_empty()
}

test "a base is a spelling, even if its replacement merges with the letter before" {
  expect shortener([`{"x":["\u0304"]}`]).bases_of("ramax") == ["ram\u{101}"]
  expect shortener([`{"x":["\u0bbe"]}`]).bases_of("க\u{bc6}x") == ["க\u{bca}"]
}

fn bases_shown(word: Str) -> Text {
  anonymous().get("/sounds/{word.percent_encode()}").json_at("bases")
}

test "a word's sounds come with its bases, unless it has an exception" with scenarios {
  with_endings(() => {
    expect bases_shown("पुण्यात") == `["पुणा","पुणे","पुण्य","पुण्या"]`
    expect bases_shown("मध्ये") == "[]"
    expect bases_shown("नाशिकलाची") == `["नाशिकला"]`
    expect bases_shown("भारत") == `["भार"]`

    path = "/exceptions/{"भारत".percent_encode()}"
    expect log_in("admin").put(path, `{"readings":["bh aa r a t"]}`).status() == 204
    expect bases_shown("भारत") == "[]"
  })
}
