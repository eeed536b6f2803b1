import json
import server/scenarios { TestClient, anonymous, kill, start }
import server/store
import ./helpers {
  log_in, publish, put_two_ending_lists, reader_of, reject, save_search, with_all_samples,
  with_two_ending_lists, with_sample_sounds,
}
import ./plans
import ./tables { EndingList }

fn shortener(lists: [Str]) -> Shortener {
  var made = Shortener { lists: store.Table(), exceptions: store.Table() }
  for i, endings in lists {
    made.lists.put("{i}", json.decode<EndingList>("\{\"endings\":{endings}}"))
  }

  made
}

test "every ending that fits counts, from every list, and each base comes once" {
  lists = shortener([`{"s":["","x"],"es":["e",""]}`, `{"S":["y",""],"oes":["a"]}`])
  expect lists.bases_of("goes") == ["ga", "go", "goe", "goex", "goey"]
  expect lists.bases_of("es") == ["e", "ex", "ey"]
  expect lists.bases_of("s").is_empty() and lists.bases_of("so").is_empty()
}

test "a word of over 64 characters has no bases, and the longest ending fits" {
  lists = shortener([`{"abcdefghijklmnop":["Q"]}`])
  expect lists.bases_of("क".repeat(48) + "abcdefghijklmnop") == ["क".repeat(48) + "q"]
  expect lists.bases_of("क".repeat(49) + "abcdefghijklmnop").is_empty()
}

test "a base is a spelling, even if its replacement merges with the letter before" {
  expect shortener([`{"x":["\u0304"]}`]).bases_of("ramax") == ["ram\u{101}"]
  expect shortener([`{"x":["\u0bbe"]}`]).bases_of("க\u{bc6}x") == ["க\u{bca}"]
}

fn put_exception(word: Str, readings: List<Text>) {
  body = json.object().put("readings", readings).finish()
  expect log_in("admin").put("/exceptions/{word.percent_encode()}", body).status() == 204
}

fn bases_shown(word: Str) -> Text {
  anonymous().get("/sounds/{word.percent_encode()}").json_at("bases")
}

test "a word's sounds come with its bases, unless it has an exception" with scenarios {
  with_two_ending_lists(() => {
    expect bases_shown("पुण्यात") == `["पुणा","पुणे","पुण्य","पुण्या"]`
    expect bases_shown("मध्ये") == "[]"
    expect bases_shown("नाशिकलाची") == `["नाशिकला"]`
    expect bases_shown("भारत") == `["भार"]`

    put_exception("भारत", ["bh aa r a t"])
    expect bases_shown("भारत") == "[]"
  })
}

// For each post on the inbox's first page, each highlight's text and positions, and then any base.
fn marks(reader: TestClient) -> List<Text> {
  json.parse(reader.get("/inbox").body).at("items").items().map(item => {
    item.at("highlights")
      .items()
      .map(it => {
        base = it.at("base").opt_text().map(text => " {text}") else ""
        "{it.at("text").text()} {it.at("start").int()}-{it.at("end").int()}{base}"
      })
      .join(", ")
  })
}

test "a change to the lists applies at once to older posts, and outlasts a restart" with scenarios {
  with_sample_sounds(() => {
    (reader, _) = reader_of(["पुण्यात आणि ராமேஸ்வரத்தில்"], ["Pune", "Rameshwaram"])
    expect marks(reader).is_empty()

    put_two_ending_lists()
    both: List<Text> = ["पुण्यात 0-7 पुणे, ராமேஸ்வரத்தில் 12-26 ராமேஸ்வரம்"]
    expect marks(reader) == both
    kill()
    start([])
    expect marks(reader) == both

    expect log_in("admin").delete("/endings/tamil").status() == 204
    expect marks(reader) == ["पुण्यात 0-7 पुणे"]
    expect anonymous().get("/endings").json_at("languages") == `["marathi"]`
  })
}

test "a post's word is shortened once, and a search's never" with scenarios {
  with_two_ending_lists(() => {
    (reader, _) =
      reader_of(["नाशिक", "नाशिक\u{200c}मध्ये", "नाशिकलाची", "नाशिकरोड", "पुणे"], ["Nashik", "पुण्यात"])
    expect marks(reader) == ["नाशिक\u{200c}मध्ये 0-11 नाशिक", "नाशिक 0-5"]
    expect not reader.get("/inbox").json_at("items.1.highlights").contains("base")
  })
}

test "only a search's last word matches through a base" with scenarios {
  with_two_ending_lists(() => {
    (reader, _) = reader_of(["नवी मुंबईत", "नवीत मुंबई", "नवीत मुंबईत", "मुंबईत नवी"], ["Navi Mumbai"])
    expect marks(reader) == ["नवी मुंबईत 0-10 नवी मुंबई"]
    _ = reject(reader, each("नवी मुंबई", "नवी", "मुंबई", "मुंबईत"))
    expect marks(reader).is_empty()
  })
}

test "a base is read by its exception" with scenarios {
  with_two_ending_lists(() => {
    (reader, _) = reader_of(["मुंबईत"], ["Bombay"])
    expect marks(reader).is_empty()
    put_exception("मुंबई", ["m u m b a ii", "b o m b a y"])
    expect marks(reader) == ["मुंबईत 0-6 मुंबई"]
  })
}

test "an ending uses up no variation" with scenarios {
  with_two_ending_lists(() => {
    (reader, _) = reader_of(["बिकाशला", "बीकाशला"], ["विकास"])
    expect marks(reader) == ["बिकाशला 0-7 बिकाश"]
  })
}

test "rejecting a base hides its forms, and rejecting a form hides just that" with scenarios {
  with_two_ending_lists(() => {
    (reader, _) = reader_of(["कमाल कमालची कमलची कमलला"], ["Kamal"])
    writer = log_in("writer")
    _ = save_search(writer, "Kamal")
    all: List<Text> = ["कमाल 0-4, कमालची 5-11 कमाल, कमलची 12-17 कमल, कमलला 18-23 कमल"]
    expect marks(reader) == all and marks(writer) == all
    _ = reject(reader, "कमाल")
    expect marks(reader) == ["कमलची 12-17 कमल, कमलला 18-23 कमल"] and marks(writer) == all
    _ = reject(reader, "कमलची")
    expect marks(reader) == ["कमलला 18-23 कमल"] and marks(writer) == all
  })
}

test "a highlight shows the first base that isn't rejected" with scenarios {
  with_two_ending_lists(() => {
    (reader, _) = reader_of(["रामात"], ["Rama"])
    expect marks(reader) == ["रामात 0-5 राम"]
    _ = reject(reader, "राम")
    expect marks(reader) == ["रामात 0-5 रामा"]
    _ = reject(reader, "रामा")
    expect marks(reader).is_empty()
  })
}

test "a word comes back through another base, as README.md shows" with scenarios {
  with_all_samples(() => {
    (reader, _) = reader_of(["रामपुर रामपुरात"], ["रामपुर"])
    expect marks(reader) == ["रामपुर 0-6, रामपुरात 7-15 रामपुर"]
    _ = reject(reader, "रामपुर")
    expect marks(reader) == ["रामपुरात 7-15 रामपुरा"]
    _ = reject(reader, "रामपुरा")
    expect marks(reader).is_empty()
  })
}

test "a rejection or an exception stops a word that only seems to have an ending" with scenarios {
  with_two_ending_lists(() => {
    (reader, ids) = reader_of(["भारत"], ["Bhar", "Bharat"])
    bharat = ids[1]
    expect marks(reader) == ["भारत 0-4 भार, भारत 0-4"]
    expect reader.get("/inbox").text_at("items.0.highlights.1.search") == bharat

    rejection = reject(reader, "भार")
    expect marks(reader) == ["भारत 0-4"]
    expect reader.delete("/rejections/{rejection}").status() == 204
    put_exception("भारत", ["bh aa r a t"])
    expect marks(reader) == ["भारत 0-4"]

    _ = publish(log_in("writer"), "भारतात")
    expect marks(reader) == ["भारतात 0-6 भारत", "भारत 0-4"]
    expect reader.get("/inbox").text_at("items.0.highlights.0.search") == bharat
  })
}

test "posts whose only base is rejected don't use up a page" with scenarios {
  with_two_ending_lists(() => {
    (reader, _) = reader_of(["Bhar"], ["Bhar"])
    for _ in 0..plans.max_leads { _ = publish(reader, "भारत") }
    _ = reject(reader, "भार")
    expect marks(reader) == ["Bhar 0-4"]
  })
}
