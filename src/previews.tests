import format
import json
import server/scenarios { TestClient }
import ./helpers { log_in, publish, reader_of, reject, sign_up, with_all_samples, with_empty_board }
import ./words { Passage }

// A preview's text, and then what each of its highlights marks, with "|" between. Each of `runs` is
// a highlight's first and last word.
fn shown(text: Str, runs: [(Size, Size)], length: PreviewLength) -> Text {
  marked = runs.map(((first, last)) => Highlight {
    excerpt: format.Flat(Passage(text).excerpt(first, last)),
    search: "a search",
    mention: none,
    base: none,
  })

  preview = preview_of(text, marked, length)
  chars = preview.text.char_list()
  expect chars == text.char_list()[preview.start..preview.end]
  ([preview.text] + preview.highlights.map(it => words.text_between(chars, it.start, it.end))).join(
    "|"
  )
}

test "a preview starts at most 10 characters early, and leaves spaces as they are" {
  expect shown("12345678 Ram", [(1, 1)], 20) == "12345678 Ram|Ram"
  expect shown("123456789 Ram", [(1, 1)], 20) == "123456789 Ram|Ram"
  expect shown("0123456789 Ram", [(1, 1)], 20) == "123456789 Ram|Ram"
  expect shown("a \n 🙂\t  b\r\nRam \n", [(2, 2)], 20) == " \n 🙂\t  b\r\nRam \n|Ram"
}

test "a highlight that begins at a preview's end isn't in it" {
  text = "Ram and his brother Shyam"
  expect shown(text, [(0, 0), (4, 4)], 20) == "Ram and his brother |Ram"
  expect shown(text, [(0, 0), (4, 4)], 21) == "Ram and his brother S|Ram|S"
}

test "a preview ends early rather than cut a highlight between a letter and its sign" {
  text = "Ram and the bus to सीतापुर"
  runs: List<(Size, Size)> = [(0, 0), (5, 5)]
  expect shown(text, runs, 20) == "Ram and the bus to |Ram"
  expect shown(text, runs, 21) == "Ram and the bus to सी|Ram|सी"
  expect shown(text, runs, 22) == "Ram and the bus to सी|Ram|सी"
  expect shown(text, runs, 23) == "Ram and the bus to सीता|Ram|सीता"
}

test "a letter stays with all of its signs, whatever joiners are among them" {
  letter = each("ज\u{93c}िं", "क\u{200d}ि", "क\u{200b}\u{200c}ि", "க\u{bc6}\u{bbe}", "a\u{304}", "क्")
  stem = "k".repeat(19)
  for length in 20..19 + letter.char_count() {
    expect shown("{stem}{letter}k", [(0, 0)], length) == "{stem}|{stem}"
  }

  expect shown("{stem}{letter}k", [(0, 0)], 19 + letter.char_count())
    == "{stem}{letter}|{stem}{letter}"
}

test "a joiner that leads to no sign doesn't shorten a preview" {
  stem = "k".repeat(20)
  expect shown(stem + each("\u{ad}k", "\u{200d}", "\u{200b} k"), [(0, 0)], 20) == "{stem}|{stem}"
}

test "highlights that overlap are cut at the same place" {
  expect shown("Buses leave for नवी मुंबई", [(3, 4), (4, 4)], 20) == "leave for नवी मुंबई|नवी मुंबई|मुंबई"
  expect shown("Buses leave for नवीन कोल्हापूर", [(3, 4), (4, 4)], 20)
    == "leave for नवीन कोल्|नवीन कोल्|कोल्"
}

test "outside its highlights too, a preview keeps each letter with its sign" {
  expect shown("सीता goes to Ram and सीता", [(3, 3)], 21) == " goes to Ram and सीता|Ram"
  expect shown("सीत\u{200d}\u{93e} comes,, Ram", [(2, 2)], 20) == " comes,, Ram|Ram"
}

test "a preview may start or end after a virama, and at the post's own start" {
  expect shown("पक्का is by Ram, and कच्चा", [(3, 3)], 21) == "का is by Ram, and कच्|Ram"
  expect shown("\u{93e}\u{902} Ram", [(0, 0)], 20) == "\u{93e}\u{902} Ram|Ram"
  expect shown("क{"\u{901}".repeat(20)} Ram", [(1, 1)], 20) == " Ram|Ram"
}

test "a first letter whose signs don't fit is left out, though that leaves no highlight" {
  heavy = "क" + "\u{901}".repeat(20)
  expect shown("to {heavy}", [(1, 1)], 23) == "to "
  expect shown(heavy, [(0, 0)], 20) == ""
  expect shown(heavy, [(0, 0)], 21) == "{heavy}|{heavy}"
}

// The newest item's preview, as it's sent.
fn preview_at(reader: TestClient, length: Int) -> Text {
  reader.get("/inbox?preview={length}").json_at("items.0.preview")
}

fn sent(start: Int, end: Int, text: Str, marked: [Text]) -> Text {
  "\{\"start\":{start},\"end\":{end},\"text\":\"{text}\",\"highlights\":[{marked.join(",")}]}"
}

fn found(start: Int, end: Int, search: Str) -> Text {
  json.object().put("start", start).put("end", end).put("search", search).finish()
}

// Where one of the newest item's own highlights is, and its text.
fn own_highlight(reader: TestClient, length: Int, number: Int) -> (Int, Int, Text) {
  (page, path) = (reader.get("/inbox?preview={length}"), "items.0.highlights.{number}")
  (page.int_at("{path}.start"), page.int_at("{path}.end"), page.text_at("{path}.text"))
}

test "each request may ask for a different length" with scenarios {
  with_all_samples(() => {
    (reader, ids) = reader_of(["The weekly market at Rampur will be closed on Monday."], ["Rampur"])
    marked = [found(10, 16, ids[0])]
    expect preview_at(reader, 30) == sent(11, 41, "market at Rampur will be close", marked)
    expect preview_at(reader, 200)
      == sent(11, 53, "market at Rampur will be closed on Monday.", marked)
    for length in [30, 200] {
      expect own_highlight(reader, length, 0) == (21, 27, "Rampur")
    }

    expect not reader.get("/inbox").contains("preview")
  })
}

test "a highlight is cut short in the preview, and stays whole in the item" with scenarios {
  with_all_samples(() => {
    (reader, ids) = reader_of(["Rampur and Sitapur, Rampur"], ["Rampur"])
    expect preview_at(reader, 20) == sent(0, 20, "Rampur and Sitapur, ", [found(0, 6, ids[0])])
    expect preview_at(reader, 23)
      == sent(0, 23, "Rampur and Sitapur, Ram", [found(0, 6, ids[0]), found(20, 23, ids[0])])
    expect own_highlight(reader, 23, 1) == (20, 26, "Rampur")
  })
}

test "a preview counts code points, and keeps a highlight's letter with its sign" with scenarios {
  with_all_samples(() => {
    (reader, ids) = reader_of(["कल रामपुर में मेला"], ["Rampur"])
    expect preview_at(reader, 20) == sent(0, 18, "कल रामपुर में मेला", [found(3, 9, ids[0])])

    _ = publish(log_in("writer"), "सूचना: आज शाम 🙂 रामपुर से बस, रामपुर तक")
    first = found(10, 16, ids[0])
    expect preview_at(reader, 27)
      == sent(6, 33, " आज शाम 🙂 रामपुर से बस, राम", [first, found(24, 27, ids[0])])
    expect preview_at(reader, 28) == preview_at(reader, 27)
    expect preview_at(reader, 25) == sent(6, 30, " आज शाम 🙂 रामपुर से बस, ", [first])
  })
}

test "a preview starts after a sign that it can't keep, and counts from there" with scenarios {
  with_all_samples(() => {
    (reader, ids) = reader_of(["सीता goes to Rampur and सीता"], ["Rampur", "Chennai"])
    marked = [found(9, 15, ids[0])]
    expect preview_at(reader, 24) == sent(4, 28, " goes to Rampur and सीता", marked)
    expect preview_at(reader, 23) == sent(4, 26, " goes to Rampur and सी", marked)

    _ = publish(log_in("writer"), "நாளை காலை முதல் சென்னையில் கனமழை")
    expect preview_at(reader, 30) == sent(7, 32, "லை முதல் சென்னையில் கனமழை", [found(9, 19, ids[1])])
  })
}

test "a preview's end doesn't turn one name into another" with scenarios {
  with_all_samples(() => {
    (reader, ids) = reader_of(["सीता will speak to कमला"], ["Sita"])
    marked = [found(0, 4, ids[0])]
    expect preview_at(reader, 22) == sent(0, 21, "सीता will speak to कम", marked)
    expect preview_at(reader, 23) == sent(0, 23, "सीता will speak to कमला", marked)
  })
}

test "a preview moves on from a spelling that's rejected" with scenarios {
  with_all_samples(() => {
    (reader, ids) = reader_of(["कमाल! The prize this year goes to Kamal of Ward 4."], ["Kamal"])
    expect preview_at(reader, 20) == sent(0, 20, "कमाल! The prize this", [found(0, 4, ids[0])])
    _ = reject(reader, "कमाल")
    expect preview_at(reader, 20) == sent(24, 44, "r goes to Kamal of W", [found(10, 15, ids[0])])
  })
}

test "a preview's highlight has its search or mention, and no base or text" with scenarios {
  with_all_samples(() => {
    (reader, ids) = reader_of(["Tomorrow at 10 नाशिकमध्ये, ask @reader for a seat"], ["Nashik"])
    first = found(10, 20, ids[0])
    expect preview_at(reader, 25) == sent(5, 30, "row at 10 नाशिकमध्ये, ask", [first])
    expect preview_at(reader, 40) == sent(5, 45, "row at 10 नाशिकमध्ये, ask @reader for a ", [
      first,
      `{"start":27,"end":33,"mention":0}`,
    ])
  })
}

test "a preview has each search's highlight, where they overlap" with scenarios {
  with_all_samples(() => {
    (reader, ids) = reader_of(["Buses leave for Navi Mumbai at six"], ["Navi Mumbai", "Mumbai"])
    expect preview_at(reader, 20)
      == sent(6, 26, "leave for Navi Mumba", [found(10, 20, ids[0]), found(15, 20, ids[1])])
  })
}

test "a length that isn't a whole number from 20 to 200 gets 400" with scenarios {
  with_empty_board(() => {
    reader = sign_up("reader")
    for value in ["19", "201", "-30", "30.5", "wide", "", "0", "3e1", "9".repeat(30)] {
      expect reader.get("/inbox?preview={value}").status() == 400
    }

    for value in [20, 200] { expect reader.get("/inbox?preview={value}").status() == 200 }
  })
}

test "pages are the same with previews as without, but for those" with scenarios {
  with_all_samples(() => {
    posts: List<Text> = ["Rampur", "कल रामपुर में मेला", "The weekly market at Rampur is closed"]
    (reader, _) = reader_of(posts, ["Rampur"])
    next = reader.get("/inbox?limit=2").text_at("next")
    for (from, count) in [("", 2), (next, 1)] {
      path = "/inbox?limit=2&from={from}"
      page = reader.get("{path}&preview=20")
      expect page.int_at("items.size") == count

      var rest = copy page.body
      for i in 0..count {
        rest = rest.replace(",\"preview\":{page.json_at("items.{i}.preview")}", "")
      }

      expect rest == reader.get(path).body
    }
  })
}
