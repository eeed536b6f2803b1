import server/scenarios { anonymous, start }
import ./helpers {
  log_in, pages_of, sign_up, with_all_samples, with_empty_board, with_sample_sounds,
}

with scenarios

const latin = `{"letters":{"a":["a","aa"],"x":["k s"]}}`

fn parts_of(word: Str) -> Text {
  anonymous().get("/sounds/{word.percent_encode()}").json_at("parts")
}

test "an editor's tables and exceptions decide how a word is read" {
  with_empty_board(() => {
    admin = log_in("admin")
    expect admin.put("/scripts/latin", latin).status() == 204
    expect anonymous().get("/scripts").json_at("scripts") == `["latin"]`
    expect anonymous().get("/scripts/latin").json_at("letters.x") == `["k s"]`
    expect parts_of("Ax") == `[["a","aa"],["k s"]]`

    expect admin.put("/exceptions/AX", `{"readings":["e k s"]}`).status() == 204
    expect anonymous().get("/exceptions").text_at("exceptions.0.word") == "ax"
    expect parts_of("Ax") == `[["e k s"]]`

    expect admin.delete("/exceptions/ax").status() == 204
    expect admin.delete("/scripts/latin").status() == 204
    expect parts_of("Ax") == `[["a"],["x"]]`
  })
}

test "a member edits only while the admin has them appointed" {
  with_empty_board(() => {
    (admin, ann, _) = (log_in("admin"), sign_up("ann"), sign_up("bo"))
    expect ann.put("/scripts/latin", latin).status() == 403
    expect admin.put("/editors/ann", "").status() == 204
    expect ann.put("/scripts/latin", latin).status() == 204
    expect ann.put("/editors/bo", "").status() == 403
    expect admin.delete("/editors/ann").status() == 204
    expect ann.delete("/scripts/latin").status() == 403
    expect admin.delete("/editors/admin").status() == 409
  })
}

test "a table that could be read two ways, or not at all, is refused" {
  with_empty_board(() => {
    admin = log_in("admin")
    expect admin.put("/scripts/latin", latin).status() == 204
    expect admin.put("/scripts/other", `{"letters":{"X":["z"]}}`).status() == 409
    for letters in [
      `{"b":["b"],"B":["v"]}`,
      `{"b":[]}`,
      `{"":["b"]}`,
      `{"b c":["b"]}`,
      `{"b":["b  c"]}`,
      `{"b":["b,c"]}`,
    ] {
      expect admin.put("/scripts/other", "\{\"letters\":{letters}}").status() == 400
    }

    same_sides = `{"max_per_word":1,"pairs":[{"one":"","other":""}]}`
    expect admin.put("/variations", same_sides).status() == 400
    expect admin.put("/variations", `{"max_per_word":4,"pairs":[]}`).status() == 400
    expect admin.put("/exceptions/two%20words", `{"readings":["a"]}`).status() == 400
  })
}

test "there are at most 32 scripts" {
  with_empty_board(() => {
    admin = log_in("admin")
    for i in 0..32 { expect admin.put("/scripts/s{i}", `{}`).status() == 204 }
    expect admin.put("/scripts/more", `{}`).status() == 409
  })
}

test "the sample tables are accepted" {
  with_sample_sounds(() => {
    expect anonymous().get("/scripts").int_at("scripts.size") == 10
    expect parts_of("राम") == `[["r"],["aa"],["m"],["a",""]]`
  })
}

const tamil = `{"endings":{"யில்":[""],"த்தில்":["ம்"]}}`

test "editors keep a list of endings for each language, which anyone may read" {
  with_empty_board(() => {
    (admin, reader) = (log_in("admin"), sign_up("reader"))
    expect reader.put("/endings/tamil", tamil).status() == 403
    expect anonymous().put("/endings/tamil", tamil).status() == 401
    expect anonymous().get("/endings/tamil").status() == 404
    expect admin.delete("/endings/tamil").status() == 404

    for body in [`{"endings":{"இல்":[""]}}`, tamil] {
      expect admin.put("/endings/tamil", body).status() == 204
      expect anonymous().get("/endings/tamil").body == body
    }

    expect anonymous().get("/endings").body == `{"languages":["tamil"]}`
    expect reader.delete("/endings/tamil").status() == 403
    expect admin.delete("/endings/tamil").status() == 204
    expect anonymous().get("/endings").body == `{"languages":[]}`
  })
}

fn numbered_endings(count: Int) -> Text { List.filled_by(count, i => "\"a{i}\":[\"\"]").join(",") }

test "a malformed list of endings is refused, and the list is as it was" {
  with_empty_board(() => {
    admin = log_in("admin")
    expect admin.put("/endings/tamil", tamil).status() == 204
    malformed: List<Text> = [
      `"":[""]`,
      "\"\u{200c}\":[\"\"]",
      `"ला ची":[""]`,
      `"abcdefghijklmnopq":[""]`,
      `"ला":[]`,
      `"ला":["a","b","c","d","e"]`,
      `"ला":["abcdefghi"]`,
      `"ला":["a-b"]`,
      `"ला":""`,
      numbered_endings(301),
    ]

    for endings in malformed {
      expect admin.put("/endings/tamil", "\{\"endings\":\{{endings}}}").status() == 400
      expect anonymous().get("/endings/tamil").body == tamil
    }

    longest = `"abcdefghijklmnop":["abcdefgh","b","c",""]`
    expect admin.put("/endings/tamil", "\{\"endings\":\{{longest},{numbered_endings(299)}}}")
        .status()
      == 204
  })
}

test "there are at most 32 lists of endings" {
  with_empty_board(() => {
    admin = log_in("admin")
    for i in 0..32 { expect admin.put("/endings/l{i}", tamil).status() == 204 }
    expect admin.put("/endings/more", tamil).status() == 409
    expect admin.put("/endings/l0", tamil).status() == 204
  })
}

test "a keycap is no part of a word that's looked up" {
  with_all_samples(() => {
    (reader, keycap) = (sign_up("reader"), "1\u{fe0f}\u{20e3}".percent_encode())
    expect reader.get("/sounds/{keycap}Rampur").text_at("spelling") == "rampur"
    expect reader.get("/sounds/Ram{keycap}pur").status() == 400
    expect reader.get("/people?name={keycap}").status() == 400
  })
}

test "exceptions come in pages, in the order of their spellings" {
  with_all_samples(() => {
    admin = log_in("admin")
    for word in ["Pune", "Agra", "Kota"] {
      expect admin.put("/exceptions/{word}", `{"readings":["a"]}`).status() == 204
    }

    listed = pages_of(anonymous(), "/exceptions?limit=2").map(page => {
      page.at("exceptions").items().map(it => it.at("word").text()).join(" ")
    })

    expect listed == ["agra kota", "pune"]
    next = anonymous().get("/exceptions?limit=2").text_at("next")
    expect anonymous().get("/exceptions?limit=2&from={next}").json_at("next") == "null"
  })
}

test "a second admin edits too, and neither can dismiss the other" {
  with_all_samples(() => {
    start(["ADMIN_NAME=chief", "ADMIN_PASSWORD=chief password"])
    for (name, other) in [("admin", "chief"), ("chief", "admin")] {
      admin = log_in(name)
      expect admin.put("/variations", `{"max_per_word":1,"pairs":[]}`).status() == 204
      refusal = admin.delete("/editors/{other}")
      expect refusal.status() == 409 and refusal.text_at("error") == "is_an_admin"
    }
  })
}
