import json
import tasks
import server/scenarios { Reply, TestClient }
import ./helpers {
  choose, id_of, log_in, marked_in_inbox, people_meant, publish, reject, save_search, sign_up,
  text_body, put_two_ending_lists, with_two_ending_lists, with_all_samples, with_empty_board,
  with_sample_sounds,
}

fn names_in(text: Str) -> List<Text> {
  passage = Passage(text)
  written_in(passage).map(mention => mention.excerpt_in(passage).text)
}

test "a mention is an @ and a name, whose words are joined by single symbols" {
  expect names_in("@राम_कुमार, (@Sita) ❤\u{fe0f}@Gita_ ji") == ["राम_कुमार", "Sita", "Gita"]
  expect names_in("@Ram Kumar @Ram__Kumar") == ["Ram", "Ram"]
  expect names_in("@a_b-c.d'e’f. @Ram-.Kumar @Ram,Kumar") == ["a_b-c.d'e’f", "Ram", "Ram"]
  expect names_in("ram@example.com @ Ram @").is_empty()
}

test "one letter anywhere in a name is enough, and a sign or a joiner isn't one" {
  expect names_in("@10-a @a.10 @1.2.३क @१०ला") == ["10-a", "a.10", "1.2.३क", "१०ला"]
  expect names_in("@10 a @10--a @௧௦_१० @10\u{93e} @1\u{200d}0 @10@a").is_empty()
}

// Each mention as the spellings that decide whom it means.
fn names_meant_in(text: Str) -> List<List<Text>> {
  written_in(Passage(text)).map(mention => mention.name_in(text))
}

test "no character that isn't drawn changes a mention, wherever it's typed" {
  text = "@a_b-c.d'e’f. x@y /@z @g--h @i-@j (@k) @ l"
  (chars, expected) = (text.char_list().map(c => "{c}"), names_meant_in(text))
  expect expected.map(name => name.join("")) == ["abcdef", "g", "i", "j", "k"]

  var wrong = Set<Char>()
  for code in 0..0xe1000 {
    c = Char.of(u32(code)) else continue

    // Korean's fillers aren't drawn either, but they're letters.
    if not unicode.is_default_ignorable(c) or unicode.is_letter(c) { continue }
    for run in ["{c}", "{c}\u{200b}{c}"] {
      if names_meant_in(run + chars.join(run) + run) != expected { _ = wrong.add(c) }
    }
  }

  expect wrong.size == 0
}

test "of all the characters that part words, just eight join a name, and all in the same way" {
  text = "@a-b-c. @d--e @f- g @h-\u{200b}i @1-2 @3-j @k-@l"
  var joining = List<Char>()
  for code in 0..0x20000 {
    c = Char.of(u32(code)) else continue
    if names_meant_in("@a{c}b") != [["a", "b"]] { continue }
    joining.push(c)
    expect names_meant_in(text.replace("-", "{c}")) == names_meant_in(text)
  }

  expect joining == "'-._॰\u{2010}\u{2011}’".char_list()
}

table Key | text: Str {
  letter  | "a"
  at      | "@"
  slash   | "/"
  hyphen  | "-"
  space   | " "
  unseen  | "\u{200b}"
}

test "any text has the mentions that it would have without what isn't drawn" (keys: List<Key>) {
  text = keys.map(key => key.text).join("")
  expect names_meant_in(text) == names_meant_in(text.replace("\u{200b}", ""))
}

fn statuses(post: Reply) -> List<Text> {
  List.filled_by(post.int_at("mentions.size"), i => post.text_at("mentions.{i}.status"))
}

test "a mention notifies the one person whom it could mean, in any script" with scenarios {
  with_sample_sounds(() => {
    (ann, bo, cy) = (sign_up("ann"), sign_up("bo", "Lakshmi Rao"), sign_up("cy", "Sita Rao"))
    post = publish(ann, "@லக்ஷ்மி और @Gita, सीता")
    expect statuses(post) == ["notified", "unknown"]
    expect post.text_at("mentions.0.person.name") == "bo"
    expect bo.get("/inbox").json_at("items.0.highlights")
      == `[{"start":1,"end":8,"text":"லக்ஷ்மி","mention":0}]`
    expect marked_in_inbox(ann).is_empty() and marked_in_inbox(cy).is_empty()
  })
}

test "a mention that could mean several people notifies nobody, even if one is exact"
    with scenarios {
  with_sample_sounds(() => {
    (ann, kamal, bo) = (sign_up("ann"), sign_up("kamal"), sign_up("bo", "कमाल खान"))
    expect statuses(publish(ann, "@kamal")) == ["ambiguous"]
    expect marked_in_inbox(kamal).is_empty() and marked_in_inbox(bo).is_empty()

    // Nor does it once only one of them is left.
    _ = bo.put("/me", `{"full_name":"Khan"}`)
    expect marked_in_inbox(kamal).is_empty()
  })
}

test "a second candidate is found behind people who only share the name's words" with scenarios {
  with_sample_sounds(() => {
    ann = sign_up("ann", "Ram Rao")
    for name in ["bo", "cy", "di"] { _ = sign_up(name, "Rao Ram") }
    _ = sign_up("ram", "Rao")  // A name doesn't run on from one of a person's into the other.
    expect publish(ann, "@Ram_Rao").text_at("mentions.0.person.name") == "ann"

    _ = if each(true, false) {
      sign_up("ed", each("Ram Rao", "श्री राम Rao"))
    } else {
      sign_up("ram_rao")
    }

    expect statuses(publish(ann, "@Ram_Rao")) == ["ambiguous"]
  })
}

test "rejecting a spelling hides its mentions, and doesn't pass them to someone else"
    with scenarios {
  with_sample_sounds(() => {
    (ann, bo) = (sign_up("ann"), sign_up("bo", "Kamal"))
    _ = publish(ann, "@कमाल")
    _ = reject(bo, "कमाल")
    expect marked_in_inbox(bo).is_empty()

    cy = sign_up("cy", "कमाल")
    expect statuses(publish(ann, "@कमाल")) == ["ambiguous"]
    expect marked_in_inbox(cy).is_empty()
  })
}

test "mentions and searches share one inbox" with scenarios {
  with_sample_sounds(() => {
    ann = sign_up("ann", "Sita")
    _ = save_search(ann, "mela")
    for text in ["@सीता", "मेला", "@Sita mela @Seeta"] { _ = publish(ann, text) }
    expect marked_in_inbox(ann, limit: each(1, 50)) == ["Sita|mela|Seeta", "मेला", "सीता"]
  })
}

test "a post has at most 20 mentions, and one that's too long means nobody" with scenarios {
  with_sample_sounds(() => {
    ann = sign_up("ann", "a b c d e f g")
    expect statuses(publish(ann, "@ann ".repeat(20))).size == 20
    expect ann.post("/posts", text_body("@ann ".repeat(21))).status() == 400
    expect statuses(publish(ann, "@a_b_c_d_e_f @a_b_c_d_e_f_g")) == ["notified", "unknown"]
    expect statuses(publish(ann, "@a_b-c.d'e’f @a_b-c.d'e’f-g")) == ["notified", "unknown"]
  })
}

test "its writer chooses once, among the people whom a mention could mean" with scenarios {
  with_sample_sounds(() => {
    (ann, bo, cy) = (sign_up("ann"), sign_up("bo", "Ram Rao"), sign_up("cy", "राम सिंह"))
    id = publish(ann, "@Ram, @Ram").text_at("id")
    for other in [bo, log_in("admin")] { expect choose(other, id, id_of("bo")).status() == 403 }
    expect choose(ann, id, each(id_of("ann"), "nobody")).text_at("error") == "not_a_candidate"
    expect ann.put("/posts/{id}/mentions/2", `{"person":"x"}`).status() == 404
    expect marked_in_inbox(bo).is_empty() and marked_in_inbox(cy).is_empty()

    for _ in 0..2 {
      expect statuses(choose(ann, id, id_of("cy"))) == ["notified", "ambiguous"]
    }

    expect choose(ann, id, id_of("bo")).text_at("error") == "already_notified"
    expect marked_in_inbox(bo).is_empty() and marked_in_inbox(cy) == ["Ram"]
  })
}

test "a mention of nobody waits for its writer too" with scenarios {
  with_sample_sounds(() => {
    ann = sign_up("ann")
    id = publish(ann, "@Sita").text_at("id")
    bo = sign_up("bo", "सीता")
    expect marked_in_inbox(bo).is_empty()
    expect choose(ann, id, id_of("bo")).status() == 200
    expect marked_in_inbox(bo) == ["Sita"]
  })
}

test "a late choice brings an old post to the top of the inbox, once" with scenarios {
  with_sample_sounds(() => {
    (ann, bo, _) = (sign_up("ann"), sign_up("bo", "Ram"), sign_up("cy", "Ram"))
    _ = save_search(bo, "mela")
    id = publish(ann, "@Ram mela").text_at("id")
    _ = publish(ann, "मेला")
    expect marked_in_inbox(bo) == ["मेला", "mela"]
    _ = choose(ann, id, id_of("bo"))
    expect marked_in_inbox(bo, limit: each(1, 50)) == ["Ram|mela", "मेला"]
  })
}

test "whatever fails, two choices at once notify at most one person, and the one acknowledged"
    with scenarios {
  with_empty_board(() => {
    (ann, readers) = (sign_up("ann"), [sign_up("bo", "Ram"), sign_up("cy", "Ram")])
    (id, people) = (publish(ann, "@Ram").text_at("id"), [id_of("bo"), id_of("cy")])
    replies = simulate(() => tasks.map_index(2, i => choose(ann, id, people[i])))

    notified = readers.map(reader => not marked_in_inbox(reader).is_empty())
    expect notified != [true, true]
    for i, reply in replies {
      if reply.end is :status(200) { expect notified[i] }
    }
  })
}

// Only `gs` is called Gopal, and both `ram.kumar` and `ann` are called Ram. The scene is given a
// member who is none of those.
fn with_two_rams_and_a_gopal(scene: fn(TestClient)) {
  with_sample_sounds(() => {
    for name in ["ram.kumar", "sita"] { _ = sign_up(name) }
    for (name, full) in [("gs", "Gopal Singh"), ("ann", "Ram Rao"), ("maria", "Maria D'Costa")] {
      _ = sign_up(name, full)
    }

    scene(sign_up("writer"))
  })
}

// Each mention's text and positions, and then whom it has notified, or else its status.
fn outcomes(post: Reply) -> List<Text> {
  json.parse(post.body).at("mentions").items().map(it => {
    outcome = it.at("person").at("name").opt_text() else it.at("status").text()
    "{it.at("text").text()} {it.at("start").int()}-{it.at("end").int()} {outcome}"
  })
}

test "the first part of a joined name notifies nobody" with scenarios {
  with_two_rams_and_a_gopal(writer => {
    post = publish(writer, "@Gopal-Rao")
    expect outcomes(post) == ["Gopal-Rao 1-10 unknown"]
    expect marked_in_inbox(log_in("gs")).is_empty()
    expect choose(writer, post.text_at("id"), id_of("gs")).status() == 409

    gr = sign_up("gr", "गोपाल Rao")
    expect choose(writer, post.text_at("id"), id_of("gr")).status() == 200
    expect gr.get("/inbox").json_at("items.0.highlights")
      == `[{"start":1,"end":10,"text":"Gopal-Rao","mention":0}]`
  })
}

test "a name goes on across one joining symbol that has a word after it" with scenarios {
  with_two_rams_and_a_gopal(writer => {
    expect outcomes(publish(writer, "@ram.kumar, @Ram-Rao."))
      == ["ram.kumar 1-10 ram.kumar", "Ram-Rao 13-20 ann"]
    expect outcomes(publish(writer, "@Maria_D'Souza @D’Costa @Sita-ji"))
      == ["Maria_D'Souza 1-14 unknown", "D’Costa 16-23 maria", "Sita-ji 25-32 unknown"]
    expect outcomes(publish(writer, "@Sita-@Maria... @Sita--ji"))
      == ["Sita 1-5 sita", "Maria 7-12 maria", "Sita 17-21 sita"]
  })
}

test "an @ straight after a slash, as in a link, mentions nobody" with scenarios {
  with_two_rams_and_a_gopal(writer => {
    expect outcomes(publish(writer, "https://example.com/@gopal")) == []
    expect outcomes(publish(writer, "https://example.com/@sita")) == []
    expect outcomes(publish(writer, "@Maria/@Sita")) == ["Maria 1-6 maria"]
    expect marked_in_inbox(log_in("gs")).is_empty() and marked_in_inbox(log_in("sita")).is_empty()
    expect outcomes(publish(writer, "cc:@Sita")) == ["Sita 4-8 sita"]
  })
}

test "a zero-width space beside a symbol doesn't change who is told" with scenarios {
  with_two_rams_and_a_gopal(writer => {
    _ = sign_up("gr", "गोपाल Rao")
    expect outcomes(publish(writer, "@Gopal_\u{200b}Rao")) == ["Gopal_\u{200b}Rao 1-11 gr"]
    expect outcomes(publish(writer, "@\u{200b}Sita")) == ["Sita 2-6 sita"]
    expect outcomes(publish(writer, "example.com/\u{200b}@sita")) == []
  })
}

test "a writer's change of name doesn't settle their mention" with scenarios {
  with_two_rams_and_a_gopal(_ => {
    (ann, other) = (log_in("ann"), log_in("ram.kumar"))
    id = publish(ann, "@Ram").text_at("id")
    for name in ["Ram Verma", "Ann Verma"] {
      expect ann.put("/me", json.object().put("full_name", name).finish()).status() == 200
      expect statuses(ann.get("/posts/{id}")) == ["ambiguous"]
      expect marked_in_inbox(ann).is_empty() and marked_in_inbox(other).is_empty()
    }
  })
}

test "nor does any other request of theirs, even a choice for another mention" with scenarios {
  with_empty_board(() => {
    // The admin may use every route. "Ram" could mean them or Bo, and "Sita" comes to mean them.
    (writer, bo, _) = (log_in("admin"), sign_up("bo", "Ram"), sign_up("cy", "Ram"))
    _ = writer.put("/me", `{"full_name":"Ram"}`)
    waiting = publish(writer, "@Ram @Sita").text_at("id")
    (other, cy) = (publish(writer, "@Ram").text_at("id"), id_of("cy"))
    requests: List<(Text, Text, Text)> = [
      ("PUT", "/me", `{"full_name":"Ram Sita"}`),
      ("POST", "/posts", text_body("@Ram")),
      ("PUT", "/posts/{other}/mentions/0", json.object().put("person", cy).finish()),
      ("DELETE", "/posts/{other}", ""),
      ("DELETE", "/searches/{save_search(writer, "mela")}", ""),
      ("POST", "/searches", text_body("mela")),
      ("DELETE", "/rejections/{reject(writer, "mela")}", ""),
      ("POST", "/rejections", text_body("mela")),
      ("PUT", "/scripts/latin", `{"letters":{"w":["v"]}}`),
      ("DELETE", "/scripts/latin", ""),
      ("PUT", "/variations", `{"max_per_word":1,"pairs":[]}`),
      ("PUT", "/exceptions/fair", `{"readings":["m e l a"]}`),
      ("DELETE", "/exceptions/fair", ""),
      ("PUT", "/endings/latin", `{"endings":{"ta":[""]}}`),
      ("DELETE", "/endings/latin", ""),
      ("PUT", "/editors/bo", ""),
      ("DELETE", "/editors/bo", ""),
      ("POST", "/logout", ""),
      ("PUT", "/me/password", `{"old_password":"admin password","new_password":"admin password"}`),
    ]

    for (method, path, body) in requests {
      expect log_in("admin").call(method, path, body).status() < 300
      expect statuses(bo.get("/posts/{waiting}")) == ["ambiguous", "unknown"]
      expect marked_in_inbox(log_in("admin")).is_empty() and marked_in_inbox(bo).is_empty()
    }
  })
}

test "a mention with an ending waits for its writer, even if it could mean just one person"
    with scenarios {
  with_two_ending_lists(() => {
    (writer, gs, ram, ramla) =
      (sign_up("writer"), sign_up("gs", "Gopal Singh"), sign_up("ram"), sign_up("ramla"))
    post = publish(writer, "@गोपालला")
    expect statuses(post) == ["ambiguous"] and people_meant(writer, "गोपालला") == ["gs"]
    expect statuses(publish(writer, "@रामला")) == ["ambiguous"]
    expect people_meant(writer, "रामला") == ["ram", "ramla"]
    expect [writer, gs, ram, ramla].all(member => marked_in_inbox(member).is_empty())

    expect choose(writer, post.text_at("id"), id_of("ram")).status() == 409
    expect choose(writer, post.text_at("id"), id_of("gs")).status() == 200
    expect gs.get("/inbox").json_at("items.0.highlights")
      == `[{"start":1,"end":8,"text":"गोपालला","mention":0}]`
    expect outcomes(publish(writer, "@राम @सीताला")) == ["राम 1-4 ram", "सीताला 6-12 unknown"]

    // Only a rejection of what's written hides it.
    _ = reject(gs, "गोपाल")
    expect marked_in_inbox(gs) == ["गोपालला"]
    _ = reject(gs, "गोपालला")
    expect marked_in_inbox(gs).is_empty()
  })
}

test "only a mention's last word is shortened, and never a person's name" with scenarios {
  with_two_ending_lists(() => {
    writer = sign_up("writer")
    for (name, full) in [("gs", "Gopal Singh"), ("bo", "सीताला"), ("cy", "Ram रामला")] {
      _ = sign_up(name, full)
    }

    expect statuses(publish(writer, "@Gopal_Singhला @गोपालला_Singh @सीता"))
      == ["ambiguous", "unknown", "unknown"]

    // Each of these fits one person as written, and nobody else through a base.
    expect outcomes(publish(writer, "@सीताला @रामला")) == ["सीताला 1-7 bo", "रामला 9-14 cy"]
  })
}

test "a saved mention keeps its status as the lists change, and may be chosen through a new one"
    with scenarios {
  with_sample_sounds(() => {
    (writer, gs, _, ramla) =
      (sign_up("writer"), sign_up("gs", "Gopal"), sign_up("ram"), sign_up("ramla"))
    id = publish(writer, "@गोपालला @रामला").text_at("id")
    expect choose(writer, id, id_of("gs")).status() == 409

    put_two_ending_lists()
    expect statuses(writer.get("/posts/{id}")) == ["unknown", "notified"]
    expect marked_in_inbox(gs).is_empty() and marked_in_inbox(ramla) == ["रामला"]
    expect choose(writer, id, id_of("gs")).status() == 200
    expect log_in("admin").delete("/endings/marathi").status() == 204
    expect marked_in_inbox(gs) == ["गोपालला"]
  })
}

test "a mention that races a change to the lists never notifies through an ending" with scenarios {
  with_empty_board(() => {
    (writer, gopal, admin) = (sign_up("writer"), sign_up("gopal"), log_in("admin"))
    _ = simulate(() => tasks.map_index(3, i => match i {
      0 => admin.put("/endings/latin", `{"endings":{"ji":[""]}}`)
      1 => writer.post("/posts", text_body("@Gopalji"))
      else => admin.delete("/endings/latin")
    }))

    expect marked_in_inbox(gopal).is_empty()
  })
}

// The scene is given `writer`, and then `sita_10` and `gsingh`, whose full name is Gopal Singh.
fn with_sita_10_and_gsingh(scene: fn(TestClient, TestClient, TestClient)) {
  with_all_samples(
    () => scene(sign_up("writer"), sign_up("sita_10"), sign_up("gsingh", "Gopal Singh"))
  )
}

test "a time or a price isn't a mention" with scenarios {
  with_sita_10_and_gsingh((writer, sita, _) => {
    for text in ["Meeting @10 in the hall", "बैठक @१० बजे", "Bus @10.30, onions @40/kg"] {
      expect outcomes(publish(writer, text)) == []
    }

    expect outcomes(publish(writer, "@10am")) == ["10am 1-5 unknown"]
    expect marked_in_inbox(sita).is_empty()
    expect outcomes(publish(writer, "@sita_10 come @10")) == ["sita_10 1-8 sita_10"]
    expect marked_in_inbox(sita) == ["sita_10"]

    // A number can still be searched for, among people and among posts.
    expect people_meant(writer, "10") == ["sita_10"]
    _ = save_search(writer, "40")
    expect marked_in_inbox(writer) == ["40"]
  })
}

test "a price doesn't count towards a post's 20 mentions" with scenarios {
  with_sita_10_and_gsingh((writer, _, gopal) => {
    prices = List.filled_by(21, i => "item{i + 1} @{101 + i}").join(" ")
    expect outcomes(publish(writer, "{prices} ask @Gopal")) == ["Gopal 248-253 gsingh"]
    expect gopal.get("/inbox").int_at("items.0.highlights.0.mention") == 0
  })
}

test "Unicode's hyphens and the abbreviation dot join a name, and a dash ends it" with scenarios {
  with_sita_10_and_gsingh((writer, _, gopal) => {
    for name in ["Gopal\u{2010}Rao", "Gopal\u{2011}Rao", "गोपाल॰राव"] {
      expect outcomes(publish(writer, "@{name}")) == ["{name} 1-10 unknown"]
    }

    expect marked_in_inbox(gopal).is_empty()
    expect outcomes(publish(writer, "@Gopal\u{2010}Singh")) == ["Gopal\u{2010}Singh 1-12 gsingh"]
    expect outcomes(publish(writer, "@गोपाल॰ आइए")) == ["गोपाल 1-6 gsingh"]
    expect outcomes(publish(writer, "@Gopal\u{2013}come")) == ["Gopal 1-6 gsingh"]
  })
}

test "a keycap or ℹ parts words in a mention and in a person's name" with scenarios {
  with_sita_10_and_gsingh((writer, _, _) => {
    expect outcomes(publish(writer, "1\u{fe0f}\u{20e3}@Gopal")) == ["Gopal 4-9 gsingh"]
    expect outcomes(publish(writer, "@Gopal2\u{20e3}Rao @\u{2139}Gopal")) == ["Gopal 1-6 gsingh"]

    _ = sign_up("desk", "\u{2139}\u{fe0f}Meera")
    expect outcomes(publish(writer, "@Meera")) == ["Meera 1-6 desk"]
  })
}

test "someone whose login name is a number is mentioned by their full name" with scenarios {
  with_sita_10_and_gsingh((writer, _, _) => {
    meera = sign_up("108", "Meera")
    expect outcomes(publish(writer, "@108")) == []
    expect outcomes(publish(writer, "@Meera")) == ["Meera 1-6 108"]
    expect marked_in_inbox(meera) == ["Meera"]
    expect people_meant(writer, "108") == ["108"]
  })
}

test "an @ in a link's query is a mention, and a second @ ends a name" with scenarios {
  with_sita_10_and_gsingh((writer, _, gopal) => {
    expect outcomes(publish(writer, "https://x.org/?u=@gopal")) == ["gopal 18-23 gsingh"]
    expect outcomes(publish(writer, "@Gopal@mastodon.social")) == ["Gopal 1-6 gsingh"]
    expect marked_in_inbox(gopal) == ["Gopal", "gopal"]
  })
}

test "a post that's taken down leaves every inbox, and takes no more choices" with scenarios {
  with_sita_10_and_gsingh((writer, _, gopal) => {
    reader = sign_up("reader")
    _ = save_search(reader, "Rampur")
    post = publish(writer, "@Gopal @गोपालला Rampur")
    expect outcomes(post) == ["Gopal 1-6 gsingh", "गोपालला 8-15 ambiguous"]
    expect marked_in_inbox(reader) == ["Rampur"] and marked_in_inbox(gopal) == ["Gopal"]

    expect log_in("admin").delete("/posts/{post.text_at("id")}").status() == 204
    expect marked_in_inbox(reader).is_empty() and marked_in_inbox(gopal).is_empty()
    expect choose(writer, post.text_at("id"), id_of("gsingh"), number: 1).status() == 404
  })
}
