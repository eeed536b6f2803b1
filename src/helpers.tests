// What the scenes share.
import json
import server/scenarios { Reply, TestClient, anonymous, as_user }
import ./main
import ./samples

// A board that has no tables, and no member but the admin.
pub fn with_empty_board(scene: fn()) {
  scenarios.run(main.main, settings: ["ADMIN_NAME=admin", "ADMIN_PASSWORD=admin password"], scene)
}

// A board that has the sample scripts and variations, but no endings.
pub fn with_sample_sounds(scene: fn()) {
  with_empty_board(() => {
    admin = log_in("admin")
    for (file, contents) in samples.script_files {
      path = "/scripts/{file.trim_suffix(".json")}"
      expect admin.put(path, contents.utf8_lossy()).status() == 204
    }

    expect admin.put("/variations", samples.variations_file.utf8_lossy()).status() == 204
    scene()
  })
}

// The same, with the sample endings too.
pub fn with_all_samples(scene: fn()) {
  with_sample_sounds(() => {
    admin = log_in("admin")
    for (file, contents) in samples.ending_files {
      expect admin.put("/endings/{file.trim_suffix(".json")}", contents.utf8_lossy()).status()
        == 204
    }

    scene()
  })
}

// A sign that starts an ending or a replacement is written as an escape.
pub fn put_two_ending_lists() {
  marathi = """
    \{"endings": \{
      "मध्ये": [""], "त": [""], "\u{93e}त": [""], "ला": [""], "ची": [""],
      "\u{94d}यात": ["\u{947}", "\u{93e}"]
    }}
    """
  admin = log_in("admin")
  expect admin.put("/endings/marathi", marathi).status() == 204
  expect admin.put("/endings/tamil", `{"endings":{"யில்":[""],"த்தில்":["ம்"]}}`).status() == 204
}

// A board that has the sample scripts and variations, and just those two short lists of endings.
pub fn with_two_ending_lists(scene: fn()) {
  with_sample_sounds(() => {
    put_two_ending_lists()
    scene()
  })
}

fn login(name: Str) -> Text {
  json.object().put("name", name).put("password", "{name} password").finish()
}

pub fn sign_up(name: Str, full_name: Str = "") -> TestClient {
  body =
    json.object().put("name", name).put("password", "{name} password").put("full_name", full_name)
  as_user(name).with_login(anonymous().post("/join", body.finish()))
}

pub fn id_of(name: Str) -> Text { anonymous().post("/login", login(name)).text_at("id") }

pub fn log_in(name: Str) -> TestClient {
  as_user(name).with_login(anonymous().post("/login", login(name)))
}

pub fn text_body(text: Str) -> Text { json.object().put("text", text).finish() }

pub fn publish(writer: TestClient, text: Str) -> Reply {
  reply = writer.post("/posts", text_body(text))
  expect reply.status() == 201
  reply
}

pub fn choose(writer: TestClient, post_id: Str, person_id: Str, number: Int = 0) -> Reply {
  writer.put("/posts/{post_id}/mentions/{number}", json.object().put("person", person_id).finish())
}

// Returns the search's id.
pub fn save_search(reader: TestClient, text: Str) -> Text {
  reply = reader.post("/searches", text_body(text))
  expect reply.status() == 201
  reply.text_at("id")
}

// Returns the rejection's id.
pub fn reject(reader: TestClient, text: Str) -> Text {
  reply = reader.post("/rejections", text_body(text))
  expect reply.status() == 201
  reply.text_at("id")
}

// Signs up `reader`, who saves the searches, and `writer`, who then writes the posts. Returns the
// reader and the ids of their searches.
pub fn reader_of(posts: [Text], searches: [Text]) -> (TestClient, List<Text>) {
  (reader, writer) = (sign_up("reader"), sign_up("writer"))
  ids = searches.map(search => save_search(reader, search))
  for text in posts { _ = publish(writer, text) }
  (reader, ids)
}

// Reads a list's pages in turn, until one has no `next`. The path has to have a query.
pub fn pages_of(client: TestClient, path: Str, first_cursor: Str = "") -> List<json.Doc> {
  var pages = List<json.Doc>(), from = copy first_cursor
  loop {
    page = json.parse(client.get("{path}&from={from}").body)
    next = page.at("next").opt_text()
    pages.push(page)
    from = next else return pages
  }
}

// For each post in the whole inbox, what's highlighted, with "|" between.
pub fn marked_in_inbox(reader: TestClient, limit: Int = 50) -> List<Text> {
  pages_of(reader, "/inbox?limit={limit}").flat_map(page => page.at("items").items().map(item => {
    item.at("highlights").items().map(it => it.at("text").text()).join("|")
  }))
}

// The login names of everyone whom a mention of the name could mean. They have to be the same on
// one page as when they're read one at a time.
pub fn people_meant(asker: TestClient, name: Str) -> List<Text> {
  path = "/people?name={name.percent_encode()}"
  names = login_names_in(json.parse(asker.get(path).body))
  expect pages_of(asker, "{path}&limit=1").flat_map(page => login_names_in(page)) == names
  names.sorted()
}

fn login_names_in(page: json.Doc) -> List<Text> {
  page.at("people").items().map(person => person.at("name").text())
}
