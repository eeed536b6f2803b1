// Compares the whole server with a slow model of the board, over generated histories.
//
// The model has no index, and reads no table. It's told how each spelling sounds, and it knows
// where each word of a post is because it wrote the post.
import json
import random { Rng }
import server/scenarios { Reply, TestClient, kill, start }
import ./helpers {
  choose, id_of, log_in, pages_of, publish, save_search, sign_up, text_body, with_sample_sounds,
}
import ./plans
import ./samples

// Two with the same `key` are one spelling. `sounds` has the readings that another of these shares.
table Spelling | text: Str           | key: Str | script: Str  | sounds: Str {
  ram          | "Ram"               | "ram"    | "latin"      | "ram raam"
  ram_capitals | "RAM"               | "ram"    | "latin"      | "ram raam"
  ram_hindi    | "राम"               | "राम"    | "devanagari" | "raam"
  ram_joined   | "र\u{200d}\u{93e}म" | "राम"    | "devanagari" | "raam"
  ram_short    | "रम"                | "रम"     | "devanagari" | "ram"
  ram_tamil    | "ராம்"               | "ராம்"    | "tamil"      | "raam"
  rampur       | "Rampur"            | "rampur" | "latin"      | "raampur"
  sita         | "Seeta"             | "seeta"  | "latin"      | "siitaa"
  sita_bengali | "সীতা"              | "সীতা"   | "bengali"    | "siitaa"
  vir          | "Vi\u{304}r"        | "vīr"    | "latin"      | "viir"
  vir_hindi    | "वीर"               | "वीर"    | "devanagari" | "viir"
  bir          | "Bir"               | "bir"    | "latin"      | "biir"
  ramla        | "Ramla"             | "ramla"  | "latin"      | "raamlaa"
  to_ram       | "राम\u{200c}ला"     | "रामला"  | "devanagari" | "raamlaa"
  to_vir       | "वीरला"             | "वीरला"  | "devanagari" | "viirlaa"
}

// Each is a list of one ending. Every base that they give is one of the spellings.
table Ending | text: Str    | replacement: Str {
  to         | "ला"         | ""
  shorter    | "\u{93e}मला" | "म"
  town       | "pur"        | ""
}

// Latin always stays, since its letters would still name sounds without it.
type IndianScript = devanagari | tamil | bengali

table Reading | text: Str {
  raam        | "r aa m"
  viir        | "v ii r"
}

table Gap | text: Str {
  space   | " "
  danda   | "।\n"
  emoji   | ", 🙂 "
  keycap  | " 1\u{fe0f}\u{20e3}"
  info    | "ℹ"
  slash   | "/"
}

table Tie    | text: Str {
  underscore | "_"
  hyphen     | "-"
  typeset    | "\u{2010}"
  unbroken   | "\u{2011}"
  dot        | "."
  short_for  | "॰"
  apostrophe | "'"
  curly      | "’"
}

type Name = List<Spelling> where 1 <= it.size <= 2
type Person = Int where 0 <= it <= 2
data Piece { name: Name, is_mention: Bool, tie: Tie, gap: Gap }
type Pieces = List<Piece> where 1 <= it.size <= 4

// A u8 picks one of the things that there are at the time.
type Step =
  | post(Pieces)
  | search(Person, Name)
  | reject(Person, Name)
  | rename(Person, Name)
  | choose(u8, Person)
  | delete(u8)
  | delete_search(Person, u8)
  | take_back(Person, u8)
  | toggle_script(IndianScript)
  | toggle_variations
  | toggle_ending(Ending)
  | set_exception(Spelling, Reading?)
  | crash

data Saved { id: Text, name: Name }

data Reader {
  id: Text,
  full_name: List<Spelling> = [],
  searches: List<Saved> = [],
  rejected: List<Saved> = [],
}

// Words `from` up to `to` of a post. `notified` has the person, and the step that notified them.
data Mention { from: Int, to: Int, is_ambiguous: Bool, notified: (Int, Int)? }

// `places` has each word's start and end, in code points.
data Post {
  id: Text = "",
  step: Int,
  text: Text = "",
  words: List<Spelling> = [],
  places: List<(Int, Int)> = [],
  mentions: List<Mention> = [],
}

data Board {
  readers: List<Reader>,
  posts: List<Post> = [],
  removed_scripts: Set<Text> = Set(),
  has_variations: Bool = true,
  exceptions: Map<Text, Reading> = Map(),
  endings: Set<Ending> = Set(),
}

fn written(name: [Spelling]) -> Text { name.map(it => it.text).join(" ") }
fn keys_of(name: [Spelling]) -> List<Text> { name.map(it => copy it.key) }

// Each run of words among `count`, as where it starts and where it stops.
fn runs(count: Int) -> List<(Int, Int)> {
  var all = List<(Int, Int)>()
  for from in 0..count {
    for to in from + 1..=count { all.push((from, to)) }
  }

  all
}

fn Board.readings(self, word: Spelling) -> List<Text> {
  listed = match @exceptions.get(word.key) {
    some(reading) => reading.name
    none => if @removed_scripts.has(word.script) { word.key } else { word.sounds }
  }

  // Of the sample variations, these two are all that these words can use.
  listed.words()
    .map(it => if @has_variations { it.replace("aa", "a").replace("b", "v") } else { copy it })
}

fn Board.sound_alike(self, a: [Spelling], b: [Spelling]) -> Bool {
  a.size == b.size and every i in 0..a.size { @readings(a[i]).any(it => @readings(b[i]).has(it)) }
}

// The words with each base in place of the last.
fn Board.shortened(self, words: [Spelling]) -> List<List<Spelling>> {
  last = words.size - 1
  if @exceptions.has(words[last].key) { return [] }
  @endings.keys().filter_map(ending => {
    key = "{try words[last].key.strip_suffix(ending.text)}{ending.replacement}"
    words[..last]
      + [Spelling.all.first_where(it => it.key == key) else panic("a base is a spelling")]
  })
}

fn Board.fits(self, person: Int, name: [Spelling]) -> Bool {
  full_name = @readers[person].full_name
  runs(full_name.size).any(((from, to)) => @sound_alike(full_name[from..to], name))
}

fn Board.candidates(self, name: [Spelling]) -> List<Int> {
  [0, 1, 2].filter(person => @fits(person, name) or @shortened(name).any(it => @fits(person, it)))
}

fn Reader.accepts(self, words: [Spelling]) -> Bool {
  not runs(words.size)
    .any(((from, to)) => @rejected.any(it => keys_of(it.name) == keys_of(words[from..to])))
}

fn Board.compose(self, pieces: [Piece], step: Int) -> Post {
  var post = Post { step }
  for piece in pieces {
    (from, is_in_link) = (post.words.size, post.text.ends_with("/"))
    for i, word in piece.name {
      if piece.is_mention {
        post.text += if i == 0 { "@" } else { piece.tie.text }
      } else if i > 0 {
        post.text += " "
      }

      place = post.text.char_count()
      post.text += word.text
      post.words.push(word)
      post.places.push((place, post.text.char_count()))
    }

    post.text += piece.gap.text
    if piece.is_mention and not is_in_link {
      meant = @candidates(piece.name)
      notified: (Int, Int)? = if meant is [only] and @fits(only, piece.name) {
        (only, step)
      } else {
        none
      }

      post.mentions.push(Mention {
        from,
        to: post.words.size,
        is_ambiguous: not meant.is_empty(),
        notified,
      })
    }
  }

  post
}

// A highlight's or a mention's start, end and text, and then what it's for, with any base.
type Mark = (Int, Int, Text, Text)

fn Post.mark(self, from: Int, to: Int, reason: Str) -> Mark {
  (begin, end) = (@places[from].0, @places[to - 1].1)
  (begin, end, @text.char_list()[begin..end].map(c => "{c}").join(""), reason)
}

fn mark_in(sent: json.Node, reason: Str) -> Mark {
  (sent.at("start").int(), sent.at("end").int(), sent.at("text").text(), reason)
}

// Returns each post's id and its marks.
fn Board.inbox(self, person: Int) -> List<(Text, List<Mark>)> {
  reader = @readers[person]
  var items = List<(Int, Text, List<Mark>)>()
  for post in @posts {
    var marks = List<Mark>(), arrival = post.step
    for (from, to) in runs(post.words.size) {
      for search in reader.searches {
        words = post.words[from..to]
        if not reader.accepts(words) { continue }
        counted =
          @shortened(words).filter(it => @sound_alike(it, search.name) and reader.accepts(it))
        if @sound_alike(words, search.name) {
          marks.push(post.mark(from, to, search.id))
        } else if counted.map(it => keys_of(it).join(" ")).min() is some(base) {
          marks.push(post.mark(from, to, search.id + base))
        }
      }
    }

    for number, mention in post.mentions {
      (who, step) = mention.notified else continue
      if who == person and reader.accepts(post.words[mention.from..mention.to]) {
        marks.push(post.mark(mention.from, mention.to, "mention {number}"))
        arrival = max(arrival, step)
      }
    }

    if not marks.is_empty() { items.push((arrival, post.id, marks.sorted())) }
  }

  items.sorted().reversed().map(it => (it.1, it.2))
}

fn reason_in(highlight: json.Node) -> Text {
  highlight.at("search").opt_text() else "mention {highlight.at("mention").int()}"
}

// The start, end and reason of each highlight of an item or a preview.
fn places_in(sent: json.Node) -> List<(Int, Int, Text)> {
  sent.at("highlights").items().map(it => (it.at("start").int(), it.at("end").int(), reason_in(it)))
}

// Every sign in the spellings and gaps. Their one joiner that leads to a sign is here too.
const signs = "\u{93e}\u{940}\u{bbe}\u{bcd}\u{9be}\u{9c0}\u{304}\u{200d}\u{fe0f}\u{20e3}"

// Tries every start and end for an item's preview.
fn expect_preview(item: json.Node, length: Int) {
  (chars, places) = (item.at("post").at("text").text().char_list(), places_in(item))
  var first = 0
  while places.all(it => it.0 - first > 10) or signs.char_list().has(chars[first]) { first += 1 }

  var end = first
  for at in first..=chars.size {
    parts_a_sign = at < chars.size and signs.char_list().has(chars[at])
    if at - first <= length and not parts_a_sign { end = at }
  }

  preview = item.at("preview")
  expect (preview.at("start").int(), preview.at("end").int()) == (first, end)
  expect preview.at("text").text().char_list() == chars[first..end]
  expect places_in(preview) == places
    .filter(it => first <= it.0 < end)
    .map(it => (it.0 - first, min(it.1, end) - first, it.2))
}

fn inbox_of(
  client: TestClient,
  first_cursor: Str,
  preview: Int? = none,
) -> List<(Text, List<Mark>)> {
  var items = List<(Text, List<Mark>)>()
  option = preview.map(length => "&preview={length}") else ""
  for page in pages_of(client, "/inbox?limit=2{option}", first_cursor) {
    for item in page.at("items").items() {
      marks = item.at("highlights").items().map(it => {
        mark_in(it, reason_in(it) + (it.at("base").opt_text() else ""))
      })

      if preview is some(length) { expect_preview(item, length) }
      expect marks.map(it => it.0).is_sorted()
      items.push((item.at("post").at("id").text(), marks.sorted()))
    }
  }

  items
}

fn Board.expect_mentions(self, post: Post, reply: Reply) {
  sent = json.parse(reply.body).at("mentions").items().map(it => {
    mark_in(it, it.at("person").at("id").opt_text() else it.at("status").text())
  })

  expect sent == post.mentions.map(it => post.mark(it.from, it.to, match it.notified {
    some((who, _)) => @readers[who].id
    none => if it.is_ambiguous { "ambiguous" } else { "unknown" }
  }))
}

// Takes the step on the server and in the model, and compares the replies.
fn Board.take_step(edit self, step: Step, now: Int, writer: TestClient, clients: [TestClient]) {
  match step {
    :post(pieces) => {
      post = @compose(pieces, now)
      reply = publish(writer, post.text)
      @expect_mentions(post, reply)
      @posts.push(Post { ..post, id: reply.text_at("id") })
    }
    :search(person, name) => {
      @readers[person].searches.push(Saved {
        id: save_search(clients[person], written(name)),
        name,
      })
    }
    :reject(person, name) => {
      reply = clients[person].post("/rejections", text_body(written(name)))
      is_new = not @readers[person].rejected.any(it => keys_of(it.name) == keys_of(name))
      expect reply.status() == if is_new { 201 } else { 200 }
      if is_new {
        @readers[person].rejected.push(Saved { id: reply.text_at("id"), name })
      }
    }
    :rename(person, name) => {
      body = json.object().put("full_name", written(name)).finish()
      expect clients[person].put("/me", body).status() == 200
      @readers[person].full_name = name
    }
    :choose(which, person) => @choose(Int(which), person, now, writer)
    :delete(which) => if not @posts.is_empty() {
      expect writer.delete("/posts/{@posts.remove(Int(which) % @posts.size).id}").status() == 204
    }
    :delete_search(person, which) => {
      delete_one(clients[person], "/searches", edit @readers[person].searches, Int(which))
    }
    :take_back(person, which) => {
      delete_one(clients[person], "/rejections", edit @readers[person].rejected, Int(which))
    }
    :toggle_script(script) => @toggle_script(script.name)
    :toggle_variations => {
      @has_variations = not @has_variations
      body: Text = if @has_variations {
        samples.variations_file.utf8_lossy()
      } else {
        `{"max_per_word":2,"pairs":[]}`
      }

      expect log_in("admin").put("/variations", body).status() == 204
    }
    :toggle_ending(ending) => @toggle_ending(ending, clients)
    :set_exception(word, reading) => @set_exception(word, reading)
    :crash => {
      kill()
      start([])
    }
  }
}

fn delete_one(client: TestClient, path: Str, edit saved: List<Saved>, which: Int) {
  if saved.is_empty() { return }
  expect client.delete("{path}/{saved.remove(which % saved.size).id}").status() == 204
}

fn Board.toggle_script(edit self, name: Str) {
  (admin, path) = (log_in("admin"), "/scripts/{name}")
  if @removed_scripts.add(name) {
    expect admin.delete(path).status() == 204
  } else {
    _ = @removed_scripts.swap_remove(name)
    (_, contents) =
      samples.script_files.first_where(it => it.0 == "{name}.json") else panic("it's a sample")
    expect admin.put(path, contents.utf8_lossy()).status() == 204
  }
}

fn Board.toggle_ending(edit self, ending: Ending, clients: [TestClient]) {
  (admin, path) = (log_in("admin"), "/endings/{ending.name}")
  if not @endings.add(ending) {
    _ = @endings.swap_remove(ending)
    expect admin.delete(path).status() == 204
    return
  }

  earlier = clients.map(client => inbox_of(client, ""))
  expect admin.put(path, "\{\"endings\":\{\"{ending.text}\":[\"{ending.replacement}\"]}}").status()
    == 204

  // Whatever the model says, each post that was in an inbox is still there, once.
  for person, client in clients {
    later = inbox_of(client, "")
    for (id, _) in earlier[person] { expect later.count(it => it.0 == id) == 1 }
  }
}

fn Board.set_exception(edit self, word: Spelling, reading: Reading?) {
  (admin, path) = (log_in("admin"), "/exceptions/{word.text.percent_encode()}")
  if reading is some(new) {
    expect admin.put(path, "\{\"readings\":[\"{new.text}\"]}").status() == 204
    @exceptions[word.key] = new
  } else {
    had_one = @exceptions.swap_remove(word.key) is not none
    expect admin.delete(path).status() == if had_one { 204 } else { 404 }
  }
}

fn Board.choose(edit self, which: Int, person: Int, now: Int, writer: TestClient) {
  var all = List<(Int, Int)>()
  for at, post in @posts {
    for number in 0..post.mentions.size { all.push((at, number)) }
  }

  if all.is_empty() { return }
  (at, number) = all[which % all.size]
  mention = @posts[at].mentions[number]
  if mention.notified is none
      and @candidates(@posts[at].words[mention.from..mention.to]).has(person) {
    @posts[at].mentions[number].notified = (person, now)
  }

  reply = choose(writer, @posts[at].id, @readers[person].id, number)
  is_chosen = @posts[at].mentions[number].notified?.0 == some(person)
  expect reply.status() == if is_chosen { 200 } else { 409 }
  @expect_mentions(@posts[at], writer.get("/posts/{@posts[at].id}"))
}

fn expect_agreement(steps: [Step]) {
  with_sample_sounds(() => {
    names = ["ann", "bo", "cy"]
    (writer, clients) = (sign_up("writer"), names.map(name => sign_up(name)))
    var board = Board { readers: names.map(name => Reader { id: id_of(name) }) }
    for now, step in steps {
      board.take_step(step, now, writer, clients)
      for person, client in clients {
        expected = board.inbox(person)
        expect inbox_of(client, "") == expected
        expect inbox_of(client, plans.scan_mark) == expected  // as it's read during a flood
        expect inbox_of(client, "", preview: 20 + now % 10) == expected
      }
    }
  })
}

type Steps = List<Step> where it.size <= 25

test "every inbox agrees with the model" (starts_empty: Bool, steps: Steps) with scenarios {
  // After these, a few steps are enough to meet a match, a rejection or an ambiguous mention.
  name: Name = [:ram_hindi]
  piece = Piece { name, is_mention: true, tie: :hyphen, gap: :emoji }
  opening: List<Step> = [
    :rename(0, [:ram]),
    :rename(1, name),
    :search(0, name),
    :search(2, name),
    :reject(2, [:ram]),
    :post([piece, Piece { ..piece, name: [:ram_capitals] }]),
    :toggle_ending(:to),
    :post([Piece { ..piece, name: [:to_ram] }]),
  ]

  expect_agreement(if starts_empty { steps } else { opening + steps })
}

fn pick<T: Copy>(edit rng: Rng, choices: [T]) -> T { choices[rng.below(choices.size)] }

fn draw_name(edit rng: Rng) -> Name {
  first = pick(edit rng, Spelling.all)
  if rng.below(4) == 0 { [first, pick(edit rng, Spelling.all)] } else { [first] }
}

fn draw_step(edit rng: Rng) -> Step {
  (person, which, name) = (rng.below(3), u8(rng.below(256)), draw_name(edit rng))
  match rng.below(27) {
    0..=4 => :post(List.filled_by(1 + rng.below(4), _ => Piece {
      name: draw_name(edit rng),
      is_mention: rng.below(2) == 0,
      tie: pick(edit rng, Tie.all),
      gap: pick(edit rng, Gap.all),
    }))
    5..=6 => :search(person, name)
    7..=8 => :reject(person, name)
    9..=11 => :rename(person, name)
    12..=16 => :choose(which, person)
    17 => :delete(which)
    18 => :delete_search(person, which)
    19 => :take_back(person, which)
    20 => :toggle_script(pick(edit rng, IndianScript.all))
    21 => :toggle_variations
    22 => :set_exception(name[0], pick<Reading?>(edit rng, [none, :raam, :viir]))
    23..=25 => :toggle_ending(pick(edit rng, Ending.all))
    else => :crash
  }
}

type Seed = Int where 0 <= it < 30

// A generated list of steps is seldom long enough for them to affect each other.
test "every inbox agrees with the model over a long, busy history" (seed: Seed) with scenarios {
  set_time_limit(120s)
  var rng = random.new(seed)
  expect_agreement(List.filled_by(70, _ => draw_step(edit rng)))
}
