// Compares the whole server with a slow model of the board, over generated histories.
//
// The model has no index, and reads no table. It's told how each spelling sounds, and it knows
// where each word of a post is because it wrote the post.
import json
import server/scenarios { Reply, TestClient }
import ./helpers { choose, id_of, publish, save_search, sign_up, text_body, with_tables }

// Two with the same `key` are one spelling. `sounds` has the readings that another of these shares.
table Spelling | text: Str           | key: Str | sounds: Str {
  ram          | "Ram"               | "ram"    | "ram raam"
  ram_capitals | "RAM"               | "ram"    | "ram raam"
  ram_hindi    | "राम"               | "राम"    | "raam"
  ram_joined   | "र\u{200d}\u{93e}म" | "राम"    | "raam"
  ram_short    | "रम"                | "रम"     | "ram"
  ram_tamil    | "ராம்"               | "ராம்"    | "raam"
  rampur       | "Rampur"            | "rampur" | "raampur"
  sita         | "Seeta"             | "seeta"  | "siitaa"
  sita_bengali | "সীতা"              | "সীতা"   | "siitaa"
  vir          | "Vi\u{304}r"        | "vīr"    | "viir"
  vir_hindi    | "वीर"               | "वीर"    | "viir"
  bir          | "Bir"               | "bir"    | "biir"
}

table Gap | text: Str {
  space   | " "
  danda   | "।\n"
  emoji   | ", 🙂 "
}

type Name = List<Spelling> where 1 <= it.size <= 2
type Person = Int where 0 <= it <= 2
data Piece { name: Name, is_mention: Bool, gap: Gap }
type Pieces = List<Piece> where 1 <= it.size <= 4

// A u8 picks one of the things that there are at the time.
type Step =
  | post(Pieces)
  | search(Person, Name)
  | reject(Person, Name)
  | rename(Person, Name)
  | choose(u8, Person)
  | delete(u8)

data Saved { id: Text, name: Name }

data Reader {
  id: Text,
  full_name: List<Spelling> = [],
  searches: List<Saved> = [],
  rejected: List<Saved> = [],
}

// Words `from` up to `to` of a post. `notified` has the person, and the step that notified them.
data Mention { from: Int, to: Int, is_ambiguous: Bool, notified: (Int, Int)? }

// `places` has each word's start and end, in code points.
data Post {
  id: Text = "",
  step: Int,
  text: Text = "",
  words: List<Spelling> = [],
  places: List<(Int, Int)> = [],
  mentions: List<Mention> = [],
}

data Board { readers: List<Reader>, posts: List<Post> = [] }

fn written(name: [Spelling]) -> Text { name.map(it => it.text).join(" ") }
fn keys_of(name: [Spelling]) -> List<Text> { name.map(it => copy it.key) }

// Each run of words among `count`, as where it starts and where it stops.
fn runs(count: Int) -> List<(Int, Int)> {
  var all = List<(Int, Int)>()
  for from in 0..count {
    for to in from + 1..=count { all.push((from, to)) }
  }

  all
}

// Of the sample variations, these two are all that these words can use.
fn Board.readings(self, word: Spelling) -> List<Text> {
  word.sounds.words().map(it => it.replace("aa", "a").replace("b", "v"))
}

fn Board.sound_alike(self, a: [Spelling], b: [Spelling]) -> Bool {
  a.size == b.size and every i in 0..a.size { @readings(a[i]).any(it => @readings(b[i]).has(it)) }
}

fn Board.candidates(self, name: [Spelling]) -> List<Int> {
  [0, 1, 2].filter(person => {
    full_name = @readers[person].full_name
    runs(full_name.size).any(((from, to)) => @sound_alike(full_name[from..to], name))
  })
}

fn Reader.accepts(self, words: [Spelling]) -> Bool {
  not runs(words.size)
    .any(((from, to)) => @rejected.any(it => keys_of(it.name) == keys_of(words[from..to])))
}

fn Board.compose(self, pieces: [Piece], step: Int) -> Post {
  var post = Post { step }
  for piece in pieces {
    from = post.words.size
    for i, word in piece.name {
      if piece.is_mention {
        post.text += if i == 0 { "@" } else { "_" }
      } else if i > 0 {
        post.text += " "
      }

      start = post.text.char_count()
      post.text += word.text
      post.words.push(word)
      post.places.push((start, post.text.char_count()))
    }

    post.text += piece.gap.text
    if piece.is_mention {
      meant = @candidates(piece.name)
      notified: (Int, Int)? = if meant is [only] { (only, step) } else { none }
      post.mentions.push(Mention {
        from,
        to: post.words.size,
        is_ambiguous: meant.size > 1,
        notified,
      })
    }
  }

  post
}

// A highlight's or a mention's start, end and text, and then what it's for.
type Mark = (Int, Int, Text, Text)

fn Post.mark(self, from: Int, to: Int, reason: Str) -> Mark {
  (start, end) = (@places[from].0, @places[to - 1].1)
  (start, end, @text.char_list()[start..end].map(c => "{c}").join(""), reason)
}

fn mark_in(sent: json.Node, reason: Str) -> Mark {
  (sent.at("start").int(), sent.at("end").int(), sent.at("text").text(), reason)
}

// Returns each post's id and its marks.
fn Board.inbox(self, person: Int) -> List<(Text, List<Mark>)> {
  reader = @readers[person]
  var items = List<(Int, Text, List<Mark>)>()
  for post in @posts {
    var marks = List<Mark>(), arrival = post.step
    for (from, to) in runs(post.words.size) {
      for search in reader.searches {
        if @sound_alike(post.words[from..to], search.name)
            and reader.accepts(post.words[from..to]) {
          marks.push(post.mark(from, to, search.id))
        }
      }
    }

    for number, mention in post.mentions {
      (who, step) = mention.notified else continue
      if who == person and reader.accepts(post.words[mention.from..mention.to]) {
        marks.push(post.mark(mention.from, mention.to, "mention {number}"))
        arrival = max(arrival, step)
      }
    }

    if not marks.is_empty() { items.push((arrival, post.id, marks.sorted())) }
  }

  items.sorted().reversed().map(it => (it.1, it.2))
}

fn inbox_of(client: TestClient) -> List<(Text, List<Mark>)> {
  var items = List<(Text, List<Mark>)>(), from = ""
  loop {
    page = json.parse(client.get("/inbox?limit=2&from={from}").body)
    for item in page.at("items").items() {
      marks = item.at("highlights").items().map(it => {
        mark_in(it, it.at("search").opt_text() else "mention {it.at("mention").int()}")
      })

      expect marks.map(it => it.0).is_sorted()
      items.push((item.at("post").at("id").text(), marks.sorted()))
    }

    from = page.at("next").opt_text() else return items
  }
}

fn Board.expect_mentions(self, post: Post, reply: Reply) {
  sent = json.parse(reply.body).at("mentions").items().map(it => {
    mark_in(it, it.at("person").at("id").opt_text() else it.at("status").text())
  })

  expect sent == post.mentions.map(it => post.mark(it.from, it.to, match it.notified {
    some((who, _)) => @readers[who].id
    none => if it.is_ambiguous { "ambiguous" } else { "unknown" }
  }))
}

// Takes the step on the server and in the model, and compares the replies.
fn Board.take_step(edit self, step: Step, now: Int, writer: TestClient, clients: [TestClient]) {
  match step {
    :post(pieces) => {
      post = @compose(pieces, now)
      reply = publish(writer, post.text)
      @expect_mentions(post, reply)
      @posts.push(Post { ..post, id: reply.text_at("id") })
    }
    :search(person, name) => {
      @readers[person].searches.push(Saved {
        id: save_search(clients[person], written(name)),
        name,
      })
    }
    :reject(person, name) => {
      reply = clients[person].post("/rejections", text_body(written(name)))
      is_new = not @readers[person].rejected.any(it => keys_of(it.name) == keys_of(name))
      expect reply.status() == if is_new { 201 } else { 200 }
      if is_new {
        @readers[person].rejected.push(Saved { id: reply.text_at("id"), name })
      }
    }
    :rename(person, name) => {
      body = json.object().put("full_name", written(name)).finish()
      expect clients[person].put("/me", body).status() == 200
      @readers[person].full_name = name
    }
    :choose(which, person) => @choose(Int(which), person, now, writer)
    :delete(which) => if not @posts.is_empty() {
      expect writer.delete("/posts/{@posts.remove(Int(which) % @posts.size).id}").status() == 204
    }
  }
}

fn Board.choose(edit self, which: Int, person: Int, now: Int, writer: TestClient) {
  var all = List<(Int, Int)>()
  for at, post in @posts {
    for number in 0..post.mentions.size { all.push((at, number)) }
  }

  if all.is_empty() { return }
  (at, number) = all[which % all.size]
  mention = @posts[at].mentions[number]
  if mention.notified is none
      and @candidates(@posts[at].words[mention.from..mention.to]).has(person) {
    @posts[at].mentions[number].notified = (person, now)
  }

  reply = choose(writer, @posts[at].id, @readers[person].id, number)
  is_chosen = @posts[at].mentions[number].notified?.0 == some(person)
  expect reply.status() == if is_chosen { 200 } else { 409 }
  @expect_mentions(@posts[at], writer.get("/posts/{@posts[at].id}"))
}

fn expect_agreement(steps: [Step]) {
  with_tables(() => {
    names = ["ann", "bo", "cy"]
    (writer, clients) = (sign_up("writer"), names.map(name => sign_up(name)))
    var board = Board { readers: names.map(name => Reader { id: id_of(name) }) }
    for now, step in steps {
      board.take_step(step, now, writer, clients)
      for person, client in clients { expect inbox_of(client) == board.inbox(person) }
    }
  })
}

type Steps = List<Step> where it.size <= 25

test "every inbox agrees with the model" (steps: Steps) with scenarios { expect_agreement(steps) }
