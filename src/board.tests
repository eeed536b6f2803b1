// Compares the whole server with a slow model of the board, over generated histories.
//
// The model has no index and no tables. It's told which spellings are one name.
import json
import server/scenarios
import ./helpers {
  choose, id_of, marked_in_inbox, publish, save_search, sign_up, text_body, with_tables,
}

table Spelling | text: Str | name_of: Str {
  ram          | "Ram"     | "ram"
  ram_hindi    | "राम"     | "ram"
  ram_tamil    | "ராம்"     | "ram"
  sita         | "Seeta"   | "sita"
  sita_bengali | "সীতা"    | "sita"
}

type Name = List<Spelling> where 1 <= it.size <= 2
type Person = Int where 0 <= it <= 2

// A post is an optional mention and then some words.
type Step =
  | post(Name?, Name)
  | search(Person, Name)
  | reject(Person, Name)
  | rename(Person, Name)
  | choose(u8, Person)
  | delete(u8)

type Steps = List<Step> where it.size <= 25

data Reader { full_name: List<Spelling> = [], searches: List<Name> = [], rejected: List<Name> = [] }

// `notified` has the person, and the number of the step that notified them.
data Post { id: Text, step: Int, mention: Name?, words: Name, notified: (Int, Int)? }

fn written(name: [Spelling], gap: Str = " ") -> Text { name.map(it => it.text).join(gap) }

fn runs_in(words: [Spelling]) -> List<List<Spelling>> {
  var runs = List<List<Spelling>>()
  for start in 0..words.size {
    for end in start + 1..=words.size { runs.push(copy words[start..end]) }
  }

  runs
}

fn sound_alike(a: [Spelling], b: [Spelling]) -> Bool {
  a.map(it => it.name_of) == b.map(it => it.name_of)
}

fn Reader.answers_to(self, name: Name) -> Bool {
  runs_in(@full_name).any(run => sound_alike(run, name))
}

fn Reader.accepts(self, words: [Spelling]) -> Bool {
  not runs_in(words).any(run => @rejected.any(it => it == run))
}

// Returns what is marked in each post of the inbox, sorted within the post.
fn expected_inbox(posts: [Post], person: Int, reader: Reader) -> List<List<Text>> {
  var items = List<(Int, List<Text>)>()
  for post in posts {
    var marks = List<Text>(), arrival = post.step
    all_words: List<Spelling> = if post.mention is some(name) {
      name + post.words
    } else {
      post.words
    }

    for run in runs_in(all_words) {
      for search in reader.searches {
        if sound_alike(run, search) and reader.accepts(run) { marks.push(written(run)) }
      }
    }

    if post.mention is some(name) and post.notified is some((who, step)) {
      if who == person and reader.accepts(name) {
        marks.push(written(name))
        arrival = step
      }
    }

    if not marks.is_empty() { items.push((arrival, marks.sorted())) }
  }

  items.sorted().reversed().map(it => it.1)
}

test "every inbox agrees with the model" (steps: Steps) with scenarios {
  with_tables(() => {
    names = ["ann", "bo", "cy"]
    (writer, clients) = (sign_up("writer"), names.map(name => sign_up(name)))
    var readers = List.filled(3, Reader {}), posts = List<Post>()
    for number, step in steps {
      match step {
        :post(mention, words) => {
          start = if mention is some(name) { "@{written(name, "_")} " } else { "" }
          id = publish(writer, start + written(words)).text_at("id")
          meant = [0, 1, 2].filter(i => mention is some(name) and readers[i].answers_to(name))
          notified: (Int, Int)? = if meant is [only] { (only, number) } else { none }
          posts.push(Post { id, step: number, mention, words, notified })
        }
        :search(person, name) => {
          _ = save_search(clients[person], written(name))
          readers[person].searches.push(name)
        }
        :reject(person, name) => {
          _ = clients[person].post("/rejections", text_body(written(name)))
          readers[person].rejected.push(name)
        }
        :rename(person, name) => {
          _ = clients[person].put("/me", json.object().put("full_name", written(name)).finish())
          readers[person].full_name = name
        }
        :choose(which, person) => if not posts.is_empty() {
          at = Int(which) % posts.size
          _ = choose(writer, posts[at].id, id_of(names[person]))
          fits = posts[at].mention is some(name) and readers[person].answers_to(name)
          if fits and posts[at].notified is none { posts[at].notified = (person, number) }
        }
        :delete(which) => if not posts.is_empty() {
          _ = writer.delete("/posts/{posts.remove(Int(which) % posts.size).id}")
        }
      }
    }

    for person, client in clients {
      inbox = marked_in_inbox(client, limit: 2).map(marks => {
        marks.split('|').map(mark => mark.replace("_", " ")).sorted()
      })

      expect inbox == expected_inbox(posts, person, readers[person])
    }
  })
}
