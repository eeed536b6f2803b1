// These tests break each rule on purpose. The routes never do, so nothing else
// would notice if a rule were weakened or removed.

import ./choices
import ./mentions { Addressee, Notice }
import ./state { Person, Rejection, Search }
import ./tables { EndingList, Script, Variations }

fn notice_to(person: Str) -> Addressee { :notified(Notice { person, arrival: "0" }) }

// Returns whether the rules let `user_id` make this edit, starting from a State in which Ann has
// a name, a post, a search and a rejection. The user "editor" is one.
fn is_allowed(user_id: Str, make_edit: fn(edit State)) -> Bool {
  var before = State {}
  before.people.put("ann", Person { name: "ann", full_name: "Ann Rao" })
  add_post(edit before, "ann", 0)
  before.searches.put(("ann", "0"), Private("ann", Search { text: "rampur" }))
  add_rejection(edit before, "ann", 0)
  role = if user_id == "editor" { editor_role } else { 0 }
  var after = copy before, tx = saved_state.fake_tx(user_id, Moment.epoch(), role)
  make_edit(edit after)
  saved_state.run_rules(before, after, edit tx)
  tx.broken_rule is none
}

fn add_post(edit state: State, writer: Str, number: Int) {
  mentions: List<Mention> = [
    Mention { start: 1, end: 3, addressee: notice_to("bo") },
    Mention { start: 5, end: 8, addressee: :ambiguous },
  ]

  state.posts.put("{number}", Post {
    writer,
    text: "@bo @ram",
    posted_at: Moment.epoch(),
    mentions,
  })
}

test "only its writer changes a post" {
  expect is_allowed("ann", state => state.posts.remove("0"))
  expect not is_allowed("bo", state => state.posts.remove("0"))
  expect not is_allowed("bo", state => add_post(edit state, "bo", 0))
  expect not is_allowed("bo", state => add_post(edit state, "ann", 1))
}

// The change also has Ann choosing Cy for that mention of her post.
fn may_edit(user_id: Str, make_edit: fn(edit Post), chosen: Size = 1) -> Bool {
  is_allowed(user_id, state => {
    choices.record(edit state.choices, "ann", "0", chosen, Notice { person: "cy", arrival: "0" })
    _ = state.posts.update("0", make_edit)
  })
}

test "a mention waits until its writer chooses" {
  expect not is_allowed("ann", state => {
    _ = state.posts.update("0", post => { post.mentions[1].addressee = notice_to("cy") })
  })

  (writer, id, number, person) = (each("ann", "bo"), each("0", "1"), each(0, 1), each("cy", "di"))
  is_kept = is_allowed("ann", state => {
    choices.record(edit state.choices, writer, id, number, Notice { person, arrival: "0" })
    _ = state.posts.update("0", post => { post.mentions[1].addressee = notice_to("cy") })
  })

  expect is_kept == (writer == "ann" and id == "0" and number == 1 and person == "cy")
  expect not may_edit("ann", post => { post.mentions[1].addressee = :unknown })
  expect not may_edit("ann", post => {
    post.mentions[1] = Mention { start: 1, end: 8, addressee: notice_to("cy") }
  })
}

test "a post's text and whom it notified never change" {
  expect may_edit("ann", post => { post.mentions[1].addressee = notice_to("cy") })
  expect not may_edit("cy", post => { post.mentions[1].addressee = notice_to("cy") })
  expect not may_edit("ann", post => { post.mentions[0].addressee = notice_to("cy") }, chosen: 0)
  expect not may_edit("ann", post => post.mentions.clear())
  expect not may_edit("ann", post => { post.text = "@cy @ram" })
}

test "a member has at most 10,000 posts" {
  expect is_allowed("ann", state => for i in 1..10_000 { add_post(edit state, "ann", i) })
  expect not is_allowed("ann", state => for i in 1..10_001 { add_post(edit state, "ann", i) })
}

test "only editors change the tables" {
  expect not is_allowed("ann", state => state.scripts.put("latin", Script {}))
  expect not is_allowed("ann", state => state.exceptions.put("lucknow", ["l a kh n au"]))
  expect not is_allowed("ann", state => state.endings.put("tamil", EndingList { endings: Map() }))
  expect not is_allowed("ann", state => {
    state.variations = Frozen.of(Variations { max_per_word: 1, pairs: [] })
  })
}

test "a reader changes only their own searches" {
  anns = Private("ann", Search { text: "mela" })
  expect is_allowed("ann", state => state.searches.put(("ann", "1"), anns))
  expect not is_allowed("bo", state => state.searches.put(("ann", "1"), anns))
  expect not is_allowed("bo", state => state.searches.put(("bo", "1"), anns))
}

fn add_rejection(edit state: State, reader: Str, number: Int) {
  state.rejections.put((reader, "{number}"), Private(reader, Rejection { spellings: ["mela"] }))
}

test "a reader changes only their own rejections, and has at most 1,000" {
  expect is_allowed("ann", state => for i in 0..1_000 { add_rejection(edit state, "ann", i) })
  expect not is_allowed("ann", state => for i in 0..1_001 { add_rejection(edit state, "ann", i) })
  expect not is_allowed("bo", state => add_rejection(edit state, "ann", 1))
}

test "a member changes only their own name" {
  person = Person { name: "ann", full_name: "" }
  expect is_allowed("ann", state => state.people.put("ann", person))
  expect not is_allowed("bo", state => state.people.put("ann", person))
}

test "an editor may take a post down and change the tables, but nothing else of a member's" {
  expect is_allowed("editor", state => state.posts.remove("0"))
  expect is_allowed("editor", state => state.scripts.put("latin", Script {}))
  expect not may_edit("editor", post => { post.mentions[1].addressee = notice_to("cy") })
  expect not is_allowed("editor", state => state.people.put("ann", Person {
    name: "ann",
    full_name: "",
  }))
}

test "only its reader removes a search or a rejection, and nobody removes a person" {
  user_id = each("ann", "bo", "editor", "")
  expect is_allowed(user_id, state => state.searches.remove(("ann", "0"))) == (user_id == "ann")
  expect is_allowed(user_id, state => state.rejections.remove(("ann", "0"))) == (user_id == "ann")
  expect not is_allowed(user_id, state => state.people.remove("ann"))
}
