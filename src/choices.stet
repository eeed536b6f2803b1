// A writer's choice of whom a waiting mention means.
import error
import json { Json }
import server/http { Request, Response, SignedIn }
import server/store
import server/verbs { Verbs }
import ./mentions { Mention, Notice }
import ./people { may_be_meant }
import ./phrases
import ./posts
import ./state { database, Post, State }

pub fn add_routes(edit router: http.Router<Text>) {
  router.write("PUT /posts/:id/mentions/:number", choose)
}

data Chosen { post: Text, number: Size, notice: Notice }

// Each writer's latest choice, by which `State.rules` tells a choice from any other change. Only
// this module can record one. It's needed for just the change that records it, so it isn't saved.
pub type Choices { latest: store.Table<Text, Chosen, store.Unsaved> = store.Table() }

pub Choices is store.Tables { may edit }

pub fn Choices.new() -> Choices { Choices {} }

// Whether the writer chose that this mention of that post should send this notice.
pub fn Choices.has(self, writer: Str, post: Str, number: Size, notice: Notice) -> Bool {
  @latest.get(writer) == some(Chosen { post, number, notice })
}

fn Choices.record(edit self, writer: Str, chosen: Chosen) { @latest.put(writer, chosen) }

data Choice is Json { person: Text }

// The writer says whom a mention means. That's final, since the person is notified at once.
fn choose(
  caller: SignedIn<Text>,
  request: Request,
  id: Str,
  number: Size,
  choice: Choice,
) -> Response {
  // It's the mention and the person that the request names.
  claim before with_choice(_, _, asked, notice) {
    asked == number and notice.person == choice.person
  }

  claim before Choices.record(_, _, chosen) {
    chosen.post == id and chosen.number == number and chosen.notice.person == choice.person
  }

  database.write(request, caller, (state, tx) => {
    post = error.found(state.posts.get(id))
    if post.writer != tx.user_id { fail error.forbidden(code: "not_the_writer") }
    notice = Notice { person: choice.person, arrival: tx.new_id() }
    chosen = with_choice(state, post, number, notice)
    if chosen != post {
      state.choices.record(tx.user_id, Chosen { post: id, number, notice })
      state.posts.put(id, chosen)
    }

    http.json_of(200, posts.view(state, id, chosen))
  })
}

// Returns the post as it is once that mention has notified the chosen person.
fn with_choice(state: State, post: Post, number: Size, chosen: Notice) -> Post {
  // The person chosen is notified, and nobody else is, by this mention or any other.
  claim if succeeds {
    number < post.mentions.size
      and result.mentions.size == post.mentions.size
      and result.mentions[number].notice()?.person == some(chosen.person)
      and (every i, mention in post.mentions { i == number or result.mentions[i] == mention })
      and result == Post { ..post, mentions: result.mentions }
  }

  // A mention that's waiting takes any candidate, and only a candidate. One that isn't stays as it
  // is.
  claim if post.mentions.get(number) is some(mention)
      and mention.start <= mention.end <= post.text.char_list().size {
    name = mention.name_in(post.text)
    if mention.addressee is :notified(notice) {
      succeeds == (notice.person == chosen.person) and if succeeds { result == post }
    } else {
      succeeds == may_be_meant(state, chosen.person, name)
        and if succeeds {
          result.mentions[number] == Mention { ..mention, addressee: :notified(chosen) }
        }
    }
  }

  mention = error.found(post.mentions.get(number))
  if mention.notice() is some(notice) {
    if notice.person != chosen.person { fail error.conflict(code: "already_notified") }
    return post
  }

  name = mention.name_in(post.text)
  if not is_candidate(state, name, chosen.person) { fail error.conflict(code: "not_a_candidate") }

  var edited = copy post
  edited.mentions[number].addressee = :notified(chosen)
  edited
}

fn is_candidate(state: State, name: [Text], person_id: Str) -> Bool {
  claim result == may_be_meant(state, person_id, name)

  person = state.people.get(person_id) else return false
  phrases.is_phrase(name)
    and people.could_mean(people.look_up(state, state.matcher(), name).with_bases, person)
}
