// The notice board. Anyone may read it, and members write on it.
import error
import format
import json { Json }
import server/http { Anyone, Created, Reply, Request, Response, SignedIn }
import server/verbs { Verbs }
import ./lookups { Matcher }
import ./mentions { Addressee, Mention }
import ./paging { Paging }
import ./people { fits_as_written, may_be_meant, PersonView }
import ./phrases
import ./state { database, editor_role, Post, PostText, State }
import ./words { Excerpt, Passage }

pub fn add_routes(edit router: http.Router<Text>) {
  router.read("GET /posts", list)
  router.read("GET /posts/:id", show)
  router.with(http.Options { cpu: 1s }, group => group.write("POST /posts", create))
  router.write("DELETE /posts/:id", delete)
}

type MentionStatus = unknown | ambiguous | notified
data MentionView { name: format.Flat<Excerpt>, status: MentionStatus, person: PersonView? }

pub data PostView is Json {
  id: Text,
  writer: PersonView,
  text: Text,
  posted_at: Moment,
  mentions: List<MentionView>,
}

pub fn view(state: State, id: Str, post: Post) -> PostView {
  passage = Passage(post.text)
  PostView {
    id,
    writer: people.view(state, post.writer),
    text: post.text,
    posted_at: post.posted_at,
    mentions: post.mentions.map(mention => mention_view(state, passage, mention)),
  }
}

fn mention_view(state: State, passage: Passage, mention: Mention) -> MentionView {
  MentionView {
    name: format.Flat(mention.excerpt_in(passage)),
    status: match mention.addressee {
      :unknown => :unknown
      :ambiguous => :ambiguous
      :notified(_) => :notified
    },
    person: mention.notice().map(notice => people.view(state, notice.person)),
  }
}

data PostPage { posts: List<PostView>, next: Text? }
PostPage is Json { writes_null = true }

fn list(_: Anyone, request: Request, paging: Paging) -> PostPage {
  database.read(request, state => {
    newest_first = state.posts.all().reversed()
    page = newest_first.page(paging.from, paging.limit, (id, post) => view(state, id, post))
    PostPage { posts: page.items, next: page.next }
  })
}

fn show(_: Anyone, request: Request, id: Str) -> PostView {
  database.read(request, state => view(state, id, error.found(state.posts.get(id))))
}

const max_mentions = 20

data NewPost is Json { text: PostText }

fn create(caller: SignedIn<Text>, request: Request, new: NewPost) -> Response {
  database.write(request, caller, (state, tx) => {
    written = mentions.written_in(Passage(new.text))
    error.check(written.size <= max_mentions, "a post has at most 20 mentions")
    id = tx.new_id()
    addressed = address(state, new.text, written, id)
    post = Post { writer: tx.user_id, text: new.text, posted_at: tx.now, mentions: addressed }
    state.posts.insert(id, post)
    Created(view(state, id, post)).respond()
  })
}

// Whether this is what should become of a new mention of the name.
spec fn is_due(addressee: Addressee, state: State, name: [Text]) -> Bool {
  match addressee {
    :unknown => every id: Text { not may_be_meant(state, id, name) }
    :ambiguous => any one: Text {
      may_be_meant(state, one, name)
        and (not fits_as_written(state, one, name)
          or any other: Text { one != other and may_be_meant(state, other, name) })
    }
    :notified(notice) => fits_as_written(state, notice.person, name)
      and every id: Text { may_be_meant(state, id, name) == (id == notice.person) }
  }
}

// This runs in the post's own change, so nobody can join or be renamed in between.
fn address(state: State, text: Str, written: [Mention], post_id: Str) -> List<Mention> {
  claim result.size == written.size
  claim every i, mention in result {
    mention.start == written[i].start
      and mention.end == written[i].end
      and is_due(mention.addressee, state, written[i].name_in(text))
  }

  if written.is_empty() { return [] }

  matcher = state.matcher()
  written.map(mention => {
    Mention { ..mention, addressee: addressee_of(state, matcher, mention.name_in(text), post_id) }
  })
}

// It's given the matcher, which is too slow to make again for each mention.
fn addressee_of(state: State, matcher: Matcher, name: [Text], post_id: Str) -> Addressee {
  claim if identical(matcher, state.matcher()) { is_due(result, state, name) }

  if not phrases.is_phrase(name) { return :unknown }
  found = people.look_up(state, matcher, name)
  candidates = people.named(state, found.with_bases, limit: 2)
  prove if identical(matcher, state.matcher()) {
    every id: Text {
      may_be_meant(state, id, name) == people.answers_to(state, id, found.with_bases)
    }
  }

  prove if candidates.size == 2 { candidates[0] != candidates[1] }
  is_guess = candidates.first() is some(id)
    and not people.could_mean(
      found.written,
      state.people.get(id) else panic("a candidate is a person"),
    )
  mentions.addressee_among(candidates, is_guess, post_id)
}

// Editors may too, since a flood of posts would otherwise fill or slow readers' inboxes for good.
fn delete(caller: SignedIn<Text>, request: Request, id: Str) -> Response {
  database.write(request, caller, (state, tx) => {
    post = error.found(state.posts.get(id))
    if post.writer != tx.user_id and tx.role < editor_role {
      fail error.forbidden(code: "not_the_writer")
    }

    state.posts.remove(id)
    http.empty(204)
  })
}
