// The notice board. Anyone may read it, and members write on it.
import error
import json { Json }
import server/http { Anyone, Created, Reply, Request, Response, SignedIn }
import server/verbs { Verbs }
import ./paging { Paging }
import ./people { PersonView }
import ./state { database, Post, PostText, State }

pub fn add_routes(edit router: http.Router<Text>) {
  router.read("GET /posts", list)
  router.read("GET /posts/:id", show)
  router.write("POST /posts", create)
  router.write("DELETE /posts/:id", delete)
}

pub data PostView is Json { id: Text, writer: PersonView, text: Text, posted_at: Moment }

pub fn view(state: State, id: Str, post: Post) -> PostView {
  PostView {
    id,
    writer: people.view(state, post.writer),
    text: post.text,
    posted_at: post.posted_at,
  }
}

data PostPage { posts: List<PostView>, next: Text? }
PostPage is Json { writes_null = true }

fn list(_: Anyone, request: Request, paging: Paging) -> PostPage {
  database.read(request, state => {
    newest_first = state.posts.all().reversed()
    page = newest_first.page(paging.from, paging.limit, (id, post) => view(state, id, post))
    PostPage { posts: page.items, next: page.next }
  })
}

fn show(_: Anyone, request: Request, id: Str) -> PostView {
  database.read(request, state => view(state, id, error.found(state.posts.get(id))))
}

data NewPost is Json { text: PostText }

fn create(caller: SignedIn<Text>, request: Request, new: NewPost) -> Response {
  database.write(request, caller, (state, tx) => {
    id = tx.new_id()
    post = Post { writer: tx.user_id, text: new.text, posted_at: tx.now }
    state.posts.insert(id, post)
    Created(view(state, id, post)).respond()
  })
}

fn delete(caller: SignedIn<Text>, request: Request, id: Str) -> Response {
  database.write(request, caller, (state, tx) => {
    post = error.found(state.posts.get(id))
    if post.writer != tx.user_id { fail error.forbidden(code: "not_the_writer") }
    state.posts.remove(id)
    http.empty(204)
  })
}
