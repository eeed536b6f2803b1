// A reader's inbox. Nothing is stored for it: each page is worked out from the posts, so it always
// agrees with the tables and with the reader's searches and rejections.
import json { Json }
import server/http { Request, SignedIn }
import server/verbs { Verbs }
import ./access { Viewer }
import ./highlights { Highlight, Interests, SavedSearch }
import ./paging { Paging }
import ./posts { PostView }
import ./rejections
import ./searches
import ./state { database, State }
import ./words

pub fn add_routes(edit router: http.Router<Text>) {
  router.with(http.Options { cpu: 5s }, group => group.read("GET /inbox", show))
}

data Item is Json { post: PostView, highlights: List<Highlight> }
data Page { items: List<Item>, next: Text? }
Page is Json { writes_null = true }

fn show(caller: SignedIn<Text>, request: Request, paging: Paging) -> Page {
  database.read(request, state => page_for(state, access.viewer_for(caller), paging))
}

// A page ends early, with a `next`, once it has cost this much.
const max_posts_tried = 500
const max_highlights = 10_000

fn page_for(state: State, viewer: Viewer, paging: Paging) -> Page {
  interests = interests_of(state, viewer)
  var leads =
    Leads.new(state, interests, before: if paging.from == "" { none } else { paging.from })
  var items = List<Item>(), tried = 0, marked = 0
  while leads.next(state) is some(id) {
    post = state.posts.get(id) else panic("an indexed post is stored")
    found = highlights.highlights(post.text, interests)
    tried += 1
    marked += found.size
    if not found.is_empty() {
      items.push(Item { post: posts.view(state, id, post), highlights: found })
    }

    is_full = items.size == paging.limit or tried == max_posts_tried or marked >= max_highlights
    if is_full and not leads.heap.is_empty() { return Page { items, next: id } }
  }

  Page { items, next: none }
}

fn interests_of(state: State, viewer: Viewer) -> Interests {
  matcher = state.matcher()
  saved = searches.saved_by(state, viewer).map(search => SavedSearch {
    id: search.id,
    phrase: matcher.look_up(words.spellings_in(search.text), from => state.first_posted_word(from)),
  })

  rejected = rejections.made_by(state, viewer).map(((_, rejection)) => rejection.spellings)
  Interests { searches: saved, rejected: Set.of(rejected) }
}

// The newest post with this spelling that hasn't been tried.
data Lead { post: Text, spelling: Text }

fn is_newer(a: Lead, b: Lead) -> Bool { a.post > b.post }

// The posts that might be in the inbox, newest first and once each.
type Leads { heap: Heap<Lead> }

fn Leads.new(state: State, interests: Interests, before: Str?) -> Leads {
  var spellings = Set<Text>(), leads = Leads { heap: Heap() }
  for search in interests.searches {
    spellings.add_all(search.phrase.rarest_word(word => state.posts.count_by(it => it.word, word)))
  }

  for spelling in spellings {
    if not interests.rejects_part_of([spelling]) { leads.follow(state, spelling, before) }
  }

  leads
}

fn Leads.follow(edit self, state: State, spelling: Str, before: Str?) {
  earlier = state.posts.all_with_key(it => it.word, spelling).before(before)
  for post in earlier.reversed().limit(1).keys() { @heap.push(Lead { post, spelling }, is_newer) }
}

fn Leads.next(edit self, state: State) -> Text? {
  post = copy (try @heap.peek()).post
  while @heap.peek()?.post == some(post) {
    lead = @heap.pop(is_newer) else panic("the heap has a lead")
    @follow(state, lead.spelling, post)
  }

  post
}
