// A reader's inbox. Nothing is stored for it: each page is worked out from the posts, so it always
// agrees with the tables and with the reader's searches and rejections.
import json { Json }
import server/http { Request, SignedIn }
import server/verbs { Verbs }
import ./access { Viewer }
import ./highlights { Highlight }
import ./interests { Interests }
import ./paging { Paging }
import ./plans { plan_for }
import ./posts { PostView }
import ./previews { Preview, PreviewLength }
import ./state { database, Post, State }

pub fn add_routes(edit router: http.Router<Text>) {
  // A flood of posts can make a page take a few seconds. README.md says what can take it to this
  // limit.
  router.with(http.Options { cpu: 20s }, group => group.read("GET /inbox", show))
}

data Item is Json { post: PostView, highlights: List<Highlight>, preview: Preview? = none }
data Page { items: List<Item>, next: Text? }
Page is Json { writes_null = true }

data Display { preview: PreviewLength? }
Display is http.Query { null_is_none = false }  // so that an empty `preview` gets 400

fn show(caller: SignedIn<Text>, request: Request, paging: Paging, display: Display) -> Page {
  database.read(request, state => {
    with_previews(page_for(state, access.viewer_for(caller), paging), display.preview)
  })
}

spec fn Item.quotes_its_post(self) -> Bool {
  every highlight in @highlights {
    highlight.excerpt.value.is_faithful_to(@post.text.char_list())
  }
}

// Previews are added to a finished page, so that they can't change where it ends.
fn with_previews(take page: Page, wanted: PreviewLength?) -> Page {
  proved require every item in page.items { item.quotes_its_post() }
  claim result.next == (old page).next and result.items.size == (old page).items.size
  claim every i, item in (old page).items {
    identical(result.items[i], Item { ..item, preview: result.items[i].preview })
  }

  claim if wanted is some(length) {
    every item in result.items {
      item.preview == some(previews.preview_of(item.post.text, item.highlights, length))
    }
  } else {
    identical(result, old page)
  }

  length = wanted else return page
  for edit item in page.items {
    item.preview = previews.preview_of(item.post.text, item.highlights, length)
  }

  page
}

// Whether it's a post on the board, with that post's highlights, of which there's at least one.
spec fn Item.is_for(self, state: State, interests: Interests) -> Bool {
  state.posts.row(@post.id) is some(stored)
    and @post.text == stored.text
    and identical(@highlights, highlights.highlights(stored.text, stored.mentions, interests))
    and not @highlights.is_empty()
}

spec fn quoted_bytes(items: [Item]) -> Int {
  items.sum(item => item.highlights.sum(highlight => highlight.excerpt.value.text.size))
}

// A page ends early, with a `next`, once it has this much or has tried all that its plan allows.
const max_highlights = 10_000
const max_quoted_bytes = 1_000_000

fn page_for(state: State, viewer: Viewer, paging: Paging) -> Page {
  // So all that `highlights` claims is true of each post that's listed.
  claim every item in result.items {
    item.is_for(state, plan_for(state, viewer, paging.from).interests)
  }

  claim every item in result.items { item.quotes_its_post() and item.preview is none }

  // However its reader's searches overlap, a page quotes under a megabyte before its last post.
  claim result.items.is_empty() or quoted_bytes(result.items[..result.items.size - 1]) < 1_000_000

  plan = plan_for(state, viewer, paging.from)
  interests = plan.interests
  var queue = copy plan.leads
  var items = List<Item>(), tried = 0, marked = 0, quoted = 0
  while queue.next(state) is some(lead) {
    invariant quoted_bytes(items) <= quoted < max_quoted_bytes

    post = state.posts.get(lead.post) else panic("an indexed post is stored")
    found = highlights.highlights(post.text, post.mentions, interests)
    tried += 1
    marked += found.size
    quoted += found.sum(it => it.excerpt.value.text.size)

    // A post may have arrived more than once, and is listed at the latest.
    if found.map(it => arrival_of(lead.post, post, it)).max() == some(lead.arrival) {
      items.push(Item { post: posts.view(state, lead.post, post), highlights: found })
    }

    is_costly = tried == plan.max_leads or marked >= max_highlights or quoted >= max_quoted_bytes
    if is_costly or items.size == paging.limit {
      return Page {
        items,
        next: if queue.is_empty() { none } else { plan.cursor_after(lead.arrival) },
      }
    }
  }

  Page { items, next: none }
}

fn arrival_of(post_id: Str, post: Post, highlight: Highlight) -> Text {
  number = highlight.mention else return post_id
  (post.mentions[number].notice() else panic("a highlighted mention has notified")).arrival
}
