// Decides which posts a page of an inbox tries, and what it looks for in them.
//
// A page usually looks its reader's searches up among all the words on the board. But one member
// can post millions of spellings of a name. Where a lookup meets such a flood, the inbox *scans*
// instead: each page takes the next few posts, and looks the searches up among their words alone.
import ./access { Viewer }
import ./budget { Budget, Work }
import ./interests { Interests, SavedSearch }
import ./leads { Leads }
import ./older_data
import ./phrases { Forms, Phrase }
import ./rejections
import ./searches
import ./sieve { Sieve }
import ./state { State }
import ./words

// `interests` has every spelling that's needed for the first `max_leads` of `leads`.
pub data Plan { interests: Interests, leads: Leads, max_leads: Size, is_scan: Bool }

pub const max_leads = 500

// Reading this many bytes takes a second or two, and so does taking this many steps.
const index_limit = Work { bytes: 32_000_000, steps: 150_000_000 }

// A scan gets fewer steps, since it may follow a lookup that has spent those, and has to finish its
// post.
const scan_limit = Work { ..index_limit, steps: 50_000_000 }

// Following each of these in the index takes up to a kilobyte.
const max_spellings = 50_000

// This starts a scan's cursors, so that its later pages don't meet the flood again.
pub const scan_mark = "scan-"

// Returns the cursor for what follows the lead that arrived then.
pub fn Plan.cursor_after(self, arrival: Str) -> Text {
  if @is_scan { "{scan_mark}{arrival}" } else { arrival }
}

pub fn plan_for(state: State, viewer: Viewer, cursor: Str) -> Plan {
  claim belong_to(result.interests, state, viewer)

  arrival = cursor.trim_prefix(scan_mark)
  before: Str? = if arrival == "" { none } else { arrival }
  if cursor.starts_with(scan_mark) { return by_scan(state, viewer, before) }
  by_index(state, viewer, before) else by_scan(state, viewer, before)
}

// Returns none if the board has too many words that are like the reader's.
fn by_index(state: State, viewer: Viewer, before: Str?) -> Plan? {
  claim if result is some(plan) { belong_to(plan.interests, state, viewer) }

  matcher = state.matcher()
  var budget = Budget(index_limit)
  interests = interests_among(
    state,
    viewer,
    phrase => (
      matcher.look_up(phrase, edit budget, from => state.first_posted_word(from)),
      matcher.forms_of(phrase[phrase.size - 1], edit budget, from => state.first_posted_word(from)),
    ),
  )

  found = interests.searches.sum(search => {
    search.phrase.words.sum(word => word.size) + search.forms.values().sum(bases => bases.size)
  })

  if budget.is_spent() or found > max_spellings { return none }
  Plan { leads: Leads.by_spelling(state, interests, before), interests, max_leads, is_scan: false }
}

fn by_scan(state: State, viewer: Viewer, before: Str?) -> Plan {
  claim belong_to(result.interests, state, viewer)

  leads = Leads.to_every_post(state, viewer.id(), before)
  saved = searches.saved_by(state, viewer).map(search => words.spellings_in(search.text))
  matcher = state.matcher()
  var sieve = Sieve(matcher, saved), budget = Budget(scan_limit)

  // It takes posts until it can't afford more. So it takes at least one, and the inbox moves on.
  var ahead = copy leads, taken = 0
  while taken < max_leads and not budget.is_spent() {
    lead = ahead.next(state) else break
    post = state.posts.get(lead.post) else panic("an indexed post is stored")
    taken += 1
    for spelling in words.spellings_in(post.text) { sieve.sift(matcher, spelling, edit budget) }
  }

  interests = interests_among(state, viewer, phrase => sieve.found_for(phrase))
  Plan { interests, leads, max_leads: taken, is_scan: true }
}

// Whether it's one of the reader's searches, and has a word.
spec fn is_sought(state: State, viewer: Viewer, id: Text) -> Bool {
  searches.own(state, viewer, id) is some(search) and not words.spellings_in(search.text).is_empty()
}

// Whether these are all of the reader's own rejections and searches, and nobody else's.
spec fn belong_to(interests: Interests, state: State, viewer: Viewer) -> Bool {
  interests.reader == viewer.id()
    and (every spellings: List<Text> {
      interests.rejected.has(spellings) == any id: Text {
        rejections.own(state, viewer, id) is some(rejection) and rejection.spellings == spellings
      }
    })
    and every id: Text {
      interests.searches.any(search => search.id == id) == is_sought(state, viewer, id)
    }
}

// `look_up` is given a search's words. It returns their spellings, and the forms of the last.
fn interests_among(
  state: State,
  viewer: Viewer,
  look_up: fn([Text]) -> (Phrase, Forms),
) -> Interests {
  claim belong_to(result, state, viewer)

  rejected = rejections.made_by(state, viewer).map(((_, rejection)) => rejection.spellings)
  Interests {
    reader: viewer.id(),
    searches: looked_up(state, viewer, look_up),
    rejected: Set.of(rejected),
  }
}

fn looked_up(
  state: State,
  viewer: Viewer,
  look_up: fn([Text]) -> (Phrase, Forms),
) -> List<SavedSearch> {
  claim every id: Text {
    result.any(search => search.id == id) == is_sought(state, viewer, id)
  }

  var found = List<SavedSearch>()
  for search in searches.saved_by(state, viewer) {
    spellings = older_data.words_of_search(search.text) else continue
    (phrase, forms) = look_up(spellings)
    found.push(SavedSearch { id: search.id, phrase, forms })
  }

  found
}
