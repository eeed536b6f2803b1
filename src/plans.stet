// Decides which posts a page of an inbox tries, and what it looks for in them.
//
// A page usually looks its reader's searches up among all the words on the board. But one member
// can post millions of spellings of a name. Where a lookup meets such a flood, the inbox *scans*
// instead: each page takes the next few posts, and looks the searches up among their words alone.
import ./access { Viewer }
import ./highlights { Interests, SavedSearch }
import ./leads { Leads }
import ./rejections
import ./searches
import ./state { State }
import ./words

// `interests` has every spelling that's needed for the first `max_leads` of `leads`.
pub data Plan { interests: Interests, leads: Leads, max_leads: Size, is_scan: Bool }

pub const max_leads = 500

// A page's lookups may cost this much, which takes a second or two.
const max_cost = 32_000_000

// Comparing a word with a spelling takes a fixed time, and then more for each byte.
fn cost_of(spelling: Str) -> Int { 16 + spelling.size }

// Following each of these in the index takes up to a kilobyte.
const max_spellings = 50_000

// This starts a scan's cursors, so that its later pages don't meet the flood again.
pub const scan_mark = "scan-"

// Returns the cursor for what follows the lead that arrived then.
pub fn Plan.cursor_after(self, arrival: Str) -> Text {
  if @is_scan { "{scan_mark}{arrival}" } else { arrival }
}

pub fn plan_for(state: State, viewer: Viewer, cursor: Str) -> Plan {
  claim belong_to(result.interests, state, viewer)

  arrival = cursor.trim_prefix(scan_mark)
  before: Str? = if arrival == "" { none } else { arrival }
  if cursor.starts_with(scan_mark) { return by_scan(state, viewer, before) }
  by_index(state, viewer, before) else by_scan(state, viewer, before)
}

// Returns none if the board has too many words that are like the reader's.
fn by_index(state: State, viewer: Viewer, before: Str?) -> Plan? {
  claim if result is some(plan) { belong_to(plan.interests, state, viewer) }

  var cost = 0
  interests = interests_among(state, viewer, (from, compared) => {
    cost += compared.sum(base => cost_of(base))
    if cost > max_cost { return none }
    spelling = try state.first_posted_word(from)
    cost += cost_of(spelling)
    spelling
  })

  found = interests.searches.sum(search => {
    search.phrase.words.sum(word => word.size) + search.forms.values().sum(bases => bases.size)
  })

  if cost > max_cost or found > max_spellings { return none }
  Plan { leads: Leads.by_spelling(state, interests, before), interests, max_leads, is_scan: false }
}

fn by_scan(state: State, viewer: Viewer, before: Str?) -> Plan {
  claim belong_to(result.interests, state, viewer)

  leads = Leads.to_every_post(state, viewer.id(), before)
  (saved, shortener) = (searches.saved_by(state, viewer), state.shortener())
  lookups = saved.sum(search => words.spellings_in(search.text).size)

  // It takes as many posts as it can afford if each lookup has to try all of their words.
  var ahead = copy leads, taken = 0, spellings = Set<Text>(), cost = 0
  while taken < max_leads and cost <= max_cost {
    lead = ahead.next(state) else break
    post = state.posts.get(lead.post) else panic("an indexed post is stored")
    taken += 1
    for spelling in words.spellings_in(post.text) {
      if words.can_match(spelling) and spellings.add(spelling) {
        cost += lookups * cost_of(spelling)
        if shortener.has_lists() {
          cost += saved.size
            * (cost_of(spelling) + shortener.bases_of(spelling).sum(it => cost_of(it)))
        }
      }
    }
  }

  index = spellings.keys().sorted()
  interests =
    interests_among(state, viewer, (from, _) => index.get(index.partition_point(it => it < from)))
  Plan { interests, leads, max_leads: taken, is_scan: true }
}

// Whether these are all of the reader's own rejections and searches, and nobody else's.
spec fn belong_to(interests: Interests, state: State, viewer: Viewer) -> Bool {
  interests.reader == viewer.id()
    and (every spellings: List<Text> {
      interests.rejected.has(spellings) == any id: Text {
        rejections.own(state, viewer, id) is some(rejection) and rejection.spellings == spellings
      }
    })
    and every id: Text {
      interests.searches.any(search => search.id == id)
        == (searches.own(state, viewer, id) is not none)
    }
}

// `first_from` is the index of words to look the searches up in, as for `Matcher.forms_of`.
fn interests_among(
  state: State,
  viewer: Viewer,
  first_from: fn(Str, [Text]) -> Text?,
) -> Interests {
  claim belong_to(result, state, viewer)

  rejected = rejections.made_by(state, viewer).map(((_, rejection)) => rejection.spellings)
  Interests {
    reader: viewer.id(),
    searches: looked_up(state, viewer, first_from),
    rejected: Set.of(rejected),
  }
}

fn looked_up(
  state: State,
  viewer: Viewer,
  first_from: fn(Str, [Text]) -> Text?,
) -> List<SavedSearch> {
  claim every id: Text {
    result.any(search => search.id == id) == (searches.own(state, viewer, id) is not none)
  }

  matcher = state.matcher()
  var found = List<SavedSearch>()
  for search in searches.saved_by(state, viewer) {
    spellings = words.spellings_in(search.text)
    phrase = matcher.look_up(spellings, from => first_from(from, []))
    forms = matcher.forms_of(spellings[spellings.size - 1], first_from)
    found.push(SavedSearch { id: search.id, phrase, forms })
  }

  found
}
