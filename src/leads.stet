// Finds the posts that might be in a reader's inbox, newest first.
import ./interests { Interests }
import ./state { State }

type Source = spelling(Text) | every_post | mentions_of(Text)

// A post arrives at its own id, and again when a mention in it notifies.
pub data Lead { arrival: Text, post: Text, source: Source }

fn is_newer(a: Lead, b: Lead) -> Bool { a.arrival > b.arrival }

// Holds each source's newest lead that hasn't been given out.
pub type Leads { heap: Heap<Lead> }

// Only visits the posts that the index lists under one of the interests' spellings.
pub fn Leads.by_spelling(state: State, interests: Interests, before: Str?) -> Leads {
  var spellings = Set<Text>(), leads = Leads { heap: Heap() }
  for search in interests.searches {
    forms = search.forms.filter_map((form, bases) => {
      if bases.all(base => interests.rejects_part_of([base])) { none } else { copy form }
    })

    phrase = search.phrase.widened(Set.of(forms))
    spellings.add_all(phrase.rarest_word(word => state.posts.count_by(it => it.word, word)))
  }

  for spelling in spellings {
    if not interests.rejects_part_of([spelling]) {
      leads.follow(state, :spelling(spelling), before)
    }
  }

  leads.follow(state, :mentions_of(interests.reader), before)
  leads
}

pub fn Leads.to_every_post(state: State, reader: Str, before: Str?) -> Leads {
  var leads = Leads { heap: Heap() }
  leads.follow(state, :every_post, before)
  leads.follow(state, :mentions_of(reader), before)
  leads
}

pub fn Leads.is_empty(self) -> Bool { @heap.is_empty() }

// Returns each arrival once, however many sources lead to it.
pub fn Leads.next(edit self, state: State) -> Lead? {
  newest = copy try @heap.peek()
  while @heap.peek()?.arrival == some(newest.arrival) {
    lead = @heap.pop(is_newer) else panic("the heap has a lead")
    @follow(state, lead.source, newest.arrival)
  }

  newest
}

fn Leads.follow(edit self, state: State, source: Source, before: Str?) {
  if newest_from(state, source, before) is some(lead) { @heap.push(lead, is_newer) }
}

fn newest_from(state: State, source: Source, before: Str?) -> Lead? {
  match source {
    :spelling(spelling) => {
      for row in state.posts.all_with_key(it => it.word, spelling).before(before).reversed() {
        return Lead { arrival: row.key(), post: row.key(), source }
      }
    }
    :every_post => {
      for row in state.posts.all().before(before).reversed() {
        return Lead { arrival: row.key(), post: row.key(), source }
      }
    }
    :mentions_of(reader) => {
      var notices = state.posts.all_by(it => it.notice).under(reader)
      if before is some(arrival) { notices = notices.before((reader, arrival)) }
      for row in notices.reversed() {
        return Lead { arrival: row.walk_key().1, post: row.key(), source }
      }
    }
  }

  none
}
