// Members' public names, and finding people by how those sound.
import error
import json { Json }
import server/http { Anyone, Request, Response, SignedIn }
import server/verbs { Verbs }
import ./budget { Budget }
import ./lookups { Matcher }
import ./paging { Paging }
import ./phrases { Phrase, PhraseText }
import ./state { database, FullName, Person, State }
import ./words

pub fn add_routes(edit router: http.Router<Text>) {
  router.read("GET /people", find)
  router.read("GET /people/:id", show)
  router.write("PUT /me", rename)
}

pub data PersonView is Json { id: Text, name: Text, full_name: Text }

pub fn view(state: State, id: Str) -> PersonView {
  person = state.people.get(id) else panic("every member is a person")
  PersonView { id, name: person.name, full_name: person.full_name }
}

// A mention's spellings among people's names. `with_bases` also has those that fit once a base is
// in place of its last word.
pub data Name { written: Phrase, with_bases: Phrase }

pub fn look_up(state: State, matcher: Matcher, spellings: [Text]) -> Name {
  // An ending never rules a person out, which could leave a namesake to be notified.
  claim every id: Text {
    if answers_to(state, id, result.written) { answers_to(state, id, result.with_bases) }
  }

  var budget = Budget.unlimited()  // since a lookup that gave up could miss a namesake
  written = matcher.look_up(spellings, edit budget, from => state.first_name_word(from))
  more = matcher.like_bases_of(
    spellings[spellings.size - 1],
    edit budget,
    from => state.first_name_word(from),
  )
  Name { with_bases: written.widened(more), written }
}

// Whether the name is all or part of either of this person's.
pub fn could_mean(name: Phrase, person: Person) -> Bool {
  name.is_in(words.spellings_in(person.name)) or name.is_in(words.spellings_in(person.full_name))
}

// The same for claims, of whoever has this id.
pub spec fn answers_to(state: State, id: Text, name: Phrase) -> Bool {
  state.people.row(id) is some(person)
    and (name.is_spelled_in(words.spellings_in(person.name))
      or name.is_spelled_in(words.spellings_in(person.full_name)))
}

// Whether a mention with these words could mean that person, by the tables and names in `state`.
pub spec fn may_be_meant(state: State, id: Text, spellings: [Text]) -> Bool {
  phrases.is_phrase(spellings)
    and answers_to(state, id, look_up(state, state.matcher(), spellings).with_bases)
}

// Whether it fits them with no ending taken off.
pub spec fn fits_as_written(state: State, id: Text, spellings: [Text]) -> Bool {
  phrases.is_phrase(spellings)
    and answers_to(state, id, look_up(state, state.matcher(), spellings).written)
}

// Returns the first `limit` ids after `after` of the people whom the name could mean.
pub fn named(state: State, name: Phrase, limit: Size, after: Str? = none) -> List<Text> {
  claim every id in result { answers_to(state, id, name) }
  claim result.size <= limit and result.all_distinct(id => id)

  // Nobody is left out while there's room.
  claim if after is none and result.size < limit {
    every id: Text {
      if answers_to(state, id, name) { result.has(id) }
    }
  }

  var ids = Set<Text>()
  word = name.rarest_word(it => state.people.count_by(by => by.word, it))
  rarest = word.keys()
  for done, spelling in rarest {
    invariant every id in ids { answers_to(state, id, name) }
    invariant if after is none and ids.size < limit {
      every i in 0..done {
        every id: Text {
          if is_indexed(state, id, rarest[i]) and answers_to(state, id, name) { ids.has(id) }
        }
      }
    }

    ids.add_all(named_with(state, name, spelling, limit, after))
  }

  prove every id: Text {
    if answers_to(state, id, name) {
      any spelling in word { is_indexed(state, id, spelling) }
    }
  } by {
    index_has_everyone(state, id, name, word)
  }

  all = ids.keys().sorted()
  prove every id in ids { all.has(id) }
  copy all.first_items(limit)
}

spec fn is_indexed(state: State, id: Text, spelling: Text) -> Bool {
  state.people.row(id) is some(person) and person.has_word(spelling)
}

// Whomever a name could mean is in the index under some spelling of each of its words.
proof fn index_has_everyone(state: State, id: Text, name: Phrase, word: Set<Text>) {
  require any its in name.words { identical(its, word) }
  claim if answers_to(state, id, name) {
    any spelling in word { is_indexed(state, id, spelling) }
  }
}

// The same among those whose names have this spelling.
fn named_with(state: State, name: Phrase, spelling: Text, limit: Size, after: Str?) -> Set<Text> {
  claim every id in result { answers_to(state, id, name) }
  claim if after is none and result.size < limit {
    every id: Text {
      if is_indexed(state, id, spelling) and answers_to(state, id, name) { result.has(id) }
    }
  }

  var ids = Set<Text>(), rows = state.people.all_with_key(it => it.word, spelling)
  if after is some(id) { rows = rows.after(id) }
  for row in take rows {
    invariant if after is none {
      every id: Text {
        if is_indexed(state, id, spelling) and answers_to(state, id, name) {
          ids.has(id) or _rest.rows_left().has(id)
        }
      }
    }

    if ids.size == limit { break }
    if could_mean(name, row.value()) { _ = ids.add(row.key()) }
  }

  ids
}

data Wanted is http.Query { name: PhraseText }
data PeoplePage { people: List<PersonView>, next: Text? }
PeoplePage is Json { writes_null = true }

fn find(_: SignedIn<Text>, request: Request, wanted: Wanted, paging: Paging) -> PeoplePage {
  database.read(request, state => {
    name = look_up(state, state.matcher(), words.spellings_in(wanted.name)).with_bases
    ids = named(state, name, paging.limit + 1, after: paging.from)
    PeoplePage {
      people: ids.first_items(paging.limit).map(id => view(state, id)),
      next: if ids.size > paging.limit { ids[paging.limit - 1] } else { none },
    }
  })
}

fn show(_: Anyone, request: Request, id: Str) -> PersonView {
  database.read(request, state => {
    if not state.people.has(id) { fail error.not_found() }
    view(state, id)
  })
}

data NewName is Json { full_name: FullName }

fn rename(caller: SignedIn<Text>, request: Request, new: NewName) -> Response {
  database.write(request, caller, (state, tx) => {
    _ = state.people.update(tx.user_id, person => { person.full_name = new.full_name })
    http.json_of(200, view(state, tx.user_id))
  })
}
