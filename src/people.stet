// Members' public names, and finding people by how those sound.
import error
import json { Json }
import server/http { Anyone, Request, Response, SignedIn }
import server/verbs { Verbs }
import ./paging { Paging }
import ./phrases { Matcher, Phrase, PhraseText }
import ./state { database, FullName, Person, State }
import ./words

pub fn add_routes(edit router: http.Router<Text>) {
  router.read("GET /people", find)
  router.read("GET /people/:id", show)
  router.write("PUT /me", rename)
}

pub data PersonView is Json { id: Text, name: Text, full_name: Text }

pub fn view(state: State, id: Str) -> PersonView {
  person = state.people.get(id) else panic("every member is a person")
  PersonView { id, name: person.name, full_name: person.full_name }
}

// Returns a name's spellings among people's names.
pub fn look_up(state: State, matcher: Matcher, spellings: [Text]) -> Phrase {
  matcher.look_up(spellings, from => state.first_name_word(from))
}

// Whether the name is all or part of either of this person's.
pub fn could_mean(name: Phrase, person: Person) -> Bool {
  name.is_in(words.spellings_in(person.name)) or name.is_in(words.spellings_in(person.full_name))
}

// Returns the first `limit` ids after `after` of the people whom the name could mean.
pub fn named(state: State, name: Phrase, limit: Size, after: Str? = none) -> List<Text> {
  var ids = Set<Text>()
  for spelling in name.rarest_word(word => state.people.count_by(it => it.word, word)) {
    var count = 0
    for row in state.people.all_with_key(it => it.word, spelling).after(after) {
      if count == limit { break }
      if could_mean(name, row.value()) {
        _ = ids.add(row.key())
        count += 1
      }
    }
  }

  copy ids.keys().sorted().first_items(limit)
}

data Wanted is http.Query { name: PhraseText }
data PeoplePage { people: List<PersonView>, next: Text? }
PeoplePage is Json { writes_null = true }

fn find(_: SignedIn<Text>, request: Request, wanted: Wanted, paging: Paging) -> PeoplePage {
  database.read(request, state => {
    name = look_up(state, state.matcher(), words.spellings_in(wanted.name))
    ids = named(state, name, paging.limit + 1, after: paging.from)
    PeoplePage {
      people: ids.first_items(paging.limit).map(id => view(state, id)),
      next: if ids.size > paging.limit { ids[paging.limit - 1] } else { none },
    }
  })
}

fn show(_: Anyone, request: Request, id: Str) -> PersonView {
  database.read(request, state => {
    if not state.people.has(id) { fail error.not_found() }
    view(state, id)
  })
}

data NewName is Json { full_name: FullName }

fn rename(caller: SignedIn<Text>, request: Request, new: NewName) -> Response {
  database.write(request, caller, (state, tx) => {
    _ = state.people.update(tx.user_id, person => { person.full_name = new.full_name })
    http.json_of(200, view(state, tx.user_id))
  })
}
