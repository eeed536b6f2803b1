// Each reader's saved searches.
import error
import json { Json }
import server/http { Created, Reply, Request, Response, SignedIn }
import server/private_rows { Private }
import server/verbs { Verbs }
import ./access { Viewer }
import ./phrases { PhraseText }
import ./state { database, Search, State }

pub fn add_routes(edit router: http.Router<Text>) {
  router.read("GET /searches", list)
  router.write("POST /searches", create)
  router.write("DELETE /searches/:id", delete)
}

pub data SearchView is Json { id: Text, text: Text }

// The reader's own search with this id.
pub spec fn own(state: State, viewer: Viewer, id: Text) -> Search? {
  viewer.read(try state.searches.row((viewer.id(), id)))
}

pub fn saved_by(state: State, viewer: Viewer) -> List<SearchView> {
  claim every view in result {
    own(state, viewer, view.id) is some(search) and search.text == view.text
  }

  claim every id: Text {
    if own(state, viewer, id) is not none {
      any view in result { view.id == id }
    }
  }

  state.searches.all().under(viewer.id()).to_list().map((((_, id), stored)) => {
    search = viewer.read(stored) else panic("a search is stored under its owner")
    SearchView { id, text: search.text }
  })
}

data SearchList is Json { searches: List<SearchView> }

fn list(caller: SignedIn<Text>, request: Request) -> SearchList {
  database.read(request, state => SearchList {
    searches: saved_by(state, access.viewer_for(caller)),
  })
}

data NewSearch is Json { text: PhraseText }

fn create(caller: SignedIn<Text>, request: Request, new: NewSearch) -> Response {
  database.write(request, caller, (state, tx) => {
    id = tx.new_id()
    state.searches.insert((tx.user_id, id), Private(tx.user_id, Search { text: new.text }))
    Created(SearchView { id, text: new.text }).respond()
  })
}

fn delete(caller: SignedIn<Text>, request: Request, id: Str) -> Response {
  database.write(request, caller, (state, tx) => {
    if not state.searches.has((tx.user_id, id)) { fail error.not_found() }
    state.searches.remove((tx.user_id, id))
    http.empty(204)
  })
}
