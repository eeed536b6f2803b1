// The spellings that a reader has said mean something else.
import error
import json { Json }
import server/http { Created, Reply, Request, Response, SignedIn }
import server/private_rows { Private }
import server/verbs { Verbs }
import ./access { Viewer }
import ./phrases { PhraseText }
import ./state { database, Rejection, State }
import ./words

pub fn add_routes(edit router: http.Router<Text>) {
  router.read("GET /rejections", list)
  router.write("POST /rejections", create)
  router.write("DELETE /rejections/:id", delete)
}

// The reader's own rejection with this id.
pub spec fn own(state: State, viewer: Viewer, id: Text) -> Rejection? {
  viewer.read(try state.rejections.row((viewer.id(), id)))
}

// Returns each rejection with its id.
pub fn made_by(state: State, viewer: Viewer) -> List<(Text, Rejection)> {
  claim every (id, rejection) in result { own(state, viewer, id) == some(rejection) }
  claim every id: Text {
    if own(state, viewer, id) is some(rejection) { result.has((id, rejection)) }
  }

  state.rejections.all().under(viewer.id()).to_list().map((((_, id), stored)) => {
    (id, viewer.read(stored) else panic("a rejection is stored under its owner"))
  })
}

data RejectionView is Json { id: Text, spelling: Text }

fn view(id: Str, rejection: Rejection) -> RejectionView {
  RejectionView { id, spelling: rejection.spellings.join(" ") }
}

data RejectionList is Json { rejections: List<RejectionView> }

fn list(caller: SignedIn<Text>, request: Request) -> RejectionList {
  database.read(request, state => {
    made = made_by(state, access.viewer_for(caller))
    RejectionList { rejections: made.map(((id, rejection)) => view(id, rejection)) }
  })
}

data NewRejection is Json { text: PhraseText }

// This never stores a spelling that the reader has rejected already, so that one DELETE brings it
// back. An upgrade may have left them two, as older_data.stet says.
fn create(caller: SignedIn<Text>, request: Request, new: NewRejection) -> Response {
  rejection = Rejection { spellings: words.spellings_in(new.text) }
  database.write(request, caller, (state, tx) => {
    for (id, earlier) in made_by(state, access.viewer_for(caller)) {
      if earlier == rejection { return http.json_of(200, view(id, earlier)) }
    }

    id = tx.new_id()
    state.rejections.insert((tx.user_id, id), Private(tx.user_id, rejection))
    Created(view(id, rejection)).respond()
  })
}

fn delete(caller: SignedIn<Text>, request: Request, id: Str) -> Response {
  database.write(request, caller, (state, tx) => {
    if not state.rejections.has((tx.user_id, id)) { fail error.not_found() }
    state.rejections.remove((tx.user_id, id))
    http.empty(204)
  })
}
