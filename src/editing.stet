// The routes for the tables. Anyone may read them, and editors change them.
import error
import json { Json }
import server/http { Anyone, Request, Response, Staff }
import server/verbs { Verbs }
import ./older_data
import ./paging { Paging }
import ./state { database }
import ./tables { EndingList, Script, TableName, Variations, WordReadings }
import ./words

pub fn add_routes(edit router: http.Router<Text>) {
  router.read("GET /scripts", list_scripts)
  router.read("GET /scripts/:name", show_script)

  // allow(mass-assignment): an editor supplies the whole table
  router.write("PUT /scripts/:name", put_script)
  router.write("DELETE /scripts/:name", delete_script)
  router.read("GET /variations", show_variations)

  // allow(mass-assignment): an editor supplies the whole list
  router.write("PUT /variations", put_variations)
  router.read("GET /exceptions", list_exceptions)
  router.write("PUT /exceptions/:word", put_exception)
  router.write("DELETE /exceptions/:word", delete_exception)
  router.read("GET /endings", list_languages)
  router.read("GET /endings/:language", show_endings)

  // The largest list takes 180 KB if its letters are sent as JSON's escapes.
  router.with(http.Options { max_body: 256 << 10 }, group => {
    // allow(mass-assignment): an editor supplies the whole list
    group.write("PUT /endings/:language", put_endings)
  })

  router.write("DELETE /endings/:language", delete_endings)
  router.read("GET /sounds/:word", show_sounds)
}

data ScriptNames is Json { scripts: List<Text> }

fn list_scripts(_: Anyone, request: Request) -> ScriptNames {
  database.read(request, state => ScriptNames { scripts: state.scripts.all().keys() })
}

fn show_script(_: Anyone, request: Request, name: TableName) -> Script {
  database.read(request, state => error.found(state.scripts.get(name)))
}

fn put_script(editor: Staff<Text>, request: Request, name: TableName, script: Script) -> Response {
  letters = script.spellings()
  error.check(Set.of(letters).size == letters.size, "a letter is listed twice", code: "repeated")
  database.write(request, editor, (state, _) => {
    if state.scripts.has_conflict(name, script) {
      fail error.conflict("another script has one of these letters", code: "letter_taken")
    }

    state.scripts.put(name, script)
    http.empty(204)
  })
}

fn delete_script(editor: Staff<Text>, request: Request, name: TableName) -> Response {
  database.write(request, editor, (state, _) => {
    if not state.scripts.has(name) { fail error.not_found() }
    state.scripts.remove(name)
    http.empty(204)
  })
}

fn show_variations(_: Anyone, request: Request) -> Variations {
  database.read(request, state => state.variations.value)
}

fn put_variations(editor: Staff<Text>, request: Request, variations: Variations) -> Response {
  database.write(request, editor, (state, _) => {
    state.variations = Frozen.of(variations)
    http.empty(204)
  })
}

data ExceptionView is Json { word: Text, readings: WordReadings }
data ExceptionPage { exceptions: List<ExceptionView>, next: Text? }
ExceptionPage is Json { writes_null = true }

fn list_exceptions(_: Anyone, request: Request, paging: Paging) -> ExceptionPage {
  database.read(request, state => {
    page = state.exceptions.all()
      .page(paging.from, paging.limit, (word, readings) => { ExceptionView { word, readings } })

    ExceptionPage { exceptions: page.items, next: page.next }
  })
}

fn one_spelling(word: Str) -> Text {
  [spelling] = words.spellings_in(word) else fail error.bad_request("send one word")
  error.check(words.can_match(spelling), "the word is too long")
  spelling
}

data NewException is Json { readings: WordReadings }

fn put_exception(editor: Staff<Text>, request: Request, word: Str, new: NewException) -> Response {
  spelling = one_spelling(word)
  database.write(request, editor, (state, _) => {
    state.exceptions.put(spelling, new.readings)
    http.empty(204)
  })
}

fn delete_exception(editor: Staff<Text>, request: Request, word: Str) -> Response {
  database.write(request, editor, (state, _) => {
    spelling = older_data.exception_saved_as(state.exceptions, word) else one_spelling(word)
    if not state.exceptions.has(spelling) { fail error.not_found() }
    state.exceptions.remove(spelling)
    http.empty(204)
  })
}

data Languages is Json { languages: List<Text> }

fn list_languages(_: Anyone, request: Request) -> Languages {
  database.read(request, state => Languages { languages: state.endings.all().keys() })
}

fn show_endings(_: Anyone, request: Request, language: TableName) -> EndingList {
  database.read(request, state => error.found(state.endings.get(language)))
}

fn put_endings(
  editor: Staff<Text>,
  request: Request,
  language: TableName,
  list: EndingList,
) -> Response {
  database.write(request, editor, (state, _) => {
    state.endings.put(language, list)
    http.empty(204)
  })
}

fn delete_endings(editor: Staff<Text>, request: Request, language: TableName) -> Response {
  database.write(request, editor, (state, _) => {
    if not state.endings.has(language) { fail error.not_found() }
    state.endings.remove(language)
    http.empty(204)
  })
}

data SoundsView is Json { spelling: Text, parts: List<List<Text>>, bases: List<Text> }

// Shows how the tables read a word, which is how an editor finds out why it does or doesn't match.
fn show_sounds(_: Anyone, request: Request, word: Str) -> SoundsView {
  spelling = one_spelling(word)
  database.read(request, state => {
    parts = state.speller().pronounce(spelling)
    SoundsView {
      spelling,
      parts: parts.map(part => part.choices.map(choice => choice.join(" "))),
      bases: state.shortener().bases_of(spelling),
    }
  })
}
