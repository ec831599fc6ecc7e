// Describes logs and routes as small values that tests can draw, and writes them out as text.
import ./helpers { names }
import ./model { Logged }

// With so few choices, paths and routes often meet. Each is spelled as the report would spell it.
pub table Value | text: Str {
  me            | "me"
  users         | "users"
  one           | "1"
  two           | "2"
  three         | "3"
  json          | "1.json"
  slash         | "a%2Fb"
  one_slash     | "1%2Fb"
  hash          | model.hash
  empty         | ""
  script        | "app.js"
}

// What comes before the path, in a request or a route.
pub table Verb | prefix: Str {
  get          | "GET "
  head         | "HEAD "
  delete       | "DELETE "
  omitted      | ""
}

pub table Answer  | status: Int? {
  unlogged        | none
  ok              | 200
  highest_success | 399
  bad_request     | 400
  not_found       | 404
  wrong_method    | 405
  gone            | 410
  broken          | 500
}

pub type Piece = value(Value) | parameter | json_parameter | slash_parameter
pub type Values = List<Value> where 1 <= it.size <= 3
pub type Pieces = List<Piece> where 1 <= it.size <= 3

// `crowd` is twenty requests, with a different name in place of the last value. `numbered` is
// the request and six more, with numbers in place of its last value, which may then be stray.
// `exported` is the same, but most of the numbers have one extension or another.
// `files` is the request and five more, with three scripts and two style sheets there.
// `stray_files` is those five and twenty numbers, among which the files may be stray.
pub type Line =
  | request(Verb, Values, Answer)
  | crowd(Verb, Values, Answer)
  | numbered(Verb, Values, Answer)
  | exported(Verb, Values, Answer)
  | files(Verb, Values, Answer)
  | stray_files(Verb, Values, Answer)
  | blank
  | broken
  | junk

const exports: List<Text> = ["4.json", "5.json", "6.json", "4.js", "5.css", "6"]
const file_names: List<Text> = ["b.min.js", "c.js", "7.js", "a.css", "b.css"]

fn request_text(verb: Verb, values: [Value]) -> Text {
  verb.prefix + values.map(value => "/{value.text}").join("")
}

fn route_text(pieces: [Piece]) -> Text {
  pieces
    .map(piece => match piece {
      :value(value) => "/{value.text}"
      :parameter => "/\{id}"
      :json_parameter => "/\{id}.json"
      :slash_parameter => "/\{id}%2Fb"
    })
    .join("")
}

pub fn route_texts(routes: [(Verb, Pieces)]) -> List<Text> {
  routes.map(((verb, pieces)) => verb.prefix + route_text(pieces))
}

// An address alone can't have a status.
pub fn Line.requests(self) -> List<Logged> {
  (texts, given) = match self {
    :request(verb, values, answer) => (List.filled(1, request_text(verb, values)), answer)
    :crowd(verb, values, answer) => (siblings(verb, values, names(20)), answer)
    :numbered(verb, values, answer) =>
      ([request_text(verb, values)] + siblings(verb, values, List.filled_by(6, n => "{n}")), answer)
    :exported(verb, values, answer) =>
      ([request_text(verb, values)] + siblings(verb, values, exports), answer)
    :files(verb, values, answer) =>
      ([request_text(verb, values)] + siblings(verb, values, file_names), answer)
    :stray_files(verb, values, answer) =>
      (siblings(verb, values, file_names + List.filled_by(20, n => "{n}")), answer)
    :blank | :broken | :junk => return []
  }

  texts.map(request => Logged {
    request,
    status: if request.has(' ') { given.status } else { none },
  })
}

fn siblings(verb: Verb, values: [Value], last_values: [Text]) -> List<Text> {
  last_values.map(last => "{request_text(verb, values[..values.size - 1])}/{last}")
}

pub fn log_text(logged: Logged) -> Text {
  text = "{logged.request}?next=/a" + if logged.request.has(' ') { " HTTP/1.1" } else { "" }
  if logged.status is some(status) { "- [now] \"{text}\" {status} 5" } else { text }
}

pub fn log_of(lines: [Line]) -> List<Text> {
  var log = List<Text>()
  for line in lines {
    log += line.requests().map(log_text)
    if line is :blank { log.push(" ") }
    if line is :broken { log.push("/users/%2") }
    if line is :junk { log.push("server started") }
  }

  log
}

// Each bit of `capitals` puts one of the marker's characters in upper case.
pub data Session { capitals: u16, id: List<u8> }

fn Session.text(self) -> Text {
  var text = ""
  for at, character in ";jsessionid=".char_list() {
    text.push_char(if ((@capitals >> at) & 1) == 1 { character.upper_ascii() } else { character })
  }

  for byte in @id {
    text += if byte.is_letter() { "{Char(byte)}" } else { Int(byte).hex(2) }
  }

  text
}

// Adds the sessions, in turn, to the ends of the paths' segments.
pub fn with_sessions(take requests: List<Logged>, sessions: [Session?]) -> List<Logged> {
  var turn = 0
  for edit logged in requests {
    var pieces = logged.request.split('/').map(piece => copy piece)
    for edit segment in pieces[1..] {
      if sessions[turn % sessions.size] is some(session) { segment += session.text() }
      turn += 1
    }

    logged.request = pieces.join("/")
  }

  requests
}

pub table Parameter | route: Str {
  first             | `GET /{id}`
  last              | `GET /users/{id}`
  inner             | `GET /users/{id}/me`
  with_ending       | `GET /users/{id}.json`
}

// One request for each of the first so many numbers and words, and `repeats` more for the first
// word. The ranges reach past the limits for stray words, names and busy words.
pub data Burst { numbers: NumberCount, words: WordCount, repeats: WordCount }
pub type NumberCount = Int where 0 <= it <= 99
pub type WordCount = Int where 0 <= it <= 30

pub fn Burst.requests(self, parameter: Parameter, status: Int?) -> List<Logged> {
  values = List.filled_by(@numbers, n => "{n}") + names(@words) + List.filled(@repeats, names(1)[0])
  values.map(value => Logged { request: parameter.route.replace(`{id}`, value), status })
}
