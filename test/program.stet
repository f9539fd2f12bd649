// Runs the built server for the scripts, and calls it as Ann. A `font` here is a font's id.
import exec
import io
import json { Json }
import settings
import web

pub type Server { process: exec.Child, api: web.Client }

// Starts the server with no data, and signs Ann up.
pub fn start_empty() -> Server { start_signed_in("join") }

// Starts the server on the files that an earlier build stored, and logs Ann in.
pub fn start_on(stored: [(Str, [u8])]) -> Server {
  io.make_private_folders("data")
  for (name, bytes) in stored { io.save_private("data/{name}", bytes) }
  start_signed_in("login")
}

fn start_signed_in(route: Str) -> Server {
  url = settings.url("URL") else panic("URL isn't set")
  var server = Server { process: launch(), api: web.Client { site: web.site(url) } }
  session = server.post("/{route}", `{"name":"ann","password":"ann password"}`)
  server.api.auth = web.bearer_from_secret(session.at("token").text(), url)
  server
}

// Returns once the server says that it's ready.
fn launch() -> exec.Child {
  program = settings.program("PROGRAM") else panic("PROGRAM isn't set")
  options = exec.Start { output: :pipe, error: :inherit, overrides: exec.any_environment() }
  :started(process) = exec.start(program, options) else panic("the server didn't start")
  if Exec.stream(process, :output)?.next() is none { panic("the server didn't start") }
  process
}

pub fn Server.stop(self) {
  if exec.stop(@process, :term, 10s) is not :exited(0) { panic("the server didn't stop cleanly") }
}

// Ann keeps the token that she had.
pub fn Server.start_again(edit self) { @process = launch() }

pub fn Server.kill_and_restart(edit self) {
  _ = exec.stop(@process, :kill, 0s)
  @start_again()
}

pub fn Server.get(self, path: Url) -> json.Tree { @api.get_json<json.Tree>(path) }

pub fn Server.post(self, path: Url, body: json.Whole) -> json.Tree {
  @api.post_json<json.Tree>(path, body)
}

pub data Group { name: Text, side: Text, letters: List<Text> }
pub data StartingValue { left: Text, right: Text, value: Int }

pub data Design is Json {
  name: Text,
  groups: List<Group> = [],
  values: List<StartingValue>? = none,
  sample: Text,
  split_after: Int? = none,
  probe_threshold: Int? = none,
}

pub fn Server.add_font(self, design: Design) -> Text {
  @post("/fonts", json.encode(design)).at("id").text()
}

// The ids of Ann's fonts, by name.
pub fn Server.fonts(self) -> Map<Text, Text> {
  var ids = Map<Text, Text>()
  listed = @get("/fonts")
  for font in listed.at("fonts").items() { ids[font.at("name").text()] = font.at("id").text() }
  ids
}

pub data Job is Json { left: Text, right: Text, value: Int, frequency: Int, reason: Text }
pub data Claim is Json { id: Text, job: json.Tree }

pub fn Job.pair(self) -> Text { @left + @right }

pub fn Server.queue(self, font: Str) -> List<Job> {
  @get("/fonts/{font}/queue?limit=1000").at("jobs").decode<List<Job>>()
}

pub fn Server.claim_next(self, font: Str) -> Claim {
  @api.post_json<Claim>("/fonts/{font}/claims", `{}`)
}

pub fn Server.pick(self, font: Str, left: Str, right: Str) -> Claim {
  pair = json.object().put("left", left).put("right", right).finish()
  picked = @api.post_json<Claim>("/fonts/{font}/picks", pair)
  check_equal(picked.job.at("reason").text(), "picked")
  picked
}

pub fn Server.review(self, font: Str, held: Claim, value: Int) {
  _ = @post("/fonts/{font}/claims/{held.id}/review", json.object().put("value", value).finish())
}

pub fn Server.review_next(self, font: Str, value: Int) { @review(font, @claim_next(font), value) }

// The pair's value, its status and whether it's an exception.
pub fn Server.look_up(self, font: Str, left: Str, right: Str) -> Text {
  pair = @get("/fonts/{font}/pair?left={left}&right={right}")
  "{pair.at("value").int()} {pair.at("status").text()} {pair.at("is_exception").bool()}"
}

pub fn Server.count_pairs(self, font: Str, status: Str) -> Int {
  @get("/fonts/{font}/table").at("coverage").at("pairs").at(status).int()
}

pub fn check_equal(found: Str, wanted: Str) {
  if found != wanted { panic("wanted {wanted}, and found {found}") }
}

pub fn check_count(things: Str, found: Int, wanted: Int) {
  if found != wanted { panic("wanted {wanted} {things}, and found {found}") }
}
