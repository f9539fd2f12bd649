// Takes the largest font that the limits allow through the built server, and through a kill.
import exec
import json
import settings
import web

const letter_count = 500
const review_count = 20

// Starts the server, and waits until it says that it's ready.
fn start() -> exec.Child {
  program = settings.program("PROGRAM") else panic("PROGRAM isn't set")
  options = exec.Start { output: :pipe, error: :inherit, overrides: exec.any_environment() }
  :started(server) = exec.start(program, options) else panic("the server didn't start")
  if Exec.stream(server, :output)?.next() is none { panic("the server didn't start") }
  server
}

fn letter(number: Int) -> Char { Char.of(u32(0x4e00 + number)) else panic("not a character") }

// The sample has every pair once, and is padded to bring the request near its limit of 2 MB.
fn largest_font() -> Text {
  var sample = ""
  for left in 0..letter_count {
    for right in 0..letter_count { sample.add("{letter(left)}{letter(right)} ") }
  }

  sample.add(" ".repeat(1_999_900 - sample.size))
  json.object().put("name", "Huge").put("groups", List<Text>()).put("sample", sample).finish()
}

fn main() {
  url = settings.url("URL") else panic("URL isn't set")
  var api = web.Client { site: web.site(url) }, server = start()
  joined = api.post_json<json.Tree>("/join", `{"name":"ann","password":"a long password"}`)
  api.auth = web.bearer_from_secret(joined.at("token").text(), url)
  font = api.post_json<json.Tree>("/fonts", largest_font()).at("id").text()

  for _ in 0..review_count {
    id = api.post_json<json.Tree>("/fonts/{font}/claims", `{}`).at("id").text()
    _ = api.post_json<json.Tree>("/fonts/{font}/claims/{id}/review", `{"value":-15}`)
  }

  _ = api.post_json<json.Tree>(
    "/fonts/{font}/redraws",
    json.object().put("letter", letter(1)).finish(),
  )

  _ = exec.stop(server, :kill, 0s)
  server = start()
  exported = api.get_json<json.Tree>("/fonts/{font}/table")
  if exported.at("coverage").at("pairs").at("approved").int() != review_count - 1 {
    panic("the wrong number of reviews is approved")
  }

  queue = api.get_json<json.Tree>("/fonts/{font}/queue?limit=1000")
  if queue.at("jobs").item(0).at("reason").text() != "reopened" { panic("the redraw is lost") }
  if exec.stop(server, :term, 10s) is not :exited(0) { panic("the server didn't stop cleanly") }
}
