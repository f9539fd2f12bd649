// Runs the built server for the scripts, and checks its answers.
import exec
import json
import settings
import web

// Starts the server, and waits until it says that it's ready.
pub fn start() -> exec.Child {
  program = settings.program("PROGRAM") else panic("PROGRAM isn't set")
  options = exec.Start { output: :pipe, error: :inherit, overrides: exec.any_environment() }
  :started(server) = exec.start(program, options) else panic("the server didn't start")
  if Exec.stream(server, :output)?.next() is none { panic("the server didn't start") }
  server
}

pub fn check_equal(found: Str, wanted: Str) {
  if found != wanted { panic("wanted {wanted}, and found {found}") }
}

pub fn look_up(api: web.Client, font: Str, left: Str, right: Str) -> Text {
  pair = api.get_json<json.Tree>("/fonts/{font}/pair?left={left}&right={right}")
  "{pair.at("value").int()} {pair.at("status").text()} {pair.at("is_exception").bool()}"
}
