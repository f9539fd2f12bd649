// Starts the built server on data that was stored by the last build to have no settings.
//
// Ann has one font there, with Vo, Ve and Wo approved at -80 and Vö at -77.
import exec
import io
import json
import settings
import web
import ./program { check_equal, look_up, start }

const stored = embed "before_settings/"

fn set_tolerance(api: web.Client, font: Str, tolerance: Int) {
  body = json.object().put("tolerance", tolerance).finish()
  _ = api.post_json<json.Tree>("/fonts/{font}/settings", body)
}

// Checks Wö's status, and its reason for being queued, which is "" if it isn't.
fn check_font(api: web.Client, font: Str, status: Str, reason: Str) {
  check_equal(look_up(api, font, "V", "ö"), "-77 approved true")
  check_equal(look_up(api, font, "W", "ö"), "-80 {status} false")

  var found = ""
  queue = api.get_json<json.Tree>("/fonts/{font}/queue")
  for job in queue.at("jobs").items() {
    if job.at("left").text() == "W" and job.at("right").text() == "ö" {
      found.add(job.at("reason").text())
    }
  }

  check_equal(found, reason)
}

fn main() {
  io.make_private_folders("data")
  for (name, bytes) in stored { io.save_private("data/{name}", bytes) }

  url = settings.url("URL") else panic("URL isn't set")
  var api = web.Client { site: web.site(url) }, server = start()
  session = api.post_json<json.Tree>("/login", `{"name":"ann","password":"ann password"}`)
  api.auth = web.bearer_from_secret(session.at("token").text(), url)

  font = api.get_json<json.Tree>("/fonts").at("fonts").item(0).at("id").text()
  shown = api.get_json<json.Tree>("/fonts/{font}")
  for setting in ["tolerance", "probe_threshold"] { check_equal(shown.at(setting).json(), "0") }
  check_font(api, font, "unreviewed", "follow_up")

  set_tolerance(api, font, 3)
  check_font(api, font, "inferred", "")
  _ = exec.stop(server, :kill, 0s)
  server = start()
  check_font(api, font, "inferred", "")

  set_tolerance(api, font, 2)
  check_font(api, font, "unreviewed", "follow_up")
  id = api.post_json<json.Tree>("/fonts/{font}/claims", `{}`).at("id").text()
  set_tolerance(api, font, 3)
  _ = api.post_json<json.Tree>("/fonts/{font}/claims/{id}/review", `{"value":-80}`)
  check_font(api, font, "approved", "")
  if exec.stop(server, :term, 10s) is not :exited(0) { panic("the server didn't stop cleanly") }
}
