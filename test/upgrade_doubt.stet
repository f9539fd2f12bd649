// Starts the built server on data that was stored by the last build in which any fitting pair ended
// a doubt.
//
// Ann has one font there, with Vö approved at -50, Wo at -110, and Vo, Wö, Ve and Ye at -80.
import exec
import io
import json
import settings
import web
import ./program { check_equal, look_up, start }

const stored = embed "before_misfits/"

fn main() {
  io.make_private_folders("data")
  for (name, bytes) in stored { io.save_private("data/{name}", bytes) }

  url = settings.url("URL") else panic("URL isn't set")
  var api = web.Client { site: web.site(url) }, server = start()
  session = api.post_json<json.Tree>("/login", `{"name":"ann","password":"ann password"}`)
  api.auth = web.bearer_from_secret(session.at("token").text(), url)

  font = api.get_json<json.Tree>("/fonts").at("fonts").item(0).at("id").text()
  for (left, wanted) in [
    ("V", "-80 approved false, -80 approved false, -50 approved true"),
    ("W", "-80 unreviewed false, -110 approved true, -80 approved false"),
    ("Y", "-80 approved false, -80 unreviewed false, -80 unreviewed false"),
  ] {
    check_equal(["e", "o", "ö"].map(right => look_up(api, font, left, right)).join(", "), wanted)
  }

  queue = api.get_json<json.Tree>("/fonts/{font}/queue")
  jobs = queue.at("jobs").list(f: job => {
    "{job.at("left").text()}{job.at("right").text()} {job.at("reason").text()}"
  })

  check_equal(
    jobs.filter(job => not job.ends_with("representative")).join(", "),
    "We follow_up, Yo follow_up, Yö follow_up",
  )
  if exec.stop(server, :term, 10s) is not :exited(0) { panic("the server didn't stop cleanly") }
}
