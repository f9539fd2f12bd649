// Starts the built server on data that was stored by the last build to have no follow-ups.
//
// Ann has two fonts there, each with Vo, Ve and Wo approved at -80 and Vö at -40. "Begun" also has
// a claim in another cell, and "Finished" was reviewed until its queue ended.
import exec
import io
import json
import settings
import web
import ./program { check_equal, look_up, start }

const stored = embed "before_follow_ups/"

const follow_up = `{"left":"W","right":"ö","value":-80,"frequency":1,"reason":"follow_up"}`

fn check_font(api: web.Client, font: Str, wanted_pairs: Str) {
  check_equal(look_up(api, font, "W", "ö"), "-80 unreviewed false")
  check_equal(look_up(api, font, "W", "e"), "-80 inferred false")

  exported = api.get_json<json.Tree>("/fonts/{font}/table")
  check_equal(exported.at("coverage").at("pairs").json(), wanted_pairs)
  check_equal(
    exported.at("coverage").at("sample").json(),
    `{"approved":14,"reopened":0,"inferred":0,"unreviewed":1}`,
  )

  claimed = api.post_json<json.Tree>("/fonts/{font}/claims", `{}`)
  check_equal(claimed.at("job").json(), follow_up)
  id = claimed.at("id").text()
  _ = api.post_json<json.Tree>("/fonts/{font}/claims/{id}/review", `{"value":-40}`)
  check_equal(look_up(api, font, "W", "ö"), "-40 approved true")

  picked = api.post_json<json.Tree>("/fonts/{font}/picks", `{"left":"W","right":"e"}`)
  check_equal(picked.at("job").at("reason").text(), "picked")
}

fn main() {
  io.make_private_folders("data")
  for (name, bytes) in stored { io.save_private("data/{name}", bytes) }

  url = settings.url("URL") else panic("URL isn't set")
  var api = web.Client { site: web.site(url) }, server = start()
  session = api.post_json<json.Tree>("/login", `{"name":"ann","password":"ann password"}`)
  api.auth = web.bearer_from_secret(session.at("token").text(), url)

  var fonts = Map<Text, Text>()
  listed = api.get_json<json.Tree>("/fonts")
  for font in listed.at("fonts").items() { fonts[font.at("name").text()] = font.at("id").text() }
  check_font(api, fonts["Begun"], `{"approved":4,"reopened":0,"inferred":1,"unreviewed":20}`)
  check_font(api, fonts["Finished"], `{"approved":23,"reopened":0,"inferred":1,"unreviewed":1}`)
  if exec.stop(server, :term, 10s) is not :exited(0) { panic("the server didn't stop cleanly") }
}
