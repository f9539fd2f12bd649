// Starts the built server on data that was stored by the last build to have no follow-ups.
//
// Ann has two fonts there, each with Vo, Ve and Wo approved at -80 and Vö at -40. "Begun" also has
// a claim in another cell, and "Finished" was reviewed until its queue ended.
import ./program { check_equal, Server }

const stored = embed "before_follow_ups/"

const follow_up = `{"left":"W","right":"ö","value":-80,"frequency":1,"reason":"follow_up"}`

fn check_font(server: Server, font: Str, wanted_pairs: Str) {
  check_equal(server.look_up(font, "W", "ö"), "-80 unreviewed false")
  check_equal(server.look_up(font, "W", "e"), "-80 inferred false")

  exported = server.get("/fonts/{font}/table")
  check_equal(exported.at("coverage").at("pairs").json(), wanted_pairs)
  check_equal(
    exported.at("coverage").at("sample").json(),
    `{"approved":14,"reopened":0,"inferred":0,"unreviewed":1}`,
  )

  held = server.claim_next(font)
  check_equal(held.job.root().json(), follow_up)
  server.review(font, held, -40)
  check_equal(server.look_up(font, "W", "ö"), "-40 approved true")
  _ = server.pick(font, "W", "e")
}

fn main() {
  server = program.start_on(stored)
  fonts = server.fonts()
  check_font(server, fonts["Begun"], `{"approved":4,"reopened":0,"inferred":1,"unreviewed":20}`)
  check_font(server, fonts["Finished"], `{"approved":23,"reopened":0,"inferred":1,"unreviewed":1}`)
  server.stop()
}
