// Starts the built server on data that was stored by the last build to have no settings.
//
// Ann has one font there, with Vo, Ve and Wo approved at -80 and Vö at -77.
import json
import ./program { check_equal, Server }

const stored = embed "before_settings/"

fn set_tolerance(server: Server, font: Str, tolerance: Int) {
  body = json.object().put("tolerance", tolerance).finish()
  _ = server.post("/fonts/{font}/settings", body)
}

// Checks Wö's status, and its reason for being queued, which is "" if it isn't.
fn check_font(server: Server, font: Str, status: Str, reason: Str) {
  check_equal(server.look_up(font, "V", "ö"), "-77 approved true")
  check_equal(server.look_up(font, "W", "ö"), "-80 {status} false")

  jobs = server.queue(font).filter(job => job.pair() == "Wö")
  check_equal(jobs.map(job => job.reason).join(""), reason)
}

fn main() {
  var server = program.start_on(stored)
  font = server.fonts().values()[0]
  shown = server.get("/fonts/{font}")
  for setting in ["tolerance", "probe_threshold"] { check_equal(shown.at(setting).json(), "0") }
  check_font(server, font, "unreviewed", "follow_up")

  set_tolerance(server, font, 3)
  check_font(server, font, "inferred", "")
  server.kill_and_restart()
  check_font(server, font, "inferred", "")

  set_tolerance(server, font, 2)
  check_font(server, font, "unreviewed", "follow_up")
  held = server.claim_next(font)
  set_tolerance(server, font, 3)
  server.review(font, held, -80)
  check_font(server, font, "approved", "")
  server.stop()
}
