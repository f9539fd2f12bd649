// Starts the built server on data that was stored by the last build in which any fitting pair ended
// a doubt.
//
// Ann has one font there, with Vö approved at -50, Wo at -110, and Vo, Wö, Ve and Ye at -80.
import ./program { check_equal }

const stored = embed "before_misfits/"

fn main() {
  server = program.start_on(stored)
  font = server.fonts().values()[0]
  for (left, wanted) in [
    ("V", "-80 approved false, -80 approved false, -50 approved true"),
    ("W", "-80 unreviewed false, -110 approved true, -80 approved false"),
    ("Y", "-80 approved false, -80 unreviewed false, -80 unreviewed false"),
  ] {
    check_equal(["e", "o", "ö"].map(right => server.look_up(font, left, right)).join(", "), wanted)
  }

  jobs = server.queue(font).filter(job => job.reason != "representative")
  check_equal(
    jobs.map(job => "{job.pair()} {job.reason}").join(", "),
    "We follow_up, Yo follow_up, Yö follow_up",
  )
  server.stop()
}
