// Giving and changing a font's settings. tolerance.tests and threshold.tests show what they do.
import json
import tasks
import server/scenarios { power_loss, start }
import ./steps {
  add_font, add_reviewer, claim_pair, Design, look_up, send_review, set_setting, settings_in,
  sign_up, with_server,
}

with scenarios

test "a font's settings start at 0 unless they're given, and one that's left out stays" {
  with_server(() => {
    ann = sign_up("ann")
    expect settings_in(ann.get(add_font(ann))) == (0, 0)

    font = add_font(ann, Design { sample: "To", tolerance: 1_000, probe_threshold: 1_000 })
    expect settings_in(ann.get(font)) == (1_000, 1_000)
    expect settings_in(set_setting(ann, font, "tolerance", 4)) == (4, 1_000)
    expect settings_in(set_setting(ann, font, "probe_threshold", 10)) == (4, 10)
    expect settings_in(ann.post("{font}/settings", `{}`)) == (4, 10)

    power_loss()
    start([])
    expect settings_in(ann.get(font)) == (4, 10)
    for both in [
      `{"tolerance":1000,"probe_threshold":0}`,
      `{"tolerance":0,"probe_threshold":1000}`,
    ] {
      expect ann.post("{font}/settings", both).body == both
    }
  })
}

test "a bad setting is refused on both routes, and a good one beside it isn't saved" {
  with_server(() => {
    ann = sign_up("ann")
    font = add_font(ann)
    for (bad, good) in [("tolerance", "probe_threshold"), ("probe_threshold", "tolerance")] {
      for value in ["-1", "1001", "1.5", "null", `"4"`] {
        fields = "\"{good}\":5,\"{bad}\":{value}"
        design = json.encode(Design { sample: "To" }).replace("}", ",{fields}}")
        for reply in [ann.post("/fonts", design), ann.post("{font}/settings", "\{{fields}}")] {
          expect reply.status() == 400 and reply.text_at("field") == bad
        }
      }
    }

    expect settings_in(ann.get(font)) == (0, 0) and ann.get("/fonts").int_at("fonts.size") == 1
  })
}

test "the team sees the settings, and only the designer changes them" {
  with_server(() => {
    ann = sign_up("ann")
    font = add_font(ann)
    bo = add_reviewer(ann, font, "bo")
    expect set_setting(bo, font, "tolerance", 4).status() == 403
    expect set_setting(sign_up("cy"), font, "tolerance", 4).status() == 404
    expect settings_in(bo.get(font)) == (0, 0)
  })
}

test "two settings and a review that are sent at once are all kept" {
  with_server(() => {
    ann = sign_up("ann")
    font = add_font(ann)
    bo = add_reviewer(ann, font, "bo")
    held = claim_pair(bo, font)
    replies = simulate(only: [], () => tasks.map_index(3, i => match i {
      0 => set_setting(ann, font, "tolerance", 4)
      1 => send_review(bo, font, held, -12)
      else => set_setting(ann, font, "probe_threshold", 10)
    }))

    expect replies.all(reply => reply.status() == 200)
    expect settings_in(ann.get(font)) == (4, 10) and look_up(ann, font, "To") == "-12 approved"
  })
}
