// Which probes a font's `probe_threshold` leaves out, and what brings them back.
import server/scenarios { TestClient }
import /src/helpers { left_group, right_group, starting, vee_groups }
import ./steps {
  add_font, claim_pair, Design, difference_in, finish_queue, look_up, pair_in, pairs_queued,
  pick_pair, review_each, review_next, review_pick, send_review, set_setting, settings_in, sign_up,
  with_server,
}
import ./vee_font { is_before_round, round_jobs, vee_jobs, vee_value }

with scenarios

// The sample has To, no and ne, and ö is only in its group.
const sparse = Design {
  groups: [right_group("round", "eoö")],
  sample: "To To To To no no no ne ne",
  probe_threshold: 10,
}

// The dots of ë and ö hit the hook of f, but the sample has neither.
const hooked = Design { groups: [right_group("round", "ceoëö")], sample: "fo", probe_threshold: 10 }

// Returns a font with a probe threshold of 10, once To is approved at this value and no at 0.
fn add_threshold_font(designer: TestClient, first: Int) -> Text {
  font = add_font(designer, Design { ..sparse, sample: "{sparse.sample} Tö" })
  _ = review_each(designer, font, "To no", [first, 0])
  font
}

fn probes(asker: TestClient, font: Str) -> Text {
  queued = asker.get("{font}/queue")
  var found = List<Text>()
  for i, pair in pairs_queued(queued) {
    if queued.text_at("jobs.{i}.reason") == "probe" { found.push(pair) }
  }

  found.join(" ")
}

test "a probe that's left out is inferred, and comes back if the threshold is lowered" {
  with_server(() => {
    ann = sign_up("ann")
    font = add_threshold_font(ann, -10)
    expect probes(ann, font) == "ne Tö Te" and look_up(ann, font, "nö") == "0 inferred"

    slighter = add_threshold_font(ann, -9)
    expect probes(ann, slighter) == "ne Tö"
    expect settings_in(set_setting(ann, slighter, "probe_threshold", 0)) == (0, 0)
    expect probes(ann, slighter) == "ne Tö Te nö"
  })
}

test "a claimed probe can be answered after the threshold has risen past it" {
  with_server(() => {
    ann = sign_up("ann")
    font = add_font(ann, Design { groups: [right_group("round", "CO")], sample: "AO" })
    _ = review_each(ann, font, "AO AA", [0, 0])
    held = claim_pair(ann, font)
    expect pair_in(held) == "AC" and held.text_at("job.reason") == "probe"

    expect settings_in(set_setting(ann, font, "probe_threshold", 10)) == (0, 10)
    expect send_review(ann, font, held, -3).status() == 200
    expect look_up(ann, font, "AC") == "-3 approved"
  })
}

test "the sample's letters are tried under the threshold, by pairs outside it if need be" {
  with_server(() => {
    ann = sign_up("ann")
    font = add_font(ann, Design {
      groups: [left_group("hook", "ft"), right_group("round", "eoö")],
      values: [starting("hook", "round", 0)],
      sample: "to to to fö fö",
      probe_threshold: 10,
    })

    _ = review_next(ann, font, "to", 0)
    expect round_jobs(ann, font, "ft") == ["fo 0 probe", "tö 0 probe"]
    review_pick(ann, font, "fo", 0)
    expect round_jobs(ann, font, "ft") == ["fö 0 probe"]
    _ = review_next(ann, font, "fö", 0)
    expect round_jobs(ann, font, "ft") == [] and look_up(ann, font, "te") == "0 inferred"
  })
}

test "a rare pick under the threshold doesn't speak for the sample's letters" {
  with_server(() => {
    ann = sign_up("ann")
    font = add_font(ann, Design {
      groups: vee_groups("VW"),
      values: [starting("vee", "round", -80)],
      sample: "Vo Vo Ve",
      probe_threshold: 10,
    })

    review_pick(ann, font, "Wö", 0)
    expect vee_jobs(ann, font) == ["Vö 0 probe", "We 0 probe", "Wo 0 probe"]

    offered = finish_queue(ann, font, pair => if pair == "Vö" { 0 } else { -80 })
    expect offered.filter(pair => is_before_round(pair, "VW")) == ["Vö", "Vo", "Ve", "We"]
    expect vee_value(ann, font) == -80 and look_up(ann, font, "Wo") == "-80 inferred"
    expect ann.get("{font}/table").json_at("spacing.exceptions") == `{"W":{"ö":0},"V":{"ö":0}}`
  })
}

test "a letter that collides is probed everywhere, until the tolerance covers it" {
  with_server(() => {
    ann = sign_up("ann")
    font = add_threshold_font(ann, -80)
    _ = review_each(ann, font, "ne Tö", [0, -40])
    expect probes(ann, font) == "Te nö"
    expect settings_in(set_setting(ann, font, "tolerance", 40)) == (40, 10)
    expect probes(ann, font) == "Te"
  })
}

test "a pair that the threshold left out can be picked, and put its letter in doubt" {
  with_server(() => {
    ann = sign_up("ann")
    font = add_font(ann, sparse)
    _ = review_each(ann, font, "To no ne", [0; 3])
    expect probes(ann, font) == ""

    picked = pick_pair(ann, font, "nö")
    expect picked.int_at("job.frequency") == 0
    expect difference_in(send_review(ann, font, picked, 20)) == :real
    expect probes(ann, font) == "Tö"
  })
}

test "picked collisions bring back their cell's probes, even once they've outvoted it" {
  with_server(() => {
    ann = sign_up("ann")
    font = add_font(ann, hooked)
    _ = finish_queue(ann, font, _ => 0)
    review_pick(ann, font, "fö", 8)
    expect round_jobs(ann, font, "f") == ["fc 0 probe", "fe 0 probe", "fë 0 probe"]
    review_pick(ann, font, "fë", 8)
    expect round_jobs(ann, font, "f") == ["fc 8 probe", "fe 8 probe"]

    offered = finish_queue(ann, font, _ => 0)
    expect offered.filter(pair => is_before_round(pair, "f")) == ["fc", "fe"]
    exported = ann.get("{font}/table")
    expect exported.json_at("spacing.values") == `{}`
    expect exported.json_at("spacing.exceptions") == `{"f":{"ö":8,"ë":8}}`
  })
}

test "a cell's probes are left out again once the tolerance covers its misfit" {
  with_server(() => {
    ann = sign_up("ann")
    font = add_font(ann, hooked)
    review_pick(ann, font, "fö", 8)
    _ = review_next(ann, font, "fo", 0)
    expect round_jobs(ann, font, "f") == ["fc 8 probe", "fe 8 probe", "fë 8 probe"]
    expect settings_in(set_setting(ann, font, "tolerance", 8)) == (8, 10)
    expect round_jobs(ann, font, "f") == []
  })
}
