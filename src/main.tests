// These tests run the real server on a simulated network, disk and clock.
import json
import tasks
import server/access_test { Customer }
import server/request_search
import server/scenarios { anonymous, move_clock, power_loss, Reply, start, TestClient }
import server/two_worlds
import ./helpers { left_group, right_group, starting, vee_groups }
import ./scenes/steps {
  add_font, add_reviewer, claim_pair, claim_path, conflict_in, Design, difference_in, finish_queue,
  get_pair, grotesk, look_up, pair_in, pairs_queued, pick_pair, review_each, review_next,
  send_review, set_setting, settings_in, sign_up, snapshot, team_path, with_server,
}
import ./scenes/vee_font {
  add_font_with_follow_ups, find_collision, is_before_round, round_jobs, vee, vee_jobs, vee_value,
}

fn expect_collision_followed_up(asker: TestClient, font: Str) {
  expect asker.get("{font}/queue").json_at("jobs.0")
    == `{"left":"W","right":"ö","value":-80,"frequency":1,"reason":"follow_up"}`
  expect vee_jobs(asker, font) == ["Wö -80 follow_up"]
  expect look_up(asker, font, "Wö") == "-80 unreviewed"
  expect get_pair(asker, font, "Wö").json_at("is_exception") == "false"
  expect look_up(asker, font, "We") == "-80 inferred"

  exported = asker.get("{font}/table")
  expect exported.json_at("coverage.pairs")
    == `{"approved":4,"reopened":0,"inferred":1,"unreviewed":20}`
  expect exported.json_at("coverage.sample")
    == `{"approved":14,"reopened":0,"inferred":0,"unreviewed":1}`
}

test "an exception is followed up, and its follow-up is claimed and answered like any job"
    with scenarios {
  with_server(() => {
    ann = sign_up("ann")
    font = add_font(ann, vee)
    _ = find_collision(ann, font)
    expect_collision_followed_up(ann, font)

    held = claim_pair(ann, font)
    power_loss()
    start([])
    expect ann.get("{font}/claims").text_at("claims.0.job.reason") == "follow_up"
    expect pair_in(held) == "Wö" and vee_jobs(ann, font) == []
    expect look_up(ann, font, "Wö") == "-80 unreviewed"
    expect ann.get("{font}/table").int_at("coverage.sample.unreviewed") == 1

    answered = send_review(ann, font, held, -40)
    expect answered.json_at("is_exception") == "true" and answered.json_at("splits") == "[]"
    exported = ann.get("{font}/table")
    expect exported.json_at("spacing.values") == `{"vee":{"round":-80}}`
    expect exported.json_at("spacing.exceptions") == `{"V":{"ö":-40},"W":{"ö":-40}}`
    expect vee_jobs(ann, font) == []
  })
}

test "a follow-up goes when its exception is reopened, and returns when it's approved again"
    with scenarios {
  with_server(() => {
    ann = sign_up("ann")
    font = add_font(ann, vee)
    _ = find_collision(ann, font)
    expect ann.post("{font}/redraws", `{"letter":"V"}`).status() == 200
    expect look_up(ann, font, "Wö") == "-80 inferred"
    expect vee_jobs(ann, font) == ["Vo -80 reopened", "Ve -80 reopened", "Vö -40 reopened"]

    _ = find_collision(ann, font, "Vo Ve")
    expect_collision_followed_up(ann, font)
  })
}

test "a left letter is followed up too, in order of frequency among the probes" with scenarios {
  with_server(() => {
    ann = sign_up("ann")
    font = add_font(ann, vee)
    for (pair, value) in [("Vo", -80), ("Ve", -80), ("Wo", -40)] {
      _ = review_next(ann, font, pair, value)
    }

    expect vee_jobs(ann, font) == ["Vö -80 probe", "Wö -80 follow_up", "We -80 follow_up"]
  })
}

test "a follow-up that agrees with the cell ends the others, and one that differs doesn't"
    with scenarios {
  with_server(() => {
    ann = sign_up("ann")
    (agreed, differed) = (add_font_with_follow_ups(ann), add_font_with_follow_ups(ann))
    _ = review_next(ann, agreed, "Wö", -80)
    expect vee_jobs(ann, agreed) == [] and look_up(ann, agreed, "Yö") == "-80 inferred"

    _ = review_next(ann, differed, "Wö", -40)
    expect vee_jobs(ann, differed) == ["Yö -80 follow_up"]
    expect look_up(ann, differed, "Yö") == "-80 unreviewed"
  })
}

test "a claimed follow-up can be answered after its doubt has ended, or as it ends" with scenarios {
  at_once = each(false, true)
  with_server(() => {
    ann = sign_up("ann")
    font = add_font_with_follow_ups(ann)
    bo = add_reviewer(ann, font, "bo")
    (first, second) = (claim_pair(ann, font), claim_pair(bo, font))
    (agreed, differed) = if at_once {
      simulate(
        only: [],
        () => tasks.all(
          () => send_review(ann, font, first, -80),
          () => send_review(bo, font, second, -40),
        ),
      )
    } else {
      (send_review(ann, font, first, -80), send_review(bo, font, second, -40))
    }

    expect agreed.json_at("is_exception") == "false" and differed.json_at("is_exception") == "true"
    expect ["Vö", "Wö", "Yö"].map(pair => look_up(ann, font, pair))
      == ["-40 approved", "-80 approved", "-40 approved"]
  })
}

test "a letter that's split off at once is probed in its new cell, and isn't in doubt"
    with scenarios {
  with_server(() => {
    ann = sign_up("ann")
    font = add_font(ann, Design { ..vee, split_after: 1 })
    expect find_collision(ann, font).json_at("splits")
      == `[{"side":"right","from":"round","into":"round.2","letters":["ö"]}]`
    expect look_up(ann, font, "Wö") == "-40 inferred"
    expect vee_jobs(ann, font) == ["Wö -40 probe"]
  })
}

test "a font's settings start at 0 unless they're given, and one that's left out stays"
    with scenarios {
  with_server(() => {
    ann = sign_up("ann")
    expect settings_in(ann.get(add_font(ann))) == (0, 0)

    font = add_font(ann, Design { sample: "To", tolerance: 1_000, probe_threshold: 1_000 })
    expect settings_in(ann.get(font)) == (1_000, 1_000)
    expect settings_in(set_setting(ann, font, "tolerance", 4)) == (4, 1_000)
    expect settings_in(set_setting(ann, font, "probe_threshold", 10)) == (4, 10)
    expect settings_in(ann.post("{font}/settings", `{}`)) == (4, 10)

    power_loss()
    start([])
    expect settings_in(ann.get(font)) == (4, 10)
    for both in [
      `{"tolerance":1000,"probe_threshold":0}`,
      `{"tolerance":0,"probe_threshold":1000}`,
    ] {
      expect ann.post("{font}/settings", both).body == both
    }
  })
}

test "a bad setting is refused on both routes, and a good one beside it isn't saved"
    with scenarios {
  with_server(() => {
    ann = sign_up("ann")
    font = add_font(ann)
    for (bad, good) in [("tolerance", "probe_threshold"), ("probe_threshold", "tolerance")] {
      for value in ["-1", "1001", "1.5", "null", `"4"`] {
        fields = "\"{good}\":5,\"{bad}\":{value}"
        design = json.encode(Design { sample: "To" }).replace("}", ",{fields}}")
        for reply in [ann.post("/fonts", design), ann.post("{font}/settings", "\{{fields}}")] {
          expect reply.status() == 400 and reply.text_at("field") == bad
        }
      }
    }

    expect settings_in(ann.get(font)) == (0, 0) and ann.get("/fonts").int_at("fonts.size") == 1
  })
}

test "the team sees the settings, and only the designer changes them" with scenarios {
  with_server(() => {
    ann = sign_up("ann")
    font = add_font(ann)
    bo = add_reviewer(ann, font, "bo")
    expect set_setting(bo, font, "tolerance", 4).status() == 403
    expect set_setting(sign_up("cy"), font, "tolerance", 4).status() == 404
    expect settings_in(bo.get(font)) == (0, 0)
  })
}

test "two settings and a review that are sent at once are all kept" with scenarios {
  with_server(() => {
    ann = sign_up("ann")
    font = add_font(ann)
    bo = add_reviewer(ann, font, "bo")
    held = claim_pair(bo, font)
    replies = simulate(only: [], () => tasks.map_index(3, i => match i {
      0 => set_setting(ann, font, "tolerance", 4)
      1 => send_review(bo, font, held, -12)
      else => set_setting(ann, font, "probe_threshold", 10)
    }))

    expect replies.all(reply => reply.status() == 200)
    expect settings_in(ann.get(font)) == (4, 10) and look_up(ann, font, "To") == "-12 approved"
  })
}

test "reviews within the tolerance are kept as exceptions, and need no follow-up" with scenarios {
  with_server(() => {
    ann = sign_up("ann")
    font = add_font(ann, Design { ..vee, tolerance: 4 })
    replies = review_each(ann, font, "Vo Ve Wo Vö", [-80, -78, -76, -84])
    expect replies.map(difference_in) == [:same, :slight, :slight, :slight]
    expect ["We", "Wö"].all(pair => look_up(ann, font, pair) == "-80 inferred")
    expect vee_jobs(ann, font) == []

    exported = ann.get("{font}/table")
    expect exported.json_at("spacing.values") == `{"vee":{"round":-80}}`
    expect exported.json_at("spacing.exceptions") == `{"V":{"e":-78,"ö":-84},"W":{"o":-76}}`
    expect exported.int_at("coverage.pairs.inferred") == 2
  })
}

test "a review just past the tolerance disagrees, and is followed up" with scenarios {
  with_server(() => {
    ann = sign_up("ann")
    font = add_font(ann, Design { ..vee, tolerance: 4 })
    expect difference_in(review_each(ann, font, "Vo Ve Wo Vö", [-80, -78, -76, -85])[3]) == :real
    expect look_up(ann, font, "Wö") == "-80 unreviewed"
    expect vee_jobs(ann, font) == ["Wö -80 follow_up"]

    expect ann.post("{font}/redraws", `{"letter":"ö"}`).status() == 200
    expect difference_in(get_pair(ann, font, "Vö")) == :real
  })
}

test "a cell takes the approved value that most of its pairs agree with" with scenarios {
  with_server(() => {
    ann = sign_up("ann")
    font = add_font(ann, Design { ..vee, tolerance: 4 })
    replies = review_each(ann, font, "Vo Ve Wo", [-80, -72, -76])
    expect replies.map(difference_in) == [:same, :real, :same] and vee_value(ann, font) == -76
    expect ["Vo", "Ve", "We"].map(pair => look_up(ann, font, pair))
      == ["-80 approved", "-72 approved", "-76 inferred"]
    expect ["Vo", "Ve"].all(pair => difference_in(get_pair(ann, font, pair)) == :slight)

    tied = add_font(ann, Design { ..vee, tolerance: 4 })
    _ = review_each(ann, tied, "Vo Ve", [-80, -78])
    expect vee_value(ann, tied) == -80
    _ = review_next(ann, tied, "Wo", -78)
    expect vee_value(ann, tied) == -78
  })
}

test "a new tolerance applies at once, but the cell waits for a review to be recounted"
    with scenarios {
  with_server(() => {
    ann = sign_up("ann")
    font = add_font(ann, vee)
    _ = review_each(ann, font, "Vo Ve Wo", [-80, -72, -76])
    expect vee_jobs(ann, font).has("We -80 follow_up")

    expect settings_in(set_setting(ann, font, "tolerance", 4)) == (4, 0)
    expect vee_value(ann, font) == -80
    expect ["Wo", "Ve"].map(pair => difference_in(get_pair(ann, font, pair))) == [:slight, :real]
    expect vee_jobs(ann, font).has("We -80 follow_up")

    _ = review_next(ann, font, "Vö", -77)
    expect vee_value(ann, font) == -76 and look_up(ann, font, "We") == "-76 inferred"
    expect vee_jobs(ann, font) == []
  })
}

test "letters leave a group together if their values agree" with scenarios {
  (circumflex, leavers, beside_v) = each((-43, `["ô","ö"]`, -20), (-45, `["ö"]`, -60))
  with_server(() => {
    ann = sign_up("ann")
    pairs = "To Vo Te Ve Tô Tö Vö"
    var sample = ""
    for i, pair in pairs.words().list() { sample.add("{pair} ".repeat(8 - i)) }
    groups = [right_group("round", "eoôö")]
    font = add_font(ann, Design { groups, sample, split_after: 2, tolerance: 4 })

    replies = review_each(ann, font, pairs, [-80, -60, -78, -62, circumflex, -40, -20])
    expect replies[..6].all(reply => reply.json_at("splits") == "[]")
    expect replies[6].json_at("splits")
      == `[{"side":"right","from":"round","into":"round.2","letters":` + leavers + "}]"
    expect difference_in(replies[5]) == :real and difference_in(replies[6]) == :same
    expect ["Tô", "Tö", "Vô"].map(pair => look_up(ann, font, pair))
      == ["{circumflex} approved", "-40 approved", "{beside_v} inferred"]
  })
}

// The sample has To, no and ne, and ö is only in its group.
const sparse = Design {
  groups: [right_group("round", "eoö")],
  sample: "To To To To no no no ne ne",
  probe_threshold: 10,
}

// Returns a font with a probe threshold of 10, once To is approved at this value and no at 0.
fn add_threshold_font(designer: TestClient, first: Int) -> Text {
  font = add_font(designer, Design { ..sparse, sample: "{sparse.sample} Tö" })
  _ = review_each(designer, font, "To no", [first, 0])
  font
}

fn probes(asker: TestClient, font: Str) -> Text {
  queued = asker.get("{font}/queue")
  var found = List<Text>()
  for i, pair in pairs_queued(queued) {
    if queued.text_at("jobs.{i}.reason") == "probe" { found.push(pair) }
  }

  found.join(" ")
}

test "a probe that's left out is inferred, and comes back if the threshold is lowered"
    with scenarios {
  with_server(() => {
    ann = sign_up("ann")
    font = add_threshold_font(ann, -10)
    expect probes(ann, font) == "ne Tö Te" and look_up(ann, font, "nö") == "0 inferred"

    slighter = add_threshold_font(ann, -9)
    expect probes(ann, slighter) == "ne Tö"
    expect settings_in(set_setting(ann, slighter, "probe_threshold", 0)) == (0, 0)
    expect probes(ann, slighter) == "ne Tö Te nö"
  })
}

test "a letter that collides is probed everywhere, until the tolerance covers it" with scenarios {
  with_server(() => {
    ann = sign_up("ann")
    font = add_threshold_font(ann, -80)
    _ = review_each(ann, font, "ne Tö", [0, -40])
    expect probes(ann, font) == "Te nö"
    expect settings_in(set_setting(ann, font, "tolerance", 40)) == (40, 10)
    expect probes(ann, font) == "Te"
  })
}

test "a claimed probe can be answered after the threshold has risen past it" with scenarios {
  with_server(() => {
    ann = sign_up("ann")
    font = add_font(ann, Design { groups: [right_group("round", "CO")], sample: "AO" })
    _ = review_each(ann, font, "AO AA", [0, 0])
    held = claim_pair(ann, font)
    expect pair_in(held) == "AC" and held.text_at("job.reason") == "probe"

    expect settings_in(set_setting(ann, font, "probe_threshold", 10)) == (0, 10)
    expect send_review(ann, font, held, -3).status() == 200
    expect look_up(ann, font, "AC") == "-3 approved"
  })
}

test "an inferred pair can be picked, and stays inferred until it's answered" with scenarios {
  with_server(() => {
    ann = sign_up("ann")
    font = add_font(ann, vee)
    bo = add_reviewer(ann, font, "bo")
    _ = review_each(ann, font, "Vo Ve Wo Vö", [-80; 4])
    expect look_up(bo, font, "Wö") == "-80 inferred" and vee_jobs(bo, font) == []

    before = snapshot(ann, font)
    picked = pick_pair(bo, font, "Wö")
    expect picked.status() == 201
    expect picked.json_at("job")
      == `{"left":"W","right":"ö","value":-80,"frequency":1,"reason":"picked"}`
    expect look_up(bo, font, "Wö") == "-80 inferred" and snapshot(ann, font) == before

    expect difference_in(send_review(bo, font, picked, -40)) == :real
    expect vee_value(bo, font) == -80
    expect bo.get("{font}/table").json_at("spacing.exceptions") == `{"W":{"ö":-40}}`
    expect look_up(bo, font, "We") == "-80 inferred"
  })
}

test "a pick needs two of the font's letters, and someone on its team" with scenarios {
  with_server(() => {
    ann = sign_up("ann")
    font = add_font(ann, vee)
    before = snapshot(ann, font)
    for pair in ["Vz", "zV"] { expect pick_pair(ann, font, pair).status() == 404 }
    for (body, field) in [
      (`{"left":"V"}`, "right"),
      (`{"left":"V","right":"oe"}`, "right"),
      (`{"left":"V","right":null}`, "right"),
      (`{"right":"o"}`, "left"),
      (`{"left":"","right":"o"}`, "left"),
      (`{"left":" ","right":"o"}`, "left"),
    ] {
      reply = ann.post("{font}/picks", body)
      expect reply.status() == 400 and reply.text_at("field") == field
    }

    expect pick_pair(sign_up("cy"), font, "Vo").status() == 404
    expect pick_pair(anonymous(), font, "Vo").status() == 401
    expect snapshot(ann, font) == before
  })
}

test "an approved pair can't be picked until a redraw reopens it" with scenarios {
  with_server(() => {
    ann = sign_up("ann")
    font = add_font(ann, vee)
    _ = review_next(ann, font, "Vo", -80)
    before = snapshot(ann, font)
    expect conflict_in(pick_pair(ann, font, "Vo")) == "already_approved"
    expect snapshot(ann, font) == before

    expect ann.post("{font}/redraws", `{"letter":"o"}`).status() == 200
    picked = pick_pair(ann, font, "Vo")
    expect picked.text_at("job.reason") == "picked" and look_up(ann, font, "Vo") == "-80 reopened"
    expect send_review(ann, font, picked, -60).status() == 200
    expect look_up(ann, font, "Vo") == "-60 approved"
  })
}

test "a held pair can't be picked, even by its holder, until the claim expires" with scenarios {
  was_picked = each(false, true)
  with_server(() => {
    ann = sign_up("ann")
    font = add_font(ann, vee)
    bo = add_reviewer(ann, font, "bo")
    held = if was_picked { pick_pair(bo, font, "Vo") } else { claim_pair(bo, font) }
    before = snapshot(bo, font)

    move_clock(119m)
    for picker in [ann, bo] {
      expect conflict_in(pick_pair(picker, font, "Vo")) == "already_claimed"
    }

    expect snapshot(bo, font) == before

    move_clock(1m)
    expect pick_pair(ann, font, "Vo").status() == 201
    expect send_review(bo, font, held, -80).status() == 404
  })
}

test "a pick counts towards a reviewer's 50 claims" with scenarios {
  with_server(() => {
    ann = sign_up("ann")
    font = add_font(ann, Design { sample: "abcdefghij" })
    bo = add_reviewer(ann, font, "bo")
    for _ in 0..49 { expect claim_pair(bo, font).status() == 201 }
    expect pick_pair(bo, font, "jj").status() == 201
    expect conflict_in(pick_pair(bo, font, "ji")) == "too_many_claims"
    expect conflict_in(claim_pair(bo, font)) == "too_many_claims"

    expect pick_pair(bo, font, "jz").status() == 404
    expect conflict_in(pick_pair(bo, font, "jj")) == "already_claimed"
    expect pick_pair(ann, font, "ji").status() == 201
    move_clock(2h)
    expect pick_pair(bo, font, "jh").status() == 201
  })
}

test "a pick starts its cell, leaves no trace if it's given back, and votes" with scenarios {
  with_server(() => {
    ann = sign_up("ann")
    font = add_font(ann, vee)
    before = snapshot(ann, font)
    picked = pick_pair(ann, font, "Wö")
    expect vee_jobs(ann, font) == []
    expect ann.delete(claim_path(font, picked)).status() == 204
    expect snapshot(ann, font) == before

    expect send_review(ann, font, pick_pair(ann, font, "Wö"), -60).status() == 200
    expect vee_value(ann, font) == -60
    expect vee_jobs(ann, font) == ["Wo -60 probe", "Vö -60 probe", "We -60 probe"]

    // Ve isn't queued, but tries both of its letters while it's held.
    expect pick_pair(ann, font, "Ve").status() == 201
    expect vee_jobs(ann, font) == ["Wo -60 probe"]
  })
}

test "a queued pair can be picked out of turn, and its review can split a group" with scenarios {
  with_server(() => {
    ann = sign_up("ann")
    font = add_font(ann, Design { ..vee, split_after: 1 })
    _ = review_next(ann, font, "Vo", -80)
    expect vee_jobs(ann, font) == ["Ve -80 probe", "Wo -80 probe", "Vö -80 probe"]

    picked = pick_pair(ann, font, "Vö")
    expect picked.text_at("job.reason") == "picked" and pair_in(claim_pair(ann, font)) == "Ve"
    expect send_review(ann, font, picked, -40).json_at("splits")
      == `[{"side":"right","from":"round","into":"round.2","letters":["ö"]}]`
    expect look_up(ann, font, "Wö") == "-40 inferred"
  })
}

test "a pair that the threshold left out can be picked, and put its letter in doubt"
    with scenarios {
  with_server(() => {
    ann = sign_up("ann")
    font = add_font(ann, sparse)
    _ = review_each(ann, font, "To no ne", [0; 3])
    expect probes(ann, font) == ""

    picked = pick_pair(ann, font, "nö")
    expect picked.int_at("job.frequency") == 0
    expect difference_in(send_review(ann, font, picked, 20)) == :real
    expect probes(ann, font) == "Tö"
  })
}

test "a picked follow-up leaves the queue, and its review can end the doubt" with scenarios {
  with_server(() => {
    ann = sign_up("ann")
    font = add_font_with_follow_ups(ann)
    picked = pick_pair(ann, font, "Yö")
    expect picked.text_at("job.reason") == "picked" and vee_jobs(ann, font) == ["Wö -80 follow_up"]
    expect send_review(ann, font, picked, -80).status() == 200
    expect vee_jobs(ann, font) == [] and look_up(ann, font, "Wö") == "-80 inferred"
  })
}

test "a pick outlasts a restart, but not a redraw of its letter" with scenarios {
  with_server(() => {
    ann = sign_up("ann")
    font = add_font(ann, vee)
    (picked, stale) = (pick_pair(ann, font, "We"), pick_pair(ann, font, "Vo"))
    expect ann.post("{font}/redraws", `{"letter":"V"}`).status() == 200

    power_loss()
    start([])
    listed = ann.get("{font}/claims")
    expect listed.json_at("claims") == "[{picked.body}]"
    expect listed.text_at("claims.0.job.reason") == "picked"
    expect send_review(ann, font, stale, -70).status() == 404
    expect send_review(ann, font, picked, -70).status() == 200
    expect look_up(ann, font, "We") == "-70 approved"
  })
}

test "of two picks and a claim from the queue at once, only one gets the pair" with scenarios {
  with_server(() => {
    ann = sign_up("ann")
    font = add_font(ann)
    pickers = [add_reviewer(ann, font, "bo"), add_reviewer(ann, font, "cy")]
    replies = simulate(only: [], () => tasks.map_index(3, i => {
      if i == 0 { claim_pair(ann, font) } else { pick_pair(pickers[i - 1], font, "To") }
    }))

    ends = replies.map(it => if it.status() == 201 { pair_in(it) } else { conflict_in(it) })
    expect ends is ["To", "already_claimed", "already_claimed"]
      | ["Vo", "To", "already_claimed"]
      | ["Vo", "already_claimed", "To"]
  })
}

test "a pick that races with its pair's review is refused" with scenarios {
  with_server(() => {
    ann = sign_up("ann")
    font = add_font(ann)
    bo = add_reviewer(ann, font, "bo")
    held = claim_pair(ann, font)
    (reviewed, picked) = simulate(
      only: [],
      () => tasks.all(() => send_review(ann, font, held, -80), () => pick_pair(bo, font, "To")),
    )

    expect reviewed.status() == 200 and look_up(ann, font, "To") == "-80 approved"
    expect conflict_in(picked) is "already_claimed" | "already_approved"
  })
}

// Wö is reviewed after Vö and Wo, which each share a letter with it.
const crossed = Design { groups: vee_groups("VWY"), sample: "Vo Vo Vo Vo Vö Vö Vö Wo Wo Wö" }

test "two differences that cancel out end no doubt" with scenarios {
  with_server(() => {
    ann = sign_up("ann")
    font = add_font(ann, crossed)
    replies = review_each(ann, font, "Vo Vö Wo Wö", [-80, -50, -110, -80])
    expect replies.map(difference_in) == [:same, :real, :real, :same]

    doubted = ["Ve", "We", "Yo", "Yö"]
    expect vee_jobs(ann, font) == doubted.map(pair => "{pair} -80 follow_up")
    expect doubted.all(pair => look_up(ann, font, pair) == "-80 unreviewed")
    expect look_up(ann, font, "Ye") == "-80 inferred"

    _ = finish_queue(ann, font, pair => match pair {
      "We" => -110
      "Yö" => -50
      else => -80
    })

    expect vee_value(ann, font) == -80
    expect ann.get("{font}/table").json_at("spacing.exceptions")
      == `{"V":{"ö":-50},"W":{"o":-110,"e":-110},"Y":{"ö":-50}}`
    for pair in "Ve Vo Vö We Wo Wö Ye Yo Yö".words() {
      expect get_pair(ann, font, pair).text_at("status") == "approved"
    }
  })
}

test "a fit beside a partner that has no misfit ends a doubt" with scenarios {
  with_server(() => {
    ann = sign_up("ann")
    font = add_font(ann, crossed)
    _ = review_each(ann, font, "Vo Vö Wo Wö", [-80, -50, -80, -80])
    expect vee_jobs(ann, font) == ["Ve -80 probe", "Yo -80 probe"]
    expect look_up(ann, font, "Yö") == "-80 inferred"
  })
}

fn review_pick(reviewer: TestClient, font: Str, pair: Str, value: Int) {
  expect send_review(reviewer, font, pick_pair(reviewer, font, pair), value).status() == 200
}

test "a rare pick under the threshold doesn't speak for the sample's letters" with scenarios {
  with_server(() => {
    ann = sign_up("ann")
    font = add_font(ann, Design {
      groups: vee_groups("VW"),
      values: [starting("vee", "round", -80)],
      sample: "Vo Vo Ve",
      probe_threshold: 10,
    })

    review_pick(ann, font, "Wö", 0)
    expect vee_jobs(ann, font) == ["Vö 0 probe", "We 0 probe", "Wo 0 probe"]

    offered = finish_queue(ann, font, pair => if pair == "Vö" { 0 } else { -80 })
    expect offered.filter(pair => is_before_round(pair, "VW")) == ["Vö", "Vo", "Ve", "We"]
    expect vee_value(ann, font) == -80 and look_up(ann, font, "Wo") == "-80 inferred"
    expect ann.get("{font}/table").json_at("spacing.exceptions") == `{"W":{"ö":0},"V":{"ö":0}}`
  })
}

test "the sample's letters are tried under the threshold, by pairs outside it if need be"
    with scenarios {
  with_server(() => {
    ann = sign_up("ann")
    font = add_font(ann, Design {
      groups: [left_group("hook", "ft"), right_group("round", "eoö")],
      values: [starting("hook", "round", 0)],
      sample: "to to to fö fö",
      probe_threshold: 10,
    })

    _ = review_next(ann, font, "to", 0)
    expect round_jobs(ann, font, "ft") == ["fo 0 probe", "tö 0 probe"]
    review_pick(ann, font, "fo", 0)
    expect round_jobs(ann, font, "ft") == ["fö 0 probe"]
    _ = review_next(ann, font, "fö", 0)
    expect round_jobs(ann, font, "ft") == [] and look_up(ann, font, "te") == "0 inferred"
  })
}

// The dots of ë and ö hit the hook of f, but the sample has neither.
const hooked = Design { groups: [right_group("round", "ceoëö")], sample: "fo", probe_threshold: 10 }

test "picked collisions bring back their cell's probes, even once they've outvoted it"
    with scenarios {
  with_server(() => {
    ann = sign_up("ann")
    font = add_font(ann, hooked)
    _ = finish_queue(ann, font, _ => 0)
    review_pick(ann, font, "fö", 8)
    expect round_jobs(ann, font, "f") == ["fc 0 probe", "fe 0 probe", "fë 0 probe"]
    review_pick(ann, font, "fë", 8)
    expect round_jobs(ann, font, "f") == ["fc 8 probe", "fe 8 probe"]

    offered = finish_queue(ann, font, _ => 0)
    expect offered.filter(pair => is_before_round(pair, "f")) == ["fc", "fe"]
    exported = ann.get("{font}/table")
    expect exported.json_at("spacing.values") == `{}`
    expect exported.json_at("spacing.exceptions") == `{"f":{"ö":8,"ë":8}}`
  })
}

test "a cell's probes are left out again once the tolerance covers its misfit" with scenarios {
  with_server(() => {
    ann = sign_up("ann")
    font = add_font(ann, hooked)
    review_pick(ann, font, "fö", 8)
    _ = review_next(ann, font, "fo", 0)
    expect round_jobs(ann, font, "f") == ["fc 8 probe", "fe 8 probe", "fë 8 probe"]
    expect settings_in(set_setting(ann, font, "tolerance", 8)) == (8, 10)
    expect round_jobs(ann, font, "f") == []
  })
}

type Person = ann | bo
type Opinion = Int where -1 <= it <= 1

type Action =
  | take_pair(Person)
  | pick(Person, u8)
  | answer(u8, Opinion)
  | give_back(u8)
  | redraw(u8)
  | set_tolerance(u8)
  | set_threshold(u8)
  | idle
  | cut_power

type Actions = List<Action> where it.size <= 30

// A claim that was handed out, which may have ended since.
data Loan { holder: Person, claimed: Reply, hours_left: Int = 2 }

fn Loan.holds(self, pair: Str) -> Bool { @hours_left > 0 and pair_in(@claimed) == pair }

test "the server agrees with a plain record of claims and reviews" (actions: Actions)
    with scenarios {
  set_time_limit(120s)
  with_server(() => {
    ann = sign_up("ann")
    font = add_font(ann)
    people = [ann, add_reviewer(ann, font, "bo")]
    var loans =
      Person.all.map(holder => Loan { holder, claimed: claim_pair(people[Int(holder)], font) })
    var values = Map<Text, Int>(), approved = Set<Text>()
    for action in actions {
      match action {
        :take_pair(holder) => {
          next = pairs_queued(ann.get("{font}/queue?limit=1"))
          claimed = claim_pair(people[Int(holder)], font)
          expect claimed.status() == if next.is_empty() { 204 } else { 201 }
          if next.is_empty() { continue }

          expect pair_in(claimed) == next[0]
          expect not approved.has(pair_in(claimed))
          expect loans.all(
            loan => loan.hours_left <= 0 or pair_in(loan.claimed) != pair_in(claimed)
          )
          loans.push(Loan { holder, claimed })
        }
        :pick(holder, choice) => {
          pair = ["To", "Vo", "Td", "Te", "de", "ed"][choice % 6]
          table_before = ann.get("{font}/table").body
          claimed = pick_pair(people[Int(holder)], font, pair)
          expect ann.get("{font}/table").body == table_before
          if approved.has(pair) {
            expect conflict_in(claimed) == "already_approved"
          } else if loans.any(loan => loan.holds(pair)) {
            expect conflict_in(claimed) == "already_claimed"
          } else {
            expect claimed.status() == 201 and pair_in(claimed) == pair
            loans.push(Loan { holder, claimed })
          }
        }
        :answer(choice, opinion) => {
          edit loan = loans[Int(choice) % loans.size]
          status = send_review(people[Int(loan.holder)], font, loan.claimed, opinion).status()
          expect status == if loan.hours_left > 0 { 200 } else { 404 }
          loan.hours_left = 0
          if status == 200 {
            values[pair_in(loan.claimed)] = opinion
            approved.add(pair_in(loan.claimed))
          }
        }
        :give_back(choice) => {
          edit loan = loans[Int(choice) % loans.size]
          status = people[Int(loan.holder)].delete(claim_path(font, loan.claimed)).status()
          expect status == if loan.hours_left > 0 { 204 } else { 404 }
          loan.hours_left = 0
        }
        :redraw(choice) => {
          letter = ["T", "V", "o", "d"][choice % 4]
          expect ann.post("{font}/redraws", json.object().put("letter", letter).finish()).status()
            == 200
          approved.retain(pair => not pair.contains(letter))
          for edit loan in loans {
            if pair_in(loan.claimed).contains(letter) { loan.hours_left = 0 }
          }
        }
        :set_tolerance(choice) => {
          expect set_setting(ann, font, "tolerance", choice % 3).status() == 200
        }
        :set_threshold(choice) => {
          expect set_setting(ann, font, "probe_threshold", choice % 3).status() == 200
        }
        :idle => {
          move_clock(1h)
          for edit loan in loans { loan.hours_left -= 1 }
        }
        :cut_power => {
          power_loss()
          start([])
        }
      }

      queued = ann.get("{font}/queue")
      for pair, value in values {
        status = if approved.has(pair) { "approved" } else { "reopened" }
        expect look_up(ann, font, pair) == "{value} {status}"

        is_held = loans.any(loan => loan.holds(pair))
        expect pairs_queued(queued).has(pair) == not (approved.has(pair) or is_held)
      }
    }
  })
}

test "someone outside the team can read nothing about a font" with scenarios {
  with_server(() => {
    (ann, bo) = (sign_up("ann"), sign_up("bo"))
    font = add_font(ann)
    for part in ["", "/team", "/queue", "/claims", "/pair?left=T&right=o", "/table"] {
      expect ann.get(font + part).status() == 200
      expect bo.get(font + part).status() == 404
    }
  })
}

test "an outsider can't tell that a font exists" with scenarios {
  set_time_limit(5m)
  two_worlds.run(with_server, worlds => {
    (ann, bo) = (sign_up("ann"), sign_up("bo"))
    expect pick_pair(bo, add_font(bo, Design { ..grotesk, name: "Antiqua" }), "To").status() == 201
    _ = worlds.secretly(
      owner: ann,
      outsiders: [bo, anonymous()],
      () => ann.post("/fonts", json.encode(grotesk)),
    )
    worlds.also_get(["/fonts/:font/pair?left=T&right=o"])
  })
}

test "a reviewer who was removed can't tell what's approved afterward" with scenarios {
  set_time_limit(5m)
  two_worlds.run(with_server, worlds => {
    ann = sign_up("ann")
    font = add_font(ann)
    bo = add_reviewer(ann, font, "bo")
    _ = (claim_pair(bo, font), pick_pair(bo, font, "Te"), look_up(bo, font, "To"))
    expect ann.delete(team_path(ann, font, "bo")).status() == 204

    held = claim_pair(ann, font)
    _ = worlds.secretly_either(
      owner: ann,
      outsiders: [bo],
      () => send_review(ann, font, held, -80),
      () => send_review(ann, font, held, 0),
    )
  })
}

// A designer and two reviewers, with a font that's partway through its reviews.
fn set_up_customer(name: Str) -> Customer {
  designer = sign_up(name)

  // A leak of the table is recognized by the customer's name in a group's.
  (bowls, stems) = (left_group("{name} bowls", "OD"), right_group("stems", "HD"))
  _ = add_font(designer, Design {
    name: "Caps",
    groups: [bowls, stems],
    values: [starting(bowls.name, stems.name, -10)],
    sample: "DO",
    split_after: 2,
    tolerance: 2,
    probe_threshold: 5,
  })

  font = add_font(designer, Design { ..grotesk, name: "{name} Sans" })
  reviewer = add_reviewer(designer, font, "{name}2")
  spare = add_reviewer(designer, font, "{name}3")
  _ = review_next(reviewer, font, "To", -80)
  _ = review_next(designer, font, "Vo", -30)
  _ = look_up(designer, font, "To")
  _ = designer.post("{font}/redraws", `{"letter":"V"}`)
  _ = designer.post("{font}/settings", `{"tolerance":4,"probe_threshold":10}`)
  for person in [designer, reviewer, spare] { _ = claim_pair(person, font) }
  expect pick_pair(reviewer, font, "We").status() == 201

  Customer {
    people: [designer, reviewer],
    refused: [
      (reviewer, "POST /fonts/:font/redraws"),
      (reviewer, "POST /fonts/:font/settings"),
      (reviewer, "DELETE /fonts/:font"),
    ],
    leavers: [(spare, designer.new_request("DELETE", team_path(designer, font, "{name}3"), ""))],
  }
}

test "each route keeps one font's team out of another's" with scenarios {
  set_time_limit(5m)

  // One person may review for several designers, so any member can be added by name.
  access_test.run(with_server, set_up_customer, [:shared_input("POST /fonts/:font/team", "name")])
}

test "no sequence of requests breaks a rule" (seed: request_search.Seed) with scenarios {
  request_search.run(with_server, seed, set_up_customer)
}
