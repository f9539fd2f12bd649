// Letters in doubt, and the jobs that follow them up.
import tasks
import server/scenarios { power_loss, start, TestClient }
import /src/helpers { vee_groups }
import ./steps {
  add_font, add_reviewer, claim_pair, Design, difference_in, finish_queue, get_pair, look_up,
  pair_in, review_each, review_next, send_review, sign_up, with_server,
}
import ./vee_font { add_font_with_follow_ups, find_collision, vee, vee_jobs, vee_value }

with scenarios

fn expect_collision_followed_up(asker: TestClient, font: Str) {
  expect asker.get("{font}/queue").json_at("jobs.0")
    == `{"left":"W","right":"ö","value":-80,"frequency":1,"reason":"follow_up"}`
  expect vee_jobs(asker, font) == ["Wö -80 follow_up"]
  expect look_up(asker, font, "Wö") == "-80 unreviewed"
  expect get_pair(asker, font, "Wö").json_at("is_exception") == "false"
  expect look_up(asker, font, "We") == "-80 inferred"

  exported = asker.get("{font}/table")
  expect exported.json_at("coverage.pairs")
    == `{"approved":4,"reopened":0,"inferred":1,"unreviewed":20}`
  expect exported.json_at("coverage.sample")
    == `{"approved":14,"reopened":0,"inferred":0,"unreviewed":1}`
}

test "a misfit is followed up, and its follow-up is claimed and answered like any job" {
  with_server(() => {
    ann = sign_up("ann")
    font = add_font(ann, vee)
    _ = find_collision(ann, font)
    expect_collision_followed_up(ann, font)

    held = claim_pair(ann, font)
    power_loss()
    start([])
    expect ann.get("{font}/claims").text_at("claims.0.job.reason") == "follow_up"
    expect pair_in(held) == "Wö" and vee_jobs(ann, font) == []
    expect look_up(ann, font, "Wö") == "-80 unreviewed"
    expect ann.get("{font}/table").int_at("coverage.sample.unreviewed") == 1

    answered = send_review(ann, font, held, -40)
    expect answered.json_at("is_exception") == "true" and answered.json_at("splits") == "[]"
    exported = ann.get("{font}/table")
    expect exported.json_at("spacing.values") == `{"vee":{"round":-80}}`
    expect exported.json_at("spacing.exceptions") == `{"V":{"ö":-40},"W":{"ö":-40}}`
    expect vee_jobs(ann, font) == []
  })
}

test "a follow-up goes when its misfit is reopened, and returns when it's approved again" {
  with_server(() => {
    ann = sign_up("ann")
    font = add_font(ann, vee)
    _ = find_collision(ann, font)
    expect ann.post("{font}/redraws", `{"letter":"V"}`).status() == 200
    expect look_up(ann, font, "Wö") == "-80 inferred"
    expect vee_jobs(ann, font) == ["Vo -80 reopened", "Ve -80 reopened", "Vö -40 reopened"]

    _ = find_collision(ann, font, "Vo Ve")
    expect_collision_followed_up(ann, font)
  })
}

test "a left letter is followed up too, in order of frequency among the probes" {
  with_server(() => {
    ann = sign_up("ann")
    font = add_font(ann, vee)
    for (pair, value) in [("Vo", -80), ("Ve", -80), ("Wo", -40)] {
      _ = review_next(ann, font, pair, value)
    }

    expect vee_jobs(ann, font) == ["Vö -80 probe", "Wö -80 follow_up", "We -80 follow_up"]
  })
}

test "a follow-up that fits ends the others, and a misfit doesn't" {
  with_server(() => {
    ann = sign_up("ann")
    (agreed, differed) = (add_font_with_follow_ups(ann), add_font_with_follow_ups(ann))
    _ = review_next(ann, agreed, "Wö", -80)
    expect vee_jobs(ann, agreed) == [] and look_up(ann, agreed, "Yö") == "-80 inferred"

    _ = review_next(ann, differed, "Wö", -40)
    expect vee_jobs(ann, differed) == ["Yö -80 follow_up"]
    expect look_up(ann, differed, "Yö") == "-80 unreviewed"
  })
}

test "a claimed follow-up can be answered after its doubt has ended, or as it ends" {
  at_once = each(false, true)
  with_server(() => {
    ann = sign_up("ann")
    font = add_font_with_follow_ups(ann)
    bo = add_reviewer(ann, font, "bo")
    (first, second) = (claim_pair(ann, font), claim_pair(bo, font))
    (agreed, differed) = if at_once {
      simulate(
        only: [],
        () => tasks.all(
          () => send_review(ann, font, first, -80),
          () => send_review(bo, font, second, -40),
        ),
      )
    } else {
      (send_review(ann, font, first, -80), send_review(bo, font, second, -40))
    }

    expect agreed.json_at("is_exception") == "false" and differed.json_at("is_exception") == "true"
    expect ["Vö", "Wö", "Yö"].map(pair => look_up(ann, font, pair))
      == ["-40 approved", "-80 approved", "-40 approved"]
  })
}

test "a letter that's split off at once is probed in its new cell, and isn't in doubt" {
  with_server(() => {
    ann = sign_up("ann")
    font = add_font(ann, Design { ..vee, split_after: 1 })
    expect find_collision(ann, font).json_at("splits")
      == `[{"side":"right","from":"round","into":"round.2","letters":["ö"]}]`
    expect look_up(ann, font, "Wö") == "-40 inferred"
    expect vee_jobs(ann, font) == ["Wö -40 probe"]
  })
}

// Wö is reviewed after Vö and Wo, which each share a letter with it.
const crossed = Design { groups: vee_groups("VWY"), sample: "Vo Vo Vo Vo Vö Vö Vö Wo Wo Wö" }

test "two differences that cancel out end no doubt" {
  with_server(() => {
    ann = sign_up("ann")
    font = add_font(ann, crossed)
    replies = review_each(ann, font, "Vo Vö Wo Wö", [-80, -50, -110, -80])
    expect replies.map(difference_in) == [:same, :real, :real, :same]

    doubted = ["Ve", "We", "Yo", "Yö"]
    expect vee_jobs(ann, font) == doubted.map(pair => "{pair} -80 follow_up")
    expect doubted.all(pair => look_up(ann, font, pair) == "-80 unreviewed")
    expect look_up(ann, font, "Ye") == "-80 inferred"

    _ = finish_queue(ann, font, pair => match pair {
      "We" => -110
      "Yö" => -50
      else => -80
    })

    expect vee_value(ann, font) == -80
    expect ann.get("{font}/table").json_at("spacing.exceptions")
      == `{"V":{"ö":-50},"W":{"o":-110,"e":-110},"Y":{"ö":-50}}`
    for pair in "Ve Vo Vö We Wo Wö Ye Yo Yö".words() {
      expect get_pair(ann, font, pair).text_at("status") == "approved"
    }
  })
}

test "a fit beside a partner that has no misfit ends a doubt" {
  with_server(() => {
    ann = sign_up("ann")
    font = add_font(ann, crossed)
    _ = review_each(ann, font, "Vo Vö Wo Wö", [-80, -50, -80, -80])
    expect vee_jobs(ann, font) == ["Ve -80 probe", "Yo -80 probe"]
    expect look_up(ann, font, "Yö") == "-80 inferred"
  })
}
