// Picking a pair, whether or not it's queued.
import tasks
import server/scenarios { anonymous, move_clock, power_loss, start }
import ./steps {
  add_font, add_reviewer, claim_pair, claim_path, conflict_in, Design, difference_in, look_up,
  pair_in, pick_pair, review_each, review_next, send_review, sign_up, snapshot, team_path,
  with_server,
}
import ./vee_font { add_font_with_follow_ups, vee, vee_jobs, vee_value }

with scenarios

test "an inferred pair can be picked, and stays inferred until it's answered" {
  with_server(() => {
    ann = sign_up("ann")
    font = add_font(ann, vee)
    bo = add_reviewer(ann, font, "bo")
    _ = review_each(ann, font, "Vo Ve Wo Vö", [-80; 4])
    expect look_up(bo, font, "Wö") == "-80 inferred" and vee_jobs(bo, font) == []

    before = snapshot(ann, font)
    picked = pick_pair(bo, font, "Wö")
    expect picked.status() == 201
    expect picked.json_at("job")
      == `{"left":"W","right":"ö","value":-80,"frequency":1,"reason":"picked"}`
    expect look_up(bo, font, "Wö") == "-80 inferred" and snapshot(ann, font) == before

    expect difference_in(send_review(bo, font, picked, -40)) == :real
    expect vee_value(bo, font) == -80
    expect bo.get("{font}/table").json_at("spacing.exceptions") == `{"W":{"ö":-40}}`
    expect look_up(bo, font, "We") == "-80 inferred"
  })
}

test "a pick needs two of the font's letters, and someone on its team" {
  with_server(() => {
    ann = sign_up("ann")
    font = add_font(ann, vee)
    before = snapshot(ann, font)
    for pair in ["Vz", "zV"] { expect pick_pair(ann, font, pair).status() == 404 }
    for (body, field) in [
      (`{"left":"V"}`, "right"),
      (`{"left":"V","right":"oe"}`, "right"),
      (`{"left":"V","right":null}`, "right"),
      (`{"right":"o"}`, "left"),
      (`{"left":"","right":"o"}`, "left"),
      (`{"left":" ","right":"o"}`, "left"),
    ] {
      reply = ann.post("{font}/picks", body)
      expect reply.status() == 400 and reply.text_at("field") == field
    }

    expect pick_pair(sign_up("cy"), font, "Vo").status() == 404
    expect pick_pair(anonymous(), font, "Vo").status() == 401
    expect snapshot(ann, font) == before
  })
}

test "an approved pair can't be picked until a redraw reopens it" {
  with_server(() => {
    ann = sign_up("ann")
    font = add_font(ann, vee)
    _ = review_next(ann, font, "Vo", -80)
    before = snapshot(ann, font)
    expect conflict_in(pick_pair(ann, font, "Vo")) == "already_approved"
    expect snapshot(ann, font) == before

    expect ann.post("{font}/redraws", `{"letter":"o"}`).status() == 200
    picked = pick_pair(ann, font, "Vo")
    expect picked.text_at("job.reason") == "picked" and look_up(ann, font, "Vo") == "-80 reopened"
    expect send_review(ann, font, picked, -60).status() == 200
    expect look_up(ann, font, "Vo") == "-60 approved"
  })
}

test "a held pair can't be picked, even by its holder, until the claim expires" {
  was_picked = each(false, true)
  with_server(() => {
    ann = sign_up("ann")
    font = add_font(ann, vee)
    bo = add_reviewer(ann, font, "bo")
    held = if was_picked { pick_pair(bo, font, "Vo") } else { claim_pair(bo, font) }
    before = snapshot(bo, font)

    move_clock(119m)
    for picker in [ann, bo] {
      expect conflict_in(pick_pair(picker, font, "Vo")) == "already_claimed"
    }

    expect snapshot(bo, font) == before

    move_clock(1m)
    expect pick_pair(ann, font, "Vo").status() == 201
    expect send_review(bo, font, held, -80).status() == 404
  })
}

test "a pick counts towards a reviewer's 50 claims" {
  with_server(() => {
    ann = sign_up("ann")
    font = add_font(ann, Design { sample: "abcdefghij" })
    bo = add_reviewer(ann, font, "bo")
    for _ in 0..49 { expect claim_pair(bo, font).status() == 201 }
    expect pick_pair(bo, font, "jj").status() == 201
    expect conflict_in(pick_pair(bo, font, "ji")) == "too_many_claims"
    expect conflict_in(claim_pair(bo, font)) == "too_many_claims"

    expect pick_pair(bo, font, "jz").status() == 404
    expect conflict_in(pick_pair(bo, font, "jj")) == "already_claimed"
    expect pick_pair(ann, font, "ji").status() == 201
    move_clock(2h)
    expect pick_pair(bo, font, "jh").status() == 201
  })
}

test "a pick starts its cell, leaves no trace if it's given back, and votes" {
  with_server(() => {
    ann = sign_up("ann")
    font = add_font(ann, vee)
    before = snapshot(ann, font)
    picked = pick_pair(ann, font, "Wö")
    expect vee_jobs(ann, font) == []
    expect ann.delete(claim_path(font, picked)).status() == 204
    expect snapshot(ann, font) == before

    expect send_review(ann, font, pick_pair(ann, font, "Wö"), -60).status() == 200
    expect vee_value(ann, font) == -60
    expect vee_jobs(ann, font) == ["Wo -60 probe", "Vö -60 probe", "We -60 probe"]

    // Ve isn't queued, but tries both of its letters while it's held.
    expect pick_pair(ann, font, "Ve").status() == 201
    expect vee_jobs(ann, font) == ["Wo -60 probe"]
  })
}

test "a queued pair can be picked out of turn, and its review can split a group" {
  with_server(() => {
    ann = sign_up("ann")
    font = add_font(ann, Design { ..vee, split_after: 1 })
    _ = review_next(ann, font, "Vo", -80)
    expect vee_jobs(ann, font) == ["Ve -80 probe", "Wo -80 probe", "Vö -80 probe"]

    picked = pick_pair(ann, font, "Vö")
    expect picked.text_at("job.reason") == "picked" and pair_in(claim_pair(ann, font)) == "Ve"
    expect send_review(ann, font, picked, -40).json_at("splits")
      == `[{"side":"right","from":"round","into":"round.2","letters":["ö"]}]`
    expect look_up(ann, font, "Wö") == "-40 inferred"
  })
}

test "a picked follow-up leaves the queue, and its review can end the doubt" {
  with_server(() => {
    ann = sign_up("ann")
    font = add_font_with_follow_ups(ann)
    picked = pick_pair(ann, font, "Yö")
    expect picked.text_at("job.reason") == "picked" and vee_jobs(ann, font) == ["Wö -80 follow_up"]
    expect send_review(ann, font, picked, -80).status() == 200
    expect vee_jobs(ann, font) == [] and look_up(ann, font, "Wö") == "-80 inferred"
  })
}

test "a pick outlasts a restart, but not a redraw of its letter" {
  with_server(() => {
    ann = sign_up("ann")
    font = add_font(ann, vee)
    (picked, stale) = (pick_pair(ann, font, "We"), pick_pair(ann, font, "Vo"))
    expect ann.post("{font}/redraws", `{"letter":"V"}`).status() == 200

    power_loss()
    start([])
    listed = ann.get("{font}/claims")
    expect listed.json_at("claims") == "[{picked.body}]"
    expect listed.text_at("claims.0.job.reason") == "picked"
    expect send_review(ann, font, stale, -70).status() == 404
    expect send_review(ann, font, picked, -70).status() == 200
    expect look_up(ann, font, "We") == "-70 approved"
  })
}

test "a retried pick gets its first reply, even once the font is deleted" {
  with_server(() => {
    ann = sign_up("ann")
    font = add_font(ann, Design { sample: "To" })
    keyed = ann.with_header("idempotency-key", "pick")
    picked = pick_pair(keyed, font, "To")
    expect picked.status() == 201 and ann.delete(font).status() == 204

    retried = pick_pair(keyed, font, "To")
    expect retried.status() == 201 and retried.body == picked.body
    expect pick_pair(ann, font, "To").status() == 404
  })
}

test "a retried pick isn't shown to a reviewer who has since been removed" {
  with_server(() => {
    ann = sign_up("ann")
    font = add_font(ann, Design { sample: "To" })
    keyed = add_reviewer(ann, font, "bo").with_header("idempotency-key", "pick")
    expect pick_pair(keyed, font, "To").status() == 201
    expect ann.delete(team_path(ann, font, "bo")).status() == 204
    expect conflict_in(pick_pair(keyed, font, "To")) == "already_done"
  })
}

test "of two picks and a claim from the queue at once, only one gets the pair" {
  with_server(() => {
    ann = sign_up("ann")
    font = add_font(ann)
    pickers = [add_reviewer(ann, font, "bo"), add_reviewer(ann, font, "cy")]
    replies = simulate(only: [], () => tasks.map_index(3, i => {
      if i == 0 { claim_pair(ann, font) } else { pick_pair(pickers[i - 1], font, "To") }
    }))

    ends = replies.map(it => if it.status() == 201 { pair_in(it) } else { conflict_in(it) })
    expect ends is ["To", "already_claimed", "already_claimed"]
      | ["Vo", "To", "already_claimed"]
      | ["Vo", "already_claimed", "To"]
  })
}

test "a pick that races with its pair's review is refused" {
  with_server(() => {
    ann = sign_up("ann")
    font = add_font(ann)
    bo = add_reviewer(ann, font, "bo")
    held = claim_pair(ann, font)
    (reviewed, picked) = simulate(
      only: [],
      () => tasks.all(() => send_review(ann, font, held, -80), () => pick_pair(bo, font, "To")),
    )

    expect reviewed.status() == 200 and look_up(ann, font, "To") == "-80 approved"
    expect conflict_in(picked) is "already_claimed" | "already_approved"
  })
}
