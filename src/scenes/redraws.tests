// Redrawing a letter.
import tasks
import server/scenarios { power_loss, start }
import ./steps {
  add_font, add_reviewer, claim_pair, Design, look_up, pair_in, review_next, review_pick,
  send_review, sign_up, with_server,
}

with scenarios

test "a redraw reopens its letter's reviews and ends its claims, and leaves the rest" {
  with_server(() => {
    ann = sign_up("ann")
    font = add_font(ann)
    bo = add_reviewer(ann, font, "bo")
    for pair in ["To", "Vo", "Wo"] { _ = review_next(bo, font, pair, -80) }
    (stale, unrelated) = (claim_pair(bo, font), claim_pair(bo, font))
    expect pair_in(stale) == "Td" and pair_in(unrelated) == "Vd"

    expect bo.post("{font}/redraws", `{"letter":"T"}`).status() == 403
    expect ann.post("{font}/redraws", `{"letter":"x"}`).status() == 404
    expect ann.post("{font}/redraws", `{"letter":"T"}`).json_at("reopened")
      == `[{"left":"T","right":"o"}]`

    power_loss()
    start([])
    expect look_up(bo, font, "To") == "-80 reopened" and look_up(bo, font, "Vo") == "-80 approved"
    expect send_review(bo, font, stale, -5).status() == 404
    expect send_review(bo, font, unrelated, -5).status() == 200
    _ = review_next(bo, font, "To", -60)
    expect look_up(bo, font, "Td") == "-60 inferred"
  })
}

test "a redraw lists all of its letter's reviews, oldest first, even one that's already reopened" {
  with_server(() => {
    ann = sign_up("ann")
    font = add_font(ann, Design { sample: "To Vo" })
    review_pick(ann, font, "Vo", -30)
    review_pick(ann, font, "To", -80)

    expect ann.post("{font}/redraws", `{"letter":"T"}`).json_at("reopened")
      == `[{"left":"T","right":"o"}]`
    expect ann.post("{font}/redraws", `{"letter":"o"}`).json_at("reopened")
      == `[{"left":"V","right":"o"},{"left":"T","right":"o"}]`
    expect ["Vo", "To"].map(pair => look_up(ann, font, pair)) == ["-30 reopened", "-80 reopened"]
  })
}

test "a review that races with a redraw never ends up approved" {
  with_server(() => {
    ann = sign_up("ann")
    font = add_font(ann)
    bo = add_reviewer(ann, font, "bo")
    held = claim_pair(bo, font)
    (reviewed, redrawn) = simulate(
      only: [],
      () => tasks.all(
        () => send_review(bo, font, held, -80).status(),
        () => ann.post("{font}/redraws", `{"letter":"o"}`).status(),
      ),
    )

    expect redrawn == 200
    expect (reviewed, look_up(ann, font, "To")) is (200, "-80 reopened") | (404, "-10 unreviewed")
  })
}
