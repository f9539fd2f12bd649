// Answering a claim, and what that does to the table.
import tasks
import server/scenarios { move_clock, power_loss, start }
import ./steps {
  add_font, add_reviewer, claim_pair, claim_path, look_up, pair_in, review_next, send_review,
  sign_up, with_server,
}

with scenarios

test "probes become exceptions, and the third disagreement splits the group" {
  with_server(() => {
    ann = sign_up("ann")
    font = add_font(ann)
    bo = add_reviewer(ann, font, "bo")
    for pair in ["To", "Vo", "Wo"] {
      expect review_next(bo, font, pair, -80).json_at("is_exception") == "false"
    }

    for pair in ["Td", "Vd"] {
      expect review_next(bo, font, pair, -5).json_at("is_exception") == "true"
    }

    third = review_next(bo, font, "Wd", -5)
    expect third.json_at("is_exception") == "false"
    expect third.json_at("splits")
      == `[{"side":"right","from":"round","into":"round.2","letters":["d"]}]`

    power_loss()
    start([])
    expect bo.get(font).text_at("right_groups.d") == "round.2"
    expect look_up(bo, font, "Td") == "-5 approved" and look_up(bo, font, "Te") == "-80 inferred"
  })
}

test "a review needs a whole number, and a claim that its sender still holds" {
  with_server(() => {
    ann = sign_up("ann")
    font = add_font(ann)
    bo = add_reviewer(ann, font, "bo")
    held = claim_pair(bo, font)
    for body in [`{"value":1.5}`, `{"value":32768}`, `{"value":"5"}`, `{}`] {
      expect bo.post("{claim_path(font, held)}/review", body).status() == 400
    }

    expect send_review(ann, font, held, -80).status() == 404
    move_clock(2h)
    expect send_review(bo, font, held, -80).status() == 404
  })
}

test "of two answers to one claim, only one is accepted" {
  with_server(() => {
    ann = sign_up("ann")
    font = add_font(ann)
    held = claim_pair(ann, font)
    replies = simulate(only: [], () => tasks.map_index(2, i => send_review(ann, font, held, i)))
    expect replies.map(reply => reply.status()).sorted() == [200, 404]
  })
}

test "each pair's value can be looked up, and the table exported with its coverage" {
  with_server(() => {
    ann = sign_up("ann")
    font = add_font(ann)
    expect look_up(ann, font, "Te") == "-10 unreviewed"
    for (pair, value) in [("To", -80), ("Vo", -30), ("Wo", 0), ("Td", -5)] {
      _ = review_next(ann, font, pair, value)
    }

    expect look_up(ann, font, "Td") == "-5 approved"
    expect look_up(ann, font, "Te") == "-80 inferred"
    expect ann.get("{font}/pair?left=T&right=x").status() == 404
    expect ann.get("{font}/pair?left=T&right=oe").status() == 400

    exported = ann.get("{font}/table")
    expect exported.json_at("spacing.values") == `{"T":{"round":-80},"V":{"round":-30}}`
    expect exported.json_at("spacing.exceptions") == `{"T":{"d":-5}}`
    expect exported.json_at("coverage.sample")
      == `{"approved":10,"reopened":0,"inferred":2,"unreviewed":0}`
  })
}

test "whatever fails, an acknowledged review is kept and a retry is safe" {
  with_server(() => {
    ann = sign_up("ann")
    font = add_font(ann)
    held = [claim_pair(ann, font), claim_pair(ann, font)]
    senders = ["first", "second"].map(key => ann.with_header("idempotency-key", key))
    replies = simulate(() => tasks.map_index(2, i => send_review(senders[i], font, held[i], -80)))

    for i, reply in replies {
      if reply.end is :status(200) {
        expect look_up(ann, font, pair_in(held[i])) == "-80 approved"
      }

      expect send_review(senders[i], font, held[i], -80).status() == 200
      expect look_up(ann, font, pair_in(held[i])) == "-80 approved"
    }
  })
}
