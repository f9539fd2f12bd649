// These tests try every route: for what it tells an outsider, for who may send it, and for requests
// that break a rule. They find a new route by themselves. Each topic's own tests are in scenes/.
import json
import server/access_test { Customer }
import server/request_search
import server/scenarios { anonymous }
import server/two_worlds
import ./helpers { left_group, right_group, starting }
import ./scenes/steps {
  add_font, add_reviewer, claim_pair, Design, grotesk, look_up, pick_pair, review_next, send_review,
  sign_up, team_path, with_server,
}

with scenarios

test "someone outside the team can read nothing about a font" {
  with_server(() => {
    (ann, bo) = (sign_up("ann"), sign_up("bo"))
    font = add_font(ann)
    for part in ["", "/team", "/queue", "/claims", "/pair?left=T&right=o", "/table"] {
      expect ann.get(font + part).status() == 200
      expect bo.get(font + part).status() == 404
    }
  })
}

test "an outsider can't tell that a font exists" {
  set_time_limit(5m)
  two_worlds.run(with_server, worlds => {
    (ann, bo) = (sign_up("ann"), sign_up("bo"))
    expect pick_pair(bo, add_font(bo, Design { ..grotesk, name: "Antiqua" }), "To").status() == 201
    _ = worlds.secretly(
      owner: ann,
      outsiders: [bo, anonymous()],
      () => ann.post("/fonts", json.encode(grotesk)),
    )
    worlds.also_get(["/fonts/:font/pair?left=T&right=o"])
  })
}

test "a reviewer who was removed can't tell what's approved afterward" {
  set_time_limit(5m)
  two_worlds.run(with_server, worlds => {
    ann = sign_up("ann")
    font = add_font(ann)
    bo = add_reviewer(ann, font, "bo")
    _ = (claim_pair(bo, font), pick_pair(bo, font, "Te"), look_up(bo, font, "To"))
    expect ann.delete(team_path(ann, font, "bo")).status() == 204

    held = claim_pair(ann, font)
    _ = worlds.secretly_either(
      owner: ann,
      outsiders: [bo],
      () => send_review(ann, font, held, -80),
      () => send_review(ann, font, held, 0),
    )
  })
}

// A designer and two reviewers, with a font that's partway through its reviews.
fn set_up_customer(name: Str) -> Customer {
  designer = sign_up(name)

  // A leak of the table is recognized by the customer's name in a group's.
  (bowls, stems) = (left_group("{name} bowls", "OD"), right_group("stems", "HD"))
  _ = add_font(designer, Design {
    name: "Caps",
    groups: [bowls, stems],
    values: [starting(bowls.name, stems.name, -10)],
    sample: "DO",
    split_after: 2,
    tolerance: 2,
    probe_threshold: 5,
  })

  font = add_font(designer, Design { ..grotesk, name: "{name} Sans" })
  reviewer = add_reviewer(designer, font, "{name}2")
  spare = add_reviewer(designer, font, "{name}3")
  _ = review_next(reviewer, font, "To", -80)
  _ = review_next(designer, font, "Vo", -30)
  _ = look_up(designer, font, "To")
  _ = designer.post("{font}/redraws", `{"letter":"V"}`)
  _ = designer.post("{font}/settings", `{"tolerance":4,"probe_threshold":10}`)
  for person in [designer, reviewer, spare] { _ = claim_pair(person, font) }
  expect pick_pair(reviewer, font, "We").status() == 201

  Customer {
    people: [designer, reviewer],
    refused: [
      (reviewer, "POST /fonts/:font/redraws"),
      (reviewer, "POST /fonts/:font/settings"),
      (reviewer, "DELETE /fonts/:font"),
    ],
    leavers: [(spare, designer.new_request("DELETE", team_path(designer, font, "{name}3"), ""))],
  }
}

test "each route keeps one font's team out of another's" {
  set_time_limit(5m)

  // One person may review for several designers, so any member can be added by name.
  access_test.run(with_server, set_up_customer, [:shared_input("POST /fonts/:font/team", "name")])
}

test "no sequence of requests breaks a rule" (seed: request_search.Seed) {
  request_search.run(with_server, seed, set_up_customer)
}
