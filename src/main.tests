// These tests run the real server on a simulated network, disk and clock.
import json
import tasks
import server/access_test { Customer }
import server/request_search
import server/scenarios { anonymous, move_clock, power_loss, Reply, start }
import server/two_worlds
import ./helpers { left_group, right_group, starting }
import ./scenes/steps {
  add_font, add_reviewer, claim_pair, claim_path, conflict_in, Design, difference_in, grotesk,
  look_up, pair_in, pairs_queued, pick_pair, review_each, review_next, send_review, set_setting,
  sign_up, snapshot, team_path, with_server,
}
import ./scenes/vee_font { add_font_with_follow_ups, vee, vee_jobs, vee_value }

test "an inferred pair can be picked, and stays inferred until it's answered" with scenarios {
  with_server(() => {
    ann = sign_up("ann")
    font = add_font(ann, vee)
    bo = add_reviewer(ann, font, "bo")
    _ = review_each(ann, font, "Vo Ve Wo Vö", [-80; 4])
    expect look_up(bo, font, "Wö") == "-80 inferred" and vee_jobs(bo, font) == []

    before = snapshot(ann, font)
    picked = pick_pair(bo, font, "Wö")
    expect picked.status() == 201
    expect picked.json_at("job")
      == `{"left":"W","right":"ö","value":-80,"frequency":1,"reason":"picked"}`
    expect look_up(bo, font, "Wö") == "-80 inferred" and snapshot(ann, font) == before

    expect difference_in(send_review(bo, font, picked, -40)) == :real
    expect vee_value(bo, font) == -80
    expect bo.get("{font}/table").json_at("spacing.exceptions") == `{"W":{"ö":-40}}`
    expect look_up(bo, font, "We") == "-80 inferred"
  })
}

test "a pick needs two of the font's letters, and someone on its team" with scenarios {
  with_server(() => {
    ann = sign_up("ann")
    font = add_font(ann, vee)
    before = snapshot(ann, font)
    for pair in ["Vz", "zV"] { expect pick_pair(ann, font, pair).status() == 404 }
    for (body, field) in [
      (`{"left":"V"}`, "right"),
      (`{"left":"V","right":"oe"}`, "right"),
      (`{"left":"V","right":null}`, "right"),
      (`{"right":"o"}`, "left"),
      (`{"left":"","right":"o"}`, "left"),
      (`{"left":" ","right":"o"}`, "left"),
    ] {
      reply = ann.post("{font}/picks", body)
      expect reply.status() == 400 and reply.text_at("field") == field
    }

    expect pick_pair(sign_up("cy"), font, "Vo").status() == 404
    expect pick_pair(anonymous(), font, "Vo").status() == 401
    expect snapshot(ann, font) == before
  })
}

test "an approved pair can't be picked until a redraw reopens it" with scenarios {
  with_server(() => {
    ann = sign_up("ann")
    font = add_font(ann, vee)
    _ = review_next(ann, font, "Vo", -80)
    before = snapshot(ann, font)
    expect conflict_in(pick_pair(ann, font, "Vo")) == "already_approved"
    expect snapshot(ann, font) == before

    expect ann.post("{font}/redraws", `{"letter":"o"}`).status() == 200
    picked = pick_pair(ann, font, "Vo")
    expect picked.text_at("job.reason") == "picked" and look_up(ann, font, "Vo") == "-80 reopened"
    expect send_review(ann, font, picked, -60).status() == 200
    expect look_up(ann, font, "Vo") == "-60 approved"
  })
}

test "a held pair can't be picked, even by its holder, until the claim expires" with scenarios {
  was_picked = each(false, true)
  with_server(() => {
    ann = sign_up("ann")
    font = add_font(ann, vee)
    bo = add_reviewer(ann, font, "bo")
    held = if was_picked { pick_pair(bo, font, "Vo") } else { claim_pair(bo, font) }
    before = snapshot(bo, font)

    move_clock(119m)
    for picker in [ann, bo] {
      expect conflict_in(pick_pair(picker, font, "Vo")) == "already_claimed"
    }

    expect snapshot(bo, font) == before

    move_clock(1m)
    expect pick_pair(ann, font, "Vo").status() == 201
    expect send_review(bo, font, held, -80).status() == 404
  })
}

test "a pick counts towards a reviewer's 50 claims" with scenarios {
  with_server(() => {
    ann = sign_up("ann")
    font = add_font(ann, Design { sample: "abcdefghij" })
    bo = add_reviewer(ann, font, "bo")
    for _ in 0..49 { expect claim_pair(bo, font).status() == 201 }
    expect pick_pair(bo, font, "jj").status() == 201
    expect conflict_in(pick_pair(bo, font, "ji")) == "too_many_claims"
    expect conflict_in(claim_pair(bo, font)) == "too_many_claims"

    expect pick_pair(bo, font, "jz").status() == 404
    expect conflict_in(pick_pair(bo, font, "jj")) == "already_claimed"
    expect pick_pair(ann, font, "ji").status() == 201
    move_clock(2h)
    expect pick_pair(bo, font, "jh").status() == 201
  })
}

test "a pick starts its cell, leaves no trace if it's given back, and votes" with scenarios {
  with_server(() => {
    ann = sign_up("ann")
    font = add_font(ann, vee)
    before = snapshot(ann, font)
    picked = pick_pair(ann, font, "Wö")
    expect vee_jobs(ann, font) == []
    expect ann.delete(claim_path(font, picked)).status() == 204
    expect snapshot(ann, font) == before

    expect send_review(ann, font, pick_pair(ann, font, "Wö"), -60).status() == 200
    expect vee_value(ann, font) == -60
    expect vee_jobs(ann, font) == ["Wo -60 probe", "Vö -60 probe", "We -60 probe"]

    // Ve isn't queued, but tries both of its letters while it's held.
    expect pick_pair(ann, font, "Ve").status() == 201
    expect vee_jobs(ann, font) == ["Wo -60 probe"]
  })
}

test "a queued pair can be picked out of turn, and its review can split a group" with scenarios {
  with_server(() => {
    ann = sign_up("ann")
    font = add_font(ann, Design { ..vee, split_after: 1 })
    _ = review_next(ann, font, "Vo", -80)
    expect vee_jobs(ann, font) == ["Ve -80 probe", "Wo -80 probe", "Vö -80 probe"]

    picked = pick_pair(ann, font, "Vö")
    expect picked.text_at("job.reason") == "picked" and pair_in(claim_pair(ann, font)) == "Ve"
    expect send_review(ann, font, picked, -40).json_at("splits")
      == `[{"side":"right","from":"round","into":"round.2","letters":["ö"]}]`
    expect look_up(ann, font, "Wö") == "-40 inferred"
  })
}

test "a picked follow-up leaves the queue, and its review can end the doubt" with scenarios {
  with_server(() => {
    ann = sign_up("ann")
    font = add_font_with_follow_ups(ann)
    picked = pick_pair(ann, font, "Yö")
    expect picked.text_at("job.reason") == "picked" and vee_jobs(ann, font) == ["Wö -80 follow_up"]
    expect send_review(ann, font, picked, -80).status() == 200
    expect vee_jobs(ann, font) == [] and look_up(ann, font, "Wö") == "-80 inferred"
  })
}

test "a pick outlasts a restart, but not a redraw of its letter" with scenarios {
  with_server(() => {
    ann = sign_up("ann")
    font = add_font(ann, vee)
    (picked, stale) = (pick_pair(ann, font, "We"), pick_pair(ann, font, "Vo"))
    expect ann.post("{font}/redraws", `{"letter":"V"}`).status() == 200

    power_loss()
    start([])
    listed = ann.get("{font}/claims")
    expect listed.json_at("claims") == "[{picked.body}]"
    expect listed.text_at("claims.0.job.reason") == "picked"
    expect send_review(ann, font, stale, -70).status() == 404
    expect send_review(ann, font, picked, -70).status() == 200
    expect look_up(ann, font, "We") == "-70 approved"
  })
}

test "of two picks and a claim from the queue at once, only one gets the pair" with scenarios {
  with_server(() => {
    ann = sign_up("ann")
    font = add_font(ann)
    pickers = [add_reviewer(ann, font, "bo"), add_reviewer(ann, font, "cy")]
    replies = simulate(only: [], () => tasks.map_index(3, i => {
      if i == 0 { claim_pair(ann, font) } else { pick_pair(pickers[i - 1], font, "To") }
    }))

    ends = replies.map(it => if it.status() == 201 { pair_in(it) } else { conflict_in(it) })
    expect ends is ["To", "already_claimed", "already_claimed"]
      | ["Vo", "To", "already_claimed"]
      | ["Vo", "already_claimed", "To"]
  })
}

test "a pick that races with its pair's review is refused" with scenarios {
  with_server(() => {
    ann = sign_up("ann")
    font = add_font(ann)
    bo = add_reviewer(ann, font, "bo")
    held = claim_pair(ann, font)
    (reviewed, picked) = simulate(
      only: [],
      () => tasks.all(() => send_review(ann, font, held, -80), () => pick_pair(bo, font, "To")),
    )

    expect reviewed.status() == 200 and look_up(ann, font, "To") == "-80 approved"
    expect conflict_in(picked) is "already_claimed" | "already_approved"
  })
}

type Person = ann | bo
type Opinion = Int where -1 <= it <= 1

type Action =
  | take_pair(Person)
  | pick(Person, u8)
  | answer(u8, Opinion)
  | give_back(u8)
  | redraw(u8)
  | set_tolerance(u8)
  | set_threshold(u8)
  | idle
  | cut_power

type Actions = List<Action> where it.size <= 30

// A claim that was handed out, which may have ended since.
data Loan { holder: Person, claimed: Reply, hours_left: Int = 2 }

fn Loan.holds(self, pair: Str) -> Bool { @hours_left > 0 and pair_in(@claimed) == pair }

test "the server agrees with a plain record of claims and reviews" (actions: Actions)
    with scenarios {
  set_time_limit(120s)
  with_server(() => {
    ann = sign_up("ann")
    font = add_font(ann)
    people = [ann, add_reviewer(ann, font, "bo")]
    var loans =
      Person.all.map(holder => Loan { holder, claimed: claim_pair(people[Int(holder)], font) })
    var values = Map<Text, Int>(), approved = Set<Text>()
    for action in actions {
      match action {
        :take_pair(holder) => {
          next = pairs_queued(ann.get("{font}/queue?limit=1"))
          claimed = claim_pair(people[Int(holder)], font)
          expect claimed.status() == if next.is_empty() { 204 } else { 201 }
          if next.is_empty() { continue }

          expect pair_in(claimed) == next[0]
          expect not approved.has(pair_in(claimed))
          expect loans.all(
            loan => loan.hours_left <= 0 or pair_in(loan.claimed) != pair_in(claimed)
          )
          loans.push(Loan { holder, claimed })
        }
        :pick(holder, choice) => {
          pair = ["To", "Vo", "Td", "Te", "de", "ed"][choice % 6]
          table_before = ann.get("{font}/table").body
          claimed = pick_pair(people[Int(holder)], font, pair)
          expect ann.get("{font}/table").body == table_before
          if approved.has(pair) {
            expect conflict_in(claimed) == "already_approved"
          } else if loans.any(loan => loan.holds(pair)) {
            expect conflict_in(claimed) == "already_claimed"
          } else {
            expect claimed.status() == 201 and pair_in(claimed) == pair
            loans.push(Loan { holder, claimed })
          }
        }
        :answer(choice, opinion) => {
          edit loan = loans[Int(choice) % loans.size]
          status = send_review(people[Int(loan.holder)], font, loan.claimed, opinion).status()
          expect status == if loan.hours_left > 0 { 200 } else { 404 }
          loan.hours_left = 0
          if status == 200 {
            values[pair_in(loan.claimed)] = opinion
            approved.add(pair_in(loan.claimed))
          }
        }
        :give_back(choice) => {
          edit loan = loans[Int(choice) % loans.size]
          status = people[Int(loan.holder)].delete(claim_path(font, loan.claimed)).status()
          expect status == if loan.hours_left > 0 { 204 } else { 404 }
          loan.hours_left = 0
        }
        :redraw(choice) => {
          letter = ["T", "V", "o", "d"][choice % 4]
          expect ann.post("{font}/redraws", json.object().put("letter", letter).finish()).status()
            == 200
          approved.retain(pair => not pair.contains(letter))
          for edit loan in loans {
            if pair_in(loan.claimed).contains(letter) { loan.hours_left = 0 }
          }
        }
        :set_tolerance(choice) => {
          expect set_setting(ann, font, "tolerance", choice % 3).status() == 200
        }
        :set_threshold(choice) => {
          expect set_setting(ann, font, "probe_threshold", choice % 3).status() == 200
        }
        :idle => {
          move_clock(1h)
          for edit loan in loans { loan.hours_left -= 1 }
        }
        :cut_power => {
          power_loss()
          start([])
        }
      }

      queued = ann.get("{font}/queue")
      for pair, value in values {
        status = if approved.has(pair) { "approved" } else { "reopened" }
        expect look_up(ann, font, pair) == "{value} {status}"

        is_held = loans.any(loan => loan.holds(pair))
        expect pairs_queued(queued).has(pair) == not (approved.has(pair) or is_held)
      }
    }
  })
}

test "someone outside the team can read nothing about a font" with scenarios {
  with_server(() => {
    (ann, bo) = (sign_up("ann"), sign_up("bo"))
    font = add_font(ann)
    for part in ["", "/team", "/queue", "/claims", "/pair?left=T&right=o", "/table"] {
      expect ann.get(font + part).status() == 200
      expect bo.get(font + part).status() == 404
    }
  })
}

test "an outsider can't tell that a font exists" with scenarios {
  set_time_limit(5m)
  two_worlds.run(with_server, worlds => {
    (ann, bo) = (sign_up("ann"), sign_up("bo"))
    expect pick_pair(bo, add_font(bo, Design { ..grotesk, name: "Antiqua" }), "To").status() == 201
    _ = worlds.secretly(
      owner: ann,
      outsiders: [bo, anonymous()],
      () => ann.post("/fonts", json.encode(grotesk)),
    )
    worlds.also_get(["/fonts/:font/pair?left=T&right=o"])
  })
}

test "a reviewer who was removed can't tell what's approved afterward" with scenarios {
  set_time_limit(5m)
  two_worlds.run(with_server, worlds => {
    ann = sign_up("ann")
    font = add_font(ann)
    bo = add_reviewer(ann, font, "bo")
    _ = (claim_pair(bo, font), pick_pair(bo, font, "Te"), look_up(bo, font, "To"))
    expect ann.delete(team_path(ann, font, "bo")).status() == 204

    held = claim_pair(ann, font)
    _ = worlds.secretly_either(
      owner: ann,
      outsiders: [bo],
      () => send_review(ann, font, held, -80),
      () => send_review(ann, font, held, 0),
    )
  })
}

// A designer and two reviewers, with a font that's partway through its reviews.
fn set_up_customer(name: Str) -> Customer {
  designer = sign_up(name)

  // A leak of the table is recognized by the customer's name in a group's.
  (bowls, stems) = (left_group("{name} bowls", "OD"), right_group("stems", "HD"))
  _ = add_font(designer, Design {
    name: "Caps",
    groups: [bowls, stems],
    values: [starting(bowls.name, stems.name, -10)],
    sample: "DO",
    split_after: 2,
    tolerance: 2,
    probe_threshold: 5,
  })

  font = add_font(designer, Design { ..grotesk, name: "{name} Sans" })
  reviewer = add_reviewer(designer, font, "{name}2")
  spare = add_reviewer(designer, font, "{name}3")
  _ = review_next(reviewer, font, "To", -80)
  _ = review_next(designer, font, "Vo", -30)
  _ = look_up(designer, font, "To")
  _ = designer.post("{font}/redraws", `{"letter":"V"}`)
  _ = designer.post("{font}/settings", `{"tolerance":4,"probe_threshold":10}`)
  for person in [designer, reviewer, spare] { _ = claim_pair(person, font) }
  expect pick_pair(reviewer, font, "We").status() == 201

  Customer {
    people: [designer, reviewer],
    refused: [
      (reviewer, "POST /fonts/:font/redraws"),
      (reviewer, "POST /fonts/:font/settings"),
      (reviewer, "DELETE /fonts/:font"),
    ],
    leavers: [(spare, designer.new_request("DELETE", team_path(designer, font, "{name}3"), ""))],
  }
}

test "each route keeps one font's team out of another's" with scenarios {
  set_time_limit(5m)

  // One person may review for several designers, so any member can be added by name.
  access_test.run(with_server, set_up_customer, [:shared_input("POST /fonts/:font/team", "name")])
}

test "no sequence of requests breaks a rule" (seed: request_search.Seed) with scenarios {
  request_search.run(with_server, seed, set_up_customer)
}
