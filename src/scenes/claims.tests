// Reading the queue, and claiming pairs from it.
import tasks
import server/scenarios { move_clock, wait }
import ./steps {
  add_font, add_reviewer, claim_pair, claim_path, Design, pair_in, sign_up, team_path, with_server,
}

with scenarios

test "the queue shows 50 jobs, unless it's given a limit from 1 to 1,000" {
  with_server(() => {
    ann = sign_up("ann")
    font = add_font(ann, Design { sample: "abcdefgh" })
    expect ann.get("{font}/queue").int_at("jobs.size") == 50
    expect ann.get("{font}/queue?limit=1000").int_at("jobs.size") == 64
    for limit in [0, 1_001] {
      refused = ann.get("{font}/queue?limit={limit}")
      expect refused.status() == 400 and refused.text_at("field") == "limit"
    }
  })
}

test "pairs are claimed most frequent first, until none is open" {
  with_server(() => {
    ann = sign_up("ann")
    font = add_font(ann)
    queued = ann.get("{font}/queue?limit=1")
    expect queued.json_at("jobs")
      == `[{"left":"T","right":"o","value":-10,"frequency":4,"reason":"representative"}]`

    for expected in ["To", "Vo", "Wo"] { expect pair_in(claim_pair(ann, font)) == expected }
    for _ in 3..16 { expect claim_pair(ann, font).int_at("job.frequency") == 0 }
    expect claim_pair(ann, font).status() == 204
    expect ann.get("{font}/claims").int_at("claims.size") == 16
  })
}

test "reviewers who claim at the same time get different pairs" {
  with_server(() => {
    ann = sign_up("ann")
    font = add_font(ann)
    people = [ann, add_reviewer(ann, font, "bo"), add_reviewer(ann, font, "cy")]
    pairs = simulate(only: [], () => tasks.map_index(3, i => pair_in(claim_pair(people[i], font))))
    expect pairs.sorted() == ["To", "Vo", "Wo"]
  })
}

type Ending = released | expired | dismissed | account_deleted

test "a pair goes back in the queue when its claim ends" {
  ending = each(Ending.all)
  with_server(() => {
    ann = sign_up("ann")
    font = add_font(ann)
    bo = add_reviewer(ann, font, "bo")
    held = claim_pair(bo, font)
    expect ann.delete(claim_path(font, held)).status() == 404
    expect pair_in(claim_pair(ann, font)) == "Vo"

    match ending {
      :released => { expect bo.delete(claim_path(font, held)).status() == 204 }
      :expired => {
        move_clock(119m)
        expect bo.get("{font}/claims").int_at("claims.size") == 1
        move_clock(1m)
        expect bo.get("{font}/claims").int_at("claims.size") == 0
      }
      :dismissed => {
        expect ann.delete(team_path(ann, font, "bo")).status() == 204
      }
      :account_deleted => {
        expect bo.delete("/me").status() == 204
        wait(1m)
      }
    }

    expect pair_in(claim_pair(ann, font)) == "To"
  })
}

test "a reviewer holds at most 50 of a font's pairs" {
  with_server(() => {
    ann = sign_up("ann")
    font = add_font(ann, Design { sample: "abcdefgh" })
    for _ in 0..50 { expect claim_pair(ann, font).status() == 201 }
    expect claim_pair(ann, font).text_at("error") == "too_many_claims"
  })
}
