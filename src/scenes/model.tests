// Takes random steps on the server and on a plain model, and compares the two after each.
import json
import server/scenarios { move_clock, power_loss, Reply, start }
import ./steps {
  add_font, add_reviewer, claim_pair, claim_path, conflict_in, look_up, pair_in, pairs_queued,
  pick_pair, send_review, set_setting, sign_up, with_server,
}

with scenarios

type Person = ann | bo
type Opinion = Int where -1 <= it <= 1

type Action =
  | take_pair(Person)
  | pick(Person, u8)
  | answer(u8, Opinion)
  | give_back(u8)
  | redraw(u8)
  | set_tolerance(u8)
  | set_threshold(u8)
  | idle
  | cut_power

type Actions = List<Action> where it.size <= 30

// A claim that was handed out, which may have ended since.
data Loan { holder: Person, claimed: Reply, hours_left: Int = 2 }

fn Loan.holds(self, pair: Str) -> Bool { @hours_left > 0 and pair_in(@claimed) == pair }

test "the server agrees with a plain record of claims and reviews" (actions: Actions) {
  set_time_limit(120s)
  with_server(() => {
    ann = sign_up("ann")
    font = add_font(ann)
    people = [ann, add_reviewer(ann, font, "bo")]
    var loans =
      Person.all.map(holder => Loan { holder, claimed: claim_pair(people[Int(holder)], font) })
    var values = Map<Text, Int>(), approved = Set<Text>()
    for action in actions {
      match action {
        :take_pair(holder) => {
          next = pairs_queued(ann.get("{font}/queue?limit=1"))
          claimed = claim_pair(people[Int(holder)], font)
          expect claimed.status() == if next.is_empty() { 204 } else { 201 }
          if next.is_empty() { continue }

          expect pair_in(claimed) == next[0]
          expect not approved.has(pair_in(claimed))
          expect loans.all(
            loan => loan.hours_left <= 0 or pair_in(loan.claimed) != pair_in(claimed)
          )
          loans.push(Loan { holder, claimed })
        }
        :pick(holder, choice) => {
          pair = ["To", "Vo", "Td", "Te", "de", "ed"][choice % 6]
          table_before = ann.get("{font}/table").body
          claimed = pick_pair(people[Int(holder)], font, pair)
          expect ann.get("{font}/table").body == table_before
          if approved.has(pair) {
            expect conflict_in(claimed) == "already_approved"
          } else if loans.any(loan => loan.holds(pair)) {
            expect conflict_in(claimed) == "already_claimed"
          } else {
            expect claimed.status() == 201 and pair_in(claimed) == pair
            loans.push(Loan { holder, claimed })
          }
        }
        :answer(choice, opinion) => {
          edit loan = loans[Int(choice) % loans.size]
          status = send_review(people[Int(loan.holder)], font, loan.claimed, opinion).status()
          expect status == if loan.hours_left > 0 { 200 } else { 404 }
          loan.hours_left = 0
          if status == 200 {
            values[pair_in(loan.claimed)] = opinion
            approved.add(pair_in(loan.claimed))
          }
        }
        :give_back(choice) => {
          edit loan = loans[Int(choice) % loans.size]
          status = people[Int(loan.holder)].delete(claim_path(font, loan.claimed)).status()
          expect status == if loan.hours_left > 0 { 204 } else { 404 }
          loan.hours_left = 0
        }
        :redraw(choice) => {
          letter = ["T", "V", "o", "d"][choice % 4]
          expect ann.post("{font}/redraws", json.object().put("letter", letter).finish()).status()
            == 200
          approved.retain(pair => not pair.contains(letter))
          for edit loan in loans {
            if pair_in(loan.claimed).contains(letter) { loan.hours_left = 0 }
          }
        }
        :set_tolerance(choice) => {
          expect set_setting(ann, font, "tolerance", choice % 3).status() == 200
        }
        :set_threshold(choice) => {
          expect set_setting(ann, font, "probe_threshold", choice % 3).status() == 200
        }
        :idle => {
          move_clock(1h)
          for edit loan in loans { loan.hours_left -= 1 }
        }
        :cut_power => {
          power_loss()
          start([])
        }
      }

      queued = ann.get("{font}/queue")
      for pair, value in values {
        status = if approved.has(pair) { "approved" } else { "reopened" }
        expect look_up(ann, font, pair) == "{value} {status}"

        is_held = loans.any(loan => loan.holds(pair))
        expect pairs_queued(queued).has(pair) == not (approved.has(pair) or is_held)
      }
    }
  })
}
