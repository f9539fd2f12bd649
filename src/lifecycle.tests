// Follows a font through many reviews and redraws, with the queue, splits and export together.
import json
import sim
import ./compact { CompactTable }
import ./coverage
import ./design
import ./helpers { group, letter, starting }
import ./letters { Adjustment, Pair, Side }
import ./queue
import ./sample { Sample }
import ./spacing { Spacing }
import ./splitting

const text = "Te Te To Vo Wd de oT VV ed ed ed"

fn new_font() -> Spacing {
  groups = [group("round", "oecd"), group("diagonal", "VWY")]
  design.first_spacing(groups, [starting("T", "round", -10)], Sample(text))
}

// Reads the exported JSON as a client would.
fn exported_value(document: json.Doc, pair: Pair) -> Int {
  (left, right) = ("{pair.left}", "{pair.right}")
  if document.at("exceptions").at(left).at(right).opt_int() is some(value) { return value }
  left_group = document.at("left_groups").at(left).opt_text() else return 0
  right_group = document.at("right_groups").at(right).opt_text() else return 0
  document.at("values").at(left_group).at(right_group).opt_int() else 0
}

// Reviews until the queue is empty, and returns how many reviews that took.
fn finish(edit spacing: Spacing, split_after: Int, judge: fn(Pair) -> Adjustment) -> Int {
  var count = 0
  while queue.open_jobs(spacing, Sample(text), Set(), limit: 1).first() is some(job) {
    _ = splitting.apply_review(edit spacing, job.pair, judge(job.pair), split_after)
    count += 1
  }

  count
}

fn tally(spacing: Spacing, weight: fn(Pair) -> Int) -> coverage.Tally {
  var totals = Map.of(coverage.Status.all, status => (status, 0))
  for pair in spacing.pairs() { totals[coverage.status_of(spacing, pair)] += weight(pair) }
  coverage.Tally {
    approved: totals[:approved],
    reopened: totals[:reopened],
    inferred: totals[:inferred],
    unreviewed: totals[:unreviewed],
  }
}

// A plain model of doubt, which goes by the test's own record of approvals.
fn has_letter_in_doubt(spacing: Spacing, approved: Map<Pair, Int>, pair: Pair) -> Bool {
  in_cell = approved.filter((other, _) => spacing.cell_of(other) == spacing.cell_of(pair))
  Side.all.any(side => {
    values = in_cell.filter((other, _) => other.on(side) == pair.on(side)).values()
    not values.is_empty() and not values.has(spacing.group_value(pair))
  })
}

// Just the pairs that are in doubt are followed up, and none of them is inferred.
fn check_follow_ups(spacing: Spacing, approved: Map<Pair, Int>) {
  jobs = queue.open_jobs(spacing, Sample(text), Set(), limit: 100)
  for pair in spacing.pairs() {
    is_in_doubt = not spacing.reviews.has(pair) and has_letter_in_doubt(spacing, approved, pair)
    expect jobs.any(job => job.pair == pair and job.reason == :follow_up) == is_in_doubt
    if is_in_doubt {
      expect coverage.status_of(spacing, pair) == :unreviewed
      expect spacing.value_of(pair) == spacing.group_value(pair)
    }
  }
}

type Opinion = Int where -1 <= it <= 1
type Patience = Int where 1 <= it <= 3
type Step = review(job: u8, opinion: Opinion) | redraw(u8)

test "whatever reviewers say, approvals are kept and the queue can be finished" (
  steps: List<Step>,
  split_after: Patience,
) {
  var spacing = new_font(), approved = Map<Pair, Int>()
  for step in steps {
    match step {
      :review(choice, opinion) => {
        jobs = queue.open_jobs(spacing, Sample(text), Set(), limit: 100)
        if jobs.is_empty() { continue }
        pair = jobs[Int(choice) % jobs.size].pair
        for split in splitting.apply_review(edit spacing, pair, opinion * 10, split_after) {
          expect spacing.groups(split.side).values().has(split.from)
        }

        approved[pair] = opinion * 10

        // The cell takes a value that no other outvotes.
        votes = approved.filter((other, _) => spacing.cell_of(other) == spacing.cell_of(pair))
        winning = votes.count((_, value) => value == spacing.group_value(pair))
        expect votes.all((_, rival) => votes.count((_, value) => value == rival) <= winning)
      }
      :redraw(choice) => {
        redrawn = spacing.letters()[choice % 8]
        spacing.redraw(redrawn)
        approved.retain((pair, _) => pair.left != redrawn and pair.right != redrawn)
      }
    }

    document = json.parse(json.encode(compact.compact(spacing)))
    for pair in spacing.pairs() {
      expect spacing.approved_value(pair) == approved.get(pair)
      expect exported_value(document, pair) == (approved.get(pair) else spacing.value_of(pair))
    }

    check_follow_ups(spacing, approved)
    measured = coverage.measure(spacing, Sample(text))
    expect measured.pairs == tally(spacing, _ => 1)
    expect measured.sample == tally(spacing, pair => text.count("{pair.left}{pair.right}"))
  }

  // An empty queue means that every member of every cell has been judged there.
  _ = finish(edit spacing, split_after, _ => Sim.below(2) * 10)
  expect spacing.reviews.all((_, review) => review.is_approved)
  for pair in spacing.pairs() {
    expect coverage.status_of(spacing, pair) is :approved | :inferred
    for side in Side.all {
      expect spacing.reviews.any((reviewed, _) => {
        reviewed.on(side) == pair.on(side) and spacing.cell_of(reviewed) == spacing.cell_of(pair)
      })
    }
  }
}

// The designer put d with the round letters, but its stem needs more room than they do.
fn true_value(pair: Pair) -> Adjustment {
  after_left = match pair.left.char {
    'd' => 0
    'o' | 'e' | 'c' => -20
    else => -50
  }

  before_right = match pair.right.char {
    'T' => -40
    'V' | 'W' | 'Y' => -30
    else => -5
  }

  after_left + before_right
}

test "a misplaced letter is found, and the table comes out right without reviewing every pair" {
  var spacing = new_font()
  expect finish(edit spacing, 3, true_value) < 50  // The font has 64 pairs.
  expect spacing.named_groups(:left)[letter('d')] == "round.2"
  expect spacing.named_groups(:right) == new_font().named_groups(:right)
  expect spacing.pairs().all(pair => spacing.value_of(pair) == true_value(pair))
  expect compact.compact(spacing).exceptions.is_empty()
  expect coverage.measure(spacing, Sample(text)).pairs.unreviewed == 0
}
