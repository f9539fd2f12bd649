// Follows a font through many reviews and redraws, with the queue, splits and export together.
import json
import random
import sim
import ./compact { CompactTable }
import ./coverage
import ./design
import ./font_settings { Settings }
import ./helpers { group, letter, starting }
import ./letters { Adjustment, Pair, Side }
import ./queue
import ./sample { Sample }
import ./spacing { apply_review, Spacing }

const text = "Te Te To Vo Wd de oT VV ed ed ed"

fn new_font() -> Spacing {
  groups = [group("round", "oecd"), group("diagonal", "VWY")]
  design.first_spacing(groups, [starting("T", "round", -10)], Sample(text))
}

// Reads the exported JSON as a client would.
fn exported_value(document: json.Doc, pair: Pair) -> Int {
  (left, right) = ("{pair.left}", "{pair.right}")
  if document.at("exceptions").at(left).at(right).opt_int() is some(value) { return value }
  left_group = document.at("left_groups").at(left).opt_text() else return 0
  right_group = document.at("right_groups").at(right).opt_text() else return 0
  document.at("values").at(left_group).at(right_group).opt_int() else 0
}

// Reviews until the queue is empty, and returns how many reviews that took.
fn finish(edit spacing: Spacing, split_after: Int, judge: fn(Pair) -> Adjustment) -> Int {
  var count = 0
  while queue.open_jobs(spacing, Sample(text), Set(), limit: 1).first() is some(job) {
    _ = apply_review(edit spacing, job.pair, judge(job.pair), split_after)
    count += 1
  }

  count
}

fn tally(spacing: Spacing, weight: fn(Pair) -> Int) -> coverage.Tally {
  var totals = Map.of(coverage.Status.all, status => (status, 0))
  for pair in spacing.pairs() { totals[coverage.status_of(spacing, pair)] += weight(pair) }
  coverage.Tally {
    approved: totals[:approved],
    reopened: totals[:reopened],
    inferred: totals[:inferred],
    unreviewed: totals[:unreviewed],
  }
}

fn is_near(spacing: Spacing, a: Int, b: Int) -> Bool {
  max(a, b) - min(a, b) <= spacing.settings.tolerance
}

// The values that the pair's letter on this side has been approved at, in the pair's cell.
fn letter_values(spacing: Spacing, approved: Map<Pair, Int>, pair: Pair, side: Side) -> List<Int> {
  approved
    .filter((other, _) => {
      other.on(side) == pair.on(side) and spacing.cell_of(other) == spacing.cell_of(pair)
    })
    .values()
}

fn any_fits(spacing: Spacing, values: [Int], pair: Pair) -> Bool {
  values.any(value => is_near(spacing, value, spacing.group_value(pair)))
}

fn has_misfit(spacing: Spacing, approved: Map<Pair, Int>, pair: Pair, side: Side) -> Bool {
  letter_values(spacing, approved, pair, side)
    .any(value => not is_near(spacing, value, spacing.group_value(pair)))
}

// A plain model of doubt, which goes by the test's own record of approvals.
fn is_doubted(spacing: Spacing, approved: Map<Pair, Int>, pair: Pair, side: Side) -> Bool {
  has_misfit(spacing, approved, pair, side) and not approved.any((other, value) => {
    other.on(side) == pair.on(side)
      and spacing.cell_of(other) == spacing.cell_of(pair)
      and is_near(spacing, value, spacing.group_value(pair))
      and not has_misfit(spacing, approved, other, side.opposite())
  })
}

fn has_letter_in_doubt(spacing: Spacing, approved: Map<Pair, Int>, pair: Pair) -> Bool {
  Side.all.any(side => is_doubted(spacing, approved, pair, side))
}

fn is_sampled(spacing: Spacing, pair: Pair, side: Side) -> Bool {
  text.words().map(helpers.pair).any(other => {
    other.on(side) == pair.on(side) and spacing.cell_of(other) == spacing.cell_of(pair)
  })
}

// Whether the pair is under the threshold, as a probe of its letter on this side.
fn is_spared(spacing: Spacing, approved: Map<Pair, Int>, pair: Pair, side: Side) -> Bool {
  spacing.group_value(pair).abs() < spacing.settings.probe_threshold
    and not is_sampled(spacing, pair, side)
    and not approved.any((other, value) => {
      spacing.cell_of(other) == spacing.cell_of(pair)
        and not is_near(spacing, value, spacing.group_value(pair))
    })
    and not approved.any((other, _) => {
      other.on(side) == pair.on(side) and is_doubted(spacing, approved, other, side)
    })
}

// The probes are just the pairs that try a letter beside one that fits, and aren't spared. A letter
// that fits may still be in doubt, and then its pairs are follow-ups instead.
fn check_probes(spacing: Spacing, approved: Map<Pair, Int>) {
  sample = Sample(text)
  jobs = queue.open_jobs(spacing, sample, Set(), limit: 100)
  var seen = spacing.reviews.keys()
  for pair in spacing.pairs().sorted_by(it => -sample.frequency(it)) {
    is_probe = not has_letter_in_doubt(spacing, approved, pair) and Side.all.any(side => {
      is_tried = seen.any(other => {
        other.on(side) == pair.on(side) and spacing.cell_of(other) == spacing.cell_of(pair)
      })

      not is_tried
        and any_fits(spacing, letter_values(spacing, approved, pair, side.opposite()), pair)
        and not is_spared(spacing, approved, pair, side)
    })

    reason = jobs.first_where(job => job.pair == pair)?.reason
    expect (reason == :probe) == is_probe
    if reason is not none { seen.push(pair) }
  }
}

// The cell has an approved value that no other outvotes, or beats in a tie. `was` is the value
// that it had, or none if a split has recounted it since the review.
fn check_vote(spacing: Spacing, approved: Map<Pair, Int>, pair: Pair, was: Int?) {
  votes = approved.filter((other, _) => spacing.cell_of(other) == spacing.cell_of(pair)).values()
  ranks = Map.of(votes, value => {
    (value, (votes.count(it => is_near(spacing, it, value)), votes.count(it => it == value)))
  })

  chosen = Int(spacing.group_value(pair))
  expect votes.has(chosen)
  for rival in votes {
    expect ranks[rival] <= ranks[chosen]
    if ranks[rival] == ranks[chosen] and was is some(current) {
      expect ((chosen - current).abs(), chosen) <= ((rival - current).abs(), rival)
    }
  }
}

// Just the pairs that are in doubt are followed up, and none of them is inferred.
fn check_follow_ups(spacing: Spacing, approved: Map<Pair, Int>) {
  jobs = queue.open_jobs(spacing, Sample(text), Set(), limit: 100)
  for pair in spacing.pairs() {
    is_in_doubt = not spacing.reviews.has(pair) and has_letter_in_doubt(spacing, approved, pair)
    expect jobs.any(job => job.pair == pair and job.reason == :follow_up) == is_in_doubt
    if is_in_doubt {
      expect coverage.status_of(spacing, pair) == :unreviewed
      expect spacing.value_of(pair) == spacing.group_value(pair)
    }
  }
}

test "a letter that fits but is in doubt is followed up beside a new partner, and not probed" {
  var spacing = new_font(), approved = Map<Pair, Int>()
  for (reviewed, value) in [("ed", 0), ("Te", 0), ("To", 0), ("VY", 0), ("VV", 10), ("YY", -10)] {
    _ = apply_review(edit spacing, helpers.pair(reviewed), value, split_after: 2)
    approved[helpers.pair(reviewed)] = value
  }

  expect has_letter_in_doubt(spacing, approved, helpers.pair("VW"))
  check_follow_ups(spacing, approved)
  check_probes(spacing, approved)
}

type Opinion = Int where -1 <= it <= 1
type Patience = Int where 1 <= it <= 3
type Tens = Int where 0 <= it <= 2
type Source = queued | picked
type Step = review(Source, u8, Opinion) | redraw(u8) | set(tolerance: Tens, threshold: Tens)

fn reviewable_pairs(spacing: Spacing, source: Source) -> List<Pair> {
  match source {
    :queued => queue.open_jobs(spacing, Sample(text), Set(), limit: 100).map(job => job.pair)
    :picked => spacing.pairs().filter(pair => spacing.approved_value(pair) is none)
  }
}

test "whatever reviewers say, approvals are kept and the queue can be finished" (
  steps: List<Step>,
  split_after: Patience,
) {
  has_settings = each(false, true)
  var spacing = new_font(), approved = Map<Pair, Int>()
  for step in steps {
    match step {
      :review(source, choice, opinion) => {
        pairs = reviewable_pairs(spacing, source)
        if pairs.is_empty() { continue }
        pair = pairs[Int(choice) % pairs.size]
        was = spacing.group_value(pair)
        splits = apply_review(edit spacing, pair, opinion * 10, split_after)
        for split in splits { expect spacing.groups(split.side).values().has(split.from) }

        approved[pair] = opinion * 10
        check_vote(spacing, approved, pair, if splits.is_empty() { was } else { none })
      }
      :redraw(choice) => {
        redrawn = spacing.letters()[choice % 8]
        spacing.redraw(redrawn)
        approved.retain((pair, _) => pair.left != redrawn and pair.right != redrawn)
      }
      :set(tolerance, threshold) => {
        if not has_settings { continue }
        spacing.change_settings(Settings {
          tolerance: tolerance * 10,
          probe_threshold: threshold * 10,
        })
      }
    }

    document = json.parse(json.encode(compact.compact(spacing)))
    for pair in spacing.pairs() {
      expect spacing.approved_value(pair) == approved.get(pair)
      expect exported_value(document, pair) == (approved.get(pair) else spacing.value_of(pair))
    }

    check_follow_ups(spacing, approved)
    check_probes(spacing, approved)
    measured = coverage.measure(spacing, Sample(text))
    expect measured.pairs == tally(spacing, _ => 1)
    expect measured.sample == tally(spacing, pair => text.count("{pair.left}{pair.right}"))
  }

  // An empty queue means that every letter of every cell has been judged there, unless it's spared.
  _ = finish(edit spacing, split_after, _ => Sim.below(2) * 10)
  expect spacing.reviews.all((_, review) => review.is_approved)
  for pair, review in spacing.reviews { approved[pair] = review.value }
  for pair in spacing.pairs() {
    expect coverage.status_of(spacing, pair) is :approved | :inferred
    for side in Side.all {
      if is_spared(spacing, approved, pair, side) { continue }
      expect spacing.reviews.any((reviewed, _) => {
        reviewed.on(side) == pair.on(side) and spacing.cell_of(reviewed) == spacing.cell_of(pair)
      })
    }
  }
}

// The designer put d with the round letters, but its stem needs more room than they do.
fn true_value(pair: Pair) -> Adjustment {
  after_left = match pair.left.char {
    'd' => 0
    'o' | 'e' | 'c' => -20
    else => -50
  }

  before_right = match pair.right.char {
    'T' => -40
    'V' | 'W' | 'Y' => -30
    else => -5
  }

  after_left + before_right
}

test "a misplaced letter is found, and the table comes out right without reviewing every pair" {
  var spacing = new_font()
  expect finish(edit spacing, 3, true_value) < 50  // The font has 64 pairs.
  expect spacing.named_groups(:left)[letter('d')] == "round.2"
  expect spacing.named_groups(:right) == new_font().named_groups(:right)
  expect spacing.pairs().all(pair => spacing.value_of(pair) == true_value(pair))
  expect compact.compact(spacing).exceptions.is_empty()
  expect coverage.measure(spacing, Sample(text)).pairs.unreviewed == 0
}

test "reviewers who are each off by up to 2 make no more work under a tolerance of 4" (seed: u64) {
  var exact = new_font(), unsteady = new_font(), hand = random.new(seed)
  unsteady.change_settings(Settings { tolerance: 4 })
  expect finish(edit unsteady, 1, _ => -52 + hand.below(5)) == finish(edit exact, 1, _ => -50)
  expect Side.all.all(side => unsteady.groups(side) == new_font().groups(side))
}
