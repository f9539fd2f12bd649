// Works out which pairs need a reviewer. The queue isn't stored, so it can't fall out of step with
// a split, a redraw or a change of settings.
part proofs/queue

import json { Json }
import ./cell_letters { has_fit, CellLetter, cell_letter, share_cell, share_cell_letter }
import ./coverage { is_inferred }
import ./doubt { Doubts, is_in_doubt, is_in_doubt_anywhere }
import ./letters { Pair, Side }
import ./sample { Sample }
import ./spacing { Cell, Spacing }
import ./threshold { KeptProbes, is_left_out, is_worth_probing }

pub type Reason =
  | representative  // It's the most frequent pair of a cell that nobody has looked at.
  | probe           // It tries one more letter of a group beside a partner that fits the cell.
  | reopened        // One of its letters has been redrawn since its review.
  | follow_up       // One of its letters is in doubt in its cell.
  | picked          // A reviewer asked for it. The queue never gives this reason.

pub Reason is Json

pub data Job { pair: Pair, frequency: Int, reason: Reason }

// Why the pair needs a reviewer, if it does, once the `held` pairs and these jobs are seen to.
pub spec fn need(
  spacing: Spacing,
  sample: Sample,
  held: Set<Pair>,
  jobs: [Job],
  pair: Pair,
) -> Reason? {
  if not spacing.has_pair(pair) or held.has(pair) or is_queued(jobs, pair) { return none }
  if spacing.reviews.get(pair) is some(review) {
    return if review.is_approved { none } else { :reopened }
  }

  if is_in_doubt(spacing, pair) { return :follow_up }
  if not is_started(spacing, held, jobs, pair) { return :representative }
  if not is_tried(spacing, held, jobs, pair, :left) and has_fit(spacing, pair, :right) {
    return if is_left_out(spacing, sample, pair, :left) { none } else { :probe }
  }

  if not is_tried(spacing, held, jobs, pair, :right) and has_fit(spacing, pair, :left) {
    return if is_left_out(spacing, sample, pair, :right) { none } else { :probe }
  }

  none
}

pub spec fn is_queued(jobs: [Job], pair: Pair) -> Bool {
  any job in jobs { job.pair == pair }
}

spec fn is_seen(spacing: Spacing, held: Set<Pair>, jobs: [Job], pair: Pair) -> Bool {
  spacing.reviews.has(pair) or held.has(pair) or is_queued(jobs, pair)
}

spec fn is_started(spacing: Spacing, held: Set<Pair>, jobs: [Job], pair: Pair) -> Bool {
  any other: Pair {
    is_seen(spacing, held, jobs, other) and share_cell(spacing, other, pair)
  }
}

// Whether the pair's letter on this side has been seen in its cell, beside any partner.
spec fn is_tried(spacing: Spacing, held: Set<Pair>, jobs: [Job], pair: Pair, side: Side) -> Bool {
  any other: Pair {
    is_seen(spacing, held, jobs, other) and share_cell_letter(spacing, other, pair, side)
  }
}

// Whether the pair's letter on this side has been approved in its cell, beside any partner.
spec fn is_judged(spacing: Spacing, pair: Pair, side: Side) -> Bool {
  any other: Pair {
    spacing.approved_value(other) is not none and share_cell_letter(spacing, other, pair, side)
  }
}

spec fn is_covered(spacing: Spacing) -> Bool {
  every pair: Pair {
    if spacing.has_pair(pair) {
      spacing.approved_value(pair) is not none or is_inferred(spacing, pair)
    }
  }
}

// Returns the first `limit` jobs. `held` is the pairs that reviewers have claimed.
pub fn open_jobs(spacing: Spacing, sample: Sample, held: Set<Pair>, limit: Size) -> List<Job> {
  claim every job in result {
    not held.has(job.pair) and spacing.approved_value(job.pair) is none
  }

  claim every job in result { job.reason != :picked }
  claim every job in result { job.frequency == sample.frequency(job.pair) }
  claim every i in 1..result.size { result[i - 1].frequency >= result[i].frequency }

  // Each job is still needed after those ahead of it, so no pair comes twice.
  claim result.size <= limit
  claim every i, job in result {
    need(spacing, sample, held, result[..i], job.pair) == job.reason
  }

  // A pair that's needed is only left out if the queue is full of pairs that are as frequent.
  claim every pair: Pair {
    if need(spacing, sample, held, result, pair) is not none {
      result.size == limit and every job in result { job.frequency >= sample.frequency(pair) }
    }
  }

  // So a reviewer is never sent away while there's work, or given a rarer pair than they could be.
  claim every pair: Pair {
    if limit > 0 and need(spacing, sample, held, [], pair) is not none {
      result.size > 0 and result[0].frequency >= sample.frequency(pair)
    }
  }

  // Whatever else has been reviewed, a reopened pair is never forgotten.
  claim every pair, review in spacing.reviews {
    review.is_approved or held.has(pair) or is_queued(result, pair) or result.size == limit
  }

  // Nor is a pair that's in doubt, and no other pair is followed up.
  claim every job in result { (job.reason == :follow_up) == is_in_doubt(spacing, job.pair) }
  claim every pair: Pair {
    if spacing.has_pair(pair) and is_in_doubt(spacing, pair) {
      held.has(pair) or is_queued(result, pair) or result.size == limit
    }
  }

  // The work is never over while a cell has no approved pair.
  claim if result.is_empty() and held.is_empty() and limit > 0 {
    every pair: Pair {
      not spacing.has_pair(pair) or any judged, review in spacing.reviews {
        review.is_approved and share_cell(spacing, judged, pair)
      }
    }
  }

  // When the work is over, a reviewer has spoken for every pair.
  claim if result.is_empty() and held.is_empty() and limit > 0 { is_covered(spacing) }

  // By then, both letters of each of the sample's pairs have been judged in that pair's cell.
  claim if result.is_empty() and held.is_empty() and limit > 0 {
    every pair: Pair {
      if spacing.has_pair(pair) and sample.frequency(pair) > 0 {
        is_judged(spacing, pair, :left) and is_judged(spacing, pair, :right)
      }
    }
  }

  // So has every letter of a cell whose value any reviewer has spoken against.
  claim if result.is_empty() and held.is_empty() and limit > 0 {
    every disputed, review in spacing.reviews {
      every pair: Pair {
        if share_cell(spacing, disputed, pair)
            and (review.value - spacing.group_value(pair)).abs() > spacing.settings.tolerance {
          is_judged(spacing, pair, :left) and is_judged(spacing, pair, :right)
        }
      }
    }
  }

  // Whatever the threshold, the work isn't over while a letter that's known to collide has yet to
  // be tried beside a partner that fits.
  claim if result.is_empty() and limit > 0 {
    every pair: Pair {
      every side: Side {
        if is_in_doubt_anywhere(spacing, pair.on(side), side)
            and has_fit(spacing, pair, side.opposite()) {
          is_tried(spacing, held, result, pair, side)
        }
      }
    }
  }

  var progress = Progress(spacing, held), jobs = List<Job>()
  doubts = Doubts(spacing)
  kept = KeptProbes(spacing, sample, progress.started)
  prove covers_probes(kept, spacing, sample)
  ranked = by_frequency(spacing, sample)
  for at, (pair, frequency) in ranked {
    invariant progress.describes(spacing, held, jobs)
    invariant jobs.size <= limit
    invariant every i in at..ranked.size { not is_queued(jobs, ranked[i].0) }
    invariant all_needed(spacing, sample, held, jobs)
    invariant every i in 0..at { need(spacing, sample, held, jobs, ranked[i].0) is none }
    invariant every job in jobs {
      every i in at..ranked.size { job.frequency >= ranked[i].1 }
    }

    invariant every i in 0..at {
      if need(spacing, sample, held, [], ranked[i].0) is not none {
        jobs.size > 0 and jobs[0].frequency >= ranked[i].1
      }
    }

    if jobs.size == limit { break }
    if held.has(pair) or spacing.approved_value(pair) is not none { continue }
    proof reason_is_need(progress, kept, doubts, spacing, sample, held, jobs, pair)
    reason = progress.reason_for(kept, doubts, spacing, pair) else continue
    job = Job { pair, frequency, reason }
    proof one_more_job(spacing, sample, held, jobs, job)
    progress.add(spacing, pair)
    jobs.push(job)
  }

  prove if jobs.is_empty() and held.is_empty() and limit > 0 { is_covered(spacing) } by {
    no_work_is_coverage(spacing, sample, held, jobs)
  }

  prove every pair: Pair {
    every side: Side {
      if jobs.is_empty() and held.is_empty() and limit > 0 and spacing.has_pair(pair) {
        is_judged(spacing, pair, side) or is_left_out(spacing, sample, pair, side)
      }
    }
  } by {
    judged_or_left_out(spacing, sample, held, jobs, pair, side)
  }

  jobs
}

// Every pair of the font's letters, most frequent first. Ties are in the order of their letters.
fn by_frequency(spacing: Spacing, sample: Sample) -> List<(Pair, Int)> {
  claim every pair: Pair {
    spacing.has_pair(pair) == any entry in result { entry.0 == pair }
  }

  claim result.all_distinct(entry => entry.0)
  claim every entry in result { entry.1 == sample.frequency(entry.0) }
  claim every i in 0..result.size {
    every j in i..result.size { result[i].1 >= result[j].1 }
  }

  spacing.pairs().map(pair => (pair, sample.frequency(pair))).sorted_by(entry => -entry.1)
}

// What the reviewed, claimed and queued pairs cover so far.
type Progress {
  started: Set<Cell> = Set(),
  tried: Set<CellLetter> = Set(),
  fitting: Set<CellLetter> = Set(),  // These have an approved pair that fits their cell.
}

fn Progress.new(spacing: Spacing, held: Set<Pair>) -> Progress {
  claim result.describes(spacing, held, [])

  var progress = Progress {}
  seen = spacing.reviews.keys() + held.keys()
  for at, pair in seen {
    invariant progress.covers(spacing, seen[..at])

    progress.add(spacing, pair)
  }

  prove every pair: Pair { seen.has(pair) == is_seen(spacing, held, [], pair) }
  progress
}

fn Progress.has_started(self, spacing: Spacing, pair: Pair) -> Bool {
  @started.has(spacing.own_cell(pair))
}

fn Progress.has_tried(self, spacing: Spacing, pair: Pair, side: Side) -> Bool {
  @tried.has(cell_letter(spacing, pair, side))
}

fn Progress.has_fit(self, spacing: Spacing, pair: Pair, side: Side) -> Bool {
  @fitting.has(cell_letter(spacing, pair, side))
}

fn Progress.add(edit self, spacing: Spacing, pair: Pair) {
  claim @extends(old self, spacing, pair)

  @started.add(spacing.own_cell(pair))
  for side in Side.all {
    @tried.add(cell_letter(spacing, pair, side))
    if spacing.fits(pair) { @fitting.add(cell_letter(spacing, pair, side)) }
  }
}

// Returns none for an unapproved pair that other pairs speak for. A probe has just one new letter,
// so that a disagreement can be put down to that letter.
fn Progress.reason_for(
  self,
  kept: KeptProbes,
  doubts: Doubts,
  spacing: Spacing,
  pair: Pair,
) -> Reason? {
  if spacing.reviews.has(pair) { return :reopened }
  if doubts.has_letter_of(spacing, pair) { return :follow_up }
  if not @has_started(spacing, pair) { return :representative }

  is_probe = Side.all.any(side => {
    not @has_tried(spacing, pair, side)
      and @has_fit(spacing, pair, side.opposite())
      and is_worth_probing(kept, doubts, spacing, pair, side)
  })

  if is_probe { :probe } else { none }
}
