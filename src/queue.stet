// Works out which pairs need a reviewer. The queue isn't stored, so it can't fall out of step with
// a split, a redraw or a change of settings.
part queue_promises, proofs/queue

import json { Json }
import ./cell_letters { cell_letter, CellLetter, has_fit, share_cell, share_cell_letter }
import ./coverage { is_inferred }
import ./doubt { Doubts, is_in_doubt, is_in_doubt_anywhere }
import ./letters { Pair, Side }
import ./sample { Sample }
import ./spacing { Cell, Spacing }
import ./threshold { is_left_out, is_worth_probing, KeptProbes }

pub type Reason =
  | representative  // It's the most frequent pair of a cell that nobody has looked at.
  | probe           // It tries one more letter of a group beside a partner that fits the cell.
  | reopened        // One of its letters has been redrawn since its review.
  | follow_up       // One of its letters is in doubt in its cell.
  | picked          // A reviewer asked for it. The queue never gives this reason.

pub Reason is Json

pub data Job { pair: Pair, frequency: Int, reason: Reason }

// Returns the first `limit` jobs. `held` is the pairs that reviewers have claimed.
// queue_promises.stet spells out each claim.
pub fn open_jobs(spacing: Spacing, sample: Sample, held: Set<Pair>, limit: Size) -> List<Job> {
  claim result.size <= limit and is_by_frequency(sample, result)
  claim all_open(spacing, held, result) and all_needed(spacing, sample, held, result)
  claim skips_no_need(spacing, sample, held, result, limit)
  claim if limit > 0 { leads_with_most_frequent(spacing, sample, held, result) }
  claim if result.size < limit { has_reopened_and_doubted(spacing, held, result) }
  claim if result.is_empty() and limit > 0 { tries_doubted_letters(spacing, held, result) }
  claim if is_work_over(held, result, limit) { is_well_reviewed(spacing, sample) }

  var progress = Progress(spacing, held), jobs = List<Job>()
  doubts = Doubts(spacing)
  kept = KeptProbes(spacing, sample, progress.started)
  prove covers_probes(kept, spacing, sample)
  ranked = by_frequency(spacing, sample)
  for at, (pair, frequency) in ranked {
    invariant progress.describes(spacing, held, jobs)
    invariant jobs.size <= limit and all_needed(spacing, sample, held, jobs)
    invariant has_settled(spacing, sample, held, jobs, ranked, at)
      and outranks_rest(jobs, ranked, at)

    if jobs.size == limit { break }
    if held.has(pair) or spacing.approved_value(pair) is not none { continue }
    proof reason_is_need(progress, kept, doubts, spacing, sample, held, jobs, pair)
    reason = progress.reason_for(kept, doubts, spacing, pair) else continue
    job = Job { pair, frequency, reason }
    proof one_more_job(spacing, sample, held, jobs, job)
    progress.add(spacing, pair)
    jobs.push(job)
  }

  prove if is_work_over(held, jobs, limit) { is_well_reviewed(spacing, sample) } by {
    no_need_is_well_reviewed(spacing, sample, held, jobs)
  }

  jobs
}

// Every pair of the font's letters, most frequent first. Ties are in the order of their letters.
fn by_frequency(spacing: Spacing, sample: Sample) -> List<(Pair, Int)> {
  claim every pair: Pair {
    spacing.has_pair(pair) == any entry in result { entry.0 == pair }
  }

  claim result.all_distinct(entry => entry.0)
  claim every entry in result { entry.1 == sample.frequency(entry.0) }
  claim every i in 0..result.size {
    every j in i..result.size { result[i].1 >= result[j].1 }
  }

  spacing.pairs().map(pair => (pair, sample.frequency(pair))).sorted_by(entry => -entry.1)
}

// What the reviewed, claimed and queued pairs cover so far.
type Progress {
  started: Set<Cell> = Set(),
  tried: Set<CellLetter> = Set(),
  fitting: Set<CellLetter> = Set(),  // These have an approved pair that fits their cell.
}

fn Progress.new(spacing: Spacing, held: Set<Pair>) -> Progress {
  claim result.describes(spacing, held, [])

  var progress = Progress {}
  seen = spacing.reviews.keys() + held.keys()
  for at, pair in seen {
    invariant progress.covers(spacing, seen[..at])

    progress.add(spacing, pair)
  }

  prove every pair: Pair { seen.has(pair) == is_seen(spacing, held, [], pair) }
  progress
}

fn Progress.has_started(self, spacing: Spacing, pair: Pair) -> Bool {
  @started.has(spacing.own_cell(pair))
}

fn Progress.has_tried(self, spacing: Spacing, pair: Pair, side: Side) -> Bool {
  @tried.has(cell_letter(spacing, pair, side))
}

fn Progress.has_fit(self, spacing: Spacing, pair: Pair, side: Side) -> Bool {
  @fitting.has(cell_letter(spacing, pair, side))
}

fn Progress.add(edit self, spacing: Spacing, pair: Pair) {
  claim @extends(old self, spacing, pair)

  @started.add(spacing.own_cell(pair))
  for side in Side.all {
    @tried.add(cell_letter(spacing, pair, side))
    if spacing.fits(pair) { @fitting.add(cell_letter(spacing, pair, side)) }
  }
}

// Returns none for an unapproved pair that other pairs speak for. A probe has just one new letter,
// so that a disagreement can be put down to that letter.
fn Progress.reason_for(
  self,
  kept: KeptProbes,
  doubts: Doubts,
  spacing: Spacing,
  pair: Pair,
) -> Reason? {
  if spacing.reviews.has(pair) { return :reopened }
  if doubts.has_letter_of(spacing, pair) { return :follow_up }
  if not @has_started(spacing, pair) { return :representative }

  is_probe = Side.all.any(side => {
    not @has_tried(spacing, pair, side)
      and @has_fit(spacing, pair, side.opposite())
      and is_worth_probing(kept, doubts, spacing, pair, side)
  })

  if is_probe { :probe } else { none }
}
