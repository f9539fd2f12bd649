// Works out which pairs need a reviewer. The queue isn't stored, so it can't fall out of step with
// a split or a redraw.
import json { Json }
import ./letters { Letter, Pair, Side }
import ./sample { Sample }
import ./spacing { Cell, Spacing }

pub type Reason =
  | representative  // It's the most frequent pair of a cell that nobody has looked at.
  | probe           // It tries one more member of a group beside a letter that fits the cell.
  | reopened        // One of its letters has been redrawn since its review.

pub Reason is Json

pub data Job { pair: Pair, frequency: Int, reason: Reason }

// Returns the first `limit` jobs. `held` is the pairs that reviewers have claimed.
pub fn open_jobs(spacing: Spacing, sample: Sample, held: Set<Pair>, limit: Size) -> List<Job> {
  claim every job in result {
    not held.has(job.pair) and spacing.approved_value(job.pair) is none
  }

  claim every job in result { job.frequency == sample.frequency(job.pair) }
  claim every i in 1..result.size { result[i - 1].frequency >= result[i].frequency }

  var progress = Progress {}
  for pair, _ in spacing.reviews { progress.add(spacing, pair) }
  for pair in held { progress.add(spacing, pair) }

  var jobs = List<Job>()
  for (pair, frequency) in by_frequency(spacing, sample) {
    if jobs.size == limit { break }
    if held.has(pair) or spacing.approved_value(pair) is not none { continue }
    reason = progress.reason_for(spacing, pair) else continue
    progress.add(spacing, pair)
    jobs.push(Job { pair, frequency, reason })
  }

  jobs
}

// Every pair of the font's letters, most frequent first. Ties are in the order of their letters.
fn by_frequency(spacing: Spacing, sample: Sample) -> List<(Pair, Int)> {
  claim every entry in result { entry.1 == sample.frequency(entry.0) }
  claim every i in 0..result.size {
    every j in i..result.size { result[i].1 >= result[j].1 }
  }

  spacing.pairs().map(pair => (pair, sample.frequency(pair))).sorted_by(entry => -entry.1)
}

// A letter as a member of one cell, which the group on the opposite side identifies.
data Member { letter: Letter, side: Side, opposite_group: Text }

fn member(spacing: Spacing, pair: Pair, side: Side) -> Member {
  opposite_group = spacing.groups(side.opposite())[pair.on(side.opposite())]
  Member { letter: pair.on(side), side, opposite_group }
}

// What the reviewed, claimed and queued pairs cover so far.
type Progress {
  started: Set<Cell> = Set(),
  tried: Set<Member> = Set(),
  fitting: Set<Member> = Set(),  // These have been approved at their cell's value.
}

fn Progress.add(edit self, spacing: Spacing, pair: Pair) {
  @started.add(spacing.own_cell(pair))
  for side in Side.all {
    @tried.add(member(spacing, pair, side))
    if spacing.is_typical(pair) { @fitting.add(member(spacing, pair, side)) }
  }
}

// Returns none for an unapproved pair that other pairs speak for. A probe has just one new letter,
// so that a disagreement can be put down to that letter.
fn Progress.reason_for(self, spacing: Spacing, pair: Pair) -> Reason? {
  if spacing.reviews.has(pair) { return :reopened }
  if not @started.has(spacing.own_cell(pair)) { return :representative }

  is_probe = Side.all.any(side => {
    not @tried.has(member(spacing, pair, side))
      and @fitting.has(member(spacing, pair, side.opposite()))
  })

  if is_probe { :probe } else { none }
}
