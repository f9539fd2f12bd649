// What `open_jobs` promises, in the order of its claims, and then the terms that those use. None of
// this runs, and none of it calls the queue's code.
part of queue

spec fn is_by_frequency(sample: Sample, jobs: [Job]) -> Bool {
  (every job in jobs { job.frequency == sample.frequency(job.pair) })
    and every i in 1..jobs.size { jobs[i - 1].frequency >= jobs[i].frequency }
}

// No job is held, approved or called a pick, and just those that are in doubt are follow-ups.
spec fn all_open(spacing: Spacing, held: Set<Pair>, jobs: [Job]) -> Bool {
  every job in jobs {
    not held.has(job.pair)
      and spacing.approved_value(job.pair) is none
      and job.reason != :picked
      and (job.reason == :follow_up) == is_in_doubt(spacing, job.pair)
  }
}

// Each job is still needed after those ahead of it, so no pair comes twice.
spec fn all_needed(spacing: Spacing, sample: Sample, held: Set<Pair>, jobs: [Job]) -> Bool {
  every i, job in jobs {
    need(spacing, sample, held, jobs[..i], job.pair) == job.reason
  }
}

// A pair that's needed is only missing if the queue is full of pairs that are as frequent.
spec fn skips_no_need(
  spacing: Spacing,
  sample: Sample,
  held: Set<Pair>,
  jobs: [Job],
  limit: Int,
) -> Bool {
  every pair: Pair {
    if need(spacing, sample, held, jobs, pair) is not none {
      jobs.size == limit and every job in jobs { job.frequency >= sample.frequency(pair) }
    }
  }
}

// A reviewer is never sent away while there's work, or given a rarer pair than they could be.
spec fn leads_with_most_frequent(
  spacing: Spacing,
  sample: Sample,
  held: Set<Pair>,
  jobs: [Job],
) -> Bool {
  every pair: Pair {
    if need(spacing, sample, held, [], pair) is not none {
      jobs.size > 0 and jobs[0].frequency >= sample.frequency(pair)
    }
  }
}

// Whatever else has been reviewed, a pair that's reopened or in doubt is never forgotten.
spec fn has_reopened_and_doubted(spacing: Spacing, held: Set<Pair>, jobs: [Job]) -> Bool {
  every pair: Pair {
    is_reopened = spacing.reviews.get(pair) is some(review) and not review.is_approved
    if is_reopened or (spacing.has_pair(pair) and is_in_doubt(spacing, pair)) {
      held.has(pair) or is_queued(jobs, pair)
    }
  }
}

// Whatever the threshold, a letter that's known to collide is tried in each cell that has a partner
// that fits.
spec fn tries_doubted_letters(spacing: Spacing, held: Set<Pair>, jobs: [Job]) -> Bool {
  every pair: Pair {
    every side: Side {
      if is_in_doubt_anywhere(spacing, pair.on(side), side)
          and has_fit(spacing, pair, side.opposite()) {
        is_tried(spacing, held, jobs, pair, side)
      }
    }
  }
}

// Whether nothing is claimed, and the queue is empty though it has room.
spec fn is_work_over(held: Set<Pair>, jobs: [Job], limit: Int) -> Bool {
  jobs.is_empty() and held.is_empty() and limit > 0
}

spec fn is_well_reviewed(spacing: Spacing, sample: Sample) -> Bool {
  is_covered(spacing) and is_sample_judged(spacing, sample) and are_disputed_cells_judged(spacing)
}

// A reviewer has spoken for every pair, so every cell has an approval.
spec fn is_covered(spacing: Spacing) -> Bool {
  every pair: Pair {
    if spacing.has_pair(pair) {
      spacing.approved_value(pair) is not none or is_inferred(spacing, pair)
    }
  }
}

// Both letters of each of the sample's pairs have been judged in that pair's cell.
spec fn is_sample_judged(spacing: Spacing, sample: Sample) -> Bool {
  every pair: Pair {
    if spacing.has_pair(pair) and sample.frequency(pair) > 0 {
      is_judged(spacing, pair, :left) and is_judged(spacing, pair, :right)
    }
  }
}

// So has every letter of a cell whose value any reviewer has spoken against.
spec fn are_disputed_cells_judged(spacing: Spacing) -> Bool {
  every disputed, review in spacing.reviews {
    every pair: Pair {
      if share_cell(spacing, disputed, pair)
          and (review.value - spacing.group_value(pair)).abs() > spacing.settings.tolerance {
        is_judged(spacing, pair, :left) and is_judged(spacing, pair, :right)
      }
    }
  }
}

// Why the pair needs a reviewer, if it does, once the `held` pairs and these jobs are seen to.
spec fn need(
  spacing: Spacing,
  sample: Sample,
  held: Set<Pair>,
  jobs: [Job],
  pair: Pair,
) -> Reason? {
  if not spacing.has_pair(pair) or held.has(pair) or is_queued(jobs, pair) { return none }
  if spacing.reviews.get(pair) is some(review) {
    return if review.is_approved { none } else { :reopened }
  }

  if is_in_doubt(spacing, pair) { return :follow_up }
  if not is_started(spacing, held, jobs, pair) { return :representative }
  if not is_tried(spacing, held, jobs, pair, :left) and has_fit(spacing, pair, :right) {
    return if is_left_out(spacing, sample, pair, :left) { none } else { :probe }
  }

  if not is_tried(spacing, held, jobs, pair, :right) and has_fit(spacing, pair, :left) {
    return if is_left_out(spacing, sample, pair, :right) { none } else { :probe }
  }

  none
}

spec fn is_queued(jobs: [Job], pair: Pair) -> Bool {
  any job in jobs { job.pair == pair }
}

spec fn is_seen(spacing: Spacing, held: Set<Pair>, jobs: [Job], pair: Pair) -> Bool {
  spacing.reviews.has(pair) or held.has(pair) or is_queued(jobs, pair)
}

spec fn is_started(spacing: Spacing, held: Set<Pair>, jobs: [Job], pair: Pair) -> Bool {
  any other: Pair {
    is_seen(spacing, held, jobs, other) and share_cell(spacing, other, pair)
  }
}

// Whether the pair's letter on this side has been seen in its cell, beside any partner.
spec fn is_tried(spacing: Spacing, held: Set<Pair>, jobs: [Job], pair: Pair, side: Side) -> Bool {
  any other: Pair {
    is_seen(spacing, held, jobs, other) and share_cell_letter(spacing, other, pair, side)
  }
}

// Whether the pair's letter on this side has been approved in its cell, beside any partner.
spec fn is_judged(spacing: Spacing, pair: Pair, side: Side) -> Bool {
  any other: Pair {
    spacing.approved_value(other) is not none and share_cell_letter(spacing, other, pair, side)
  }
}
