// Why the sets that a Progress keeps give the same answers as `need`, and why every pair is
// covered once none is needed.
part of queue

spec fn Progress.describes(self, spacing: Spacing, held: Set<Pair>, jobs: [Job]) -> Bool {
  every pair: Pair {
    if spacing.has_pair(pair) {
      @has_started(spacing, pair) == is_started(spacing, held, jobs, pair) and every side: Side {
        @has_tried(spacing, pair, side) == is_tried(spacing, held, jobs, pair, side)
          and @has_fit(spacing, pair, side) == has_fit(spacing, pair, side)
      }
    }
  }
}

// Whether this is what comes of adding just the `seen` pairs.
spec fn Progress.covers(self, spacing: Spacing, seen: [Pair]) -> Bool {
  every pair: Pair {
    if spacing.has_pair(pair) {
      @has_started(spacing, pair) == (any other in seen { share_cell(spacing, other, pair) })
        and every side: Side {
          @has_tried(spacing, pair, side)
              == (any other in seen { share_cell_letter(spacing, other, pair, side) })
            and @has_fit(spacing, pair, side) == any other in seen {
              spacing.fits(other) and share_cell_letter(spacing, other, pair, side)
            }
        }
    }
  }
}

// Whether this is what comes of adding one pair to `before`.
spec fn Progress.extends(self, before: Progress, spacing: Spacing, added: Pair) -> Bool {
  every pair: Pair {
    if spacing.has_pair(pair) {
      @has_started(spacing, pair)
          == (before.has_started(spacing, pair) or share_cell(spacing, added, pair))
        and every side: Side {
          is_shared = share_cell_letter(spacing, added, pair, side)
          @has_tried(spacing, pair, side) == (before.has_tried(spacing, pair, side) or is_shared)
            and @has_fit(spacing, pair, side)
              == (before.has_fit(spacing, pair, side) or (is_shared and spacing.fits(added)))
        }
    }
  }
}

// Whether `kept` is right about every pair that could be a probe.
spec fn covers_probes(kept: KeptProbes, spacing: Spacing, sample: Sample) -> Bool {
  every pair: Pair {
    if spacing.has_pair(pair)
        and (has_fit(spacing, pair, :left) or has_fit(spacing, pair, :right)) {
      kept.describes(spacing, sample, pair)
    }
  }
}

// Whether no pair before `at` is still needed, and the first job is as frequent as any that was.
spec fn has_settled(
  spacing: Spacing,
  sample: Sample,
  held: Set<Pair>,
  jobs: [Job],
  ranked: [(Pair, Int)],
  at: Int,
) -> Bool {
  every i in 0..at {
    need(spacing, sample, held, jobs, ranked[i].0) is none
      and if need(spacing, sample, held, [], ranked[i].0) is not none {
        jobs.size > 0 and jobs[0].frequency >= ranked[i].1
      }
  }
}

// Whether no pair from `at` on is queued, or is more frequent than a job.
spec fn outranks_rest(jobs: [Job], ranked: [(Pair, Int)], at: Int) -> Bool {
  every i in at..ranked.size {
    not is_queued(jobs, ranked[i].0) and every job in jobs { job.frequency >= ranked[i].1 }
  }
}

proof fn reason_is_need(
  progress: Progress,
  kept: KeptProbes,
  doubts: Doubts,
  spacing: Spacing,
  sample: Sample,
  held: Set<Pair>,
  jobs: [Job],
  pair: Pair,
) {
  require progress.describes(spacing, held, jobs), doubts.describes(spacing), spacing.has_pair(pair)
  require doubts.describes_letters(spacing), covers_probes(kept, spacing, sample)
  require not held.has(pair), not is_queued(jobs, pair), spacing.approved_value(pair) is none
  claim if progress.reason_for(kept, doubts, spacing, pair) returns reason {
    reason == need(spacing, sample, held, jobs, pair)
  }
}

proof fn one_more_job(spacing: Spacing, sample: Sample, held: Set<Pair>, jobs: [Job], job: Job) {
  claim every pair: Pair {
    is_queued(jobs + [job], pair) == (is_queued(jobs, pair) or job.pair == pair)
  }

  claim every pair: Pair {
    is_started(spacing, held, jobs + [job], pair)
      == (is_started(spacing, held, jobs, pair) or share_cell(spacing, job.pair, pair))
  }

  claim every pair: Pair {
    every side: Side {
      is_tried(spacing, held, jobs + [job], pair, side)
        == (is_tried(spacing, held, jobs, pair, side)
          or share_cell_letter(spacing, job.pair, pair, side))
    }
  }

  claim every pair: Pair {
    if need(spacing, sample, held, jobs, pair) is none {
      need(spacing, sample, held, jobs + [job], pair) is none
    }
  }

  claim if all_needed(spacing, sample, held, jobs)
      and need(spacing, sample, held, jobs, job.pair) == job.reason {
    all_needed(spacing, sample, held, jobs + [job])
  }
}

proof fn no_need_is_well_reviewed(spacing: Spacing, sample: Sample, held: Set<Pair>, jobs: [Job]) {
  require held.is_empty(), jobs.is_empty()
  require every pair: Pair { need(spacing, sample, held, jobs, pair) is none }
  claim is_well_reviewed(spacing, sample)

  no_work_is_coverage(spacing, sample, held, jobs)
  prove every pair: Pair {
    every side: Side {
      if spacing.has_pair(pair) {
        is_judged(spacing, pair, side) or is_left_out(spacing, sample, pair, side)
      }
    }
  } by {
    judged_or_left_out(spacing, sample, held, jobs, pair, side)
  }
}

proof fn no_work_is_coverage(spacing: Spacing, sample: Sample, held: Set<Pair>, jobs: [Job]) {
  require held.is_empty(), jobs.is_empty()
  require every pair: Pair { need(spacing, sample, held, jobs, pair) is none }
  claim is_covered(spacing)

  prove every pair: Pair {
    if spacing.has_pair(pair) and not spacing.reviews.has(pair) {
      every judged: Pair {
        if spacing.reviews.has(judged) and share_cell(spacing, judged, pair) {
          is_inferred(spacing, pair)
        }
      }
    }
  } by {
    prove every judged: Pair {
      if spacing.reviews.has(judged) and share_cell(spacing, judged, pair) {
        is_inferred(spacing, pair)
      }
    } by {
      inferred_from(spacing, sample, held, jobs, pair, judged)
    }
  }
}

// If no pair fitted the cell, `judged` would be a misfit, and its left letter in doubt.
// So `crossed` would have been followed up, and would leave the pair's right letter in doubt too.
proof fn inferred_from(
  spacing: Spacing,
  sample: Sample,
  held: Set<Pair>,
  jobs: [Job],
  pair: Pair,
  judged: Pair,
) {
  require held.is_empty(), jobs.is_empty()
  require every other: Pair { need(spacing, sample, held, jobs, other) is none }
  require spacing.has_pair(pair), not spacing.reviews.has(pair)
  require spacing.reviews.has(judged), share_cell(spacing, judged, pair)
  claim is_inferred(spacing, pair)

  crossed = Pair { left: judged.left, right: pair.right }
  prove share_cell_letter(spacing, judged, crossed, :left)
    and share_cell_letter(spacing, crossed, pair, :right)
  prove need(spacing, sample, held, jobs, judged) is none
  prove need(spacing, sample, held, jobs, crossed) is none
  prove need(spacing, sample, held, jobs, pair) is none
}

// A pair that isn't approved is inferred from one that fits. So `crossed` would probe its letter
// beside one of that pair's, unless the threshold leaves that letter out.
proof fn judged_or_left_out(
  spacing: Spacing,
  sample: Sample,
  held: Set<Pair>,
  jobs: [Job],
  pair: Pair,
  side: Side,
) {
  require held.is_empty(), jobs.is_empty(), is_covered(spacing), spacing.has_pair(pair)
  require every other: Pair { need(spacing, sample, held, jobs, other) is none }
  claim is_judged(spacing, pair, side) or is_left_out(spacing, sample, pair, side)

  prove every fitting: Pair {
    if spacing.fits(fitting) and share_cell(spacing, fitting, pair) {
      is_judged(spacing, pair, side) or is_left_out(spacing, sample, pair, side)
    }
  } by {
    crossed = match side {
      :left => Pair { left: pair.left, right: fitting.right }
      :right => Pair { left: fitting.left, right: pair.right }
    }

    prove share_cell_letter(spacing, crossed, pair, side)
      and share_cell_letter(spacing, fitting, crossed, side.opposite())
    prove need(spacing, sample, held, jobs, crossed) is none
  }
}
