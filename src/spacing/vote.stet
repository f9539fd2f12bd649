// Chooses a cell's value from among those that its pairs were approved at.
part of spacing

// Gives each affected cell the value that most of its approved pairs agree with, if it has any.
fn Spacing.recount(edit self, is_affected: fn(Cell) -> Bool) {
  claim identical(@left_groups, old @left_groups) and identical(@right_groups, old @right_groups)
  claim identical(@reviews, old @reviews)
  claim every cell: Cell {
    @cell_value(cell) == (old self).cell_value(cell)
      or (is_affected(cell) and @backs(cell, @cell_value(cell)))
  }

  claim every pair, review in @reviews {
    if review.is_approved and @cell_of(pair) is some(cell) and is_affected(cell) {
      @backs(cell, @cell_value(cell))
    }
  }

  votes = @votes(is_affected)
  elect(edit @values, votes, @settings.tolerance)
}

// For each cell, the value of each of its approved pairs.
type Votes = Map<Cell, List<Adjustment>>

spec fn has_vote(votes: Votes, cell: Cell, value: Adjustment) -> Bool {
  votes.get(cell) is some(cast) and cast.has(value)
}

fn Spacing.votes(self, is_affected: fn(Cell) -> Bool) -> Votes {
  claim every cell: Cell {
    every value: Adjustment {
      if has_vote(result, cell, value) { is_affected(cell) and @backs(cell, value) }
    }
  }

  claim every pair, review in @reviews {
    if review.is_approved and @cell_of(pair) is some(cell) and is_affected(cell) {
      result.has(cell)
    }
  }

  var votes: Votes = Map()
  for pair, review in @reviews {
    if review.is_approved and @cell_of(pair) is some(cell) and is_affected(cell) {
      votes.get_or_insert(cell, []).push(review.value)
    }
  }

  votes
}

fn elect(edit values: Map<Cell, Adjustment>, votes: Votes, tolerance: Tolerance) {
  claim every cell: Cell {
    if votes.has(cell) {
      values.get(cell) is some(value) and has_vote(votes, cell, value)
    } else {
      values.get(cell) == (old values).get(cell)
    }
  }

  for cell, cast in votes {
    current = values.get(cell) else 0
    values[cell] = winner(cast.sorted(), current, tolerance)
  }
}

// Returns the vote that most votes agree with, or else that most equal. A tie then goes to the one
// that's nearest the current value, and then to the lower, so one probe that disagrees doesn't
// overrule the representative.
fn winner(votes: [Adjustment], current: Adjustment, tolerance: Tolerance) -> Adjustment {
  proved require votes.is_sorted()
  claim votes.has(result)
  claim every rival in votes {
    support(votes, rival, tolerance) <= support(votes, result, tolerance)
  }

  claim every rival in votes {
    if support(votes, rival, tolerance) == support(votes, result, tolerance) {
      wins_tie(votes, current, result, rival)
    }
  }

  var candidates = copy votes
  candidates.dedup()
  prove every value in votes { candidates.has(value) }
  best = candidates.min_by(value => {
    agreeing = count_near(votes, value, tolerance)
    equal = count_near(votes, value, 0)
    (-agreeing, -equal, (value - current).abs(), value)
  })

  best else panic("a cell is only recounted if it has a vote")
}

spec fn support(votes: [Adjustment], value: Int, tolerance: Int) -> Int {
  votes.count(vote => (vote - value).abs() <= tolerance)
}

spec fn wins_tie(votes: [Adjustment], current: Int, value: Int, rival: Int) -> Bool {
  lead = support(votes, value, 0) - support(votes, rival, 0)
  nearer_by = (rival - current).abs() - (value - current).abs()
  if lead != 0 { lead > 0 } else if nearer_by != 0 { nearer_by > 0 } else { value <= rival }
}

// A cell may have 250,000 votes, which is too many to compare each with every other.
fn count_near(sorted: [Adjustment], value: Adjustment, tolerance: Tolerance) -> Int {
  proved require sorted.is_sorted()
  claim never panics
  claim result == support(sorted, value, tolerance)

  start = sorted.partition_point(vote => vote < value - tolerance)
  end = sorted.partition_point(vote => vote <= value + tolerance)
  end - start
}
