// Chooses a cell's value from among those that its pairs were approved at.
import ./font_settings { Tolerance }
import ./letters { Adjustment }

// Returns the vote that most votes agree with, or else that most equal. A tie then goes to the one
// that's nearest the current value, and then to the lower, so one probe that disagrees doesn't
// overrule the representative.
pub fn winner(votes: [Adjustment], current: Adjustment, tolerance: Tolerance) -> Adjustment {
  proved require votes.is_sorted()
  claim votes.has(result)
  claim every rival in votes {
    support(votes, rival, tolerance) <= support(votes, result, tolerance)
  }

  claim every rival in votes {
    if support(votes, rival, tolerance) == support(votes, result, tolerance) {
      wins_tie(votes, current, result, rival)
    }
  }

  var candidates = copy votes
  candidates.dedup()
  prove every value in votes { candidates.has(value) }
  best = candidates.min_by(value => {
    agreeing = count_near(votes, value, tolerance)
    equal = count_near(votes, value, 0)
    (-agreeing, -equal, (value - current).abs(), value)
  })

  best else panic("a cell is only recounted if it has a vote")
}

spec fn support(votes: [Adjustment], value: Int, tolerance: Int) -> Int {
  votes.count(vote => (vote - value).abs() <= tolerance)
}

spec fn wins_tie(votes: [Adjustment], current: Int, value: Int, rival: Int) -> Bool {
  lead = support(votes, value, 0) - support(votes, rival, 0)
  nearer_by = (rival - current).abs() - (value - current).abs()
  if lead != 0 { lead > 0 } else if nearer_by != 0 { nearer_by > 0 } else { value <= rival }
}

// A cell may have 250,000 votes, which is too many to compare each with every other.
fn count_near(sorted: [Adjustment], value: Adjustment, tolerance: Tolerance) -> Int {
  proved require sorted.is_sorted()
  claim never panics
  claim result == support(sorted, value, tolerance)

  start = sorted.partition_point(vote => vote < value - tolerance)
  end = sorted.partition_point(vote => vote <= value + tolerance)
  end - start
}
