// Chooses a cell's value from among those that its pairs were approved at.
import ./font_settings { Tolerance }
import ./letters { Adjustment }

// Returns the vote that most votes agree with, or else that most equal. A tie then goes to the one
// that's nearest the current value, and then to the lower, so one probe that disagrees doesn't
// overrule the representative.
pub fn winner(votes: [Adjustment], current: Adjustment, tolerance: Tolerance) -> Adjustment {
  claim votes.has(result)
  claim every rival in votes {
    support(votes, rival, tolerance) <= support(votes, result, tolerance)
  }

  sorted = votes.sorted()
  var candidates = copy sorted
  candidates.dedup()
  best = candidates.min_by(value => {
    agreeing = count_near(sorted, value, tolerance)
    equal = count_near(sorted, value, 0)
    (-agreeing, -equal, (value - current).abs(), value)
  })

  best else panic("a cell is only recounted if it has a vote")
}

spec fn support(votes: [Adjustment], value: Int, tolerance: Int) -> Int {
  votes.count(vote => (vote - value).abs() <= tolerance)
}

// A cell may have 250,000 votes, which is too many to compare each with every other.
fn count_near(sorted: [Adjustment], value: Adjustment, tolerance: Tolerance) -> Int {
  start = sorted.partition_point(vote => vote < value - tolerance)
  end = sorted.partition_point(vote => vote <= value + tolerance)
  end - start
}
