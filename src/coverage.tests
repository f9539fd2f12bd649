import ./helpers { approve_all, letter, pair, small_font, vee_font }

test "coverage is counted by pairs, and by how often they occur" {
  var spacing = small_font()
  spacing.approve(pair("To"), -80)
  spacing.approve(pair("Vo"), -30)
  spacing.redraw(letter('V'))

  coverage = measure(spacing, Sample("To To To To Te Te Vo Vo Vo Ve"))
  expect coverage.pairs == Tally { approved: 1, reopened: 1, inferred: 3, unreviewed: 59 }
  expect coverage.sample == Tally { approved: 4, reopened: 3, inferred: 2, unreviewed: 1 }
  expect ["To", "Vo", "Te", "Ve"].map(text => status_of(spacing, pair(text)))
    == [:approved, :reopened, :inferred, :unreviewed]
}

test "a value that rests on a reopened review doesn't count as covered" {
  var spacing = small_font()
  spacing.approve(pair("To"), -80)
  spacing.approve(pair("Te"), -40)
  spacing.redraw(letter('o'))
  expect spacing.value_of(pair("Tc")) == -80 and status_of(spacing, pair("Tc")) == :unreviewed
}

test "a pair that's in doubt is unreviewed, and keeps its cell's value" {
  var spacing = vee_font("VW")
  approve_all(edit spacing, "Vo Ve Wo", -80)
  approve_all(edit spacing, "Vö", -40)
  expect status_of(spacing, pair("Wö")) == :unreviewed and spacing.value_of(pair("Wö")) == -80
  expect status_of(spacing, pair("We")) == :inferred

  coverage = measure(spacing, Sample("Vo Wö Wö We"))
  expect coverage.pairs == Tally { approved: 4, inferred: 1, unreviewed: 20 }
  expect coverage.sample == Tally { approved: 1, inferred: 1, unreviewed: 2 }
}
