import ./design
import ./font_settings { Settings }
import ./helpers { group, have_fixed_size, letter, pair }

const text = "Ve Ve Ve Ve Wo Wo Wo oV oV We"

fn two_groups() -> Spacing {
  design.first_spacing([group("round", "oec"), group("diagonal", "VW")], [], Sample(text))
}

fn queued(spacing: Spacing, held: Str = "") -> List<Text> {
  jobs = open_jobs(spacing, Sample(text), Set.of(held.words().map(pair)), limit: 100)
  jobs.map(job => "{job.pair.left}{job.pair.right} {job.reason}")
}

test "each cell's most frequent pair stands for it, and cells outside the sample come last" {
  expect queued(two_groups())
    == ["Ve representative", "oV representative", "VV representative", "cc representative"]
}

test "a cell waits while its representative is claimed" {
  expect queued(two_groups(), held: "Ve VV cc") == ["oV representative"]
}

test "once the representative is approved, each other letter is probed" {
  var spacing = two_groups()
  spacing.approve(pair("Ve"), -50)
  expect queued(spacing, held: "oV VV cc") == ["We probe", "Vc probe", "Vo probe"]
}

test "a letter is probed beside its most frequent partner that fits the cell, and only once" {
  var fits = two_groups()
  fits.approve(pair("Ve"), -50)
  var differs = copy fits
  fits.approve(pair("We"), -50)
  differs.approve(pair("We"), -20)
  expect queued(fits, held: "oV VV cc") == ["Wo probe", "Vc probe"]
  expect queued(fits, held: "oV VV cc Vo") == ["Vc probe"]

  // Once its misfit is reopened, W neither fits nor is in doubt.
  differs.redraw(letter('W'))
  expect queued(differs, held: "oV VV cc") == ["We reopened", "Vc probe", "Vo probe"]
}

test "a letter in doubt is followed up beside every partner, which counts as trying that partner" {
  var spacing = two_groups()
  spacing.approve(pair("Ve"), -50)
  spacing.approve(pair("We"), -20)
  expect queued(spacing, held: "oV VV cc") == ["Wo follow_up", "Vc probe", "Wc follow_up"]
  expect queued(spacing, held: "oV VV cc Wc") == ["Wo follow_up"]

  // Its partner is then followed up in turn, if it differs there too.
  spacing.approve(pair("Vc"), -50)
  spacing.approve(pair("Wo"), -20)
  expect queued(spacing, held: "oV VV cc") == ["Vo follow_up", "Wc follow_up"]
}

test "a redraw puts its letter's reviews back in the queue" {
  var spacing = two_groups()
  for reviewed in ["Ve", "We", "Wo", "Vc"] { spacing.approve(pair(reviewed), -50) }
  expect queued(spacing, held: "oV VV cc") == []
  spacing.redraw(letter('W'))
  expect queued(spacing, held: "oV VV cc") == ["Wo reopened", "We reopened"]
}

fn with_threshold() -> Spacing {
  var spacing = two_groups()
  spacing.change_settings(Settings { probe_threshold: 10 })
  spacing
}

test "letters outside the sample are left out if the cell is nearer to 0 than the threshold" {
  sign = each(-1, 1)
  var near = with_threshold(), far = with_threshold()
  near.approve(pair("Ve"), sign * 9)
  far.approve(pair("Ve"), sign * 10)
  expect queued(near, held: "oV VV cc") == ["We probe", "Vo probe"]
  expect queued(far, held: "oV VV cc") == ["We probe", "Vc probe", "Vo probe"]

  // Vo wasn't claimed, so o is still untried.
  near.approve(pair("We"), sign * 9)
  expect queued(near, held: "oV VV cc") == ["Wo probe"]
}

test "the sample only brings back a letter's probe in its own cell, and on its own side" {
  var spacing = with_threshold()
  for reviewed in ["ee", "Ve", "eV", "VV"] { spacing.approve(pair(reviewed), 0) }
  jobs = open_jobs(spacing, Sample("oc"), Set(), limit: 100)
  expect jobs.map(job => job.pair) == [pair("ec"), pair("oe")]
}

test "representatives, follow-ups and reopened pairs are never left out" {
  var spacing = with_threshold()
  expect queued(spacing) == queued(two_groups())
  spacing.approve(pair("VV"), 0)
  spacing.approve(pair("VW"), 5)
  expect queued(spacing, held: "Ve oV cc") == ["WV probe", "WW follow_up"]
  spacing.redraw(letter('W'))
  expect queued(spacing, held: "Ve oV cc") == ["VW reopened"]
}

test "a letter in doubt is probed in other cells, on that side alone, while the doubt lasts" {
  var spacing = with_threshold()
  spacing.approve(pair("ee"), 0)
  spacing.approve(pair("Ve"), 0)
  spacing.approve(pair("Vc"), -40)
  expect queued(spacing, held: "oV VV") == ["We probe", "Vo probe", "Wc follow_up", "ec probe"]
  spacing.approve(pair("Wc"), 0)
  expect queued(spacing, held: "oV VV") == ["Wo probe"]
}

test "a misfit brings back its own cell's probes, even with no doubt, until it's reopened" {
  var spacing = with_threshold()
  for reviewed in ["Ve", "We", "Vo", "ee"] { spacing.approve(pair(reviewed), 0) }
  spacing.approve(pair("Wo"), 5)
  expect queued(spacing, held: "oV VV") == ["Vc probe"]
  spacing.redraw(letter('W'))
  expect queued(spacing, held: "oV VV") == ["Wo reopened", "We reopened"]
}

test "what the queue remembers of each pair has a fixed size" {
  Progress { started, tried, fitting } = Progress(two_groups(), Set())
  expect have_fixed_size(started.keys())
  expect have_fixed_size(tried.keys()) and have_fixed_size(fitting.keys())
}
