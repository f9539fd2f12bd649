// Takes the largest fonts that the limits allow through the built server, and through a kill.
import exec
import json { Json }
import settings
import web
import ./program { check_equal, look_up, start }

pub const letter_count = 500
const review_count = 20

fn letter(number: Int) -> Char { Char.of(u32(0x4e00 + number)) else panic("not a character") }

fn every_pair() -> Text {
  var sample = ""
  for left in 0..letter_count {
    for right in 0..letter_count { sample.add("{letter(left)}{letter(right)} ") }
  }

  sample
}

// The sample has every pair once, and is padded to bring the request near its limit of 2 MB.
fn largest_font() -> Text {
  var sample = every_pair()
  sample.add(" ".repeat(1_999_900 - sample.size))
  json.object().put("name", "Huge").put("groups", List<Text>()).put("sample", sample).finish()
}

data Group is Json { name: Text, side: Text, letters: List<Text> }
data StartingValue is Json { left: Text, right: Text, value: Int }

fn longest_name(ending: Str) -> Text { "\u{1f524}".repeat(39) + ending }

// All the letters share a left group, and each has a right group of its own. So every letter that's
// split off adds 500 cells.
fn font_to_split() -> Text {
  letters = List.filled_by(letter_count, number => "{letter(number)}")
  left = longest_name("L")
  groups = letters.map(it => Group { name: longest_name(it), side: "right", letters: [it] })
  json.object()
    .put("name", "Divided")
    .put("groups", groups + [Group { name: left, side: "left", letters }])
    .put("values", groups.map(group => StartingValue { left, right: group.name, value: -5 }))
    .put("sample", letters.map(it => it + letters[0]).join(" "))
    .put("split_after", 1)
    .finish()
}

// All the letters share one group, so the font is a single cell. The first letter's pair with
// itself is the most frequent, and then come the pairs that end with the second letter.
fn one_cell_font() -> Text {
  letters = List.filled_by(letter_count, number => "{letter(number)}")
  json.object()
    .put("name", "Alike")
    .put("groups", ["left", "right"].map(side => Group { name: "all", side, letters }))
    .put("sample", letters[0].repeat(3) + " " + letters.map(it => it + letters[1]).join(" "))
    .finish()
}

fn review_next(api: web.Client, font: Str, value: Int) {
  id = api.post_json<json.Tree>("/fonts/{font}/claims", `{}`).at("id").text()
  review = json.object().put("value", value).finish()
  _ = api.post_json<json.Tree>("/fonts/{font}/claims/{id}/review", review)
}

// One misfit in the largest cell puts all of its letter's other pairs in doubt.
fn check_follow_ups(api: web.Client) {
  font = api.post_json<json.Tree>("/fonts", one_cell_font()).at("id").text()
  review_next(api, font, -80)
  review_next(api, font, -40)

  queue = api.get_json<json.Tree>("/fonts/{font}/queue?limit=1000")
  reasons = queue.at("jobs").list(f: job => job.at("reason").text())
  if reasons.count(reason => reason == "follow_up") != letter_count - 1 {
    panic("the wrong number of pairs is followed up")
  }

  exported = api.get_json<json.Tree>("/fonts/{font}/table")
  if exported.at("coverage").at("pairs").at("unreviewed").int() != letter_count - 1 {
    panic("the wrong number of pairs is unreviewed")
  }
}

// At the largest settings, only the sample's pairs are probed in the largest cell.
fn check_settings(api: web.Client) {
  font = api.post_json<json.Tree>("/fonts", one_cell_font()).at("id").text()
  _ = api.post_json<json.Tree>(
    "/fonts/{font}/settings",
    `{"tolerance":1000,"probe_threshold":1000}`,
  )
  review_next(api, font, -999)
  review_next(api, font, 1)

  queue = api.get_json<json.Tree>("/fonts/{font}/queue?limit=1000")
  jobs = queue.at("jobs").list(f: job => "{job.at("right").text()} {job.at("reason").text()}")
  if jobs.size != letter_count - 1 { panic("the wrong number of pairs is probed") }
  for job in jobs { check_equal(job, "{letter(1)} probe") }
  check_equal(look_up(api, font, "{letter(0)}", "{letter(2)}"), "-999 inferred false")
}

// With every pair in the sample, the largest threshold leaves out none of the largest cell's
// probes.
fn check_sampled_letters(api: web.Client) {
  letters = List.filled_by(letter_count, number => "{letter(number)}")
  design = json.object()
    .put("name", "Sampled")
    .put("groups", ["left", "right"].map(side => Group { name: "all", side, letters }))
    .put("sample", every_pair())
    .put("probe_threshold", 1_000)
  font = api.post_json<json.Tree>("/fonts", design.finish()).at("id").text()
  review_next(api, font, 0)

  queue = api.get_json<json.Tree>("/fonts/{font}/queue?limit=1000")
  reasons = queue.at("jobs").list(f: job => job.at("reason").text())
  if reasons.count(reason => reason == "probe") != 2 * (letter_count - 1) {
    panic("the wrong number of the sample's letters is probed")
  }
}

// The whole sample is one grapheme, of a consonant and some 333,000 vowel signs in halves.
fn check_halves(api: web.Client) {
  sample = "\u{9df}" + "\u{9c7}\u{9be}".repeat(333_000)
  design = json.object().put("name", "Halves").put("groups", List<Text>()).put("sample", sample)
  font = api.post_json<json.Tree>("/fonts", design.finish()).at("id").text()
  groups = api.get_json<json.Tree>("/fonts/{font}").at("left_groups").decode<Map<Text, Text>>()
  check_equal(groups.keys().sorted().join(" "), "\u{9cb} \u{9df}")
}

// The last letter's pair with itself is at the very end of the queue.
fn check_pick(api: web.Client, font: Str) {
  last = "{letter(letter_count - 1)}"
  pick = json.object().put("left", last).put("right", last).finish()
  claimed = api.post_json<json.Tree>("/fonts/{font}/picks", pick)
  check_equal(claimed.at("job").at("reason").text(), "picked")

  id = claimed.at("id").text()
  _ = api.post_json<json.Tree>("/fonts/{font}/claims/{id}/review", `{"value":30}`)
  check_equal(look_up(api, font, last, last), "30 approved false")
}

// Splitting off every letter takes over a minute, so that's left to slow/splits.stet.
fn main() { check_largest_fonts(split_count: 100) }

pub fn check_largest_fonts(split_count: Int) {
  url = settings.url("URL") else panic("URL isn't set")
  var api = web.Client { site: web.site(url) }, server = start()
  joined = api.post_json<json.Tree>("/join", `{"name":"ann","password":"a long password"}`)
  api.auth = web.bearer_from_secret(joined.at("token").text(), url)
  font = api.post_json<json.Tree>("/fonts", largest_font()).at("id").text()
  for _ in 0..review_count { review_next(api, font, -15) }

  _ = api.post_json<json.Tree>(
    "/fonts/{font}/redraws",
    json.object().put("letter", letter(1)).finish(),
  )

  // No two letters agree, so each that's reviewed ends up in a different group.
  divided = api.post_json<json.Tree>("/fonts", font_to_split()).at("id").text()
  for value in 0..split_count { review_next(api, divided, value) }

  _ = exec.stop(server, :kill, 0s)
  server = start()
  exported = api.get_json<json.Tree>("/fonts/{font}/table")
  if exported.at("coverage").at("pairs").at("approved").int() != review_count - 1 {
    panic("the wrong number of reviews is approved")
  }

  queue = api.get_json<json.Tree>("/fonts/{font}/queue?limit=1000")
  if queue.at("jobs").item(0).at("reason").text() != "reopened" { panic("the redraw is lost") }

  groups = api.get_json<json.Tree>("/fonts/{divided}").at("left_groups").decode<Map<Text, Text>>()
  if Set.of(groups.values()).size != split_count { panic("some letters weren't split off") }
  review_next(api, divided, -15)
  check_pick(api, font)
  check_pick(api, divided)
  check_follow_ups(api)
  check_settings(api)
  check_sampled_letters(api)
  check_halves(api)
  if exec.stop(server, :term, 10s) is not :exited(0) { panic("the server didn't stop cleanly") }
}
