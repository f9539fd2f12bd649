// Takes the largest fonts that the limits allow through the built server, and through a kill.
import json
import ./program { check_count, check_equal, Design, Group, Server, StartingValue }

pub const letter_count = 500

// Splitting off every letter takes over a minute, so that's left to slow/splits.stet.
fn main() { check_largest_fonts(split_count: 100) }

// Each check has a font of its own.
pub fn check_largest_fonts(split_count: Int) {
  var server = program.start_empty()
  check_largest_request(edit server)
  check_splits(edit server, split_count)
  check_follow_ups(server)
  check_settings(server)
  check_sampled_letters(server)
  check_halves(server)
  server.stop()
}

fn letter(number: Int) -> Text {
  "{Char.of(u32(0x4e00 + number)) else panic("not a character")}"
}

fn alphabet() -> List<Text> { List.filled_by(letter_count, letter) }

fn every_pair() -> Text {
  letters = alphabet()
  var sample = ""
  for left in letters {
    for right in letters { sample.add("{left}{right} ") }
  }

  sample
}

// A sample that has every letter before this one.
fn pairs_ending(right: Str) -> Text { alphabet().map(left => left + right).join(" ") }

fn left_groups(server: Server, font: Str) -> Map<Text, Text> {
  server.get("/fonts/{font}").at("left_groups").decode<Map<Text, Text>>()
}

// The last letter's pair with itself is at the very end of the queue.
fn check_last_pick(server: Server, font: Str) {
  last = letter(letter_count - 1)
  server.review(font, server.pick(font, last, last), 30)
  check_equal(server.look_up(font, last, last), "30 approved false")
}

// The sample has every pair once, and is padded to bring the request near its limit of 2 MB.
fn check_largest_request(edit server: Server) {
  var sample = every_pair()
  sample.add(" ".repeat(1_999_900 - sample.size))
  font = server.add_font(Design { name: "Huge", sample })
  for _ in 0..20 { server.review_next(font, -15) }
  _ = server.post("/fonts/{font}/redraws", json.object().put("letter", letter(1)).finish())

  server.kill_and_restart()
  check_count("approved pairs", server.count_pairs(font, "approved"), 19)
  check_equal(server.queue(font)[0].reason, "reopened")
  check_last_pick(server, font)
}

fn longest_name(ending: Str) -> Text { "\u{1f524}".repeat(39) + ending }

// All the letters share a left group, and each has a right group of its own. So every letter that's
// split off adds 500 cells.
fn font_to_split() -> Design {
  left = longest_name("L")
  groups = alphabet().map(it => Group { name: longest_name(it), side: "right", letters: [it] })
  Design {
    name: "Divided",
    groups: groups + [Group { name: left, side: "left", letters: alphabet() }],
    values: groups.map(group => StartingValue { left, right: group.name, value: -5 }),
    sample: pairs_ending(letter(0)),
    split_after: 1,
  }
}

// No two letters agree, so each that's reviewed ends up in a different group.
fn check_splits(edit server: Server, split_count: Int) {
  font = server.add_font(font_to_split())
  for value in 0..split_count { server.review_next(font, value) }

  server.kill_and_restart()
  check_count("left groups", Set.of(left_groups(server, font).values()).size, split_count)
  server.review_next(font, -15)
  check_last_pick(server, font)
}

// All the letters share one group, so the font is a single cell. The first letter's pair with
// itself is the most frequent, and then come the pairs that end with the second letter.
fn one_cell_font() -> Design {
  Design {
    name: "Alike",
    groups: ["left", "right"].map(side => Group { name: "all", side, letters: alphabet() }),
    sample: "{letter(0).repeat(3)} {pairs_ending(letter(1))}",
  }
}

// One misfit in the largest cell puts all of its letter's other pairs in doubt.
fn check_follow_ups(server: Server) {
  font = server.add_font(one_cell_font())
  server.review_next(font, -80)
  server.review_next(font, -40)

  follow_ups = server.queue(font).count(job => job.reason == "follow_up")
  check_count("follow-ups", follow_ups, letter_count - 1)
  check_count("unreviewed pairs", server.count_pairs(font, "unreviewed"), letter_count - 1)
}

// At the largest settings, only the sample's pairs are probed in the largest cell.
fn check_settings(server: Server) {
  font = server.add_font(one_cell_font())
  _ = server.post("/fonts/{font}/settings", `{"tolerance":1000,"probe_threshold":1000}`)
  server.review_next(font, -999)
  server.review_next(font, 1)

  jobs = server.queue(font)
  check_count("jobs", jobs.size, letter_count - 1)
  for job in jobs { check_equal("{job.right} {job.reason}", "{letter(1)} probe") }
  check_equal(server.look_up(font, letter(0), letter(2)), "-999 inferred false")
}

// With every pair in the sample, the largest threshold leaves out none of the largest cell's
// probes.
fn check_sampled_letters(server: Server) {
  font = server.add_font(Design { ..one_cell_font(), sample: every_pair(), probe_threshold: 1_000 })
  server.review_next(font, 0)

  probes = server.queue(font).count(job => job.reason == "probe")
  check_count("probes", probes, 2 * (letter_count - 1))
}

// The whole sample is one grapheme, of a consonant and some 333,000 vowel signs in halves.
fn check_halves(server: Server) {
  sample = "\u{9df}" + "\u{9c7}\u{9be}".repeat(333_000)
  font = server.add_font(Design { name: "Halves", sample })
  check_equal(left_groups(server, font).keys().sorted().join(" "), "\u{9cb} \u{9df}")
}
