// A font in which ö collides with V, and ways to follow the cells of its group "round".
import server/scenarios { Reply, TestClient }
import /src/helpers { vee_groups }
import ./steps { add_font, Design, pairs_queued, review_next }

// All of the sample's pairs are in one cell, which has V and W before e, o and ö.
pub const vee = Design {
  groups: vee_groups("VW"),
  sample: "Vo Vo Vo Vo Vo Ve Ve Ve Ve Wo Wo Wo Vö Vö Wö",
}

// Approves these pairs at -80, and then Vö at -40, since its dots hit the arm.
pub fn find_collision(reviewer: TestClient, font: Str, pairs: Str = "Vo Ve Wo") -> Reply {
  for pair in pairs.words() { _ = review_next(reviewer, font, pair, -80) }
  review_next(reviewer, font, "Vö", -40)
}

// Returns a font whose next jobs are two follow-ups of one misfit.
pub fn add_font_with_follow_ups(designer: TestClient) -> Text {
  design = Design { groups: vee_groups("VWY"), sample: "{vee.sample} Yo Yo Yo Yö" }
  font = add_font(designer, design)
  _ = find_collision(designer, font, "Vo Ve Wo Yo")
  expect vee_jobs(designer, font) == ["Wö -80 follow_up", "Yö -80 follow_up"]
  font
}

pub fn vee_value(asker: TestClient, font: Str) -> Int {
  asker.get("{font}/table").int_at("spacing.values.vee.round")
}

// The queue's jobs that pair a letter of "vee" with one of "round".
pub fn vee_jobs(asker: TestClient, font: Str) -> List<Text> { round_jobs(asker, font, "VWY") }

// The queue's jobs that pair one of these left letters with one of "round".
pub fn round_jobs(asker: TestClient, font: Str, lefts: Str) -> List<Text> {
  queued = asker.get("{font}/queue")
  var jobs = List<Text>()
  for i, pair in pairs_queued(queued) {
    if is_before_round(pair, lefts) {
      jobs.push("{pair} {queued.int_at("jobs.{i}.value")} {queued.text_at("jobs.{i}.reason")}")
    }
  }

  jobs
}

pub fn is_before_round(pair: Str, lefts: Str) -> Bool {
  pair.char_list() is [left, 'c' | 'e' | 'o' | 'ë' | 'ö'] and lefts.char_list().has(left)
}
