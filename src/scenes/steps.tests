// The steps that the tests in this folder share. Each of those is a scene, which runs the real
// server on a simulated network, disk and clock.
import json { Json }
import server/scenarios { anonymous, as_user, Reply, TestClient }
import /src/design { Group, StartingValue }
import /src/helpers { group, starting }
import /src/main

pub fn with_server(scenario: fn()) { scenarios.run(main.main, scenario) }

pub fn sign_up(name: Str) -> TestClient {
  as_user(name).with_login(anonymous().post("/join", "name={name}&password={name}+password", :form))
}

pub fn conflict_in(reply: Reply) -> Text {
  expect reply.status() == 409
  reply.text_at("error")
}

// The request that creates a font. An option that's none isn't sent.
pub data Design is Json {
  name: Text = "Grotesk",
  groups: List<Group> = [],
  values: List<StartingValue>? = none,
  sample: Text,
  split_after: Int? = none,
  tolerance: Int? = none,
  probe_threshold: Int? = none,
}

// The sample's pairs, from most frequent to least, are To, Vo, Wo, Td, Vd and Wd.
pub const grotesk = Design {
  groups: [group("round", "oed")],
  values: [starting("T", "round", -10)],
  sample: "To To To To Vo Vo Vo Wo Wo Td Vd Wd",
}

// Returns the new font's path.
pub fn add_font(designer: TestClient, design: Design = grotesk) -> Text {
  created = designer.post("/fonts", json.encode(design))
  expect created.status() == 201
  "/fonts/{created.text_at("id")}"
}

// The font's groups, values and coverage, its queue, and the asker's claims.
pub fn snapshot(asker: TestClient, font: Str) -> List<Text> {
  ["", "/table", "/queue", "/claims"].map(part => asker.get(font + part).body)
}

pub fn set_setting(sender: TestClient, font: Str, name: Str, value: Int) -> Reply {
  sender.post("{font}/settings", json.object().put(name, value).finish())
}

// The tolerance and the probe threshold.
pub fn settings_in(reply: Reply) -> (Int, Int) {
  expect reply.status() == 200
  (reply.int_at("tolerance"), reply.int_at("probe_threshold"))
}

pub fn add_to_team(designer: TestClient, font: Str, name: Str) -> Reply {
  designer.post("{font}/team", json.object().put("name", name).finish())
}

// Signs someone up, and adds them to the font's team.
pub fn add_reviewer(designer: TestClient, font: Str, name: Str) -> TestClient {
  reviewer = sign_up(name)
  expect add_to_team(designer, font, name).status() == 201
  reviewer
}

pub fn team_path(asker: TestClient, font: Str, name: Str) -> Text {
  listed = asker.get("{font}/team")
  for i in 0..listed.int_at("team.size") {
    if listed.text_at("team.{i}.name") == name {
      return "{font}/team/{listed.text_at("team.{i}.id")}"
    }
  }

  panic("they aren't on the team")
}

pub fn pairs_queued(reply: Reply) -> List<Text> {
  List.filled_by(
    reply.int_at("jobs.size"),
    i => reply.text_at("jobs.{i}.left") + reply.text_at("jobs.{i}.right"),
  )
}

pub fn claim_pair(reviewer: TestClient, font: Str) -> Reply { reviewer.post("{font}/claims", "") }

pub fn pick_pair(reviewer: TestClient, font: Str, pair: Str) -> Reply {
  body = json.object().put("left", pair[..1]).put("right", pair[1..]).finish()
  reviewer.post("{font}/picks", body)
}

pub fn pair_in(claimed: Reply) -> Text {
  claimed.text_at("job.left") + claimed.text_at("job.right")
}

pub fn claim_path(font: Str, claimed: Reply) -> Text { "{font}/claims/{claimed.text_at("id")}" }

pub fn send_review(reviewer: TestClient, font: Str, claimed: Reply, value: Int) -> Reply {
  reviewer.post("{claim_path(font, claimed)}/review", json.object().put("value", value).finish())
}

// Claims the next pair, which has to be the expected one, and returns this value for it.
pub fn review_next(reviewer: TestClient, font: Str, expected: Str, value: Int) -> Reply {
  claimed = claim_pair(reviewer, font)
  expect pair_in(claimed) == expected
  reply = send_review(reviewer, font, claimed, value)
  expect reply.status() == 200
  reply
}

// Approves these pairs as they're handed out, and returns the replies.
pub fn review_each(reviewer: TestClient, font: Str, pairs: Str, values: [Int]) -> List<Reply> {
  expected = pairs.words().list()
  List.filled_by(expected.size, i => review_next(reviewer, font, expected[i], values[i]))
}

pub fn review_pick(reviewer: TestClient, font: Str, pair: Str, value: Int) {
  expect send_review(reviewer, font, pick_pair(reviewer, font, pair), value).status() == 200
}

// Answers one claim at a time until the queue is empty, and returns the pairs that were offered.
pub fn finish_queue(reviewer: TestClient, font: Str, judge: fn(Str) -> Int) -> List<Text> {
  var offered = List<Text>()
  loop {
    claimed = claim_pair(reviewer, font)
    if claimed.status() == 204 { return offered }
    expect send_review(reviewer, font, claimed, judge(pair_in(claimed))).status() == 200
    offered.push(pair_in(claimed))
  }
}

pub fn get_pair(asker: TestClient, font: Str, pair: Str) -> Reply {
  asker.get("{font}/pair?left={pair[..1]}&right={pair[1..].percent_encode()}")
}

pub fn look_up(asker: TestClient, font: Str, pair: Str) -> Text {
  reply = get_pair(asker, font, pair)
  "{reply.int_at("value")} {reply.text_at("status")}"
}

pub type Difference = same | slight | real

// How a review's reply, or a lookup, says that the pair differs from its cell.
pub fn difference_in(reply: Reply) -> Difference {
  match (reply.json_at("is_exception"), reply.json_at("disagrees")) {
    ("false", "false") => :same
    ("true", "false") => :slight
    ("true", "true") => :real
    else => panic("a pair that disagrees is an exception")
  }
}
