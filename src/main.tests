// These tests run the real server on a simulated network, disk and clock.
import json
import server/scenarios { TestClient, anonymous, as_user, becomes_true, day, stored_rows, wait }
import ./helpers { group, starting }

fn with_server(scenario: fn()) { scenarios.run(main, scenario) }

fn sign_up(name: Str) -> TestClient {
  as_user(name).with_login(anonymous().post("/join", "name={name}&password={name}+password", :form))
}

// The sample's pairs, from most frequent to least, are To, Vo, Wo, Td, Vd and Wd.
fn font_design(name: Str) -> Text {
  json.object()
    .put("name", name)
    .put("groups", [group("round", "oed")])
    .put("values", [starting("T", "round", -10)])
    .put("sample", "To To To To Vo Vo Vo Wo Wo Td Vd Wd")
    .finish()
}

// Returns the new font's path.
fn add_font(designer: TestClient, name: Str = "Grotesk") -> Text {
  "/fonts/{designer.post("/fonts", font_design(name)).text_at("id")}"
}

test "a designer creates, lists and deletes a font that nobody else can see" with scenarios {
  with_server(() => {
    (ann, bo) = (sign_up("ann"), sign_up("bo"))
    font = add_font(ann)
    expect ann.get("/fonts").text_at("fonts.0.name") == "Grotesk"
    expect ann.get(font).text_at("left_groups.e") == "round"

    expect anonymous().post("/fonts", font_design("Grotesk")).status() == 401
    expect bo.get("/fonts").int_at("fonts.size") == 0
    expect bo.get(font).status() == 404 and bo.delete(font).status() == 404

    expect ann.delete(font).status() == 204
    expect ann.get(font).status() == 404
  })
}

test "a bad design is refused, with the field at fault" with scenarios {
  with_server(() => {
    reply = sign_up("ann").post("/fonts", font_design("Grotesk").replace(`"e"`, `"o"`))
    expect reply.status() == 400 and reply.text_at("field") == "groups[0].letters"
  })
}

test "a designer has at most 100 fonts" with scenarios {
  with_server(() => {
    ann = sign_up("ann")
    for _ in 0..100 { _ = add_font(ann) }
    expect ann.post("/fonts", font_design("Grotesk")).text_at("error") == "too_many_fonts"
  })
}

test "a designer's fonts are deleted with their account" with scenarios {
  with_server(() => {
    (ann, bo) = (sign_up("ann"), sign_up("bo"))
    _ = add_font(ann)
    kept = add_font(bo)
    expect ann.delete("/me").status() == 204
    expect becomes_true(1m, () => stored_rows("spacings").size == 1)
    expect bo.get(kept).status() == 200
  })
}

test "an old session needs the password to delete the account" with scenarios {
  with_server(() => {
    ann = sign_up("ann")
    wait(day)
    expect ann.delete("/me").status() == 403
    expect ann.call("DELETE", "/me", `{"password":"ann password"}`).status() == 204
  })
}

// Signs someone up, and adds them to the font's team.
fn add_reviewer(designer: TestClient, font: Str, name: Str) -> TestClient {
  reviewer = sign_up(name)
  expect designer.post("{font}/team", json.object().put("name", name).finish()).status() == 201
  reviewer
}

fn team_path(asker: TestClient, font: Str, name: Str) -> Text {
  listed = json.parse(asker.get("{font}/team").body)
  for teammate in listed.at("team").items() {
    if teammate.at("name").text() == name { return "{font}/team/{teammate.at("id").text()}" }
  }

  panic("they aren't on the team")
}

test "only the designer manages the font and its team" with scenarios {
  with_server(() => {
    ann = sign_up("ann")
    font = add_font(ann)
    (bo, cy) = (add_reviewer(ann, font, "bo"), add_reviewer(ann, font, "cy"))
    expect bo.get("/fonts").text_at("fonts.0.role") == "reviewer"
    expect ann.post("{font}/team", `{"name":"nobody"}`).status() == 400
    expect ann.post("{font}/team", `{"name":"ann"}`).status() == 409
    expect ann.delete(team_path(ann, font, "ann")).status() == 409

    expect bo.post("{font}/team", `{"name":"cy"}`).status() == 403
    expect bo.delete(team_path(bo, font, "cy")).status() == 403
    expect bo.delete(font).status() == 403

    expect bo.delete(team_path(bo, font, "bo")).status() == 204
    expect ann.delete(team_path(ann, font, "cy")).status() == 204
    expect bo.get(font).status() == 404 and cy.get(font).status() == 404
  })
}
