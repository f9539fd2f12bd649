// These tests run the real server on a simulated network, disk and clock.
import json
import server/scenarios { TestClient, anonymous, as_user, becomes_true, day, stored_rows, wait }
import ./helpers { group, starting }

fn with_server(scenario: fn()) { scenarios.run(main, scenario) }

fn sign_up(name: Str) -> TestClient {
  as_user(name).with_login(anonymous().post("/join", "name={name}&password={name}+password", :form))
}

// The sample's pairs, from most frequent to least, are To, Vo, Wo, Td, Vd and Wd.
fn font_design(name: Str) -> Text {
  json.object()
    .put("name", name)
    .put("groups", [group("round", "oed")])
    .put("values", [starting("T", "round", -10)])
    .put("sample", "To To To To Vo Vo Vo Wo Wo Td Vd Wd")
    .finish()
}

// Returns the new font's path.
fn add_font(designer: TestClient, name: Str = "Grotesk") -> Text {
  "/fonts/{designer.post("/fonts", font_design(name)).text_at("id")}"
}

test "a designer creates, lists and deletes a font that nobody else can see" with scenarios {
  with_server(() => {
    (ann, bo) = (sign_up("ann"), sign_up("bo"))
    font = add_font(ann)
    expect ann.get("/fonts").text_at("fonts.0.name") == "Grotesk"
    expect ann.get(font).text_at("left_groups.e") == "round"

    expect anonymous().post("/fonts", font_design("Grotesk")).status() == 401
    expect bo.get("/fonts").int_at("fonts.size") == 0
    expect bo.get(font).status() == 404 and bo.delete(font).status() == 404

    expect ann.delete(font).status() == 204
    expect ann.get(font).status() == 404
  })
}

test "a bad design is refused, with the field at fault" with scenarios {
  with_server(() => {
    reply = sign_up("ann").post("/fonts", font_design("Grotesk").replace(`"e"`, `"o"`))
    expect reply.status() == 400 and reply.text_at("field") == "groups[0].letters"
  })
}

test "a designer has at most 100 fonts" with scenarios {
  with_server(() => {
    ann = sign_up("ann")
    for _ in 0..100 { _ = add_font(ann) }
    expect ann.post("/fonts", font_design("Grotesk")).text_at("error") == "too_many_fonts"
  })
}

test "a designer's fonts are deleted with their account" with scenarios {
  with_server(() => {
    (ann, bo) = (sign_up("ann"), sign_up("bo"))
    _ = add_font(ann)
    kept = add_font(bo)
    expect ann.delete("/me").status() == 204
    expect becomes_true(1m, () => stored_rows("spacings").size == 1)
    expect bo.get(kept).status() == 200
  })
}

test "an old session needs the password to delete the account" with scenarios {
  with_server(() => {
    ann = sign_up("ann")
    wait(day)
    expect ann.delete("/me").status() == 403
    expect ann.call("DELETE", "/me", `{"password":"ann password"}`).status() == 204
  })
}
