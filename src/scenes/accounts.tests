// Sessions, and deleting an account.
import tasks
import server/scenarios { anonymous, as_user, becomes_true, day, stored_rows, TestClient, wait }
import ./steps {
  add_font, add_reviewer, add_to_team, claim_pair, conflict_in, send_review, sign_up, snapshot,
  team_path, with_server,
}

with scenarios

fn log_in(name: Str) -> TestClient {
  form = "name={name}&password={name}+password"
  as_user(name).with_login(anonymous().post("/login", form, :form))
}

test "the health check needs no session" {
  with_server(() => { expect anonymous().get("/healthz").status() == 200 })
}

test "logging out ends only the session that it's sent in" {
  with_server(() => {
    (ended, other) = (sign_up("ann"), log_in("ann"))
    expect ended.post("/logout", "").status() == 204
    expect ended.get("/fonts").status() == 401 and other.get("/fonts").status() == 200
  })
}

test "a 21st session ends the least recently used one" {
  with_server(() => {
    first = sign_up("ann")
    later = List.filled_by(20, _ => log_in("ann"))
    expect first.get("/fonts").status() == 401
    for session in later { expect session.get("/fonts").status() == 200 }
  })
}

test "a designer's fonts are deleted with their account" {
  with_server(() => {
    (ann, bo) = (sign_up("ann"), sign_up("bo"))
    _ = add_font(ann)
    kept = add_font(bo)
    expect ann.delete("/me").status() == 204
    expect becomes_true(1m, () => stored_rows("spacings").size == 1)
    expect bo.get(kept).status() == 200
  })
}

test "an old session needs the password to delete the account" {
  with_server(() => {
    ann = sign_up("ann")
    wait(day)
    expect ann.delete("/me").status() == 403
    expect ann.call("DELETE", "/me", `{"password":"ann password"}`).status() == 204
  })
}

test "a designer can't leave while any of their fonts has a reviewer" {
  with_server(() => {
    ann = sign_up("ann")
    (own, common) = (add_font(ann), add_font(ann))
    bo = add_reviewer(ann, common, "bo")
    held = claim_pair(bo, common)
    before = snapshot(ann, own) + snapshot(bo, common)

    expect conflict_in(ann.delete("/me")) == "font_has_reviewers"
    wait(1m)
    expect snapshot(ann, own) + snapshot(bo, common) == before
    expect send_review(bo, common, held, -80).status() == 200

    expect bo.delete("/me").status() == 204
    expect ann.delete("/me").status() == 204
    expect becomes_true(1m, () => stored_rows("spacings").is_empty())
  })
}

test "a designer is told how to leave before they're asked for a password" {
  deletes_font = each(false, true)
  with_server(() => {
    ann = sign_up("ann")
    font = add_font(ann)
    _ = add_reviewer(ann, font, "bo")
    wait(day)
    refused = ann.delete("/me")
    expect conflict_in(refused) == "font_has_reviewers"
    expect refused.text_at("message").contains("delete those fonts or remove their reviewers first")

    expect ann.delete(if deletes_font { font } else { team_path(ann, font, "bo") }).status() == 204
    expect ann.delete("/me").status() == 403
    expect ann.call("DELETE", "/me", `{"password":"ann password"}`).status() == 204
  })
}

test "of a designer's leaving and their adding a reviewer at once, only one is done" {
  with_server(() => {
    (ann, bo) = (sign_up("ann"), sign_up("bo"))
    font = add_font(ann)
    wait(11m)  // Checking the password then leaves time for the other request.
    (left, added) = simulate(
      only: [],
      () => tasks.all(
        () => ann.call("DELETE", "/me", `{"password":"ann password"}`).status(),
        () => add_to_team(ann, font, "bo").status(),
      ),
    )

    wait(1m)
    expect (left, added, bo.get("{font}/table").status()) is (409, 201, 200) | (204, 401, 404)
  })
}
