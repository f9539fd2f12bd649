// Adding and removing a font's reviewers.
import tasks
import server/scenarios
import ./steps { add_font, add_reviewer, add_to_team, sign_up, team_path, with_server }

with scenarios

test "only the designer manages the font and its team" {
  with_server(() => {
    ann = sign_up("ann")
    font = add_font(ann)
    (bo, cy) = (add_reviewer(ann, font, "bo"), add_reviewer(ann, font, "cy"))
    expect bo.get("/fonts").text_at("fonts.0.role") == "reviewer"
    expect ann.post("{font}/team", `{"name":"nobody"}`).status() == 400
    expect ann.post("{font}/team", `{"name":"ann"}`).status() == 409
    expect ann.delete(team_path(ann, font, "ann")).status() == 409

    expect bo.post("{font}/team", `{"name":"cy"}`).status() == 403
    expect bo.delete(team_path(bo, font, "cy")).status() == 403
    expect bo.delete(font).status() == 403

    expect bo.delete(team_path(bo, font, "bo")).status() == 204
    expect ann.delete(team_path(ann, font, "cy")).status() == 204
    expect bo.get(font).status() == 404 and cy.get(font).status() == 404
  })
}

test "a member whose name looks like an address can be added" {
  with_server(() => {
    ann = sign_up("ann")
    font = add_font(ann)
    expect add_reviewer(ann, font, "bo@example.com").get(font).status() == 200
  })
}

test "a team has at most 100 people, even if two are added at once" {
  set_time_limit(120s)
  with_server(() => {
    ann = sign_up("ann")
    (font, other_font) = (add_font(ann), add_font(ann))
    for i in 0..98 { _ = add_reviewer(ann, font, "reviewer{i}") }
    names = ["bo", "cy"]
    for name in names { _ = sign_up(name) }

    replies = simulate(only: [], () => tasks.map_index(2, i => add_to_team(ann, font, names[i])))
    expect replies.map(reply => reply.status()).sorted() == [201, 409]
    expect ann.get("{font}/team").int_at("team.size") == 100

    left_out = if replies[0].status() == 409 { "bo" } else { "cy" }
    expect add_to_team(ann, font, left_out).text_at("error") == "team_full"
    expect add_to_team(ann, other_font, left_out).status() == 201
    expect ann.delete(team_path(ann, font, "reviewer0")).status() == 204
    expect add_to_team(ann, font, left_out).status() == 201
  })
}
