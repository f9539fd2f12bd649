// The routes that add and remove a font's reviewers.
import error
import json { Json }
import server/http { Created, Reply, Request, Response, SignedIn }
import server/verbs { Verbs }
import ./access
import ./state { database, max_team_size, Role }

pub fn add_routes(edit router: http.Router<Text>) {
  router.read("GET /fonts/:font/team", list)
  router.write("POST /fonts/:font/team", add)
  router.write("DELETE /fonts/:font/team/:member", remove)
}

data Teammate is Json { id: Text, name: Text, role: Role }
data Team is Json { team: List<Teammate> }

fn list(caller: SignedIn<Text>, request: Request, font: Str) -> Team {
  roles = database.read(request, state => {
    _ = access.team_member(state, caller, font)
    state.roles.all().under(font).to_list()
  })

  // A deleted account's roles are removed a moment after it is.
  accounts = database.members()
  Team {
    team: roles.filter_map((((_, id), role)) => Teammate {
      id,
      name: (try accounts.get(id)).name,
      role,
    }),
  }
}

data NewReviewer is Json { name: Text }

fn add(caller: SignedIn<Text>, request: Request, font: Str, new: NewReviewer) -> Response {
  database.write(request, caller, (state, tx) => {
    _ = access.designer(state, tx, font)

    // This service sends no mail, so a name that looks like an address is never confirmed.
    account = error.check_field("name", tx.members.any_by_name(new.name), "isn't anyone's name")
    if state.roles.has((font, account.id)) {
      fail error.conflict("they're already on the team", code: "already_added")
    }

    if state.roles.count_under(font) >= max_team_size {
      fail error.conflict("the team already has {max_team_size} people", code: "team_full")
    }

    state.roles.insert((font, account.id), :reviewer)
    Created(Teammate { id: account.id, name: account.name, role: :reviewer }).respond()
  })
}

fn remove(caller: SignedIn<Text>, request: Request, font: Str, member: Str) -> Response {
  database.write(request, caller, (state, tx) => {
    access.permit_removal(state, tx, font, member)
    if error.found(state.roles.get((font, member))) is :designer {
      fail error.conflict("a font can't lose its designer", code: "is_designer")
    }

    state.remove_reviewer(font, member)
    tx.withhold_stored_responses(member)
    http.empty(204)
  })
}
