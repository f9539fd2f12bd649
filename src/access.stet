// Who may do what. Handlers read a font's rows only through a Viewer, and don't test roles
// themselves.
import error
import server/http { SignedIn }
import server/private_rows { Private, Reader }
import ./sample { Sample }
import ./spacing { Spacing }
import ./state { Claim, Font, Role, State }

// The right to read one font.
pub check Viewer { reader: Reader, member: Text, pub readonly role: Role }

// Anyone who isn't the font's designer or one of its reviewers gets 404, as if it didn't exist.
pub fn team_member(state: State, caller: SignedIn<Text>, font: Str) -> Viewer {
  claim if succeeds {
    result.reader.owner == font and state.roles.row((font, caller.id)) is not none
  }

  role = error.found(state.roles.get((font, caller.id)))
  Viewer { reader: private_rows.read_as(font), member: caller.id, role }
}

pub fn designer(state: State, caller: SignedIn<Text>, font: Str) -> Viewer {
  viewer = team_member(state, caller, font)
  if viewer.role is not :designer { fail error.forbidden("only the font's designer may do this") }
  viewer
}

// The designer may remove a reviewer, and a reviewer may leave.
pub fn permit_removal(state: State, caller: SignedIn<Text>, font: Str, member: Str) {
  _ = if member == caller.id {
    team_member(state, caller, font)
  } else {
    designer(state, caller, font)
  }
}

pub fn Viewer.font_id(self) -> Str { @reader.owner }

pub fn Viewer.font(self, state: State) -> Font { @open(state.fonts.get(@font_id())) }

pub fn Viewer.sample(self, state: State) -> Sample { @open(state.samples.get(@font_id())) }

pub fn Viewer.spacing(self, state: State) -> Spacing { @open(state.spacings.get(@font_id())) }

// Everyone's claims on the font, including those that have expired.
pub fn Viewer.all_claims(self, state: State) -> List<Claim> {
  state.claims.all().under(@font_id()).values().map(stored => @open(stored))
}

// Returns none unless the viewer holds this claim now.
pub fn Viewer.own_claim(self, state: State, id: Str, now: Moment) -> Claim? {
  held = @open(try state.claims.get((@font_id(), @member, id)))
  if held.is_live(now) { held } else { none }
}

// Ends one of the viewer's own claims, and returns it.
pub fn Viewer.give_up_claim(self, edit state: State, id: Str, now: Moment) -> Claim {
  held =
    @own_claim(state, id, now) else fail error.not_found("that claim has ended, or isn't yours")
  state.claims.remove((@font_id(), @member, id))
  held
}

// Ends the font's claims that match, whoever holds them.
pub fn Viewer.end_claims(self, edit state: State, is_over: fn(Claim) -> Bool) {
  for (key, stored) in state.claims.all().under(@font_id()).to_list() {
    if is_over(@open(stored)) { state.claims.remove(key) }
  }
}

fn Viewer.open<T: Copy + Owned>(self, stored: Private<T>?) -> T {
  stored?.read(@reader) else panic("a font that has a team has all of its rows")
}
