// Who may do what. Handlers read a font's rows only through a Viewer, and don't test roles
// themselves.
import error
import server/http { SignedIn }
import server/members { Members }
import server/private_rows { Private, Reader }
import server/saved_state { Tx }
import ./letters { Pair }
import ./sample { Sample }
import ./spacing { Spacing }
import ./state { Claim, ClaimKey, Font, Role, State }

// The right to read one font.
pub check Viewer { reader: Reader, pub readonly member: Text, pub readonly role: Role }

pub fn team_member(state: State, caller: SignedIn<Text>, font: Str) -> Viewer {
  claim if succeeds {
    result.reader.owner == font and state.roles.row((font, caller.id)) is not none
  }

  admit(state, caller.id, font)
}

// The same, within a change. It asks `tx` who the caller is, as the rules do.
pub fn writer(state: State, tx: Tx, font: Str) -> Viewer { admit(state, tx.user_id, font) }

// Anyone who isn't the font's designer or one of its reviewers gets 404, as if it didn't exist.
fn admit(state: State, member: Str, font: Str) -> Viewer {
  claim succeeds == (state.roles.row((font, member)) is not none)
  claim if succeeds {
    result.reader.owner == font
      and result.member == member
      and state.roles.row((font, member)) == result.role
  }

  role = error.found(state.roles.get((font, member)))
  if not state.has_all_rows(font) { panic("a font that has a team has all of its rows") }
  Viewer { reader: private_rows.read_as(font), member, role }
}

// An outsider's refusal is the same whatever is stored. Nothing calls this, but it's proved.
pub fn refusal_tells_nothing(
  one: State,
  another: State,
  caller: SignedIn<Text>,
  font: Str,
) -> ProofOnly<Bool> fails nothing {
  claim result

  if one.roles.has((font, caller.id)) or another.roles.has((font, caller.id)) {
    return proof_only(true)
  }

  (first, second) = (refusal(one, caller, font), refusal(another, caller, font))
  proof_only(first is not none and identical(first, second))
}

fn refusal(state: State, caller: SignedIn<Text>, font: Str) -> error.Error? {
  _ = team_member(state, caller, font) catch refused { return refused }
  none
}

pub fn designer(state: State, tx: Tx, font: Str) -> Viewer {
  viewer = writer(state, tx, font)
  if viewer.role is not :designer { fail error.forbidden("only the font's designer may do this") }
  viewer
}

// Any member may create a font, but not a change that's made for nobody.
pub fn permit_creation(tx: Tx) {
  if tx.user_id == "" { fail error.forbidden() }
}

// The designer may remove a reviewer, and a reviewer may leave.
pub fn permit_removal(state: State, tx: Tx, font: Str, member: Str) {
  _ = if member == tx.user_id { writer(state, tx, font) } else { designer(state, tx, font) }
}

// A designer's fonts go with their account, which mustn't cost anyone else their work.
pub fn permit_leaving(state: State, member: Str, accounts: Members) {
  if state.designs_with_reviewers(member, accounts) {
    fail error.conflict(
      "you design fonts that have reviewers, so delete those fonts or remove their reviewers first",
      code: "font_has_reviewers",
    )
  }
}

pub fn Viewer.font_id(self) -> Str { @reader.owner }

pub fn Viewer.font(self, state: State) -> Font { @open(state.fonts.get(@font_id())) }

pub fn Viewer.sample(self, state: State) -> Sample { @open(state.samples.get(@font_id())) }

pub fn Viewer.spacing(self, state: State) -> Spacing { @open(state.spacings.get(@font_id())) }

pub fn Viewer.save_spacing(self, edit state: State, take spacing: Spacing) {
  state.spacings.put(@font_id(), Private(@font_id(), spacing))
}

// The font's pairs that anyone holds now.
pub fn Viewer.held_pairs(self, state: State, now: Moment) -> Set<Pair> {
  claim every pair: Pair {
    result.has(pair)
      == any key: ClaimKey { key.0 == @font_id() and @is_hold(state, key, pair, now) }
  }

  var pairs = Set<Pair>()
  keys = state.claims.keys_in(:under(@font_id()))
  for at, key in keys {
    invariant every pair: Pair {
      pairs.has(pair) == any i in 0..at { @is_hold(state, keys[i], pair, now) }
    }

    held = @open(state.claims.get(key))
    if held.is_live(now) { pairs.add(held.job.pair) }
  }

  pairs
}

pub spec fn Viewer.is_hold(self, state: State, key: ClaimKey, pair: Pair, now: Moment) -> Bool {
  state.claims.row(key)?.read(@reader) is some(held)
    and held.job.pair == pair
    and now < held.expires
}

// Returns none unless the viewer holds this claim now.
pub fn Viewer.own_claim(self, state: State, id: Str, now: Moment) -> Claim? {
  claim if state.claims.row((@font_id(), @member, id))?.read(@reader) is some(stored)
      and now < stored.expires {
    result == stored
  } else {
    result is none
  }

  held = @open(try state.claims.get((@font_id(), @member, id)))
  if held.is_live(now) { held } else { none }
}

// Ends one of the viewer's own claims, and returns it.
pub fn Viewer.give_up_claim(self, edit state: State, id: Str, now: Moment) -> Claim {
  held =
    @own_claim(state, id, now) else fail error.not_found("that claim has ended, or isn't yours")
  state.claims.remove((@font_id(), @member, id))
  held
}

// Ends the font's claims that match, whoever holds them.
pub fn Viewer.end_claims(self, edit state: State, is_over: fn(Claim) -> Bool) {
  claim identical(state, State { ..old state, claims: state.claims })
  claim every key: ClaimKey {
    was = (old state).claims.row(key)
    if key.0 == @font_id() and was?.read(@reader) is some(held) and is_over(held) {
      state.claims.row(key) is none
    } else {
      identical(state.claims.row(key), was)
    }
  }

  rows = state.claims.all().under(@font_id()).to_list()
  for at, (key, stored) in rows {
    invariant every other: ClaimKey {
      was = (old state).claims.row(other)
      identical(state.claims.row(other), was)
        or (state.claims.row(other) is none
          and other.0 == @font_id()
          and was?.read(@reader) is some(held)
          and is_over(held))
    }

    invariant every i in 0..at {
      if rows[i].1.read(@reader) is some(held) and is_over(held) {
        state.claims.row(rows[i].0) is none
      }
    }

    if is_over(@open(stored)) { state.claims.remove(key) }
  }
}

fn Viewer.open<T: Copy + Owned>(self, stored: Private<T>?) -> T {
  stored?.read(@reader) else panic("a font that has a team has all of its rows")
}
