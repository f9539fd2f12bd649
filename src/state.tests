// These tests break each rule in `State.rules` on purpose, since the routes never do.
import ./helpers { letter, pair, small_font }

// Ann designs the font, and Bo reviews it. To is approved, and Bo holds Te.
fn font_in_review() -> State {
  var state = State {}, spacing = small_font()
  spacing.approve(pair("To"), -80)
  state.fonts.insert("f", Private("f", Font { name: "Grotesk", split_after: 3 }))
  state.spacings.insert("f", Private("f", spacing))
  state.roles.insert(("f", "ann"), :designer)
  state.roles.insert(("f", "bo"), :reviewer)
  state.hold("bo", "Te")
  state
}

fn State.hold(edit self, member: Str, text: Str) {
  job = Job { pair: pair(text), frequency: 0, reason: :probe }
  @claims.insert(("f", member, text), Private("f", Claim { job, expires: Moment.epoch() + 1h }))
}

fn State.edit_spacing(edit self, change: fn(edit Spacing)) {
  stored = @spacings.get("f") else panic("no font")
  var spacing: Spacing = stored.read(private_rows.read_as("f")) else panic("wrong owner")
  change(edit spacing)
  @spacings.put("f", Private("f", spacing))
}

fn is_allowed(user_id: Str, make_edit: fn(edit State)) -> Bool {
  before = font_in_review()
  var after = copy before, tx = saved_state.fake_tx(user_id, Moment.epoch())
  make_edit(edit after)
  saved_state.run_rules(before, after, edit tx)
  tx.broken_rule is none
}

// Returns who may make this edit. Cy isn't on the team.
fn allowed_for(make_edit: fn(edit State)) -> List<Text> {
  users: List<Text> = ["ann", "bo", "cy", ""]
  users.filter(user => is_allowed(user, make_edit))
}

test "only the designer removes the font or changes its team, but a reviewer may leave" {
  expect allowed_for(state => state.remove_font("f")) == ["ann"]
  expect allowed_for(state => state.fonts.remove("f")) == ["ann"]
  expect allowed_for(state => state.roles.put(("f", "cy"), :reviewer)) == ["ann"]
  expect allowed_for(state => state.remove_reviewer("f", "bo")) == ["ann", "bo"]
}

test "only the team claims pairs, each for themselves" {
  expect allowed_for(state => state.hold("bo", "Tc")) == ["bo"]
  expect allowed_for(state => state.hold("cy", "Tc")) == []
}

test "only the team changes the spacing" {
  leavers = Set.of([letter('d')])
  expect allowed_for(state => state.edit_spacing(it => { _ = it.split(:left, "round", leavers) }))
    == ["ann", "bo"]
}

test "a pair is only approved by the reviewer who claimed it" {
  expect allowed_for(state => state.edit_spacing(it => it.approve(pair("Te"), 5))) == ["bo"]
  expect allowed_for(state => state.edit_spacing(it => it.approve(pair("Tc"), 5))) == []
}

test "only the designer reopens a review, and nobody changes an approved value" {
  expect allowed_for(state => state.edit_spacing(it => it.redraw(letter('o')))) == ["ann"]
  expect allowed_for(state => state.spacings.put("f", Private("f", small_font()))) == []
}
