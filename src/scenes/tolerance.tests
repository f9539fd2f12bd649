// How a font's `tolerance` bears on doubt, votes and splits.
import server/scenarios
import /src/helpers { right_group }
import ./steps {
  add_font, Design, difference_in, get_pair, look_up, review_each, review_next, set_setting,
  settings_in, sign_up, with_server,
}
import ./vee_font { vee, vee_jobs, vee_value }

with scenarios

test "reviews within the tolerance are kept as exceptions, and need no follow-up" {
  with_server(() => {
    ann = sign_up("ann")
    font = add_font(ann, Design { ..vee, tolerance: 4 })
    replies = review_each(ann, font, "Vo Ve Wo Vö", [-80, -78, -76, -84])
    expect replies.map(difference_in) == [:same, :slight, :slight, :slight]
    expect ["We", "Wö"].all(pair => look_up(ann, font, pair) == "-80 inferred")
    expect vee_jobs(ann, font) == []

    exported = ann.get("{font}/table")
    expect exported.json_at("spacing.values") == `{"vee":{"round":-80}}`
    expect exported.json_at("spacing.exceptions") == `{"V":{"e":-78,"ö":-84},"W":{"o":-76}}`
    expect exported.int_at("coverage.pairs.inferred") == 2
  })
}

test "a review just past the tolerance disagrees, and is followed up" {
  with_server(() => {
    ann = sign_up("ann")
    font = add_font(ann, Design { ..vee, tolerance: 4 })
    expect difference_in(review_each(ann, font, "Vo Ve Wo Vö", [-80, -78, -76, -85])[3]) == :real
    expect look_up(ann, font, "Wö") == "-80 unreviewed"
    expect vee_jobs(ann, font) == ["Wö -80 follow_up"]

    expect ann.post("{font}/redraws", `{"letter":"ö"}`).status() == 200
    expect difference_in(get_pair(ann, font, "Vö")) == :real
  })
}

test "a cell takes the approved value that most of its pairs agree with" {
  with_server(() => {
    ann = sign_up("ann")
    font = add_font(ann, Design { ..vee, tolerance: 4 })
    replies = review_each(ann, font, "Vo Ve Wo", [-80, -72, -76])
    expect replies.map(difference_in) == [:same, :real, :same] and vee_value(ann, font) == -76
    expect ["Vo", "Ve", "We"].map(pair => look_up(ann, font, pair))
      == ["-80 approved", "-72 approved", "-76 inferred"]
    expect ["Vo", "Ve"].all(pair => difference_in(get_pair(ann, font, pair)) == :slight)

    tied = add_font(ann, Design { ..vee, tolerance: 4 })
    _ = review_each(ann, tied, "Vo Ve", [-80, -78])
    expect vee_value(ann, tied) == -80
    _ = review_next(ann, tied, "Wo", -78)
    expect vee_value(ann, tied) == -78
  })
}

test "a new tolerance applies at once, but the cell waits for a review to be recounted" {
  with_server(() => {
    ann = sign_up("ann")
    font = add_font(ann, vee)
    _ = review_each(ann, font, "Vo Ve Wo", [-80, -72, -76])
    expect vee_jobs(ann, font).has("We -80 follow_up")

    expect settings_in(set_setting(ann, font, "tolerance", 4)) == (4, 0)
    expect vee_value(ann, font) == -80
    expect ["Wo", "Ve"].map(pair => difference_in(get_pair(ann, font, pair))) == [:slight, :real]
    expect vee_jobs(ann, font).has("We -80 follow_up")

    _ = review_next(ann, font, "Vö", -77)
    expect vee_value(ann, font) == -76 and look_up(ann, font, "We") == "-76 inferred"
    expect vee_jobs(ann, font) == []
  })
}

test "letters leave a group together if their values agree" {
  (circumflex, leavers, beside_v) = each((-43, `["ô","ö"]`, -20), (-45, `["ö"]`, -60))
  with_server(() => {
    ann = sign_up("ann")
    pairs = "To Vo Te Ve Tô Tö Vö"
    var sample = ""
    for i, pair in pairs.words().list() { sample.add("{pair} ".repeat(8 - i)) }
    groups = [right_group("round", "eoôö")]
    font = add_font(ann, Design { groups, sample, split_after: 2, tolerance: 4 })

    replies = review_each(ann, font, pairs, [-80, -60, -78, -62, circumflex, -40, -20])
    expect replies[..6].all(reply => reply.json_at("splits") == "[]")
    expect replies[6].json_at("splits")
      == `[{"side":"right","from":"round","into":"round.2","letters":` + leavers + "}]"
    expect difference_in(replies[5]) == :real and difference_in(replies[6]) == :same
    expect ["Tô", "Tö", "Vô"].map(pair => look_up(ann, font, pair))
      == ["{circumflex} approved", "-40 approved", "{beside_v} inferred"]
  })
}
