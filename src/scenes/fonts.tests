// Creating, listing and deleting fonts.
import json
import server/scenarios { anonymous, Reply }
import /src/helpers { group, starting }
import ./steps {
  add_font, add_to_team, claim_pair, Design, grotesk, pair_in, pick_pair, sign_up, with_server,
}

with scenarios

test "a designer creates, lists and deletes a font that nobody else can see" {
  with_server(() => {
    (ann, bo) = (sign_up("ann"), sign_up("bo"))
    font = add_font(ann)
    expect ann.get("/fonts").text_at("fonts.0.name") == "Grotesk"
    expect ann.get(font).text_at("left_groups.e") == "round"

    expect anonymous().post("/fonts", json.encode(grotesk)).status() == 401
    expect bo.get("/fonts").int_at("fonts.size") == 0
    expect bo.get(font).status() == 404 and bo.delete(font).status() == 404

    expect ann.delete(font).status() == 204
    expect ann.get(font).status() == 404
  })
}

test "a bad design is refused, with the field at fault" {
  with_server(() => {
    reply = sign_up("ann").post("/fonts", json.encode(grotesk).replace(`"e"`, `"o"`))
    expect reply.status() == 400 and reply.text_at("field") == "groups[0].letters"
  })
}

test "a designer has at most 100 fonts" {
  with_server(() => {
    ann = sign_up("ann")
    for _ in 0..100 { _ = add_font(ann) }
    expect ann.post("/fonts", json.encode(grotesk)).text_at("error") == "too_many_fonts"
  })
}

fn fonts_listed(page: Reply) -> List<Text> {
  List.filled_by(page.int_at("fonts.size"), i => "/fonts/{page.text_at("fonts.{i}.id")}")
}

test "a member's fonts are listed 100 at a time" {
  with_server(() => {
    (ann, bo) = (sign_up("ann"), sign_up("bo"))
    designed = List.filled_by(100, _ => add_font(ann, Design { sample: "To" }))
    reviewed = add_font(bo, Design { sample: "To" })
    expect add_to_team(bo, reviewed, "ann").status() == 201

    first = ann.get("/fonts")
    last = ann.get("/fonts?from={first.text_at("next").percent_encode()}")
    expect first.int_at("fonts.size") == 100 and last.json_at("next") == "null"
    expect (fonts_listed(first) + fonts_listed(last)).sorted() == (designed + [reviewed]).sorted()
  })
}

test "the ohm sign is one letter, whether it's in a group or the sample" {
  with_server(() => {
    ann = sign_up("ann")
    font = add_font(ann, Design {
      groups: [group("round", "O\u{2126}")],
      values: [starting("k", "round", -40)],
      sample: "k\u{2126} k\u{2126} kO",
    })

    claimed = claim_pair(ann, font)
    expect claimed.int_at("job.value") == -40
    expect pair_in(claimed) == "k\u{2126}" and claimed.int_at("job.frequency") == 2
  })
}

test "a soft hyphen is no letter, and parts the pair around it" {
  with_server(() => {
    ann = sign_up("ann")
    font = add_font(ann, Design { sample: "Ty\u{ad}po" })
    expect ann.get(font).json_at("left_groups") == `{"T":"T","o":"o","p":"p","y":"y"}`
    expect ["Ty", "po", "yp"].map(pair => pick_pair(ann, font, pair).int_at("job.frequency"))
      == [1, 1, 0]
  })
}
