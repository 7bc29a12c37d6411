// Which spellings of a name or a hold are the same, and which are refused.
import json
import server/scenarios { Reply }
import ../dance { Move }
import ../main { with_server }
import ./plans { expect_wrap_loops, step_names }
import ./school {
  Entry, add_move, admin, body_of, move, move_json, only_ann, post_account, set_up_school,
}

with main

fn wrap_and_unwrap(wrap_ends_in: Str, unwrap_starts_in: Str) -> List<Entry> {
  [
    move("Wrap", "open", wrap_ends_in, shaky: [:ann]),
    move("Unwrap", unwrap_starts_in, "open", known: [:ann]),
  ]
}

// ## Spaces and invisible characters

test "a no-break space makes neither a new hold nor a new name" {
  with_server(() => {
    added =
      admin().post("/moves", move_json("Dile que no", "cross\u{a0}hand", "cross \u{3000}hand"))
    expect added.text_at("start.hold") == "cross hand" and added.text_at("end.hold") == "cross hand"
    expect admin().post("/moves", move_json("Dile\u{a0}que no", "open", "open")).status() == 409
  })
}

test "the blank braille cell is a space, so it's no name or hold by itself" {
  with_server(() => {
    for body in [
      move_json("\u{2800}", "open", "open"),
      move_json("Wrap", "\u{2800}", "open"),
      move_json("Wrap", "open", "\u{2800}"),
    ] {
      expect admin().post("/moves", body).status() == 400
    }

    expect post_account("\u{2800}").status() == 400

    added = admin().post("/moves", move_json("Dile\u{2800}que no", "two\u{2800}hand", "open"))
    expect added.text_at("name") == "Dile que no" and added.text_at("start.hold") == "two hand"
  })
}

test "a zero-width space makes neither a new hold nor a name" {
  with_server(() => {
    _ = set_up_school([
      move("Enchufla", "open", "closed", shaky: [:ann]),
      move("Dile que no", "closed\u{200b}", "open", known: [:ann]),
    ])
    expect step_names(admin().get("/drill?{only_ann}")) == ["Enchufla", "Dile que no"]

    expect admin().post("/moves", move_json("Enchufla\u{200b}", "open", "open")).status() == 409
    expect admin().post("/moves", move_json("\u{200b}", "open", "open")).status() == 400
  })
}

test "a pasted direction mark makes neither a new hold nor a new name" {
  with_server(() => {
    _ = set_up_school(wrap_and_unwrap("cuddle\u{200f}", "cuddle"))
    expect_wrap_loops(through: "cuddle")

    expect admin().post("/moves", move_json("\u{200e}Copa", "open", "open")).status() == 201
    again = admin().post("/moves", move_json("Copa", "open", "open"))
    expect again.status() == 409 and again.text_at("code") == "name_taken"
    expect post_account("Bob\u{61c}").status() == 201
  })
}

// ## Punctuation and accents

test "a phone's apostrophe or dash doesn't break a loop" {
  (on_phone, on_laptop, shown) =
    each(("lady\u{2019}s wrap", "Lady's Wrap", "lady's wrap"), ("R\u{2013}R", "r-r", "r-r"))
  with_server(() => {
    _ = set_up_school(wrap_and_unwrap(on_phone, on_laptop))
    expect_wrap_loops(through: shown)
  })
}

test "a hyphen isn't a space, and an accent counts" {
  (one, other) = each(("cross-hand", "cross hand"), ("ca\u{ed}da", "caida"))
  with_server(() => {
    _ = set_up_school(wrap_and_unwrap(one, other))
    drill = admin().get("/drill?{only_ann}")
    expect drill.int_at("steps.size") == 0 and drill.text_at("left_out.0.move.name") == "Wrap"
    expect drill.text_at("left_out.0.reason") == "no_way_back"
  })
}

test "a move's name keeps its apostrophe, and is taken whichever is typed" {
  with_server(() => {
    added = admin().post("/moves", move_json("Lady\u{2019}s turn", "open", "open"))
    expect added.status() == 201 and added.text_at("name") == "Lady\u{2019}s turn"
    again = admin().post("/moves", move_json("lady\u{b4}s turn", "open", "open"))
    expect again.status() == 409 and again.text_at("code") == "name_taken"
  })
}

// ## Control characters and length

// Sends the text as each name and hold of each route, and returns the errors.
fn refusals_of(typed: Str, move_to_correct: Int) -> List<Text> {
  var replies: List<(Text, Reply)> = [("name", post_account(typed))]
  for (field, body) in [
    ("name", move_json(typed, "open", "open")),
    ("start.hold", move_json("Copa", typed, "open")),
    ("end.hold", move_json("Copa", "open", typed)),
  ] {
    replies.push((field, admin().post("/moves", body)))
    replies.push((field, admin().put("/moves/{move_to_correct}", body)))
  }

  replies.map(((field, reply)) => {
    expect reply.status() == 400 and reply.text_at("field") == field
    reply.text_at("error")
  })
}

test "a direction mark alone is blank, and a control character is named in its refusal" {
  with_server(() => {
    basic = add_move("Basic", "open", "open")
    saved = (admin().get("/moves").body, admin().get("/accounts").body)
    expect refusals_of("\u{200e}", basic)
      .all(why => why.contains("blank") and not why.contains("U+"))
    expect refusals_of("Co\u{202e}pa", basic).all(why => why.contains("U+202E"))
    expect refusals_of("Co\tpa", basic).all(why => why.contains("U+0009"))
    expect (admin().get("/moves").body, admin().get("/accounts").body) == saved
  })
}

test "each refused character is named if it's the first, even in a name that's blank or too long" {
  set_time_limit(120s)
  with_server(() => {
    basic = add_move("Basic", "open", "open")
    for code in 0..=0x10ffff {
      c = Char.of(u32(code)) else continue
      if not c.is_unsafe_to_print() or code is 0x61c | 0x200e | 0x200f { continue }

      forms = ["{c}", "\u{200e}Co{c}pa\u{202d}\n", "a".repeat(61) + "{c}"]
      for why in refusals_of(forms[code % forms.size], basic) {
        expect why.words().filter(word => word.starts_with("U+"))
          == ["U+{code.hex(4).upper_ascii()}"]
      }
    }
  })
}

test "a hold is refused if it would be shown with over 60 characters, and else can be sent back" {
  (too_long, longest) = ("a".repeat(59) + "\u{df}", "a".repeat(58) + "\u{df}")
  with_server(() => {
    expect admin().post("/moves", move_json("Wrap", too_long, "open")).status() == 400
    expect admin().post("/moves", move_json("Wrap", "open", too_long)).status() == 400
    expect admin().get("/moves").int_at("items.size") == 0

    added = admin().post("/moves", move_json("Wrap", longest, "open"))
    expect added.status() == 201 and added.text_at("start.hold") == "a".repeat(58) + "ss"
    wrap = added.int_at("id")
    expect admin().put("/moves/{wrap}", move_json("Wrap", too_long, "open")).status() == 400
    corrected = admin().put("/moves/{wrap}", body_of(json.decode<Move>(added.body)))
    expect corrected.status() == 200 and corrected.body == added.body

    // A name is shown as it was typed, so only that has to fit.
    expect admin().post("/moves", move_json(too_long, "open", "open")).status() == 201
  })
}
