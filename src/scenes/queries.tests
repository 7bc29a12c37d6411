// What the four planning routes take in a query, and from whom. No account or move has the id 99.
import server/scenarios { anonymous }
import ../access { admin_id }
import ../main { with_server }
import ../queries { practice_names }
import ./plans { exclude, include, step_names }
import ./school {
  School, Student, add_person, admin, all_three, ann_and_bo, id_of, move, only_ann, set_up_school,
}
import ./syllabi { eight_moves, six_moves }

with main

const planning_routes: List<Text> = ["/drill", "/dead-ends", "/next-move", "/practice"]

// A student may call /practice, so there it's her query that's refused, and not her role.
fn student_refusal(path: Str) -> Int {
  if path == "/practice" { 400 } else { 403 }
}

// ## Names

test "a misspelt query is refused, and doesn't plan for another class" {
  with_server(() => {
    School { ann, bo, .. } = set_up_school([
      move("Cross body lead", "closed", "open", shaky: [:ann]),
      move("Back to closed", "open", "closed", known: [:ann]),
    ])

    drill = admin().get("/drill?{ann_and_bo}")
    expect drill.int_at("steps.size") == 0 and drill.text_at("left_out.0.reason") == "no_way_back"
    expect drill.text_at("left_out.0.move.name") == "Cross body lead"
    expect step_names(admin().get("/drill?{only_ann}&")) == ["Cross body lead", "Back to closed"]

    lead = id_of("Cross body lead")
    for path in planning_routes {
      for (name, value) in [("atendee", bo.id), ("includes", lead), ("Include", lead)] {
        target = "{path}?{only_ann}&{name}={value}"
        refusal = admin().get(target)
        expect refusal.status() == 400 and refusal.text_at("error").contains(name)
        expect ann.client.get(target).status() == student_refusal(path)
        expect anonymous().get(target).status() == 401
      }
    }
  })
}

test "a refusal of a name lists each name that a query can have" {
  with_server(() => {
    why = admin().get("/practice?maxphrases=4").text_at("error")
    expect practice_names.all(name => why.contains(name))
  })
}

// Each way to drop, double or capitalize one letter, and the endings that other servers allow.
fn slips_of(name: Str) -> List<Text> {
  var slips = ["s", "[]", ".0", " ", "=", "&"].map(ending => "{name}{ending}")
  for at in 0..name.size {
    (before, letter, after) = (name[..at], name[at..at + 1], name[at + 1..])
    for typed in ["", letter.repeat(2), letter.upper_ascii()] {
      slips.push("{before}{typed}{after}")
    }
  }

  slips
}

test "any name that a planning route doesn't take is named in its refusal, wherever it comes" {
  path = planning_routes[each(0..planning_routes.size)]
  with_server(() => {
    ann = set_up_school(six_moves).ann
    for name in slips_of("attendee")
        + slips_of("include")
        + slips_of("exclude")
        + ["after", "amp;include", "\u{e9}"] {
      stray = name.percent_encode()
      for query in [
        "{stray}=3",
        "{stray}=3&{ann_and_bo}",
        "{ann_and_bo}&{stray}",
        "include=x&{stray}=",
      ] {
        refusal = admin().get("{path}?{query}")
        expect refusal.status() == 400 and refusal.text_at("error").contains(name)
      }

      expect ann.client.get("{path}?{ann_and_bo}&{stray}=3").status() == student_refusal(path)
      expect anonymous().get("{path}?{ann_and_bo}&{stray}=3").status() == 401
    }
  })
}

// None of these names a real account or move, so a route that answers has ignored some of its
// query.
test "no part of a planning query is ignored, however it's written" {
  path = planning_routes[each(0..planning_routes.size)]
  with_server(() => {
    _ = set_up_school(six_moves)
    for separator in ["&", "&&", ";", "?", ",", "%26"] {
      for name in ["attendee", "include", "exclude", "%69nclude", "", "+", "%00", "%ff", "%zz"] {
        for value in ["", "=", "=99", "=2,99", "=2=99"] {
          if name.is_empty() and value.is_empty() { continue }
          expect admin().get("{path}?{ann_and_bo}{separator}{name}{value}").status() == 400
        }
      }
    }
  })
}

test "a stray & is harmless, a name may be escaped, and other routes ignore unknown names" {
  with_server(() => {
    _ = set_up_school(six_moves)
    for path in planning_routes {
      plain = admin().get("{path}?{ann_and_bo}&{include("Unwind")}")
      expect plain.status() == 200
      expect admin().get("{path}?&{only_ann}&&%61ttendee={Student.bo.id}&{include("Unwind")}&").body
        == plain.body
    }

    (basic, anns_marks) = ("/moves/{id_of("Basic")}", "/accounts/{Student.ann.id}/marks")
    for path in ["/moves", basic, "/marks", "/accounts", anns_marks, "/healthz"] {
      expect admin().get("{path}?atendee=3").status() == 200
    }
  })
}

// ## Values

test "a class has to be of real attendees and moves, and a student plans only her practice" {
  with_server(() => {
    ann = set_up_school(six_moves).ann
    for path in planning_routes {
      expect admin().get(path).status() == 400
      expect admin().get("{path}?attendee=").status() == 400
      expect admin().get("{path}?{ann_and_bo}&attendee=99").text_at("code") == "no_such_attendee"
      expect admin().get("{path}?{ann_and_bo}&include=99").text_at("code") == "no_such_move"
      expect admin().get("{path}?{ann_and_bo}&{ann_and_bo}").body
        == admin().get("{path}?{ann_and_bo}").body
      expect ann.client.get("{path}?attendee={ann.id}").status()
        == if path == "/practice" { 200 } else { 403 }
    }
  })
}

test "an excluded move has to exist, and can't be included too" {
  with_server(() => {
    _ = set_up_school(eight_moves)
    included = "{include("Open break")}&{include("Right turn")}"
    excluded = "{exclude("Back to closed")}&{exclude("Right turn")}"
    for path in planning_routes {
      unknown = admin().get("{path}?{all_three}&exclude=99")
      expect unknown.status() == 400 and unknown.text_at("code") == "no_such_move"
      clash = admin().get("{path}?{all_three}&{included}&{excluded}")
      expect clash.status() == 400 and clash.text_at("code") == "included_and_excluded"
      expect clash.text_at("error").contains("Move {id_of("Right turn")} ")
    }
  })
}

test "only /practice takes a limit, and only one from 1 to 64" {
  with_server(() => {
    ann = set_up_school(eight_moves).ann
    for value in [
      "=0", "=65", "=2.5", "=", "", "=-1", "=4.0", "=1e1", "=+4", "=4,4", "=4&max_phrases=4",
      "=&max_phrases=4", "=4&max_phrases=", "=4&%6dax_phrases=4", "=18446744073709551620",
    ] {
      expect admin().get("/practice?{all_three}&max_phrases{value}").status() == 400
    }

    // An underscore has no capital, so one of the slips is no slip.
    slips = slips_of("max_phrases").filter(name => name != "max_phrases")
    strays = slips.map(name => ("/practice", name))
      + planning_routes.filter(path => path != "/practice").map(path => (path, "max_phrases"))
    for (path, name) in strays {
      refusal = admin().get("{path}?{all_three}&{name.percent_encode()}=4")
      expect refusal.status() == 400 and refusal.text_at("code") == "no_such_name"
    }

    expect ann.client.get("/practice?{all_three}").status() == 403
    expect anonymous().get("/practice?{all_three}").status() == 401
  })
}

// ## Several faults

test "a query with several faults is refused for the same one, however they're ordered" {
  is_reversed = each(false, true)
  with_server(() => {
    ann = set_up_school([move("Basic", "closed", "closed")]).ann
    faults: List<Text> = [
      "Include=1",
      "attendee=99",
      "exclude=99",
      "{include("Basic")}&{exclude("Basic")}",
      "max_phrases=0",
    ]

    refusals = List.filled_by(faults.size, mended => {
      left = if is_reversed { faults[mended..].reversed() } else { faults[mended..] }
      admin().get("/practice?{only_ann}&{left.join("&")}")
    })

    expect refusals.all(refusal => refusal.status() == 400)
    expect refusals[..4].map(refusal => refusal.text_at("code"))
      == ["no_such_name", "no_such_attendee", "no_such_move", "included_and_excluded"]
    expect refusals[4].text_at("field") == "max_phrases"
    expect ann.client.get("/practice?attendee=99&exclude=99&max_phrases=0").status() == 403
  })
}

// ## A student's query

test "a student's bad query gets the error that a teacher's would" {
  with_server(() => {
    ann = set_up_school(eight_moves).ann.client
    expect ann.get("/practice?exclude=99").text_at("code") == "no_such_move"
    expect ann.get("/practice?maxphrases=4").text_at("code") == "no_such_name"

    clash = "{include("Right turn")}&{exclude("Right turn")}"
    for query in [
      "max_phrases=0",
      "max_phrases=65",
      "max_phrases=",
      "max_phrases=4&max_phrases=4",
      "exclude=99",
      "include=99",
      clash,
      "include=",
      "maxphrases=4",
      "atendee=3",
      "attendee",
      "attendee=",
      "attendee=me",
      "attendee=2,3",
      "attendee=2;attendee=3",
      "=3",
    ] {
      refusal = admin().get("/practice?{query}&{only_ann}")
      expect refusal.status() == 400
      for reply in [ann.get("/practice?{query}"), ann.get("/practice?{query}&{only_ann}")] {
        expect reply.status() == 400 and reply.body == refusal.body
      }
    }
  })
}

test "the other plans stay for teachers, who still have to name the class" {
  with_server(() => {
    ann = set_up_school(eight_moves).ann.client
    for path in ["/drill", "/dead-ends", "/next-move"] {
      expect ann.get("{path}?{only_ann}").status() == 403 and ann.get(path).status() == 403
    }

    expect admin().get("/practice").status() == 400
    expect add_person("celia", "teacher").client.get("/practice").status() == 400
    expect anonymous().get("/practice").status() == 401
  })
}

test "a student who names anyone else gets the same refusal, whoever it is" {
  with_server(() => {
    ann = set_up_school(eight_moves).ann.client
    refusal = ann.get("/practice?attendee={Student.bo.id}")
    expect refusal.text_at("error") == "A student can only ask for their own practice."
    for who in [admin_id, Student.bo.id, 99, 0, -2] {
      for query in ["attendee={who}", "{only_ann}&attendee={who}", "%61ttendee={who}&{only_ann}"] {
        reply = ann.get("/practice?{query}")
        expect reply.status() == 403 and reply.body == refusal.body
      }
    }
  })
}
