// What becomes of the moves that older builds saved.
import error
import sql
import unicode
import server/db { Db }
import server/test_db
import ../access { admin_id }
import ../main { with_saved_rows, with_server }
import ../names
import ./plans { expect_wrap_loops }
import ./school { Student, add_move, admin, id_of, move_json }

with main

// Each build is named for the first thing that it left in a name or a hold, and today's doesn't. It
// had this many of the migrations in database.stet.
table OldBuild              | step_count: Int {
  kept_odd_spaces           | 5
  kept_invisible_characters | 6
  kept_curly_punctuation    | 7
}

fn with_old_school(saved_by: OldBuild, rows: Sql, scene: fn()) {
  with_saved_rows(rows, saved_by.step_count, scene)
}

// ## Spelling

test "the moves that were saved with no-break spaces are tidied at startup" {
  old_moves: Sql = """
    insert into move (name, name_key, start_hold, start_foot, end_hold, end_foot, beats) values
      ('A', 'el\u{a0}uno', 'cross\u{a0}hand', 'left', 'cross \u{3000}hand', 'left', 8),
      ('B', 'el dos', 'open', 'left', 'open', 'left', 8),
      ('C', 'el\u{a0}dos', 'two\u{2009}hands', 'left', 'open', 'left', 8)
    """
  with_old_school(:kept_odd_spaces, old_moves, () => {
    expect test_db.rows("select name_key, start_hold, end_hold from move order by id") == [
      ["el uno", "cross hand", "cross hand"],
      ["el dos", "open", "open"],
      ["el\u{a0}dos", "two hands", "open"],
    ]
  })
}

test "the moves that were saved with invisible characters are tidied at startup" {
  old_moves: Sql = """
    insert into move (name, name_key, start_hold, start_foot, end_hold, end_foot, beats) values
      ('A', 'uno\u{200b}', 'ham\u{ad}merlock', 'left', '\u{feff} cross \u{e0001} hand', 'left', 8),
      ('B', '\u{2060}uno', 'atra\u{34f}\u{301}s', 'left', 'open', 'left', 8),
      ('C', 'dos\u{200b}', 'open\u{fe0f}', 'left', 'open', 'left', 8),
      ('D', 'dos', 'open', 'left', 'open', 'left', 8),
      ('E', '\u{200b}', '\u{3164}', 'left', 'open\u{200b}', 'left', 8)
    """
  with_old_school(:kept_invisible_characters, old_moves, () => {
    expect test_db.rows("select name_key, start_hold, end_hold from move order by id") == [
      ["uno", "hammerlock", "cross hand"],
      ["\u{2060}uno", "atr\u{e1}s", "open"],
      ["dos\u{200b}", "open", "open"],
      ["dos", "open", "open"],
      ["\u{200b}", "\u{3164}", "open"],
    ]
  })
}

test "the moves that were saved with blank braille cells are tidied at startup" {
  old_moves: Sql = """
    insert into move (name, name_key, start_hold, start_foot, end_hold, end_foot, beats) values
      ('A', 'el\u{2800}uno', 'two\u{2800}hand', 'left', '\u{2800}two \u{2800} hand\u{2800}', 'left', 8),
      ('B', 'el uno\u{2800}', 'lady\u{2019}s\u{2800}wrap', 'left', 'open', 'left', 8),
      ('C', 'dos\u{2800}', 'open', 'left', 'open', 'left', 8),
      ('D', 'dos', 'open', 'left', 'open', 'left', 8),
      ('E', '\u{2800}', '\u{2800}', 'left', 'open\u{2800}', 'left', 8)
    """
  with_old_school(:kept_curly_punctuation, old_moves, () => {
    expect test_db.rows("select name_key, start_hold, end_hold from move order by id") == [
      ["el uno", "two hand", "two hand"],
      ["el uno\u{2800}", "lady's wrap", "open"],
      ["dos\u{2800}", "open", "open"],
      ["dos", "open", "open"],
      ["\u{2800}", "\u{2800}", "open"],
    ]
  })
}

const curly_school: Sql = """
  insert into move (name, name_key, start_hold, start_foot, end_hold, end_foot, beats) values
    ('Wrap', 'wrap', 'open', 'left', 'lady\u{2019}s wrap', 'left', 8),
    ('Unwrap', 'unwrap', 'lady''s wrap', 'left', 'open', 'left', 8),
    ('Lady\u{2019}s turn', 'lady\u{2019}s turn', 'open', 'left', 'open', 'left', 8),
    ('Lady''s turn', 'lady''s turn', 'open', 'left', 'open', 'left', 8);
  insert into account (name, role) values ('ann', 'student');
  insert into mark select account.id, move.id, level
  from account, move join (values ('Wrap', 'shaky'), ('Unwrap', 'known')) as marked (name, level) using (name)
  where account.name = 'ann'
  """

test "moves that were saved with a curly apostrophe connect, and keep their ids and marks" {
  with_old_school(:kept_curly_punctuation, curly_school, () => {
    expect_wrap_loops(through: "lady's wrap")
    expect test_db.rows("select id, name from move order by id")
      == [["1", "Wrap"], ["2", "Unwrap"], ["3", "Lady\u{2019}s turn"], ["4", "Lady's turn"]]
    expect admin().get("/accounts/{Student.ann.id}/marks").json_at("items")
      == `[{"move_id":1,"level":"shaky"},{"move_id":2,"level":"known"}]`
  })
}

// The migrations have their own copy of the rule, in SQL. This tries it on each of Unicode's first
// 12,288 characters that the old rule kept, and those include all that README.md lists.
test "a name or a hold that was saved by the old rule is the same as one that's typed today" {
  kept = List
    .filled_by(0x3000, code => Char.of(u32(code)) else panic("it's no surrogate"))
    .filter(c => not (c.is_unsafe_to_print() or c.is_space() or unicode.is_default_ignorable(c)))
  typed = kept.chunks(30).map(chunk => "x{chunk.map(c => "{c}").join("")}x")
  old_keys = typed.map(text => unicode.name_key(text))
  old_moves: Sql = """
    insert into move (name, name_key, start_hold, start_foot, end_hold, end_foot, beats)
    select name, old_key, old_key, 'left', old_key, 'left', 8
    from unnest({typed}::text[], {old_keys}::text[]) as old (name, old_key)
    """
  with_old_school(:kept_curly_punctuation, old_moves, () => {
    saved = test_db.rows("select name, name_key, start_hold, end_hold from move order by id")
    expect saved.size == typed.size
    for i, text in typed {
      key = names.key(text)
      expect saved[i] == [text, key, key, key]
    }
  })
}

test "an older build that's still serving can't save a hold that wouldn't connect" {
  with_server(() => {
    _ = add_move("Wrap", "open", "open")
    with Db = test_db.of_scene() {
      for c in "\u{2019}\u{60}\u{201e}\u{2013}\u{2212}".chars {
        for (start, end) in [("a{c}b", "open"), ("open", "a{c}b")] {
          expect db.transaction(tx => {
            tx.execute("update move set start_hold = {start}, end_hold = {end}")
          }) fails error.Error { cause: :constraint("plain_holds"), .. }
        }
      }
    }
  })
}

// ## Names and holds that would be refused today

test "of two saved moves that now share a name, one has to be renamed when it's corrected" {
  with_old_school(:kept_curly_punctuation, curly_school, () => {
    (plain, curly) = (id_of("Lady's turn"), id_of("Lady\u{2019}s turn"))
    expect admin().put("/moves/{plain}", move_json("Lady's turn", "open", "open")).status() == 200
    expect admin()
        .put("/moves/{curly}", move_json("Lady\u{2019}s turn", "open", "open"))
        .text_at("code")
      == "name_taken"
    expect admin().put("/moves/{curly}", move_json("Right turn", "open", "open")).status() == 200
  })
}

test "a name that saved moves share is taken for as long as any of them has it" {
  spellings = ["Lady\u{2019}s turn", "Lady's turn", "Lady\u{2018}s turn", "Lady`s turn"]
  old_moves: Sql = """
    insert into move (name, name_key, start_hold, start_foot, end_hold, end_foot, beats)
    select name, lower(name), 'open', 'left', 'open', 'left', 8
    from unnest({spellings[..each(2, 4)]}::text[]) as name
    """
  (is_reversed, renames) = (each(false, true), each(false, true))
  with_old_school(:kept_curly_punctuation, old_moves, () => {
    ids = List.filled_by(admin().get("/moves").int_at("items.size"), i => i + 1)
    other = add_move("Basic", "open", "open")
    namesake = move_json("LADY\u{b4}S TURN", "open", "open")
    for id in if is_reversed { ids.reversed() } else { ids } {
      expect admin().post("/moves", namesake).status() == 409
      expect admin().put("/moves/{other}", namesake).status() == 409
      if renames {
        expect admin().put("/moves/{id}", move_json("Turn {id}", "open", "open")).status() == 200
      } else {
        expect admin().delete("/moves/{id}").status() == 204
      }
    }

    expect admin().post("/moves", namesake).status() == 201
  })
}

test "a saved hold of over 60 characters stays until its move is corrected" {
  hold = "a".repeat(59) + "ss"
  old_move: Sql = """
    insert into move (name, name_key, start_hold, start_foot, end_hold, end_foot, beats)
    values ('Wrap', 'wrap', {hold}, 'left', {hold}, 'left', 8)
    """
  with_old_school(:kept_curly_punctuation, old_move, () => {
    wrap = id_of("Wrap")
    drill = admin().get("/drill?attendee={admin_id}&include={wrap}")
    expect drill.text_at("steps.0.move.start.hold") == hold
    expect admin().put("/moves/{wrap}", move_json("Wrap", hold, hold)).status() == 400
    expect admin().get("/moves/{wrap}").text_at("start.hold") == hold
    expect admin().put("/moves/{wrap}", move_json("Wrap", "wrap", "wrap")).status() == 200
  })
}
