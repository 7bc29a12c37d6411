fn name_of(typed: Str) -> Name? {
  checked_name("name", typed) catch _ { return none }
}

fn hold_of(typed: Str) -> Text? {
  checked_hold("hold", typed) catch _ { return none }
}

fn chars_with(property: Str) -> List<Char> {
  ranges = unicode.property_ranges(property) else panic("Unicode has that property")
  var found = List<Char>()
  for i in 0..ranges.size by 2 {
    for code in ranges[i]..=ranges[i + 1] { found.push(Char.of(u32(code)) else continue) }
  }

  found
}

// Unicode calls the blank braille cell a symbol, but it looks like any other space.
fn spaces() -> List<Char> { chars_with("White_Space") + "\u{2800}".char_list() }

// The control characters, the line and paragraph separators, those that embed, override or isolate
// a direction, and those that Stet keeps for bytes that aren't UTF-8.
fn is_refused(c: Char) -> Bool {
  Int(c) is 0..=0x1f | 0x7f..=0x9f | 0x2028..=0x202e | 0x2066..=0x2069 | 0x10fe80..=0x10feff
}

fn expect_same_name(typed: Str, seen: Str) {
  if typed.char_list().any(c => is_refused(c)) {
    expect name_of(typed) is none and hold_of(typed) is none
  } else {
    expect name_of(typed)?.key == key(seen) and hold_of(typed) == key(seen)
  }
}

test "no invisible character, wherever it's put, makes another name" {
  seen = "Vaci\u{301}lala por atra\u{301}s"
  letters = seen.char_list().map(c => "{c}")
  for unseen in chars_with("Default_Ignorable_Code_Point") {
    for at in 0..=letters.size {
      expect_same_name("{letters[..at].join("")}{unseen}{letters[at..].join("")}", seen)
    }

    expect_same_name("{unseen} cross {unseen} hand {unseen}", "cross hand")
  }
}

test "no kind of space makes another name" {
  for space in spaces() {
    expect_same_name("{space}cross{space}{space}hand{space}", "cross hand")
  }
}

test "a name with nothing to see is refused" {
  for c in chars_with("Default_Ignorable_Code_Point") + spaces() {
    expect name_of("{c}") is none and name_of("{c} {c}") is none
    for space in spaces() {
      expect name_of("{c}{space}") is none and hold_of("{space}{c}") is none
    }
  }
}

test "every kind of space that can be typed is shown as one plain space" {
  for space in spaces().filter(c => not c.is_unsafe_to_print()) {
    typed = "{space}Two{space} {space}Hand{space}"
    expect name_of(typed)?.shown == "Two Hand" and hold_of(typed) == "two hand"
  }
}

test "a name may have the invisible characters that its script needs" {
  for name in ["\u{645}\u{6cc}\u{200c}\u{631}\u{648}\u{645}", "\u{1f46f}\u{200d}\u{2640}\u{fe0f}"] {
    expect name_of(name)?.shown == name
  }
}

test "names that look different stay different" {
  looks = ["cross hand", "crosshand", "cross-hand", "cross hands", "cro\u{301}ss hand", "\u{1f483}"]
  expect Set.of(looks.map(name => key(name))).size == looks.size
}

// Each plain character, and those that README.md says count as it.
const look_alikes: List<(Text, Text)> = [
  ("'", "\u{2018}\u{2019}\u{2bc}\u{60}\u{b4}"),
  ("\"", "\u{201c}\u{201d}\u{201e}"),
  ("-", "\u{2010}\u{2011}\u{2012}\u{2013}\u{2014}\u{2015}\u{2212}"),
]

fn every_char() -> List<Char> {
  var found = List<Char>()
  for code in 0..=0x10ffff { found.push(Char.of(u32(code)) else continue) }
  found
}

test "just the listed characters are refused" {
  set_time_limit(120s)
  for c in every_char() { expect (name_of("Co{c}pa") is none) == is_refused(c) }
}

test "no listed apostrophe, quotation mark or dash, wherever it's put, makes another name" {
  for (plain, others) in look_alikes {
    for other in others.chars {
      for form in ["_", "_s", "r_r", "ladies_", "a _ b", "__a_"] {
        typed = form.replace("_", "{other}")
        expect name_of(typed)?.shown == typed
        expect key(typed) == form.replace("_", plain)
      }
    }
  }
}

// Unicode's own rules turn a few characters into listed ones, as they do U+0149 into U+02BC and n.
test "every visible character counts as itself, apart from its case and the listed ones" {
  set_time_limit(120s)
  blanks = Set.of(spaces())
  for c in every_char() {
    if blanks.has(c) or unicode.is_default_ignorable(c) { continue }
    expected = unicode.name_key("{c}").char_list().map(part => {
      if look_alikes.first_where(((_, others)) => others.contains("{part}")) is some((plain, _)) {
        plain
      } else {
        "{part}"
      }
    })

    expect key("{c}") == expected.join("")
  }
}

fn expect_can_be_sent_back(typed: Str) {
  shown = hold_of(typed) else return
  expect hold_of(shown) == shown
}

test "a hold with any character can be sent back as it's shown" {
  set_time_limit(120s)
  for c in every_char() {
    expect_can_be_sent_back("{c}")
    if key("{c}") == "{c}" { continue }
    for count in [20, 21, 30, 31, 60] { expect_can_be_sent_back("{c}".repeat(count)) }
    expect_can_be_sent_back("a".repeat(59) + "{c}")
  }
}

// Characters that grow, shrink, vanish or combine with their neighbors on the way to a key.
const shifty: List<Char> = "aI \u{df}\u{130}\u{149}\u{390}\u{1fb3}\u{fb03}\u{1d160}\u{1fef}\u{b4}\u{2019}\u{301}\u{323}\u{344}\u{345}\u{34f}\u{200d}\u{2000}\u{2800}\u{1100}\u{1161}\u{11a8}".char_list()

test "a mix of such characters can be sent back, at any length" (picks: List<u8>) {
  mix = picks.first_items(12).map(pick => "{shifty[pick % shifty.size]}").join("")
  for padding in 0..=60 { expect_can_be_sent_back("a".repeat(padding) + mix) }
}

test "a hold may have 60 characters, both as typed and as shown" {
  for hold in ["a".repeat(60), "\u{df}".repeat(30), "e\u{301}".repeat(30), "\u{1f483}".repeat(60)] {
    expect hold_of(hold) is not none and hold_of(hold + "a") is none
  }
}
