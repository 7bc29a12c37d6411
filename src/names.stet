// The names that people type, for moves, holds and themselves.
import error { Sentence }
import unicode

const max_chars = 60

// A name that has been checked, in the form that's shown and in the form that's compared.
pub type Name { pub readonly shown: Text, pub readonly key: Text }

// A request's names come in as plain text and go through here, since the message of a `where`
// couldn't say which character it refused.
pub fn checked_name(field: Str, typed: Str) -> Name {
  claim succeeds == (flaw_in(typed) is none)

  if flaw_in(typed) is some(why) { fail error.with_field(error.bad_request(why), field) }
  Name { shown: tidy(typed), key: key(typed) }
}

// A hold is saved and shown as its key. That can be longer than what was typed, and has to fit when
// it's sent back.
type Hold = Text where it.char_count() <= max_chars

pub fn checked_hold(field: Str, typed: Str) -> Text {
  error.check_field(
    field,
    Hold.of(checked_name(field, typed).key),
    "must have at most 60 characters as it's shown, where ß is ss",
  )
}

// A refused character comes first, since it's the flaw that can't be seen.
fn flaw_in(name: Str) -> Sentence? {
  if name.char_list().first_where(c => is_control(c)) is some(c) {
    return "must not have control characters, and has {code_point(c)}"
  }

  if name.char_count() > max_chars { return "must have at most {max_chars} characters" }
  if key(name).is_empty() { return "must not be blank or have control characters" }
  none
}

// The direction marks come along with pasted text, and are invisible characters like any other.
fn is_control(c: Char) -> Bool {
  c.is_unsafe_to_print() and c is not '\u{200e}' | '\u{200f}' | '\u{61c}'
}

// A Sentence can be made of literals but not of other text, so this can't use `Int.hex`.
fn code_point(c: Char) -> Sentence {
  digits: [Literal; 16] = [
    "0", "1", "2", "3", "4", "5", "6", "7", "8", "9", "A", "B", "C", "D", "E", "F",
  ]
  var written: Sentence = "U+"
  for digit in Int(c).hex(4).bytes {
    written = "{written}{digits[digit.to_digit(16) else panic("it's a hex digit")]}"
  }

  written
}

// Drops the spaces at either end, and leaves one plain space between words. The blank braille cell
// looks like a space, though Unicode doesn't count it as one.
fn tidy(name: Str) -> Text { unicode.words(name.replace("\u{2800}", " ")).join(" ") }

// Two names with the same key mean the same thing. Invisible characters, such as a zero-width space
// or a soft hyphen, come along with pasted text, so they don't count.
pub fn key(name: Str) -> Text {
  var visible = ""
  for c in name.chars {
    if not unicode.is_default_ignorable(c) { visible.push_char(c) }
  }

  // Punctuation comes last, since folding can produce some: U+0149 becomes U+02BC and n.
  var plain = ""
  for c in unicode.name_key(tidy(visible)).chars { plain.push_char(plain_punctuation(c)) }
  plain
}

// Phones and word processors put these in place of the key that was pressed.
fn plain_punctuation(c: Char) -> Char {
  match c {
    '\u{2018}' | '\u{2019}' | '\u{2bc}' | '\u{60}' | '\u{b4}' => '\''
    '\u{201c}'..='\u{201e}' => '"'
    '\u{2010}'..='\u{2015}' | '\u{2212}' => '-'
    else => c
  }
}

expect tidy("  Dile  que No ") == "Dile que No"
expect key("Cross  Hand ") == key("cross hand")
expect key("Vac\u{ed}lala") == key("VACI\u{301}LALA")
expect [" \u{a0}", "a\nb", "é".repeat(61)].all(typed => flaw_in(typed) is not none)
expect flaw_in("é".repeat(60)) is none
