// The names that people type, for moves, holds and themselves.
import unicode

const max_chars = 60

pub type Name = Text
  where it.char_count() <= max_chars, "must have at most 60 characters",
    is_legible(it), "must not be blank or have control characters"

// A hold is shown as its key, which can be longer, and has to fit when it's sent back like that.
pub type Hold = Name
  where key(it).char_count() <= max_chars,
    "must have at most 60 characters as it's shown, where ß is ss"

fn is_legible(name: Str) -> Bool {
  not key(name).is_empty() and not name.char_list().any(c => c.is_unsafe_to_print())
}

// Drops the spaces at either end, and leaves one plain space between words. The blank braille cell
// looks like a space, though Unicode doesn't count it as one.
pub fn tidy(name: Str) -> Text { unicode.words(name.replace("\u{2800}", " ")).join(" ") }

// Two names with the same key mean the same thing. Invisible characters, such as a zero-width space
// or a soft hyphen, come along with pasted text, so they don't count.
pub fn key(name: Str) -> Text {
  var visible = ""
  for c in name.chars {
    if not unicode.is_default_ignorable(c) { visible.push_char(c) }
  }

  // Punctuation comes last, since folding can produce some: U+0149 becomes U+02BC and n.
  var plain = ""
  for c in unicode.name_key(tidy(visible)).chars { plain.push_char(plain_punctuation(c)) }
  plain
}

// Phones and word processors put these in place of the key that was pressed.
fn plain_punctuation(c: Char) -> Char {
  match c {
    '\u{2018}' | '\u{2019}' | '\u{2bc}' | '\u{60}' | '\u{b4}' => '\''
    '\u{201c}'..='\u{201e}' => '"'
    '\u{2010}'..='\u{2015}' | '\u{2212}' => '-'
    else => c
  }
}

expect tidy("  Dile  que No ") == "Dile que No"
expect key("Cross  Hand ") == key("cross hand")
expect key("Vac\u{ed}lala") == key("VACI\u{301}LALA")
expect Name.of(" \u{a0}") is none and Name.of("a\nb") is none and Name.of("é".repeat(61)) is none
expect Name.of("é".repeat(60)) is not none
