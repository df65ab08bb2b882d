// Telling baristas and patterns apart by their names.
import unicode

// Two names have the same key if they read the same on a screen. A browser shows any run of spaces
// as one, a pasted name may bring invisible characters, and U+2800 is drawn as a space.
fn key(name: Str) -> Text {
  var visible = ""
  for c in name.chars {
    if unicode.is_default_ignorable(c) { continue }
    visible.push_char(if c == '\u{2800}' { ' ' } else { c })
  }

  var plain = ""
  for c in unicode.nfd(unicode.name_key(unicode.words(visible).join(" "))).chars {
    plain.push_char(plain_form(c))
  }

  plain.replace("i\u{307}", "i")  // which is what İ has become in lower case
}

// Keyboards differ in their apostrophes and dashes, and Turkish pairs I with ı, and İ with i.
fn plain_form(c: Char) -> Char {
  match c {
    '‘' | '’' | '\u{2bc}' | '´' | '`' => '\''
    'ı' => 'i'

    // These hyphens, dashes and minus signs aren't in Unicode's category for them.
    '\u{2d7}' | '\u{2043}' | '\u{2053}' | '\u{207b}' | '\u{208b}' | '\u{2212}' => '-'
    else => if unicode.category(c) is :dash_punctuation { '-' } else { c }
  }
}

pub fn are_same(a: Str, b: Str) -> Bool { key(a) == key(b) }

// Why nothing may be given this name. It isn't a rule of the names' types, since earlier releases
// saved such names, and those throwdowns still have to open.
pub fn refusal(name: Str) -> Text? {
  if name.contains("\u{202d}") or name.contains("\u{202e}") {
    return "That has a hidden character that changes its direction. Type it in afresh."
  }

  if key(name).is_empty() {
    return "That would show as a blank. Enter a name that can be read."
  }

  none
}
