// Telling baristas and patterns apart by their names.
import unicode

// Two names have the same key if they read the same on a screen. A browser shows any run of spaces
// as one, a pasted name may bring invisible characters, and a phone curls its apostrophes.
fn key(name: Str) -> Text {
  var visible = ""
  for c in name.chars {
    if unicode.is_default_ignorable(c) { continue }
    visible.push_char(if c is '‘' | '’' { '\'' } else { c })
  }

  unicode.name_key(unicode.words(visible).join(" "))
}

pub fn are_same(a: Str, b: Str) -> Bool { key(a) == key(b) }

// Why nothing may be given this name. It isn't a rule of the names' types, since earlier releases
// saved such names, and those throwdowns still have to open.
pub fn refusal(name: Str) -> Text? {
  if name.contains("\u{202d}") or name.contains("\u{202e}") {
    return "That has a hidden character that changes its direction. Type it in afresh."
  }

  if key(name).is_empty() { return "That would show as a blank. Enter a name that can be read." }
  none
}
