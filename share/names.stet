// Telling baristas and patterns apart by their names.
import unicode

// Two names have the same key if they read the same on a screen. A browser shows any run of spaces
// as one, a pasted name may bring invisible characters, and a phone curls its apostrophes.
fn key(name: Str) -> Text {
  var visible = ""
  for c in name.chars {
    if unicode.is_default_ignorable(c) { continue }
    visible.push_char(if c is '‘' | '’' { '\'' } else { c })
  }

  unicode.name_key(unicode.words(visible).join(" "))
}

pub fn are_same(a: Str, b: Str) -> Bool { key(a) == key(b) }
