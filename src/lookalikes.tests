// A host tells baristas and patterns apart by reading their names, so no two may read the same.
import random
import test_tabs { css }
import unicode
import server/scenarios
import ./baristas { sign_up_by_form }
import ./evening { Evening }
import ./line_up_rules
import ./main { play }
import ./throwdown { Barista, Profile, contest_of }

const names: List<Text> = ["Ada Lee", "Zoé O'Neil", "Li Na Wu", "Irmak Ki-ho"]

// Every character that Unicode calls a dash, and two more that it names as a hyphen and a minus.
fn dashes() -> List<Text> {
  ranges = unicode.property_ranges("Dash") else never
  var found: List<Text> = ["\u{2043}", "\u{2d7}"]
  for range in ranges.chunks(2) {
    for code in range[0]..=range[1] { found.push("{Char(code)}") }
  }

  found
}

// Another way that a keyboard or a paste could give the same name.
fn retyped(name: Str, edit rng: random.Rng) -> Text {
  unseen: [Str] = ["\u{ad}", "\u{200b}", "\u{200e}", "\u{202c}", "\u{2060}", "\u{feff}"]
  var typed = ""
  for c in name.chars {
    ways: List<Text> = match c {
      ' ' => [" ", "  ", "\t", "\u{a0}", " \u{200b} ", "\u{3000}", "\u{2800}"]
      '\'' => ["'", "\u{2018}", "\u{2019}", "\u{2bc}", "\u{b4}", "`"]
      '-' => dashes()
      'i' | 'I' => ["i", "I", "ı", "İ", "I\u{307}"]
      'é' => ["é", "É", "e\u{301}"]
      else => ["{c}", "{c}".upper_ascii()]
    }

    typed.add(ways[rng.below(ways.size)])
    if rng.chance(0.1) { typed.add(unseen[rng.below(unseen.size)]) }
  }

  if rng.chance(0.2) { typed.add([" ", "\u{2800}"][rng.below(2)]) }
  typed
}

test "no save can add a barista whose name reads as another's does" (seed: Int) {
  var rng = random.new(seed)
  for name in names {
    was = contest_of([retyped(name, edit rng)])
    var now = copy was
    now.baristas["new"] = Barista { profile: Profile { name: retyped(name, edit rng) } }
    expect not line_up_rules.keeps_names_apart(was, now)
  }
}

test "a host is told when a name is taken, however it's typed" (seed: Int) with scenarios {
  set_time_limit(2m)
  play(() => {
    var rng = random.new(seed)
    evening = Evening.prepare(["Ben"], [])
    for name in names {
      evening.sign_up(retyped(name, edit rng))
      evening.add_pattern(retyped(name, edit rng))

      again = retyped(name, edit rng)
      expect evening.sign_up(again) fails e and e.message.contains("has that name already")
      expect evening.rename("Ben", again) fails e and e.message.contains("has that name already")
      expect evening.add_pattern(again) fails e and e.message.contains("on the list already")
    }
  })
}

test "a former name stays taken, however it's typed" (seed: Int) with scenarios {
  set_time_limit(2m)
  play(() => {
    var rng = random.new(seed)
    evening = Evening.prepare(["Ada", "Ben"])
    evening.play_duel(1)
    var latest: Text = "Ada"
    for name in names.map(it => retyped(it, edit rng)) + ["Adah"] {
      evening.rename(latest, name)
      latest = name
    }

    for name in names {
      expect evening.sign_up(retyped(name, edit rng)) fails e
        and e.message.contains("Adah has gone by that name")
    }
  })
}

test "a pattern that's put back keeps its attempts, however it's typed" (seed: Int) with scenarios {
  set_time_limit(2m)
  play(() => {
    var rng = random.new(seed)
    evening = Evening.prepare(["Ada", "Ben"])
    evening.set_patterns(["Monk's head"])
    evening.play_duel(1)
    evening.remove_pattern("Monk's head")
    evening.add_pattern(retyped("Monk's head", edit rng))
    expect evening.patterns() == ["Monk's head"]
  })
}

test "the page doesn't suggest a pattern that's listed, however it's typed"
    with scenarios, test_tabs {
  play(() => {
    evening = Evening.prepare([], [])
    tab = evening.host.open_tab(evening.address("lineup"))
    expect tab.is_visible("Add Monk's head")
    tab.type("New pattern", each("Monk's head ", "monk\u{2019}s  head"))
    tab.click("Add")
    expect not tab.is_visible("Add Monk's head")
  })
}

test "names that read differently are all accepted" with scenarios {
  play(() => {
    different: [Str] = [
      "Jo Ann", "Joann", "Jo-Ann", "Zoé", "Zoe", "O'Neil", "ONeil", "李娜", "李安", "Mary Ann",
      "MaryAnn", "Ben", "\u{412}en", "Ines", "Ínes", "Zak", "Żak",
    ]
    expect Evening.prepare(different, []).board().standings.size == different.size
  })
}

test "a name that's another's, blank or reversed is refused, with the reason beside it"
    with scenarios, test_tabs {
  taken = "Someone has that name already."
  (name, reason) = each(
    ("O\u{2bc}Neil", taken),
    ("O\u{b4}Neil", taken),
    ("ŞAHİN YILDIZ", taken),
    ("Jo\u{2011}Ann", taken),
    ("Jo\u{2013}Ann", taken),
    ("\u{2800}", "That would show as a blank."),
    ("\u{202e}nneA", "That has a hidden character that changes its direction."),
  )
  play(() => {
    evening = Evening.prepare(["O\u{2019}Neil", "Şahin Yıldız", "Jo-Ann"], [])
    tab = evening.host.open_tab(evening.address("lineup"))
    sign_up_by_form(tab, name)
    expect evening.board().standings.size == 3 and tab.has_text(css("#new-barista + *"), reason)

    for different in ["ONeil", "Jo Ann"] { sign_up_by_form(tab, different) }
    expect evening.board().standings.size == 5
  })
}

test "no barista or pattern gets a name that's blank, or has an override anywhere" (seed: Int)
    with scenarios {
  set_time_limit(2m)
  play(() => {
    var rng = random.new(seed)
    evening = Evening.prepare(["Ben"], [])
    at = rng.below(4)
    overridden = ["\u{202d}", "\u{202e}"].map(it => Text("{"Ada"[..at]}{it}{"Ada"[at..]}"))
    for name in overridden + ["{retyped(" ", edit rng)}\u{2800}", "\u{3164}"] {
      expect evening.sign_up(name) fails e and e.kind is :invalid
      expect evening.rename("Ben", name) fails e and e.kind is :invalid
      expect evening.add_pattern(name) fails e and e.kind is :invalid
    }
  })
}
