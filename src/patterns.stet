// The list of patterns that a duel's is drawn from.
import calls
import server/backend { Staff, Tx }
import ../share/names
import ./access
import ./state { State }
import ./throwdown { Pattern, Throwdown }

export query list(staff: Staff, db: State, id: Text) -> List<Pattern> {
  access.to_host(db, staff, id).patterns
}

export mutation add(staff: Staff, edit db: State, edit tx: Tx, id: Text, pattern: Pattern) {
  access.change_as_host(edit db, staff, tx, id, throwdown => {
    if names.refusal(pattern) is some(reason) { fail calls.invalid(reason, field: "pattern") }
    if throwdown.patterns.any(listed => names.are_same(listed, pattern)) {
      fail calls.invalid("That's on the list already.", field: "pattern")
    }

    throwdown.patterns.push(earlier_spelling(throwdown, pattern) else pattern)
  })
}

// A duel that has been drawn keeps its pattern.
export mutation remove(staff: Staff, edit db: State, edit tx: Tx, id: Text, pattern: Pattern) {
  access.change_as_host(edit db, staff, tx, id, throwdown => {
    throwdown.patterns.retain(listed => listed != pattern)
  })
}

// Attempts are counted by a pattern's name, so one that's put back has to be spelled as it was.
fn earlier_spelling(throwdown: Throwdown, pattern: Str) -> Pattern? {
  drawn = throwdown.duels.map(duel => duel.pattern) + throwdown.results.map(past => past.pattern)

  // An earlier release may have drawn two spellings, each with attempts of its own.
  drawn.first_where(it => it == pattern) else drawn.first_where(it => names.are_same(it, pattern))
}
