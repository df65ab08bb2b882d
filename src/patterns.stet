// The list of patterns that a duel's is drawn from.
import calls
import server/backend { Staff, Tx }
import ../share/names
import ./access
import ./state { State }
import ./throwdown { Pattern, Throwdown }

export query list(staff: Staff, db: State, id: Text) -> List<Pattern> {
  access.to_host(db, staff, id).patterns
}

export mutation add(staff: Staff, edit db: State, edit tx: Tx, id: Text, pattern: Pattern) {
  access.change_as_host(edit db, staff, tx, id, throwdown => {
    if throwdown.patterns.any(listed => names.are_same(listed, pattern)) {
      fail calls.invalid("That's on the list already.", field: "pattern")
    }

    throwdown.patterns.push(earlier_spelling(throwdown, pattern) else pattern)
  })
}

// A duel that has been drawn keeps its pattern.
export mutation remove(staff: Staff, edit db: State, edit tx: Tx, id: Text, pattern: Pattern) {
  access.change_as_host(edit db, staff, tx, id, throwdown => {
    throwdown.patterns.retain(listed => listed != pattern)
  })
}

// Attempts are counted by a pattern's name, so one that's put back has to be spelled as it was.
fn earlier_spelling(throwdown: Throwdown, pattern: Str) -> Pattern? {
  throwdown.duels.first_where(duel => names.are_same(duel.pattern, pattern))?.pattern
    else throwdown.results.first_where(past => names.are_same(past.pattern, pattern))?.pattern
}
