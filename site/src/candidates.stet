// Whom the line-up offers as a judge, for what a host has typed.
import text_search
import unicode
import ../../src/panel { Seating }
import ../../src/people { Person }

pub fn offered(everyone: [Person], seating: Seating, typed: Str) -> List<Person> {
  claim every person in result { everyone.has(person) and can_be_seated(person, seating) }

  // The harm to avoid: a host types someone's whole address, and another gets their seat.
  spec address = unicode.fold_simple(unicode.trim(typed))
  claim every owner in everyone {
    if unicode.fold_simple(owner.email) == address {
      result.has(owner) == can_be_seated(owner, seating)
        and every person in result { unicode.fold_simple(person.email) == address }
    }
  }

  // Nobody can get themselves offered for an address by putting it in their name.
  claim if typed.has('@') {
    every person in result { unicode.fold_simple(person.email).starts_with(address) }
  }

  seatable = everyone.filter(person => can_be_seated(person, seating))
  start = unicode.fold_simple(unicode.trim(typed))
  if everyone.any(person => unicode.fold_simple(person.email) == start) {
    seatable.filter(person => unicode.fold_simple(person.email) == start)
  } else if typed.has('@') or typed.contains("＠") {  // The search below reads that as an @ too.
    seatable.filter(person => unicode.fold_simple(person.email).starts_with(start))
  } else {
    seatable.filter(person => text_search.contains("{person.name} {person.email}", typed))
  }
}

fn can_be_seated(person: Person, seating: Seating) -> Bool {
  not person.is_disabled
    and not seating.hosts.has(person.id)
    and not seating.judges.any(judge => judge.id == person.id)
}
