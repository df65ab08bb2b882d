// Listing throwdowns, and what a host does to one as a whole.
import calls { Edit, Seen }
import server/backend { Staff, Tx, User }
import ./access { Part }
import ./state { State }
import ./throwdown { Details, Profile, Throwdown }

pub type Progress = signing_up | under_way(still_in: Int) | won(champion: Text)

pub data Listing { key id: Text, details: Details, part: Part, entrants: Int, progress: Progress }

// Those that are under way come first, and then the latest.
export query list(user: User?, db: State) -> List<Listing> by anyone {
  listings = access.all_to_watch(db).map(((id, throwdown)) => Listing {
    id,
    details: throwdown.details,
    part: access.part_in(throwdown, user),
    entrants: throwdown.baristas.size,
    progress: progress_of(throwdown),
  })

  listings
    .sorted_by(listing => (listing.progress is :under_way(_), listing.details.date))
    .reversed()
}

fn progress_of(throwdown: Throwdown) -> Progress {
  if throwdown.champion() is some(id) { return :won(throwdown.name_of(id)) }
  if throwdown.duels_drawn() == 0 { return :signing_up }
  :under_way(throwdown.standing().size)
}

// What goes above each of a throwdown's screens.
pub data Heading { details: Details, part: Part }

export query heading(user: User?, db: State, id: Text) -> Heading by anyone {
  throwdown = access.to_watch(db, id)
  Heading { details: throwdown.details, part: access.part_in(throwdown, user) }
}

export mutation create(_: Staff, edit db: State, edit tx: Tx, details: Details) -> Text {
  id = tx.new_id()
  db.throwdowns.insert(id, Throwdown { details, hosts: [tx.user_id] })
  id
}

export mutation update(
  staff: Staff,
  edit db: State,
  edit tx: Tx,
  id: Text,
  change: Edit<Details>,
) -> Details {
  // The name and the date are only labels, so the contest goes on as it was.
  claim if succeeds {
    (old db).throwdowns.row(id) is some(earlier)
      and identical(db.throwdowns.row(id), some(Throwdown { ..earlier, details: result }))
  }

  details = change.over(access.to_host(db, staff, id).details)
  access.change_as_host(edit db, staff, tx, id, throwdown => { throwdown.details = details })
  details
}

export query may_delete(staff: Staff, db: State, id: Text) -> Bool {
  access.may_delete(db, staff, id)
}

// What a host is shown before they delete a throwdown.
pub data Summary { id: Text, details: Details, baristas: List<Profile>, duels_drawn: Int }

export query summary(staff: Staff, db: State, id: Text) -> Summary {
  summarize(id, access.to_host(db, staff, id))
}

fn summarize(id: Str, throwdown: Throwdown) -> Summary {
  baristas = throwdown.baristas.map((_, barista) => barista.profile)
  Summary { id, details: throwdown.details, baristas, duels_drawn: throwdown.duels_drawn() }
}

export mutation delete(staff: Staff, edit db: State, edit tx: Tx, seen: Seen<Summary>) {
  claim if succeeds {
    db.throwdowns.row(seen.value.id) is none
      and every number: Int { db.first_cup(seen.value.id, number) is none }
  }

  id = seen.value.id
  seen.check_unchanged(summarize(id, access.to_delete(db, staff, tx, id)))
  db.throwdowns.remove(id)
  db.clear_cups(id)
}

export mutation join_hosts(staff: Staff, edit db: State, edit tx: Tx, id: Text) {
  var throwdown = access.to_join_as_host(db, staff, tx, id)
  if throwdown.hosts.has(tx.user_id) { return }
  throwdown.hosts.push(tx.user_id)
  db.throwdowns.put(id, throwdown)
}
