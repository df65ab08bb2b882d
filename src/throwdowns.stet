// Listing throwdowns, starting one, and joining its hosts.
import server/backend { Staff, Tx, User }
import ./access { Part }
import ./state { State }
import ./throwdown { Details, Throwdown }

pub data Listing { key id: Text, details: Details }

// The latest date comes first.
export query list(_: User?, db: State) -> List<Listing> by anyone {
  listings =
    access.all_to_watch(db).map(((id, throwdown)) => Listing { id, details: throwdown.details })
  listings.sorted_by(listing => listing.details.date).reversed()
}

// What goes above each of a throwdown's screens.
pub data Heading { details: Details, part: Part }

export query heading(user: User?, db: State, id: Text) -> Heading by anyone {
  throwdown = access.to_watch(db, id)
  Heading { details: throwdown.details, part: access.part_in(throwdown, user) }
}

export mutation create(_: Staff, edit db: State, edit tx: Tx, details: Details) -> Text {
  id = tx.new_id()
  db.throwdowns.insert(id, Throwdown { details, hosts: [tx.user_id] })
  id
}

export mutation join_hosts(staff: Staff, edit db: State, edit tx: Tx, id: Text) {
  var throwdown = access.to_join_as_host(db, staff, tx, id)
  if throwdown.hosts.has(tx.user_id) { return }
  throwdown.hosts.push(tx.user_id)
  db.throwdowns.put(id, throwdown)
}
