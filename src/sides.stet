// Whose cup is on which side. The table is private, since code that could reach a sealed row could
// compare it with a guess. main.stet lists the functions that may reach `first_cup`.
part of state

// The side that the first barista of a throwdown's latest duel has. It's none before any draw.
pub fn State.first_cup(self, id: Str) -> Side? {
  sealed = try @sides.get(id)
  sealed.read(private_rows.read_as(id)) else panic("a throwdown owns its sides")
}

pub fn State.place_cups(edit self, id: Str, first_cup: Side) {
  @sides.put(id, Private(id, first_cup))
}

pub fn State.clear_cups(edit self, id: Str) { @sides.remove(id) }
