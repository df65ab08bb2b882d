// Whose cup is on which side. The table is private, since code that could reach a sealed row could
// compare it with a guess. main.stet lists the functions that may reach `first_cup`.
part of state

// Earlier releases kept only the sides of a throwdown's latest duel, and not its number.
pub const unnumbered = 0

fn key_for_old_sides(id: Text) -> (Text, Int)? { (id, unnumbered) }

// The side that this duel's first barista has.
pub fn State.first_cup(self, id: Str, number: Int) -> Side? {
  sealed = try (@sides.get((id, number)) else @sides.get((id, unnumbered)))
  sealed.read(private_rows.read_as(id)) else panic("a throwdown owns its sides")
}

pub fn State.place_cups(edit self, id: Str, number: Int, first_cup: Side) {
  @sides.put((id, number), Private(id, first_cup))
}

pub fn State.clear_cups(edit self, id: Str) { _ = @sides.remove_range(:under(id)) }
