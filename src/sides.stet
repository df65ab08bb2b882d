// Whose cup is on which side. The table is private, since code that could reach a sealed row could
// compare it with a guess. main.stet lists the functions that may reach `first_cup`.
part of state

// Releases that ran one duel at a time kept only the sides of a throwdown's latest duel, and not
// its number. An upgrade can't look that up, since it sees just the key, so it files them under
// this.
pub const unnumbered = 0

fn key_for_old_sides(id: Text) -> (Text, Int)? { (id, unnumbered) }

// The side that this duel's first barista has.
//
// The unnumbered sides are for the duel that was on at the upgrade. A later duel never gets them,
// since `Draw.save` is proved to save its own as it's drawn, and those are looked for first. A duel
// that's over or hasn't been drawn may, but the desk doesn't ask about one, and a vote in one is
// refused.
pub fn State.first_cup(self, id: Str, number: Int) -> Side? {
  sealed = try (@sides.get((id, number)) else @sides.get((id, unnumbered)))
  sealed.read(private_rows.read_as(id)) else panic("a throwdown owns its sides")
}

pub fn State.place_cups(edit self, id: Str, number: Int, first_cup: Side) {
  @sides.put((id, number), Private(id, first_cup))
}

pub fn State.clear_cups(edit self, id: Str) { _ = @sides.remove_range(:under(id)) }
