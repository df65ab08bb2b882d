// What the server and the page both know about the contest.
pub const starting_lives = 3
pub const panel_size = 3
pub const max_unfinished_duels = 3

// Where a cup stands on the judges' table.
pub type Side = left | right

pub table Side.other(self) -> Side {
  :left  => :right
  :right => :left
}

// How far an unfinished duel has got.
pub table Phase | label: Str {
  with_judges   | "With the judges"
  at_machine    | "At the machine"
  up_next       | "Up next"
}

// `position` is the duel's place among the unfinished ones, with the oldest at 0.
pub table Phase.at(position: Int, is_voting_open: Bool) -> Phase {
  0 | true  => :with_judges
  0 | false => :at_machine
  1 | true  => :at_machine
  _ | _     => :up_next
}
