// How a throwdown is stored, and how one that an earlier release saved becomes today's.
part of throwdown

pub Throwdown is store.Row {
  version = 2

  fn upgrade(take old: ThrowdownV1) -> Throwdown {
    ThrowdownV1 { details, hosts, judges, baristas, patterns, duel, results } = take old
    idle = Throwdown { details, hosts, judges, baristas, patterns, results }
    DuelV1 { first, second, pattern, is_voting_open, votes } = duel else return idle
    Throwdown {
      ..idle,
      duels: [Duel { first, second, pattern }],
      votes: if is_voting_open { votes } else { none },
    }
  }
}

// A throwdown as it was saved when only one duel could be on.
data ThrowdownV1 {
  details: Details,
  hosts: List<Text>,
  judges: List<Text> where it.size <= panel_size = [],
  baristas: Map<Text, Barista> = Map(),
  patterns: List<Pattern> = ["Heart", "Tulip", "Rosetta"],
  duel: DuelV1? = none,
  results: List<Result> = [],
}

pub ThrowdownV1 is store.Row

data DuelV1 {
  first: Text,
  second: Text,
  pattern: Pattern,
  is_voting_open: Bool = false,
  votes: List<Vote> = [],
} where first != second and votes.size < panel_size and are_by_different_judges(votes)
