// Proofs that a vote is secret until the third. Nothing calls these functions. Each does something
// twice, the second time as if one judge had chosen another cup in the oldest duel, which is the
// only unfinished one that can have votes, and claims that it makes no difference. `asked` is the
// throwdown in the request, which may be any.
import calls { Edit, Seen }
import server/backend { Staff, Tx, User }
import ../share/contest { Side }
import ./ballot
import ./baristas
import ./board
import ./draw { owed_a_turn }
import ./duels { Draw }
import ./panel
import ./patterns
import ./secrecy { answer, is_deciding }
import ./standings
import ./state { State }
import ./throwdown { Details, Pattern, Profile, Throwdown, Vote }
import ./throwdowns { Summary }

// Any saved data, and one vote to suppose otherwise: this judge's, in the throwdown `id`.
pub data WhatIf { db: State, id: Text, judge: Text, cup: Side }

fn WhatIf.recast(self, throwdown: Throwdown) -> Throwdown {
  cast = throwdown.votes else return throwdown
  votes = cast.map(vote => if vote.judge == @judge { Vote { ..vote, cup: @cup } } else { vote })
  Throwdown { ..throwdown, votes }
}

fn WhatIf.suppose(self, db: State) -> State {
  var supposed = copy db
  if db.throwdowns.get(@id) is some(throwdown) { supposed.throwdowns.put(@id, @recast(throwdown)) }
  supposed
}

// ## Queries

fn WhatIf.reads_alike<T, E>(self, ask: fn(State) -> T fails E) -> ProofOnly<Bool> {
  supposed = @suppose(@db)
  (reply, supposed_reply) = (answer(() => ask(@db)), answer(() => ask(supposed)))
  proof_only(identical(reply, supposed_reply))
}

// A judge's own ballot does show their vote.
pub fn on_ballot(what_if: WhatIf, user: User, asked: Text) -> ProofOnly<Bool> fails nothing {
  claim result

  if user.id == what_if.judge { return proof_only(true) }
  what_if.reads_alike(db => ballot.mine(user, db, asked))
}

pub fn on_board(what_if: WhatIf, user: User?, asked: Text) -> ProofOnly<Bool> fails nothing {
  claim result

  if what_if.db.throwdowns.get(what_if.id) is some(real) {
    supposed = what_if.recast(real)
    prove identical(standings.of(real), standings.of(supposed))
    prove every judge: Text { real.has_vote_by(judge) == supposed.has_vote_by(judge) }
  }

  what_if.reads_alike(db => board.now(user, db, asked))
}

pub fn in_results(what_if: WhatIf, user: User?, asked: Text) -> ProofOnly<Bool> fails nothing {
  claim result

  heading = what_if.reads_alike(db => throwdowns.heading(user, db, asked))
  results = what_if.reads_alike(db => board.results(user, db, asked))
  proof_only(heading and results)
}

pub fn on_desk(what_if: WhatIf, host: Staff, asked: Text) -> ProofOnly<Bool> fails nothing {
  claim result

  _ = on_board(what_if, none, asked)  // The desk includes the board.
  if what_if.db.throwdowns.get(what_if.id) is some(real) {
    supposed = what_if.recast(real)
    prove identical(standings.of(real), standings.of(supposed))
    prove identical(real.free(), supposed.free())
      and identical(real.standing(), supposed.standing())
    prove identical(owed_a_turn(real), owed_a_turn(supposed))
  }

  what_if.reads_alike(db => duels.desk(host, db, asked))
}

pub fn in_line_up(what_if: WhatIf, host: Staff, asked: Text) -> ProofOnly<Bool> fails nothing {
  claim result

  entrants = what_if.reads_alike(db => baristas.list(host, db, asked))
  seating = what_if.reads_alike(db => panel.seating(host, db, asked))
  listed = what_if.reads_alike(db => patterns.list(host, db, asked))
  summary = what_if.reads_alike(db => throwdowns.summary(host, db, asked))
  may_delete = what_if.reads_alike(db => throwdowns.may_delete(host, db, asked))
  proof_only(entrants and seating and listed and summary and may_delete)
}

pub fn in_list(what_if: WhatIf, user: User?) -> ProofOnly<Bool> fails nothing {
  claim result

  // The list walks the table, which has the same rows in the same order, but for that vote.
  supposed = what_if.suppose(what_if.db)
  spec rows = what_if.db.throwdowns.entries()
  spec supposed_rows = supposed.throwdowns.entries()
  prove rows.size == supposed_rows.size
  prove every i in 0..rows.size { rows[i].0 == supposed_rows[i].0 }
  prove every i in 0..rows.size {
    (id, row) = rows[i]
    identical(supposed_rows[i].1, if id == what_if.id { what_if.recast(row) } else { row })
  }

  what_if.reads_alike(db => throwdowns.list(user, db))
}

// ## Mutations

// The reply is the same, and the saved throwdowns still differ only in that vote.
fn WhatIf.writes_alike<T, E>(
  self,
  tx: Tx,
  write: fn(edit State, edit Tx) -> T fails E,
) -> ProofOnly<Bool> {
  var real = copy @db, real_tx = copy tx, supposed = @suppose(@db), supposed_tx = copy tx

  // allow(lost-edit): the copies are only compared.
  reply = answer(() => write(edit real, edit real_tx))

  // allow(lost-edit): so are these.
  supposed_reply = answer(() => write(edit supposed, edit supposed_tx))
  (saved, supposedly_saved) = (@suppose(real).throwdowns, @suppose(supposed).throwdowns)
  proof_only(
    identical(reply, supposed_reply)
      and every id: Text { identical(saved.row(id), supposedly_saved.row(id)) }
  )
}

pub fn from_early_vote(
  what_if: WhatIf,
  caller: Tx,
  asked: Text,
  number: Int,
  cup: Side,
) -> ProofOnly<Bool> fails nothing {
  claim result

  if asked == what_if.id and is_deciding(what_if.db, caller.user_id, asked, number) {
    return proof_only(true)
  }

  what_if.writes_alike(caller, (db, tx) => ballot.vote(edit db, edit tx, asked, number, cup))
}

// A request by someone with the role of host.
pub data Request { host: Staff, tx: Tx, asked: Text }

// This is for any number that's asked for, and any seed and toss.
pub fn from_draw(what_if: WhatIf, host: Staff, caller: Tx, draw: Draw) -> ProofOnly<Bool>
    fails nothing {
  claim result

  what_if.writes_alike(caller, (db, tx) => draw.save(host, edit db, edit tx))
}

pub fn from_desk(what_if: WhatIf, request: Request, number: Int, barista: Text) -> ProofOnly<Bool>
    fails nothing {
  claim result

  Request { host, tx: caller, asked } = request
  open = what_if.writes_alike(
    caller,
    (db, tx) => duels.open_voting(host, edit db, edit tx, asked, number),
  )
  forfeit = what_if.writes_alike(
    caller,
    (db, tx) => duels.forfeit(host, edit db, edit tx, asked, number, barista),
  )
  proof_only(open and forfeit)
}

pub fn from_seating(what_if: WhatIf, request: Request, judge: Text) -> ProofOnly<Bool>
    fails nothing {
  claim result

  Request { host, tx: caller, asked } = request
  what_if.writes_alike(caller, (db, tx) => panel.seat(host, edit db, edit tx, asked, judge))
}

pub fn from_unseating(what_if: WhatIf, request: Request, judge: Text) -> ProofOnly<Bool>
    fails nothing {
  claim result

  Request { host, tx: caller, asked } = request
  what_if.writes_alike(caller, (db, tx) => panel.unseat(host, edit db, edit tx, asked, judge))
}

pub fn from_withdrawal(
  what_if: WhatIf,
  request: Request,
  barista: Text,
  was_warned: Bool,
) -> ProofOnly<Bool> fails nothing {
  claim result

  if what_if.db.throwdowns.get(what_if.id) is some(real) {
    supposed = what_if.recast(real)
    prove identical(real.standing(), supposed.standing())
    prove identical(real.champion(), supposed.champion())
    prove identical(real.phase_of(barista), supposed.phase_of(barista))
  }

  Request { host, tx: caller, asked } = request
  withdraw = what_if.writes_alike(
    caller,
    (db, tx) => baristas.withdraw(host, edit db, edit tx, asked, barista, was_warned),
  )
  prove withdraw
  bring_back = what_if.writes_alike(
    caller,
    (db, tx) => baristas.bring_back(host, edit db, edit tx, asked, barista),
  )
  proof_only(withdraw and bring_back)
}

pub fn from_removal(what_if: WhatIf, request: Request, barista: Text) -> ProofOnly<Bool>
    fails nothing {
  claim result

  if what_if.db.throwdowns.get(what_if.id) is some(real) {
    prove identical(real.standing(), what_if.recast(real).standing())
  }

  Request { host, tx: caller, asked } = request
  what_if.writes_alike(caller, (db, tx) => baristas.remove(host, edit db, edit tx, asked, barista))
}

pub fn from_sign_up(what_if: WhatIf, request: Request, profile: Profile) -> ProofOnly<Bool>
    fails nothing {
  claim result

  Request { host, tx: caller, asked } = request
  what_if.writes_alike(caller, (db, tx) => baristas.sign_up(host, edit db, edit tx, asked, profile))
}

pub fn from_renaming(
  what_if: WhatIf,
  request: Request,
  barista: Text,
  change: Edit<Profile>,
) -> ProofOnly<Bool> fails nothing {
  claim result

  Request { host, tx: caller, asked } = request
  what_if.writes_alike(
    caller,
    (db, tx) => baristas.rename(host, edit db, edit tx, asked, barista, change),
  )
}

pub fn from_patterns(what_if: WhatIf, request: Request, pattern: Pattern) -> ProofOnly<Bool>
    fails nothing {
  claim result

  Request { host, tx: caller, asked } = request
  add = what_if.writes_alike(
    caller,
    (db, tx) => patterns.add(host, edit db, edit tx, asked, pattern),
  )
  remove = what_if.writes_alike(
    caller,
    (db, tx) => patterns.remove(host, edit db, edit tx, asked, pattern),
  )
  proof_only(add and remove)
}

pub fn from_joining(what_if: WhatIf, request: Request) -> ProofOnly<Bool> fails nothing {
  claim result

  Request { host, tx: caller, asked } = request
  what_if.writes_alike(caller, (db, tx) => throwdowns.join_hosts(host, edit db, edit tx, asked))
}

pub fn from_details(
  what_if: WhatIf,
  request: Request,
  change: Edit<Details>,
  seen: Seen<Summary>,
) -> ProofOnly<Bool> fails nothing {
  claim result

  Request { host, tx: caller, asked } = request
  update = what_if.writes_alike(
    caller,
    (db, tx) => throwdowns.update(host, edit db, edit tx, asked, change),
  )
  delete = what_if.writes_alike(caller, (db, tx) => throwdowns.delete(host, edit db, edit tx, seen))
  proof_only(update and delete)
}
