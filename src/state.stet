// What the server saves, and the rules that it follows. Rows are held in memory, and each change is
// synced to a log on disk before the reply is sent.
part sides

import server/members
import server/private_rows
import server/private_rows { Private }
import server/saved_state { Tx }
import server/store
import ../share/contest { Side }
import ./line_up_rules {
  bars_late_comebacks, closes_sign_up, keeps_champion, keeps_drawn_baristas, keeps_duel_whole,
  keeps_hosts_off_panel, keeps_names_apart, keeps_names_in_duels, keeps_names_readable,
  records_missed_knockouts, remembers_names, reserves_former_names,
}
import ./roles { Role }
import ./rules
import ./throwdown { Throwdown }

// A form shows the message that follows each `where`.
pub type UserName = Text
  where not it.is_blank() and it.char_count() <= 100, "Enter a name of up to 100 characters."

pub type State {
  // By user id. Show these to others, and not email addresses.
  pub names: store.Table<Text, UserName> = store.Table(),
  pub throwdowns: store.Table<Text, Throwdown> = store.Table(),  // by id

  // By throwdown id and duel number, the side that the first barista has. The throwdown owns it.
  sides: store.Table<(Text, Int), Private<Side>> = store.Table(),
}

pub State is store.Tables { sides as store.key_version(2, by: key_for_old_sides) }

pub const database = saved_state.Database<State>.new()

// Users sign in with an email address that they've shown is theirs. Their session is in a cookie.
pub const store_options: saved_state.Options = saved_state.Options {
  members: members.Options {
    token_transport: :cookie,
    names: :confirmed_emails,
    // So that an admin who leaves can be removed by another.
    top_role: Role.admin.rank(),
  },
}

pub State is saved_state.Stored {
  keeps_members = true
  keeps_jobs = true
  staff_role = Role.host.rank()  // The lowest rank for an export that takes `Staff`.

  // This runs after every change, whichever mutation, job or sign-up made it. If a rule is broken,
  // nothing is saved. Each `proved require` has the prover show that no mutation breaks its rule,
  // and Stet wants one directly under each.
  fn rules(before: State, after: State, edit tx: Tx) {
    State { names, throwdowns, sides } = after
    is_host = tx.role >= Role.host.rank()
    only_own_name = names.all_changes(before.names, (member_id, _, _) => member_id == tx.user_id)
    tx.guard_rule("only a host can set someone else's name", only_own_name or is_host)

    save = Save { before: before.throwdowns, after: throwdowns }
    save.keep_host_rules(edit tx)
    save.keep_line_up_rules(edit tx)
    save.keep_name_rules(edit tx)
    save.keep_duel_rules(edit tx)

    // The rules on the sides stay here, since main.stet lets this function read those.
    winning_cup_wins = tx.keeps_rule(
      "a duel has sides, and the winning cup's barista wins",
      throwdowns.all_changes(before.throwdowns, (id, was, now) => {
        rules.follows_sides(was, now, number => after.first_cup(id, number))
      }),
    )
    proved require winning_cup_wins

    sides_stay = tx.keeps_rule(
      "the cups don't change sides once a duel is drawn",
      sides.all_changes(before.sides, ((id, number), _, _) => {
        number > (before.throwdowns.get(id)?.duels_drawn() else 0) or not throwdowns.has(id)
      }),
    )
    proved require sides_stay
  }
}

// ## The rules on each throwdown

// The throwdowns on either side of one change.
data Save { before: read store.Table<Text, Throwdown>, after: read store.Table<Text, Throwdown> }

// Whether the rule holds for each throwdown that was started, changed or deleted.
inline fn Save.passes(self, rule: fn(Throwdown?, Throwdown?) -> Bool) -> Bool {
  @after.all_changes(@before, (_, was, now) => rule(was, now))
}

fn Save.keep_host_rules(self, edit tx: Tx) {
  (is_host, is_admin) = (tx.role >= Role.host.rank(), tx.role >= Role.admin.rank())
  only_hosts_run = tx.keeps_rule(
    "only its hosts can run a throwdown",
    @passes((was, now) => rules.is_by_its_host(was, now, tx.user_id, is_host)),
  )
  proved require only_hosts_run

  starter_stays = tx.keeps_rule(
    "whoever started a throwdown stays its first host",
    @passes((was, now) => rules.remembers_starter(was, now, tx.user_id)),
  )
  proved require starter_stays

  deletes_limited = tx.keeps_rule(
    "only its starter or an admin can delete a throwdown",
    @passes((was, now) => rules.limits_deleting(was, now, tx.user_id, is_admin)),
  )
  proved require deletes_limited
}

fn Save.keep_line_up_rules(self, edit tx: Tx) {
  no_host_judges =
    tx.keeps_rule("nobody who has hosted a throwdown can judge it", @passes(keeps_hosts_off_panel))
  proved require no_host_judges

  drawn_baristas_stay =
    tx.keeps_rule("a barista who has been drawn is never removed", @passes(keeps_drawn_baristas))
  proved require drawn_baristas_stay

  sign_up_closes = tx.keeps_rule("sign-up closes at the first knockout", @passes(closes_sign_up))
  proved require sign_up_closes

  absences_recorded =
    tx.keeps_rule("a knockout records who missed it", @passes(records_missed_knockouts))
  proved require absences_recorded

  no_late_comebacks =
    tx.keeps_rule("nobody comes back after missing a knockout", @passes(bars_late_comebacks))
  proved require no_late_comebacks

  nobody_leaves_duel = tx.keeps_rule("nobody is taken out of a duel", @passes(keeps_duel_whole))
  proved require nobody_leaves_duel

  champion_is_final = tx.keeps_rule("a champion is final", @passes(keeps_champion))
  proved require champion_is_final
}

fn Save.keep_name_rules(self, edit tx: Tx) {
  names_differ = tx.keeps_rule("no two baristas have the same name", @passes(keeps_names_apart))
  proved require names_differ

  names_readable = tx.keeps_rule("a barista's new name can be read", @passes(keeps_names_readable))
  proved require names_readable

  no_renaming_in_duel = tx.keeps_rule("nobody is renamed in a duel", @passes(keeps_names_in_duels))
  proved require no_renaming_in_duel

  names_remembered =
    tx.keeps_rule("a drawn barista's names are never forgotten", @passes(remembers_names))
  proved require names_remembered

  former_names_reserved =
    tx.keeps_rule("nobody takes another's former name", @passes(reserves_former_names))
  proved require former_names_reserved
}

fn Save.keep_duel_rules(self, edit tx: Tx) {
  draws_are_fair = tx.keeps_rule("every draw is fair, and is final", @passes(rules.draws_fairly))
  proved require draws_are_fair

  only_own_vote = tx.keeps_rule(
    "a judge can only add their own vote",
    @passes((was, now) => rules.adds_only_own_vote(was, now, tx.user_id)),
  )
  proved require only_own_vote

  vote_stays_open =
    tx.keeps_rule("a vote that has opened is left to the judges", @passes(rules.opens_vote_once))
  proved require vote_stays_open

  pattern_recorded =
    tx.keeps_rule("a result has the pattern that was drawn", @passes(rules.records_drawn_pattern))
  proved require pattern_recorded

  one_life_each = tx.keeps_rule(
    "duels finish in order, and each costs exactly one life",
    @passes(rules.costs_one_life),
  )
  proved require one_life_each

  no_fourth_life = tx.keeps_rule("nobody loses a fourth life", @passes(rules.takes_no_fourth_life))
  proved require no_fourth_life
}
