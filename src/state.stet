// What the server saves, and the rules that it follows. Rows are held in memory, and each change is
// synced to a log on disk before the reply is sent.
part sides

import server/members
import server/private_rows
import server/private_rows { Private }
import server/saved_state
import server/store
import ../share/contest { Side }
import ./line_up_rules
import ./roles { Role }
import ./rules
import ./throwdown { Throwdown }

// A form shows the message that follows each `where`.
pub type UserName = Text
  where not it.is_blank() and it.char_count() <= 100, "Enter a name of up to 100 characters."

pub type State {
  // By user id. Show these to others, and not email addresses.
  pub names: store.Table<Text, UserName> = store.Table(),
  pub throwdowns: store.Table<Text, Throwdown> = store.Table(),  // by id

  // By throwdown id and duel number, the side that the first barista has. The throwdown owns it.
  sides: store.Table<(Text, Int), Private<Side>> = store.Table(),
}

pub State is store.Tables { sides as store.key_version(2, by: key_for_old_sides) }

pub const database = saved_state.Database<State>.new()

// Users sign in with an email address that they've shown is theirs. Their session is in a cookie.
pub const store_options: saved_state.Options = saved_state.Options {
  members: members.Options {
    token_transport: :cookie,
    names: :confirmed_emails,
    // So that an admin who leaves can be removed by another.
    top_role: Role.admin.rank(),
  },
}

pub State is saved_state.Stored {
  keeps_members = true
  keeps_jobs = true
  staff_role = Role.host.rank()  // The lowest rank for an export that takes `Staff`.

  // This runs after every change, whichever mutation, job or sign-up made it. If a rule is broken,
  // nothing is saved. Each `proved require` has the prover show that no mutation breaks its rule.
  fn rules(before: State, after: State, edit tx: saved_state.Tx) {
    State { names, throwdowns, sides } = after
    is_host = tx.role >= Role.host.rank()

    only_own_name = names.all_changes(before.names, (member_id, _, _) => member_id == tx.user_id)
    tx.guard_rule("only a host can set someone else's name", only_own_name or is_host)

    hosts = throwdowns.all_changes(
      before.throwdowns,
      (_, was, now) => rules.is_by_its_host(was, now, tx.user_id, is_host),
    )
    kept_hosts = tx.keeps_rule("only its hosts can run a throwdown", hosts)
    proved require kept_hosts

    panel = throwdowns.all_changes(
      before.throwdowns,
      (_, was, now) => rules.keeps_hosts_off_panel(was, now),
    )
    kept_panel = tx.keeps_rule("nobody who has hosted a throwdown can judge it", panel)
    proved require kept_panel

    starter = throwdowns.all_changes(
      before.throwdowns,
      (_, was, now) => rules.remembers_starter(was, now, tx.user_id),
    )
    kept_starter = tx.keeps_rule("whoever started a throwdown stays its first host", starter)
    proved require kept_starter

    deletes = throwdowns.all_changes(
      before.throwdowns,
      (_, was, now) => rules.limits_deleting(was, now, tx.user_id, tx.role >= Role.admin.rank()),
    )
    kept_deletes = tx.keeps_rule("only its starter or an admin can delete a throwdown", deletes)
    proved require kept_deletes

    draws = throwdowns.all_changes(before.throwdowns, (_, was, now) => rules.draws_fairly(was, now))
    kept_draws = tx.keeps_rule("every draw is fair, and is final", draws)
    proved require kept_draws

    roster = throwdowns.all_changes(
      before.throwdowns,
      (_, was, now) => rules.keeps_drawn_baristas(was, now),
    )
    kept_roster = tx.keeps_rule("a barista who has been drawn is never removed", roster)
    proved require kept_roster

    apart = throwdowns.all_changes(
      before.throwdowns,
      (_, was, now) => line_up_rules.keeps_names_apart(was, now),
    )
    kept_apart = tx.keeps_rule("no two baristas have the same name", apart)
    proved require kept_apart

    readable = throwdowns.all_changes(
      before.throwdowns,
      (_, was, now) => line_up_rules.keeps_names_readable(was, now),
    )
    kept_readable = tx.keeps_rule("a barista's new name can be read", readable)
    proved require kept_readable

    pouring = throwdowns.all_changes(
      before.throwdowns,
      (_, was, now) => line_up_rules.keeps_names_in_duels(was, now),
    )
    kept_pouring = tx.keeps_rule("nobody is renamed in a duel", pouring)
    proved require kept_pouring

    remembered = throwdowns.all_changes(
      before.throwdowns,
      (_, was, now) => line_up_rules.remembers_names(was, now),
    )
    kept_remembered = tx.keeps_rule("a drawn barista's names are never forgotten", remembered)
    proved require kept_remembered

    reserved = throwdowns.all_changes(
      before.throwdowns,
      (_, was, now) => line_up_rules.reserves_former_names(was, now),
    )
    kept_reserved = tx.keeps_rule("nobody takes another's former name", reserved)
    proved require kept_reserved

    sign_up = throwdowns.all_changes(
      before.throwdowns,
      (_, was, now) => line_up_rules.closes_sign_up(was, now),
    )
    kept_sign_up = tx.keeps_rule("sign-up closes at the first knockout", sign_up)
    proved require kept_sign_up

    missed = throwdowns.all_changes(
      before.throwdowns,
      (_, was, now) => line_up_rules.records_missed_knockouts(was, now),
    )
    kept_missed = tx.keeps_rule("a knockout records who missed it", missed)
    proved require kept_missed

    comebacks = throwdowns.all_changes(
      before.throwdowns,
      (_, was, now) => line_up_rules.bars_late_comebacks(was, now),
    )
    kept_comebacks = tx.keeps_rule("nobody comes back after missing a knockout", comebacks)
    proved require kept_comebacks

    whole = throwdowns.all_changes(
      before.throwdowns,
      (_, was, now) => line_up_rules.keeps_duel_whole(was, now),
    )
    kept_whole = tx.keeps_rule("nobody is taken out of a duel", whole)
    proved require kept_whole

    champion = throwdowns.all_changes(
      before.throwdowns,
      (_, was, now) => line_up_rules.keeps_champion(was, now),
    )
    kept_champion = tx.keeps_rule("a champion is final", champion)
    proved require kept_champion

    votes = throwdowns.all_changes(
      before.throwdowns,
      (_, was, now) => rules.adds_only_own_vote(was, now, tx.user_id),
    )
    kept_votes = tx.keeps_rule("a judge can only add their own vote", votes)
    proved require kept_votes

    opening =
      throwdowns.all_changes(before.throwdowns, (_, was, now) => rules.opens_vote_once(was, now))
    kept_opening = tx.keeps_rule("a vote that has opened is left to the judges", opening)
    proved require kept_opening

    pattern = throwdowns.all_changes(
      before.throwdowns,
      (_, was, now) => rules.records_drawn_pattern(was, now),
    )
    kept_pattern = tx.keeps_rule("a result has the pattern that was drawn", pattern)
    proved require kept_pattern

    cost =
      throwdowns.all_changes(before.throwdowns, (_, was, now) => rules.costs_one_life(was, now))
    kept_cost = tx.keeps_rule("duels finish in order, and each costs exactly one life", cost)
    proved require kept_cost

    verdicts = throwdowns.all_changes(
      before.throwdowns,
      (id, was, now) => rules.follows_sides(was, now, number => after.first_cup(id, number)),
    )
    kept_verdicts = tx.keeps_rule("a duel has sides, and the winning cup's barista wins", verdicts)
    proved require kept_verdicts

    lives = throwdowns.all_changes(
      before.throwdowns,
      (_, was, now) => rules.takes_no_fourth_life(was, now),
    )
    kept_lives = tx.keeps_rule("nobody loses a fourth life", lives)
    proved require kept_lives

    sides_stay = sides.all_changes(before.sides, ((id, number), _, _) => {
      number > (before.throwdowns.get(id)?.duels_drawn() else 0) or not throwdowns.has(id)
    })

    kept_sides = tx.keeps_rule("the cups don't change sides once a duel is drawn", sides_stay)
    proved require kept_sides
  }
}
