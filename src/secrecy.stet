// Proves that a member learns nothing of who else has voted, how they voted, or what they have
// left. Nothing calls these functions. Each makes the same call in two clubs that differ in any or
// all of those ways, and compares the outcomes.
import calls { Edit, Seen }
import server/backend { Now, Staff, Tx, User }
import ./account
import ./agenda { Snapshot }
import ./ballots { Paper }
import ./club
import ./deadlines
import ./history
import ./questions { Proposal }
import ./reminders
import ./state { State }
import ../share/votes { Tally, Vote }

// `user` is the member who is looking, and may be a secretary.
pub type TwoClubs { here: State, there: State, user: User }
  claim @here.looks_like(@there, @user.id)

// ## Queries

pub fn me_keeps_secrets(clubs: TwoClubs) -> ProofOnly<Bool> fails nothing {
  claim result

  clubs.agree_on(db => account.me(clubs.user, db))
}

pub fn overview_keeps_secrets(clubs: TwoClubs, now: Now) -> ProofOnly<Bool> fails nothing {
  claim result

  clubs.agree_on(db => club.overview(clubs.user, db, now))
}

pub fn open_keeps_secrets(clubs: TwoClubs) -> ProofOnly<Bool> fails nothing {
  claim result

  clubs.agree_on(db => questions.open(clubs.user, db))
}

pub fn ended_keeps_secrets(clubs: TwoClubs) -> ProofOnly<Bool> fails nothing {
  claim result

  clubs.agree_on(db => questions.ended(clubs.user, db))
}

pub fn recently_ended_keeps_secrets(clubs: TwoClubs) -> ProofOnly<Bool> fails nothing {
  claim result

  clubs.agree_on(db => questions.recently_ended(clubs.user, db))
}

pub fn turned_around_keeps_secrets(clubs: TwoClubs) -> ProofOnly<Bool> fails nothing {
  claim result

  clubs.agree_on(db => questions.turned_around(clubs.user, db))
}

pub fn one_keeps_secrets(clubs: TwoClubs, number: Int) -> ProofOnly<Bool> fails nothing {
  claim result

  clubs.agree_on(db => questions.one(clubs.user, db, number))
}

pub fn supply_keeps_secrets(clubs: TwoClubs, now: Now) -> ProofOnly<Bool> fails nothing {
  claim result

  clubs.agree_on(db => ballots.supply(clubs.user, db, now))
}

pub fn supply_for_keeps_secrets(clubs: TwoClubs, number: Int) -> ProofOnly<Bool> fails nothing {
  claim result

  clubs.agree_on(db => ballots.supply_for(clubs.user, db, number))
}

pub fn move_sources_keeps_secrets(clubs: TwoClubs, now: Now, number: Int) -> ProofOnly<Bool>
    fails nothing {
  claim result

  clubs.agree_on(db => ballots.move_sources(clubs.user, db, now, number))
}

pub fn history_keeps_secrets(clubs: TwoClubs) -> ProofOnly<Bool> fails nothing {
  claim result

  clubs.agree_on(db => history.list(clubs.user, db))
}

pub fn shut_out_of_keeps_secrets(clubs: TwoClubs, number: Int) -> ProofOnly<Bool> fails nothing {
  claim result

  clubs.agree_on(db => history.shut_out_of(clubs.user, db, number))
}

fn TwoClubs.agree_on<T, E>(self, query: fn(State) -> T fails E) -> ProofOnly<Bool> {
  (first, second) = (outcome(() => query(@here)), outcome(() => query(@there)))
  proof_only(identical(first, second))
}

// ## The member's own mutations

// The two clubs as the member's mutation begins. The server always passes the caller's own `tx`.
pub type TwoChanges { clubs: TwoClubs, tx: Tx }
  claim @clubs.here.is_in_order() and @clubs.there.is_in_order()
  claim @tx.user_id == @clubs.user.id

pub fn cast_keeps_secrets(both: TwoChanges, seen: Seen<Paper>, vote: Vote) -> ProofOnly<Bool>
    fails nothing {
  claim result

  both.agree_on((edit db, edit tx) => ballots.cast(both.clubs.user, edit db, edit tx, seen, vote))
}

pub fn withdraw_keeps_secrets(both: TwoChanges, seen: Seen<Paper>) -> ProofOnly<Bool>
    fails nothing {
  claim result

  both.agree_on((edit db, edit tx) => ballots.withdraw(both.clubs.user, edit db, edit tx, seen))
}

pub fn move_bonus_keeps_secrets(
  both: TwoChanges,
  source: Seen<Paper>,
  target: Seen<Paper>,
  count: Int,
) -> ProofOnly<Bool> fails nothing {
  claim result

  both.agree_on(
    (edit db, edit tx) => ballots.move_bonus(
      both.clubs.user,
      edit db,
      edit tx,
      source,
      target,
      count,
    )
  )
}

pub fn post_keeps_secrets(both: TwoChanges, staff: Staff, proposal: Proposal) -> ProofOnly<Bool>
    fails nothing {
  claim result

  both.agree_on((edit db, edit tx) => agenda.post(staff, edit db, edit tx, proposal))
}

pub fn revise_keeps_secrets(
  both: TwoChanges,
  staff: Staff,
  number: Int,
  change: Edit<Proposal>,
) -> ProofOnly<Bool> fails nothing {
  claim result

  both.agree_on((edit db, edit tx) => agenda.revise(staff, edit db, edit tx, number, change))
}

pub fn cancel_keeps_secrets(both: TwoChanges, staff: Staff, seen: Seen<Snapshot>) -> ProofOnly<Bool>
    fails nothing {
  claim result

  both.agree_on((edit db, edit tx) => agenda.cancel(staff, edit db, edit tx, seen))
}

pub fn close_keeps_secrets(both: TwoChanges, staff: Staff, seen: Seen<Snapshot>) -> ProofOnly<Bool>
    fails nothing {
  claim result

  both.agree_on(
    (edit db, edit tx) => agenda.close(staff, edit db, edit tx, seen),
    publishes: seen.value.number,
  )
}

pub fn change_settings_keeps_secrets(
  both: TwoChanges,
  staff: Staff,
  change: Edit<club.Settings>,
) -> ProofOnly<Bool> fails nothing {
  claim result

  both.agree_on((edit db, edit tx) => club.change_settings(staff, edit db, edit tx, change))
}

pub fn rename_keeps_secrets(both: TwoChanges, name: Edit<account.UserName>) -> ProofOnly<Bool>
    fails nothing {
  claim result

  both.agree_on((edit db, edit _tx) => account.rename(both.clubs.user, edit db, name))
}

pub fn set_notices_keeps_secrets(both: TwoChanges, now: Now, are_wanted: Bool) -> ProofOnly<Bool>
    fails nothing {
  claim result

  both.agree_on(
    (edit db, edit _tx) => account.set_notices(both.clubs.user, edit db, now, are_wanted)
  )
}

// ## What the server does by itself

pub fn deadline_keeps_secrets(both: TwoChanges, number: Int) -> ProofOnly<Bool> fails nothing {
  claim result

  both.agree_on((edit db, edit tx) => deadlines.close(edit db, edit tx, number), publishes: number)
}

pub fn reminding_keeps_secrets(both: TwoChanges, number: Int) -> ProofOnly<Bool> fails nothing {
  claim result

  both.agree_on((edit db, edit tx) => reminders.queue(edit db, edit tx, number))
}

// The reply or the refusal is the same. The clubs also still look alike afterward, so no series of
// calls can tell them apart either, until a question closes with different totals.
fn TwoChanges.agree_on<T, E>(
  self,
  mutation: fn(edit State, edit Tx) -> T fails E,
  publishes: Int? = none,
) -> ProofOnly<Bool> {
  (first, here) = dry_run(copy @clubs.here, copy @tx, mutation)
  (second, there) = dry_run(copy @clubs.there, copy @tx, mutation)
  if first is :refused(_) { return proof_only(identical(first, second)) }  // Nothing is saved.

  results_differ = publishes is some(number) and tally_of(here, number) != tally_of(there, number)
  proof_only(
    identical(first, second) and (results_differ or here.looks_like(there, @clubs.user.id))
  )
}

fn dry_run<T, E>(
  take db: State,
  take tx: Tx,
  mutation: fn(edit State, edit Tx) -> T fails E,
) -> (Outcome<T, E>, State) {
  // allow(lost-edit): it's a dry run
  reply = mutation(edit db, edit tx) catch refusal { return (:refused(refusal), db) }
  (:replied(reply), db)
}

fn tally_of(db: State, number: Int) -> Tally? {
  if db.questions.get(number)?.status is some(:closed(_, tally)) { tally } else { none }
}

// ## Other members' ballots

// A member casts this vote, or withdraws their ballot if it's none.
pub type Visit { voter: User, tx: Tx, seen: Seen<Paper>, vote: Vote? }
  claim @tx.user_id == @voter.id

// Whoever else votes in each club, and however they vote, only the number of ballots can show it.
pub fn voting_leaves_no_trace(clubs: TwoClubs, first: Visit, second: Visit) -> ProofOnly<Bool>
    fails nothing {
  claim result

  if first.voter.id == clubs.user.id or second.voter.id == clubs.user.id { return proof_only(true) }
  here = after_visit(copy clubs.here, first) catch _ { return proof_only(true) }
  there = after_visit(copy clubs.there, second) catch _ { return proof_only(true) }
  proof_only(
    not (clubs.here.is_in_order() and clubs.there.is_in_order())
      or (any number: Int { here.turnout(number) != there.turnout(number) })
      or here.looks_like(there, clubs.user.id)
  )
}

fn after_visit(take db: State, visit: Visit) -> State {
  var tx = copy visit.tx
  if visit.vote is some(vote) {
    // allow(lost-edit): it's a dry run
    ballots.cast(visit.voter, edit db, edit tx, visit.seen, vote)
  } else {
    ballots.withdraw(visit.voter, edit db, edit tx, visit.seen)
  }

  db
}

// Another member's move leaves the club looking just as it did, down to each number of ballots.
pub fn moving_leaves_no_trace(
  before: State,
  onlooker: User,
  mover: User,
  take tx: Tx,
  source: Seen<Paper>,
  target: Seen<Paper>,
  count: Int,
) -> ProofOnly<Bool> fails nothing {
  claim result

  if tx.user_id == onlooker.id { return proof_only(true) }
  (_, after) = dry_run(
    copy before,
    tx,
    (edit db, edit own_tx) => ballots.move_bonus(
      mover,
      edit db,
      edit own_tx,
      source,
      target,
      count,
    ),
  )
  proof_only(after.looks_like(before, onlooker.id))
}

// A refusal could give a secret away too, so those are compared as well.
type Outcome<T, E> = replied(T) | refused(E)

fn outcome<T, E>(call: fn() -> T fails E) -> Outcome<T, E> {
  :replied(call() catch refusal { return :refused(refusal) })
}
