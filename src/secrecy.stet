// Proves that a member learns nothing of who else has voted, how they voted, or what they have
// left. Nothing calls these functions. Each makes the same call in two clubs that differ in any or
// all of those ways, and compares the outcomes.
import server/backend { Now, User }
import ./account
import ./ballots
import ./club
import ./questions
import ./state { State }

// `user` is the member who is looking, and may be a secretary.
pub type TwoClubs { here: State, there: State, user: User }
  claim @here.looks_like(@there, @user.id)

pub fn me_keeps_secrets(clubs: TwoClubs) -> ProofOnly<Bool> fails nothing {
  claim result

  clubs.agree_on(db => account.me(clubs.user, db))
}

pub fn overview_keeps_secrets(clubs: TwoClubs, now: Now) -> ProofOnly<Bool> fails nothing {
  claim result

  clubs.agree_on(db => club.overview(clubs.user, db, now))
}

pub fn open_keeps_secrets(clubs: TwoClubs) -> ProofOnly<Bool> fails nothing {
  claim result

  clubs.agree_on(db => questions.open(clubs.user, db))
}

pub fn ended_keeps_secrets(clubs: TwoClubs) -> ProofOnly<Bool> fails nothing {
  claim result

  clubs.agree_on(db => questions.ended(clubs.user, db))
}

pub fn recently_ended_keeps_secrets(clubs: TwoClubs) -> ProofOnly<Bool> fails nothing {
  claim result

  clubs.agree_on(db => questions.recently_ended(clubs.user, db))
}

pub fn turned_around_keeps_secrets(clubs: TwoClubs) -> ProofOnly<Bool> fails nothing {
  claim result

  clubs.agree_on(db => questions.turned_around(clubs.user, db))
}

pub fn one_keeps_secrets(clubs: TwoClubs, number: Int) -> ProofOnly<Bool> fails nothing {
  claim result

  clubs.agree_on(db => questions.one(clubs.user, db, number))
}

pub fn supply_keeps_secrets(clubs: TwoClubs, now: Now) -> ProofOnly<Bool> fails nothing {
  claim result

  clubs.agree_on(db => ballots.supply(clubs.user, db, now))
}

pub fn supply_for_keeps_secrets(clubs: TwoClubs, number: Int) -> ProofOnly<Bool> fails nothing {
  claim result

  clubs.agree_on(db => ballots.supply_for(clubs.user, db, number))
}

fn TwoClubs.agree_on<T, E>(self, query: fn(State) -> T fails E) -> ProofOnly<Bool> {
  (first, second) = (outcome(() => query(@here)), outcome(() => query(@there)))
  proof_only(identical(first, second))
}

// A refusal could give a secret away too, so those are compared as well.
type Outcome<T, E> = replied(T) | refused(E)

fn outcome<T, E>(call: fn() -> T fails E) -> Outcome<T, E> {
  :replied(call() catch refusal { return :refused(refusal) })
}
