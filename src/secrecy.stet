// Proves that nothing which a member is shown about questions or supplies depends on what anyone
// else has put on a ballot, or has left. Nothing calls these functions. Each runs a query, swaps
// another member's secrets for any others, and runs it again. `user` may be a secretary.
import server/backend { Now, User }
import ./ballots
import ./questions
import ./state { Secrets, State }

pub fn lists_keep_secrets(edit db: State, user: User, secrets: Secrets) -> ProofOnly<Bool>
    fails nothing {
  claim result

  if secrets.member_id == user.id { return proof_only(true) }
  before = outcome(() => lists(user, db))
  db.swap_secrets(secrets)
  after = outcome(() => lists(user, db))
  proof_only(identical(before, after))
}

type Questions = List<questions.Question>

fn lists(user: User, db: State) -> (Questions, Questions, Questions, Questions) {
  (
    questions.open(user, db),
    questions.ended(user, db),
    questions.recently_ended(user, db),
    questions.turned_around(user, db),
  )
}

pub fn question_keeps_secrets(
  edit db: State,
  user: User,
  secrets: Secrets,
  number: Int,
) -> ProofOnly<Bool> fails nothing {
  claim result

  if secrets.member_id == user.id { return proof_only(true) }
  before = outcome(() => questions.one(user, db, number))
  db.swap_secrets(secrets)
  after = outcome(() => questions.one(user, db, number))
  proof_only(identical(before, after))
}

pub fn supply_keeps_secrets(
  edit db: State,
  user: User,
  secrets: Secrets,
  number: Int,
  now: Now,
) -> ProofOnly<Bool> fails nothing {
  claim result

  if secrets.member_id == user.id { return proof_only(true) }
  before = (
    outcome(() => ballots.supply(user, db, now)),
    outcome(() => ballots.supply_for(user, db, number)),
  )
  db.swap_secrets(secrets)
  after = (
    outcome(() => ballots.supply(user, db, now)),
    outcome(() => ballots.supply_for(user, db, number)),
  )
  proof_only(identical(before, after))
}

// A refusal could give a secret away too, so those are compared as well.
type Outcome<T, E> = replied(T) | refused(E)

fn outcome<T, E>(query: fn() -> T fails E) -> Outcome<T, E> {
  :replied(query() catch refusal { return :refused(refusal) })
}
