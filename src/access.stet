// Who may see what. Queries and mutations get their rows from these functions, and don't test the
// user themselves.
import server/backend { User }
import server/members { Member }
import server/private_rows { Private }
import ./roles
import ./state { HistoryEntry, Question, State }
import ../share/votes { Vote }

pub fn is_secretary(user: User) -> Bool { roles.with_rank(user.role) is :secretary }

pub fn can_vote(member: Member) -> Bool { not member.disabled and not member.invited }

// Every member may read every question. They come with their numbers, oldest first.
pub fn questions(db: State, _member: User) -> List<(Int, Question)> {
  claim identical(result, db.questions.entries())
  claim every number: Int {
    if db.questions.row(number) is some(saved) { result.has((number, saved)) }
  }

  claim result.all_distinct(((number, _)) => number)

  db.questions.all().to_list()
}

pub fn question(db: State, _member: User, number: Int) -> Question { db.question(number) }

// Every member may read all of the history. Its entries come with their numbers, oldest first.
pub fn history(db: State, _member: User) -> List<(Int, HistoryEntry)> { db.history.all().to_list() }

// Every member may know how many have voted, but not who.
pub fn ballot_count(db: State, _member: User, number: Int) -> Int { db.ballot_count(number) }

pub fn own_vote(db: State, user: User, number: Int) -> Vote? {
  sealed = try db.own_ballot(user, number)
  own(user, sealed)?.vote
}

pub fn own_committed(db: State, user: User, year: Int) -> Size {
  sealed = db.own_total(user, year) else return 0
  own(user, sealed) else panic("a total is filed under its owner")
}

// Returns none if the row is someone else's, even to a secretary.
pub fn own<T>(user: User, sealed: Private<T>) -> read T? {
  from sealed

  claim if result is not none { sealed.owner == user.id }

  sealed.read(private_rows.read_as(user.id))
}
