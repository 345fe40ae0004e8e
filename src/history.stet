// Who was removed and let back in, as members read it. Nothing here depends on a ballot.
import fields
import server/backend { User }
import ./access
import ./state { HistoryEntry, Question, State }

pub type Move = state.Move

pub data Entry { key number: Int, member: Text, move: Move, secretary: Text, at: Moment }

pub Entry is fields.Fields

// The newest comes first.
export query list(user: User, db: State) -> List<Entry> {
  spec saved = db.history.entries()
  claim succeeds and result.size == saved.size
  claim succeeds and every i in 0..saved.size { result[i].reads_as(saved[saved.size - 1 - i].1) }

  access.history(db, user).reversed().map(((number, entry)) => Entry {
    number,
    member: entry.member_name,
    move: entry.move,
    secretary: entry.secretary_name,
    at: entry.at,
  })
}

// `name` is the one that they had while they were out.
pub data Absentee { key id: Text, name: Text }

// Everyone who was removed while the question was open, or who was out at some time while it was
// open and has since been let back in.
export query shut_out_of(user: User, db: State, number: Int) -> List<Absentee> {
  absent_from(access.question(db, user, number), access.history(db, user))
}

fn absent_from(question: Question, entries: [(Int, HistoryEntry)]) -> List<Absentee> {
  is_older_than_history = question.status is not :open and question.history_when_ended is none
  if is_older_than_history { return [] }

  // Each person's first entry since the posting settles it. If that lets them back in, they were
  // out when it was posted.
  var settled = Set<Text>(), absentees = List<Absentee>()
  for (position, entry) in entries {
    if position <= question.history_when_posted or settled.has(entry.member_id) { continue }
    settled.add(entry.member_id)
    had_ended = question.history_when_ended is some(last) and last < position
    if entry.move is :let_back_in or not had_ended {
      absentees.push(Absentee { id: entry.member_id, name: entry.member_name })
    }
  }

  absentees
}

// ## What the claims mean

spec fn Entry.reads_as(self, saved: HistoryEntry) -> Bool {
  @member == saved.member_name
    and @move == saved.move
    and @secretary == saved.secretary_name
    and @at == saved.at
}
