// The club's history, as members read it. Nothing here depends on a ballot.
import fields
import server/backend { User }
import ./access
import ./state { HistoryEntry, Question, State }

pub type Move = state.Move

pub data Entry { key number: Int, member: Text, move: Move, secretary: Text, at: Moment }

pub Entry is fields.Fields

// The newest comes first.
export query list(user: User, db: State) -> List<Entry> {
  spec saved = db.history.entries()
  claim succeeds and result.size == saved.size
  claim succeeds and every i in 0..saved.size { result[i].reads_as(saved[saved.size - 1 - i].1) }

  access.history(db, user).reversed().map(((number, entry)) => Entry {
    number,
    member: entry.member_name,
    move: entry.move,
    secretary: entry.secretary_name,
    at: entry.at,
  })
}

// `name` is the one that they had while they were out.
pub data Absentee { key id: Text, name: Text }

// Everyone who was removed while the question was open, or who was out at some time while it was
// open and has since been let back in.
export query shut_out_of(user: User, db: State, number: Int) -> List<Absentee> {
  claim succeeds == (db.questions.row(number) is not none)
  claim if succeeds and db.questions.row(number) is some(question) {
    result.all_distinct(it => it.id) and every id: Text {
      result.any(it => it.id == id) == was_shut_out(id, question, db.history.entries())
    }
  }

  absent_from(access.question(db, user, number), access.history(db, user))
}

fn absent_from(question: Question, entries: [(Int, HistoryEntry)]) -> List<Absentee> {
  proved require every j in 0..entries.size {
    every i in 0..j { entries[i].0 < entries[j].0 }
  }

  is_older_than_history = question.status is not :open and question.history_when_ended is none
  if is_older_than_history { return [] }

  // Each person's first removal or return since the posting settles it. If that's a return, they
  // were out when it was posted.
  var settled = Set<Text>(), absentees = List<Absentee>()
  for done, (position, entry) in entries {
    invariant absentees.all_distinct(it => it.id)
    invariant every id: Text {
      settled.has(id) == any i in 0..done {
        entries[i].0 > question.history_when_posted
          and entries[i].1.member_id == id
          and entries[i].1.move is :removed | :let_back_in
      }
    }

    invariant every id: Text {
      absentees.any(it => it.id == id)
        == any i in 0..done { shows_absence(entries, i, id, question) }
    }

    if entry.move is :invited | :withdrawn { continue }
    if position <= question.history_when_posted or settled.has(entry.member_id) { continue }
    settled.add(entry.member_id)
    had_ended = question.history_when_ended is some(last) and last < position
    if entry.move is :let_back_in or not had_ended {
      absentees.push(Absentee { id: entry.member_id, name: entry.member_name })
    }
  }

  absentees
}

// ## What the claims mean

spec fn Entry.reads_as(self, saved: HistoryEntry) -> Bool {
  @member == saved.member_name
    and @move == saved.move
    and @secretary == saved.secretary_name
    and @at == saved.at
}

spec fn was_shut_out(id: Text, question: Question, entries: [(Int, HistoryEntry)]) -> Bool {
  (question.status is :open or question.history_when_ended is not none)
    and any i in 0..entries.size { shows_absence(entries, i, id, question) }
}

// Whether this entry removed them while the question was open, or let them back in after it was
// posted, from a removal that didn't come after its end.
spec fn shows_absence(
  entries: [(Int, HistoryEntry)],
  i: Int,
  id: Text,
  question: Question,
) -> Bool {
  (position, entry) = entries.get(i) else return false
  if entry.member_id != id or position <= question.history_when_posted { return false }
  if entry.move is :invited | :withdrawn { return false }
  last = question.history_when_ended else return true
  if entry.move is :removed { return position <= last }
  not any j in 0..i {
    entries[j].1.member_id == id
      and entries[j].1.move is :removed
      and entries[j].0 > max(last, question.history_when_posted)
  }
}
