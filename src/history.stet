// The club's history, as members read it. Nothing here depends on a ballot.
import fields
import server/backend { Tx, User }
import ./access
import ./account
import ./state { HistoryEntry, Party, Question, State }

pub type MembershipChange = state.MembershipChange

// Records what the calling secretary has just done.
pub fn add(edit db: State, tx: Tx, event: state.Event) {
  entry = HistoryEntry { event, secretary: party(db, tx.user_id), at: tx.now }
  db.history.insert(db.history.size() + 1, entry)
}

pub fn party(db: State, id: Str) -> Party { Party { id, name: account.name_of(db, id) } }

// `now` is none if they still have that name, or if their invitation was withdrawn.
pub data Name { then: Text, now: Text? }

pub Name is fields.Fields

// The label `move` has nothing to do with bonus votes. It's part of the call's signature, so
// renaming it would have the server refuse any page that's still on an earlier release.
pub type Event = membership(move: MembershipChange, member: Name) | quorum(from: Int, to: Int)

pub data Entry { key number: Int, event: Event, secretary: Name, at: Moment }

// The newest comes first.
export query list(user: User, db: State) -> List<Entry> {
  spec saved = db.history.entries()
  claim succeeds and result.size == saved.size
  claim succeeds
    and every i in 0..saved.size { result[i].reads_as(saved[saved.size - 1 - i].1, db) }

  access.history(db, user).reversed().map(((number, entry)) => Entry {
    number,
    event: match entry.event {
      :membership(change, member) => :membership(change, names_of(db, member))
      :quorum(from, to) => :quorum(from, to)
    },
    secretary: names_of(db, entry.secretary),
    at: entry.at,
  })
}

fn names_of(db: State, party: Party) -> Name {
  now = db.names.get(party.id) else party.name
  Name {
    then: without_addresses(party.name),
    now: if now == party.name { none } else { without_addresses(now) },
  }
}

// An address can be typed as a name, and an entry is there for good.
fn without_addresses(name: Str) -> Text {
  claim if not name.has('@') { result == name }

  if not name.has('@') { return name }
  words = name.split(' ').list().map(word => match word.cut('@') {
    (start, some(domain)) if domain.has('.') => "{start}@…"
    else => Text(word)
  })

  words.join(" ")
}

// `name` is the one that they had while they were out.
pub data Absentee { key id: Text, name: Text }

// Everyone who was removed while the question was open, or who was out at some time while it was
// open and has since been let back in.
export query shut_out_of(user: User, db: State, number: Int) -> List<Absentee> {
  claim succeeds == (db.questions.row(number) is not none)
  claim if succeeds and db.questions.row(number) is some(question) {
    result.all_distinct(it => it.id) and every id: Text {
      result.any(it => it.id == id) == was_shut_out(id, question, db.history.entries())
    }
  }

  absent_from(access.question(db, user, number), access.history(db, user))
}

fn absent_from(question: Question, entries: [(Int, HistoryEntry)]) -> List<Absentee> {
  proved require every j in 0..entries.size {
    every i in 0..j { entries[i].0 < entries[j].0 }
  }

  is_older_than_history = question.status is not :open and question.history_when_ended is none
  if is_older_than_history { return [] }

  // Each person's first removal or return since the posting settles it. If that's a return, they
  // were out when it was posted.
  var settled = Set<Text>(), absentees = List<Absentee>()
  for done, (position, entry) in entries {
    invariant absentees.all_distinct(it => it.id)
    invariant every id: Text {
      settled.has(id) == any i in 0..done {
        entries[i].0 > question.history_when_posted
          and entries[i].1.event is :membership(:removed | :let_back_in, member)
          and member.id == id
      }
    }

    invariant every id: Text {
      absentees.any(it => it.id == id)
        == any i in 0..done { shows_absence(entries, i, id, question) }
    }

    :membership(change, member) = entry.event else continue
    if change is :invited | :withdrawn { continue }
    if position <= question.history_when_posted or settled.has(member.id) { continue }
    settled.add(member.id)
    had_ended = question.history_when_ended is some(last) and last < position
    if change is :let_back_in or not had_ended {
      absentees.push(Absentee { id: member.id, name: member.name })
    }
  }

  absentees
}

// ## What the claims mean

spec fn Entry.reads_as(self, saved: HistoryEntry, db: State) -> Bool {
  @secretary.identifies(saved.secretary, db) and @at == saved.at and match saved.event {
    :membership(change, member) =>
      @event is :membership(shown, name) and shown == change and name.identifies(member, db)
    :quorum(from, to) => @event == Event.quorum(from, to)
  }
}

// Whether it has the name that they had, and any other that they have now.
spec fn Name.identifies(self, party: Party, db: State) -> Bool {
  @then == without_addresses(party.name) and match db.names.row(party.id) {
    some(name) if name != party.name => @now == without_addresses(name)
    else => @now is none
  }
}

spec fn was_shut_out(id: Text, question: Question, entries: [(Int, HistoryEntry)]) -> Bool {
  (question.status is :open or question.history_when_ended is not none)
    and any i in 0..entries.size { shows_absence(entries, i, id, question) }
}

// Whether this entry removed them while the question was open, or let them back in after it was
// posted, from a removal that didn't come after its end.
spec fn shows_absence(
  entries: [(Int, HistoryEntry)],
  i: Int,
  id: Text,
  question: Question,
) -> Bool {
  (position, entry) = entries.get(i) else return false
  :membership(change, member) = entry.event else return false
  if member.id != id or position <= question.history_when_posted { return false }
  if change is :invited | :withdrawn { return false }
  last = question.history_when_ended else return true
  if change is :removed { return position <= last }
  not any j in 0..i {
    entries[j].1.event is :membership(:removed, removed)
      and removed.id == id
      and entries[j].0 > max(last, question.history_when_posted)
  }
}
