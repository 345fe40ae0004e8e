// Who was removed and let back in, as members read it. Nothing here depends on a ballot.
import fields
import server/backend { User }
import ./access
import ./state { State }

pub type Move = state.Move

pub data Entry { key number: Int, member: Text, move: Move, secretary: Text, at: Moment }

pub Entry is fields.Fields

// The newest comes first.
export query list(user: User, db: State) -> List<Entry> {
  spec saved = db.history.entries()
  claim succeeds and result.size == saved.size
  claim succeeds and every i in 0..saved.size { result[i].reads_as(saved[saved.size - 1 - i].1) }

  access.history(db, user).reversed().map(((number, entry)) => Entry {
    number,
    member: entry.member_name,
    move: entry.move,
    secretary: entry.secretary_name,
    at: entry.at,
  })
}

// ## What the claims mean

spec fn Entry.reads_as(self, saved: state.HistoryEntry) -> Bool {
  @member == saved.member_name
    and @move == saved.move
    and @secretary == saved.secretary_name
    and @at == saved.at
}
