// What a question with a deadline does by itself.
import error
import server/backend { Tx }
import server/jobs
import ./notices
import ./state { database, State }

// Closes each question when its deadline comes, until the server stops.
pub fn close_all() {
  jobs.when_due(database, db => db.questions.times(it => it.closes), close)
}

pub fn close(edit db: State, edit tx: Tx, number: Int) {
  claim succeeds == ((old db).is_open(number) and not (old db).is_open_at(number, tx.now))
  claim if succeeds { db.was_decided(old db, number) }
  claim db.questions.differs_only_at(old db.questions, number)

  // The clock may have been set back since it came due. It's then tried again.
  is_due = db.questions.get(number) is some(question)
    and question.status is :open
    and question.is_due(tx.now)
  if not is_due { fail error.other("question {number} isn't due") }

  db.close(number, tx.now) catch _ { panic("a question that's due can close") }
  notices.announce(edit tx, number, :ended)
  tx.log_after_commit("question {number} closed at its deadline")
}
