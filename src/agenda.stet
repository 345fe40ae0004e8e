// What a secretary does with questions.
import calls { Edit, Seen }
import time { Date }
import zone
import server/backend { Staff, Tx }
import ./access
import ./notices
import ./questions { Proposal }
import ./reminders
import ./state { Question, State }
import ../share/deadline
import ../share/quorum

// Returns the new question's number.
export mutation post(_: Staff, edit db: State, edit tx: Tx, proposal: Proposal) -> Int {
  claim succeeds
    == if proposal.vote_by is some(day) {
      tx.now < deadline.after(day) and day.day_number() <= time.date(tx.now).day_number() + 360
    }

  claim if succeeds {
    (old db).questions.row(result) is none
      and db.questions.differs_only_at(old db.questions, result)
  }

  claim if succeeds {
    db.questions.row(result) is some(question)
      and question.status is :open
      and reads_as(question, proposal)
      and question.is_day_binding
  }

  // It needs the fewest ballots that make up the quorum's share of those who can vote now.
  spec voter_count = (old tx).members.list().items.count(it => not it.disabled and not it.invited)
  claim if succeeds and db.questions.row(result)?.ballots_needed is some(needed) {
    (needed - 1) * 100 < (old db).settings.quorum * voter_count <= needed * 100
  }

  // The supply that it fixes is the one that members were already being shown.
  claim every any_year: Int { db.supply_of(any_year) == (old db).supply_of(any_year) }

  check_can_bind(proposal.vote_by, tx.now)
  year = db.year_at(tx.now)
  if not db.allowances.has(year) { db.allowances.insert(year, db.settings.allowance) }

  voters = tx.members.list().items.count(member => access.can_vote(member))
  number = db.questions.size() + 1
  db.questions.insert(number, Question {
    wording: proposal.wording(),
    year,
    posted_at: tx.now,
    vote_by: proposal.vote_by,
    ballots_needed: quorum.ballots_needed(db.settings.quorum, voters),
    is_day_binding: true,
    history_when_posted: db.history.size(),
  })

  reminders.schedule(edit db, number, tx.now)
  notices.announce(edit tx, number, :posted)
  tx.log_after_commit("secretary {tx.user_id} posted question {number}")
  number
}

export mutation revise(
  _: Staff,
  edit db: State,
  edit tx: Tx,
  number: Int,
  change: Edit<Proposal>,
) -> Proposal {
  claim db.questions.differs_only_at(old db.questions, number)
  claim if succeeds {
    db.questions.row(number) is some(question)
      and question.status is :open
      and reads_as(question, result)
  }

  // What's saved is what was typed, over just what they saw.
  claim every seen: Proposal {
    every typed: Proposal {
      if succeeds and identical(change, Edit.of(seen, typed)) {
        result == typed
          and (old db).questions.row(number) is some(earlier)
          and reads_as(earlier, seen)
      }
    }
  }

  saved = db.open_question_at(number, tx.now)
  proposal = change.over(questions.proposal_of(saved))
  has_new_day = proposal.vote_by != saved.vote_by
  if has_new_day { check_new_day(saved, proposal.vote_by, tx.now) }
  if proposal.wording() != saved.wording { check_may_reword(db, number, saved.year, tx.now) }

  db.questions.put(number, Question {
    ..saved,
    wording: proposal.wording(),
    vote_by: proposal.vote_by,
  })

  if has_new_day { reminders.schedule(edit db, number, tx.now) }
  tx.log_after_commit("secretary {tx.user_id} edited question {number}")
  proposal
}

fn check_may_reword(db: State, number: Int, year: Int, now: Moment) {
  if db.year_at(now) > year {
    fail calls.invalid(
      "This question's year has ended. To change its wording, cancel the question and post a new one."
    )
  }

  if db.ballot_count(number) > 0 {
    fail calls.invalid(
      "Someone has already voted on this wording. To change it, cancel the question and post a new one."
    )
  }
}

fn check_new_day(saved: Question, wanted: Date?, now: Moment) {
  if saved.is_day_binding {
    check_not_brought_forward(saved.vote_by, wanted)
    check_can_bind(wanted, now)
  } else {
    // A plan can be brought forward, cleared or set any distance ahead.
    check_not_past(wanted, now)
  }
}

fn check_can_bind(vote_by: Date?, now: Moment) {
  check_not_past(vote_by, now)
  check_not_too_far(vote_by, now)
}

fn check_not_brought_forward(promised: Date?, wanted: Date?) {
  earliest = promised else return
  if wanted is some(day) and day >= earliest { return }
  fail calls.invalid(
    "This day can be moved later, but not earlier, and can't be cleared.",
    field: "vote_by",
  )
}

fn check_not_past(vote_by: Date?, now: Moment) {
  if vote_by is some(day) and deadline.after(day) <= now {
    fail calls.invalid("That day has already passed.", field: "vote_by")
  }
}

fn check_not_too_far(vote_by: Date?, now: Moment) {
  // If the calendar ends sooner, no day is too far.
  latest = time.date(now).plus_days(deadline.max_days_ahead) else return
  if vote_by is some(day) and day > latest {
    in_words = zone.format("%B %-d, %Y", latest.start_of_day())
    fail calls.invalid(
      "That day is more than {deadline.max_days_ahead} days away. The latest day allowed is {in_words}.",
      field: "vote_by",
    )
  }
}

// What a secretary knew of a question when they chose to end it.
pub data Snapshot { number: Int, proposal: Proposal, ballot_count: Int }

export mutation close(_: Staff, edit db: State, edit tx: Tx, seen: Seen<Snapshot>) {
  claim succeeds
    == (is_open_as_seen(old db, seen.value) and (old db).deadline_of(seen.value.number) is none)
  claim if succeeds { db.was_decided(old db, seen.value.number) }

  claim db.questions.differs_only_at(old db.questions, seen.value.number)

  check_snapshot(db, seen)
  if db.open_question(seen.value.number).deadline() is not none {
    fail calls.invalid("This question closes by itself at its deadline, and not before.")
  }

  db.close(seen.value.number, tx.now)
  notices.announce(edit tx, seen.value.number, :ended)
  tx.log_after_commit("secretary {tx.user_id} closed question {seen.value.number}")
}

export mutation cancel(_: Staff, edit db: State, edit tx: Tx, seen: Seen<Snapshot>) {
  claim succeeds
    == (is_open_as_seen(old db, seen.value) and (old db).is_open_at(seen.value.number, tx.now))
  claim if succeeds {
    db.questions.row(seen.value.number)?.status is some(:canceled(_))
  }

  claim db.questions.differs_only_at(old db.questions, seen.value.number)

  check_snapshot(db, seen)
  db.cancel(seen.value.number, tx.now)
  notices.announce(edit tx, seen.value.number, :ended)
  tx.log_after_commit("secretary {tx.user_id} canceled question {seen.value.number}")
}

fn check_snapshot(db: State, seen: Seen<Snapshot>) {
  number = seen.value.number
  proposal = questions.proposal_of(db.open_question(number))
  seen.check_unchanged(
    Snapshot { number, proposal, ballot_count: db.ballot_count(number) },
    message: "The question or its number of ballots has just changed. Look again, and then choose.",
  )
}

// ## What the claims mean

spec fn reads_as(question: Question, proposal: Proposal) -> Bool {
  question.wording.title == proposal.title
    and question.wording.background == proposal.background
    and question.vote_by == proposal.vote_by
}

spec fn is_open_as_seen(db: State, snapshot: Snapshot) -> Bool {
  db.questions.row(snapshot.number) is some(question)
    and question.status is :open
    and reads_as(question, snapshot.proposal)
    and db.turnout(snapshot.number) == snapshot.ballot_count
}

// What a secretary saw leaves nothing about the question in doubt, so no edit can come between
// their decision and its effect. This covers a field that's added later too. Only posting sets the
// year, the time, the ballots needed and whether its day binds, and only posting and ending set its
// place in the history.
pub proof fn no_edit_goes_unseen(then: State, now: State, snapshot: Snapshot) {
  require is_open_as_seen(then, snapshot) and is_open_as_seen(now, snapshot)
  claim then.turnout(snapshot.number) == now.turnout(snapshot.number)
  claim then.questions.row(snapshot.number) is some(shown)
    and now.questions.row(snapshot.number) is some(saved)
    and if shown.year == saved.year
        and shown.posted_at == saved.posted_at
        and shown.ballots_needed == saved.ballots_needed
        and shown.is_day_binding == saved.is_day_binding
        and shown.history_when_posted == saved.history_when_posted
        and shown.history_when_ended == saved.history_when_ended {
          shown == saved
        }
}
