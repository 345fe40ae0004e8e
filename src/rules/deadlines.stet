// The rules about "vote by" days, their deadlines and their reminders.
part of state

fn deadline_rules(before: State, after: State, edit tx: saved_state.Tx) {
  kept_deadlines_stay = tx.keeps_rule(
    "a deadline is set ahead, and is never moved earlier or cleared",
    deadlines_stay(before, after, tx.now),
  )
  proved require kept_deadlines_stay

  kept_days_are_near = tx.keeps_rule(
    "no binding day is set more than 360 days ahead",
    days_are_near(before, after, tx.now),
  )
  proved require kept_days_are_near

  kept_closes_at_deadline = tx.keeps_rule(
    "a question isn't closed before its deadline, and from then on can only close as of then",
    closes_at_deadline(before, after, tx.now),
  )
  proved require kept_closes_at_deadline

  kept_reminders_are_scheduled = tx.keeps_rule(
    "a deadline that's set at least 48 hours ahead has one reminder, due 48 hours before it",
    reminders_are_scheduled(before, after, tx.now) and reminders_stay(before, after, tx.now),
  )
  proved require kept_reminders_are_scheduled
}

fn deadlines_stay(before: State, after: State, now: Moment) -> Bool {
  after.questions.all_changes(before.questions, (number, old_question, new_question) => {
    question = new_question else return true
    question.is_day_binding == (old_question?.is_day_binding else true)
      and match (deadline_in(before, number), question.deadline()) {
        (some(old_end), some(end)) => old_end <= end
        (some(_), none) => false
        (none, _) => not question.is_due(now)
      }
  })
}

// A farther day that an earlier release saved may stay.
fn days_are_near(before: State, after: State, now: Moment) -> Bool {
  after.questions.all_changes(before.questions, (_, old_question, new_question) => {
    question = new_question else return true
    day = question.vote_by else return true
    not question.is_day_binding
      or old_question?.vote_by == day
      or day.day_number() - time.date(now).day_number() <= 360
  })
}

fn closes_at_deadline(before: State, after: State, now: Moment) -> Bool {
  after.questions.all_changes(before.questions, (_, old_question, new_question) => {
    earlier = old_question else return true
    question = new_question else return true
    end = earlier.deadline() else return true
    match question.status {
      :open | :canceled(_) => now < end
      :closed(at, _) | :lapsed(at, _) => end <= now
        and at == end
        and question.vote_by == earlier.vote_by
        and question.wording == earlier.wording
    }
  })
}

fn reminders_are_scheduled(before: State, after: State, now: Moment) -> Bool {
  after.questions.all_changes(before.questions, (number, _, _) => {
    end = deadline_in(after, number) else return true
    deadline_in(before, number) == end
      or after.reminders.get(number) == (if end - now >= 48h { some(end - 48h) } else { none })
  })
}

// Without a new deadline, a reminder can only be taken off, once it's due.
fn reminders_stay(before: State, after: State, now: Moment) -> Bool {
  after.reminders.all_changes(before.reminders, (number, old_time, new_time) => {
    deadline_in(before, number) != deadline_in(after, number)
      or (old_time is some(due) and due <= now and new_time is none)
  })
}

fn deadline_in(db: State, number: Int) -> Moment? { (try db.questions.get(number)).deadline() }
