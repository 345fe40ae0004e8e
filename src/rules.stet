// The rules that every change has to follow, whichever mutation or job made it. A change that broke
// one would save nothing. For each `keeps_rule`, `stet prove` also shows that no change ever does.
// rules.tests breaks each on purpose.
part of state

pub State is saved_state.Stored {
  keeps_members = true
  keeps_jobs = true
  staff_role = Role.secretary.rank  // The lowest rank for an export that takes `Staff`.

  fn rules(before: State, after: State, edit tx: saved_state.Tx) {
    // A new table won't compile until it's listed here.
    State {
      settings,
      names,
      invited_at,
      history,
      muted,
      allowances,
      questions,
      reminders: _,
      ballots,
      committed: _,
    } = after

    is_secretary = tx.role >= Role.secretary.rank

    only_own_name = names.all_changes(before.names, (member_id, _, _) => member_id == tx.user_id)
    tx.guard_rule("only a secretary can set someone else's name", only_own_name or is_secretary)

    renames_no_other = names.all_changes(before.names, (member_id, old_name, new_name) => {
      old_name is none or new_name is none or old_name == new_name or member_id == tx.user_id
    })

    kept_names = tx.keeps_rule("once I have a name, only I can change it", renames_no_other)
    proved require kept_names

    // Everyone has a name from when they're added until their invitation is withdrawn.
    is_dated = names.all_changes(before.names, (member_id, old_name, new_name) => {
      old_name is not none or new_name is none or invited_at.get(member_id) == tx.now
    })

    tx.guard_rule("whoever is added is saved with when they were invited", is_dated)

    kept_invitations =
      tx.keeps_rule("when someone was invited never changes", invitations_stay(before, after))
    proved require kept_invitations

    kept_history = tx.keeps_rule(
      "no entry in the history is ever changed or lost",
      history.all_old_rows(before.history, _ => false),
    )
    proved require kept_history

    is_signed = history.all_changes(before.history, (number, _, new_entry) => {
      entry = new_entry else return true
      number == before.history.size() + 1
        and is_secretary
        and entry.secretary.id == tx.user_id
        and entry.at == tx.now
    })

    kept_signature =
      tx.keeps_rule("a new entry comes last, and says which secretary made it and when", is_signed)
    proved require kept_signature

    kept_arrivals = tx.keeps_rule(
      "every invitation and every withdrawal is in the history",
      invitations_are_entered(before, after, tx.user_id),
    )
    proved require kept_arrivals

    shows_quorum = settings.quorum == before.settings.quorum
      or is_entered(before, after, :quorum(before.settings.quorum, settings.quorum))
    kept_quorum_shown = tx.keeps_rule("every change of the quorum is in the history", shows_quorum)
    proved require kept_quorum_shown

    only_own_mail = muted.all_changes(before.muted, (member_id, _, _) => member_id == tx.user_id)
    tx.guard_rule("only I can turn off my notices", only_own_mail)

    leaves_club_alone = settings == before.settings
      and allowances.all_changes(before.allowances, (_, _, _) => false)
      and questions.all_changes(before.questions, (_, old_question, _) => {
        old_question is some(question) and question.is_due(tx.now)
      })

    kept_office = tx.keeps_rule(
      "only a secretary can change the settings, or a question that isn't due to close",
      is_secretary or leaves_club_alone,
    )
    proved require kept_office

    kept_years = tx.keeps_rule(
      "a year and its supply are fixed by its first question",
      years_stay(before, after),
    )
    proved require kept_years

    in_own_year = questions.all_changes(before.questions, (_, old_question, new_question) => {
      new_question is some(question)
        and question.year == (old_question?.year else after.year_at(tx.now))
    })

    kept_own_year = tx.keeps_rule("a question stays in the year that it was posted in", in_own_year)
    proved require kept_own_year

    kept_quorum =
      tx.keeps_rule("how many ballots a question needs never changes", quorums_stay(before, after))
    proved require kept_quorum

    kept_wording =
      tx.keeps_rule("a question that has a ballot keeps its wording", wording_stays(before, after))
    proved require kept_wording

    kept_old_wording = tx.keeps_rule(
      "no question is reworded after its year has ended",
      worded_in_own_year(before, after, tx.now),
    )
    proved require kept_old_wording

    is_final = questions.all_old_rows(before.questions, question => question.status is :open)
    kept_final = tx.keeps_rule("a question that's over never changes again", is_final)
    proved require kept_final

    kept_promise = tx.keeps_rule(
      "a deadline is set ahead, and is never moved earlier or cleared",
      deadlines_stay(before, after, tx.now),
    )
    proved require kept_promise

    kept_horizon = tx.keeps_rule(
      "no binding day is set more than 360 days ahead",
      days_are_near(before, after, tx.now),
    )
    proved require kept_horizon

    kept_deadline = tx.keeps_rule(
      "a question isn't closed before its deadline, and from then on can only close as of then",
      deadlines_bind(before, after, tx.now),
    )
    proved require kept_deadline

    kept_reminders = tx.keeps_rule(
      "a deadline that's set at least 48 hours ahead has one reminder, due 48 hours before it",
      reminders_are_scheduled(before, after, tx.now) and reminders_stay(before, after, tx.now),
    )
    proved require kept_reminders

    kept_place = tx.keeps_rule(
      "a question notes where the history stood when it was posted, and when it ended",
      placed_in_history(before, after),
    )
    proved require kept_place

    kept_count =
      tx.keeps_rule("a result is the sum of its ballots", results_are_true(before, after))
    proved require kept_count

    kept_turnout = tx.keeps_rule(
      "a question is counted if it has the ballots that it needed, and otherwise lapses",
      quorums_decide(before, after),
    )
    proved require kept_turnout

    // By the invariants, a ballot that's gone no longer counts against anyone's supply.
    leaves_no_ballots = questions.all_changes(before.questions, (number, _, question) => {
      question?.status is not some(:canceled(_) | :lapsed(_, _)) or ballots.count_under(number) == 0
    })

    kept_refunds =
      tx.keeps_rule("a cancellation or a lapse returns the bonus votes", leaves_no_ballots)
    proved require kept_refunds

    kept_own_ballots = tx.keeps_rule(
      "only I can cast, change or withdraw my ballot, and only on an open question before its deadline",
      only_own_ballots(before, after, tx.user_id, tx.now),
    )
    proved require kept_own_ballots
  }

  // A release also tests these on the rows that it starts with. The limit on a member's bonus votes
  // takes two rules: the first keeps their total right, and the second limits it.
  fn invariants(before: State, after: State, edit checks: saved_state.Checks) {
    adds_up = totals_add_up(before, after)
    kept_totals =
      checks.keeps_rule("what I've committed is the sum of my ballots' bonuses", adds_up)
    proved require kept_totals
    proved require if before.is_in_order() and checks.have_passed() { after.totals_are_right() }

    kept_supply = checks.keeps_rule(
      "nobody commits more bonus votes than they have",
      within_supply(before, after),
    )
    proved require kept_supply

    in_own_years = only_own_years(before, after)
    kept_newcomers = checks.keeps_rule(
      "nobody commits bonus votes from a year that ended before they were invited",
      in_own_years,
    )
    proved require kept_newcomers

    // `rules` sees to most of this in each change. Here it also covers the rows of a backup, or of
    // an earlier release.
    is_filed = all_filed(before, after)
    kept_filing = checks.keeps_rule("every ballot and total is filed where it belongs", is_filed)
    proved require kept_filing

    // So the books are always in order. Each line without a rule of its own is a step toward the
    // last.
    prove if before.is_in_order() and checks.have_passed() { adds_up and is_filed and in_own_years }
    prove if before.is_in_order() and before.questions.count_in(:all) == 0 {
      every account: (Text, Int) { before.total_of(account) == 0 }
    } by {
      no_totals_without_questions(before)
    }

    prove if before.is_in_order() and checks.have_passed() { after.missed_years_are_unused() }

    proved require if before.is_in_order() and checks.have_passed() { after.is_in_order() }
  }
}

// So moving the year's start, which is only allowed then, can't put a ballot in a missed year.
proof fn no_totals_without_questions(db: State) {
  require db.is_in_order() and db.questions.count_in(:all) == 0
  claim every account: (Text, Int) { db.total_of(account) == 0 }

  prove every key: (Int, Text) { db.ballots.row(key) is none }
}

fn invitations_stay(before: State, after: State) -> Bool {
  after.invited_at.all_changes(before.invited_at, (member_id, _, _) => {
    not (before.names.has(member_id) and after.names.has(member_id))
  })
}

// Only a secretary who is added as the server starts adds themselves.
fn invitations_are_entered(before: State, after: State, user_id: Str) -> Bool {
  after.names.all_changes(before.names, (id, old_name, new_name) => match (old_name, new_name) {
    (none, some(name)) =>
      id == user_id or is_entered(before, after, :membership(:invited, Party { id, name }))
    (some(name), none) => is_entered(before, after, :membership(:withdrawn, Party { id, name }))
    else => true
  })
}

fn is_entered(before: State, after: State, event: Event) -> Bool {
  after.history.get(before.history.size() + 1)?.event == event
}

// Moving the year's start could begin a new year early, and so refill everyone's supply.
fn years_stay(before: State, after: State) -> Bool {
  after.allowances.all_old_rows(before.allowances, _ => false)
    and after.questions.all_new_values(
      before.questions,
      question => question.year,
      year => after.allowances.has(year),
    )
    and (before.questions.size() == 0 or after.settings.first_month == before.settings.first_month)
}

fn quorums_stay(before: State, after: State) -> Bool {
  after.questions.all_changes(before.questions, (_, old_question, new_question) => {
    old_question is none or old_question?.ballots_needed == new_question?.ballots_needed
  })
}

fn wording_stays(before: State, after: State) -> Bool {
  after.questions.all_changes(before.questions, (number, old_question, new_question) => {
    earlier = old_question else return true
    new_question?.wording == earlier.wording or after.ballots.count_under(number) == 0
  })
}

// New words make a new question, which mustn't take an old year's bonus votes.
fn worded_in_own_year(before: State, after: State, now: Moment) -> Bool {
  after.questions.all_changes(before.questions, (_, old_question, new_question) => {
    question = new_question else return true
    old_question?.wording == question.wording or after.year_at(now) <= question.year
  })
}

fn deadline_in(db: State, number: Int) -> Moment? { (try db.questions.get(number)).deadline() }

fn deadlines_stay(before: State, after: State, now: Moment) -> Bool {
  after.questions.all_changes(before.questions, (number, old_question, new_question) => {
    question = new_question else return true
    question.is_day_binding == (old_question?.is_day_binding else true)
      and match (deadline_in(before, number), question.deadline()) {
        (some(old_end), some(end)) => old_end <= end
        (some(_), none) => false
        (none, _) => not question.is_due(now)
      }
  })
}

// A farther day that an earlier release saved may stay.
fn days_are_near(before: State, after: State, now: Moment) -> Bool {
  after.questions.all_changes(before.questions, (_, old_question, new_question) => {
    question = new_question else return true
    day = question.vote_by else return true
    not question.is_day_binding
      or old_question?.vote_by == day
      or day.day_number() - time.date(now).day_number() <= 360
  })
}

fn deadlines_bind(before: State, after: State, now: Moment) -> Bool {
  after.questions.all_changes(before.questions, (_, old_question, new_question) => {
    earlier = old_question else return true
    question = new_question else return true
    end = earlier.deadline() else return true
    match question.status {
      :open | :canceled(_) => now < end
      :closed(at, _) | :lapsed(at, _) => end <= now
        and at == end
        and question.vote_by == earlier.vote_by
        and question.wording == earlier.wording
    }
  })
}

fn reminders_are_scheduled(before: State, after: State, now: Moment) -> Bool {
  after.questions.all_changes(before.questions, (number, _, _) => {
    end = deadline_in(after, number) else return true
    deadline_in(before, number) == end
      or after.reminders.get(number) == (if end - now >= 48h { some(end - 48h) } else { none })
  })
}

// Without a new deadline, a reminder can only be taken off, once it's due.
fn reminders_stay(before: State, after: State, now: Moment) -> Bool {
  after.reminders.all_changes(before.reminders, (number, old_time, new_time) => {
    deadline_in(before, number) != deadline_in(after, number)
      or (old_time is some(due) and due <= now and new_time is none)
  })
}

fn placed_in_history(before: State, after: State) -> Bool {
  so_far = after.history.size()
  after.questions.all_changes(before.questions, (_, old_question, new_question) => {
    question = new_question else return true
    question.history_when_posted == (old_question?.history_when_posted else so_far)
      and question.history_when_ended == match question.status {
        :open => old_question?.history_when_ended
        :canceled(_) => some(so_far)
        :closed(_, _) | :lapsed(_, _) => some(after.history_by_end_of(question))
      }
  })
}

fn only_own_ballots(before: State, after: State, user_id: Str, now: Moment) -> Bool {
  after.ballots.all_changes(before.ballots, ((number, member_id), _, new_ballot) => {
    question = after.questions.get(number) else return false
    match question.status {
      :open => member_id == user_id
        and not question.is_due(now)
        and is_filed_rightly(new_ballot, member_id, question)
      :closed(_, _) => false
      :canceled(_) | :lapsed(_, _) => new_ballot is none
    }
  })
}

// A ballot is paid for by the member that it's filed under, out of its question's year.
fn is_filed_rightly(ballot: Private<Ballot>?, member_id: Str, question: Question) -> Bool {
  sealed = ballot else return true
  sealed.owner == member_id and unsealed(sealed).year == question.year
}

// `close` calls `count_ballots` too, so it's that function's claim which says that the count is
// right.
fn results_are_true(before: State, after: State) -> Bool {
  after.questions.all_changes(before.questions, (number, _, question) => match question?.status {
    some(:closed(_, tally)) => tally == after.count_ballots(number)
    else => true
  })
}

fn quorums_decide(before: State, after: State) -> Bool {
  after.questions.all_changes(before.questions, (number, _, new_question) => {
    question = new_question else return true
    match question.status {
      :open | :canceled(_) => true
      :closed(_, _) => after.ballots.count_under(number) >= question.ballots_needed
      :lapsed(_, ballot_count) => ballot_count == before.ballots.count_under(number)
        and ballot_count < question.ballots_needed
    }
  })
}

// An owner's read never gives none. The proof can't follow `unsealed` in these closures.
fn totals_add_up(before: State, after: State) -> Bool {
  after.ballots.totals_match(
    before.ballots,
    key: ballot => (ballot.owner, ballot.read(read_as(ballot.owner))?.year else 0),
    amount: ballot => ballot.read(read_as(ballot.owner))?.vote.bonus else 0,
    totals: after.committed,
    totals_before: before.committed,
    total: total => total.read(read_as(total.owner)) else 0,
  )
}

// A year's supply never changes, so only a total that goes up can pass it.
fn within_supply(before: State, after: State) -> Bool {
  after.committed.all_changes(before.committed, ((member_id, year), _, _) => {
    total = after.committed_by(member_id, year)
    total <= before.committed_by(member_id, year) or total <= (after.allowances.get(year) else 0)
  })
}

fn only_own_years(before: State, after: State) -> Bool {
  after.committed.all_changes(before.committed, ((member_id, year), _, _) => {
    after.committed_by(member_id, year) <= before.committed_by(member_id, year)
      or not after.was_invited_after(member_id, year)
  })
}

fn all_filed(before: State, after: State) -> Bool {
  ballots_filed(before, after)
    and none_stranded(before, after)
    and totals_filed(before, after)
    and years_stay(before, after)
}

fn ballots_filed(before: State, after: State) -> Bool {
  after.ballots.all_changes(before.ballots, (key, _, ballot) => {
    sealed = ballot else return true
    question = after.questions.get(key.0) else return false
    sealed.owner == key.1
      and sealed.read(read_as(sealed.owner))?.year == question.year
      and question.status is :open | :closed(_, _)
  })
}

// A ballot that isn't touched can still be misfiled, by a change to its question.
fn none_stranded(before: State, after: State) -> Bool {
  after.questions.all_changes(before.questions, (number, old_question, new_question) => {
    question = new_question else return false
    (old_question is none or old_question?.year == question.year)
      and (question.status is :open | :closed(_, _) or after.ballots.count_under(number) == 0)
  })
}

fn totals_filed(before: State, after: State) -> Bool {
  after.committed.all_changes(before.committed, (account, _, total) => {
    total is none or total?.owner == account.0
  })
}
