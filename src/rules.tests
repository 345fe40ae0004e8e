// These tests break each rule on purpose. The mutations never do, so nothing else would notice if a
// rule were weakened or removed. There's a section for each file in rules/.

const new_year = Moment.epoch() + 24h * 365

// It's 1970, and the supply is three. Questions 1 and 2 are open, and 3 is closed. Ann has put two
// bonus votes on the first. She has always been in the club, Cy was invited as 1970 was ending, and
// Di just after. Flo has been removed.
fn sample_club() -> State {
  var club = State {}
  for member_id in ["ann", "cy", "di"] { club.names.insert(member_id, "Member") }
  club.invited_at.insert("cy", new_year - 1ms)
  club.invited_at.insert("di", new_year)
  club.history.insert(1, removal_by("sec"))
  club.allowances.insert(1970, 3)
  for number in 1..=3 { club.questions.insert(number, asked_in(1970)) }
  club.close(3, Moment.epoch())
  force_ballot(edit club, 1, "ann", 2)
  club
}

// Records a Yes and pays for it, without any of the checks in `cast`.
fn force_ballot(edit club: State, number: Int, member_id: Str, bonus: votes.Bonus) {
  club.take_out((number, member_id))
  club.ballots.put((number, member_id), Private(member_id, yes_in(1970, bonus)))
  total = club.committed_by(member_id, 1970) + bonus
  club.committed.put((member_id, 1970), Private<Size>(member_id, total))
}

fn entry_about(id: Str, name: UserName, change: MembershipChange) -> HistoryEntry {
  HistoryEntry { ..removal_by("sec"), event: :membership(change, Party { id, name }) }
}

fn removal_by(secretary_id: Str) -> HistoryEntry {
  HistoryEntry {
    event: :membership(:removed, Party { id: "flo", name: "Flo" }),
    secretary: Party { id: secretary_id, name: "Sam" },
    at: Moment.epoch(),
  }
}

fn yes_in(year: Int, bonus: votes.Bonus) -> Ballot {
  Ballot { year, vote: Vote { side: :yes, bonus } }
}

fn asked_in(year: Int) -> Question {
  Question {
    wording: Wording { title: "Buy a boat?" },
    year,
    posted_at: Moment.epoch(),
    is_day_binding: true,
    history_when_posted: 1,
  }
}

// The deadline of January 10.
const eleventh = Moment.epoch() + 24h * 10 + 12h

fn due_by(day: Str) -> Question { Question { ..asked_in(1970), vote_by: time.Date.parse(day) } }

// Question 1 has "vote by" January 10.
fn club_with_deadline() -> State {
  var club = sample_club()
  club.questions.put(1, due_by("1970-01-10"))
  club
}

fn ended_as(status: Status) -> Question {
  Question { ..asked_in(1970), status, history_when_ended: 1 }
}

// Returns the name of the first rule that the edit breaks, or "". The secretary is "sec".
fn broken_by(user_id: Str, make_edit: fn(edit State), now: Moment = Moment.epoch()) -> Text {
  broken_in(sample_club(), user_id, now, make_edit)
}

fn broken_in(before: State, user_id: Str, now: Moment, make_edit: fn(edit State)) -> Text {
  role = if user_id == "sec" { Role.secretary } else { Role.member }
  var after = copy before, tx = saved_state.fake_tx(user_id, now, role.rank)
  make_edit(edit after)
  saved_state.run_rules(before, after, edit tx)
  if tx.broken_rule is some(rule) { "{rule}" } else { "" }
}

// Question 1 needs this many ballots, and ends as `status`, with its ballot kept or discarded.
fn broken_by_ending(needed: Size, status: Status, keeps_ballot: Bool) -> Text {
  var before = sample_club()
  before.questions.put(1, Question { ..asked_in(1970), ballots_needed: needed })
  broken_in(before, "sec", Moment.epoch(), club => {
    if not keeps_ballot { club.take_out((1, "ann")) }
    club.questions.put(1, Question { ..ended_as(status), ballots_needed: needed })
  })
}

test "only a secretary can change the settings, or a question that isn't due to close" {
  rule = "only a secretary can change the settings, or a question that isn't due to close"
  expect broken_by("sec", club => club.questions.put(9, asked_in(1970))) == ""
  expect broken_by("ann", club => club.questions.put(9, asked_in(1970))) == rule
  expect broken_by("sec", club => { club.settings.allowance = 9 }) == ""
  expect broken_by("ann", club => { club.settings.allowance = 9 }) == rule
  expect broken_by("ann", club => club.allowances.put(1971, 9)) == rule
}

// ## Members

test "once I have a name, only I can change it" {
  expect broken_by("ann", club => club.names.put("ann", "Ann")) == ""
  expect broken_by(each("sec", "bo"), club => club.names.put(each("ann", "di"), "Sam"))
    == "once I have a name, only I can change it"
}

test "only a secretary can put someone else on the list of members, or take them off it" {
  rule = "only a secretary can put someone else on the list of members, or take them off it"
  expect broken_by("bo", club => club.add_member("ed", "Ed", Moment.epoch())) == rule
  expect broken_by("bo", club => club.names.remove("ann")) == rule
}

test "whoever is added is saved with when they were invited" {
  moment: Moment? = each(some(Moment.epoch()), some(new_year), none)
  broken = broken_by("sec", club => {
    club.names.put("ed", "Ed")
    club.history.put(2, entry_about("ed", "Ed", :invited))
    if moment is some(at) { club.invited_at.put("ed", at) }
  })

  expect broken
    == if moment == Moment.epoch() {
      ""
    } else {
      "whoever is added is saved with when they were invited"
    }
}

test "when someone was invited never changes" {
  rule = "when someone was invited never changes"
  expect broken_by("sec", club => club.invited_at.put(each("ann", "di"), Moment.epoch())) == rule
  expect broken_by("sec", club => club.invited_at.remove("di")) == rule
}

test "only I can turn off my notices" {
  expect broken_by("ann", club => club.muted.put("ann", Moment.epoch())) == ""
  expect broken_by("sec", club => club.muted.put("ann", Moment.epoch()))
    == "only I can turn off my notices"
}

// ## Questions

test "a question that has a ballot keeps its wording" {
  reworded = Question { ..asked_in(1970), wording: Wording { title: "Sell the boat?" } }
  expect broken_by("sec", club => club.questions.put(2, reworded)) == ""
  expect broken_by("sec", club => club.questions.put(1, reworded))
    == "a question that has a ballot keeps its wording"
}

test "no question is reworded after its year has ended" {
  wording = each(
    Wording { title: "Sell the boat?" },
    Wording { title: "Buy a boat?", background: "And sell the clubhouse." },
  )
  reworded = Question { ..asked_in(1970), wording }
  expect broken_by("sec", club => club.questions.put(2, reworded), now: new_year - 1ms) == ""
  expect broken_by("sec", club => club.questions.put(2, reworded), now: new_year)
    == "no question is reworded after its year has ended"

  postponed = Question { ..asked_in(1970), vote_by: time.Date.parse("1971-01-20") }
  expect "" == broken_in(sample_club(), "sec", new_year, club => {
    club.questions.put(2, postponed)
    club.reminders.put(2, new_year + 24h * 18 + 12h)
  })
}

test "a question that's over never changes again" {
  rule = "a question that's over never changes again"
  expect broken_by("sec", club => club.questions.put(3, asked_in(1970))) == rule
}

// ## Years

test "a year and its supply are fixed by its first question" {
  rule = "a year and its supply are fixed by its first question"
  expect broken_by("sec", club => club.allowances.put(1970, 4)) == rule
  expect broken_by("sec", club => club.allowances.remove(1970)) == rule
  expect broken_by("sec", club => { club.settings.first_month = :may }) == rule
  expect broken_by("sec", club => club.questions.put(9, asked_in(1971))) == rule
}

test "a question stays in the year that it was posted in" {
  rule = "a question stays in the year that it was posted in"
  expect broken_by("sec", club => club.questions.remove(2)) == rule
  expect rule == broken_by("sec", club => {
    club.allowances.put(1971, 3)
    club.questions.put(each(2, 9), asked_in(1971))
  })
}

// ## Deadlines

test "a deadline is set ahead, and is never moved earlier or cleared" {
  rule = "a deadline is set ahead, and is never moved earlier or cleared"
  (before, now) = (club_with_deadline(), Moment.epoch())
  expect "" == broken_in(before, "sec", now, club => {
    club.questions.put(1, due_by("1970-01-11"))
    club.reminders.put(1, eleventh - 24h)
  })

  mere_plan = Question { ..due_by("1970-01-10"), is_day_binding: false }
  for question in [due_by("1970-01-09"), asked_in(1970), mere_plan] {
    expect broken_in(before, "sec", now, club => club.questions.put(1, question)) == rule
  }

  number = each(2, 9)
  expect broken_by("sec", club => club.questions.put(number, mere_plan)) == rule
  for (moment, broken) in [(eleventh - 1ms, ""), (eleventh, rule)] {
    expect broken
      == broken_by("sec", club => club.questions.put(number, due_by("1970-01-10")), now: moment)
  }
}

test "no binding day is set more than 360 days ahead" {
  rule = "no binding day is set more than 360 days ahead"
  number = each(1, 2, 9)
  for (day, broken) in [("1970-12-27", ""), ("1970-12-28", rule)] {
    expect broken == broken_in(club_with_deadline(), "sec", Moment.epoch() + 24h - 1ms, club => {
      club.questions.put(number, due_by(day))
      if due_by(day).deadline() is some(end) { club.reminders.put(number, end - 48h) }
    })
  }

  far = due_by("2072-03-14")
  (earlier, later) = each(
    (far, Question { ..far, wording: Wording { title: "Sell the boat?" } }),
    (
      Question { ..asked_in(1970), is_day_binding: false },
      Question { ..far, is_day_binding: false },
    ),
  )
  var saved = sample_club()
  saved.questions.put(2, earlier)
  expect broken_in(saved, "sec", Moment.epoch(), club => club.questions.put(2, later)) == ""
}

test "a question isn't closed before its deadline, and from then on can only close as of then" {
  rule = "a question isn't closed before its deadline, and from then on can only close as of then"
  (before, early, late) = (club_with_deadline(), eleventh - 1ms, eleventh + 1h)
  expect broken_in(before, "", each(eleventh, late), club => club.close(1, late)) == ""
  expect broken_in(before, "sec", early, club => club.close(1, late)) == rule
  expect broken_in(before, "", early, club => club.close(1, late)).starts_with("only a secretary")

  expect broken_in(before, "sec", early, club => club.cancel(1, early)) == ""
  expect broken_in(before, "sec", eleventh, club => club.cancel(1, early)) == rule
  misdated = Question {
    ..due_by("1970-01-10"),
    status: :closed(late, before.count_ballots(1)),
    history_when_ended: 1,
  }

  for question in [misdated, due_by("1970-01-20")] {
    expect broken_in(before, "sec", late, club => club.questions.put(1, question)) == rule
  }
}

test "a deadline that's set at least 48 hours ahead has one reminder, due 48 hours before it" {
  rule = "a deadline that's set at least 48 hours ahead has one reminder, due 48 hours before it"
  due = eleventh - 48h
  (now, right): (Moment, Moment?) = each((due, some(due)), (due + 1ms, none))
  for scheduled in [none, some(due), some(due + 1h)] {
    broken = broken_in(sample_club(), "sec", now, club => {
      club.questions.put(1, due_by("1970-01-10"))
      if scheduled is some(at) { club.reminders.put(1, at) }
    })

    expect broken == if scheduled == right { "" } else { rule }
  }

  var waiting = club_with_deadline()
  waiting.reminders.put(1, due)
  expect broken_in(waiting, "", due, club => club.reminders.remove(1)) == ""
  expect broken_in(waiting, "", due - 1ms, club => club.reminders.remove(1)) == rule
  expect broken_in(club_with_deadline(), "", due, club => club.reminders.put(1, due)) == rule
}

// ## The quorum

test "every change of the quorum is in the history" {
  right = Event.quorum(0, 75)
  event: Event? = each(none, some(right), some(Event.quorum(50, 75)), some(Event.quorum(0, 50)))
  broken = broken_by("sec", club => {
    club.settings.quorum = 75
    if event is some(entered) {
      club.history.put(2, HistoryEntry { ..removal_by("sec"), event: entered })
    }
  })

  expect broken == if event == right { "" } else { "every change of the quorum is in the history" }
}

test "how many ballots a question needs never changes" {
  needing_two = Question { ..asked_in(1970), ballots_needed: 2 }
  expect broken_by("sec", club => club.questions.put(9, needing_two)) == ""
  expect broken_by("sec", club => club.questions.put(each(1, 2), needing_two))
    == "how many ballots a question needs never changes"
}

test "a question is counted if it has the ballots that it needed, and otherwise lapses" {
  rule = "a question is counted if it has the ballots that it needed, and otherwise lapses"
  counted = Status.closed(Moment.epoch(), votes.count([yes_in(1970, 2).vote]))
  expect broken_by_ending(1, counted, true) == ""
  expect broken_by_ending(2, counted, true) == rule
  expect broken_by_ending(2, :lapsed(Moment.epoch(), 1), false) == ""
  expect broken_by_ending(each(1, 2), :lapsed(Moment.epoch(), 0), false) == rule
  expect broken_by_ending(1, :lapsed(Moment.epoch(), 1), false) == rule
}

// ## Ballots

test "a result is the sum of its ballots" {
  expect broken_by("sec", club => club.close(1, Moment.epoch())) == ""
  without_ann = ended_as(:closed(Moment.epoch(), votes.count([])))
  expect broken_by("sec", club => club.questions.put(1, without_ann))
    == "a result is the sum of its ballots"
}

test "each of a result's five figures has to be right, and leaves out other questions" {
  by_hand = Tally {
    yes: votes.Support { ballots: 1, bonus: 2 },
    no: votes.Support { ballots: 0, bonus: 0 },
  }

  expect broken_by_closing_with(by_hand) == ""

  var wrong = copy by_hand
  edit support = if each(true, false) { wrong.yes } else { wrong.no }
  if each(true, false) { support.ballots += 1 } else { support.bonus += 1 }
  for tally in [wrong, Tally { ..by_hand, abstentions: 1 }] {
    expect broken_by_closing_with(tally) == "a result is the sum of its ballots"
  }
}

fn broken_by_closing_with(tally: Tally) -> Text {
  broken_by("sec", club => {
    force_ballot(edit club, 2, "sec", 3)
    club.questions.put(1, ended_as(:closed(Moment.epoch(), tally)))
  })
}

test "a cancellation or a lapse returns the bonus votes" {
  rule = "a cancellation or a lapse returns the bonus votes"
  expect broken_by_ending(2, :lapsed(Moment.epoch(), 1), true) == rule
  expect broken_by("sec", club => club.cancel(1, Moment.epoch())) == ""
  only_marked = ended_as(:canceled(Moment.epoch()))
  expect broken_by("sec", club => club.questions.put(1, only_marked)) == rule
}

test "only I can cast, change or withdraw my ballot, and only on an open question before its deadline" {
  rule = "only I can cast, change or withdraw my ballot, and only on an open question before its deadline"
  other = each("bo", "sec")
  expect broken_by("ann", club => force_ballot(edit club, each(1, 2), "ann", 1)) == ""
  expect broken_by(other, club => force_ballot(edit club, each(1, 2), "ann", 1)) == rule
  expect broken_by(other, club => club.take_out((1, "ann"))) == rule
  expect broken_by("bo", club => force_ballot(edit club, each(3, 9), "bo", 0)) == rule
  expect broken_by("bo", club => club.ballots.put((1, "bo"), Private("ann", yes_in(1970, 0))))
    == rule
  expect broken_by("bo", club => club.ballots.put((1, "bo"), Private("bo", yes_in(1971, 0))))
    == rule
}

test "no ballot is cast, changed or withdrawn from the deadline on" {
  (before, early) = (club_with_deadline(), eleventh - 1ms)
  vote: Vote? = each(none, some(Vote { side: :no, bonus: 0 }))
  for now in [early, eleventh] {
    broken = broken_in(before, "ann", now, club => {
      if vote is some(chosen) {
        club.cast(1, "ann", chosen, early)
      } else {
        club.withdraw(1, "ann", early)
      }
    })

    expect broken.ends_with("before its deadline") == (now == eleventh)
  }
}

// ## The history

test "no entry in the history is ever changed or lost" {
  rule = "no entry in the history is ever changed or lost"
  renamed = HistoryEntry { ..removal_by("sec"), secretary: Party { id: "sec", name: "Sal" } }
  expect broken_by("sec", club => club.history.put(1, renamed)) == rule
  expect broken_by("sec", club => club.history.remove(1)) == rule
}

test "a new entry comes last, and says which secretary made it and when" {
  rule = "a new entry comes last, and says which secretary made it and when"
  misdated = HistoryEntry { ..removal_by("sec"), at: new_year }
  expect broken_by("sec", club => club.history.put(2, removal_by("sec"))) == ""
  expect broken_by("sec", club => club.history.put(each(0, 3), removal_by("sec"))) == rule
  expect broken_by(each("sec", "ann"), club => club.history.put(2, removal_by("ann"))) == rule
  expect broken_by("sec", club => club.history.put(2, misdated)) == rule
}

test "every invitation and every withdrawal is in the history" {
  rule = "every invitation and every withdrawal is in the history"
  (id, change): (Str, MembershipChange) = each(("ed", :invited), ("cy", :withdrawn))
  right = entry_about(id, "Member", change)
  entry: HistoryEntry? = each(
    none,
    some(right),
    some(entry_about("di", "Member", change)),
    some(entry_about(id, "Eve", change)),
    some(entry_about(id, "Member", :removed)),
  )
  broken = broken_by("sec", club => {
    if change is :invited {
      club.add_member(id, "Member", Moment.epoch())
    } else {
      club.names.remove(id)
    }

    if entry is some(entered) { club.history.put(2, entered) }
  })

  expect broken == if entry == right { "" } else { rule }
  expect broken_by("sec", club => club.add_member("sec", "Secretary", Moment.epoch())) == ""
}

test "a question notes where the history stood when it was posted, and when it ended" {
  rule = "a question notes where the history stood when it was posted, and when it ended"
  misplaced = each(
    Question { ..asked_in(1970), history_when_posted: 2 },
    Question { ..asked_in(1970), history_when_ended: 1 },
    Question { ..asked_in(1970), status: :canceled(Moment.epoch()) },
    Question { ..asked_in(1970), status: :canceled(Moment.epoch()), history_when_ended: 0 },
  )
  expect broken_by("sec", club => club.questions.put(each(2, 9), misplaced)) == rule
}

// ## The books

test "what I've committed is the sum of my ballots' bonuses" {
  rule = "what I've committed is the sum of my ballots' bonuses"
  expect broken_by("ann", club => club.committed.remove(("ann", 1970))) == rule
  expect broken_by("ann", club => club.ballots.remove((1, "ann"))) == rule
}

test "nobody commits more bonus votes than they have" {
  rule = "nobody commits more bonus votes than they have"
  expect broken_by("ann", club => force_ballot(edit club, 1, "ann", 4)) == rule
  expect broken_by("ann", club => force_ballot(edit club, 2, "ann", 2)) == rule
}

test "nobody commits bonus votes from a year that ended before they were invited" {
  expect broken_by(
    "ann",
    club => club.cast(2, "ann", Vote { side: :no, bonus: 1 }, new_year),
    now: new_year,
  ) == ""
  expect broken_by("cy", club => force_ballot(edit club, 1, "cy", 3)) == ""
  expect broken_by("di", club => force_ballot(edit club, 1, "di", 0)) == ""
  expect broken_by("di", club => force_ballot(edit club, 1, "di", 1))
    == "nobody commits bonus votes from a year that ended before they were invited"
}

// Whether a start would find everything well filed, if Ann's ballot and then this edit were saved.
fn is_filed_at_start(make_edit: fn(edit State)) -> Bool {
  nothing_yet = State {}
  var saved = copy nothing_yet
  saved.allowances.insert(1970, 3)
  saved.questions.insert(1, asked_in(1970))
  force_ballot(edit saved, 1, "ann", 2)
  make_edit(edit saved)
  all_filed(nothing_yet, saved)
}

test "every ballot and total is filed where it belongs" {
  expect broken_by("bo", club => club.committed.put(("ann", 1970), Private<Size>("bo", 2)))
    == "every ballot and total is filed where it belongs"

  // In a change, another rule would refuse each of these first.
  only_marked = ended_as(each(Status.canceled(Moment.epoch()), Status.lapsed(Moment.epoch(), 1)))
  expect is_filed_at_start(club => club.close(1, Moment.epoch()))
  expect not is_filed_at_start(club => club.ballots.put((1, "bo"), Private("ann", yes_in(1970, 0))))
  expect not is_filed_at_start(club => club.ballots.put((1, "bo"), Private("bo", yes_in(1971, 0))))
  expect not is_filed_at_start(club => force_ballot(edit club, 9, "bo", 0))
  expect not is_filed_at_start(club => club.questions.put(1, only_marked))
  expect not is_filed_at_start(club => club.questions.put(2, asked_in(1971)))
}
