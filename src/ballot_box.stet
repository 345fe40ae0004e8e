// Every change to the ballots, and to the totals of what each member has committed. This code looks
// inside them to keep the books, and lets out only a closed question's tally.
part of state

fn unsealed<T>(sealed: Private<T>) -> read T {
  sealed.read(read_as(sealed.owner)) else panic("a row's owner can read it")
}

fn State.committed_by(self, member_id: Str, year: Int) -> Size {
  if @committed.get((member_id, year)) is some(total) { unsealed(total) } else { 0 }
}

// Puts in a member's ballot, in place of any that they had on this question.
pub fn State.cast(edit self, number: Int, member_id: Str, vote: Vote, now: Moment) {
  spec is_in_time = (old self).is_open_at(number, now)

  // The rules would all hold if this refused everything, or saved another vote than the one chosen.
  claim if (old self).is_in_order() {
    succeeds == (is_in_time and (old self).has_room_for(number, member_id, vote))
  }

  claim if succeeds { @vote_of(number, member_id) == vote }

  // Running out of bonus votes never costs anyone their ordinary vote, or a ballot elsewhere.
  claim if (old self).is_in_order() and is_in_time and vote.bonus == 0 { succeeds }
  claim @ballots.differs_only_at(old @ballots, (number, member_id))

  // It's filed under its voter, in its question's year.
  claim if succeeds {
    @ballots.row((number, member_id)) is some(sealed)
      and sealed.owner == member_id
      and inside(sealed)?.year == @questions.row(number)?.year
  }

  claim every account: (Text, Int) { unexplained(self, account) == unexplained(old self, account) }

  year = @open_question_at(number, now).year
  if vote.bonus > 0 and @was_invited_after(member_id, year) {
    fail calls.invalid(
      "You were invited after {@year_label(year)} ended, so you have no bonus votes for this question."
    )
  }

  // A refusal below undoes this too, so the earlier ballot then stands.
  @take_out((number, member_id))
  committed = @committed_by(member_id, year)
  available = (@allowances.get(year) else panic("a question fixes its year's supply")) - committed
  if vote.bonus > available {
    fail calls.invalid(
      "You have only {bonus_votes(available)} for this question. The rest are spent, or on other open questions."
    )
  }

  @ballots.insert((number, member_id), Private(member_id, Ballot { year, vote }))
  @committed.put((member_id, year), Private<Size>(member_id, committed + vote.bonus))
}

pub fn State.withdraw(edit self, number: Int, member_id: Str, now: Moment) {
  claim succeeds == (old self).is_open_at(number, now)
  claim if succeeds { @vote_of(number, member_id) is none }
  claim @ballots.differs_only_at(old @ballots, (number, member_id))

  _ = @open_question_at(number, now)
  @take_out((number, member_id))
}

// Takes bonus votes off one of a member's ballots, and puts them on another. Both are charged to
// the same year, so their total stays as it is.
pub fn State.move_bonus(
  edit self,
  source: Int,
  target: Int,
  member_id: Str,
  count: Int,
  now: Moment,
) {
  claim if (old self).is_in_order() {
    succeeds == (old self).allows_move(source, target, member_id, count, now)
  }

  claim if fails { identical(self, old self) }
  claim if succeeds { @has_only_moved(old self, source, target, member_id, count) }

  // No move makes or loses a bonus vote, or carries one into another year.
  claim every account: (Text, Int) { @on_ballots(account) == (old self).on_ballots(account) }

  // Each is still filed under its voter, in its question's year.
  claim if succeeds {
    @is_filed(source, member_id) and @is_filed(target, member_id)
  }

  year = @year_of_move(source, target, now)
  prove @questions.row(source)?.year == year and @questions.row(target)?.year == year
  receiving = @filed_vote(member_id, target, year) else fail calls.invalid(
    "You have no ballot on question {target}. Seal a Yes or No there first."
  )
  if receiving.side is :abstain { fail calls.invalid("An abstention takes no bonus votes.") }

  giving = @filed_vote(member_id, source, year)
    else fail calls.invalid("You have no ballot on question {source}.")
  if giving.bonus == 0 {
    fail calls.invalid("You have no bonus votes on question {source}.")
  }

  if not 1 <= count <= giving.bonus {
    fail calls.invalid(
      "Choose a number from 1 up to the {giving.bonus} that you have on question {source}."
    )
  }

  fewer = Vote { ..giving, bonus: giving.bonus - count }
  @ballots.put((source, member_id), Private(member_id, Ballot { year, vote: fewer }))

  // Both ballots are paid for out of one supply, so the fuller one still fits a `Bonus`.
  spec account = (Text(member_id), year)
  prove if (old self).is_in_order() { (old self).on_ballots(account) <= 20 }
  prove @on_ballots(account) == (old self).on_ballots(account) - count
  prove receiving.bonus <= @on_ballots(account)
  more = Vote { ..receiving, bonus: receiving.bonus + count }
  @ballots.put((target, member_id), Private(member_id, Ballot { year, vote: more }))
}

fn State.filed_vote(self, member_id: Str, number: Int, year: Int) -> Vote? {
  sealed = try @ballots.get((number, member_id))
  ballot = unsealed(sealed)

  // The rules' proofs start from any rows at all, so they don't know this.
  if sealed.owner != member_id or ballot.year != year {
    panic("a ballot is filed under its voter, in its question's year")
  }

  ballot.vote
}

// Counts the question's ballots, or discards them uncounted if there are too few.
pub fn State.close(edit self, number: Int, now: Moment) {
  spec has_quorum = (old self).has_quorum(number)
  spec closing_time = (old self).deadline_of(number) else now
  claim succeeds == ((old self).is_open(number) and closing_time <= now)
  claim if succeeds and has_quorum {
    @questions.row(number)?.status is some(:closed(at, tally))
      and at == closing_time
      and (old self).adds_up_to(number, tally)
      and identical(@ballots, old @ballots)
  }

  claim if succeeds and not has_quorum {
    @questions.row(number)?.status is some(:lapsed(at, ballot_count))
      and at == closing_time
      and ballot_count == (old self).turnout(number)
  }

  // A lapse gives everyone back just what they put on it, in the year that it came from.
  claim if succeeds and not has_quorum and (old self).is_in_order() {
    every account: (Text, Int) {
      @total_of(account) == (old self).total_of(account) - (old self).stake_in(number, account)
    }
  }

  claim every key: (Int, Text) {
    key.0 == number or identical(@ballots.row(key), (old @ballots).row(key))
  }

  claim if succeeds { @questions.differs_only_at(old @questions, number) }

  question = @open_question(number)
  closed_at = question.deadline() else now
  if now < closed_at {
    fail calls.invalid("This question stays open until its deadline.")
  }

  ballot_count = @ballot_count(number)
  ended = Question { ..question, history_when_ended: @history_by_end_of(question) }
  if ballot_count >= question.ballots_needed {
    @questions.put(number, Question { ..ended, status: :closed(closed_at, @count_ballots(number)) })
  } else {
    @take_out_all(number)
    @questions.put(number, Question { ..ended, status: :lapsed(closed_at, ballot_count) })
  }
}

// How many entries the history had when voting ended. A question closes itself a little after its
// deadline, and someone may be removed in between.
fn State.history_by_end_of(self, question: Question) -> Int {
  claim if question.deadline() is some(end) {
    result == entries_before(@history.entries(), question.history_when_posted, end)
  } else {
    result == @history.count_in(:all)
  }

  end = question.deadline() else return @history.size()
  posted = question.history_when_posted
  @history.all().to_list().count(((position, entry)) => position <= posted or entry.at < end)
}

fn State.count_ballots(self, number: Int) -> Tally {
  claim @adds_up_to(number, result)

  votes.count(@votes_on(number))
}

// This walks every ballot, since a proof only knows the order of a whole table. That is quick at a
// club's size, and is only done when a question closes.
fn State.votes_on(self, number: Int) -> List<Vote> {
  claim every side: votes.Side { votes.ballots_on(side, result) == @ballots_for(number, side) }
  claim every side: votes.Side { votes.bonus_on(side, result) == @bonus_for(number, side) }

  on_question = @ballots.all().to_list().filter(((key, _)) => key.0 == number)
  on_question.map(((_, sealed)) => unsealed(sealed).vote)
}

// Discards the question's ballots uncounted, which returns their bonus votes.
pub fn State.cancel(edit self, number: Int, now: Moment) {
  claim succeeds == (old self).is_open_at(number, now)
  claim if succeeds { @questions.row(number)?.status == Status.canceled(now) }
  claim every key: (Int, Text) {
    key.0 == number or identical(@ballots.row(key), (old @ballots).row(key))
  }

  claim if succeeds { @questions.differs_only_at(old @questions, number) }

  // Everyone gets back just what they put on it, in the year that it came from.
  claim if succeeds and (old self).is_in_order() {
    every account: (Text, Int) {
      @total_of(account) == (old self).total_of(account) - (old self).stake_in(number, account)
    }
  }

  question = @open_question_at(number, now)
  @take_out_all(number)
  @questions.put(number, Question {
    ..question,
    status: :canceled(now),
    history_when_ended: @history.size(),
  })
}

fn State.take_out_all(edit self, number: Int) {
  claim every other: Int {
    @turnout(other) == if other == number { 0 } else { (old self).turnout(other) }
  }

  claim every key: (Int, Text) {
    if key.0 == number {
      @ballots.row(key) is none
    } else {
      identical(@ballots.row(key), (old @ballots).row(key))
    }
  }

  claim if (old self).ballots_are_filed() {
    every account: (Text, Int) {
      @total_of(account) == (old self).total_of(account) - (old self).stake_in(number, account)
    }
  }

  keys = @ballots.keys_in(:under(number))
  for done, key in keys {
    // This question's ballots go one at a time, and no others are touched.
    invariant @ballots.count_in(:under(number)) == keys.size - done
    invariant every i in done..keys.size { @ballots.row(keys[i]) is not none }
    invariant every other: (Int, Text) {
      identical(@ballots.row(other), (old @ballots).row(other))
        or (other.0 == number and @ballots.row(other) is none)
    }

    // Each total follows its ballots, and none goes up.
    invariant every account: (Text, Int) {
      unexplained(self, account) == unexplained(old self, account)
    }

    invariant every account: (Text, Int) {
      @committed_by(account.0, account.1) <= (old self).committed_by(account.0, account.1)
    }

    invariant every other: Int {
      other == number or @turnout(other) == (old self).turnout(other)
    }

    invariant if (old self).ballots_are_filed() {
      every account: (Text, Int) {
        @total_of(account) - @stake_in(number, account)
          == (old self).total_of(account) - (old self).stake_in(number, account)
      }
    }

    @take_out(key)
  }
}

// Removes a ballot, if there is one, and returns its bonus votes to their owner.
fn State.take_out(edit self, key: (Int, Text)) {
  claim every account: (Text, Int) { unexplained(self, account) == unexplained(old self, account) }

  sealed = @ballots.get(key) else return
  Ballot { year, vote } = unsealed(sealed)
  remaining = @committed_by(sealed.owner, year) - vote.bonus
  @committed.put((sealed.owner, year), Private<Size>(sealed.owner, remaining))
  @ballots.remove(key)
}
