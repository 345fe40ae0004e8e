// The only code that edits ballots, and the totals of what each member has committed. It looks
// inside them to do that, and returns nothing of what it sees.
part of state

fn unsealed<T>(sealed: Private<T>) -> read T {
  sealed.read(read_as(sealed.owner)) else panic("a row's owner can read it")
}

fn State.committed_by(self, member_id: Str, year: Int) -> Size {
  if @committed.get((member_id, year)) is some(total) { unsealed(total) } else { 0 }
}

// Puts in a member's ballot, in place of any that they had on this question.
pub fn State.cast(edit self, number: Int, member_id: Str, vote: Vote) {
  year = @open_question(number).year

  // A refusal below undoes this too, so the earlier ballot then stands.
  @take_out((number, member_id))
  committed = @committed_by(member_id, year)
  available = (@allowances.get(year) else panic("a question fixes its year's supply")) - committed
  if vote.bonus > available {
    fail calls.invalid(
      "You have only {available.with_noun("bonus vote", "bonus votes")} for this question. The rest are spent, or on other open questions."
    )
  }

  @ballots.insert((number, member_id), Private(member_id, Ballot { year, vote }))
  @committed.put((member_id, year), Private<Size>(member_id, committed + vote.bonus))
}

pub fn State.withdraw(edit self, number: Int, member_id: Str) {
  _ = @open_question(number)
  @take_out((number, member_id))
}

pub fn State.close(edit self, number: Int, now: Moment) {
  question = @open_question(number)
  @questions.put(number, Question {
    ..question,
    status: :closed(now, count_ballots(@ballots, number)),
  })
}

// This walks every ballot, since a proof only knows the order of a whole table. That is quick at a
// club's size, and is only done when a question closes.
fn count_ballots(ballots: store.Table<(Int, Text), Private<Ballot>>, number: Int) -> Tally {
  on_question = ballots.all().to_list().filter(((key, _)) => key.0 == number)
  votes.count(on_question.map(((_, sealed)) => unsealed(sealed).vote))
}

// Destroys the question's ballots uncounted, which returns their bonus votes.
pub fn State.cancel(edit self, number: Int, now: Moment) {
  question = @open_question(number)
  for key in @ballots.keys_in(:under(number)) { @take_out(key) }
  @questions.put(number, Question { ..question, status: :canceled(now) })
}

// Removes a ballot, if there is one, and returns its bonus votes to their owner.
fn State.take_out(edit self, key: (Int, Text)) {
  sealed = @ballots.get(key) else return
  Ballot { year, vote } = unsealed(sealed)
  remaining = @committed_by(sealed.owner, year) - vote.bonus
  @committed.put((sealed.owner, year), Private<Size>(sealed.owner, remaining))
  @ballots.remove(key)
}

pub fn State.open_question(self, number: Int) -> Question {
  question =
    @questions.get(number) else fail calls.not_found("There's no question with that number.")
  match question.status {
    :open => question
    :closed(_, _) =>
      fail calls.invalid("It's too late for that. This question has been closed and counted.")
    :canceled(_) => fail calls.invalid("It's too late for that. This question has been canceled.")
  }
}
