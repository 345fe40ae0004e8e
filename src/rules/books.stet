// The rules about the books, which say how many bonus votes each member has committed.
part of state

// The limit on a member's bonus votes takes two rules: the first keeps their total right, and the
// second limits it.
fn bookkeeping_rules(before: State, after: State, edit checks: saved_state.Checks) {
  adds_up = totals_add_up(before, after)
  kept_totals_add_up =
    checks.keeps_rule("what I've committed is the sum of my ballots' bonuses", adds_up)
  proved require kept_totals_add_up
  proved require if before.is_in_order() and checks.have_passed() { after.totals_are_right() }

  kept_within_supply = checks.keeps_rule(
    "nobody commits more bonus votes than they have",
    within_supply(before, after),
  )
  proved require kept_within_supply

  in_own_years = only_own_years(before, after)
  kept_only_own_years = checks.keeps_rule(
    "nobody commits bonus votes from a year that ended before they were invited",
    in_own_years,
  )
  proved require kept_only_own_years

  // The other rules see to most of this in each change. Here it also covers the rows of a backup,
  // or of an earlier release.
  is_filed = all_filed(before, after)
  kept_all_filed = checks.keeps_rule("every ballot and total is filed where it belongs", is_filed)
  proved require kept_all_filed

  // These are steps toward the proof in rules.stet that the books are always in order.
  prove if before.is_in_order() and checks.have_passed() { adds_up and is_filed and in_own_years }
  prove if before.is_in_order() and before.questions.count_in(:all) == 0 {
    every account: (Text, Int) { before.total_of(account) == 0 }
  } by {
    no_totals_without_questions(before)
  }

  prove if before.is_in_order() and checks.have_passed() { after.missed_years_are_unused() }
}

// So moving the year's start, which is only allowed then, can't put a ballot in a missed year.
proof fn no_totals_without_questions(db: State) {
  require db.is_in_order() and db.questions.count_in(:all) == 0
  claim every account: (Text, Int) { db.total_of(account) == 0 }

  prove every key: (Int, Text) { db.ballots.row(key) is none }
}

// An owner's read never gives none. The proof can't follow `unsealed` in these closures.
fn totals_add_up(before: State, after: State) -> Bool {
  after.ballots.totals_match(
    before.ballots,
    key: ballot => (ballot.owner, ballot.read(read_as(ballot.owner))?.year else 0),
    amount: ballot => ballot.read(read_as(ballot.owner))?.vote.bonus else 0,
    totals: after.committed,
    totals_before: before.committed,
    total: total => total.read(read_as(total.owner)) else 0,
  )
}

// A year's supply never changes, so only a total that goes up can pass it.
fn within_supply(before: State, after: State) -> Bool {
  after.committed.all_changes(before.committed, ((member_id, year), _, _) => {
    total = after.committed_by(member_id, year)
    total <= before.committed_by(member_id, year) or total <= (after.allowances.get(year) else 0)
  })
}

fn only_own_years(before: State, after: State) -> Bool {
  after.committed.all_changes(before.committed, ((member_id, year), _, _) => {
    after.committed_by(member_id, year) <= before.committed_by(member_id, year)
      or not after.was_invited_after(member_id, year)
  })
}

fn all_filed(before: State, after: State) -> Bool {
  ballots_filed(before, after)
    and none_stranded(before, after)
    and totals_filed(before, after)
    and years_stay(before, after)
}

fn ballots_filed(before: State, after: State) -> Bool {
  after.ballots.all_changes(before.ballots, (key, _, ballot) => {
    sealed = ballot else return true
    question = after.questions.get(key.0) else return false
    sealed.owner == key.1
      and sealed.read(read_as(sealed.owner))?.year == question.year
      and question.status is :open | :closed(_, _)
  })
}

// A ballot that isn't touched can still be misfiled, by a change to its question.
fn none_stranded(before: State, after: State) -> Bool {
  after.questions.all_changes(before.questions, (number, old_question, new_question) => {
    question = new_question else return false
    (old_question is none or old_question?.year == question.year)
      and (question.status is :open | :closed(_, _) or after.ballots.count_under(number) == 0)
  })
}

fn totals_filed(before: State, after: State) -> Bool {
  after.committed.all_changes(before.committed, (account, _, total) => {
    total is none or total?.owner == account.0
  })
}
