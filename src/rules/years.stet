// The rules about the club's years.
part of state

fn year_rules(before: State, after: State, edit tx: saved_state.Tx) {
  kept_years_stay = tx.keeps_rule(
    "a year and its supply are fixed by its first question",
    years_stay(before, after),
  )
  proved require kept_years_stay

  kept_questions_in_own_year = tx.keeps_rule(
    "a question stays in the year that it was posted in",
    questions_in_own_year(before, after, tx.now),
  )
  proved require kept_questions_in_own_year
}

// Moving the year's start could begin a new year early, and so refill everyone's supply.
fn years_stay(before: State, after: State) -> Bool {
  after.allowances.all_old_rows(before.allowances, _ => false)
    and after.questions.all_new_values(
      before.questions,
      question => question.year,
      year => after.allowances.has(year),
    )
    and (before.questions.size() == 0 or after.settings.first_month == before.settings.first_month)
}

fn questions_in_own_year(before: State, after: State, now: Moment) -> Bool {
  after.questions.all_changes(before.questions, (_, old_question, new_question) => {
    new_question is some(question) and question.year == (old_question?.year else after.year_at(now))
  })
}
