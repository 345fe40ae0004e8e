// Where a secretary writes a question.
import editing { Draft }
import router
import time { Date }
import ../../share/deadline { Day }
import ../../share/words { bonus_votes }
import ../../src/agenda
import ../../src/club
import ../../src/questions { Proposal }
import ./layout { Field, SecretaryOnly }
import ./question_parts { your_time }

view NewQuestionScreen() at "/new-question" in SecretaryOnly {
  live overview = await Server.club.overview()
  var draft = Draft<Proposal>.blank()

  <title>"Post a question"</title>
  <h1>"Post a question"</h1>
  if @overview.fixed_allowance is none {
    <p class="alert">
      <span>
        "This is the first question of {@overview.year}. Posting it fixes the year's dates, and its supply at {bonus_votes(@overview.settings.allowance)} each. "
        <a href="/settings">"Change the settings first"</a>
      </span>
    </p>
  }
  <form
    class="card"
    edits={edit @draft}
    key="new"
    on.submit={
      number = await Server.agenda.post(form)
      router.push("/questions/{number}")
    }
  >
    <ProposalFields proposal={edit @draft}/>
    <footer>
      <button type="button" on.click={router.push("/")}>"Back"</button>
      <button class="primary">"Post and open voting"</button>
    </footer>
  </form>
}

view EditQuestionScreen(number: Int) at "/questions/{number}/edit" in SecretaryOnly {
  live question = await Server.questions.one(number)
  live overview = await Server.club.overview()
  var draft = Draft.of(@question.proposal)
  live has_year_ended = @question.year != @overview.year
  live is_wording_fixed = @has_year_ended or @question.ballot_count > 0
  live is_reworded = @draft.title.text() != @question.proposal.title
    or @draft.background.text() != @question.proposal.background

  // A ballot may arrive, or the year end, while they type. They may want that text for a new
  // question, so it stays until they choose to drop it.
  fn restore_wording() {
    @draft.title.set(@question.proposal.title)
    @draft.background.set(@question.proposal.background)
  }

  <title>"Edit question {number}"</title>
  <h1>"Edit question {number}"</h1>
  if @is_wording_fixed and @is_reworded {
    reason = if @has_year_ended {
      "This question's year has ended, so your wording can't be saved."
    } else {
      "Someone has already voted on the old wording, so yours can't be saved."
    }

    <p class="alert warning" role="alert">
      "{reason} To use it, copy it, cancel this question and post a new one."
    </p>
    <p><button on.click={restore_wording()}>"Put the old wording back"</button></p>
  } else if @has_year_ended {
    <p class="alert">
      "This question's year has ended, so you can change only the date. To reword it, cancel this question and post a new one."
    </p>
  } else if @is_wording_fixed {
    <p class="alert">
      "Someone has already voted on this wording, so you can change only the date."
    </p>
  }
  <form
    class="card"
    edits={edit @draft}
    key={number}
    on.submit={
      await Server.agenda.revise(number, form)
      router.push("/questions/{number}")
    }
  >
    <ProposalFields
      proposal={edit @draft}
      is_day_binding={@question.is_day_binding}
      is_wording_fixed={@is_wording_fixed and not @is_reworded}
    />
    <footer>
      <button type="button" on.click={router.push("/questions/{number}")}>"Back"</button>
      <button class="primary">"Save"</button>
    </footer>
  </form>
}

view ProposalFields(
  edit proposal: Draft<Proposal>,
  is_day_binding: Bool = true,
  is_wording_fixed: Bool = false,
) {
  <Field
    label="Question"
    hint="Word it so that Yes makes the change. If it's a tie, the motion fails."
    placeholder="Shall we…?"
    value={edit @proposal.title}
    readonly={is_wording_fixed}
    required
  />
  <div>
    <label>
      "Background"
      <textarea
        rows="5"
        placeholder="Optional: what it costs, and the case for and against"
        value={edit @proposal.background}
        readonly={is_wording_fixed}
      ></textarea>
    </label>
  </div>
  <Field
    label="Vote by"
    hint={day_hint(is_day_binding)}
    type="date"
    value={edit @proposal.vote_by}
  />
  if Day.of(Date.parse(@proposal.vote_by.text()), is_day_binding).deadline() is some(end) {
    <p role="status">"Voting closes {your_time(end)}."</p>
  }
}

table day_hint(is_binding: Bool) -> Text {
  true  => "Optional, and up to {deadline.max_days_ahead} days ahead. A day is binding: the question closes by itself once that day has passed everywhere, and you can't close it early. You can move the day later, but never earlier, and can't clear it. With no day, you close the question yourself."
  false => "Optional. This tells members when you plan to close it. Voting stays open until you do."
}
