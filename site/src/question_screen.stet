// One question: its ballot paper while it's open, and afterward what became of it.
import locale
import ../../src/account
import ../../src/ballots
import ../../src/club
import ../../src/history { Absentee }
import ../../src/questions { Question }
import ./ballot_card { BallotCard }
import ./layout { Shell }
import ./outcome
import ./question_parts { Progress, VoteBadge, closing_date }
import ./result_card { LapseCard, ResultCard }
import ./secretary_card { SecretaryCard }
import ./supply_card { SupplyCard }

view QuestionScreen(number: Int) at "/questions/{number}" in Shell {
  live me = await Server.account.me()
  live question = await Server.questions.one(number)
  live overview = await Server.club.overview()
  live supply = await Server.ballots.supply_for(number)
  live sources = await Server.ballots.move_sources(number)
  live absentees = await Server.history.shut_out_of(number)

  <title>{@question.proposal.title}</title>
  <main class="flow">
    <Heading question={@question}/>
    if @question.ballots_needed == 0 and @overview.settings.quorum > 0 {
      <div class="alert warning">"This question was posted with no minimum number of ballots."</div>
    }
    if not @absentees.is_empty() { <ShutOut absentees={@absentees}/> }
    match @question.status {
      :open => <div class="with-aside">
        <BallotCard question={@question} supply={@supply} sources={@sources}/>
        <aside class="stack">
          if not @supply.was_invited_after {
            <SupplyCard supply={@supply}>
              "What you add is spent when the question closes, win or lose, and comes back if it's canceled or has too few ballots."
            </SupplyCard>
          }
          if @me.is_secretary { <SecretaryCard question={@question}/> }
        </aside>
      </div>
      :closed(decision) => <ResultCard question={@question} decision={decision}/>
      :lapsed(at) => <LapseCard question={@question} at={at}/>
      :canceled(at) => <section class="card stack">
        <h2>"Canceled on {locale.moment_date(at)}"</h2>
        <p>"Its ballots were discarded uncounted, and everyone got their bonus votes back."</p>
      </section>
    }
  </main>
}

view Heading(question: Question) {
  <div class="stack heading">
    <p class="eyebrow">
      "Question {question.number} · Posted {locale.moment_date(question.posted_at)}"
    </p>
    <h1>{question.proposal.title}</h1>
    if not question.proposal.background.is_blank() {
      <p class="background">{question.proposal.background}</p>
    }
    if question.status is :open { <div class="facts"><Progress question={question}/></div> }
    if question.status is :lapsed(at) {
      <div class="facts"><span class="fact">"Closed {closing_date(question, at)}"</span></div>
    }
    if question.status is :closed(decision) {
      <div class="facts">
        <span class="fact">
          "Closed {closing_date(question, decision.closed_at)}, with {outcome.turnout(question)}"
        </span>
        <span class="fact">
          if question.my_vote is some(vote) {
            "Your ballot: " <VoteBadge vote={vote}/>
          } else {
            "You didn't vote"
          }
        </span>
      </div>
    }
  </div>
}

view ShutOut(absentees: List<Absentee>) {
  <div class="alert warning shut-out">
    <div>
      "Out of the club at some time while this question was open:"
      <ul>
        for absentee in absentees { <li>{absentee.name}</li> }
      </ul>
      <a href="/members?topic=removals#history">"See the removals and returns"</a>
    </div>
  </div>
}
