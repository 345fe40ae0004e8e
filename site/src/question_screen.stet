// One question.
import locale
import ../../src/account
import ../../src/ballots
import ../../src/questions { Question }
import ./ballot_card { BallotCard }
import ./layout { Shell }
import ./question_parts { Progress }
import ./secretary_card { SecretaryCard }
import ./supply_card { SupplyCard }

view QuestionScreen(number: Int) at "/questions/{number}" in Shell {
  live me = await Server.account.me()
  live question = await Server.questions.one(number)
  live supply = await Server.ballots.supply_for(number)

  <title>{@question.proposal.title}</title>
  <main class="flow">
    <div class="with-aside">
      <div class="stack roomy">
        <Heading question={@question}/>
        if @question.status is :open { <BallotCard question={@question} supply={@supply}/> }
      </div>
      <aside class="stack">
        <SupplyCard supply={@supply}>
          "If this question is canceled, you get back what you put on it."
        </SupplyCard>
        if @me.is_secretary and @question.status is :open { <SecretaryCard question={@question}/> }
      </aside>
    </div>
  </main>
}

view Heading(question: Question) {
  <div class="stack">
    <p class="eyebrow">
      "Question {question.number} · Posted {locale.moment_date(question.posted_at)}"
    </p>
    <h1>{question.proposal.title}</h1>
    if not question.proposal.background.is_blank() {
      <p class="background">{question.proposal.background}</p>
    }
    if question.status is :open { <div class="facts"><Progress question={question}/></div> }
  </div>
}
