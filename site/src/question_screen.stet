// One question.
import locale
import ../../src/questions { Question }
import ./layout { Shell }
import ./question_parts { VoteBy }

view QuestionScreen(number: Int) at "/questions/{number}" in Shell {
  live question = await Server.questions.one(number)

  <title>{@question.proposal.title}</title>
  <main class="flow">
    <Heading question={@question}/>
  </main>
}

view Heading(question: Question) {
  <div class="stack">
    <p class="eyebrow">
      "Question {question.number} · Posted {locale.moment_date(question.posted_at)}"
    </p>
    <h1>{question.proposal.title}</h1>
    if not question.proposal.background.is_blank() {
      <p class="background">{question.proposal.background}</p>
    }
    <div class="facts"><VoteBy day={question.proposal.vote_by}/></div>
  </div>
}
