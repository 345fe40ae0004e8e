// The decisions that would have gone the other way without bonus votes.
import icons { Icon }
import locale
import ../../src/questions { Decision, Question }
import ./layout { Shell }
import ./outcome
import ./result_card { Comparison }

view TurnaroundsScreen() at "/turnarounds" in Shell {
  live turned = await Server.questions.turned_around()

  <title>"Turnarounds"</title>
  <main class="flow">
    <hgroup>
      <h1>"Turned around by strong feeling"</h1>
      <p>
        "Without bonus votes, {@turned.size.with_noun("decision", "decisions")} would have gone the other way."
      </p>
    </hgroup>
    if @turned.is_empty() {
      <div class="empty">
        <Icon name={icons.scale}/>
        <p>"When bonus votes change how a question comes out, it will be listed here."</p>
      </div>
    }
    for question in @turned {
      if question.status is :closed(decision) {
        <Turnaround question={question} decision={decision}/>
      }
    }
  </main>
}

view Turnaround(question: Question, decision: Decision) {
  <article class="card stack linked">
    <p class="eyebrow">
      "Question {question.number} · Closed {locale.moment_date(decision.closed_at)}, with {outcome.turnout(question)}"
    </p>
    <h2><a href="/questions/{question.number}">{question.proposal.title}</a></h2>
    <p>{outcome.explanation(decision.tally)}</p>
    <Comparison tally={decision.tally}/>
  </article>
}
