// The first screen, which lists the questions that are open.
import icons { Icon }
import locale
import ../../src/account
import ../../src/ballots
import ../../src/club
import ../../src/questions { Question }
import ./layout { Shell }
import ./question_parts { Progress, VoteBadge }
import ./result_card { TurnedAround, Verdict }
import ./supply_card { SupplyCard }

view HomeScreen() at "/" in Shell {
  live me = await Server.account.me()
  live overview = await Server.club.overview()
  live open = await Server.questions.open()
  live recent = await Server.questions.recently_ended()
  live supply = await Server.ballots.supply()

  <main class="flow">
    <header>
      <hgroup>
        <h1>"Open questions"</h1><p>"{@overview.settings.name} · {@overview.year}"</p>
      </hgroup>
      if @me.is_secretary {
        <a class="button primary" href="/new-question">
          <Icon name={icons.plus}/>"Post a question"
        </a>
      }
    </header>
    <div class="with-aside">
      <div class="stack">
        if @open.is_empty() { <p class="empty">"Nothing to vote on right now"</p> }
        for question in @open { <QuestionCard question={question}/> }
      </div>
      <aside class="stack">
        <SupplyCard supply={@supply}>
          "You get a fresh supply on {locale.date(@overview.renews_on, :long)}, and unused ones don't carry over."
        </SupplyCard>
        if not @recent.is_empty() { <RecentResults recent={@recent}/> }
      </aside>
    </div>
  </main>
}

view QuestionCard(question: Question) {
  <article class="card stack linked">
    <h2><a href="/questions/{question.number}">{question.proposal.title}</a></h2>
    if not question.proposal.background.is_blank() {
      <p class="muted excerpt">{question.proposal.background}</p>
    }
    <div class="facts">
      <Progress question={question}/>
      if question.my_vote is some(vote) {
        <span class="my-ballot fact">"Your ballot: " <VoteBadge vote={vote}/></span>
      } else {
        <span class="my-ballot call">"Cast your ballot" <Icon name={icons.arrow_right}/></span>
      }
    </div>
  </article>
}

view RecentResults(recent: List<Question>) {
  <section class="card stack recent" aria-label="Latest results">
    <p class="eyebrow">"Latest results"</p>
    <ul class="list">
      for question in recent {
        <li>
          <div>
            <a href="/questions/{question.number}">{question.proposal.title}</a>
            <small>
              if question.status is :closed(decision) {
                <Verdict tally={decision.tally}/>
                if decision.tally.is_turned_around() { " " <TurnedAround/> }
              } else {
                "Canceled, and bonus votes returned"
              }
            </small>
          </div>
        </li>
      }
    </ul>
  </section>
}
