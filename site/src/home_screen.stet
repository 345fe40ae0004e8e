// The first screen, which lists the questions that are open.
import icons { Icon }
import locale
import ../../src/account
import ../../src/ballots
import ../../src/club
import ../../src/questions { Question }
import ./layout { Shell }
import ./question_parts { Progress, VoteBadge }
import ./result_card { NoQuorum, TurnedAround, Verdict }
import ./supply_card { SupplyCard }

view HomeScreen() at "/" in Shell {
  live me = await Server.account.me()
  live overview = await Server.club.overview()
  live open = await Server.questions.open()
  live recent = await Server.questions.recently_ended()
  live supply = await Server.ballots.supply()

  <main class="flow">
    <header>
      <hgroup>
        <h1>"Open questions"</h1><p>"{@overview.settings.name} · {@overview.year}"</p>
      </hgroup>
      if @me.is_secretary {
        <a class="button primary" href="/new-question">
          <Icon name={icons.plus}/>"Post a question"
        </a>
      }
    </header>
    <div class="with-aside">
      <div class="stack">
        if @me.is_secretary and not @overview.has_questions {
          <FirstSteps/>
        } else if @open.is_empty() {
          <div class="card empty">
            <Icon name={icons.vote}/>
            <h2>"Nothing to vote on right now"</h2>
            <p>"When the secretary posts a question, it will appear here."</p>
          </div>
        }
        for question in @open {
          <QuestionCard question={question} this_year={@overview.year}/>
        }
      </div>
      <aside class="stack">
        <SupplyCard supply={@supply}>
          "You get a fresh supply on {locale.date(@overview.renews_on, :long)}, and unused ones don't carry over."
        </SupplyCard>
        if not @recent.is_empty() { <RecentResults recent={@recent}/> }
      </aside>
    </div>
  </main>
}

view FirstSteps() {
  <section class="card stack">
    <h2>"Get your club ready to vote"</h2>
    <ol class="steps">
      <li>
        <a href="/settings">"Set up the club"</a>
        " with its name, its year and its supply of bonus votes."
      </li>
      <li><a href="/account">"Give your own name"</a>", since you vote too."</li>
      <li><a href="/members">"Invite the members"</a>" by email."</li>
      <li>
        <a href="/new-question">"Post the first question"</a>
        ", and give it a deadline, or close it when they've had their say."
      </li>
    </ol>
  </section>
}

view QuestionCard(question: Question, this_year: Str) {
  <article class="card stack linked">
    <h2><a href="/questions/{question.number}">{question.proposal.title}</a></h2>
    if not question.proposal.background.is_blank() {
      <p class="muted excerpt">{question.proposal.background}</p>
    }
    <div class="facts">
      <Progress question={question}/>
      if question.year != this_year {
        <span class="badge warning">"Takes bonus votes from {question.year}"</span>
      }
      if question.my_vote is some(vote) {
        <span class="my-ballot fact">"Your ballot: " <VoteBadge vote={vote}/></span>
      } else {
        <span class="my-ballot call">"Cast your ballot" <Icon name={icons.arrow_right}/></span>
      }
    </div>
  </article>
}

view RecentResults(recent: List<Question>) {
  <section class="card stack recent" aria-label="Latest results">
    <p class="eyebrow">"Latest results"</p>
    <ul class="list">
      for question in recent {
        <li>
          <div>
            <a href="/questions/{question.number}">{question.proposal.title}</a>
            <small>
              if question.status is :closed(decision) {
                <Verdict tally={decision.tally}/>
                if decision.tally.is_turned_around() { " " <TurnedAround/> }
              } else if question.status is :lapsed(_) {
                <NoQuorum/>
              } else {
                "Canceled, and bonus votes returned"
              }
            </small>
          </div>
        </li>
      }
    </ul>
  </section>
}
