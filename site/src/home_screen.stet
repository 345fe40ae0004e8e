// The first screen, which lists the questions that are open.
import icons { Icon }
import ../../src/account
import ../../src/club
import ../../src/questions { Question }
import ./layout { Shell }
import ./question_parts { VoteBy }

view HomeScreen() at "/" in Shell {
  live me = await Server.account.me()
  live overview = await Server.club.overview()
  live open = await Server.questions.open()

  <main class="flow">
    <header>
      <hgroup>
        <h1>"Open questions"</h1><p>"{@overview.settings.name} · {@overview.year}"</p>
      </hgroup>
      if @me.is_secretary {
        <a class="button primary" href="/new-question">
          <Icon name={icons.plus}/>"Post a question"
        </a>
      }
    </header>
    if @open.is_empty() { <p class="empty">"Nothing to vote on right now"</p> }
    for question in @open { <QuestionCard question={question}/> }
  </main>
}

view QuestionCard(question: Question) {
  <article class="card stack linked">
    <h2><a href="/questions/{question.number}">{question.proposal.title}</a></h2>
    if not question.proposal.background.is_blank() {
      <p class="muted excerpt">{question.proposal.background}</p>
    }
    <div class="facts"><VoteBy day={question.proposal.vote_by}/></div>
  </article>
}
