// The first screen, which lists the questions that are open.
import ../../src/questions
import ./layout { Layout }

view HomeScreen() at "/" in Layout {
  live open = await Server.questions.open()

  <header>
    <h1>"Open questions"</h1>
    <a href="/account">"Your account"</a>
    <button on.click={Server.sign_out("/")}>"Sign out"</button>
  </header>
  if @open.is_empty() { <p class="empty">"Nothing to vote on right now"</p> }
  for question in @open { <h2>{question.wording.title}</h2> }
}
