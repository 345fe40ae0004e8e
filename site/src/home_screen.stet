// The first screen, which lists the questions that are open.
import ../../src/questions
import ./layout { Shell }

view HomeScreen() at "/" in Shell {
  live open = await Server.questions.open()

  <main class="flow">
    <h1>"Open questions"</h1>
    if @open.is_empty() { <p class="empty">"Nothing to vote on right now"</p> }
    for question in @open { <h2>{question.wording.title}</h2> }
  </main>
}
