// A secretary's buttons for an open question.
import calls { Seen }
import icons { Icon }
import widgets/dialog
import ../../share/quorum
import ../../src/agenda { Snapshot }
import ../../src/questions { Question }
import ./question_parts { day_of }

// Each button notes how the question stood before it asks, so that the server refuses if a ballot
// comes or goes, or another secretary edits it, while the dialog is open.
pub view SecretaryCard(question: Question) {
  live snapshot = Snapshot {
    number: question.number,
    proposal: question.proposal,
    ballot_count: question.ballot_count,
  }

  live is_closed_by_hand = day_of(question) is not :binding(_)

  <section class="card stack" aria-label="For the secretary">
    <p class="eyebrow">"For the secretary"</p>
    <p class="muted">
      if @is_closed_by_hand {
        "Nobody sees the totals until you close the question, not even you."
      } else {
        "This question closes by itself at its deadline. Until then nobody sees the totals, not even you."
      }
    </p>
    <div class="row">
      if @is_closed_by_hand {
        <button
          on.click={
            // allow(unchecked-edit): ballots keep coming in as they watch
            seen = Seen.of(@snapshot)
            if await confirm_closing(seen.value.ballot_count, question.ballots_needed) {
              await Server.agenda.close(seen)
            }
          }
        >
          <Icon name={icons.gavel}/>"Close and count"
        </button>
      }
      <a class="button" href="/questions/{question.number}/edit">
        <Icon name={icons.pencil}/>"Edit"
      </a>
      <button
        on.click={
          // allow(unchecked-edit): ballots keep coming in as they watch
          seen = Seen.of(@snapshot)
          if await confirm_canceling() { await Server.agenda.cancel(seen) }
        }
      >
        <Icon name={icons.ban}/>"Cancel the question"
      </button>
    </div>
  </section>
}

fn confirm_closing(ballot_count: Int, needed: Int) -> Bool {
  if ballot_count < needed { return await confirm_lapse(ballot_count, needed) }
  await dialog.confirm(
    "Close this question, and count {ballot_count.with_noun("ballot", "ballots")}?",
    detail: "{closing_advice(ballot_count)} It can't be reopened.",
    accept: "Close it",
    decline: "Keep it open",
  )
}

table closing_advice(ballot_count: Int) -> Str {
  0     => "Nobody has voted, so the motion will fail."
  1..=2 => "With so few ballots, the totals may give away how someone voted."
  else  => "Everyone will see the result."
}

fn confirm_lapse(ballot_count: Int, needed: Int) -> Bool {
  await dialog.confirm(
    "Close this question with no quorum?",
    detail: "It has only {quorum.turnout(ballot_count, needed)}, so it will lapse, and neither pass nor fail. Its ballots will be discarded uncounted, and everyone gets their bonus votes back. It can't be reopened.",
    accept: "Let it lapse",
    decline: "Keep it open",
    is_destructive: true,
  )
}

fn confirm_canceling() -> Bool {
  await dialog.confirm(
    "Cancel this question?",
    detail: "Its ballots will be discarded uncounted, and everyone gets their bonus votes back. It can't be reopened.",
    accept: "Cancel it",
    decline: "Keep it open",
    is_destructive: true,
  )
}
