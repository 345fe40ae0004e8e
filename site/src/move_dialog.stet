// Where a member moves bonus votes to this question's ballot, from another of theirs.
import calls { Seen }
import widgets/dialog
import widgets/toasts
import ../../src/ballots { Paper }
import ../../share/votes { Bonus, Vote }
import ../../share/words { bonus_votes }
import ./coin_picker { CoinPicker }
import ./question_parts { VoteBadge }

data Offer { target: Paper, sources: List<Paper> }

// The dialog keeps the ballots as they stood when it opened, so that nothing shifts as they choose.
// If either has changed by the time that they confirm, the server refuses.
pub view MoveButton(target: Paper, sources: List<Paper>, year: Str) {
  var offer: Offer? = none

  if not sources.is_empty() {
    <button on.click={@offer = Offer { target, sources }}>"Move bonus votes here"</button>
  }
  if @offer is some(offer) {
    <MoveDialog offer={offer} year={year} on.close={@offer = none}/>
  }
}

view MoveDialog(offer: Offer, year: Str, on.close) {
  var source: Paper? = if offer.sources is [only] { only } else { none }
  var count: Bonus = 1
  var is_out_of_date = false

  fn move(giving: Paper, amount: Int) {
    // allow(unchecked-edit): no refresh changes an offer
    await Server.ballots.move_bonus(Seen.of(giving), Seen.of(offer.target), amount) catch refusal {
      @is_out_of_date = refusal.kind is :invalid
      fail refusal
    }

    toasts.show("You've moved {bonus_votes(amount)} here.", kind: :success)
    await on.close()
  }

  // A half-made move isn't kept on the device, which may be shared.
  <dialog.Dialog aria-label="Moving bonus votes" on.close={on.close()}>
    <form data-never-store="" on.submit={if @source is some(source) { await move(source, @count) }}>
      <h2>"Move bonus votes here"</h2>
      <fieldset>
        <legend>"From which of your open questions for {year}?"</legend>
        for paper in offer.sources key paper.number {
          <label class="source">
            <input
              type="radio"
              name="source"
              checked={@source == paper}
              on.change={
                @source = paper
                @count = 1
              }
            />
            <span>
              {paper.title} <small>
                "Question {paper.number} holds {bonus_votes(vote_on(paper).bonus)}"
              </small>
            </span>
          </label>
        }
      </fieldset>
      if @source is some(source) {
        <fieldset>
          <legend>"How many?"</legend>
          <CoinPicker bonus={edit @count} least={1} most={vote_on(source).bonus}/>
        </fieldset>
        <div class="afterward" role="status">
          <p class="eyebrow">"Your ballots will read"</p>
          <BallotAfter paper={source} change={-@count}/>
          <BallotAfter paper={offer.target} change={@count}/>
        </div>
      }
      <footer>
        <button type="button" on.click={on.close()}>
          if @is_out_of_date { "Look again" } else { "Keep them as they are" }
        </button>
        <button class="primary" disabled={@source is none or @is_out_of_date}>
          "Confirm the move"
        </button>
      </footer>
    </form>
  </dialog.Dialog>
}

view BallotAfter(paper: Paper, change: Int) {
  earlier = vote_on(paper)

  <p class="after">
    <span>{paper.title}</span> <VoteBadge vote={Vote { ..earlier, bonus: earlier.bonus + change }}/>
  </p>
}

fn vote_on(paper: Paper) -> Vote {
  paper.earlier_vote else panic("a move is between two ballots")
}
