// Where a member casts, changes or withdraws their ballot on an open question.
import calls
import icons { Icon }
import ../../src/ballots { Paper, Supply }
import ../../src/questions { Question }
import ../../share/votes { Bonus, Side, Vote }
import ../../share/words { bonus_votes }
import ./coin_picker { CoinPicker }
import ./move_dialog { MoveButton }
import ./question_parts { VoteBadge, seal_limit }

pub view BallotCard(question: Question, supply: Supply, sources: List<Paper>) {
  live shown = Paper {
    number: question.number,
    title: question.proposal.title,
    background: question.proposal.background,
    earlier_vote: question.my_vote,
  }

  live paper = calls.deciding_on(@shown)

  var is_changing = false

  <section class="card stack ballot" aria-label="Your ballot" tabindex="-1">
    if question.my_vote is some(vote) and not @is_changing {
      <h2><Icon name={icons.lock}/>"Your ballot is sealed"</h2>
      <p class="sealed"><VoteBadge vote={vote}/></p>
      <p class="muted">{seal_limit}</p>
      <p class="muted">"You can change your mind until the question closes."</p>
      <div class="row">
        <button on.click={@is_changing = true}>"Change my ballot"</button>
        <MoveButton target={@shown} sources={sources} year={question.year}/>
        <button class="ghost" on.click={await Server.ballots.withdraw(@paper.seen)}>
          "Withdraw it"
        </button>
      </div>
    } else {
      <h2>"Your ballot"</h2>
      <BallotForm
        earlier={question.my_vote}
        supply={supply}
        on.cast={
          await Server.ballots.cast(@paper.seen, value)
          @is_changing = false
        }
        on.keep={@is_changing = false}
      />
    }
  </section>
}

view BallotForm(earlier: Vote?, supply: Supply, on.cast: Vote, on.keep) {
  var side: Side? = earlier?.side
  var bonus: Bonus = earlier?.bonus else 0

  // A new ballot replaces the earlier one, so it can use that one's bonus votes too.
  live available = supply.left + (earlier?.bonus else 0)

  // The coins that they'd chosen are still there if they go back to Yes or No.
  live added: Bonus = if @side is some(:abstain) { 0 } else { @bonus }

  // A half-filled ballot isn't kept on the device, which may be shared.
  <form
    data-never-store=""
    on.submit={if @side is some(side) { await on.cast(Vote { side, bonus: @added }) }}
  >
    <SidePicker side={edit @side}/>
    if supply.was_invited_after {
      <p class="alert">
        "You were invited after {supply.year} ended, so you have no bonus votes for that year's questions. Your ordinary vote counts as usual."
      </p>
    } else if @side is not some(:abstain) {
      <BonusPicker bonus={edit @bonus} available={@available}/>
    }
    <p class="preview" role="status">{preview(@side, @added, @available, supply.year)}</p>
    <p class="muted">{seal_limit}</p>
    <div class="row">
      <button class="primary" disabled={@side is none or @added > @available}>
        <Icon name={icons.lock}/>"Seal my ballot"
      </button>
      if earlier is not none {
        <button type="button" class="ghost" on.click={on.keep()}>"Keep it as it was"</button>
      }
    </div>
  </form>
}

view SidePicker(edit side: Side?) {
  <fieldset>
    <legend>"Your ordinary vote"</legend>
    <div class="sides">
      for choice in Side.all {
        <label class="side-tile {choice.name}">
          <input type="radio" name="side" checked={@side == choice} on.change={@side = choice}/>
          {choice.label}
        </label>
      }
    </div>
  </fieldset>
}

view BonusPicker(edit bonus: Bonus, available: Int) {
  <fieldset>
    <legend>"Does this one really matter to you? Add bonus votes."</legend>
    <CoinPicker bonus={edit @bonus} least={0} most={available}/>
    if available == 0 {
      <small>"You have none left, but your ordinary vote always counts."</small>
    }
  </fieldset>
}

fn preview(side: Side?, bonus: Int, available: Int, year: Str) -> Text {
  if bonus > available {
    return "You've just used some of those bonus votes on another question. Choose fewer."
  }

  chosen = side else return "Choose Yes, No or Abstain."
  if chosen is :abstain {
    return "This counts toward any quorum, but for neither side. It takes no bonus votes."
  }

  "This counts as {(1 + bonus).with_noun("vote", "votes")} for {chosen.label}, and leaves you {bonus_votes(available - bonus)} for {year}."
}
