// A closed question's result, without bonus votes and with them.
import icons { Icon }
import widgets/toasts
import ../../share/votes { Side, Support, Tally }
import ../../share/words { Outcome }
import ../../src/questions { Decision, Question }
import ./outcome

pub view ResultCard(question: Question, decision: Decision) {
  <section class="card stack" aria-label="Result">
    <div class="row">
      <h2 class="headline"><Verdict tally={decision.tally}/></h2>
      if decision.tally.is_turned_around() { <TurnedAround/> }
      <CopyButton minute={outcome.minute(question, decision)}/>
    </div>
    <p class="explanation">{outcome.explanation(decision.tally)}</p>
    <Comparison tally={decision.tally}/>
  </section>
}

pub view LapseCard(question: Question, at: Moment) {
  <section class="card stack" aria-label="Result">
    <div class="row">
      <h2 class="headline"><NoQuorum/></h2>
      <CopyButton minute={outcome.lapse_minute(question, at)}/>
    </div>
    <p class="explanation">{outcome.lapse(question)}</p>
    <p>"Its ballots were discarded uncounted, and everyone got their bonus votes back."</p>
  </section>
}

view CopyButton(minute: Str) {
  <button class="ghost end" on.click={await copy_text(minute)}>
    <Icon name={icons.clipboard_copy}/>"Copy for the minutes"
  </button>
}

fn copy_text(text: Str) {
  if await Clipboard.write(text) {
    toasts.show("The result has been copied.", kind: :success)
  } else {
    toasts.show("Your browser didn't allow copying.", kind: :error)
  }
}

pub view Verdict(tally: Tally) {
  <span class="verdict" class.yes={tally.passes()} class.no={not tally.passes()}>
    <Icon name={if tally.passes() { icons.circle_check } else { icons.circle_x }}/>
    {words.verdict(tally).label}
  </span>
}

pub view NoQuorum() {
  <span class="verdict lapsed"><Icon name={icons.circle_minus}/>{Outcome.lapsed.label}</span>
}

pub view TurnedAround() {
  <span class="turned"><Icon name={icons.star}/>"Turned around"</span>
}

// All four bars share one scale, so an ordinary vote is the same length in both counts.
pub view Comparison(tally: Tally) {
  live scale = max(1, max(tally.yes.weight(), tally.no.weight()))

  <div class="comparison">
    <div class="count plain-count">
      <p class="caption">
        <strong>"Without bonus votes "</strong>
        <span class="muted">
          if tally.passes_without_bonuses() { "Would have passed" } else { "Would have failed" }
        </span>
      </p>
      <Bar side={:yes} support={Support { ..tally.yes, bonus: 0 }} scale={@scale}/>
      <Bar side={:no} support={Support { ..tally.no, bonus: 0 }} scale={@scale}/>
      <small>"One vote for each member who said Yes or No"</small>
    </div>
    <div class="count full-count">
      <p class="caption"><strong>"With bonus votes "</strong><Verdict tally={tally}/></p>
      <Bar side={:yes} support={tally.yes} scale={@scale}/>
      <Bar side={:no} support={tally.no} scale={@scale}/>
      <small>
        <span class="swatch"></span>
        "Bonus votes: {tally.yes.bonus} for Yes, {tally.no.bonus} for No"
      </small>
    </div>
  </div>
  <p class="muted">{tally.abstentions.with_noun("abstention", "abstentions")}</p>
}

view Bar(side: Side, support: Support, scale: Int) {
  <div class="bar {side.name}">
    <span>"{side.label} "</span>
    <span class="track" aria-hidden="true">
      <span class="ordinary" style.width="{100.0 * F64(support.ballots) / F64(scale)}%"></span>
      <span class="added" style.width="{100.0 * F64(support.bonus) / F64(scale)}%"></span>
    </span>
    <strong>"{support.weight()}"</strong>
  </div>
}
