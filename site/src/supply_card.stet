// A member's own bonus votes for one year, drawn as a row of coins.
import icons { Icon }
import ../../src/ballots { Supply }

pub view SupplyCard(supply: Supply, children: view()) {
  <section class="card stack supply" aria-label="Your bonus votes">
    <p class="eyebrow">"Your bonus votes for {supply.year}"</p>
    <p class="figure"><strong>"{supply.left}"</strong>" of {supply.allowance} left"</p>
    <div class="coins" aria-hidden="true">
      for i in 0..supply.allowance {
        <span class="token {coin_state(supply, i)}"><Icon name={icons.star}/></span>
      }
    </div>
    <ul class="legend">
      if supply.held > 0 {
        <li><span class="token held"></span>"{supply.held} on open questions"</li>
      }
      if supply.spent > 0 {
        <li><span class="token spent"></span>"{supply.spent} spent"</li>
      }
    </ul>
    <small>"Only you can see this. " children()</small>
  </section>
}

fn coin_state(supply: Supply, position: Int) -> Literal {
  if position < supply.left {
    "free"
  } else if position < supply.left + supply.held {
    "held"
  } else {
    "spent"
  }
}
