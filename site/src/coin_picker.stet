// Chooses a number of bonus votes from a row of coins.
import ../../share/votes { Bonus }
import ../../share/words { bonus_votes }

pub view CoinPicker(edit bonus: Bonus, least: Int, most: Int) {
  <div class="amounts">
    for number in least..=most {
      amount = Bonus.of(number) else continue
      <label class="amount" class.zero={amount == 0} class.lit={0 < amount <= @bonus}>
        <input
          type="radio"
          name="bonus"
          aria-label={bonus_votes(amount)}
          checked={@bonus == amount}
          on.change={@bonus = amount}
        />
        if amount == 0 { "None" } else { "+{amount}" }
      </label>
    }
  </div>
}
