// Whatever happens while a secretary rewrites a question, they can still read what they typed.
import test_tabs
import server/scenarios { TestClient, move_clock, wait }
import ./ballots
import ./club
import ./helpers {
  as_secretary, ask, cancel_now, close_now, paper, revise, second_secretary, set_clock, set_day,
  vote,
}
import ./main { play }
import ./questions

type Action = vote | withdraw | reword | change_date | close | cancel
type Interruption = colleague(Action) | reload | save | new_year
type Interruptions = List<Interruption> where it.size <= 5

test "no run of interruptions loses a rewritten wording" (interruptions: Interruptions)
    with scenarios, test_tabs {
  set_time_limit(5m)
  type_through(interruptions)
}

// A quick run draws too few of those to be sure of any one.
test "nor does any pair of them" with scenarios, test_tabs {
  set_time_limit(5m)
  var kinds: List<Interruption> = Action.all.map(action => Interruption.colleague(action))
  kinds.extend([Interruption.reload, :save, :new_year])
  type_through([kinds[each(0..kinds.size)], kinds[each(0..kinds.size)]])
}

fn type_through(interruptions: [Interruption]) {
  play(() => {
    set_clock("2027-12-31T23:00:00Z")
    (secretary, colleague) = (as_secretary(), second_secretary())
    boat = ask(secretary, "Buy a boat?")
    office = secretary.open_tab("/questions/{boat}/edit")
    office.type("Question", "Buy two boats?")
    office.type("Background", "An hour of careful work")

    for interruption in interruptions {
      match interruption {
        :colleague(action) => act(colleague, boat, action)
        :reload => office.reload()
        :save => office.click("Save")
        :new_year => move_clock(1h)
      }

      wait(15s)
      expect office.screen().contains("Buy two boats?")
      expect office.screen().contains("An hour of careful work")
      if office.address() == "/questions/{boat}" { return }  // It has been saved.
    }
  })
}

// Does nothing where the server would refuse.
fn act(colleague: TestClient, number: Int, action: Action) {
  question = colleague.send(Server.questions.one(number))
  if question.status is not :open { return }

  is_this_years = question.year == colleague.send(Server.club.overview()).year
  match action {
    :vote => vote(colleague, number, :yes)
    :withdraw => colleague.send(Server.ballots.withdraw(paper(colleague, number)))
    :reword => if question.ballot_count == 0 and is_this_years {
      revise(colleague, number, it => {
        it.title = "Sell the boat?"
        it.background = "It leaks."
      })
    }
    :change_date => set_day(colleague, number, "2028-04-01")
    :close => if question.proposal.vote_by is none { close_now(colleague, number) }
    :cancel => cancel_now(colleague, number)
  }
}
