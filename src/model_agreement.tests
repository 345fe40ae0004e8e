// Compares the server with the plain model in model.tests. The first test draws from every kind of
// event. Each of the others sets up something that it seldom draws.
import server/scenarios
import ./club_year { Month }
import ./main { play }
import ./model { Person }
import ./model_driver { play_both }
import ./model_events { Allowance, Amount, Count, DaysAhead, Event, Recent, Round, Slip }
import ../share/quorum { Percent }
import ../share/votes { Side }

type Rounds = List<Round> where it.size <= 6

test "the server agrees with a plain model of the brief" (
  first_month: Month,
  allowance: Allowance,
  percent: Percent,
  rounds: Rounds,
) with scenarios {
  set_time_limit(5m)
  play(() => play_both(first_month, allowance, rounds, percent: percent))
}

// Few generated histories have all of this in the right order.
test "they agree through three years, as the supply changes and members come and go"
    with scenarios {
  set_time_limit(5m)
  rounds = [
    Round {
      slips: [
        voting(:ann, 0, :yes, 3), voting(:bo, 0, :no, 1), voting(:secretary, 0, :no, 0),
        voting(:ann, 1, :no, 1),
      ],
      events: [:leave_or_join(:ann), :change_supply(2), :close(0)],
    },
    // Ann can't vote while she's out, and this year's supply is still four.
    Round {
      slips: [voting(:ann, 1, :yes, 0), voting(:bo, 1, :yes, 3)],
      events: [:post, :leave_or_join(:cy), :leave_or_join(:ann)],
    },
    // Ann has none left, Cy has the whole supply, and then the year ends.
    Round {
      slips: [voting(:ann, 0, :no, 1), voting(:cy, 0, :no, 4)],
      events: [:half_a_year, :post, :change_supply(6)],
    },
    // Each question takes its own year's bonus votes.
    Round {
      slips: [
        voting(:cy, 0, :yes, 3), voting(:cy, 0, :yes, 2), voting(:cy, 1, :yes, 4),
        voting(:secretary, 1, :no, 4),
      ],
      events: [:cancel(1), :close(2), :crash],
    },
    Round { slips: [voting(:cy, 0, :no, 3)], events: [:half_a_year, :half_a_year, :post] },
    Round { slips: [voting(:cy, 0, :no, 6)], events: [:withdraw(:cy, 1), :close(1), :close(0)] },
  ]

  play(() => play_both(:september, 4, rounds, percent: each(0, 67)))
}

test "they agree on a newcomer's years, whichever month the club's year starts in" with scenarios {
  set_time_limit(5m)
  rounds = [
    Round { slips: [], events: [:half_a_year, :leave_or_join(:cy), :post] },
    Round {
      slips: [voting(:cy, 1, :yes, 0), voting(:cy, 2, :yes, 1), voting(:cy, 0, :no, 4)],
      events: [:leave_or_join(:cy), :half_a_year, :leave_or_join(:cy)],
    },
    Round {
      slips: [voting(:cy, 0, :yes, 3), voting(:cy, 1, :no, 1)],
      events: [:close(1), :cancel(2)],
    },
  ]

  first_month = Month.all[each(0..12)]
  play(() => play_both(first_month, 4, rounds))
}

type AbsenceEvent = Event where it is :leave_or_join(_) | :post | :close(_) | :cancel(_)
type AbsenceEvents = List<AbsenceEvent> where it.size <= 16

// This has enough removals to try their order against a question's posting and ending.
test "they agree on who was shut out of each question" (events: AbsenceEvents) with scenarios {
  set_time_limit(5m)
  play(() => play_both(:january, 5, one_by_one(events)))
}

type HistoryEvent = Event
  where it is :leave_or_join(_)
    | :rename(_, _)
    | :change_quorum(_)
    | :invite(_, _)
    | :withdraw_invitation

type HistoryEvents = List<HistoryEvent> where 4 <= it.size <= 16

// This often has a change of name between two entries, or two invitations to one address.
test "they agree on the history, as people are invited and borrow each other's names" (
  events: HistoryEvents,
) with scenarios {
  set_time_limit(5m)
  play(() => play_both(:january, 5, one_by_one(events)))
}

data Morning { question: Recent, ahead: DaysAhead?, slips: List<Slip>, event: Event }
  where slips.size <= 3

type Mornings = List<Morning> where 3 <= it.size <= 8

// A day passes in every round, so that deadlines come.
test "they agree on deadlines and reminders" (percent: Percent, mornings: Mornings) with scenarios {
  set_time_limit(5m)
  rounds = mornings.map(it => Round {
    slips: it.slips,
    events: [:set_day(it.question, it.ahead), it.event, :next_day],
  })

  play(() => play_both(:january, 5, rounds, percent: percent))
}

data Shift { from: Recent, to: Recent, count: Count, event: Event }
type Shifts = List<Shift> where 3 <= it.size <= 6

// Ann starts with several ballots, so that she has bonus votes to move between them.
test "they agree on moves" (is_year_over: Bool, shifts: Shifts) with scenarios {
  set_time_limit(5m)
  opening = [
    Round {
      slips: [voting(:ann, 0, :no, 3), voting(:ann, 1, :yes, 2), voting(:ann, 2, :yes, 0)],
      events: if is_year_over { [:half_a_year, :post] } else { [:post] },
    },
    Round { slips: [voting(:ann, 0, :yes, 1)], events: [] },
  ]

  rounds = shifts.map(it => Round {
    slips: [],
    events: [
      :move_bonus(:ann, it.from, it.to, it.count),
      :move_bonus(:ann, it.to, it.from, 1),
      it.event,
    ],
  })

  play(() => play_both(:september, 6, opening + rounds))
}

fn voting(member: Person, question: Recent, side: Side, bonus: Amount) -> Slip {
  Slip { member, question, side, bonus }
}

fn one_by_one(events: [Event]) -> List<Round> {
  events.map(event => Round { slips: [], events: [event] })
}
