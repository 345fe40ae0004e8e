// Small parts that several screens use to describe a question.
import icons { Icon }
import locale
import time
import ../../src/questions { Question }
import ../../share/deadline { Day }
import ../../share/quorum
import ../../share/votes { Vote }
import ../../share/words { bonus_votes }

// Goes wherever a ballot is cast, or is said to be secret.
pub const seal_limit = "No name is ever shown with a ballot. But the totals are published, and can give a vote away when few people vote or all agree."

pub fn day_of(question: Question) -> Day {
  Day.of(question.proposal.vote_by, question.is_day_binding)
}

pub fn your_time(moment: Moment) -> Text { "{locale.date_time(moment)}, your time" }

// The time of day matters if it was a deadline.
pub fn closing_date(question: Question, at: Moment) -> Text {
  if day_of(question) is :binding(_) { your_time(at) } else { locale.moment_date(at) }
}

pub view VoteBadge(vote: Vote) {
  <span class="vote {vote.side.name}">
    {vote.side.label}
    if vote.bonus > 0 { <span class="bonus">" + {bonus_votes(vote.bonus)}"</span> }
  </span>
}

// All that anyone can know of how an open question is going.
pub view Progress(question: Question) {
  match day_of(question) {
    :no_day => {}
    :plan(date) => <PlannedDay day={date}/>
    :binding(date) => <Deadline day={date}/>
  }
  <span class="fact">
    <Icon name={icons.mail}/>
    {quorum.turnout(question.ballot_count, question.ballots_needed, noun: "sealed ballot")}
  </span>
}

view Deadline(day: time.Date) {
  <span class="fact"><Icon name={icons.calendar}/>"Vote by {locale.date(day)}"</span>
  <span class="fact"><Icon name={icons.clock}/>"Closes {your_time(deadline.after(day))}"</span>
}

// For a question from before there were deadlines.
view PlannedDay(day: time.Date) {
  var today = locale.local_date(Clock.now())

  <span class="fact">
    <Icon name={icons.calendar}/>
    if @today is some(today) and day < today {
      "Was due {locale.date(day)}, and may close at any time"
    } else {
      "Vote by {locale.date(day)}"
    }
  </span>
}
