// Small parts that several screens use to describe a question.
import icons { Icon }
import locale
import time
import ../../src/questions { Question }
import ../../share/quorum
import ../../share/votes { Vote }

// Goes wherever a ballot is cast, or is said to be secret.
pub const seal_limit = "No name is ever shown with a ballot. But the totals are published, and can give a vote away when few people vote or all agree."

pub fn bonus_votes(count: Int) -> Text { count.with_noun("bonus vote", "bonus votes") }

pub view VoteBadge(vote: Vote) {
  <span class="vote {vote.side.name}">
    {vote.side.label}
    if vote.bonus > 0 { <span class="bonus">" + {bonus_votes(vote.bonus)}"</span> }
  </span>
}

// All that anyone can know of how an open question is going.
pub view Progress(question: Question) {
  if question.proposal.vote_by is some(day) { <VoteBy day={day}/> }
  <span class="fact">
    <Icon name={icons.mail}/>
    {quorum.turnout(question.ballot_count, question.ballots_needed, noun: "sealed ballot")}
  </span>
}

view VoteBy(day: time.Date) {
  var today = locale.local_date(Clock.now())

  <span class="fact">
    <Icon name={icons.calendar}/>
    if @today is some(today) and day < today {
      "Was due {locale.date(day)}, and may close at any time"
    } else {
      "Vote by {locale.date(day)}"
    }
  </span>
}
