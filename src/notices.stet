// Mails members when a question is posted, and again when it's over. Questions come at odd times
// through the year, so nobody would think to look otherwise. A notice says nothing of anyone's own
// ballot or supply, since mail isn't private.
import error
import json { Json }
import smtp
import server/backend { Tx }
import server/jobs
import server/mail
import ./access
import ./mail_settings { Mailer }
import ./state { database, Question, State }
import ../share/deadline { Day }
import ../share/quorum
import ../share/words { Outcome }

pub type Occasion = posted | ended

data Notice { member_id: Text, number: Int, occasion: Occasion }
Notice is Json { is_saved = true }

data Notices {}

Notices is jobs.Queue {
  name = "notices"
  Value = Notice
}

// Queues a notice for everyone but the secretary who is making this change, if one is.
pub fn announce(edit tx: Tx, number: Int, occasion: Occasion) {
  everyone = tx.members.list().items
  for member in everyone {
    if member.id != tx.user_id {
      Notices {}.add(edit tx, "club", Notice { member_id: member.id, number, occasion })
    }
  }
}

// Sends the notices until the server stops. account_mail.stet logs what's wrong with the settings.
pub fn send_all() {
  (mailer, site_url) = (mail_settings.mailer(), mail_settings.site_url()) catch _ { return }
  Notices {}.run_calls(database, :one_peer, job => send(mailer, site_url, job.value))
}

// If this fails, it's called again later, so it looks up who still wants it and what's still true.
fn send(mailer: Mailer, site_url: Href, notice: Notice) {
  db = database.state()
  email = recipient(db, notice.member_id) else return
  question = db.questions.get(notice.number) else panic("no question is ever deleted")
  if notice.occasion is :posted and not question.takes_ballots(Clock.now()) { return }

  message = compose(db, mailer, site_url, email, notice.number, question, heading_for(question))
    else fail jobs.give_up(error.other("bad address"))
  with mail.Transport = mailer.relay { jobs.require_sent(mail.try_send("", message)) }
}

// Returns a member's address, if they can vote and haven't turned their notices off.
pub fn recipient(db: State, member_id: Str) -> Text? {
  member = try database.members().get(member_id)
  if access.can_vote(member) and not db.muted.has(member_id) { member.name } else { none }
}

// A mail that says how a question stands now, or none if the address is bad.
pub fn compose(
  db: State,
  mailer: Mailer,
  site_url: Href,
  email: Str,
  number: Int,
  question: Question,
  heading: Str,
) -> smtp.Mail? {
  news = news_of(question, db.ballot_count(number))
  link: Href = "{site_url}/questions/{number}"
  smtp.Mail {
    sender: smtp.Mailbox { name: "Save Your Say", address: mailer.sender },
    to: [smtp.Mailbox { name: "", address: try smtp.Address.parse_international(email) }],
    subject: subject(heading, question),
    text: "{question.wording.title}\n\n{news}\n\n{link}\n\n{closing}",
  }
}

const closing = "You can turn these emails off under Your account.\n"
const refund = "Any bonus votes that you put on it have been returned."

fn heading_for(question: Question) -> Str {
  match question.status {
    :open => "Please vote"
    :closed(_, tally) => words.verdict(tally).label
    :canceled(_) => Outcome.canceled.label
    :lapsed(_, _) => Outcome.lapsed.label
  }
}

fn subject(heading: Str, question: Question) -> Text {
  var line: Text = "{heading}: "

  // A subject can't hold a line break or another control character.
  for letter in question.wording.title.chars {
    line.push_char(if letter < ' ' or letter == '\u{7f}' { ' ' } else { letter })
  }

  line
}

fn news_of(question: Question, ballot_count: Int) -> Text {
  (day, needed) = (question.day(), question.ballots_needed)
  match question.status {
    :open if needed > 0 =>
      "{call_to_vote(day)}\nSo far it has {quorum.turnout(ballot_count, needed)}."
    :open => call_to_vote(day)
    :closed(_, tally) => """
      {dateline(day)}{words.with_bonuses(tally)}
      {words.without_bonuses(tally)}
      {words.abstentions_and_turnout(tally, ballot_count, needed)}
      """
    :canceled(_) => refund
    :lapsed(_, had) => "{dateline(day)}{words.lapse(had, needed)}\n{refund}"
  }
}

fn call_to_vote(day: Day) -> Text {
  match day {
    :no_day => "Voting is open."
    :plan(date) => "Please vote by {date}."
    :binding(date) => "Please vote by {date}. Voting closes at {deadline.in_utc(date)}."
  }
}

// Says when it closed, if that was at a deadline.
fn dateline(day: Day) -> Text {
  if day is :binding(date) { "Voting closed at {deadline.in_utc(date)}.\n" } else { "" }
}
