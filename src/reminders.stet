// Mails those who haven't voted, 48 hours before a deadline. Who they are is a secret, so a job is
// queued for everyone, and only looks for their ballot as it's about to send.
import error
import json { Json }
import time { Date }
import server/backend { Tx }
import server/jobs
import server/mail
import ./mail_settings { Mailer }
import ./notices
import ./state { database, State }

// Call this when a question is posted, or given another day. It replaces any earlier reminder.
pub fn schedule(edit db: State, number: Int, now: Moment) {
  question = db.questions.get(number) else panic("it has just been saved")
  due = (question.deadline() else return) - 48h
  if due >= now { db.reminders.put(number, due) } else { db.reminders.remove(number) }
}

// `day` is the "vote by" day that it's a reminder of.
data Reminder { member_id: Text, number: Int, day: Date? }
Reminder is Json { is_saved = true }

data Reminders {}

Reminders is jobs.Queue {
  name = "reminders"
  Value = Reminder
}

// Queues each reminder when it's due, until the server stops.
pub fn queue_all() {
  jobs.when_due(database, db => db.reminders.times(it => it.goes), queue)
}

pub fn queue(edit db: State, edit tx: Tx, number: Int) {
  // The clock may have been set back since it came due. It's then tried again.
  is_due = db.reminders.get(number) is some(due) and due <= tx.now
  if not is_due { fail error.other("question {number}'s reminder isn't due") }

  db.reminders.remove(number)
  day = db.questions.get(number)?.vote_by
  everyone = tx.members.list().items
  for member in everyone {
    Reminders {}.add(edit tx, "club", Reminder { member_id: member.id, number, day })
  }
}

// Sends the reminders until the server stops. account_mail.stet logs what's wrong with the
// settings.
pub fn send_all() {
  (mailer, site_url) = (mail_settings.mailer(), mail_settings.site_url()) catch _ { return }
  Reminders {}.run_calls(database, :one_peer, job => send(mailer, site_url, job))
}

fn send(mailer: Mailer, site_url: Href, job: jobs.Job<Reminder>) {
  Reminder { member_id, number, day } = job.value
  db = database.state()
  question = db.questions.get(number) else panic("no question is ever deleted")
  if not question.takes_ballots(Clock.now()) { return }
  if question.vote_by != day or db.has_voted(member_id, number) { return }

  email = notices.recipient(db, member_id) else return
  message =
    notices.compose(db, mailer, site_url, email, number, question, "Reminder to vote") else return

  // A job that failed or was given up would be logged, which would show that it had mail to send.
  // One that the relay may have taken isn't sent again. If a crash repeats one, the key lets a
  // mailbox hide it.
  with mail.Transport = mailer.relay {
    verdict = mail.try_send(job.idempotency_key, message)
    if verdict is :retry(_) | :busy(_) { fail jobs.again_in(5m) }
  }
}
