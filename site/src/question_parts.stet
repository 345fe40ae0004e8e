// Small parts that several screens use to describe a question.
import icons { Icon }
import locale
import time

pub view VoteBy(day: time.Date?) {
  if day is some(date) {
    <span class="fact"><Icon name={icons.calendar}/>"Vote by {locale.date(date)}"</span>
  }
}
