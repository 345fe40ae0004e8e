// What a question's "vote by" day means, and when it ends. The page uses this too.
import time { Date }

// On a question from before there were deadlines, a day is only the secretary's plan.
pub type Day = no_day | plan(Date) | binding(Date)

// A question is saved and sent with these two fields, which this puts together.
pub fn Day.of(vote_by: Date?, is_binding: Bool) -> Day {
  date = vote_by else return :no_day
  if is_binding { :binding(date) } else { :plan(date) }
}

pub fn Day.deadline(self) -> Moment? {
  if self is :binding(date) { after(date) } else { none }
}

// A binding day can't be moved back, so this catches a mistyped year.
pub const max_days_ahead = 360

// The server doesn't know the club's time zone, so a day has passed only once it has everywhere.
pub fn after(day: Date) -> Moment {
  // That's 12:00 UTC the next day.
  claim result.micros() == ((day.day_number() + 1) * 24 + 12) * 3_600_000_000

  day.start_of_day() + 36h
}

// The same moment in words, for mail. A `Date` can't be in the year 10000.
pub fn in_utc(day: Date) -> Text {
  if day.plus_days(1) is some(next) { "12:00 UTC on {next}" } else { "12:00 UTC on 10000-01-01" }
}

expect in_utc(Date { year: 2027, month: 12, day: 31 }) == "12:00 UTC on 2028-01-01"
expect in_utc(Date { year: 9999, month: 12, day: 31 }) == "12:00 UTC on 10000-01-01"
expect "{after(Date { year: 2027, month: 3, day: 14 })}" == "2027-03-15T12:00:00.000Z"
