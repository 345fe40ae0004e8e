// When a "vote by" day ends. The page uses this too.
import time { Date }

// The server doesn't know the club's time zone, so a day has passed only once it has everywhere.
pub fn after(day: Date) -> Moment {
  // That's 12:00 UTC the next day.
  claim result.micros() == ((day.day_number() + 1) * 24 + 12) * 3_600_000_000

  day.start_of_day() + 36h
}

expect "{after(Date { year: 2027, month: 3, day: 14 })}" == "2027-03-15T12:00:00.000Z"
