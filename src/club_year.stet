// A club's year starts on the first of a month that the club chooses. It's known by the calendar
// year that it starts in.
import time { Date }

pub table Month | number: Int | label: Str {
  january       | 1           | "January"
  february      | 2           | "February"
  march         | 3           | "March"
  april         | 4           | "April"
  may           | 5           | "May"
  june          | 6           | "June"
  july          | 7           | "July"
  august        | 8           | "August"
  september     | 9           | "September"
  october       | 10          | "October"
  november      | 11          | "November"
  december      | 12          | "December"
}

pub fn containing(day: Date, first_month: Month) -> Int {
  // The day is in one of the twelve months from that year's start.
  claim 0 <= (Int(day.year) - result) * 12 + day.month - first_month.number < 12

  if day.month >= first_month.number { day.year } else { Int(day.year) - 1 }
}

pub fn label(year: Int, first_month: Month) -> Text {
  if first_month is :january { "{year}" } else { "{year}–{((year + 1) % 100).zero_pad(2)}" }
}

// The first day of the year after this one.
pub fn renewal(year: Int, first_month: Month) -> Date {
  Date.of(year + 1, first_month.number, 1) else panic("the clock is past the year 9998")
}

expect label(2027, :january) == "2027"
expect label(2099, :september) == "2099–00"
expect "{renewal(2026, :september)}" == "2027-09-01"
expect containing(Date { year: 2027, month: 8, day: 31 }, :september) == 2026
expect containing(Date { year: 2027, month: 9, day: 1 }, :september) == 2027
expect Month.all.all(month => month.number == Int(month) + 1)
