// Dates, as the screen shows them.
import time { Date }

const weekday_names = ["Monday", "Tuesday", "Wednesday", "Thursday", "Friday", "Saturday", "Sunday"]

pub fn long_date(date: Date) -> Text {
  "{weekday_names[date.weekday() - 1]} {date.day} {time.month_names[date.month - 1]} {date.year}"
}

expect long_date(Date { year: 2027, month: 1, day: 7 }) == "Thursday 7 January 2027"
