// Dates, as the screen shows them.
import time { Date, YearMonth }

const weekday_names = ["Monday", "Tuesday", "Wednesday", "Thursday", "Friday", "Saturday", "Sunday"]

pub fn long_date(date: Date) -> Text {
  "{weekday_names[date.weekday() - 1]} {date.day} {month_name(date.year_month())}"
}

pub fn month_name(month: YearMonth) -> Text { "{time.month_names[month.month - 1]} {month.year}" }

// Names a day within its month, as in "Thu  7".
pub fn day_name(date: Date) -> Text {
  "{weekday_names[date.weekday() - 1][..3]} {"{date.day}".pad_start(2)}"
}

// Names a day within its year, as in " 7 Jan".
pub fn short_date(date: Date) -> Text {
  "{"{date.day}".pad_start(2)} {time.month_names[date.month - 1][..3]}"
}

expect long_date(Date { year: 2027, month: 1, day: 7 }) == "Thursday 7 January 2027"
