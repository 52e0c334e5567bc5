// Dates and amounts, as the sheet writes them.
import time { Date }
import ./book { Dollars, Marks }

const weekday_names = ["Monday", "Tuesday", "Wednesday", "Thursday", "Friday", "Saturday", "Sunday"]

pub fn weekday_name(date: Date) -> Str { weekday_names[date.weekday() - 1] }

fn month_name(date: Date) -> Str { time.month_names[date.month - 1].first_bytes(3) }

pub fn long_date(date: Date) -> Text {
  "{weekday_name(date)} {date.day} {month_name(date)} {date.year}"
}

pub fn spoken_date(date: Date) -> Text {
  "{weekday_name(date)} {date.day} {time.month_names[date.month - 1]}"
}

pub fn short_date(date: Date) -> Text {
  "{weekday_name(date).first_bytes(3)} {"{date.day}".pad_start(2)} {month_name(date)}"
}

pub fn relative_day(date: Date, today: Date) -> Text {
  match time.days_between(today, date) {
    0 => "today"
    1 => "tomorrow"
    -1 => "yesterday"
    days if days > 0 => "in {days} days"
    days => "{-days} days ago"
  }
}

// The marks of an open day.
pub fn weather_and_holiday(marks: Marks) -> Str {
  match (marks.is_rainy, marks.is_holiday) {
    (true, true) => "rain, holiday"
    (true, false) => "rain"
    (false, true) => "holiday"
    (false, false) => ""
  }
}

pub fn money(amount: Dollars) -> Text {
  "{if amount < 0 { "-" } else { "" }}${amount.abs().text().with_commas()}"
}

expect long_date(Date { year: 2027, month: 1, day: 10 }) == "Sunday 10 Jan 2027"
expect short_date(Date { year: 2027, month: 2, day: 1 }) == "Mon  1 Feb"
expect money(1234.50) == "$1,234.50" and money(-0.05) == "-$0.05"
