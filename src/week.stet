// An ISO 8601 week, written as 2027-W09. It runs from Monday to Monday at midnight UTC.
import error
import time

// Weeks are numbered from 1970-W01, which is 0, to 9999-W52.
pub type WeekNumber = Int where 0 <= it <= 418_985
pub data Week { number: WeekNumber }

const first_monday = -3  // 1970-W01 began three days before 1970 did.

pub fn Week.start(self) -> Moment { Moment.from_seconds((first_monday + @number * 7) * 86_400) }
pub fn Week.end(self) -> Moment { @start() + 24h * 7 }

// Weeks last seven days, with no gap between them, and one began as 2027-03-01 did, on a Monday.
pub proof fn weeks_run_from_monday(week: Week) {
  claim week.start().micros() == (1_803_859_200 + (week.number - 2_983) * 604_800) * 1_000_000
  claim week.end().micros() == week.start().micros() + 604_800 * 1_000_000
}

pub Week is Shown {
  fn text(self) -> Text {
    (year, week) = time.date(@start()).iso_week()
    "{year}-W{week.zero_pad(2)}"
  }
}

// Names a week in a refusal. It may be outside the calendar, which repeats every 400 years.
pub fn name_in_refusal(number: Int) -> error.Sentence {
  weeks_in_cycle = 20_871
  (year, week) = time.date(Week { number: number.floor_mod(weeks_in_cycle) }.start()).iso_week()
  "{year + 400 * number.floor_div(weeks_in_cycle)}-W{week / 10}{week % 10}"
}

pub Week is FromText {
  misfit = "must be an ISO week, such as 2027-W09"

  fn read(text: Str) -> Week? {
    (year_digits, rest) = text.cut_text("-W")
    week_digits = try rest
    if year_digits.size != 4 or week_digits.size != 2 { return none }
    year = try Int.of(try year_digits.to_u64())
    week = try Int.of(try week_digits.to_u64())

    // The fourth of January is always in the first week.
    monday = try (try time.Date.of(year, 1, 4)).monday().plus_days((week - 1) * 7)
    if monday.iso_week() != (year, week) { return none }
    Week { number: try WeekNumber.of((monday.day_number() - first_monday) / 7) }
  }
}
