// An ordering deadline. It comes round once for each sales week, a fixed time ahead of it.
import time
import ./week { Week }

pub type LeadDays = Int where 1 <= it <= 1_000

// It falls `lead_days` before the week's Monday, at the time `at` in UTC.
pub data Deadline { lead_days: LeadDays, at: time.TimeOfDay }

// The last moment at which a forecast for `week` is on time.
pub fn Deadline.cutoff(self, week: Week) -> Moment {
  // No forecast that counts can have seen any of its own week's sales.
  claim result < week.start()

  // It falls exactly `lead_days` before the week's Monday, when a clock in UTC shows `at`.
  claim result.micros()
    == week.start().micros()
      - @lead_days * 86_400_000_000
      + (((@at.hour * 60 + @at.minute) * 60 + @at.second) * 1_000 + @at.ms) * 1_000

  week.start() - 24h * @lead_days + Duration.from_ms(@at.ms_since_midnight())
}

// The number of the first week that `arrival` is on time for, which may be outside the calendar.
pub fn Deadline.first_week_for(self, arrival: Moment) -> Int {
  claim every week: Week { (arrival <= @cutoff(week)) == (result <= week.number) }

  (arrival - @cutoff(Week { number: 0 })).micros().ceil_div((24h * 7).micros())
}

test "a deadline falls its lead time before the week" {
  week = Week.read("2027-W22") else panic("that's a week")
  at = time.TimeOfDay.of(16, 30, 0) else panic("that's a time")
  expect some(Deadline { lead_days: 87, at }.cutoff(week)) == time.parse("2027-03-05T16:30:00Z")
}
