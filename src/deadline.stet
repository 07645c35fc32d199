// An ordering deadline. It comes round once for each order, a fixed time ahead of it. If it has no
// orders, it comes round for each sales week, and this file takes that week as an order by itself.
import time
import ./week { Week, WeekNumber }

pub type LeadDays = Int where 1 <= it <= 1_000
pub type OrderWeeks = Int where 1 <= it <= 26

// Orders are `weeks` long, and come back to back. One of them begins at `first_week`.
pub data Schedule { weeks: OrderWeeks, first_week: WeekNumber }

// It falls `lead_days` before the Monday that begins an order or a week, at the time `at` in UTC.
pub data Deadline { lead_days: LeadDays, at: time.TimeOfDay, orders: Schedule? = none }

// How many weeks in a row share a cutoff.
pub fn Deadline.order_length(self) -> OrderWeeks { @orders?.weeks else 1 }

// The first of the weeks that share a cutoff with `week`. It may be outside the calendar.
pub fn Deadline.order_start(self, week: Int) -> Int {
  claim if @orders is some(schedule) {
    result <= week < result + schedule.weeks
      and (result - schedule.first_week) % schedule.weeks == 0
  } else {
    result == week
  }

  orders = @orders else return week
  week - (week - orders.first_week).floor_mod(orders.weeks)
}

pub fn Deadline.begins_order(self, week: Int) -> Bool { @order_start(week) == week }

// How many days it falls before the last week that it's for.
pub fn Deadline.longest_lead_days(self) -> Int { @lead_days + 7 * (@order_length() - 1) }

// The last moment at which a forecast for `week` is on time.
pub fn Deadline.cutoff(self, week: Week) -> Moment {
  // No forecast that counts can have seen any of its own week's sales.
  claim result < week.start()

  // It falls exactly `lead_days` before the order's first Monday, when a clock in UTC shows `at`.
  claim result.micros()
    == week.start().micros()
      - (7 * (week.number - @order_start(week.number)) + @lead_days) * 86_400_000_000
      + (((@at.hour * 60 + @at.minute) * 60 + @at.second) * 1_000 + @at.ms) * 1_000

  @ahead_of(week.start() - 24h * 7 * (week.number - @order_start(week.number)))
}

pub proof fn order_shares_its_cutoff(
  deadline: Deadline,
  start: WeekNumber,
  nth: Size,
  first: Week,
  week: Week,
) {
  require deadline.begins_order(start), first.number == start + nth * deadline.order_length()
  require first.number <= week.number < first.number + deadline.order_length()
  claim deadline.cutoff(week) == deadline.cutoff(first)

  prove deadline.order_start(first.number) == first.number by { cases deadline.order_length() }
}

fn Deadline.ahead_of(self, monday: Moment) -> Moment {
  monday - 24h * @lead_days + Duration.from_ms(@at.ms_since_midnight())
}

// The number of the first week that `arrival` is on time for, which may be outside the calendar.
pub fn Deadline.first_week_for(self, arrival: Moment) -> Int {
  claim every week: Week { (arrival <= @cutoff(week)) == (result <= week.number) }

  // It's on time for any order that begins in this week or later.
  soonest = (arrival - @ahead_of(Week { number: 0 }.start())).micros().ceil_div((24h * 7).micros())
  @order_start(soonest - 1) + @order_length()
}

test "a deadline falls its lead time before the week" {
  week = Week.read("2027-W22") else panic("that's a week")
  at = time.TimeOfDay.of(16, 30, 0) else panic("that's a time")
  expect some(Deadline { lead_days: 87, at }.cutoff(week)) == time.parse("2027-03-05T16:30:00Z")
}
