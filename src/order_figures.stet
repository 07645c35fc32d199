// What an order should come to, given its weeks. Only claims use these, and they count units in
// hundredths.
import ./figures { Figure }
import ./judge { Outcome }
import ./order { Status }

pub spec fn total_of(figure: Figure, weeks: [Outcome]) -> Int {
  weeks.sum(outcome => figure.of_week(outcome))
}

pub spec fn status_of(weeks: [Outcome]) -> Status {
  if weeks.any(week => week is :awaiting_sales) { return :open }
  if weeks.any(week => week is :scored(_)) { return :scored }
  if weeks.all(week => week is :unplanned) { :uncounted } else { :excluded }
}
