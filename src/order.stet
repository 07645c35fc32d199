// An order is one product's run of weeks, in all the chosen markets together.
import ./contest { Contest }
import ./judge { Outcome }
import ./tally { Tally }
import ./units { Units, whole }

pub type Order { pub readonly tally: Tally }

fn Order.add(edit self, outcome: Outcome) { @tally.add(outcome) }

pub type Status = open | scored | excluded | uncounted

pub fn Order.status(self) -> Status {
  weeks = @tally.counts
  if weeks.awaiting_sales > 0 { return :open }
  if weeks.scored > 0 { return :scored }
  if weeks.out_of_stock > 0 or weeks.incomplete > 0 { :excluded } else { :uncounted }
}

// A contender's total forecast, less the total sold.
pub fn Order.miss(self, contender: Size) -> Units {
  @tally.totals[contender].forecast - whole(@tally.sold)
}

// One product's orders, earliest first, before any market has been added to them.
pub fn empty_orders(contest: Contest) -> List<Order> {
  List.filled(contest.order_count(), Order { tally: Tally(contest.contenders.size) })
}

// `outcomes` has one for each of the contest's weeks.
pub fn add_market(edit orders: List<Order>, contest: Contest, outcomes: [Outcome]) {
  length = contest.deadline.run_length()
  for nth in 0..orders.size {
    for outcome in outcomes[nth * length..(nth + 1) * length] { orders[nth].add(outcome) }
  }
}
