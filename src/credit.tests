// Which planner is credited when several send the same number.
import server/scenarios { move_clock }
import ./scenes { Team, admin, forecast_all, go_to, take_back, top_orders, top_row }
import ./timber { ask, first_cutoff, per_week, report, send, sent_at, with_timber }
import ./units { Units, whole }

with scenarios

fn expect_only_blamed(team: Team, planner: Str) {
  report(team.erp, per_week([10; 4]))
  board = ask("/scoreboard")
  (weekly, orders) = (top_row(board).adjustments, top_orders(board).adjustments)
  blame: List<(Text, Int, Units)> = [(planner, 1, -90)]
  expect weekly.by_planner.map((name, it) => (copy name, it.hurt, it.value_added)) == blame
  expect orders.by_planner.map((name, it) => (copy name, it.hurt, it.value_added)) == blame
}

test "a planner who repeats another's number doesn't take the blame for it" {
  rounds = each(1, 2)
  with_timber(team => {
    go_to(sent_at)
    for _ in 0..rounds {
      forecast_all(team.stat, per_week([10; 4]))
      for planner in [team.ann, team.bo] { _ = send(planner, 100) }
    }

    expect_only_blamed(team, "ann")
    listed = admin().get("/forecasts?product=oslo&market=SE&week=2030-W01&deadline=timber")
    for at in 3 * rounds - 3..3 * rounds {
      expect listed.text_at("forecasts.{at}.status") == "stood"
    }
  })
}

test "another number breaks a run even if it's replaced, unless it's withdrawn in time" {
  (bo_withdraws, ann_withdraws, blamed) = each(
    (false, "never", "bo"),
    (true, "never", "ann"),
    (true, "in time", "bo"),
    (true, "late", "ann"),
  )

  with_timber(team => {
    go_to(sent_at)
    forecast_all(team.stat, per_week([10; 4]))
    (hers, fifty) = (send(team.ann, 100), send(team.bo, 50))
    _ = send(team.bo, 100)
    if bo_withdraws { expect take_back(team.bo, fifty).status() == 200 }
    if ann_withdraws == "late" {
      go_to(first_cutoff)
      move_clock(1ms)
    }

    if ann_withdraws != "never" { expect take_back(team.ann, hers).status() == 200 }
    expect_only_blamed(team, blamed)
  })
}

test "a turn in an order goes by the credited planner's own last batch in the run" {
  (bo_repeats, ann, bo) = each((false, -6, 10), (true, 6, -2))
  with_timber(team => {
    go_to(sent_at)
    forecast_all(team.stat, per_week([10; 4]))
    forecast_all(team.bo, per_week([20]))
    forecast_all(team.ann, per_week([20, 16]))
    if bo_repeats { forecast_all(team.bo, per_week([20, 16])) }
    report(team.erp, per_week([10, 10, 20, 10]))

    board = ask("/scoreboard")
    expect top_row(board).adjustments.by_planner.map((name, it) => (copy name, it.value_added))
      == [("ann", -6), ("bo", -10)]
    expect top_orders(board).adjustments.by_planner.map((name, it) => (copy name, it.value_added))
      == [("ann", whole(ann)), ("bo", whole(bo))]
  })
}
