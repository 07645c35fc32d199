// Which baselines a deadline can be scored against, when no data is missing.
import time
import server/scenarios { Reply }
import ./baseline { Baseline }
import ./plain_board { monday, week_name }
import ./scenes {
  Amount, add_deadline, add_team, admin, forecast_all, go_to, sell_all, top_row, with_catalog,
}
import ./tally { Counts }
import ./units { whole }

with scenarios

// Forecasts the weeks from `first` to `last` at once. Then each week up to `last` sells its own
// number of chairs, which is reported `delay` after it ends.
fn play(first: Int, last: Int, delay: Duration = 0s) {
  forecasts = List.filled_by(last - first + 1, at => Amount { week: first + at, units: 10 })
  team = add_team()
  forecast_all(team.stat, forecasts)
  for week in 0..=last {
    due = monday(week + 1) + delay
    go_to("{due}")
    receipt = sell_all(team.erp, [Amount { week, units: whole(week) }])
    expect time.parse(receipt.text_at("received_at")) == due
  }
}

fn ask(deadline: Str, first: Int, last: Int, baselines: Str) -> Reply {
  span = "from={week_name(first)}&to={week_name(last)}"
  admin().get("/scoreboard?deadline={deadline}&model=stat&product=chair&{span}{baselines}")
}

fn expect_unavailable(reply: Reply) {
  expect reply.status() == 400
  expect (reply.text_at("error"), reply.text_at("field")) == ("baseline_unavailable", "baseline")
  expect reply.text_at("message").contains("week a year before hasn't ended at this deadline")
}

test "at 357 days, last_year has the sales that came as their week ended, and no later ones" {
  (delay, weeks, forecast) =
    each((0s, Counts { scored: 52 }, 51 * 52 / 2), (1ms, Counts { incomplete: 52 }, 0))

  with_catalog(() => {
    play(52, 103, delay)
    add_deadline("long", 357, at: "00:00")
    shown = top_row(ask("long", 52, 103, "&baseline=last_year"))
    expect shown.weeks == weeks and shown.scores[2].forecast == whole(forecast)
  })
}

test "from 358 days, last_year is refused, and the other baselines aren't" {
  (lead_days, at) = each((358, "23:59:59.999"), (1_000, "00:00"))
  with_catalog(() => {
    play(52, 103)
    add_deadline("long", lead_days, at)
    for baselines in ["&baseline=last_year", "&baseline=average&baseline=last_year"] {
      expect_unavailable(ask("long", 52, 103, baselines))
    }

    for baselines in ["", "&baseline=average", "&baseline=none"] {
      expect ask("long", 52, 103, baselines).status() == 200
    }
  })
}

test "with nothing missing, every deadline scores each baseline unless it couldn't exist" {
  set_time_limit(120s)
  (at, since_midnight) = each(("00:00", 0s), ("23:59:59.999", 24h - 1ms))
  week = 150  // far enough ahead for the longest deadline
  with_catalog(() => {
    play(week, week)
    for lead_days in 1..=1_000 {
      deadline = "days-{lead_days}"
      add_deadline(deadline, lead_days, at)
      cutoff = monday(week) - 24h * lead_days + since_midnight
      for baseline in Baseline.all {
        reply = ask(deadline, week, week, "&baseline={baseline.name}")
        if baseline is :last_year and cutoff < monday(week - 52) + 168h {
          expect_unavailable(reply)
        } else {
          expect top_row(reply).weeks == Counts { scored: 1 }
        }
      }
    }
  })
}
