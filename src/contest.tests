// Scores deadlines like a real workshop's, which aren't whole weeks and don't fall at midnight.
import server/scenarios
import ./board { Row }
import ./scenes { add_deadline, add_team, admin, forecast, go_to, sell, top_row, with_catalog }
import ./tally { Counts }
import ./units { Units }

with scenarios

fn chairs(deadline: Str, week: Str, options: Str) -> Row {
  path = "/scoreboard?deadline={deadline}&from={week}&to={week}&model=stat&product=chair&{options}"
  top_row(admin().get(path))
}

fn Row.forecasts(self) -> List<Units> { @scores.map(score => score.forecast) }

test "a deadline of 87 days at 16:00 takes what came by that time of day" {
  with_catalog(() => {
    add_deadline("teak", 87, at: "16:00")
    team = add_team()

    // 2027-W22 begins on May 31, and 87 days before that is Friday, March 5.
    for (arrival, units) in [
      ("2027-03-04T16:00:01Z", 1),
      ("2027-03-05T15:59:59Z", 2),
      ("2027-03-05T16:00:01Z", 3),
    ] {
      go_to(arrival)
      _ = forecast(team.stat, "chair", "2027-W22", "{10 + units}")
      _ = forecast(team.ann, "chair", "2027-W22", "{20 + units}")
      _ = sell(team.erp, "chair", "2027-W08", 30 + units)
    }

    go_to("2027-06-07T00:00:00Z")
    _ = sell(team.erp, "chair", "2027-W22", 13)
    expect chairs("teak", "2027-W22", "baseline=last_week").forecasts() == [12, 22, 32]

    // The week's list tells the same story as its score.
    listed = admin().get("/forecasts?product=chair&market=SE&week=2027-W22&deadline=teak")
    expect listed.text_at("cutoff") == "2027-03-05T16:00:00.000Z"
    expect List.filled_by(6, at => listed.text_at("forecasts.{at}.status"))
      == ["replaced", "replaced", "stood", "stood", "late", "late"]
  })
}

test "a forecast is scored if it came in the deadline's millisecond, and not in the next" {
  (arrival, weeks) = each(("123", Counts { scored: 1 }), ("124", Counts { incomplete: 1 }))
  with_catalog(() => {
    add_deadline("teak", 87, at: "16:00:00.123")
    team = add_team()
    go_to("2027-03-05T16:00:00.{arrival}Z")
    _ = forecast(team.stat, "chair", "2027-W22", "10")
    go_to("2027-06-07T00:00:00Z")
    _ = sell(team.erp, "chair", "2027-W22", 13)
    expect chairs("teak", "2027-W22", "baseline=none").weeks == weeks
  })
}

test "two deadlines score the same forecasts, each as they stood then" {
  with_catalog(() => {
    add_deadline("teak", 87, at: "16:00")
    team = add_team()
    _ = sell(team.erp, "chair", "2027-W08", 4)
    _ = forecast(team.stat, "chair", "2027-W22", "10")

    go_to("2027-05-10T12:00:00Z")
    _ = sell(team.erp, "chair", "2027-W18", 16)
    _ = forecast(team.stat, "chair", "2027-W22", "17")
    _ = forecast(team.ann, "chair", "2027-W22", "20")

    go_to("2027-06-07T00:00:00Z")
    _ = sell(team.erp, "chair", "2027-W22", 20)
    (early, late) = (chairs("teak", "2027-W22", ""), chairs("oak", "2027-W22", ""))
    expect early.forecasts() == [10, 10, 4, 4] and early.adjustments.by_planner.is_empty()
    expect late.forecasts() == [17, 20, 16, 10] and late.adjustments.overall.value_added == 3
  })
}

test "a deadline of more than a year looks back a year from itself" {
  with_catalog(() => {
    add_deadline("walnut", 450, at: "08:30")
    team = add_team()

    // For 2028-W22 it falls on 2027-03-06, in 2027-W09. 2026-W10 is 52 weeks before that one.
    for (week, units) in [("2026-W09", 900), ("2026-W10", 2), ("2027-W08", 6)] {
      _ = sell(team.erp, "chair", week, units)
    }

    go_to("2027-03-06T08:29:00Z")
    _ = forecast(team.stat, "chair", "2028-W22", "10")
    go_to("2027-03-06T08:31:00Z")
    _ = forecast(team.stat, "chair", "2028-W22", "7")

    go_to("2028-06-05T00:00:00Z")
    for week in ["2027-W22", "2028-W22"] { _ = sell(team.erp, "chair", week, 7) }
    expect chairs("walnut", "2028-W22", "").forecasts() == [10, 10, 6, 4]

    // The week a year before hadn't even begun at the deadline.
    hindsight =
      "/scoreboard?deadline=walnut&from=2028-W22&to=2028-W22&model=stat&baseline=last_year"
    expect admin().get(hindsight).text_at("error") == "baseline_unavailable"
  })
}

test "the longest deadline scores the largest amounts" {
  with_catalog(() => {
    add_deadline("ebony", 1_000, at: "23:59:59.999")
    team = add_team()
    _ = sell(team.erp, "chair", "2027-W08", 10_000_000)

    // 2029-W48 begins on November 26, which is 1,000 days after 2027-03-02.
    go_to("2027-03-02T23:59:00Z")
    _ = forecast(team.stat, "chair", "2029-W48", "9999999.99")
    _ = forecast(team.ann, "chair", "2029-W48", "0")
    go_to("2027-03-03T00:00:00Z")
    _ = forecast(team.ann, "chair", "2029-W48", "10000000")

    go_to("2029-12-03T00:00:00Z")
    _ = sell(team.erp, "chair", "2029-W48", 10_000_000)
    shown = chairs("ebony", "2029-W48", "baseline=average")
    expect shown.scores.map(score => score.absolute_error) == [0.01, 10_000_000, 0]
    expect shown.scores.all(score => score.gain_over_baseline_percent is none)
    expect shown.adjustments.overall.value_added_percent == -99_999_999_900
  })
}

test "the first and last weeks of the calendar can be scored" {
  with_catalog(() => {
    add_deadline("ebony", 1_000)
    team = add_team()
    _ = sell(team.erp, "chair", "1970-W01", 1)
    _ = forecast(team.stat, "chair", "9999-W52", "1")
    expect chairs("ebony", "1970-W01", "").weeks == Counts { incomplete: 1 }
    expect chairs("ebony", "9999-W52", "").weeks == Counts { awaiting_sales: 1 }
  })
}
