fn start_of(text: Str) -> Text? { Week.read(text).map(week => "{time.date(week.start())}") }

test "a week starts on its Monday, even in the year before" {
  expect start_of("2027-W09") == "2027-03-01"
  expect start_of("2026-W01") == "2025-12-29"
  expect start_of("2026-W53") == "2026-12-28"
  expect start_of("1970-W01") == "1969-12-29"
  expect start_of("9999-W52") == "9999-12-27"
}

test "only a week that exists is read" {
  for text in [
    "2027-W53", "2027-W00", "2027-W9", "2027-09", "2027-W+9", "1969-W52", "9999-W99", "",
  ] {
    expect Week.read(text) is none
  }
}

test "a week reads back as it's written" (week: Week) { expect Week.read("{week}") == week }
