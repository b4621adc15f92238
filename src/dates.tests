import ./helpers { on }

fn listed(firsts: Str, days: DayCount) -> Text {
  requested(firsts.words().map(on), days, on("2027-04-01")).map(date => "{date}").join(" ")
}

expect listed("2027-04-09 2027-04-01", 1) == "2027-04-09 2027-04-01"
expect listed("2027-12-31 2027-04-30", 2) == "2027-12-31 2028-01-01 2027-04-30 2027-05-01"
expect listed("9999-12-31", 1) == "9999-12-31"
expect listed("9999-12-31", 2) fails :past_the_calendar
expect listed("2027-04-01", Int.max_value()) fails :past_the_calendar
expect listed("2027-04-01 2027-03-31", 5) fails :before_start(_, _)
