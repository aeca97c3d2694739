fn first_days(text: Str, count: Size) -> Text {
  days = parse(text).working_days(count) else return "none"
  days.map(day => "{Date.from_day_number(day)}").join(" ")
}

fn mistake_in(text: Str) -> Text {
  _ = parse(text) catch e { return "{e.line}: {e.message}" }
  "none"
}

test "weekends and holidays are skipped" {
  text = """
    # The office calendar
    holiday 2026-12-24 to 2026-12-29  # Shutdown
    start 2026-12-23

    holiday 2027-01-01
    holiday 2026-12-25
    """
  expect first_days(text, 4) == "2026-12-23 2026-12-30 2026-12-31 2027-01-04"
}

test "a project that starts on a day off begins on the next working day" {
  expect first_days("\u{feff}start 2027-01-02\r\nholiday 2027-01-04\r\n", 1) == "2027-01-05"
}

test "dates end with the year 9999" {
  expect first_days("start 9999-12-30", 2) == "9999-12-30 9999-12-31"
  expect first_days("start 9999-12-30", 3) == "none"
}

test "the weekend is Saturday and Sunday" (day: Day) {
  expect is_weekend(day) == (Date.from_day_number(day).weekday() >= 6)
}

test "a mistake is reported with its line" {
  expect mistake_in("holiday 2027-01-01") == "1: there is no line such as start 2027-03-01"
  expect mistake_in("start 2027-01-04\nstart 2027-01-05") == "2: the start is already given"
  expect mistake_in("start 2027-02-29") == "1: 2027-02-29 isn't a date such as 2027-03-01"
  expect mistake_in("holiday 2027-01-02 to 2027-01-01") == "1: the holiday ends before it begins"
  expect mistake_in("holiday 2027-01-01 - 2027-01-08")
    == "1: expected start DATE, holiday DATE or holiday DATE to DATE"
}

test "any text is read or refused" (text: Text) { _ = mistake_in(text) }

test "a comment ends with its line, however lines end" {
  lines = ["start 2027-01-04  # Kickoff", "", "holiday 2027-01-05  # Audit", "holiday 2027-01-06"]
  ending = each("\n", "\r\n", "\r")
  expect first_days(lines.join(ending), 2) == "2027-01-04 2027-01-07"
  expect mistake_in("{lines.join(ending)}{ending}oops").starts_with("5: ")
}
