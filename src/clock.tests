test "a time is read as minutes in UTC, with its offset" {
  expect parse("1970-01-01T01:30Z") == (90, 0)
  expect parse("1970-01-01 01:30:00+01:00") == (30, 60)
  expect parse("1970-01-01T00:00-03:30") == (210, -210)
  expect parse("1969-12-31T23:59Z") == (-1, 0)
}

test "a time is refused unless it's a whole minute with an offset" {
  text = each(
    "",
    "9999-12-31T23:59Z",
    "2027-03-01T06:30",
    "2027-03-01T06:30:15Z",
    "2027-03-01T06:30:00.5Z",
    "2027-02-30T06:30Z",
    "2027-03-01T24:00Z",
    "2027-03-01_06:30Z",
    "2027-03-01é06:30Z",
  )

  expect parse(text) is none
}

test "times print as local clocks show them" {
  expect local_text(90, 0) == "1970-01-01 01:30" and local_text(90, -120) == "1969-12-31 23:30"
  expect length_text(0) == "0:00" and length_text(1865) == "31:05"
}
