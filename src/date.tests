fn days_in(year: Int, month: Int) -> Int {
  is_leap = year % 400 == 0 or (year % 4 == 0 and year % 100 != 0)
  [0, 31, if is_leap { 29 } else { 28 }, 31, 30, 31, 30, 31, 31, 30, 31, 30, 31, 0][month]
}

test "just the real days are dates, and they print as written and sort by time" {
  var previous: Date? = none
  for year in [0, 1, 4, 99, 100, 400, 999, 1582, 1900, 1969, 1970, 2000, 2020, 2021, 2100, 9999] {
    for month in 0..=13 {
      for day in 0..=32 {
        written = "{year.zero_pad(4)}-{month.zero_pad(2)}-{day.zero_pad(2)}"
        read = Date.read(written)
        expect (read is not none) == (year > 0 and 1 <= day <= days_in(year, month))
        date = read else continue
        expect "{date}" == written
        if previous is some(earlier) { expect earlier < date }
        previous = date
      }
    }
  }
}

test "a date has no other spelling" {
  expect Date.read(
    each(
      "",
      "2021-2-3",
      "20210203",
      "2021/02/03",
      " 2021-02-03",
      "2021-02-03\n",
      "2021-02-03T00:00:00Z",
      "+021-02-03",
      "-021-02-03",
      "2021-+2-03",
      "2021-02- 3",
      "10000-01-01",
      "２０２１-02-03",
      "undated",
    )
  ) is none
}
