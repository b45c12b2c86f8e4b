// Days and months, as they are in South Africa.
import time

// A count of months from January of the year 0, so that months can be compared and added to.
pub type Month = distinct Int

// South Africa is two hours ahead of UTC all year.
pub fn today(now: Moment) -> time.Date { time.date(now + 2h) }

pub fn this_month(now: Moment) -> Month { month(today(now).year_month()) }

pub fn month(written: time.YearMonth) -> Month { Month(Int(written.year) * 12 + written.month - 1) }

pub fn Month.written(self) -> time.YearMonth {
  first_day = time.Date.of(Int(self) / 12, Int(self) % 12 + 1, 1) else panic("a month is in range")
  first_day.year_month()
}

test "a month begins at midnight in South Africa" {
  midnight = time.parse("2027-01-01T00:00:00+02:00") else panic("that's a time")
  expect "{this_month(midnight - 1ms).written()}" == "2026-12"
  expect "{this_month(midnight).written()}" == "2027-01"
  expect this_month(midnight) == this_month(midnight - 1ms) + 1
}

test "a month is written as it was read" (written: time.YearMonth) {
  expect month(written).written() == written
}
