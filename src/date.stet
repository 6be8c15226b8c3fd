// Filing dates.
import time

// A real day, in the years 1 to 9999. Its digits are kept as one number, such as 20190501.
pub type Date { pub readonly digits: u32 } where digits > 0

pub Date is Ordered

// Takes a date's `digits`, or 0 for none.
pub fn Date.from_digits(digits: u32) -> Date? {
  if digits == 0 { none } else { Date { digits } }
}

pub Date is Shown {
  fn text(self) -> Text {
    (year, month, day) = (@digits / 10_000, @digits / 100 % 100, @digits % 100)
    "{year.zero_pad(4)}-{month.zero_pad(2)}-{day.zero_pad(2)}"
  }
}

pub Date is FromText {
  misfit = "must be a real day, written YYYY-MM-DD"

  fn read(text: Str) -> Date? {
    day = try time.Date.parse(text)
    if day.year == 0 { return none }
    Date { digits: u32(day.year * 10_000 + day.month * 100 + day.day) }
  }
}
