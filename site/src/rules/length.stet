// Every length is a whole number, so that the parts of a change can add up exactly.

// Cloth is measured, and pins are placed, in sixteenths of an inch.
pub type Sixteenths = Int

// A change of fit is asked for in quarters of an inch, up to six inches.
pub const max_quarters = 24
pub type Quarters = Int where 1 <= it <= max_quarters

pub const inch = 16
pub const quarter_inch = 4

// Writes a length as it's read from a tape. The space doesn't break, since "1" at the end of one
// line and "1/4" on the next would be misread.
pub fn inches(length: Sixteenths) -> Text {
  require length >= 0

  (whole, part) = (length / inch, length % inch)
  if part == 0 { return "{whole}\"" }
  if whole == 0 { "{fraction(part)}\"" } else { "{whole}\u{a0}{fraction(part)}\"" }
}

pub fn quarter_inches(quarters: Int) -> Text { inches(quarters * quarter_inch) }

fn fraction(part: Sixteenths) -> Text {
  divisor = [8, 4, 2].first_where(it => part % it == 0) else 1
  "{part / divisor}/{inch / divisor}"
}

expect [0, 1, 6, 8, 12, 32].map(inches) == [`0"`, `1/16"`, `3/8"`, `1/2"`, `3/4"`, `2"`]
expect quarter_inches(5) == "1\u{a0}1/4\""
