// Compares two ratios of lengths exactly. A length is seldom a whole number but its square is, so
// this works with squares, and takes one root at the end.
import big { Integer }

// The squares of two lengths.
pub data Ratio { span: i128, against: i128 } where span > 0 and against > 0

// An error is counted in hundredths of a percent, and rounding it takes halves of those.
const halves = 20_000

// The square of how many times `wanted` goes into `drawn`, in halves. Returns none if that's too
// large to hold, which takes more than 600 trillion times.
pub fn divide(drawn: Ratio, wanted: Ratio) -> i128? {
  spec exact = quotient(drawn.span * wanted.against, wanted.span * drawn.against)
  claim (result is not none) == (exact <= i128.max_value())
  claim if result is some(square) { square == exact and square >= 0 }

  as_drawn = Integer.from_i128(drawn.span).mul(Integer.from_i128(wanted.against))
  as_wanted = Integer.from_i128(wanted.span).mul(Integer.from_i128(drawn.against))

  // This makes a tie round away from 0 on both sides.
  tie_break = if as_drawn.compare(as_wanted) < 0 { 1 } else { 0 }
  division = as_drawn.mul_int(halves * halves).sub_int(tie_break).div_rem_floor(as_wanted)
  (division else panic("neither square is 0")).quotient.to_i128()
}

pub spec fn quotient(as_drawn: Int, as_wanted: Int) -> Int {
  tie_break = if as_drawn < as_wanted { 1 } else { 0 }
  if as_wanted > 0 { (halves * halves * as_drawn - tie_break) / as_wanted } else { 0 }
}

// Turns `divide`'s answer into how much larger the drawn ratio is, in hundredths of a percent.
pub fn error(divided: i128) -> Int {
  require divided >= 0

  Int((root(divided) + 1 - halves).floor_div(2))
}

// The error is within a half of 10,000 * (sqrt(as_drawn / as_wanted) - 1).
pub spec fn is_near(error: Int, as_drawn: Int, as_wanted: Int) -> Bool {
  (low, high) = (20_000 + 2 * error - 1, 20_000 + 2 * error + 1)
  as_wanted > 0
    and (low < 0 or low * low * as_wanted <= 20_000 * 20_000 * as_drawn)
    and (high > 0 and 20_000 * 20_000 * as_drawn <= high * high * as_wanted)
}

// The square root, rounded down. std has none for an i128, and big's isn't proved.
fn root(square: i128) -> i128 {
  require square >= 0
  claim 0 <= result and result * result <= square < (result + 1) * (result + 1)

  var low: i128 = 0, high: i128 = 13_043_817_825_332_782_213  // the first whose square doesn't fit
  while high - low > 1 {
    // The root is always at least `low`, and under `high`.
    invariant 0 <= low < high <= 13_043_817_825_332_782_213 and low * low <= square < high * high

    middle = (low + high) / 2
    if middle * middle <= square { low = middle } else { high = middle }
  }

  low
}

pub proof fn error_is_near(as_drawn: Int, as_wanted: Int) {
  require as_drawn > 0, as_wanted > 0, 0 <= quotient(as_drawn, as_wanted) <= i128.max_value()
  claim is_near(error(quotient(as_drawn, as_wanted)), as_drawn, as_wanted)

  times = root(quotient(as_drawn, as_wanted))
  prove times * times * as_wanted <= halves * halves * as_drawn
  prove halves * halves * as_drawn <= (times + 1) * (times + 1) * as_wanted
}

pub proof fn same_quotient(
  part: Int,
  whole: Int,
  new_part: Int,
  new_whole: Int,
  times: Int,
  per: Int,
) {
  require part > 0, whole > 0, new_part > 0, new_whole > 0, times > 0, per > 0
  require new_part * per == part * times, new_whole * per == whole * times
  claim quotient(new_part, new_whole) == quotient(part, whole)

  (q, scale) = (quotient(part, whole), halves * halves)
  if part < whole {
    prove q * new_whole * per < scale * new_part * per <= (q + 1) * new_whole * per
  } else {
    prove q * new_whole * per <= scale * new_part * per < (q + 1) * new_whole * per
  }
}
