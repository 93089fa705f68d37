// The arithmetic of paces, for legs and for whole stages.
import /share/course { Distance }

// In seconds a kilometer. A Distance's units are tenths of a kilometer.
pub fn pace_over(distance: Distance, minutes: Int) -> Int { nearest(minutes * 600, distance.units) }

// The nearest whole number to the quotient, with a half rounded up.
pub fn nearest(dividend: Int, divisor: Int) -> Int { (2 * dividend + divisor) / (2 * divisor) }

// ## What they mean, written without the helpers that work them out

// `value` is the nearest whole number to `dividend / divisor`, with a half rounded up.
pub spec fn is_rounded(value: Int, dividend: Int, divisor: Int) -> Bool {
  -divisor < 2 * (value * divisor - dividend) <= divisor
}

pub spec fn is_pace(seconds_a_km: Int, minutes: Int, tenths_of_a_km: Int) -> Bool {
  is_rounded(seconds_a_km, minutes * 60 * 10, tenths_of_a_km)
}
