// How full a tank is.
import ./stock { Kg }

// An exact fraction, which `Tank.fill` makes. Limits and the choice of a tank go by this.
pub data Fill { load: Kg, limit: Kg }

// A tank that's exactly at its limit isn't over it.
pub fn Fill.is_over_limit(self) -> Bool { @load > @limit }

pub fn Fill.is_below(self, other: Fill) -> Bool {
  i128(@load.units) * other.limit.units < i128(other.load.units) * @limit.units
}

// It's 1 at the limit. This will do for printing, for finding a peak to print, and for thinning's
// level, which is an average. Rounding can tell equal Fills apart, so wherever a tie has to go to
// the first tank, use `is_below`.
pub fn Fill.ratio(self) -> F64 { F64(@load) / F64(@limit) }
