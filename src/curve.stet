// The farm gives what it knows about its fish as curves, such as weight by age.

pub type Curve = List<(F64, F64)>
  where is_curve(it), "needs at least one [x, y] point, with each x above the one before",
    it.all(point => point.0.abs() <= 1e9), "needs each x to be within a billion of 0"

fn is_curve(points: [(F64, F64)]) -> Bool {
  if points.is_empty() { return false }
  for at in 1..points.size {
    if not (points[at - 1].0 < points[at].0) { return false }
  }

  true
}

// Reads the curve at x. It's straight between its points, and level beyond its ends.
pub fn value_at(curve: Curve, x: F64) -> F64 {
  next = curve.find_where(point => point.0 > x) else return curve[curve.size - 1].1
  if next == 0 { return curve[0].1 }

  (left, low) = curve[next - 1]
  (right, high) = curve[next]
  value = low + (high - low) * ((x - left) / (right - left))
  value.clamp(min(low, high), max(low, high))  // Rounding could take it just past a point.
}

pub fn stays_within(points: [(F64, F64)], low: F64, high: F64) -> Bool {
  points.all(((_, y)) => low <= y <= high)
}

pub fn never_falls(points: [(F64, F64)]) -> Bool {
  for at in 1..points.size {
    if points[at].1 < points[at - 1].1 { return false }
  }

  true
}
