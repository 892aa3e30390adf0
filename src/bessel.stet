// How a phase modulator divides light. At a depth of b radians, the peak of order n has J_n(b)² of
// it. bessel.c gets J_n from the GNU C library.

// jn's time grows with the order, and no modulator makes a comb this wide.
pub const max_order = 10_000

// The deepest modulation that's looked at, in radians. The time that a search takes grows with it.
pub const max_depth = 10_000.0

// A peak's distance from the carrier, which is order 0. The two sides are alike, so it has no sign.
pub type Order = Int where 0 <= it <= max_order

pub port Bessel {
  // Returns jn(orders[i], depths[i]) for each i. It takes lists since a call costs more than a jn.
  // An amplitude whose square rounds to 0 may be given as 0, since jn is slowest for those.
  jn(orders: [Order], depths: [F64]) readonly -> List<F64>
    require orders.size == depths.size
    guarded claim result.size == depths.size
    guarded claim every amplitude in result { -1.0 <= amplitude <= 1.0 }
}

pub data Range { low: F64, high: F64 }

pub fn Range.at(value: F64) -> Range { Range { low: value, high: value } }

pub fn Range.times(self, factor: F64) -> Range {
  Range { low: @low * factor, high: @high * factor }
}

pub fn Range.union(self, other: Range) -> Range {
  Range { low: min(@low, other.low), high: max(@high, other.high) }
}

// The fraction of the light in one order, at each depth.
pub fn shares(order: Order, depths: [F64]) -> List<F64> {
  Bessel.jn(List.filled(depths.size, order), depths).map(amplitude => amplitude * amplitude)
}

// Bounds a share whose amplitude stays within `bow` of the straight line between its two ends.
fn share_near_line(first: F64, second: F64, bow: F64) -> Range {
  low = min(first, second) - bow
  high = max(first, second) + bow
  least = if low <= 0.0 <= high { 0.0 } else { min(low * low, high * high) }
  Range { low: least, high: min(max(low * low, high * high), 1.0) }
}

// Bounds any order's share at every depth between two that are `width` radians apart, given its
// amplitudes at those two. The slack is a small part of all the light, which is close enough for a
// drive voltage or a forecast.
pub fn loose_share_between(first: F64, second: F64, width: F64) -> Range {
  // The bow is at most width² / 8 times |J_n''|, which is at most 1/2.
  share_near_line(first, second, width * width / 16.0)
}

// Bounds the same share more tightly, from its order and the two depths. A high order is far
// fainter than the loose bound's slack at shallow depths. That only matters to the search, whose
// fit can make up for any faintness with its total, and so couldn't rule those depths out.
pub fn tight_share_between(order: Order, depths: Range, first: F64, second: F64) -> Range {
  // J_n only rises until the depth has passed n, so it stays between its two ends.
  if depths.high <= F64(order) { return share_near_line(first, second, 0.0) }
  width = depths.high - depths.low
  if order <= 10 { return loose_share_between(first, second, width) }

  // J_n'' is (J_(n-2) - 2 J_n + J_(n+2)) / 4, and by Landau's bound |J_n| is under 0.675 / ∛n. For
  // a low order, that gains too little to pay for the root.
  curvature = 0.675 / F64(order - 2).cbrt()
  share_near_line(first, second, curvature * width * width / 8.0)
}

// Bounds an order's share over a range of depths. The bounds are close for up to 30 radians or so,
// and looser beyond that.
pub fn share_over(order: Order, depths: Range) -> Range {
  pieces = ((depths.high - depths.low) / 0.02).ceil().to_int_clamped(1, 256)
  width = (depths.high - depths.low) / F64(pieces)
  edges = List.filled_by(pieces + 1, edge => depths.low + width * F64(edge))
  amplitudes = Bessel.jn(List.filled(edges.size, order), edges)
  var bounds = loose_share_between(amplitudes[0], amplitudes[1], width)
  for piece in 1..pieces {
    bounds = bounds.union(loose_share_between(amplitudes[piece], amplitudes[piece + 1], width))
  }

  bounds
}
