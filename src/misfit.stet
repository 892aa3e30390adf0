// How badly a division of the light fits the peaks, as a chi-square.
//
// Each peak's share is given as a range. A range of one value gives the misfit of one modulator
// strength. Ranges that cover an interval of strengths give a misfit that none of them can beat.
import ./bessel { Range }
import ./peaks { Measurements, Noise, Reading }

// No total height is chosen to suit a share smaller than this, since it could overflow.
const faintest_share = 1e-100

// `total` is the height that all of the light would have in one peak.
pub data Fit { total: F64, misfit: F64 }

// How far the predicted heights lie above a reading, or if it's negative, below it.
fn overshoot(reading: Reading, floor: F64, predicted: Range) -> F64 {
  // A peak under the floor counts against just those predictions that are above the floor.
  claim if reading is :under_floor {
    if predicted.low > floor { result > 0.0 } else { result == 0.0 }
  }

  match reading {
    :under_floor if predicted.low > floor => predicted.low - floor
    :seen(height) if predicted.low > height => predicted.low - height
    :seen(height) if predicted.high < height => predicted.high - height
    else => 0.0
  }
}

fn tallest_allowed(reading: Reading, noise: Noise) -> F64 {
  match reading {
    :seen(height) => height
    :under_floor => noise.floor
  }
}

// Adds up `term(error, growth)` over the peaks. `error` is a peak's overshoot in standard
// deviations, and `growth` is how fast that rises with the total.
inline fn sum_over_peaks(
  measured: Measurements,
  shares: [Range],
  total: F64,
  term: fn(F64, F64) -> F64,
) -> F64 {
  var sum = 0.0
  for i, peak in measured.peaks {
    share = shares[i]
    predicted = Range { low: total * share.low, high: total * share.high }
    excess = overshoot(peak.reading, measured.noise.floor, predicted)
    weight = 1.0 / measured.noise.deviation(tallest_allowed(peak.reading, measured.noise))
    sum += term(excess * weight, (if excess > 0.0 { share.low } else { share.high }) * weight)
  }

  sum
}

pub fn with_total(measured: Measurements, shares: [Range], total: F64) -> F64 {
  require shares.size == measured.peaks.size

  sum_over_peaks(measured, shares, total, (error, _) => error * error)
}

// Half the derivative of `with_total` by the total.
fn slope(measured: Measurements, shares: [Range], total: F64) -> F64 {
  sum_over_peaks(measured, shares, total, (error, growth) => error * growth)
}

// The totals at which some peak starts or stops overshooting, in order from 0.
fn corners(measured: Measurements, shares: [Range]) -> List<F64> {
  var totals: List<F64> = [0.0]
  for i, peak in measured.peaks {
    height = tallest_allowed(peak.reading, measured.noise)
    if shares[i].low >= faintest_share { totals.push(height / shares[i].low) }
    if shares[i].high >= faintest_share { totals.push(height / shares[i].high) }
  }

  totals.sort_by(total => total)
  totals
}

// Finds the total that fits best. The slope never falls, and is a straight line between corners, so
// its zero can be found exactly.
pub fn best(measured: Measurements, shares: [Range]) -> Fit {
  require shares.size == measured.peaks.size

  totals = corners(measured, shares)
  rising = totals.partition_point(total => slope(measured, shares, total) < 0.0)
  total = if rising == 0 {
    0.0
  } else if rising == totals.size {
    totals[rising - 1]
  } else {
    (before, after) = (totals[rising - 1], totals[rising])
    (fall, rise) = (-slope(measured, shares, before), slope(measured, shares, after))
    before + (after - before) * (fall / (fall + rise))
  }

  Fit { total, misfit: with_total(measured, shares, total) }
}

// The totals that keep the misfit within `threshold`, or just the best one if none does.
pub fn totals_within(measured: Measurements, shares: [Range], threshold: F64) -> Range {
  require shares.size == measured.peaks.size

  middle = best(measured, shares).total
  var beyond = middle * 2.0
  while beyond > 0.0 and with_total(measured, shares, beyond) <= threshold { beyond *= 2.0 }
  Range {
    low: last_within(measured, shares, threshold, middle, 0.0),
    high: last_within(measured, shares, threshold, middle, beyond),
  }
}

// The last total, on the way from `start` to `end`, whose misfit is within `threshold`.
fn last_within(
  measured: Measurements,
  shares: [Range],
  threshold: F64,
  start: F64,
  end: F64,
) -> F64 {
  var inside = start, outside = end
  for _ in 0..50 {
    total = (inside + outside) / 2.0
    if with_total(measured, shares, total) <= threshold { inside = total } else { outside = total }
  }

  inside
}
