// How badly a division of the light fits the peaks, as a chi-square.
//
// Each peak's share is given as a range. A range of one value gives the misfit of one modulator
// strength. Ranges that cover an interval of strengths give a misfit that none of them can beat.
import ./bessel { Range }
import ./noise { Noise, Reading }
import ./peaks { Measurements, Peak }

// No total height is chosen to suit a share smaller than this, since it could overflow.
const faintest_share = 1e-100

// A bound has to allow for every such total, so it follows shares down to where the highest of them
// would leave a peak far under any floor.
const faintest_in_bound = 1e-180

// `total` is the height that all of the light would have in one peak.
pub data Fit { total: F64, misfit: F64 }

spec fn squared_error(predicted: F64, height: F64, noise: Noise) -> F64 {
  error = (predicted - height) * (1.0 / noise.deviation(height))
  error * error
}

// The chi-square of the first `count` peaks, if each is predicted to have its share of `total`. A
// peak under the floor adds to it only if it's predicted to be taller than the floor.
pub spec fn chi_square(peaks: [Peak], noise: Noise, shares: [F64], total: F64, count: Int) -> F64 {
  if not (0 < count <= min(peaks.size, shares.size)) { return 0.0 }
  others = chi_square(peaks, noise, shares, total, count - 1)
  predicted = total * shares[count - 1]
  match peaks[count - 1].reading {
    :under_floor if predicted > noise.floor => others + squared_error(predicted, noise.floor, noise)
    :seen(height) if predicted < height or predicted > height =>
      others + squared_error(predicted, height, noise)
    else => others
  }
}

// One peak's term in the chi-square.
pub spec fn term(peak: Peak, noise: Noise, predicted: F64) -> F64 {
  match peak.reading {
    :under_floor if predicted > noise.floor => squared_error(predicted, noise.floor, noise)
    :seen(height) if predicted < height or predicted > height =>
      squared_error(predicted, height, noise)
    else => 0.0
  }
}

// The chi-square grows by each peak's term, and by nothing else.
pub proof fn adds_each_term(peaks: [Peak], noise: Noise, shares: [F64], total: F64, at: Int) {
  require 0 <= at < peaks.size, shares.size == peaks.size

  spec others = chi_square(peaks, noise, shares, total, at)
  spec sum = chi_square(peaks, noise, shares, total, at + 1)
  spec added = term(peaks[at], noise, total * shares[at])
  claim identical(sum, others + added) or (added == 0.0 and identical(sum, others))
}

// How far the predicted heights lie above a reading, or if it's negative, below it.
fn overshoot(reading: Reading, floor: F64, predicted: Range) -> F64 {
  // A peak under the floor counts against just those predictions that are above the floor.
  claim if reading is :under_floor {
    if predicted.low > floor { result > 0.0 } else { result == 0.0 }
  }

  match reading {
    :under_floor if predicted.low > floor => predicted.low - floor
    :seen(height) if predicted.low > height => predicted.low - height
    :seen(height) if predicted.high < height => predicted.high - height
    else => 0.0
  }
}

fn tallest_allowed(reading: Reading, noise: Noise) -> F64 {
  match reading {
    :seen(height) => height
    :under_floor => noise.floor
  }
}

// How far a peak's predicted heights overshoot its reading, at this total.
fn excess(peak: Peak, noise: Noise, share: Range, total: F64) -> F64 {
  overshoot(peak.reading, noise.floor, Range { low: total * share.low, high: total * share.high })
}

fn weight(peak: Peak, noise: Noise) -> F64 {
  1.0 / noise.deviation(tallest_allowed(peak.reading, noise))
}

// What one peak adds to the chi-square, if it's predicted to have this height.
pub fn of_peak(peak: Peak, noise: Noise, predicted: F64) -> F64 {
  claim identical(result, term(peak, noise, predicted))

  over = overshoot(peak.reading, noise.floor, Range.at(predicted))
  if over == 0.0 { return 0.0 }
  error = over * weight(peak, noise)
  error * error
}

// Whether each range is of one value.
spec fn are_exact(shares: [Range]) -> Bool {
  every share in shares { identical(share.low, share.high) }
}

spec fn lows(shares: [Range]) -> [F64] { shares.map(share => share.low) }

pub fn with_total(peaks: [Peak], noise: Noise, shares: [Range], total: F64) -> F64 {
  require shares.size == peaks.size
  claim if are_exact(shares) {
    identical(result, chi_square(peaks, noise, lows(shares), total, shares.size))
  }

  var sum = 0.0
  for i, peak in peaks {
    invariant if are_exact(shares) {
      identical(sum, chi_square(peaks, noise, lows(shares), total, i))
    }

    over = excess(peak, noise, shares[i], total)
    if over == 0.0 { continue }
    error = over * weight(peak, noise)
    sum += error * error
  }

  sum
}

// The highest misfit that rounding alone could make of this one. A misfit's root is the length of
// the peaks' errors. Each of those is off by a few last places of its height, however small the
// error is, and their sum by up to a last place for each peak.
pub fn highest_alike(measured: Measurements, misfit: F64) -> F64 {
  var squared_heights = 0.0
  for peak in measured.peaks {
    height = tallest_allowed(peak.reading, measured.noise) * weight(peak, measured.noise)
    squared_heights += height * height
  }

  last_places = 8.0 * squared_heights.sqrt() + F64(measured.peaks.size) * misfit.sqrt()
  (misfit.sqrt() + last_places * F64.epsilon()).powi(2)
}

// Half the derivative of `with_total` by the total.
fn slope(peaks: [Peak], noise: Noise, shares: [Range], total: F64) -> F64 {
  var sum = 0.0
  for i, peak in peaks {
    over = excess(peak, noise, shares[i], total)
    scale = weight(peak, noise)
    sum += (over * scale) * ((if over > 0.0 { shares[i].low } else { shares[i].high }) * scale)
  }

  sum
}

// The totals at which some peak starts or stops overshooting, in order from 0.
fn corners(peaks: [Peak], noise: Noise, shares: [Range]) -> List<F64> {
  var totals = List<F64>()
  totals.reserve(1 + 2 * peaks.size)
  totals.push(0.0)
  for i, peak in peaks {
    height = tallest_allowed(peak.reading, noise)
    Range { low, high } = shares[i]
    faintest = if low == high { faintest_share } else { faintest_in_bound }
    if low >= faintest { totals.push(height / low) }
    if high >= faintest { totals.push(height / high) }
  }

  totals.sort_by(total => total)
  totals
}

// Finds the total that fits best. The slope never falls, and is a straight line between corners, so
// its zero can be found exactly.
pub fn best(peaks: [Peak], noise: Noise, shares: [Range]) -> Fit {
  require shares.size == peaks.size
  claim if are_exact(shares) {
    identical(result.misfit, chi_square(peaks, noise, lows(shares), result.total, shares.size))
  }

  totals = corners(peaks, noise, shares)
  rising = totals.partition_point(total => slope(peaks, noise, shares, total) < 0.0)
  total = if rising == 0 {
    0.0
  } else if rising == totals.size {
    totals[rising - 1]
  } else {
    (before, after) = (totals[rising - 1], totals[rising])
    (fall, rise) = (-slope(peaks, noise, shares, before), slope(peaks, noise, shares, after))
    before + (after - before) * (fall / (fall + rise))
  }

  Fit { total, misfit: with_total(peaks, noise, shares, total) }
}

// Whether each spectrum's misfit is the chi-square of its own peaks, at its own total.
pub spec fn are_chi_squares(fits: [Fit], measured: Measurements, shares: [F64]) -> Bool {
  shares.size == measured.peaks.size
    and fits.size == measured.spectra.size
    and every i, fit in fits {
      (start, end) = (measured.spectra[i].start, measured.spectra[i].end)
      (peaks, own) = (measured.peaks[start..end], shares[start..end])
      identical(fit.misfit, chi_square(peaks, measured.noise, own, fit.total, own.size))
    }
}

// Fits each spectrum with a total of its own.
pub fn best_for_each(measured: Measurements, shares: [Range]) -> List<Fit> {
  require shares.size == measured.peaks.size
  claim if are_exact(shares) { are_chi_squares(result, measured, lows(shares)) }

  measured.spectra.map(spectrum => {
    (start, end) = (spectrum.start, spectrum.end)
    best(measured.peaks[start..end], measured.noise, shares[start..end])
  })
}

// The totals that keep the misfit within `threshold`, or just the best one if none does.
pub fn totals_within(peaks: [Peak], noise: Noise, shares: [Range], threshold: F64) -> Range {
  require shares.size == peaks.size

  middle = best(peaks, noise, shares).total
  var beyond = middle * 2.0
  while beyond > 0.0 and with_total(peaks, noise, shares, beyond) <= threshold { beyond *= 2.0 }
  Range {
    low: last_within(peaks, noise, shares, threshold, middle, 0.0),
    high: last_within(peaks, noise, shares, threshold, middle, beyond),
  }
}

// The last total, on the way from `start` to `end`, whose misfit is within `threshold`.
fn last_within(
  peaks: [Peak],
  noise: Noise,
  shares: [Range],
  threshold: F64,
  start: F64,
  end: F64,
) -> F64 {
  var inside = start, outside = end
  for _ in 0..50 {
    total = (inside + outside) / 2.0
    if with_total(peaks, noise, shares, total) <= threshold {
      inside = total
    } else {
      outside = total
    }
  }

  inside
}
