import random
import ./bench { Bench, Scan, made_up_trial, usual_noise }
import ./bessel { Bessel, Order }
import ./noise { Noise }
import ./peaks

const searched = Range { low: 0.01, high: 8.0 }
const first_null = 2.404825557695773  // of the carrier, in radians

fn covers(rivals: [Calibration], strength: F64) -> Bool {
  rivals.any(rival => rival.strengths.low <= strength <= rival.strengths.high)
}

// The best fit within a tenth of this strength.
pub fn lowest_near(measured: Measurements, strength: F64) -> Trial {
  polish(measured, [0.9, 1.0, 1.1].map(factor => scoring.trial(measured, strength * factor)), 1)
}

test split_at_ridges {
  [4.0]                          => [(0, 0, 0)]
  [3.0, 2.0, 1.0]                => [(0, 2, 2)]
  [1.0, 1.001, 1.0, 1.001]       => [(0, 0, 3)]
  [1.0, 1.011, 1.0]              => [(0, 0, 1), (1, 2, 2)]
  [9.0, 1.0, 5.0, 4.0, 2.0, 8.0] => [(0, 1, 2), (2, 4, 5)]
  [1.0, 2.0, 0.0]                => [(0, 0, 1), (1, 2, 2)]
}

test "the valleys cover any short profile, and each has its lowest point as its bottom" {
  levels = [0.0, 0.004, 0.012, 0.02, 5.0]
  for code in 0..levels.size.pow(6) {
    misfits = List.filled_by(6, place => levels[code / levels.size.pow(place) % levels.size])
    found = split_at_ridges(misfits)
    var reached = 0
    for (left, bottom, right) in found {
      expect left == reached and left <= bottom <= right
      expect misfits[left..right + 1].all(misfit => misfit >= misfits[bottom])
      reached = right
    }

    expect reached == 5

    // Two bottoms have a ridge between them, and the dips in one valley don't.
    for i in 1..found.size {
      expect misfits[found[i].0] - max(misfits[found[i - 1].1], misfits[found[i].1]) >= 0.01
    }

    for (left, bottom, right) in found {
      for at in left..=right {
        between = misfits[min(at, bottom)..max(at, bottom) + 1]
        expect between.all(misfit => misfit - misfits[at] < 0.01)
      }
    }
  }
}

test "a full sweep leaves one calibration" {
  measured = Bench { strength: 0.75 }.measure([0.5, 1.3, 2.0, 3.1], [0, 1, 2])
  [only] = find(measured, searched).rivals else panic("expected one calibration")
  expect only.best.strength.is_near(0.75, 1e-7) and only.best.fits[0].total.is_near(1000.0, 1e-3)
  for side in [only.strengths.low, only.strengths.high] {
    expect scoring.trial(measured, side).misfit.is_near(9.0, 1e-6)
  }
}

test "a carrier that vanishes leaves a rival at each of its nulls" {
  measured = Bench { strength: first_null / 2.0 }.measure([0.0, 2.0], [0])
  rivals = find(measured, searched).rivals
  expect rivals.size == 5
  for null in [first_null, 5.52008, 8.65373, 11.79153, 14.93092] {
    expect covers(rivals, null / 2.0)
  }
}

test "twins on either side of a null are both found, however close" {
  gap = each(1e-2, 1e-4, 1e-6)
  noise = Noise { floor: gap * gap, background: gap * gap / 3.0, scatter: 0.02 }
  measured = Bench { strength: first_null - gap, noise }.measure([0.0, 1.0], [0])
  rivals = find(measured, Range { low: 0.01, high: 4.0 }).rivals
  expect rivals.size == 2
  expect covers(rivals, first_null - gap) and covers(rivals, first_null + gap)
  expect not covers(rivals, first_null)
}

test "an upper limit rules out the rivals that would exceed it" {
  bench = Bench { strength: 0.6 }
  expect find(bench.measure([2.0], [0, 1]), searched).rivals.size > 5
  expect bench.height(2.0, 4) < bench.noise.floor
  expect find(bench.measure([2.0], [0, 1, 4, 5, 6]), searched).rivals.size == 1
}

test "a better fit comes first, though it's only slightly better and has the lower Vpi" {
  // The carrier can't tell the two sides of its null apart, and a rough sideband leans to one.
  carrier = Bench { strength: 2.6 }.measure([0.0, 1.0], [0])
  rough = Noise { floor: 3.0, background: 1.0, scatter: 0.05 }
  sideband = Bench { strength: 2.6 }.measure([0.72], [1])
  rivals =
    find(Measurements(carrier.peaks + sideband.peaks, rough), Range { low: 1.0, high: 3.0 }).rivals
  [first, second] = rivals.map(rival => rival.best) else panic("expected twins")
  expect first.strength > second.strength and first.misfit + 0.02 < second.misfit < 0.5
}

test "one peak fits any strength, and is one wide calibration" {
  weak = Range { low: 0.01, high: 2.0 }
  rivals = find(Bench { strength: 0.6 }.measure([1.0], [1]), weak).rivals
  expect rivals.map(rival => rival.strengths) == [weak]
}

test "rounding makes no rivals, though the stated noise is smaller than it" {
  noise = Noise { floor: 3.0, background: 1.0, scatter: 0.0 }
  weak = Range { low: 0.01, high: 2.0 }
  measured = Bench { strength: 0.6, total: 1e30, noise }.measure([1.0], [1])
  expect find(measured, weak).rivals.size == 1

  // No light can be in a sideband at 0 V, so this adds a huge misfit at every strength.
  impossible = peaks.Peak { volts: 0.0, order: 1, reading: :seen(1e20) }
  expect find(Measurements(measured.peaks + [impossible], noise), weak).rivals.size == 1
}

// The misfit from its definition, with each spectrum's total found by a ternary search.
fn plain_misfit(measured: Measurements, strength: F64) -> F64 {
  measured.spectra.sum(spectrum => {
    plain_least(measured.peaks[spectrum.start..spectrum.end], measured.noise, strength)
  })
}

fn plain_least(own: [peaks.Peak], noise: Noise, strength: F64) -> F64 {
  amplitudes = Bessel.jn(own.map(peak => peak.order.abs()), own.map(peak => strength * peak.volts))

  var low = -10.0, high = 60.0
  for _ in 0..60 {
    third = (high - low) / 3.0
    first = plain_chi_square(own, noise, amplitudes, (low + third).exp())
    second = plain_chi_square(own, noise, amplitudes, (high - third).exp())
    if first < second { high -= third } else { low += third }
  }

  plain_chi_square(own, noise, amplitudes, low.exp())
}

fn plain_chi_square(own: [peaks.Peak], noise: Noise, amplitudes: [F64], total: F64) -> F64 {
  Noise { floor, background, scatter } = noise
  var sum = 0.0
  for i, peak in own {
    predicted = total * amplitudes[i] * amplitudes[i]
    (height, miss) = match peak.reading {
      :seen(seen) => (F64(seen), predicted - seen)
      :under_floor => (F64(floor), max(predicted - floor, 0.0))
    }

    sum += miss * miss / (background * background + scatter * scatter * height * height)
  }

  sum
}

type Plan = carrier_only | one_spectrum | sidebands_only | sweep

test "the calibrations cover just what a plain scan accepts" (plan: Plan, seed: u8, step: u8) {
  set_time_limit(120s)
  bench = Bench { strength: 0.3 + F64(step) / 100.0, seed: Int(seed) }
  measured = match plan {
    :carrier_only => bench.measure([0.0, 1.0, 2.0], [0])
    :one_spectrum => bench.measure([2.0], [0, 1, 2])
    :sidebands_only => bench.measure([0.7, 2.0], [1, 2])
    :sweep => bench.measure([0.5, 1.1, 2.0], [0, 1])
  }

  check_against_plain_scan(measured)
}

// A power from a quarter of the usual one to four times it.
fn drifted(level: u8) -> F64 { F64(2).pow(F64(level) / 64.0 - 2.0) }

test "with drifting power, the calibrations cover just what a plain scan accepts" (
  plan: Plan,
  seed: u8,
  step: u8,
  levels: [u8; 3],
) {
  set_time_limit(120s)
  scans = List.filled_by(if plan is :one_spectrum { 1 } else { 3 }, i => {
    (power, volts) = (drifted(levels[i]), [2.0, 0.5, 1.1][i])
    match plan {
      :carrier_only => Scan { power, voltages: [0.0, volts], orders: [0] }
      :one_spectrum => Scan { power, voltages: [volts], orders: [0, 1, 2] }
      :sidebands_only => Scan { power, voltages: [volts], orders: [1, 2] }
      :sweep => Scan { power, voltages: [volts], orders: [0, 1] }
    }
  })

  bench = Bench { strength: 0.3 + F64(step) / 100.0, seed: Int(seed) }
  check_against_plain_scan(bench.measure_drifting(scans))
}

fn check_against_plain_scan(measured: Measurements) {
  findings = find(measured, Range { low: 0.05, high: 5.0 })
  best = findings.rivals[0].best
  expect (plain_misfit(measured, best.strength) - best.misfit).abs() < 1e-3
  for point in 0..990 {
    strength = 0.051 + F64(point) / 200.0
    misfit = plain_misfit(measured, strength)
    expect misfit > best.misfit - 0.011  // The order of rivals goes by two decimal places.
    if (misfit - findings.threshold).abs() > 0.01 {
      expect covers(findings.rivals, strength) == (misfit < findings.threshold)
    }
  }
}

// Two readings of one order at close voltages, near one of its nulls. The null is from a
// five-hundredth of their gap to two gaps away from their midpoint, on either side.
data Hunt { null: u8, closeness: u8, distance: u8, is_above: Bool, is_precise: Bool }

const nulls: List<(Order, F64)> = [(0, first_null), (0, 5.5200781), (1, 3.831706), (2, 5.1356223)]

// With `powers`, the two readings are taken at each of them, as spectra.
fn Hunt.finds_the_truth(self, powers: [F64] = []) -> Bool {
  (order, null) = nulls[@null % nulls.size]
  gap = 0.0001 * F64(2).powi(@closeness % 10)
  distance = gap * F64(2).pow(F64(@distance) / 25.5 - 9.0)
  floor = 10.0 * gap * gap
  bench = Bench {
    strength: null / (1.0 + if @is_above { distance } else { -distance }),
    noise: Noise {
      floor,
      background: floor / 3.0,
      scatter: if @is_precise { 0.001 } else { 0.02 },
    },
  }

  voltages: List<F64> = [1.0 - gap / 2.0, 1.0 + gap / 2.0]
  measured = if powers.is_empty() {
    bench.measure(voltages, [order])
  } else {
    bench.measure_drifting(powers.map(power => Scan { power, voltages, orders: [order] }))
  }

  covers(find(measured, Range { low: null - 0.7, high: null + 0.7 }).rivals, bench.strength)
}

test "a strength that fits exactly is found, however close the voltages and a null are" (
  hunt: Hunt,
) {
  set_time_limit(120s)
  expect hunt.finds_the_truth()
}

test "with drifting power, an exact fit is found however close the voltages and a null are" (
  hunt: Hunt,
  level: u8,
) {
  set_time_limit(120s)
  expect hunt.finds_the_truth([drifted(level), 1.0])
}

// One peak that's read once or several times, and another that has vanished at 1 V. The search may
// end on either side of the null, and inside the stretch that hides the peak.
data Vanishing {
  null: u8,
  is_beside_sideband: Bool,  // Otherwise the peak that's seen is the carrier at 0 V.
  repeats: u8,
  faintness: u8,
  precision: u8,
  below: u8,
  above: u8,
}

fn Vanishing.measure(self) -> Measurements {
  (order, _) = nulls[@null % nulls.size]
  floor = 20.0 * F64(10).pow(-F64(@faintness) / 50.0)
  (background, scatter) =
    [(floor / 3.0, 0.02), (floor / 3.0, 0.0), (1.0, 0.02), (floor / 1e4, 0.0)][@precision % 4]
  noise = Noise { floor, background, scatter }
  (volts, seen): (F64, Order) = if @is_beside_sideband { (1.0, order + 1) } else { (0.0, 0) }
  readings = List.filled_by(1 + Int(@repeats % 4), i => {
    peaks.Peak { volts, order: seen, reading: :seen(987.6 + 0.7 * F64(i) * noise.deviation(987.6)) }
  })

  Measurements(readings + [peaks.Peak { volts: 1.0, order, reading: :under_floor }], noise)
}

// Whether the last peak is under the floor when the others, which are all one peak, fit their best.
// All such strengths have the same misfit, and no other does as well.
fn hides_last_peak(measured: Measurements, strength: F64) -> Bool {
  (seen, unseen) = (measured.peaks[0], measured.peaks[measured.peaks.size - 1])
  var sum = 0.0, weights = 0.0
  for peak in measured.peaks {
    if peak.reading is :seen(height) {
      sum += height / measured.noise.deviation(height).powi(2)
      weights += 1.0 / measured.noise.deviation(height).powi(2)
    }
  }

  amplitudes =
    Bessel.jn([seen.order, unseen.order], [strength * seen.volts, strength * unseen.volts])
  sum / weights * (amplitudes[1] / amplitudes[0]).powi(2) <= measured.noise.floor
}

// The last strength that hides that peak, on the way from its null to the end of the search.
fn last_hiding(measured: Measurements, null: F64, end: F64) -> F64 {
  var inside = null, outside = end
  for _ in 0..60 {
    strength = (inside + outside) / 2.0
    if hides_last_peak(measured, strength) { inside = strength } else { outside = strength }
  }

  inside
}

test "a stretch that fits equally well gives its middle, which fits as well as the rest of it" (
  vanishing: Vanishing,
) {
  set_time_limit(120s)
  measured = vanishing.measure()
  (_, null) = nulls[vanishing.null % nulls.size]
  tried = Range {
    low: null - 0.7 * F64(2).pow(-F64(vanishing.below) / 30.0),
    high: null + 0.6 * F64(2).pow(-F64(vanishing.above) / 30.0),
  }

  (low, high) = (last_hiding(measured, null, tried.low), last_hiding(measured, null, tried.high))
  [only] = find(measured, tried).rivals else panic("expected one calibration")
  expect only.best.strength.is_near((low + high) / 2.0, 1e-4 * (high - low))
  expect only.best == scoring.trial(measured, only.best.strength)
  expect only.best.misfit.is_near(scoring.trial(measured, null).misfit, 1e-5)
}

test "thousands of readings are level too, though their sum has more rounding" {
  readings = List.filled_by(2000, i => {
    peaks.Peak { volts: 1.0, order: 1, reading: :seen(if i % 2 == 0 { 100.0 } else { 300.0 }) }
  })

  [only] = find(Measurements(readings, usual_noise), Range { low: 1.0, high: 1.2 }).rivals
    else panic("expected one calibration")
  expect only.best.strength.is_near(1.1, 1e-9)
}

// Order 10 is only over the floor where the carrier that was seen is very near its null.
test "a ridge that the profile stepped over ends a level stretch, if the middle is on it" {
  measured = Bench { strength: 1.0 }.measure([1.0], [0, 10])
  ends = [first_null - 0.2, first_null + 0.2].map(strength => scoring.trial(measured, strength))
  (side, expected) = each((0, first_null - 0.1), (1, first_null + 0.1))
  middle = middle_of_level(measured, ends, ends[side])
  expect middle.strength.is_near(expected, 1e-4) and middle.misfit < 1e-20
}

test "a dip with one lowest point keeps it, at an end of the search too" (seed: u8, start: u8) {
  measured = Bench { strength: 0.9, seed: Int(seed) }.measure([0.0, 1.0, 2.0], [0])
  tried = Range { low: 0.8 + F64(start) / 1000.0, high: 0.85 + F64(start) / 1000.0 }
  profile = search.profile(measured, tried)
  at = profile.find_min_by(point => point.misfit) else panic("a profile has trials")
  expect find(measured, tried).rivals[0].best == polish(measured, profile, at)
}

// The misfit rises as the fourth power of the strength, and is under 1e-7 for a long way.
test "a dip that's very flat isn't taken for a level one" {
  measured = Bench { strength: 0.0 }.measure([0.0, 1.0], [0])
  weakest = each(3e-3, 3e-6, 3e-12)
  expect find(measured, Range { low: weakest, high: 2.0 }).rivals[0].best.strength == weakest
}

test "a peak under the floor counts only against the fits that predict a taller one" (
  seed: u8,
  order: u8,
  tenths: u8,
) {
  set_time_limit(120s)
  weak = Range { low: 0.01, high: 2.6 }
  before = Bench { strength: 0.92, seed: Int(seed) }.measure([0.0, 2.2], [0])
  limit = peaks.Peak { volts: F64(tenths % 23) / 10.0, order: order % 12, reading: :under_floor }
  after = Measurements(before.peaks + [limit], before.noise)
  kept = find(after, weak).rivals
  for rival in find(before, weak).rivals {
    Trial { strength, fits, misfit } = rival.best
    predicted = Bench { strength, total: fits[0].total }.height(limit.volts, limit.order)
    rescored = scoring.trial(after, strength).misfit
    if predicted <= before.noise.floor {
      expect rescored.is_near(misfit, 1e-9) and covers(kept, strength)
    } else {
      expect rescored > misfit
    }
  }
}

test "the true strength survives nearly every noisy sweep" {
  missed = List.filled_by(100, seed => {
    bench = Bench { strength: 0.2 + F64(seed) / 30.0, seed }
    not covers(find(bench.measure([0.6, 1.0, 2.0], [0, 1, 2]), searched).rivals, bench.strength)
  })

  expect missed.count(is_missed => is_missed) <= 2
}

// A spectrum at any of 31 voltages, with from a thousandth to a billion times the usual power.
data Shot { volts: u8, power: u8, orders: u8 }

fn Shot.scan(self) -> Scan {
  Scan {
    power: F64(10).pow(F64(@power) / 21.25 - 3.0),
    voltages: [F64(@volts % 31) / 10.0],
    orders: List.filled_by(1 + Int(@orders % 4), n => n + Int(@orders / 4 % 3)),
  }
}

test "no change of power makes a poor fit, or loses the true strength" (
  shots: [Shot; 4],
  step: u8,
) {
  set_time_limit(120s)
  bench = Bench { strength: 0.3 + F64(step) / 100.0 }
  usual = Scan { power: 1.0, voltages: [1.0], orders: [0, 1] }
  measured = bench.measure_drifting(shots.map(shot => shot.scan()) + [usual])
  rivals = find(measured, Range { low: 0.05, high: 3.0 }).rivals
  expect covers(rivals, bench.strength)
  expect not judging.is_poor_fit(measured, rivals[0].best)
}

test "noisy sweeps whose power drifts by 5% are seldom poor fits, and keep the true strength" {
  set_time_limit(120s)
  var poor = 0, lost = 0, rng = random.new(1)
  for seed in 0..100 {
    scans = [0.5, 1.2, 2.0, 3.1].map(volts => {
      Scan { power: 1.0 + 0.05 * rng.normal(), voltages: [volts], orders: [2, 1, 0, 1, 2] }
    })

    measured = Bench { strength: 0.924, seed }.measure_drifting(scans)
    rivals = find(measured, searched).rivals
    if judging.is_poor_fit(measured, rivals[0].best) { poor += 1 }
    if not covers(rivals, 0.924) { lost += 1 }
  }

  expect poor <= 1 and lost <= 2
}

// The depth at which a high order's share first reaches this one.
fn depth_for(order: Order, share: F64) -> F64 {
  var low = 0.0, high = F64(order)
  for _ in 0..60 {
    depth = (low + high) / 2.0
    if bessel.shares(order, [depth])[0] < share { low = depth } else { high = depth }
  }

  high
}

// Two peaks that have the same share at 1 rad/V, and are equally tall.
fn finds_faint_fit(orders: [Order; 2], share: F64) -> Bool {
  readings = orders.map(order => {
    peaks.Peak { volts: depth_for(order, share), order, reading: :seen(100.0) }
  })

  covers(find(Measurements(readings, usual_noise), Range { low: 0.01, high: 1.3 }).rivals, 1.0)
}

test "an exact fit is found however little of the light its peaks have" (
  lower: u8,
  higher: u8,
  faintness: u8,
) {
  set_time_limit(120s)
  expect finds_faint_fit(
    [20 + Int(lower), 300 + Int(higher)],
    F64(10).pow(-3.0 - F64(faintness) * 0.38),
  )
}

test "an exact fit is found right beside shares that are too faint to choose a total" {
  expect finds_faint_fit([each(20, 50), each(300, 500)], each(1.01e-100, 1.5e-100))
}
