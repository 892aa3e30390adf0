import ./bench { Bench, Scan, made_up_trial, usual_noise }
import ./peaks { Peak }

const searched = Range { low: 0.01, high: 2.6 }
const usual_generator = Generator { step: 0.05, limit: 5 }

fn around(expected: F64, reach: F64) -> Forecast {
  Forecast { expected, range: Range { low: expected - reach, high: expected + reach } }
}

test "a pair is apart only if its forecasts don't touch" {
  expect merit([around(50.0, 5.0), around(10.0, 5.0)])
    == Merit { pairs_apart: 1, least_clearance: 4.0 }
  expect merit([around(10.0, 5.0), around(20.0, 5.0)])
    == Merit { pairs_apart: 0, least_clearance: 1.0 }
  expect merit([around(10.0, 1.0), around(30.0, 25.0), around(50.0, 1.0)]).pairs_apart == 1
  expect merit([around(3.0, 2.0), around(3.0, 2.0), around(50.0, 1.0)])
    == Merit { pairs_apart: 2, least_clearance: 0.0 }
}

test next_setting {
  0, 5000    => 1
  200, 5000  => 201
  399, 5000  => 400
  400, 5000  => 402
  1000, 5000 => 1005
  1000, 1002 => 1002
}

test "whichever rival is right, the proposed peak leaves just that one" {
  measured = Bench { strength: 0.92 }.measure([0.0, 2.2], [0])
  findings = calibration.find(measured, searched)
  proposal = propose(measured, findings, usual_generator)
  expect findings.rivals.size == 3 and proposal.merit.pairs_apart == 3
  :peak(order, heights) = proposal.choice else panic("expected one peak")
  for index, truth in findings.rivals {
    bench = Bench { strength: truth.best.strength, total: truth.best.fits[0].total }
    height = bench.height(F64(proposal.volts), order)
    forecast = heights[index].range
    expect forecast.low <= max(height, measured.noise.floor) <= forecast.high

    new = Peak { volts: F64(proposal.volts), order, reading: measured.noise.reading(height) }
    left = calibration.find(Measurements(measured.peaks + [new], measured.noise), searched).rivals
    expect left.size == 1 and left[0].best.strength.is_near(truth.best.strength, 1e-4)
  }
}

test "rivals that differ only under the floor aren't said to be apart" {
  measured = Bench { strength: 0.92 }.measure([0.0, 2.2], [0])
  findings = calibration.find(measured, searched)
  proposal = propose(measured, findings, Generator { step: 0.01, limit: 0.025 })
  expect proposal.merit.pairs_apart == 0 and proposal.volts <= 0.02
}

test "a generator with very many steps is searched quickly" {
  measured = Bench { strength: 0.92 }.measure([0.0, 2.2], [0])
  finest = Generator { step: 0.000000001, limit: 9_000_000_000 }
  expect propose(measured, calibration.find(measured, searched), finest).merit.pairs_apart == 3
}

test "an order in the file is proposed if it does better than those near the carrier" {
  // Order 6 is dark at 0.3 V for every rival, so it only says that the instrument reaches it.
  carrier = Bench { strength: 0.92 }.measure([0.0, 2.2], [0])
  dark = Peak { volts: 0.3, order: each(6, -6), reading: :under_floor }
  wide = Measurements(carrier.peaks + [dark], carrier.noise)
  findings = calibration.find(carrier, searched)
  generator = Generator { step: 5, limit: 5 }
  expect propose(carrier, findings, generator).choice is :peak(0..=2, _)
  expect propose(wide, findings, generator).choice is :peak(6, _)
}

// The merit from its definition, by looking at every pair of forecasts.
fn plain_merit(forecasts: [Forecast]) -> (Int, F64) {
  var apart = 0, least = F64.infinity()
  for i, a in forecasts {
    for j, b in forecasts {
      if a.range.high < b.range.low { apart += 1 }
      is_next =
        a.expected <= b.expected and not forecasts.any(c => a.expected < c.expected < b.expected)
      if i != j and is_next {
        reach = (a.range.high - a.expected) + (b.expected - b.range.low)
        least = min(least, (b.expected - a.expected) / reach)
      }
    }
  }

  (apart, least)
}

// A carrier with and without the drive, which leaves rivals, and one more peak at a low voltage.
data Survey { strength: u8, order: u8, seed: u8 }

fn Survey.measure(self) -> Measurements {
  bench = Bench { strength: 0.8 + F64(@strength) / 150.0, seed: Int(@seed) }
  faint = Peak { volts: 0.01, order: 3 + @order % 6, reading: :under_floor }
  Measurements(bench.measure([0.0, 2.2], [0]).peaks + [faint], bench.noise)
}

test "no step and order do better than the proposal" (survey: Survey, step: u8, steps: u16) {
  set_time_limit(120s)
  measured = survey.measure()
  findings = calibration.find(measured, searched)
  last_step = Int(steps) % 401  // Up to here, 0.5% is less than two steps.
  size = Volts.units((Int(step) + 10) * 1_000_000)
  proposal = propose(measured, findings, Generator { step: size, limit: size * last_step + 0.001 })

  :peak(chosen, heights) = proposal.choice else panic("expected one peak")
  outlines = outlines_at_fitted_totals(measured, findings)
  expect heights == forecast_heights(outlines, F64(proposal.volts), chosen, measured.noise)
  proposed = plain_merit(heights)
  expect proposal.merit.pairs_apart == proposed.0
  for setting in 0..=last_step {
    for order in [0, 1, 2, measured.peaks[2].order] {
      expect plain_merit(forecast_heights(outlines, F64(size * setting), order, measured.noise))
        <= proposed
    }
  }
}

// The least and greatest heights that fits of this strength predict for the proposed peak.
fn predicted(measured: Measurements, findings: Findings, next: Proposal, strength: F64) -> Range {
  :peak(order, _) = next.choice else panic("expected one peak")
  totals = scoring.totals_within(measured, strength, findings.threshold)
  heights = totals.times(Bench { strength, total: 1.0 }.height(F64(next.volts), order))
  Range {
    low: max(heights.low, measured.noise.floor),
    high: max(heights.high, measured.noise.floor),
  }
}

// Totals are only sampled, so the whole allowance for noise is only owed where they are.
fn check_forecasts(measured: Measurements) {
  findings = calibration.find(measured, searched)
  proposal = propose(measured, findings, usual_generator)
  for index, rival in findings.rivals {
    forecast = proposal.choice.forecasts()[index].range
    for part in 0..=10 {
      strength =
        rival.strengths.low + (rival.strengths.high - rival.strengths.low) * F64(part) / 10.0
      heights = predicted(measured, findings, proposal, strength)
      expect forecast.low <= heights.low and heights.high <= forecast.high
    }

    for strength in [rival.strengths.low, rival.best.strength, rival.strengths.high] {
      Range { low, high } = predicted(measured, findings, proposal, strength)
      expect forecast.low <= low - 2.0 * measured.noise.deviation(low) + 1e-9
      expect forecast.high >= high + 2.0 * measured.noise.deviation(high) - 1e-9
    }
  }
}

test "a forecast holds what any fit in its rival's range predicts" (survey: Survey) {
  set_time_limit(120s)
  check_forecasts(survey.measure())
}

test "a forecast holds its rival's predictions where the greatest total lies between two samples" {
  check_forecasts(Survey { strength: 8, order: 0, seed: 10 }.measure())
}

fn rounded_percentages(first: Forecast, second: Forecast) -> List<F64> {
  paired = forecast_percentage(first, second, 3.0)
  [paired.range.low, paired.expected, paired.range.high].map(percent => percent.round_to(9))
}

test "a percentage runs between opposite ends of two ranges, which start at 0 under the floor" {
  expect rounded_percentages(around(30.0, 10.0), around(70.0, 10.0)) == [20.0, 30.0, 40.0]
  expect rounded_percentages(around(5.0, 2.0), around(95.0, 2.0)) == [3.0, 5.0, 7.0]
  expect rounded_percentages(around(4.0, 2.0), around(96.0, 2.0)) == [0.0, 4.0, 6.0]
  expect rounded_percentages(around(96.0, 2.0), around(4.0, 2.0)) == [94.0, 96.0, 100.0]
  expect rounded_percentages(around(3.0, 2.0), around(3.0, 2.0)) == [0.0, 50.0, 100.0]
}

const two_peaks = Scan { power: 1.0, voltages: [2.2], orders: [0, 1] }

test "whichever rival is right, the proposed pair leaves just that one, at another power too" {
  measured = Bench { strength: 0.92 }.measure_drifting([two_peaks])
  findings = calibration.find(measured, searched)
  proposal = propose(measured, findings, usual_generator)
  expect findings.rivals.size == 3 and proposal.merit.pairs_apart == 3
  (volts, index) = (F64(proposal.volts), each(0..3))
  :pair(lower, higher, percentages) = proposal.choice else panic("expected a pair")
  orders: List<Order> = [lower, higher]
  truth = findings.rivals[index].best
  bench = Bench { strength: truth.strength, total: truth.fits[0].total }
  heights = orders.map(order => bench.height(volts, order))
  forecast = percentages[index].range
  expect forecast.low <= 100.0 * heights[0] / heights.sum() <= forecast.high

  new = Scan { power: each(0.7, 1.0, 30.0), voltages: [volts], orders }
  left = calibration.find(bench.measure_drifting([two_peaks, new]), searched).rivals
  expect left.size == 1 and left[0].best.strength.is_near(truth.strength, 1e-4)
}

test "a tie between pairs goes to the lowest voltage above 0, and the lowest orders" {
  measured = Bench { strength: 0.92 }.measure_drifting([two_peaks])
  found = calibration.find(measured, searched)
  twins = Findings { ..found, rivals: List.filled(2, found.rivals[0]) }
  proposal = propose(measured, twins, usual_generator)
  expect proposal.volts == 0.05 and proposal.choice is :pair(0, 1, _)
}

test "a pair is only proposed at 0 V if there's no other voltage to try" {
  measured = Bench { strength: 0.92 }.measure_drifting([two_peaks])
  (highest, volts) = each((0.049, Volts(0)), (0.05, Volts(0.05)))
  generator = usual_generator.up_to(highest)
  expect propose(measured, calibration.find(measured, searched), generator).volts == volts
}

test "a single peak may be proposed at 0 V" {
  // These rivals have different totals, which the undriven carrier shows best.
  measured = Bench { strength: 0.92 }.measure([2.2], [0, 1])
  generator = Generator { step: 0.01, limit: 0.05 }
  expect propose(measured, calibration.find(measured, searched), generator).volts == 0
}

// One peak's lowest, expected and highest heights at a fixed total, with the usual floor of 3.
fn plain_heights(rival: Calibration, total: F64, volts: F64, order: Order) -> [F64; 3] {
  (low, best, high) = (rival.strengths.low, rival.best.strength, rival.strengths.high)
  depths =
    [low, (low + best) / 2.0, best, (best + high) / 2.0, high].map(strength => strength * volts)
  amplitudes = Bessel.jn(List.filled(5, order), depths)
  var least = F64.infinity(), most = 3.0
  for i in 0..4 {
    shares = bessel.loose_share_between(amplitudes[i], amplitudes[i + 1], depths[i + 1] - depths[i])
    least = min(least, total * shares.low)
    most = max(most, total * shares.high)
  }

  least -= 2.0 * usual_noise.deviation(least)
  most += 2.0 * usual_noise.deviation(most)
  [if least < 3.0 { 0.0 } else { least }, max(total * amplitudes[2].powi(2), 3.0), most]
}

fn plain_pair(rival: Calibration, total: F64, volts: F64, orders: (Order, Order)) -> Forecast {
  (a, b) =
    (plain_heights(rival, total, volts, orders.0), plain_heights(rival, total, volts, orders.1))
  Forecast {
    expected: 100.0 * a[1] / (a[1] + b[1]),
    range: Range { low: 100.0 * a[0] / (a[0] + b[2]), high: 100.0 * a[2] / (a[2] + b[0]) },
  }
}

test "no step and pair of orders do better than the proposed pair" (
  survey: Survey,
  power: u8,
  steps: u8,
) {
  set_time_limit(120s)
  bench = Bench { strength: 0.8 + F64(survey.strength) / 150.0, seed: Int(survey.seed) }
  measured = bench.measure_drifting([two_peaks, Scan { ..two_peaks, power: F64(power) / 100.0 }])
  findings = calibration.find(measured, searched)
  step = Volts(0.02)
  proposal = propose(measured, findings, Generator { step, limit: step * Int(steps) + 0.001 })
  :pair(lower, higher, percentages) = proposal.choice else panic("expected a pair")
  total = findings.rivals.flat_map(rival => rival.best.fits.map(fit => fit.total)).min()
    else panic("expected a spectrum")
  for i, forecast in percentages {
    plain = plain_pair(findings.rivals[i], total, F64(proposal.volts), (lower, higher))
    expect forecast.expected.is_near(plain.expected, 1e-9)
    expect forecast.range.low.is_near(plain.range.low, 1e-9)
    expect forecast.range.high.is_near(plain.range.high, 1e-9)
  }

  (pairs_apart, least_clearance) = plain_merit(percentages)
  expect percentages.size == findings.rivals.size and proposal.merit.pairs_apart == pairs_apart
  pairs: List<(Order, Order)> = [(0, 1), (0, 2), (1, 2)]
  expect (proposal.volts == 0) == (steps == 0)
  for setting in min(1, Int(steps))..=Int(steps) {
    for orders in pairs {
      forecasts =
        findings.rivals.map(rival => plain_pair(rival, total, F64(step * setting), orders))
      expect plain_merit(forecasts) <= (pairs_apart, least_clearance + 1e-9)
    }
  }
}

fn with_total(rival: Calibration, total: F64) -> Calibration {
  Calibration { ..rival, best: made_up_trial(rival.best.strength, total, rival.best.misfit) }
}

test "only the least of the rivals' totals matters to a pair" (survey: Survey, levels: [u8; 4]) {
  set_time_limit(120s)
  bench = Bench { strength: 0.8 + F64(survey.strength) / 150.0, seed: Int(survey.seed) }
  measured = bench.measure_drifting([two_peaks])
  found = calibration.find(measured, searched)
  totals = levels.map(level => 6.0 * F64(10).pow(F64(level) / 64.0))
  least = totals.min() else panic("expected a total")

  // The last rival is the first again, but for its total.
  uneven = List.filled_by(4, i => with_total(found.rivals[i % 3 % found.rivals.size], totals[i]))
  even = uneven.map(rival => with_total(rival, least))
  proposal = propose(measured, Findings { ..found, rivals: uneven }, usual_generator)
  expect proposal.choice.forecasts()[0] == proposal.choice.forecasts()[3]
  expect proposal == propose(measured, Findings { ..found, rivals: even }, usual_generator)
}
