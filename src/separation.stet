// Chooses the one further peak whose height would best tell rival calibrations apart. If the power
// drifts between spectra, one height says nothing, so it chooses two peaks to compare.
import ./bessel { Bessel, Order, Range }
import ./calibration { Calibration, Findings }
import ./generator { Generator, Volts }
import ./noise { Noise }
import ./peaks { Measurements }
import ./scoring

// A forecast allows this many standard deviations of noise on each side. So a reading in the middle
// of one raises the chi-square of a rival that's clear of it by about 16 or more.
const allowed_deviations = 2.0

// Each setting that's tried is higher than the last by at most this part of it, or else by one
// step.
const fineness = 200

// What the new peak would read if one calibration were right, with its range and the noise allowed
// for. All heights under the floor look alike, so they count as the floor. If the peak is paired
// with another, its heights are percentages of their sum.
pub data Forecast { expected: F64, heights: Range }

pub data Proposal {
  volts: Volts,
  order: Order,
  paired_with: Order? = none,  // A higher order, to measure at the same power.
  forecasts: List<Forecast>,   // One for each rival.
  pairs_apart: Int,            // How many pairs of forecasts don't overlap.
}

// Five strengths across a calibration's range, and the totals that fit at each.
data Outline { best_total: F64, strengths: [F64; 5], totals: List<Range> }

// If the power drifts, a new spectrum's total isn't known, and won't depend on which rival is
// right. So all of them get the lowest that any has had so far.
fn outline_all(measured: Measurements, findings: Findings) -> List<Outline> {
  least_total =
    findings.rivals.map(rival => rival.best.lowest_total()).min() else panic("there's a rival")
  findings.rivals.map(rival => {
    (low, best, high) = (rival.strengths.low, rival.best.strength, rival.strengths.high)
    strengths = [low, (low + best) / 2.0, best, (best + high) / 2.0, high]
    if measured.is_labeled() {
      Outline { best_total: least_total, strengths, totals: List.filled(5, Range.at(least_total)) }
    } else {
      totals =
        strengths.map(strength => scoring.totals_within(measured, strength, findings.threshold))
      Outline { best_total: rival.best.lowest_total(), strengths, totals }
    }
  })
}

// `amplitudes` are the new peak's, at each of the outline's strengths.
fn Outline.forecast(self, volts: F64, amplitudes: [F64], noise: Noise) -> Forecast {
  expected = @best_total * amplitudes[2] * amplitudes[2]
  var heights = Range.at(expected)
  for i in 0..4 {
    depth_apart = (@strengths[i + 1] - @strengths[i]) * volts
    shares = bessel.loose_share_between(amplitudes[i], amplitudes[i + 1], depth_apart)
    totals = @totals[i].union(@totals[i + 1])
    heights = heights.union(Range { low: totals.low * shares.low, high: totals.high * shares.high })
  }

  (low, high) = (max(heights.low, noise.floor), max(heights.high, noise.floor))
  Forecast {
    expected: max(expected, noise.floor),
    heights: Range {
      low: low - allowed_deviations * noise.deviation(low),
      high: high + allowed_deviations * noise.deviation(high),
    },
  }
}

fn forecast_all(outlines: [Outline], volts: F64, order: Order, noise: Noise) -> List<Forecast> {
  var depths = List<F64>()
  for rival in outlines {
    for strength in rival.strengths { depths.push(strength * volts) }
  }

  amplitudes = Bessel.jn(List.filled(depths.size, order), depths)
  List.filled_by(
    outlines.size,
    i => outlines[i].forecast(volts, amplitudes[5 * i..5 * i + 5], noise),
  )
}

// Written this way, rounding can't make a taller `first` or a shorter `second` give less.
fn percent_of_sum(first: F64, second: F64) -> F64 { 100.0 / (1.0 + second / first) }

// A peak that may be under the floor may be as low as 0.
fn Forecast.lowest(self, floor: F64) -> F64 {
  if @heights.low < floor { 0.0 } else { @heights.low }
}

fn Forecast.beside(self, second: Forecast, floor: F64) -> Forecast {
  Forecast {
    expected: percent_of_sum(@expected, second.expected),
    heights: Range {
      low: percent_of_sum(@lowest(floor), second.heights.high),
      high: percent_of_sum(@heights.high, second.lowest(floor)),
    },
  }
}

// A peak that could be proposed, alone or as the first of a pair.
data Choice { order: Order, paired_with: Order? }

fn Choice.forecasts(self, outlines: [Outline], volts: F64, noise: Noise) -> List<Forecast> {
  firsts = forecast_all(outlines, volts, @order, noise)
  second_order = @paired_with else return firsts
  seconds = forecast_all(outlines, volts, second_order, noise)
  List.filled_by(outlines.size, i => firsts[i].beside(seconds[i], noise.floor))
}

// The distance between two forecasts, over how far they reach toward each other. It's above 1 if
// they don't overlap.
fn clearance(lower: Forecast, upper: Forecast) -> F64 {
  if upper.expected == lower.expected { return 0.0 }
  reach = (lower.heights.high - lower.expected) + (upper.expected - upper.heights.low)
  (upper.expected - lower.expected) / reach
}

data Merit { pairs_apart: Int, least_clearance: F64 }

fn merit(forecasts: [Forecast]) -> Merit {
  rising = forecasts.sorted_by(forecast => forecast.expected)
  lows = forecasts.map(forecast => forecast.heights.low).sorted_by(low => low)
  pairs_apart =
    forecasts.sum(lower => lows.size - lows.partition_point(low => low <= lower.heights.high))
  var least_clearance = F64.infinity()
  for i in 1..rising.size {
    least_clearance = min(least_clearance, clearance(rising[i - 1], rising[i]))
  }

  Merit { pairs_apart, least_clearance }
}

fn Merit.beats(self, other: Merit) -> Bool {
  if @pairs_apart != other.pairs_apart { return @pairs_apart > other.pairs_apart }
  @least_clearance > other.least_clearance
}

// The peaks nearest the carrier, and any others that the instrument is known to reach.
spec fn can_measure(measured: Measurements, order: Order) -> Bool {
  order <= 2 or any peak in measured.peaks { peak.order.abs() == order }
}

fn orders_to_try(measured: Measurements) -> List<Order> {
  claim every order: Order { result.has(order) == can_measure(measured, order) }

  var orders = Set<Order>.of([0, 1, 2])
  for peak in measured.peaks { orders.add(peak.order.abs()) }
  orders.keys()
}

fn choices_to_try(measured: Measurements) -> List<Choice> {
  claim result.size > 0
  claim every choice in result { (choice.paired_with is not none) == measured.is_labeled() }

  if not measured.is_labeled() {
    return orders_to_try(measured).map(order => Choice { order, paired_with: none })
  }

  [
    Choice { order: 0, paired_with: 1 },
    Choice { order: 0, paired_with: 2 },
    Choice { order: 1, paired_with: 2 },
  ]
}

fn next_setting(steps: Int, last_step: Int) -> Int {
  require 0 <= steps < last_step
  claim steps < result <= last_step

  // It's the very next step, or at most 0.5% higher.
  claim result == steps + 1 or 1000 * result <= 1005 * steps

  steps + min(max(steps / fineness, 1), last_step - steps)
}

// Prefers the choice that parts the most pairs of rivals, and then the one whose closest neighbors
// are furthest apart. A tie goes to the one that's tried first.
pub fn propose(measured: Measurements, findings: Findings, generator: Generator) -> Proposal {
  claim generator.allows(result.volts)
  claim can_measure(measured, result.order)

  // It's two of the orders 0, 1 and 2 if the power may drift, and otherwise one peak.
  claim (result.paired_with is not none) == measured.is_labeled()
  claim if result.paired_with is some(second) { result.order < second <= 2 }

  // A spectrum at 0 V would be left out, so it's only proposed if not even one step is allowed.
  claim if result.paired_with is not none and result.volts == 0 { generator.limit < generator.step }

  // No choice that was tried parts more pairs.
  claim every merit(_) returned scored { scored.pairs_apart <= result.pairs_apart }

  outlines = outline_all(measured, findings)
  choices = choices_to_try(measured)
  last_step = generator.last_step()
  var best = Proposal { volts: 0, order: 0, forecasts: [], pairs_apart: 0 }
  var best_merit: Merit? = none
  var steps = if measured.is_labeled() { min(1, last_step) } else { 0 }
  loop {
    invariant can_measure(measured, best.order)
    invariant if best_merit is some(top) { top.pairs_apart == best.pairs_apart }
    invariant if best_merit is not none { (best.paired_with is not none) == measured.is_labeled() }
    invariant if best_merit is none { merit never called }
    invariant every merit(_) returned scored { scored.pairs_apart <= best.pairs_apart }

    volts = generator.volts_at(steps)
    for at, choice in choices {
      invariant at == 0 or best_merit is not none
      invariant if best_merit is some(top) { top.pairs_apart == best.pairs_apart }
      invariant if best_merit is none { merit never called }
      invariant every merit(_) returned tried { tried.pairs_apart <= best.pairs_apart }

      forecasts = choice.forecasts(outlines, F64(volts), measured.noise)
      scored = merit(forecasts)
      if best_merit is some(earlier) and not scored.beats(earlier) { continue }
      Choice { order, paired_with } = choice
      best = Proposal { volts, order, paired_with, forecasts, pairs_apart: scored.pairs_apart }
      best_merit = scored
    }

    if steps == last_step { return best }
    steps = next_setting(steps, last_step)
  }
}
