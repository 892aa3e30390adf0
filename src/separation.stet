// Chooses the one further peak whose height would best tell rival calibrations apart. If the power
// drifts between spectra, one height says nothing, so it chooses two peaks to compare.
import ./bessel { Bessel, Order, Range }
import ./calibration { Calibration, Findings }
import ./generator { Generator, Volts }
import ./noise { Noise }
import ./peaks { Measurements }
import ./scoring

// A forecast allows this many standard deviations of noise on each side. So a reading in the middle
// of one raises the chi-square of a rival that's clear of it by about 16 or more.
const allowed_deviations = 2.0

// Each setting that's tried is higher than the last by at most this part of it, or else by one
// step.
const fineness = 200

// What a new measurement would give if one calibration were right. The range allows for that
// calibration's own, and for the noise.
pub data Forecast { expected: F64, range: Range }

// What to measure, with a forecast for each rival. A pair is measured at one power, and its
// forecasts are of the lower order's height as a percentage of their sum.
pub type Choice =
  | peak(order: Order, heights: List<Forecast>)
  | pair(lower: Order, higher: Order, percentages: List<Forecast>)

pub fn Choice.forecasts(self) -> [Forecast] {
  match self {
    :peak(_, heights) => heights
    :pair(_, _, percentages) => percentages
  }
}

// How many pairs of forecasts don't overlap, and the clearance between the closest neighbors.
pub data Merit { pairs_apart: Int, least_clearance: F64 }

pub data Proposal { volts: Volts, choice: Choice, merit: Merit }

// Five strengths across a calibration's range, and the totals to forecast with at each.
data Outline { best_total: F64, strengths: [F64; 5], totals: List<Range> }

fn strengths_across(rival: Calibration) -> [F64; 5] {
  (low, best, high) = (rival.strengths.low, rival.best.strength, rival.strengths.high)
  [low, (low + best) / 2.0, best, (best + high) / 2.0, high]
}

fn outlines_at_fitted_totals(measured: Measurements, findings: Findings) -> List<Outline> {
  findings.rivals.map(rival => {
    strengths = strengths_across(rival)
    totals =
      strengths.map(strength => scoring.totals_within(measured, strength, findings.threshold))
    Outline { best_total: rival.best.lowest_total(), strengths, totals }
  })
}

// If the power drifts, a new spectrum's total isn't known, and won't depend on which rival is
// right. So all of them get the lowest that any has had so far.
fn outlines_at_least_total(rivals: [Calibration]) -> List<Outline> {
  total = rivals.map(rival => rival.best.lowest_total()).min() else panic("there's a rival")
  totals = List.filled(5, Range.at(total))
  rivals.map(rival => Outline { best_total: total, strengths: strengths_across(rival), totals })
}

// `amplitudes` are the new peak's, at each of the outline's strengths. All heights under the floor
// look alike, so they count as the floor.
fn Outline.forecast_height(self, volts: F64, amplitudes: [F64], noise: Noise) -> Forecast {
  expected = @best_total * amplitudes[2] * amplitudes[2]
  var heights = Range.at(expected)
  for i in 0..4 {
    depth_apart = (@strengths[i + 1] - @strengths[i]) * volts
    shares = bessel.loose_share_between(amplitudes[i], amplitudes[i + 1], depth_apart)
    totals = @totals[i].union(@totals[i + 1])
    heights = heights.union(Range { low: totals.low * shares.low, high: totals.high * shares.high })
  }

  (low, high) = (max(heights.low, noise.floor), max(heights.high, noise.floor))
  Forecast {
    expected: max(expected, noise.floor),
    range: Range {
      low: low - allowed_deviations * noise.deviation(low),
      high: high + allowed_deviations * noise.deviation(high),
    },
  }
}

fn forecast_heights(outlines: [Outline], volts: F64, order: Order, noise: Noise) -> List<Forecast> {
  var depths = List<F64>()
  for rival in outlines {
    for strength in rival.strengths { depths.push(strength * volts) }
  }

  amplitudes = Bessel.jn(List.filled(depths.size, order), depths)
  List.filled_by(
    outlines.size,
    i => outlines[i].forecast_height(volts, amplitudes[5 * i..5 * i + 5], noise),
  )
}

// Written this way, rounding can't make a taller `first` or a shorter `second` give less.
fn percent_of_sum(first: F64, second: F64) -> F64 { 100.0 / (1.0 + second / first) }

// A peak that may be under the floor may be as low as 0.
fn lowest_height(height: Forecast, floor: F64) -> F64 {
  if height.range.low < floor { 0.0 } else { height.range.low }
}

// The first of two heights, as a percentage of their sum.
fn forecast_percentage(first: Forecast, second: Forecast, floor: F64) -> Forecast {
  Forecast {
    expected: percent_of_sum(first.expected, second.expected),
    range: Range {
      low: percent_of_sum(lowest_height(first, floor), second.range.high),
      high: percent_of_sum(first.range.high, lowest_height(second, floor)),
    },
  }
}

// The distance between two forecasts, over how far they reach toward each other. It's above 1 if
// they don't overlap.
fn clearance(lower: Forecast, upper: Forecast) -> F64 {
  if upper.expected == lower.expected { return 0.0 }
  reach = (lower.range.high - lower.expected) + (upper.expected - upper.range.low)
  (upper.expected - lower.expected) / reach
}

fn merit(forecasts: [Forecast]) -> Merit {
  rising = forecasts.sorted_by(forecast => forecast.expected)
  lows = forecasts.map(forecast => forecast.range.low).sorted_by(low => low)
  pairs_apart =
    forecasts.sum(lower => lows.size - lows.partition_point(low => low <= lower.range.high))
  var least_clearance = F64.infinity()
  for i in 1..rising.size {
    least_clearance = min(least_clearance, clearance(rising[i - 1], rising[i]))
  }

  Merit { pairs_apart, least_clearance }
}

fn Merit.beats(self, other: Merit) -> Bool {
  if @pairs_apart != other.pairs_apart { return @pairs_apart > other.pairs_apart }
  @least_clearance > other.least_clearance
}

// The peaks nearest the carrier, and any others that the instrument is known to reach.
spec fn can_measure(measured: Measurements, order: Order) -> Bool {
  order <= 2 or any peak in measured.peaks { peak.order.abs() == order }
}

fn orders_to_try(measured: Measurements) -> List<Order> {
  claim every order: Order { result.has(order) == can_measure(measured, order) }

  var orders = Set<Order>.of([0, 1, 2])
  for peak in measured.peaks { orders.add(peak.order.abs()) }
  orders.keys()
}

const pairs_to_try: List<(Order, Order)> = [(0, 1), (0, 2), (1, 2)]

fn pairs_at(outlines: [Outline], volts: F64, noise: Noise) -> List<Choice> {
  by_order = List.filled_by(3, order => forecast_heights(outlines, volts, order, noise))
  pairs_to_try.map(((lower, higher)) => {
    percentages = List.filled_by(
      outlines.size,
      i => forecast_percentage(by_order[lower][i], by_order[higher][i], noise.floor),
    )

    Choice.pair(lower, higher, percentages)
  })
}

// What kind of measurement to look for, and the outlines to forecast it from.
type Plan =
  | one_peak(outlines: List<Outline>, orders: List<Order>)
  | two_peaks(outlines: List<Outline>)

fn Plan.new(measured: Measurements, findings: Findings) -> Plan {
  claim (result is :two_peaks(_)) == measured.is_labeled()

  if measured.is_labeled() {
    :two_peaks(outlines_at_least_total(findings.rivals))
  } else {
    :one_peak(outlines_at_fitted_totals(measured, findings), orders_to_try(measured))
  }
}

fn Plan.choices_at(self, volts: F64, noise: Noise) -> List<Choice> {
  proved require if self is :one_peak(_, orders) { orders.size > 0 }
  claim result.size > 0
  claim every choice in result {
    match choice {
      :peak(order, _) => self is :one_peak(_, orders) and orders.has(order)
      :pair(lower, higher, _) => self is :two_peaks(_) and lower < higher <= 2
    }
  }

  match self {
    :one_peak(outlines, orders) =>
      orders.map(order => Choice.peak(order, forecast_heights(outlines, volts, order, noise)))
    :two_peaks(outlines) => pairs_at(outlines, volts, noise)
  }
}

fn next_setting(steps: Int, last_step: Int) -> Int {
  require 0 <= steps < last_step
  claim steps < result <= last_step

  // It's the very next step, or at most 0.5% higher.
  claim result == steps + 1 or 1000 * result <= 1005 * steps

  steps + min(max(steps / fineness, 1), last_step - steps)
}

// Whether it's two of the orders 0, 1 and 2 if the power may drift, and otherwise one peak. A
// spectrum at 0 V would be left out, so it only suits if not even one step is allowed.
spec fn Proposal.suits(self, measured: Measurements, generator: Generator) -> Bool {
  match @choice {
    :peak(order, _) => not measured.is_labeled() and can_measure(measured, order)
    :pair(lower, higher, _) => measured.is_labeled()
      and lower < higher <= 2
      and if @volts == 0 { generator.limit < generator.step }
  }
}

// Whether `best` parts at least as many pairs of rivals as each choice that's been tried.
spec fn parts_most_so_far(best: Proposal?) -> Bool {
  every merit(_) returned tried {
    best is some(top) and tried.pairs_apart <= top.merit.pairs_apart
  }
}

// Prefers the choice that parts the most pairs of rivals, and then the one whose closest neighbors
// are furthest apart. A tie goes to the one that's tried first.
pub fn propose(measured: Measurements, findings: Findings, generator: Generator) -> Proposal {
  claim generator.allows(result.volts)
  claim result.suits(measured, generator)

  // No choice that was tried parts more pairs.
  claim every merit(_) returned scored { scored.pairs_apart <= result.merit.pairs_apart }

  plan = Plan.new(measured, findings)
  last_step = generator.last_step()
  var best: Proposal? = none
  var steps = if plan is :two_peaks(_) { min(1, last_step) } else { 0 }
  loop {
    invariant parts_most_so_far(best)
    invariant if best is some(top) { top.suits(measured, generator) }

    volts = generator.volts_at(steps)
    for choice in plan.choices_at(F64(volts), measured.noise) {
      invariant parts_most_so_far(best)
      invariant if best is some(top) { top.suits(measured, generator) }

      scored = merit(choice.forecasts())
      if best is some(earlier) and not scored.beats(earlier.merit) { continue }
      best = Proposal { volts, choice, merit: scored }
    }

    if steps == last_step { return best else panic("there's a choice") }
    steps = next_setting(steps, last_step)
  }
}
