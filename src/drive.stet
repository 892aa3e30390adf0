// Chooses the generator setting that gives a wanted division of the light.
import ./bessel { Bessel, Order, Range, max_depth }
import ./calibration { Calibration }
import ./generator { Generator, Volts }

// A scan looks at a setting at least every so many radians, and at so many in each call to C.
const scan_depth = 0.01
const block_size = 64

// Misses that differ by no more than this are alike, so that rounding doesn't make a dip.
const rounding = 1e-12

// A share is a fraction of all the light.
pub data Target { order: Order, share: F64 }

// The tolerance is kept in percentage points, as it was given. The report changes at exactly 0.1,
// and dividing by 100 would make the number just under that equal to it.
pub data Division { targets: List<Target>, tolerance_points: F64 }

pub fn Division.tolerance_share(self) -> F64 { @tolerance_points / 100.0 }

// A target's share by the calibration's best fit, and over all of its range.
pub data Outcome { target: Target, share: F64, span: Range }

pub data Recommendation {
  volts: Volts,
  outcomes: List<Outcome>,
  is_reached: Bool,  // by the calibration's best fit
  is_certain: Bool,  // over all of its range, which the search didn't cut off
}

// The furthest that any share is from its target, at each of these numbers of steps.
fn misses(targets: [Target], depth_per_step: F64, settings: [Int]) -> List<F64> {
  depths = settings.map(steps => depth_per_step * F64(steps))
  var worst = List.filled(settings.size, 0.0)
  for target in targets {
    for i, share in bessel.shares(target.order, depths) {
      worst[i] = max(worst[i], (share - target.share).abs())
    }
  }

  worst
}

// For each gap between two of these settings, a miss that no setting in it can beat.
fn least_misses(targets: [Target], depth_per_step: F64, settings: [Int]) -> List<F64> {
  depths = settings.map(steps => depth_per_step * F64(steps))
  var least = List.filled(settings.size - 1, 0.0)
  for target in targets {
    amplitudes = Bessel.jn(List.filled(depths.size, target.order), depths)
    for i, edit miss in least {
      shares =
        bessel.loose_share_between(amplitudes[i], amplitudes[i + 1], depths[i + 1] - depths[i])
      miss = max(miss, max(shares.low - target.share, target.share - shares.high))
    }
  }

  least
}

// The first setting from `low` to `high` that misses by at most `allowed`. Settings are only
// skipped if a bound rules them out, since a scan would step over a narrow dip.
fn first_within(targets: [Target], depth_per_step: F64, allowed: F64, low: Int, high: Int) -> Int? {
  require 0 <= low <= high
  claim if result is some(steps) { low <= steps <= high }

  if high - low <= 32 {
    settings = List.filled_by(high - low + 1, i => low + i)
    return low + try misses(targets, depth_per_step, settings).find_where(miss => miss <= allowed)
  }

  edges = List.filled_by(33, i => if i == 32 { high } else { low + i * ((high - low) / 32) })
  for i, least in least_misses(targets, depth_per_step, edges) {
    if least > allowed { continue }
    found = first_within(targets, depth_per_step, allowed, edges[i], edges[i + 1])
    if found is not none { return found }
  }

  none
}

data Candidate { steps: Int, miss: F64 }

// Closes in on the bottom of a dip that lies from `first` to `last` steps.
fn bottom_of_dip(targets: [Target], depth_per_step: F64, first: Int, last: Int) -> Candidate {
  require 0 <= first <= last
  claim first <= result.steps <= last

  var low = first, high = last
  loop {
    invariant first <= low <= high <= last

    stride = (high - low) / 32 + 1
    settings = List.filled_by((high - low) / stride + 1, i => low + i * stride)
    missed = misses(targets, depth_per_step, settings)
    at = missed.find_min_by(miss => miss) else panic("there's at least one setting")
    steps = settings[at]
    if stride == 1 { return Candidate { steps, miss: missed[at] } }
    (low, high) = around(steps, stride, low, high)
  }
}

// The settings within `stride` of `steps` that are also from `low` to `high`.
fn around(steps: Int, stride: Int, low: Int, high: Int) -> (Int, Int) {
  (steps - min(stride, steps - low), steps + min(stride, high - steps))
}

// Follows the miss down from the setting `first` to its next dip. The strides start at one step, so
// that a narrow dip close by isn't stepped over.
fn next_dip(targets: [Target], depth_per_step: F64, first: Int, last: Int) -> Candidate {
  require 0 <= first <= last
  claim first <= result.steps <= last

  widest = (scan_depth / depth_per_step).to_int_clamped(1, max(last, 1))
  var lowest = Candidate { steps: first, miss: F64.infinity() }, start = first, stride = 1
  loop {
    strides = min((last - start) / stride, block_size)
    settings = List.filled_by(strides + 1, i => start + i * stride)
    var has_risen = false
    for i, miss in misses(targets, depth_per_step, settings) {
      if miss < lowest.miss { lowest = Candidate { steps: settings[i], miss } }
      has_risen = miss > lowest.miss + rounding
      if has_risen { break }
    }

    if has_risen or strides < block_size { break }
    start = settings[strides]
    stride = min(2 * stride, widest)
  }

  (low, high) = around(lowest.steps, stride, first, last)
  dip = bottom_of_dip(targets, depth_per_step, low, high)
  if dip.miss <= lowest.miss { dip } else { lowest }
}

// A division comes round again at deeper modulation, where an error in the calibration matters
// more. So this returns the first dip that's within the tolerance, or else the closest of all.
fn best_steps(division: Division, depth_per_step: F64, last_step: Int) -> Int {
  require last_step >= 0
  claim 0 <= result <= last_step

  targets = division.targets
  last = (max_depth / depth_per_step).to_int_clamped(0, last_step)
  if first_within(targets, depth_per_step, division.tolerance_share(), 0, last) is some(first) {
    return next_dip(targets, depth_per_step, first, last).steps
  }

  var start = 0
  loop {
    closest = next_dip(targets, depth_per_step, start, last)
    closer = first_within(targets, depth_per_step, closest.miss - rounding, start, last)
    start = closer else return closest.steps
  }
}

fn Division.accepts(self, target: Target, share: F64) -> Bool {
  (share - target.share).abs() <= @tolerance_share()
}

// Whether the advice gives each wanted peak a share within the tolerance, by the best fit.
pub spec fn Division.is_met(self, advice: Recommendation) -> Bool {
  advice.outcomes.size == @targets.size and every i, target in @targets {
    -@tolerance_share() <= advice.outcomes[i].share - target.share <= @tolerance_share()
  }
}

// Whether it does so at both ends of each share's span.
pub spec fn Division.is_met_throughout(self, advice: Recommendation) -> Bool {
  advice.outcomes.size == @targets.size and every i, target in @targets {
    -@tolerance_share() <= advice.outcomes[i].span.low - target.share <= @tolerance_share()
      and -@tolerance_share() <= advice.outcomes[i].span.high - target.share <= @tolerance_share()
  }
}

// Whether the outcome's span was worked out for its own peak, over the rival's whole range, at this
// voltage.
spec fn Outcome.spans(self, rival: Calibration, volts: Volts) -> Bool {
  any bessel.share_over(order, depths) returned span {
    order == @target.order
      and identical(span, @span)
      and identical(depths.low, rival.strengths.low * F64(volts))
      and identical(depths.high, rival.strengths.high * F64(volts))
  }
}

pub spec fn Recommendation.is_for(self, rival: Calibration, division: Division) -> Bool {
  @outcomes.size == division.targets.size and every i, outcome in @outcomes {
    identical(outcome.target, division.targets[i]) and outcome.spans(rival, @volts)
  }
}

fn predict(rival: Calibration, target: Target, volts: Volts) -> Outcome {
  claim identical(result.target, target) and result.spans(rival, volts)

  Outcome {
    target,
    share: bessel.shares(target.order, [rival.best.strength * F64(volts)])[0],
    span: bessel.share_over(target.order, rival.strengths.times(F64(volts))),
  }
}

pub fn recommend(
  rival: Calibration,
  searched: Range,
  division: Division,
  generator: Generator,
) -> Recommendation {
  claim generator.allows(result.volts)
  claim result.is_for(rival, division)
  claim result.is_reached == division.is_met(result)
  claim result.is_certain == (division.is_met_throughout(result) and not rival.is_cut_off(searched))

  depth_per_step = rival.best.strength * F64(generator.step)
  volts = generator.volts_at(best_steps(division, depth_per_step, generator.last_step()))
  var outcomes = List<Outcome>()
  for at, target in division.targets {
    invariant outcomes.size == at

    outcomes.push(predict(rival, target, volts))
  }

  is_reached = outcomes.all(outcome => division.accepts(outcome.target, outcome.share))
  is_certain = not rival.is_cut_off(searched) and outcomes.all(outcome => {
    division.accepts(outcome.target, outcome.span.low)
      and division.accepts(outcome.target, outcome.span.high)
  })

  Recommendation { volts, outcomes, is_reached, is_certain }
}

// What to do about the wanted division, given the recommendations for all of the rivals.
pub type Verdict = out_of_reach | poor_fit | undecided | tentative(Volts) | settled(Volts)

pub fn verdict(drives: [Recommendation], is_poor_fit: Bool) -> Verdict {
  claim (result is :out_of_reach) == every advice in drives { not advice.is_reached }

  // A voltage is only named if the fit is good and it suits every rival. It's settled just if it
  // suits all of their ranges too.
  claim if result is :tentative(volts) | :settled(volts) {
    not is_poor_fit and every advice in drives { advice.volts == volts and advice.is_reached }
  }

  claim (result is :settled(_))
    == (not is_poor_fit and drives.size > 0 and every advice in drives {
      advice.volts == drives[0].volts and advice.is_reached and advice.is_certain
    })

  if drives.all(advice => not advice.is_reached) {
    :out_of_reach
  } else if is_poor_fit {
    :poor_fit
  } else if drives.any(advice => advice.volts != drives[0].volts or not advice.is_reached) {
    :undecided
  } else if drives.all(advice => advice.is_certain) {
    :settled(drives[0].volts)
  } else {
    :tentative(drives[0].volts)
  }
}
