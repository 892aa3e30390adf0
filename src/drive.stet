// Chooses the generator setting that gives a wanted division of the light.
import ./bessel { Order, Range, max_depth }
import ./calibration { Calibration }
import ./generator { Generator, Volts }

// The scan looks at a setting every so many radians, and at so many in each call to C.
const scan_depth = 0.01
const block_size = 1024

// Shares and the tolerance are fractions of all the light.
pub data Target { order: Order, share: F64 }
pub data Division { targets: List<Target>, tolerance: F64 }

// A target's share by the calibration's best fit, and over all of its range.
pub data Outcome { target: Target, share: F64, span: Range }

pub data Recommendation {
  volts: Volts,
  outcomes: List<Outcome>,
  is_reached: Bool,  // by the calibration's best fit
  is_certain: Bool,  // over all of its range
}

// The furthest that any share is from its target, at each of these numbers of steps.
fn misses(targets: [Target], depth_per_step: F64, settings: [Int]) -> List<F64> {
  depths = settings.map(steps => depth_per_step * F64(steps))
  var worst = List.filled(settings.size, 0.0)
  for target in targets {
    for i, share in bessel.shares(target.order, depths) {
      worst[i] = max(worst[i], (share - target.share).abs())
    }
  }

  worst
}

data Candidate { steps: Int, miss: F64 }

// Closes in on the bottom of a dip that lies from `first` to `last` steps.
fn bottom_of_dip(targets: [Target], depth_per_step: F64, first: Int, last: Int) -> Candidate {
  require 0 <= first <= last
  claim first <= result.steps <= last

  var low = first, high = last
  loop {
    invariant first <= low <= high <= last

    stride = (high - low) / 32 + 1
    settings = List.filled_by((high - low) / stride + 1, i => low + i * stride)
    missed = misses(targets, depth_per_step, settings)
    at = missed.find_min_by(miss => miss) else panic("there's at least one setting")
    steps = settings[at]
    if stride == 1 { return Candidate { steps, miss: missed[at] } }
    (low, high) = around(steps, stride, low, high)
  }
}

// The settings within `stride` of `steps` that are also from `low` to `high`.
fn around(steps: Int, stride: Int, low: Int, high: Int) -> (Int, Int) {
  (steps - min(stride, steps - low), steps + min(stride, high - steps))
}

// A division comes round again at deeper modulation, where an error in the calibration matters
// more. So this returns the first dip that's within the tolerance, or else the closest of all.
fn best_steps(division: Division, depth_per_step: F64, last_step: Int) -> Int {
  require last_step >= 0
  claim 0 <= result <= last_step

  last = (max_depth / depth_per_step).to_int_clamped(0, last_step)
  stride = (scan_depth / depth_per_step).to_int_clamped(1, max(last, 1))
  last_point = last / stride
  var closest = Candidate { steps: 0, miss: F64.infinity() }, foot: Int? = none
  for start in 0..=last_point by block_size {
    // A block overlaps the next by a point at each end. The scan's own ends are repeated.
    points = List.filled_by(block_size + 2, i => (start + i - 1).clamp(0, last_point))
    missed = misses(division.targets, depth_per_step, points.map(point => point * stride))
    for i in 1..=min(block_size, last_point - start + 1) {
      // Rounding makes the miss level while a share is tiny, so a fall is only a dip once it rises.
      if points[i] == 0 or missed[i] < missed[i - 1] { foot = points[i] }
      if points[i] < last_point and missed[i + 1] <= missed[i] { continue }
      point = foot.take() else continue
      (low, high) = around(point * stride, stride, 0, last)
      dip = bottom_of_dip(division.targets, depth_per_step, low, high)
      if dip.miss <= division.tolerance { return dip.steps }
      if dip.miss < closest.miss { closest = dip }
    }
  }

  closest.steps
}

fn Division.accepts(self, target: Target, share: F64) -> Bool {
  (share - target.share).abs() <= @tolerance
}

// Whether the advice gives each wanted peak a share within the tolerance, by the best fit.
pub spec fn Division.is_met(self, advice: Recommendation) -> Bool {
  advice.outcomes.size == @targets.size and every i, target in @targets {
    -@tolerance <= advice.outcomes[i].share - target.share <= @tolerance
  }
}

// Whether it does so at both ends of each share's span.
pub spec fn Division.is_met_throughout(self, advice: Recommendation) -> Bool {
  advice.outcomes.size == @targets.size and every i, target in @targets {
    -@tolerance <= advice.outcomes[i].span.low - target.share <= @tolerance
      and -@tolerance <= advice.outcomes[i].span.high - target.share <= @tolerance
  }
}

// Whether the outcome's span was worked out for its own peak, over the rival's whole range, at this
// voltage.
spec fn Outcome.spans(self, rival: Calibration, volts: Volts) -> Bool {
  any bessel.share_over(order, depths) returned span {
    order == @target.order
      and identical(span, @span)
      and identical(depths.low, rival.strengths.low * F64(volts))
      and identical(depths.high, rival.strengths.high * F64(volts))
  }
}

pub spec fn Recommendation.is_for(self, rival: Calibration, division: Division) -> Bool {
  @outcomes.size == division.targets.size and every i, outcome in @outcomes {
    identical(outcome.target, division.targets[i]) and outcome.spans(rival, @volts)
  }
}

fn predict(rival: Calibration, target: Target, volts: Volts) -> Outcome {
  claim identical(result.target, target) and result.spans(rival, volts)

  Outcome {
    target,
    share: bessel.shares(target.order, [rival.best.strength * F64(volts)])[0],
    span: bessel.share_over(target.order, rival.strengths.times(F64(volts))),
  }
}

pub fn recommend(rival: Calibration, division: Division, generator: Generator) -> Recommendation {
  claim generator.allows(result.volts)
  claim result.is_for(rival, division)
  claim result.is_reached == division.is_met(result)
  claim result.is_certain == division.is_met_throughout(result)

  depth_per_step = rival.best.strength * F64(generator.step)
  volts = generator.volts_at(best_steps(division, depth_per_step, generator.last_step()))
  var outcomes = List<Outcome>()
  for at, target in division.targets {
    invariant outcomes.size == at

    outcomes.push(predict(rival, target, volts))
  }

  is_reached = outcomes.all(outcome => division.accepts(outcome.target, outcome.share))
  is_certain = outcomes.all(outcome => {
    division.accepts(outcome.target, outcome.span.low)
      and division.accepts(outcome.target, outcome.span.high)
  })

  Recommendation { volts, outcomes, is_reached, is_certain }
}

// What to do about the wanted division, given the recommendations for all of the rivals.
pub type Verdict = out_of_reach | poor_fit | undecided | tentative(Volts) | settled(Volts)

pub fn verdict(drives: [Recommendation], is_poor_fit: Bool) -> Verdict {
  claim (result is :out_of_reach) == every advice in drives { not advice.is_reached }

  // A voltage is only named if the fit is good and it suits every rival. It's settled just if it
  // suits all of their ranges too.
  claim if result is :tentative(volts) | :settled(volts) {
    not is_poor_fit and every advice in drives { advice.volts == volts and advice.is_reached }
  }

  claim (result is :settled(_))
    == (not is_poor_fit and drives.size > 0 and every advice in drives {
      advice.volts == drives[0].volts and advice.is_reached and advice.is_certain
    })

  if drives.all(advice => not advice.is_reached) {
    :out_of_reach
  } else if is_poor_fit {
    :poor_fit
  } else if drives.any(advice => advice.volts != drives[0].volts or not advice.is_reached) {
    :undecided
  } else if drives.all(advice => advice.is_certain) {
    :settled(drives[0].volts)
  } else {
    :tentative(drives[0].volts)
  }
}
