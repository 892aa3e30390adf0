import math { pi }
import ./bench { Bench, dim_and_bright, made_up_trial, usual_noise }
import ./bessel { Order }
import ./calibration { lowest_near }
import ./noise { Noise }

test "the margin is 9, or more if the peaks scatter more than their noise" {
  measured = Bench { strength: 0.6 }.measure([1.0, 2.0, 3.0], [0, 1])
  expect threshold(measured, 0.0) == 9.0
  expect threshold(measured, 4.0) == 13.0
  expect threshold(measured, 40.0) == 130.0
}

test "each spectrum uses up a degree of freedom, and one is always left" {
  bench = Bench { strength: 0.9 }
  expect degrees_of_freedom(bench.measure_drifting(dim_and_bright)) == 3.0
  expect degrees_of_freedom(bench.measure_drifting(dim_and_bright[1..])) == 2.0
  expect degrees_of_freedom(bench.measure_drifting(dim_and_bright[..1])) == 1.0
}

// The tables give 29.59 for ten degrees of freedom, and 149.45 for a hundred.
test is_improbable {
  29.0, 10.0   => false
  30.0, 10.0   => true
  149.0, 100.0 => false
  150.0, 100.0 => true
}

test "many faint peaks don't make the true strength a poor fit, and a wrong one still is" {
  noise = Noise { floor: 1.5, background: 1.0, scatter: 0.02 }
  voltages = List.filled_by(100, i => F64(i) / 50.0)
  measured = Bench { strength: 0.9, noise, seed: 1 }.measure(voltages, List.filled_by(20, n => n))
  expect not is_poor_fit(measured, scoring.trial(measured, 0.9))
  expect is_poor_fit(measured, scoring.trial(measured, 0.95))
}

// The allowance for one faint peak with this predicted height, beside `unseen` dark ones.
fn allowance(predicted: F64, unseen: Int) -> F64 {
  faint = peaks.Peak { volts: 1.0, order: 5, reading: :seen(20.0) }
  dark = List.filled(unseen, peaks.Peak { volts: 1.0, order: 20, reading: :under_floor })
  measured = Measurements([faint] + dark, Noise { floor: 20.0, background: 2.0, scatter: 0.0 })
  allowance_for_lifts(measured, [predicted] + List.filled(unseen, 0.0))
}

test "a lifted peak is allowed a little more than it adds on average" {
  lift = each(0.5, 1.0, 3.0, 5.0)
  tail = (lift / F64(2).sqrt()).erfc() / 2.0
  mean_excess = lift * (-lift * lift / 2.0).exp() / (2.0 * pi).sqrt() / tail
  expect mean_excess <= allowance(20.0 - 2.0 * lift, 1000) <= 1.2 * mean_excess
}

expect allowance(14.0, 0) == 0.0 and allowance(14.0, 10) == 3.0 and allowance(20.0, 10) == 0.0

test "noise alone seldom makes a poor fit, however near the floor it is" {
  set_time_limit(120s)
  noise = Noise { floor: each(0.5, 1.5, 3.0, 10.0), background: 1.0, scatter: 0.02 }
  orders: List<Order> = List.filled_by(each(8, 60), n => n)
  alarms = List.filled_by(200, seed => {
    measured = Bench { strength: 0.9, noise, seed }.measure([1.0, 2.0], orders)
    is_poor_fit(measured, lowest_near(measured, 0.9))
  })

  expect alarms.count(is_alarm => is_alarm) <= 1
}

// Six seen peaks leave four degrees of freedom, for which the tables give 18.47, or 22.35 with 10%
// more noise.
test "unseen peaks don't move the line between a good fit and a poor one" {
  seen = Bench { strength: 0.9 }.measure([1.0, 2.0], [0, 1, 2])
  unseen = List.filled(each(0, 1000), peaks.Peak { volts: 1.0, order: 20, reading: :under_floor })
  measured = Measurements(seen.peaks + unseen, seen.noise)
  expect not is_poor_fit(measured, made_up_trial(0.9, total: 1000.0, misfit: 22.0))
  expect is_poor_fit(measured, made_up_trial(0.9, total: 1000.0, misfit: 23.0))
}

test "a stray peak is only excused if noise could have lifted it over the floor" {
  (floor, height, is_poor) = each((3.0, 5.0, false), (3.0, 10.0, true), (11.0, 11.0, true))
  noise = Noise { floor, background: 1.0, scatter: 0.0 }
  clean = Bench { strength: 0.9, noise }.measure([1.0, 2.0], List.filled_by(300, n => n))
  stray = peaks.Peak { volts: 1.0, order: 20, reading: :seen(height) }
  measured = Measurements(clean.peaks + [stray], noise)
  expect is_poor_fit(measured, scoring.trial(measured, 0.9)) == is_poor
}

// Order 2 has 0.9% of the light, so it's only a lift if it's seen in the dim spectrum.
test "a faint peak is judged to be lifted by its own spectrum's total" {
  (stray_total, is_poor) = each((100.0, false), (1000.0, true))
  var groups = List<peaks.Group>()
  for total in each([100.0, 1000.0], [1000.0, 100.0]) {
    var own =
      Bench { strength: 0.9, total }.measure([1.0], [0, 1] + List<Order>.filled(20, 9)).peaks
    if total == stray_total {
      own.push(peaks.Peak { volts: 1.0, order: 2, reading: :seen(4.0) })
    }

    groups.push(peaks.Group { label: "{total}", peaks: own })
  }

  measured = Measurements.labeled(groups, usual_noise)
  expect is_poor_fit(measured, Trial { ..scoring.trial(measured, 0.9), misfit: 22.0 }) == is_poor
}
