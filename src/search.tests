import ./bench { Bench, dim_and_bright }
import ./bessel { Bessel }
import ./misfit { Fit }
import ./noise { Noise }
import ./peaks { Peak }

const searched = Range { low: 0.01, high: 10.0 }

fn lowest(trials: [Trial]) -> Trial { trials.min_by(tried => tried.misfit) else panic("no trials") }

expect Run { start: 0, end: 0 }.runs_where(_ => true).is_empty()
expect Run { start: 0, end: 2 }.runs_where(_ => false).is_empty()

expect Run { start: 1, end: 6 }.runs_where(cell => cell != 3 and cell != 4)
  == [Run { start: 1, end: 3 }, Run { start: 5, end: 6 }]

test "the search closes in on the true strength, however precise the peaks are" {
  background = each(1.0, 1e-3, 1e-7)
  noise = Noise { floor: 3.0 * background, background, scatter: 0.0 }
  measured = Bench { strength: 1.2345, noise }.measure([1.0, 2.0, 3.0], [0, 1, 2])
  trials = profile(measured, searched)
  expect lowest(trials).misfit < 0.1
  expect (lowest(trials).strength - 1.2345).abs() < background * 1e-4
  expect trials.size < 1000
}

test "a wide stretch that fits well is tried at least every 0.005 radians" {
  measured = Bench { strength: 0.6 }.measure([2.0], [1])
  trials = profile(measured, Range { low: 0.1, high: 1.8 })
  expect trials[0].strength == 0.1 and trials[trials.size - 1].strength == 1.8
  for i in 1..trials.size {
    expect 0.0 < (trials[i].strength - trials[i - 1].strength) * 2.0 <= 0.005
  }
}

test "no strength inside a cell fits better than the cell's bound" (seed: u8, hundredths: u8) {
  bench = Bench { strength: 0.1 + F64(hundredths) / 100.0, seed: Int(seed) }
  measured = bench.measure([0.0, 1.0, 2.5], [0, 1, 3])
  swept = sweep(measured, searched, Stretch { start: 0, cells: 64, width: last_position / 256 })
  for cell, bound in swept.bounds {
    (left, right) = (swept.trials[cell].strength, swept.trials[cell + 1].strength)
    for fraction in [0.1, 0.5, 0.8] {
      expect bound <= scoring.trial(measured, left + (right - left) * fraction).misfit + 1e-9
    }
  }
}

test "a narrow dip is found though every coarse trial fits equally badly" {
  noise = Noise { floor: 1e-8, background: 3e-9, scatter: 0.02 }
  measured = Bench { strength: 2.4047, noise }.measure([0.0, 1.0], [0])
  expect lowest(profile(measured, Range { low: 0.01, high: 4.0 })).misfit < 0.1
}

// Every strength fits these alike, which the bound can't show until its cells are absurdly narrow.
test "two readings of one peak that disagree slightly aren't chased without end" {
  noise = Noise { floor: 1e-6, background: 1e-7, scatter: 0.0 }
  readings = [100.0, 100.00001].map(height => Peak { volts: 1.0, order: 1, reading: :seen(height) })
  expect profile(Measurements(readings, noise), searched).size < 10_000
}

test "an unseen peak is only unsteady if its own spectrum's total could lift it" {
  measured = Bench { strength: 0.9 }.measure_drifting(dim_and_bright)
  (totals, is_steady) = each(([100.0, 1e6], true), ([1e6, 100.0], false))
  tried = Trial {
    strength: 0.9,
    fits: totals.map(total => Fit { total, misfit: 0.0 }),
    misfit: 0.0,
  }

  moved = List.filled_by(7, i => if i == 2 { 0.1 } else { 0.05 })
  expect are_steady(measured, List.filled(7, 0.05), moved, tried, tried) == is_steady
}

// A sweep of 40 voltages, over whose top quarter or so the order comes out of the noise.
test "a sweep of any one order is searched in under 3,000 trials" (drawn: u8, seed: u8) {
  set_time_limit(120s)
  order = 265 - Int(drawn)
  bench = Bench { strength: 0.27 * F64(order), total: 10_000.0, seed: Int(seed) }
  measured = bench.measure(List.filled_by(40, i => F64(i + 1) / 8.0), [order])
  trials = profile(measured, Range { low: 0.001, high: 1.2 * bench.strength })
  expect Bessel.jn.calls.size < 3000
  expect lowest(trials).misfit < scoring.trial(measured, bench.strength).misfit + 0.1
}
