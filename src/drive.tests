import ./bench { made_up_trial, plain_jn }
import ./bessel { Bessel }

// A modulator of about one radian per volt, so that a voltage is a depth.
fn calibrated(uncertainty: F64 = 0.0) -> Calibration {
  Calibration {
    best: made_up_trial(1.0, total: 1.0, misfit: 0.0),
    strengths: Range { low: 1.0 - uncertainty, high: 1.0 + uncertainty },
  }
}

fn want(order: Order, share: F64, tolerance_points: F64 = 1.0) -> Division {
  Division { targets: [Target { order, share }], tolerance_points }
}

const wide = Range { low: 0.01, high: 10.0 }  // A search that cuts off none of these ranges.
const fine = Generator { step: 0.001, limit: 50 }

test "the carrier is suppressed at its first null, to the nearest step" {
  expect recommend(calibrated(), wide, want(0, 0.0), fine).volts == 2.405
  finest = Generator { step: 0.000000001, limit: 9_000_000_000 }
  expect recommend(calibrated(), wide, want(0, 0.0), finest).volts == 2.404825558
}

test "the carrier and first sidebands are made equal" {
  targets = [Target { order: 0, share: 0.3002 }, Target { order: 1, share: 0.3002 }]
  advice = recommend(calibrated(), wide, Division { targets, tolerance_points: 1.0 }, fine)
  expect advice.volts == 1.435 and advice.is_reached and advice.is_certain
}

test "a later null is used only if the steps miss the first" {
  coarse = Generator { step: 0.5, limit: 6 }
  expect recommend(calibrated(), wide, want(0, 0.0), coarse).volts == 2.5
  expect recommend(calibrated(), wide, want(0, 0.0, tolerance_points: 0.1), coarse).volts == 5.5
}

test "a division that can't be had gets the closest setting, marked as missed" {
  limited = recommend(calibrated(), wide, want(0, 0.0), Generator { step: 0.3, limit: 2 })
  expect limited.volts == 1.8 and not limited.is_reached
  impossible = recommend(calibrated(), wide, want(1, 0.5), fine)
  expect impossible.volts == 1.841 and not impossible.is_reached
  expect recommend(calibrated(), wide, want(0, 0.0), Generator { step: 3, limit: 2 }).volts == 0
}

test "a faint share of a high order isn't left at 0 V, where there's none" {
  expect recommend(calibrated(), wide, want(4, 0.009), fine).volts == 2.699
  expect recommend(calibrated(), wide, want(30, 0.009), fine).volts == 28.786
  expect recommend(calibrated(), wide, want(each(4, 300), 0.0), fine).volts == 0
}

test "the lower of two dips close beside a crest is chosen" {
  // J_1's crest is at 1.841. The share is met exactly at the higher dip, and nearly at the lower.
  (depth, volts) = each((1.87, Volts(1.812)), (1.9, Volts(1.782)))
  expect recommend(calibrated(), wide, want(1, plain_jn(1, depth).powi(2)), fine).volts == volts
}

test "a dip is found on either side of the seam between two blocks of the scan" {
  steps = each(block_size - 2..block_size + 3)
  generator = Generator { step: 0.01, limit: 50 }
  division = want(11, plain_jn(11, F64(steps) / 100.0).powi(2))
  expect recommend(calibrated(), wide, division, generator).volts == generator.step * steps
}

test "a loose calibration is marked as uncertain" {
  advice = recommend(calibrated(uncertainty: 0.1), wide, want(0, 0.5), fine)
  expect advice.is_reached and not advice.is_certain
}

test "a calibration that the search cut off is uncertain, however narrow its range" {
  rival = calibrated(uncertainty: 0.001)
  searched =
    each(Range { ..wide, low: rival.strengths.low }, Range { ..wide, high: rival.strengths.high })

  whole = recommend(rival, wide, want(0, 0.5), fine)
  expect whole.is_certain
  expect recommend(rival, searched, want(0, 0.5), fine)
    == Recommendation { ..whole, is_certain: false }
  expect not recommend(rival, searched, want(1, 0.5), fine).is_reached
}

data Wish { order: u8, share: u8 }

test "the setting is as good as trying every step" (
  first: Wish,
  second: Wish?,
  step: u8,
  limit: u8,
) {
  wishes: List<Wish> = if second is some(wish) { [first, wish] } else { [first] }
  targets = wishes.map(wish => Target { order: wish.order % 6, share: F64(wish.share) / 600.0 })
  generator = Generator {
    step: Volts.units((Int(step) + 1) * 1_000_000),
    limit: Volts.units((Int(limit) + 1) * 70_000_000),
  }

  every_step = List.filled_by(generator.last_step() + 1, steps => steps)
  missed = misses(targets, F64(generator.step), every_step)
  least = missed.min_by(miss => miss) else panic("0 V is a setting")
  advice = recommend(calibrated(), wide, Division { targets, tolerance_points: 1.0 }, generator)
  expect advice.is_reached == (least <= 0.01)
  if not advice.is_reached {
    expect missed[advice.volts.units / generator.step.units] < least + 1e-9
  }
}

fn plain_miss(targets: [Target], depth: F64) -> F64 {
  errors =
    targets.map(target => (Bessel.jn([target.order], [depth])[0].powi(2) - target.share).abs())
  errors.max() else panic("something is wanted")
}

// A modulator of 0.5 to 3 radians per volt, which is known to within `spread` parts in 5,000.
data Modulator { strength: u8, spread: u8 }

fn Modulator.calibration(self) -> Calibration {
  (strength, spread) = (0.5 + F64(@strength) / 100.0, F64(@spread) / 5000.0)
  Calibration {
    best: made_up_trial(strength, total: 1.0, misfit: 0.0),
    strengths: Range { low: strength * (1.0 - spread), high: strength * (1.0 + spread / 2.0) },
  }
}

fn Wish.target(self) -> Target { Target { order: @order % 6, share: F64(@share) / 800.0 } }

test "the setting is the lowest dip within the tolerance" (
  modulator: Modulator,
  wish: Wish,
  step: u8,
) {
  (rival, targets) = (modulator.calibration(), [wish.target()])
  generator = Generator { step: Volts.units((Int(step) + 2) * 1_000_000), limit: 4 }
  last = generator.last_step()
  missed = List.filled_by(
    last + 1,
    steps => plain_miss(targets, rival.best.strength * F64(generator.step * steps)),
  )
  dips = List.filled_by(last + 1, steps => steps).filter(steps => {
    next = missed[steps..].first_where(miss => miss != missed[steps]) else F64.infinity()
    (steps == 0 or missed[steps - 1] > missed[steps]) and next > missed[steps]
  })

  closest = dips.min_by(steps => missed[steps]) else panic("some setting is the closest")
  expected = dips.first_where(steps => missed[steps] <= 0.01) else closest
  expect recommend(rival, wide, Division { targets, tolerance_points: 1.0 }, generator).volts
    == generator.step * expected
}

// Nulls and crests, each as its order and depth. A share near one is passed twice in a short span.
const turns: List<(Order, F64)> = [(0, 2.4048), (0, 3.8317), (1, 1.8412), (1, 3.8317), (2, 3.0542)]

data FineWish { turn: u8, has_second: Bool, step: u8, places: u8 }

test "no step that gives the division is passed over, however tight the tolerance" (
  wish: FineWish,
) {
  set_time_limit(120s)
  (order, turn) = turns[wish.turn % turns.size]
  generator = Generator { step: Volts.units((Int(wish.step) + 50) * 20_000), limit: 6 }
  tolerance_points = if wish.places % 8 == 0 { 0.0 } else { F64(10).powi(-Int(wish.places % 8)) }
  tolerance = tolerance_points / 100.0
  every_step = List.filled_by(generator.last_step() + 1, steps => steps)
  for place in -6..=6 {
    orders: List<Order> = if wish.has_second { [order, 8] } else { [order] }
    depth = turn + F64(place) * 0.0031
    targets = orders.map(n => Target { order: n, share: plain_jn(n, depth).powi(2) })
    missed = misses(targets, F64(generator.step), every_step)
    advice = recommend(calibrated(), wide, Division { targets, tolerance_points }, generator)
    chosen = advice.volts.units / generator.step.units
    if missed.find_where(miss => miss <= tolerance) is some(first) {
      expect advice.is_reached and missed[first..chosen + 1].all(miss => miss <= tolerance)
    } else {
      expect not advice.is_reached and missed.all(miss => missed[chosen] <= miss + 1e-12)
    }
  }
}

test "a division is only certain if every strength in the range gives it" (
  modulator: Modulator,
  first: Wish,
  second: Wish,
  tenths: u8,
) {
  rival = modulator.calibration()
  division = Division {
    targets: [first.target(), second.target()],
    tolerance_points: F64(tenths) / 10.0,
  }

  tolerance = division.tolerance_points / 100.0
  advice = recommend(rival, wide, division, Generator { step: 0.01, limit: 4 })
  expect advice.is_reached
    == (plain_miss(division.targets, rival.best.strength * F64(advice.volts)) <= tolerance)

  Range { low, high } = rival.strengths.times(F64(advice.volts))
  misses_across =
    List.filled_by(201, i => plain_miss(division.targets, low + (high - low) * F64(i) / 200.0))
  worst = misses_across.max() else panic("there are 201")
  if advice.is_certain { expect worst <= tolerance } else { expect worst > tolerance - 1e-4 }
}

fn met(volts: Volts) -> Recommendation {
  Recommendation { volts, outcomes: [], is_reached: true, is_certain: true }
}

fn uncertain(volts: Volts) -> Recommendation { Recommendation { ..met(volts), is_certain: false } }

fn unmet(volts: Volts) -> Recommendation {
  Recommendation { ..uncertain(volts), is_reached: false }
}

test verdict {
  [met(2)], false               => :settled(2)
  [met(2), met(2)], false       => :settled(2)
  [met(2), uncertain(2)], false => :tentative(2)
  [uncertain(2), met(2)], false => :tentative(2)
  [met(2), met(3)], false       => :undecided
  [met(2), unmet(2)], false     => :undecided
  [unmet(2), met(2)], false     => :undecided
  [met(2)], true                => :poor_fit
  [unmet(2), unmet(3)], false   => :out_of_reach
  [unmet(2)], true              => :out_of_reach
}
