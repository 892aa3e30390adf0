import ./search { Trial }

// A modulator of about one radian per volt, so that a voltage is a depth.
fn calibrated(uncertainty: F64 = 0.0) -> Calibration {
  Calibration {
    best: Trial { strength: 1.0, total: 1.0, misfit: 0.0 },
    strengths: Range { low: 1.0 - uncertainty, high: 1.0 + uncertainty },
  }
}

fn want(order: Order, share: F64, tolerance: F64 = 0.01) -> Division {
  Division { targets: [Target { order, share }], tolerance }
}

const fine = Generator { step: 0.001, limit: 50 }

test "the carrier is suppressed at its first null, to the nearest step" {
  expect recommend(calibrated(), want(0, 0.0), fine).volts == 2.405
  finest = Generator { step: 0.000000001, limit: 9_000_000_000 }
  expect recommend(calibrated(), want(0, 0.0), finest).volts == 2.404825558
}

test "the carrier and first sidebands are made equal" {
  targets = [Target { order: 0, share: 0.3002 }, Target { order: 1, share: 0.3002 }]
  advice = recommend(calibrated(), Division { targets, tolerance: 0.01 }, fine)
  expect advice.volts == 1.435 and advice.is_reached and advice.is_certain
}

test "a later null is used only if the steps miss the first" {
  coarse = Generator { step: 0.5, limit: 6 }
  expect recommend(calibrated(), want(0, 0.0), coarse).volts == 2.5
  expect recommend(calibrated(), want(0, 0.0, tolerance: 0.001), coarse).volts == 5.5
}

test "a division that can't be had gets the closest setting, marked as missed" {
  limited = recommend(calibrated(), want(0, 0.0), Generator { step: 0.3, limit: 2 })
  expect limited.volts == 1.8 and not limited.is_reached
  impossible = recommend(calibrated(), want(1, 0.5), fine)
  expect impossible.volts == 1.841 and not impossible.is_reached
  expect recommend(calibrated(), want(0, 0.0), Generator { step: 3, limit: 2 }).volts == 0
}

test "a loose calibration is marked as uncertain" {
  advice = recommend(calibrated(uncertainty: 0.1), want(0, 0.5), fine)
  expect advice.is_reached and not advice.is_certain
}

data Wish { order: u8, share: u8 }

test "the setting is as good as trying every step" (
  first: Wish,
  second: Wish?,
  step: u8,
  limit: u8,
) {
  wishes: List<Wish> = if second is some(wish) { [first, wish] } else { [first] }
  targets = wishes.map(wish => Target { order: wish.order % 6, share: F64(wish.share) / 600.0 })
  generator = Generator {
    step: Volts.units((Int(step) + 1) * 1_000_000),
    limit: Volts.units((Int(limit) + 1) * 70_000_000),
  }

  every_step = List.filled_by(generator.last_step() + 1, steps => steps)
  missed = misses(targets, F64(generator.step), every_step)
  least = missed.min_by(miss => miss) else panic("0 V is a setting")
  advice = recommend(calibrated(), Division { targets, tolerance: 0.01 }, generator)
  expect advice.is_reached == (least <= 0.01)
  if not advice.is_reached {
    expect missed[advice.volts.units / generator.step.units] < least + 1e-9
  }
}

fn met(volts: Volts) -> Recommendation {
  Recommendation { volts, outcomes: [], is_reached: true, is_certain: true }
}

fn uncertain(volts: Volts) -> Recommendation { Recommendation { ..met(volts), is_certain: false } }

fn unmet(volts: Volts) -> Recommendation {
  Recommendation { ..uncertain(volts), is_reached: false }
}

test verdict {
  [met(2)], false               => :settled(2)
  [met(2), met(2)], false       => :settled(2)
  [met(2), uncertain(2)], false => :tentative(2)
  [uncertain(2), met(2)], false => :tentative(2)
  [met(2), met(3)], false       => :undecided
  [met(2), unmet(2)], false     => :undecided
  [unmet(2), met(2)], false     => :undecided
  [met(2)], true                => :poor_fit
  [unmet(2), unmet(3)], false   => :out_of_reach
  [unmet(2)], true              => :out_of_reach
}
