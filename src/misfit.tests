import ./peaks { Peak }

const flat_noise = Noise { floor: 10.0, background: 2.0, scatter: 0.0 }

fn measure(heights: [F64]) -> List<Peak> {
  heights.map(height => Peak { volts: 1.0, order: 0, reading: flat_noise.reading(height) })
}

fn fit(heights: [F64], shares: [F64]) -> Fit {
  best(measure(heights), flat_noise, shares.map(share => Range.at(share)))
}

expect fit([50.0, 25.0], [0.5, 0.25]) == Fit { total: 100.0, misfit: 0.0 }
expect fit([48.0, 52.0], [0.5, 0.5]) == Fit { total: 100.0, misfit: 2.0 }

test "a peak under the floor costs nothing until the prediction passes the floor" {
  faint = each(-3.0, 0.0, 9.9)
  expect fit([80.0, faint], [0.5, 0.0]) == Fit { total: 160.0, misfit: 0.0 }
  expect fit([80.0, faint], [0.5, 0.0625]) == Fit { total: 160.0, misfit: 0.0 }
  expect fit([14.0, faint], [0.5, 0.5]) == Fit { total: 24.0, misfit: 2.0 }
}

test "a peak that's seen where there can be no light is all misfit" {
  expect fit([20.0], [each(0.0, 1e-310)]) == Fit { total: 0.0, misfit: 100.0 }
}

// A reading, its share of the light, and how far to widen that share into a range.
data DrawnPeak { height: u8, share: u8, slack: u8 }

test "no total beats the best one, and no share in a range beats the range" (
  drawn: List<DrawnPeak>,
) {
  measured = measure([40.0] + drawn.map(peak => F64(peak.height)))
  shares = [Range.at(0.3)] + drawn.map(peak => Range.at(F64(peak.share) / 255.0))
  found = best(measured, flat_noise, shares)
  for factor in [0.0, 0.5, 0.999, 1.001, 2.0] {
    expect found.misfit <= with_total(measured, flat_noise, shares, found.total * factor) + 1e-9
  }

  var widened = copy shares
  for i, peak in drawn {
    widened[i + 1].low /= 1.0 + F64(peak.slack % 16)
    widened[i + 1].high += F64(peak.slack / 16) / 100.0
  }

  expect best(measured, flat_noise, widened).misfit <= found.misfit + 1e-9
}

test "one peak pins the total to three standard deviations" {
  totals = totals_within(measure([50.0]), flat_noise, [Range.at(0.5)], 9.0)
  expect totals.low.is_near(88.0, 1e-9) and totals.high.is_near(112.0, 1e-9)
  expect totals_within(measure([50.0]), flat_noise, [Range.at(0.0)], 1e6) == Range.at(0.0)
}

test "a range of shares is a bound, even beside shares too faint to choose a total" {
  shares: List<Range> = [Range { low: 1e-101, high: 1e-99 }, Range { low: 4e-101, high: 6e-101 }]
  expect fit([200.0, 100.0], [1e-100, 5e-101]).misfit < 1e-9
  expect best(measure([200.0, 100.0]), flat_noise, shares).misfit < 1e-9
}
