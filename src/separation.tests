import ./bench { Bench }
import ./peaks { Peak }

const searched = Range { low: 0.01, high: 2.6 }
const usual_generator = Generator { step: 0.05, limit: 5 }

fn around(expected: F64, reach: F64) -> Forecast {
  Forecast { expected, heights: Range { low: expected - reach, high: expected + reach } }
}

test "a pair is apart only if its forecasts don't touch" {
  expect merit([around(50.0, 5.0), around(10.0, 5.0)])
    == Merit { pairs_apart: 1, least_clearance: 4.0 }
  expect merit([around(10.0, 5.0), around(20.0, 5.0)])
    == Merit { pairs_apart: 0, least_clearance: 1.0 }
  expect merit([around(10.0, 1.0), around(30.0, 25.0), around(50.0, 1.0)]).pairs_apart == 1
  expect merit([around(3.0, 2.0), around(3.0, 2.0), around(50.0, 1.0)])
    == Merit { pairs_apart: 2, least_clearance: 0.0 }
}

test next_setting {
  0, 5000    => 1
  200, 5000  => 201
  399, 5000  => 400
  400, 5000  => 402
  1000, 5000 => 1005
  1000, 1002 => 1002
}

test "whichever rival is right, the proposed peak leaves just that one" {
  measured = Bench { strength: 0.92 }.measure([0.0, 2.2], [0])
  findings = calibration.find(measured, searched)
  proposal = propose(measured, findings, usual_generator)
  expect findings.rivals.size == 3 and proposal.pairs_apart == 3
  for index, truth in findings.rivals {
    bench = Bench { strength: truth.best.strength, total: truth.best.total }
    height = bench.height(F64(proposal.volts), proposal.order)
    forecast = proposal.forecasts[index].heights
    expect forecast.low <= max(height, measured.noise.floor) <= forecast.high

    new = Peak {
      volts: F64(proposal.volts),
      order: proposal.order,
      reading: measured.noise.reading(height),
    }

    left = calibration.find(Measurements(measured.peaks + [new], measured.noise), searched).rivals
    expect left.size == 1 and left[0].best.strength.is_near(truth.best.strength, 1e-4)
  }
}

test "rivals that differ only under the floor aren't said to be apart" {
  measured = Bench { strength: 0.92 }.measure([0.0, 2.2], [0])
  findings = calibration.find(measured, searched)
  proposal = propose(measured, findings, Generator { step: 0.01, limit: 0.025 })
  expect proposal.pairs_apart == 0 and proposal.volts <= 0.02
}

test "a generator with very many steps is searched quickly" {
  measured = Bench { strength: 0.92 }.measure([0.0, 2.2], [0])
  finest = Generator { step: 0.000000001, limit: 9_000_000_000 }
  expect propose(measured, calibration.find(measured, searched), finest).pairs_apart == 3
}
