import math { pi }
import ./bench { Bench }
import ./generator { Volts }

fn vpi_between(min_vpi: Magnitude?, max_vpi: Magnitude?) -> Request {
  generator = Generator { step: 0.01, limit: 5 }
  Request { generator, wanted: Division { targets: [], tolerance_points: 1.0 }, min_vpi, max_vpi }
}

test "a search may go to 10,000 radians at the top voltage, and no deeper" {
  top_volts = each(0.01, 100.0)
  deepest_vpi = pi * top_volts / 10_000.0
  expect strengths_to_search(vpi_between(deepest_vpi * 1.001, none), top_volts) succeeds
  expect strengths_to_search(vpi_between(deepest_vpi * 0.999, none), top_volts) fails :too_deep
}

expect strengths_to_search(vpi_between(4.0, 4.0), 1.0) fails :empty

// The carrier at 0 V, at a weak drive that places Vpi roughly, and at 1 V, which leaves rivals.
data Survey { depth: u8, limit: u8, has_low_min_vpi: Bool }

test "every rival is still searched once the proposed peak is in the file" (survey: Survey) {
  set_time_limit(120s)
  bench = Bench { strength: 31.0 - F64(survey.depth) / 8.5 }
  measured = bench.measure([0.0, 0.9 / bench.strength, 1.0], [0])
  request = Request {
    ..vpi_between(if survey.has_low_min_vpi { 0.001 } else { none }, none),
    generator: Generator { step: 0.01, limit: Volts(50 - survey.limit % 50) },
  }

  found = analyze(measured, request)
  if found.proposal is some(next) {
    searched = strengths_to_search(request, max(measured.top_volts, F64(next.volts)))
    for rival in found.rivals {
      expect searched.low <= rival.strengths.low and rival.strengths.high <= searched.high
    }
  }
}
