import math { pi }

fn vpi_between(min_vpi: Magnitude?, max_vpi: Magnitude?) -> Request {
  generator = Generator { step: 0.01, limit: 5 }
  Request { generator, wanted: Division { targets: [], tolerance: 0.01 }, min_vpi, max_vpi }
}

test "a search may go to 10,000 radians at the top voltage, and no deeper" {
  top_volts = each(0.01, 100.0)
  deepest_vpi = pi * top_volts / 10_000.0
  expect strengths_to_search(vpi_between(deepest_vpi * 1.001, none), top_volts) succeeds
  expect strengths_to_search(vpi_between(deepest_vpi * 0.999, none), top_volts) fails :too_deep
}

expect strengths_to_search(vpi_between(4.0, 4.0), 1.0) fails :empty
