import ./bench { Bench, dim_and_bright, made_up_trial }

test "the heights are the ones that the bench would give" {
  bench = Bench { strength: 1.2345, total: 700.0 }
  measured = bench.measure([1.0, 3.0], [0, 1, 2])
  predicted = heights(measured, made_up_trial(1.2345, total: 700.0, misfit: 0.0))
  for i, peak in measured.peaks {
    expect predicted[i].is_near(bench.height(peak.volts, peak.order), 1e-9)
  }
}

test "each spectrum gets its own total, and its heights come from that" {
  bench = Bench { strength: 0.9 }
  measured = bench.measure_drifting(dim_and_bright)
  tried = trial(measured, 0.9)
  expect tried.fits.map(fit => fit.total.round_to(6)) == [500.0, 40_000.0]
  expect tried.lowest_total() == tried.fits[0].total and tried.misfit < 1e-15
  predicted = heights(measured, tried)
  for i, peak in measured.peaks {
    power = if i < 3 { 0.5 } else { 40.0 }
    expect predicted[i].is_near(power * bench.height(peak.volts, peak.order), 1e-6)
  }
}
