import ./bench { Bench, usual_noise }
import ./noise { Noise }
import ./peaks
import ./peaks_file

// The worst of these rows, by a Vpi of 3.4 V.
fn worst_of(rows: Str, noise: Noise = usual_noise) -> WorstPeak {
  measured = peaks_file.parse("volts,order,height,spectrum\n{rows}", noise)
  find(measured, scoring.trial(measured, 0.924))
}

test "a peak's error counts in its own standard deviations" {
  expect worst_of("1,0,650,a\n1,0,620,a\n1,1,172,a\n1,-2,16,a\n").peak
    == Peak { volts: 1.0, order: -2, reading: :seen(16.0) }
}

test "a peak under the floor can be worst only if it's expected above the floor" {
  (order, named) = each((2, 2), (5, 1))
  expect worst_of("1,{order},-900,a\n1,0,636,a\n1,0,636,a\n1,1,175,a\n").peak.order == named
}

test "a tie goes to the earlier spectrum, and then the earlier row" {
  good = "2,0,97,z\n2,0,97,a\n".repeat(5)
  worst = worst_of("{good}2,1,440,a\n2,-1,440,a\n2,-1,440,z\n2,1,440,z\n")
  expect worst.label == "z" and worst.peak.order == -1
}

test "readings equally far above and below are a tie, however the total is rounded" {
  first = 90.0 + F64(each(0..100)) / 10.0
  worst = worst_of("1,1,{first},a\n1,-1,106.3,a\n1,9,0,a\n", Noise { ..usual_noise, scatter: 0.0 })
  expect worst.peak.order == 1
}

test find_first_largest {
  [0.0, 0.0]                => 0
  [1.0, 5.0, 5.000_000_004] => 1
  [1.0, 5.0, 5.000_000_006] => 2
}

// A row whose height is off by a factor of `gain` / 100.
data Slip { is_second: Bool, tenths: u8, order: i8, gain: u8 }

test "no row adds more to the chi-square than the one that's named" (slips: List<Slip>) {
  bench = Bench { strength: 0.924 }
  var rows: List<(F64, Int, F64, Int)> = [
    (1.0, 0, 640.0, 0),
    (2.0, 0, 80.0, 1),
    (1.0, 1, 150.0, 0),
    (2.0, 1, 280.0, 1),
  ]
  for slip in slips {
    (volts, order) = (F64(slip.tenths % 50) / 10.0, Int(slip.order) % 5)
    height = bench.height(volts, order.abs()) * F64(slip.gain) / 100.0
    rows.push((volts, order, height, if slip.is_second { 1 } else { 0 }))
  }

  text = rows.map(((volts, order, height, label)) => "{volts},{order},{height},{label}\n").join("")
  measured = peaks_file.parse("volts,order,height,spectrum\n{text}", usual_noise)
  tried = scoring.trial(measured, bench.strength)
  worst = find(measured, tried)

  var sum = 0.0, most = 0.0, named = 0.0
  for (volts, order, height, label) in rows {
    expected = Bench { ..bench, total: tried.fits[label].total }.height(volts, order.abs())
    miss = if height < 3.0 { max(expected - 3.0, 0.0) } else { expected - height }
    added = miss * miss / (1.0 + (0.02 * max(height, 3.0)).powi(2))
    sum += added
    most = max(most, added)
    peak = Peak { volts, order, reading: usual_noise.reading(height) }
    if worst.peak == peak and worst.label == "{label}" {
      expect worst.expected.is_near(expected, 1e-6)
      named = added
    }
  }

  expect sum.is_near(tried.misfit, 1e-8 * sum) and named.is_near(most, 1e-8 * most)
}
