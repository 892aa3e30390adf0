// These tests call the real C library.
import ./bench { plain_jn }

test "jn gives the values in Abramowitz and Stegun's table 9.1" {
  amplitudes = Bessel.jn([0, 1, 2, 0, 3], [1.0, 1.0, 5.0, 0.0, 0.0])
  for i, expected in [0.765197686557967, 0.4400505857, 0.0465651163, 1.0, 0.0] {
    expect amplitudes[i].is_near(expected, 1e-10)
  }

  expect Bessel.jn([], []).is_empty()
}

test "jn agrees with Bessel's integral" (order: u8, hundredths: u16) {
  depth = F64(hundredths) / 200.0
  expect (Bessel.jn([order], [depth])[0] - plain_jn(order, depth)).abs() < 1e-12
}

test "the shares of all the peaks add up to all the light" {
  depth = each(0.0, 0.3, 2.404825557695773, 17.0)
  var sum = shares(0, [depth])[0]
  for order in 1..60 { sum += 2.0 * shares(order, [depth])[0] }
  expect sum.is_near(1.0, 1e-12)
}

test "a share stays within its bounds between two depths" {
  width = each(0.01, 0.3, 2.0, 7.0)
  for order in 0..5 {
    for start in 0..60 {
      depths = List.filled_by(21, i => 0.2 * F64(start) + width * F64(i) / 20.0)
      ends = Bessel.jn([order, order], [depths[0], depths[20]])
      bounds = loose_share_between(ends[0], ends[1], width)
      expect shares(order, depths).all(share => bounds.low <= share <= bounds.high)
    }
  }
}

expect loose_share_between(-0.5, -0.5, 0.0) == Range.at(0.25)
expect loose_share_between(-0.25, 0.5, 0.0) == Range { low: 0.0, high: 0.25 }

test "a range of depths that holds a null and a crest has both in its bounds" {
  bounds = share_over(1, Range { low: 1.0, high: 4.5 })
  expect bounds.low == 0.0 and 0.33856 < bounds.high < 0.3387
}

test "a known order's share stays within its bounds, up to its first crest and past it" {
  order: Order = each(0, 1, 2, 3, 5, 10, 100, 1000, 6000)
  width = each(0.01, 0.3, 2.0, 7.0, 40.0)
  for start in 0..60 {
    depths = List.filled_by(21, i => F64(order + 2) * F64(start) / 40.0 + width * F64(i) / 20.0)
    ends = Bessel.jn([order, order], [depths[0], depths[20]])
    bounds =
      tight_share_between(order, Range { low: depths[0], high: depths[20] }, ends[0], ends[1])
    expect shares(order, depths).all(share => bounds.low <= share <= bounds.high)
  }
}

test "no amplitude is given as 0 if it would have a share" (drawn: Order) {
  order = max(drawn, 1)
  var dark = 0.0, lit = F64(order)
  for _ in 0..1100 {
    depth = (dark + lit) / 2.0
    if Bessel.jn([order], [depth])[0] == 0.0 { dark = depth } else { lit = depth }
  }

  // J_n only rises here, so even the first amplitude that isn't 0 is above all of those.
  expect shares(order, [lit]) == [0.0]
}
