import ./bench { peak }

test says_nothing {
  [peak(1.0, 0, 2.9), peak(2.0, 1, 0.0)], 6.0                       => true
  [peak(0.0, 0, 90.0), peak(0.0, 1, 5.0)], 6.0                      => true
  [peak(1.0, 1, 90.0), peak(1.0, 1, 0.0)], 6.0                      => true
  [peak(1.0, 1, 90.0), peak(1.0, -1, 80.0)], 6.0                    => true
  [peak(1.0, 0, 90.0)], 6.0                                         => true
  [peak(1.0, 0, 0.0), peak(1.0, 1, 3.0)], 6.0                       => true
  [peak(1.0, 0, 5.9), peak(1.0, 1, 5.9)], 6.0                       => true
  [peak(1.0, 0, 0.0), peak(1.0, 1, 6.0)], 6.0                       => false
  [peak(0.0, 0, 90.0), peak(1.0, 0, 0.0)], 6.0                      => false
  [peak(1.0, 1, 90.0), peak(1.0, 1, 80.0), peak(2.0, 1, 70.0)], 6.0 => false
}

test "a height that equals the dark limit reaches it, however the sum is rounded" {
  (floor, background, height) = each(
    (3.0, 1.0, 6.0),
    (0.3, 0.1, 0.6),
    (0.1, 0.2, 0.7),
    (3e-9, 1e-9, 6e-9),
    (1.0 / 3.0, 1.0 / 3.0 / 3.0, 2.0 / 3.0),
  )
  expect dark_limit_of(Noise { floor, background, scatter: 0.5 }) == height
}
