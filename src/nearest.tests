import ./samples

test "each peak gets its nearest line within the tolerance, unless a closer peak has it" {
  request = samples.plain([8.9, 19.5, 20.1, 20.3, 30.6, 41.0], [10.0, 20.0, 30.0, 31.0, 40.0])
  found = matches(request, Calibration { scale: 1.0, offset: 0.0 })
  expect found.pairs.map(pair => (pair.peak, pair.line)) == [(2, 1), (4, 3), (5, 4)]
}
