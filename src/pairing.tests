import ./request { Peak }
import ./samples

const unchanged = Previous { scale: 1.0, offset: 0.0 }

fn most_pairs(request: Request, previous: Previous = unchanged) -> Size {
  chain.longest(near_pairs(request, previous))
}

test "a peak pairs right up to the limit or the tolerance, whichever is less" {
  (max_shift, reach) = each((none, 1.0), (some(0.5), 0.5), (some(3.0), 1.0))
  request = samples.plain([100.0 - reach, 200.0 + reach, 300.001 + reach], [100.0, 200.0, 300.0])
  expect most_pairs(request, Previous { ..unchanged, max_shift }) == 2
}

test "pairs are one to one, and needn't be the nearest" {
  expect most_pairs(samples.plain([99.9, 100.1], [100.0])) == 1
  expect most_pairs(samples.plain([100.0], [99.9, 100.1])) == 1
  expect most_pairs(samples.plain([100.0, 100.9], [99.1, 100.0])) == 2
}

test "pairs keep their order, even if the previous calibration turns back" {
  // It gives the peaks 9, 4, 1, 4 and 9.
  request = samples.plain([-3.0, -2.0, 1.0, 2.0, 3.0], [1.0, 4.0, 9.0])
  expect most_pairs(request, Previous { scale: 0.0, offset: 0.0, curvature: 1.0 }) == 3
  expect most_pairs(request, Previous { scale: -1.0, offset: 1.0 }) == 1
}

test "a faint peak isn't paired" {
  faint: List<Peak> = [Peak { position: 200.0, height: 5.0 }]
  expect most_pairs(Request { ..samples.plain([100.0], [100.0, 200.0]), faint }) == 1
}
