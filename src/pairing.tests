import ./request { Peak }
import ./samples

const unchanged = Previous { scale: 1.0, offset: 0.0 }

fn most_pairs(request: Request, previous: Previous = unchanged) -> Size {
  chain.longest(near_pairs(request, previous))
}

test "a peak pairs right up to the limit or the tolerance, whichever is less" {
  (max_shift, reach) = each((none, 1.0), (some(0.5), 0.5), (some(3.0), 1.0))
  request = samples.plain([100.0 - reach, 200.0 + reach, 300.001 + reach], [100.0, 200.0, 300.0])
  expect most_pairs(request, Previous { ..unchanged, max_shift }) == 2
}

test "pairs are one to one, and needn't be the nearest" {
  expect most_pairs(samples.plain([99.9, 100.1], [100.0])) == 1
  expect most_pairs(samples.plain([100.0], [99.9, 100.1])) == 1
  expect most_pairs(samples.plain([100.0, 100.9], [99.1, 100.0])) == 2
}

test "pairs keep their order, even if the previous calibration turns back" {
  // It gives the peaks 9, 4, 1, 4 and 9.
  request = samples.plain([-3.0, -2.0, 1.0, 2.0, 3.0], [1.0, 4.0, 9.0])
  expect most_pairs(request, Previous { scale: 0.0, offset: 0.0, curvature: 1.0 }) == 3
  expect most_pairs(request, Previous { scale: -1.0, offset: 1.0 }) == 1
}

test "a faint peak isn't paired" {
  faint: List<Peak> = [Peak { position: 200.0, height: 5.0 }]
  expect most_pairs(Request { ..samples.plain([100.0], [100.0, 200.0]), faint }) == 1
}

// The first three peaks and lines are at 100, 200 and 300. The best alignment has the last four.
fn outvoted(heights: [F64], first_match: Pair? = none) -> Bool {
  var request = samples.plain(
    [100.0, 200.0, 300.0, 1000.0, 2000.0, 3000.0, 4000.0],
    [100.0, 200.0, 300.0, 400.0, 500.0, 600.0, 700.0],
  )
  for i, height in heights { request.tall[i].height = height }

  var best = Alignment()
  if first_match is some(pair) { expect best.extend(pair) }
  for i in 3..7 { expect best.extend(Pair { peak: i, line: i }) }
  still_fits(request, unchanged, best)
}

test "all three of the tallest peaks have to pair, and of equal heights the lower position is taller" {
  expect outvoted([100.0, 100.0, 100.0])
  expect outvoted([101.0, 500.0, 101.0])
  expect not outvoted([99.0, 500.0, 500.0])
  expect not outvoted([500.0, 500.0, 100.0, 101.0])
}

test "no pair of a tallest peak may be a match, though its peak and line may be in other matches" {
  i = each(0..3)
  expect not outvoted([], Pair { peak: i, line: i })
  expect outvoted([], Pair { peak: i, line: (i + 1) % 3 })
}

test "of several ways to pair the three tallest peaks, one that avoids the matches is enough" {
  request = samples.plain(
    [100.0, 200.0, 300.0, 1000.0, 2000.0, 3000.0],
    [100.0, 100.5, 200.0, 300.0, 400.0, 500.0, 600.0],
  )
  var best = Alignment()
  for (peak, line) in [(0, each(0, 1)), (3, 4), (4, 5), (5, 6)] {
    expect best.extend(Pair { peak, line })
  }

  expect still_fits(request, unchanged, best)
}
