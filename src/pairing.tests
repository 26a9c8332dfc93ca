import random
import ./report
import ./request { Distance, Line, Peak }
import ./samples { curved, five_lines, monitored, scattered, steady_curve }

// ---- Pairing by itself ----

const unchanged = Previous { scale: 1.0, offset: 0.0 }

fn most_pairs(request: Request, previous: Previous = unchanged) -> Size {
  chain.longest(near_pairs(request, previous))
}

test "a peak pairs right up to the limit or the tolerance, whichever is less" {
  (max_shift, reach) = each((none, 1.0), (some(0.5), 0.5), (some(3.0), 1.0))
  request = samples.plain([100.0 - reach, 200.0 + reach, 300.001 + reach], [100.0, 200.0, 300.0])
  expect most_pairs(request, Previous { ..unchanged, max_shift }) == 2
}

test "pairs are one to one, and needn't be the nearest" {
  expect most_pairs(samples.plain([99.9, 100.1], [100.0])) == 1
  expect most_pairs(samples.plain([100.0], [99.9, 100.1])) == 1
  expect most_pairs(samples.plain([100.0, 100.9], [99.1, 100.0])) == 2
}

test "pairs keep their order, even if the previous calibration turns back" {
  // It gives the peaks 9, 4, 1, 4 and 9.
  request = samples.plain([-3.0, -2.0, 1.0, 2.0, 3.0], [1.0, 4.0, 9.0])
  expect most_pairs(request, Previous { scale: 0.0, offset: 0.0, curvature: 1.0 }) == 3
  expect most_pairs(request, Previous { scale: -1.0, offset: 1.0 }) == 1
}

test "a faint peak isn't paired" {
  faint: List<Peak> = [Peak { position: 200.0, height: 5.0 }]
  expect most_pairs(Request { ..samples.plain([100.0], [100.0, 200.0]), faint }) == 1
}

// The first three peaks and lines are at 100, 200 and 300. The best alignment has the last four.
fn outvoted(heights: [F64], first_match: Pair? = none) -> Bool {
  var request = samples.plain(
    [100.0, 200.0, 300.0, 1000.0, 2000.0, 3000.0, 4000.0],
    [100.0, 200.0, 300.0, 400.0, 500.0, 600.0, 700.0],
  )
  for i, height in heights { request.tall[i].height = height }

  var best = Alignment()
  if first_match is some(pair) { expect best.extend(pair) }
  for i in 3..7 { expect best.extend(Pair { peak: i, line: i }) }
  still_fits(request, unchanged, best)
}

test "all three of the tallest peaks have to pair, and of equal heights the lower position is taller" {
  expect outvoted([100.0, 100.0, 100.0])
  expect outvoted([101.0, 500.0, 101.0])
  expect not outvoted([99.0, 500.0, 500.0])
  expect not outvoted([500.0, 500.0, 100.0, 101.0])
}

test "no pair of a tallest peak may be a match, though its peak and line may be in other matches" {
  i = each(0..3)
  expect not outvoted([], Pair { peak: i, line: i })
  expect outvoted([], Pair { peak: i, line: (i + 1) % 3 })
}

test "of several ways to pair the three tallest peaks, one that avoids the matches is enough" {
  request = samples.plain(
    [100.0, 200.0, 300.0, 1000.0, 2000.0, 3000.0],
    [100.0, 100.5, 200.0, 300.0, 400.0, 500.0, 600.0],
  )
  var best = Alignment()
  for (peak, line) in [(0, each(0, 1)), (3, 4), (4, 5), (5, 6)] {
    expect best.extend(Pair { peak, line })
  }

  expect still_fits(request, unchanged, best)
}

// ---- In a report ----

// Without an offset, the previous curve is within 0.021 of all four lines.
fn slightly_curved(offset: F64 = 0.0) -> Request {
  Request {
    ..samples.plain([119.0, 1316.4, 2324.8, 2637.2], [59.54, 661.66, 1173.23, 1332.49], 4.0),
    previous: Previous { scale: 0.5, offset, curvature: 2e-6, max_shift: 1.0 },
  }
}

test "a previous curve that still fits isn't condemned by a straight line" {
  answer = report.of(slightly_curved())
  expect answer.status == :confirmed and answer.matches.size == 4
  expect answer.drift == :unknown and answer.shift == -2.038642
  expect answer.summary
    == "Can't tell whether the detector has drifted. The previous calibration still fits. "
      + "It's curved, so try max_bow. Named 4 of 4 peaks, with 0 strong lines missing."
}

test "a slightly curved detector is steady with max_bow, and has drifted if its curve no longer fits" {
  bowed = report.of(Request { ..slightly_curved(), max_bow: 5.0 })
  expect bowed.status == :confirmed and bowed.matches.size == 4 and bowed.drift == :steady
  moved = report.of(slightly_curved(1.5))
  expect moved.status == :confirmed and moved.matches.size == 4
  expect moved.drift == :drifted and moved.shift == 2.667324
  expect not bowed.summary.contains("still fits") and not moved.summary.contains("still fits")
}

test "a previous curve that still fits isn't condemned by an alignment that misnames a peak" {
  straight = Request {
    ..samples.plain([243.8, 272.5, 1777.1, 2871.9, 3594.6], five_lines, 4.0),
    previous: Previous { scale: 0.5, offset: 0.0, curvature: 3e-6 },
  }

  (request, shift, advice) = each(
    (steady_curve(11.0), 15.112233, "try a larger max_bow"),
    (straight, 14.590767, "try max_bow"),
  )
  answer = report.of(request)
  expect answer.status == :confirmed and answer.matches.size == 4
  expect answer.drift == :unknown and answer.shift == shift
  expect answer.summary.contains("still fits") and answer.summary.contains(advice)
}

test "a previous curve that still fits isn't condemned by readings that agree" {
  request = slightly_curved()
  answer =
    report.of(Request { ..request, lines: request.lines + [Line { name: "x", energy: 1332.6 }] })
  expect answer.doubts == [:rival] and answer.drift == :unknown
  expect answer.summary.contains("still fits") and not answer.summary.contains("agree")
}

test "a previous calibration only still fits within both the limit and the tolerance" {
  previous = each(
    Previous { scale: 1.002, offset: 0.0 },
    Previous { scale: 1.0, offset: 2.0, max_shift: 1.5 },
    Previous { scale: 1.0, offset: 0.5, max_shift: 0.25 },
  )
  energies = [100.0, 250.0, 500.0, 900.0]
  answer = report.of(Request { ..samples.plain(energies, energies), previous })
  expect answer.status == :confirmed and answer.drift == :drifted
}

test "a curved detector that hasn't moved is never called drifted, however it's fitted" {
  var rng = random.new(16), confirmed = 0
  (max_bow, limit): (Distance?, F64) = (each(none, some(0.3), some(10.0)), each(0.2, 0.5, 1.0))
  for _ in 0..200 {
    // It bows by up to three tolerances, and its noise is within the limit.
    previous = Previous { scale: 0.5, offset: 2.0, curvature: 1.5e-6 * (rng.float() - 0.5) }
    positions = scattered(edit rng, rng.between(3, 8), 4000.0)
    energies = positions.map(x => previous.energy_at(x) + 1.9 * limit * (rng.float() - 0.5))
    answer = report.of(Request {
      ..samples.plain(positions, (energies + scattered(edit rng, 2, 2000.0)).sorted()),
      max_bow,
      previous: Previous { ..previous, max_shift: limit },
    })

    expect answer.drift != :drifted
    if answer.status == :confirmed { confirmed += 1 }
  }

  expect confirmed >= 50
}

// At half a keV to a channel, the three tallest peaks are on the three highest lines.
fn tall_and_strays(scale: F64) -> Request {
  peaks = [
    (332.72, 16063.0),
    (782.12, 8486.0),
    (1675.77, 8327.0),
    (2027.49, 1473.0),
    (3040.57, 427.0),
    (4917.54, 911.0),
    (5044.33, 423.0),
  ]
  lines = [(88.03, 3.6), (165.86, 80.0), (391.7, 65.0), (834.85, 100.0)]
  Request {
    tall: peaks.map(((position, height)) => Peak { position, height }),
    lines: lines.map(((energy, intensity)) => Line { name: "{energy}", energy, intensity }),
    tolerance: 4.0,
    previous: Previous { scale, offset: 0.0 },
  }
}

test "small strays don't outvote the three tallest peaks" {
  (answer, moved) = (report.of(tall_and_strays(0.5)), report.of(tall_and_strays(0.51)))
  expect answer.status == :confirmed and answer.matches.size == 4
  expect answer.drift == :unknown and answer.shift == 1687.006926
  expect answer.summary.contains("still fits") and not answer.summary.contains("max_bow")
  expect moved.status == :confirmed and moved.matches == answer.matches and moved.drift == :drifted
}

test "a detector isn't called drifted if its three tallest peaks are in place, and strays line up" {
  var rng = random.new(17), outvoted = 0
  (strays, scale) = (each(4..=7), each(0.3, 1.7))
  for _ in 0..50 {
    energies = scattered(edit rng, 8, 2000.0)
    tallest = rng.sample(energies, 3).map(energy => Peak {
      position: energy + rng.float() - 0.5,
      height: 101.0 + 1000.0 * rng.float(),
    })

    // They're an image of the lines, so they make the best alignment.
    small = rng.sample(energies, strays)
      .map(energy => Peak { position: scale * energy + 2100.0, height: 100.0 * rng.float() })
    peaks = (tallest + small).sorted_by(peak => peak.position)
    answer = report.of(Request { ..monitored([], energies), tall: peaks })
    expect answer.drift != :drifted
    if answer.status == :confirmed and answer.matches[0].position > 2100.0 { outvoted += 1 }
  }

  expect outvoted >= 25
}
