import random
import ./report
import ./request { Distance, Previous }
import ./samples { check_sources, curved, monitored, scattered }

// ---- The estimate ----

// For the alignment of the first `count` peaks to the first `count` lines.
fn luck(positions: [F64], energies: [F64], count: Size, max_bow: Distance? = none) -> F64 {
  lucky_alignments(
    Request { ..samples.plain(positions, energies), max_bow },
    samples.in_step(count),
  )
}

test "one inner peak lands within 1 of its line, on a rise of 1,000, one time in 500" {
  expect luck([0.0, 602.0, 2000.0], [0.0, 300.0, 1000.0], 3).is_near(0.002, 1e-9)
}

test "longer lists give luck more trials" {
  // There are 4 ways to choose the peaks, and 10 to choose the lines.
  expect luck([0.0, 602.0, 2000.0, 2100.0], [0.0, 300.0, 1000.0, 1100.0, 1200.0], 3)
    .is_near(0.08, 1e-9)
}

test "two inner peaks can land either way around" {
  expect luck([0.0, 310.0, 695.0, 1000.0], [0.0, 300.0, 700.0, 1000.0], 4).is_near(0.0008, 1e-9)
}

test "a curve's freedom adds to luck, up to the most that it can bend and still rise" {
  // The inner peaks sag by 0.21 of the stretched curvature, which may be 4 × max_bow / 1,000 either
  // way. Past 1, plus 0.002 for the tolerance at the ends, the curve would turn back.
  (max_bow, leeway) = each((0.000001, 0.0), (10.0, 0.0336), (1000.0, 0.84168), (1e9, 0.84168))
  expect luck([0.0, 300.0, 700.0, 1000.0], [0.0, 310.0, 690.0, 1000.0], 4, max_bow)
    .is_near(2.0 * 0.02 * (0.02 + leeway), 1e-9)
}

test "matches that are on a curve are measured from it, and not from the chord" {
  // They don't miss it at all, so this is the rate of an exact fit.
  expect luck([0.0, 300.0, 700.0, 1000.0], [0.0, 279.0, 679.0, 1000.0], 4, 30.0)
    .is_near(2e-9, 1e-12)
}

test "an exact fit is as likely as the numbers are round" {
  // The line is 3/10 of the way up. One pair of ends in 10 has a channel there, out of 2,000.
  (positions, channels): (List<F64>, F64) = each(
    ([0.0, 600.0, 2000.0], 2000.0),
    ([0.5, 600.5, 2000.5], 2000.0),
    ([0.0, 600.3, 2001.0], 20_010.0),
  )
  energies: List<F64> = each([0.0, 300.0, 1000.0], [0.122, 0.125, 0.132])
  expect luck(positions, energies, 3).is_near(0.1 / channels, 1e-12)
}

test "an exact fit needs every inner peak to be in the right channel" {
  evenly = [0.0, 100.0, 200.0, 300.0]
  expect luck(evenly, evenly, 4).is_near(2.0 / (3.0 * 300.0 * 300.0), 1e-12)
}

// ---- The doubt in a report ----

test "an alignment could be chance from 1 time in 50 on" {
  // The middle peak lands within 10 of its line, on a rise of 1,000, one time in 50.
  expect report.of(samples.plain([0.0, 309.9, 1000.0], [0.0, 300.0, 1000.0], 50.0)).doubts == []
  expect report.of(samples.plain([0.0, 310.1, 1000.0], [0.0, 300.0, 1000.0], 50.0)).doubts
    == [:could_be_chance]
}

test "three peaks that only fit loosely, among longer lists, could be chance" {
  answer = report.of(check_sources([1319.4, 2343.4, 2661.0, 2917.6]))
  expect answer.matches.size == 3

  // Cobalt's two peaks also put cesium's just over two tolerances from its line.
  expect answer.status == :unconfirmed and answer.doubts == [:could_be_chance, :loose_end]
}

test "peaks that have nothing to do with the lines are seldom confirmed" {
  var rng = random.new(1), confirmed = 0
  (peaks, lines) = each((3, 3), (3, 8), (4, 6), (6, 6), (8, 12))
  tolerance = each(0.5, 2.0, 10.0)
  for _ in 0..500 {
    request = samples.plain(
      scattered(edit rng, peaks, 4096.0),
      scattered(edit rng, lines, 2000.0),
      tolerance,
    )
    if report.of(request).status == :confirmed { confirmed += 1 }
  }

  expect confirmed <= 15
}

test "unrelated peaks are seldom confirmed on a curve, however much bow is allowed" {
  set_time_limit(120s)
  var rng = random.new(15), confirmed = 0
  (peaks, lines) = each((4, 4), (4, 8), (6, 6), (7, 9))
  (tolerance, max_bow) = (each(2.0, 10.0), each(5.0, 100.0, 1e9))
  for _ in 0..300 {
    request =
      curved(scattered(edit rng, peaks, 4096.0), scattered(edit rng, lines, 2000.0), max_bow)
    if report.of(Request { ..request, tolerance }).status == :confirmed { confirmed += 1 }
  }

  expect confirmed <= 9
}

// ---- Round numbers in a report ----

const whole_europium: List<F64> = [
  122.0, 245.0, 344.0, 411.0, 444.0, 779.0, 867.0, 964.0, 1086.0, 1112.0, 1408.0,
]

fn against_europium(positions: [F64]) -> Request {
  Request {
    ..samples.plain(positions, whole_europium),
    previous: Previous { scale: 1.5, offset: 0.0 },
  }
}

test "three random whole channels that fit exactly could be chance" {
  answer = report.of(against_europium([80.0, 146.0, 248.0, 454.0, 599.0, 665.0, 866.0, 990.0]))
  expect answer.doubts == [:could_be_chance, :rival] and answer.drift == :unknown
}

test "three whole numbers are still confirmed when the lists are short" {
  answer = report.of(monitored([100.0, 250.0, 500.0], [100.0, 250.0, 500.0, 900.0]))
  expect answer.status == :confirmed and answer.drift == :steady
}

test "random channels seldom get a verdict, however round the numbers are" {
  set_time_limit(120s)
  var rng = random.new(18), verdicts = 0

  // A peak is at `start + width × channel`, plus up to `blur`.
  (top, start, width, blur) = each(
    (1023, 0.0, 1.0, 0.0),
    (1023, 0.0, 1.0, 1.0),
    (255, 0.0, 1.0, 0.0),
    (1023, 0.5, 1.0, 0.0),
    (1023, 0.0, 0.1, 0.0),
    (1023, 0.0, 2.0, 0.0),
  )
  energies = each(whole_europium, whole_europium.map(energy => 10.0 * (energy / 10.0).round()))
  channels = List.filled_by(top - 19, i => F64(20 + i))
  for _ in 0..1000 {
    positions = rng.sample(channels, 8).map(channel => start + width * channel + blur * rng.float())
    request = samples.plain(positions.sorted(), energies)
    if report.of(Request { ..request, previous: Previous { scale: 1.5, offset: 0.0 } }).drift
        != :unknown {
      verdicts += 1
    }
  }

  expect verdicts < 50
}

test "a true spectrum in whole channels is confirmed as often as one that's a hair off them" {
  var rng = random.new(19), whole = 0, blurred = 0
  (seen, strays) = each((4, 0), (4, 2), (6, 2))
  for _ in 0..300 {
    scale = 1.4 + 0.2 * rng.float()
    measured = rng.sample(whole_europium, seen).map(energy => energy / scale)
      + scattered(edit rng, strays, 1023.0)
    channels = Set.of(measured.map(position => position.to_int_clamped(0, 1023))).keys().sorted()
    if report.of(against_europium(channels.map(channel => F64(channel)))).status == :confirmed {
      whole += 1
    }

    if report.of(
      against_europium(channels.map(channel => F64(channel) + 0.0001 * rng.float()))
    ).status == :confirmed {
      blurred += 1
    }
  }

  expect blurred >= 60 and whole >= blurred - 3
}
