import random
import ./drift { Drift }
import ./report
import ./samples { bowed_lines, bowed_peaks, curved, monitored, scattered }
import ./verdict { Doubt }

// ---- Which matches count ----

test "two close strays can't vouch for each other" {
  answer = report.of(monitored([72.8, 74.97, 964.8, 969.0], [72.8, 74.97, 1085.8, 1089.7]))
  expect answer.matches.size == 4
  expect answer.drift == :unknown
  expect answer.status == :unconfirmed and answer.doubts == [:too_few_matches]
  expect answer.summary.contains("Close peaks count as one.")
}

test "a match counts from 2% of the span above the last one that counted" {
  (energies, is_enough): (List<F64>, Bool) = each(
    ([100.0, 121.0, 1100.0], true),
    ([100.0, 120.0, 1100.0], true),
    ([100.0, 119.0, 1100.0], false),
    ([100.0, 107.0, 450.0], true),
    ([100.0, 1080.0, 1100.0], true),
    ([100.0, 1081.0, 1100.0], false),
    ([100.0, 112.0, 123.0, 1100.0], true),  // No gap is 2%, but two together are.
    ([-1100.0, -1081.0, -100.0], false),
  )
  answer = report.of(monitored(energies, energies))
  expect answer.matches.size == energies.size
  expect answer.doubts == if is_enough { [] } else { [:too_few_matches] }
  expect answer.drift == if is_enough { Drift.steady } else { :unknown }
  expect answer.summary.contains("Close peaks count as one.") == not is_enough
}

test "for matches to count, it's their lines that have to be 2% apart, and not their peaks" {
  expect report.of(samples.plain([100.0, 119.99, 1100.0], [100.0, 120.01, 1100.0], 2.0)).doubts
    == []
  expect report.of(samples.plain([100.0, 120.01, 1100.0], [100.0, 119.99, 1100.0], 2.0)).doubts
    == [:too_few_matches]
}

test "a close pair is still named, when there are enough matches without it" {
  energies = [79.61, 81.0, 356.01, 661.66, 1332.49]
  answer = report.of(monitored(energies, energies, 0.3))
  expect answer.status == :confirmed and answer.drift == :steady and answer.matches.size == 5
  expect not answer.summary.contains("Close peaks")
}

test "a twin just above a match changes no doubt" {
  var rng = random.new(8), seen = Set<List<Doubt>>()
  for _ in 0..600 {
    energies = List.filled_by(rng.between(2, 5), i => 300.0 * F64(i) + 250.0 * rng.float())
    positions = energies.map(energy => energy + 0.4 * rng.normal())
    lines = energies + scattered(edit rng, rng.between(0, 3), 2000.0)
    alone = report.of(samples.plain(positions, lines.sorted()))
    twin = rng.choice(alone.matches) else panic("any two peaks fit")
    gap = 0.015 * (alone.matches[alone.matches.size - 1].energy - alone.matches[0].energy)
    paired = report.of(
      samples.plain(
        (positions + [twin.position + gap]).sorted(),
        (lines + [twin.energy + gap]).sorted(),
      )
    )

    // The twin is scored and fitted, so it can change which alignment is the best, or its rival.
    if paired.matches.map(named => named.energy)
        != (alone.matches.map(named => named.energy) + [twin.energy + gap]).sorted() {
      continue
    }

    doubts = alone.doubts.filter(doubt => doubt != :rival)
    expect paired.doubts.filter(doubt => doubt != :rival) == doubts
    seen.add(doubts)
  }

  expect seen.has_all(Set.of([List<Doubt>(), [:too_few_matches], [:could_be_chance], [:loose_end]]))
}

test "with max_bow it takes four matches that count, even if the fit is straight" {
  (positions, energies): (List<F64>, List<F64>) = each(
    ([100.0, 500.0, 1100.0], [100.4, 510.0, 1148.4]),
    ([100.0, 500.0, 505.0, 1100.0], [100.4, 510.0, 515.201, 1148.4]),
    ([100.0, 500.0, 1100.0], [100.0, 500.0, 1100.0]),
  )
  answer = report.of(curved(positions, energies))
  expect answer.matches.size == positions.size
  expect answer.doubts == [:too_few_matches] and answer.drift == :unknown
  expect answer.summary.contains("at least four")
  expect answer.summary.contains("Close peaks count as one.") == (positions.size == 4)
  expect report.of(curved(bowed_peaks[1..], bowed_lines[1..])).status == :confirmed
}

// ---- Tight clusters ----

test "two clusters of peaks could be chance if they're under 1% wide, whatever their lines" {
  (width, is_tight) = each((0.1, true), (9.9, true), (10.1, false))
  answer =
    report.of(samples.plain([0.0, width, 1000.0 - width, 1000.0], [0.0, 21.0, 979.0, 1000.0], 30.0))
  expect answer.matches.size == 4
  expect answer.doubts == if is_tight { [:could_be_chance] } else { [] }
}

test "two tight clusters of peaks are never confirmed, and never give a verdict on drift" {
  var rng = random.new(7), bridged = 0

  // With the wider tolerance, a cluster's lines can be much further apart than its peaks.
  (tolerance, jitter) = each((1.0, 0.3), (30.0, 60.0))
  (below, above) = (each(1..=3), each(1..=3))
  for _ in 0..100 {
    positions = scattered(edit rng, below, 9.0).map(position => position + 100.0)
      + scattered(edit rng, above, 9.0).map(position => position + 1100.0)
    scale = 0.8 + 0.4 * rng.float()
    energies = positions.map(position => scale * position + jitter * rng.float()).sorted()
    answer = report.of(monitored(positions, energies, tolerance))

    // Three peaks of one cluster may be well spread out, on their own scale.
    named = answer.matches.map(found => found.position)
    if named.all(position => position < 500.0) or named.all(position => position > 500.0) {
      continue
    }

    bridged += 1
    expect answer.status != :confirmed and answer.drift == :unknown
  }

  expect bridged >= 90
}

test "a curve could be chance unless four of its peaks are 1% of their span apart" {
  (width, is_tight) = each((0.1, true), (9.9, true), (10.1, false))
  positions = [0.0, width, 500.0, 500.0 + width, 1000.0 - width, 1000.0]
  energies = [0.0, 21.0, 500.0, 521.0, 979.0, 1000.0]
  answer = report.of(Request { ..curved(positions, energies), tolerance: 30.0 })
  expect answer.matches.size == 6
  expect answer.doubts == if is_tight { [:could_be_chance] } else { [] }
}

test "with max_bow, three tight clusters are never confirmed, and never give a verdict on drift" {
  var rng = random.new(14), bridged = 0
  (tolerance, jitter) = each((1.0, 0.3), (30.0, 60.0))
  max_bow = each(0.000001, 40.0, 1e9)
  for _ in 0..100 {
    var positions = List<F64>()
    for start in [100.0, 300.0 + 600.0 * rng.float(), 1100.0] {
      positions.append(
        scattered(edit rng, rng.between(1, 3), 9.0).map(position => start + position)
      )
    }

    bow = min(max_bow, 100.0) * (2.0 * rng.float() - 1.0)
    energies = positions.map(x => x + bow * ((x - 600.0) / 510.0).powi(2) + jitter * rng.float())
    answer = report.of(Request { ..curved(positions, energies, max_bow), tolerance })

    // Without both of the outer clusters, the peaks may be well spread out on their own scale.
    named = answer.matches.map(found => found.position)
    if named[0] > 200.0 or named[named.size - 1] < 1000.0 { continue }
    bridged += 1
    expect answer.status != :confirmed and answer.drift == :unknown
  }

  expect bridged >= 90
}
