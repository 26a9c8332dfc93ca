// The two exceptions have their tests in pairing.tests and moved_end.tests.
import json
import random
import ./model
import ./report
import ./request { Distance, Previous }
import ./samples { barium, bowed_lines, bowed_peaks, check_sources, curved, monitored, old_curve }

// ---- One reading ----

fn compared(positions: [F64], scale: F64, max_shift: Distance? = none) -> report.Report {
  report.of(Request {
    ..check_sources(positions),
    previous: Previous { scale, offset: 2.0, max_shift },
  })
}

test "with nothing to compare, nothing is said about drift" {
  answer = report.of(check_sources([1319.4, 2342.4, 2661.0]))
  expect answer.drift is none and answer.shift is none
}

test "a confirmed calibration says whether the detector has drifted" {
  positions = [1319.4, 2342.4, 2661.0, 2917.6]
  expect compared(positions, 0.5003).drift == :steady

  // The shift is taken at the last peak that was named, and not at the stray one beyond it.
  answer = compared(positions, 0.501)
  expect answer.drift == :drifted and answer.shift == 2.661
  expect answer.summary.starts_with("The detector has drifted. Named 3 of 4 peaks")
  expect compared(positions, 0.501, max_shift: 3.0).drift == :steady
}

test "a drift just past the limit is reported, at either end of the spectrum and in either direction" {
  (tolerance, max_shift, limit) =
    each((0.5, none, 0.5), (0.5, some(0.2), 0.2), (0.5, some(3.0), 3.0))
  (share, expected) =
    each((0.0, Drift.steady), (0.999, :steady), (1.001, :drifted), (50.0, :drifted))
  shift = each(-1.0, 1.0) * share * limit

  // The previous calibration is out by `shift` at one end, and by a part of that at the other.
  (low, high) = (1319.4, 2661.0)
  part = each(-0.9, 0.0, 0.9)
  (at_low, at_high) = each((shift, part * shift), (part * shift, shift))
  tilt = (at_high - at_low) / (high - low)
  previous = Previous { scale: 0.5 + tilt, offset: 2.0 + at_low - tilt * low, max_shift }

  answer = report.of(Request { ..check_sources([low, 2342.4, high]), tolerance, previous })
  expect answer.drift == expected
  expect answer.shift is some(reported) and reported.is_near(shift, 1e-6)
}

test "the summary begins with the verdict on drift" {
  positions = [1319.4, 2342.4, 2661.0]
  expect compared(positions, 0.5).summary.starts_with("The detector hasn't drifted. Named 3")
  expect compared(positions, 0.6).summary.starts_with("The detector has drifted. Named 3")
  expect compared(positions[1..], 0.5).summary
    .starts_with("Can't tell whether the detector has drifted. Named 2")
}

test "drift is unknown if there's any doubt but a rival" {
  positions = each(List<F64>(), [2342.4, 2661.0], [1319.4, 2343.4, 2661.0, 2917.6])
  expect compared(positions, each(0.5, 0.7)).drift == :unknown
}

test "a previous curve is compared whole, and doesn't bend the new calibration" {
  answer = report.of(Request { ..samples.plain(bowed_peaks, bowed_peaks), previous: old_curve })
  expect answer.status == :confirmed and answer.drift == :drifted and answer.shift == 48.4
  expect json.encode(answer).contains(`"calibration":{"scale":1,"offset":0},"matches"`)
}

test "a straight previous calibration that's right at both ends of a curve has drifted" {
  previous = Previous { scale: 1.048, offset: -4.4 }
  answer = report.of(Request { ..curved(bowed_peaks, bowed_lines), previous })
  expect answer.drift == :drifted and answer.shift == 9.6
}

test "the previous calibration changes nothing but the drift, the shift and the summary" {
  is_curved = each(false, true)
  for seed in 0..500 {
    request = samples.small(seed, is_curved)
    plain = report.of(request)
    fitted = plain.calibration else continue
    previous = Previous {
      scale: fitted.scale,
      offset: fitted.offset + F64(seed % 3) * request.tolerance,
      curvature: (fitted.curvature else 0.0) + 0.001 * F64(seed % 2),
    }

    answer = report.of(Request { ..request, previous })
    expect report.Report { ..answer, drift: none, shift: none, summary: plain.summary } == plain
  }
}

// ---- Several readings ----

test "a doublet is ambiguous, but doesn't cost the verdict on drift" {
  (scale, expected) = each((1.0, Drift.steady), (1.01, :drifted))
  answer = report.of(Request {
    ..samples.background_and([], []),
    previous: Previous { scale, offset: 0.0 },
  })

  expect answer.status == :ambiguous and answer.doubts == [:rival] and answer.drift == expected
  expect answer.matches[0].energy == 186.21
  expect answer.rival.map(rival => rival.matches[0].energy) == 185.72
  expect answer.summary.starts_with(expected.explanation)
  expect answer.summary.ends_with("The readings agree on drift.")
}

test "readings with different calibrations give a verdict only if it's the same" {
  (offset, expected) = each((0.0, Drift.unknown), (100.0, :unknown), (50.0, :drifted))
  comb = [100.0, 200.0, 300.0, 400.0]
  answer = report.of(Request {
    ..samples.plain(comb, comb + [500.0]),
    previous: Previous { scale: 1.0, offset },
  })

  expect answer.status == :ambiguous and answer.drift == expected
  expect answer.summary.contains("agree") == (expected == :drifted)
}

test "a rival that isn't shown can withhold the verdict" {
  request = monitored([100.0, 200.0, 300.0, 400.0], [100.0, 200.0, 200.1, 300.0, 400.0, 501.2])
  answer = report.of(request)
  expect answer.doubts == [:rival] and answer.shift == 0.0
  expect answer.rival.map(rival => rival.matches.map(named => named.energy))
    == [100.0, 200.1, 300.0, 400.0]
  expect answer.drift == :unknown

  // That's an answer, so it needn't wait for a long search.
  expect report.if_finished(request, 100_000) == answer
}

test "readings that agree don't outweigh another doubt" {
  answer = report.of(monitored(barium + [1420.0], barium + [1408.0, 1409.0], 2.0))
  expect answer.doubts == [:loose_end, :rival] and answer.drift == :unknown
}

test "if the steps run out before every reading is judged, that only costs the verdict" {
  request = samples.twinned(6)
  var seen = Set<Drift?>()
  for steps in 0..150_000 by 1000 {
    answer = report.of(request, steps)
    expect answer.doubts == report.of(Request { ..request, previous: none }, steps).doubts
    expect answer.drift
      == if report.if_finished(request, steps) is none { Drift.unknown } else { :steady }
    if answer.doubts == [:rival] { seen.add(answer.drift) }
  }

  expect seen.size == 2
}

// Tries previous calibrations around the best one, where its rivals are likeliest to disagree, and
// counts each outcome. `all` has to include every rival.
fn compare_verdicts(request: Request, all: [model.Scored], edit counts: Map<Text, Int>) {
  Findings { best, rival, .. } = search.find(request)
  (first, closest) = (best else return, rival else return)
  expected = all.max_by(scored => scored.score) else panic("it has an alignment")
  var rng = random.new(10)
  for _ in 0..6 {
    limit = request.tolerance * (0.1 + 10.0 * rng.float().powi(4))
    previous = Previous {
      scale: expected.scale * (1.0 + 0.0001 * rng.normal()),
      offset: expected.offset + limit * rng.normal(),
      curvature: expected.curvature,
      max_shift: limit,
    }

    asked = Request { ..request, previous }
    verdicts = model.verdicts(asked, expected, all)
    agreed = if verdicts.size == 2 {
      Consensus.undecided
    } else if verdicts.has(true) {
      :all_drifted
    } else {
      :all_steady
    }

    expect ask_rivals(asked, first, closest, search.default_steps) == agreed
    shown = [first, closest].map(reading => drift.of(asked, reading.alignment, reading.calibration))
    counts.increment(
      if agreed == :undecided and shown[0] == shown[1] { "hidden" } else { agreed.name }
    )
  }
}

test "the readings agree on drift exactly when trying every alignment says so" {
  var counts = Map<Text, Int>()
  is_curved = each(false, true)
  for seed in 0..1500 {
    request = samples.small(seed, is_curved)
    compare_verdicts(request, model.alignments(request), edit counts)
  }

  // A hidden dissenter is one that isn't the closest rival.
  for outcome in ["all_drifted", "all_steady", "undecided", "hidden"] {
    expect counts.get(outcome) is some(count) and count > 100
  }
}

test "with 10 to 30 peaks, the readings agree on drift exactly when the plain search says so" {
  set_time_limit(120s)
  var counts = Map<Text, Int>()
  for (layout, spectra) in [
    (samples.Layout.doublets, 150),
    (:many_strays, 40),
    (:echo, 20),
    (:dense, 15),
    (:comb, 5),
  ] {
    for seed in 0..spectra {
      request = samples.real_sized(layout, 10 + 2 * seed % 21, u64(seed))
      hint = search.pairs_of(search.find(request).best else panic("it has an alignment"))
      best = model.best_given(request, hint) else panic("it's within the tolerance")
      compare_verdicts(request, model.near(request, best), edit counts)
    }
  }

  for outcome in ["all_drifted", "all_steady", "undecided", "hidden"] {
    expect counts.get(outcome) is some(count) and count > 5
  }
}
