import random
import ./model
import ./samples

pub fn pairs_of(reading: Reading) -> List<(Int, Int)> {
  reading.alignment.pairs.map(pair => (pair.peak, pair.line))
}

fn expect_same(reading: Reading, expected: model.Scored) {
  expect pairs_of(reading) == expected.pairs
  expect reading.calibration.scale.is_near(expected.scale, 1e-6)
  expect reading.calibration.offset.is_near(expected.offset, 1e-6)
  expect (reading.calibration.curvature else 0.0).is_near(expected.curvature, 1e-9)
}

fn best_pairs(request: Request) -> List<(Int, Int)> {
  findings = find(request)
  expect findings.is_finished
  pairs_of(findings.best else return [])
}

test "stray peaks and unseen lines are passed over" {
  request =
    samples.plain([5.0, 200.0, 260.0, 333.0, 700.0], [103.0, 133.0, 290.0, 353.0, 900.0], 0.1)
  expect best_pairs(request) == [(1, 0), (2, 1), (4, 3)]
}

test "of two peaks near one line, the closer gets it" {
  request = samples.plain([0.0, 30.0, 49.4, 50.1, 100.0], [0.0, 30.0, 50.0, 100.0])
  expect best_pairs(request) == [(0, 0), (1, 1), (3, 2), (4, 3)]
}

test "between equal fits, the taller peaks and the more intense lines win" {
  var request = samples.plain([0.0, 1.0, 10.0], [0.0, 500.0, 1000.0])
  request.tall[0].height = 1.0
  request.lines[1].intensity = 1.0
  expect best_pairs(request) == [(1, 0), (2, 2)]
}

test "it takes two peaks and two lines to make an alignment" {
  expect best_pairs(samples.plain([1.0], [1.0, 2.0])) == []
  expect best_pairs(samples.plain([1.0, 2.0], [])) == []
  expect best_pairs(samples.plain([1.0, 2.0], [7.0, 9.0])) == [(0, 0), (1, 1)]
}

test "a search says that it's finished only if more steps would change nothing" {
  request = samples.small(each(0..20), each(false, true))
  whole = find(request)
  for steps in 0..3000 by 37 {
    findings = find(request, steps)
    if findings.is_finished { expect findings == whole }
  }

  if whole.best is not none { expect not find(request, 0).is_finished }
}

test "the best alignment is the one that trying every alignment finds" {
  is_curved = each(false, true)
  for seed in 0..1500 {
    request = samples.small(seed, is_curved)
    findings = find(request)
    expect findings.is_finished
    expected = model.alignments(request).max_by(scored => scored.score) else {
      expect findings.best is none
      continue
    }

    reading = findings.best else panic("seed {seed} has an alignment")
    expect_same(reading, expected)
    expect reading.score.is_near(expected.score, 1e-6)
  }
}

test "a rival is reported exactly when trying every alignment finds one" {
  var rivals = 0, clear_wins = 0
  is_curved = each(false, true)
  for seed in 0..2000 {
    request = samples.small(seed, is_curved)
    findings = find(request)
    expect findings.is_finished
    if model.closest_rival(model.alignments(request)) is some(expected) {
      expect_same(findings.rival else panic("seed {seed} has a rival"), expected)
      rivals += 1
    } else {
      expect findings.rival is none
      if findings.best is not none { clear_wins += 1 }
    }
  }

  expect rivals > 200 and clear_wins > 200
}

test "a curved search with faint peaks finds what trying every alignment does" {
  for seed in 0..1500 {
    request = samples.dimmed(samples.small(seed, true), u64(seed))
    (findings, all) = (find(request), model.alignments(request))
    expect findings.is_finished
    expect findings.best.map(pairs_of) == all.max_by(scored => scored.score)?.pairs
    expect findings.rival.map(pairs_of) == model.closest_rival(all)?.pairs
  }
}

test "a first or last peak that's just beyond the tolerance doesn't use up the steps" {
  var rng = random.new(4)
  energies = List.filled_by(40, i => 50.0 * F64(i) + 30.0 * rng.float())
  var positions = copy energies
  strays: List<Int> = each([0], [39], [0, 39], [0, 1, 20, 39])
  for peak in strays { positions[peak] += 1.6 }

  findings = find(samples.plain(positions, energies), default_steps / 100)
  expect findings.is_finished
  expect findings.best.map(reading => pairs_of(reading))
    == List.filled_by(40, i => (i, i)).filter(((peak, _)) => not strays.has(peak))
}

test "peaks that don't all fit the tolerance get a good alignment, even if the search is cut short" {
  set_time_limit(120s)
  var rng = random.new(6), cut_short = 0

  // How far the detector bows, how far it bends both ways, and its noise, all in tolerances.
  (bow, twist, noise) = each((2.0, 0.0, 0.3), (-2.0, 0.0, 0.1), (0.0, 1.0, 0.3), (0.0, 0.0, 1.0))
  for _ in 0..8 {
    energies = List.filled_by(rng.between(50, 90), _ => 6000.0 * rng.float()).sorted()
    seen = energies.filter(_ => rng.chance(0.95))
    errors = seen.map(energy => {
      x = energy / 3000.0 - 1.0
      bow * (0.25 - x * x) + twist * (4.0 * x * x * x - 3.0 * x) + noise * rng.normal()
    })

    measured = List.filled_by(seen.size, i => seen[i] + errors[i])
      + List.filled_by(rng.between(0, 3), _ => 6000.0 * rng.float())
    positions = measured.sorted().map(energy => (energy - 3.0) / 0.37)
    findings = find(samples.plain(positions, energies), default_steps / 10)
    if not findings.is_finished { cut_short += 1 }

    // It scores within one match of the straight line that the peaks were drawn around.
    best = findings.best else panic("it has an alignment")
    expect best.score >= errors.sum(error => max(1.0 - error * error, 0.0)) - 1.0
    expect best.calibration.scale.is_near(0.37, 0.0003)
  }

  expect cut_short > 0
}

test "a search that runs out of steps in a corridor that it had postponed says so" {
  // The first peak is just beyond the tolerance.
  energies = [0.0, 130.0, 210.0, 370.0, 420.0, 590.0, 640.0, 800.0, 910.0, 1000.0]
  request = samples.plain([1.6] + energies[1..], energies)
  whole = find_best(request, default_steps)
  var finished = 0
  for steps in 0..10_000 by 7 {
    var search = Search { request, worths: Worths(request), steps_left: steps, to_beat: 7.0 }
    outcome = search.run()
    expect outcome.is_finished == (search.steps_left >= 0)
    if outcome.is_finished {
      expect outcome == whole and search.postponed == []
      finished += 1
    }
  }

  expect finished > 0
}

test "the model for large spectra agrees with trying every alignment, whatever its hint" {
  is_curved = each(false, true)
  for seed in 0..500 {
    request = samples.small(seed, is_curved)
    all = model.alignments(request)
    best = all.max_by(scored => scored.score) else continue
    hint = all[seed % all.size].pairs
    expect model.best_given(request, hint) == best
    expect model.rival_given(request, best, hint) == model.closest_rival(all)
  }
}

// Returns true if there's a rival.
fn compare_with_plain_search(request: Request) -> Bool {
  findings = find(request)
  expect findings.is_finished
  best = findings.best else panic("it has an alignment")
  expected = model.best_given(request, pairs_of(best)) else panic("it's within the tolerance")
  expect_same(best, expected)
  expect best.score.is_near(expected.score, 1e-6)

  rival = findings.rival.map(reading => pairs_of(reading))
  expect rival == model.rival_given(request, expected, rival).map(scored => scored.pairs)
  rival is not none
}

test "with 10 to 40 peaks, the best alignment and its rival are those of the plain search" {
  set_time_limit(120s)

  // The layouts with fewer spectra are slow for the plain search.
  (layout, spectra) = each(
    (samples.Layout.scattered, 310),
    (:doublets, 310),
    (:many_strays, 310),
    (:echo, 155),
    (:dense, 31),
    (:comb, 16),
  )
  var rivals = 0
  for seed in 0..spectra {
    peaks = 10 + 2 * seed % 31
    if compare_with_plain_search(samples.real_sized(layout, peaks, u64(seed))) { rivals += 1 }
  }

  expect rivals > 0
  expect rivals < spectra or layout == :echo
}

test "with 10 to 20 unrelated peaks, the best alignment and its rival are those of the plain search" {
  set_time_limit(120s)
  for seed in 0..22 {
    request = samples.real_sized(:scattered, 10 + seed % 11, u64(seed))
    lines = samples.real_sized(:scattered, 12, u64(1000 + seed)).lines
    _ = compare_with_plain_search(Request { ..request, lines })
  }
}

test "with 10 to 30 peaks on a curve, the best alignment and its rival are the plain search's" {
  set_time_limit(120s)
  (layout, spectra) = each(
    (samples.Layout.scattered, 105),
    (:doublets, 105),
    (:many_strays, 63),
    (:echo, 21),
    (:dense, 3),
    (:comb, 5),
  )
  var rivals = 0
  for seed in 0..spectra {
    request = samples.real_sized_and_bent(layout, 10 + 2 * seed % 21, u64(seed))
    if compare_with_plain_search(request) { rivals += 1 }
  }

  expect rivals > 0
}

test "30 peaks and 5 strays on a curve, against 60 lines, are solved with steps to spare" {
  set_time_limit(120s)
  var rng = random.new(12)
  for _ in 0..30 {
    energies = List.filled_by(60, _ => 3000.0 * rng.float()).sorted()
    measured = rng.sample(energies, 30).map(energy => energy + 0.167 * rng.normal())
      + List.filled_by(5, _ => 3000.0 * rng.float())
    straight = samples.plain(measured.sorted().map(energy => (energy - 3.0) / 0.37), energies, 0.5)
    findings =
      find(samples.bent(straight, (10.0 * rng.float() - 5.0) / 3000.0, 5.0), default_steps / 10)
    expect findings.is_finished
    expect findings.best is some(best) and best.alignment.pairs.size >= 28
  }
}

test "noisy peaks on a curve get a good alignment, even if the search is cut short" {
  set_time_limit(120s)
  var rng = random.new(13), cut_short = 0
  bow = each(40.0, -40.0)
  for _ in 0..4 {
    energies = List.filled_by(70, _ => 6000.0 * rng.float()).sorted()
    errors = energies.map(_ => rng.normal())
    straight = samples.plain(List.filled_by(70, i => energies[i] + errors[i]).sorted(), energies)
    findings = find(samples.bent(straight, bow / 6000.0, 50.0), default_steps / 10)
    if not findings.is_finished { cut_short += 1 }

    // It scores within one match of the curve that the peaks were drawn around.
    best = findings.best else panic("it has an alignment")
    expect best.score >= errors.sum(error => max(1.0 - error * error, 0.0)) - 1.0
  }

  expect cut_short > 0
}

test "a rich spectrum is solved with steps to spare" {
  var rng = random.new(3)
  (seen, listed) = each((40, 100), (90, 100))
  energies = List.filled_by(listed, _ => 3000.0 * rng.float()).sorted()
  measured = rng.sample(energies, seen).map(energy => energy + 0.2 * rng.normal())
    + List.filled_by(10, _ => 3000.0 * rng.float())
  request = samples.plain(measured.sorted().map(energy => (energy - 3.0) / 0.37), energies)

  findings = find(request, default_steps / 10)
  best = findings.best else panic("it has an alignment")
  expect findings.is_finished and best.alignment.pairs.size >= seen
  expect best.calibration.scale.is_near(0.37, 0.0001) and best.calibration.offset.is_near(3.0, 0.5)
}
