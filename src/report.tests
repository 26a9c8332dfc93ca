import random
import ./request { Previous }
import ./samples { barium, check_sources, scattered }

test "peaks are named, and the stray peak and the absent strong line are listed" {
  // At half a keV to a channel, from 2 keV. The last peak is potassium in the walls.
  report = of(check_sources([1319.4, 2342.4, 2661.0, 2917.6]))
  expect report.status == :confirmed and report.doubts == []
  expect report.summary == "Named 3 of 4 peaks, with 1 strong line missing."
  calibration = report.calibration else panic("it's calibrated")
  expect calibration.scale.is_near(0.5, 1e-9) and calibration.offset.is_near(2.0, 1e-9)
  expect report.matches == [
    Match { position: 1319.4, line: "Cs-137", energy: 661.7, residual: 0.0 },
    Match { position: 2342.4, line: "Co-60", energy: 1173.2, residual: 0.0 },
    Match { position: 2661.0, line: "Co-60", energy: 1332.5, residual: 0.0 },
  ]
  expect report.unexplained == [Unexplained { position: 2917.6, height: 100.0, energy: 1460.8 }]
  expect report.missing == [Missing { line: "Ba-133", energy: 356.0, position: 708.0 }]
}

test "a line is strong from the threshold up" {
  request = check_sources([1319.4, 2342.4, 2661.0])
  expect of(Request { ..request, strong_intensity: 7.2 }).missing.size == 2
  expect of(Request { ..request, strong_intensity: 62.1 }).missing == []
}

test "a peak that reads high has a positive residual" {
  report = of(samples.plain([0.0, 500.3, 1000.0], [0.0, 500.0, 1000.0]))
  expect report.matches[1].residual.is_near(0.2, 0.001)
  expect report.matches[0].residual.is_near(-0.1, 0.001)
}

test "worked-out numbers are rounded to six places, and never to minus zero" {
  var request = samples.plain([0.0, 1.0, 3.0], [0.0, 0.2222222, 1.0])
  request.tall[1].height = 0.0
  request.lines[1].intensity = 10.0
  request.tolerance = 0.001
  request.previous = Previous { scale: 1.0, offset: 0.1234567 }
  report = of(request)
  expect report.calibration?.scale == 1.0 / 3.0
  expect report.unexplained[0].energy == 0.333333
  expect report.missing[0].position == 0.666667
  expect report.shift == 2.123457
  expect json.encode(rounded(-1e-9)) == "0"
}

test "two peaks give a calibration, but don't confirm it" {
  report = of(samples.plain([2342.4, 2661.0], [1173.2, 1332.5]))
  expect report.status == :unconfirmed and report.doubts == [:too_few_matches]
  expect report.matches.size == 2 and report.calibration is not none
  expect not report.summary.contains("Close peaks")
}

test "one peak gives no calibration" {
  report = of(samples.plain([5.0], [661.7]))
  expect report.status == :unconfirmed and report.calibration is none and report.matches == []
  expect report.unexplained == [Unexplained { position: 5.0, height: 100.0, energy: none }]
  expect report.missing == [Missing { line: "661.7", energy: 661.7, position: none }]
}

test "a search that was cut short confirms nothing" {
  request = check_sources([1319.4, 2342.4, 2661.0])
  reports = List.filled_by(2000, steps => of(request, steps))
  expect reports.any(report => report.doubts == [:search_unfinished])
  expect reports.any(report => report.status == :confirmed)
  for report in reports {
    expect (report.status == :confirmed) == not report.doubts.has(:search_unfinished)
  }
}

test "a detector that's very slightly nonlinear still has its peaks named" {
  set_time_limit(120s)

  // It reads 1 keV high in the middle of 3,000.
  energies = List.filled_by(60, i => 50.0 * F64(i) + 30.0 + 15.0 * F64(i * i).sin())
  positions = energies.map(energy => energy + 4.0 * energy / 3000.0 * (1.0 - energy / 3000.0))
  report = of(samples.plain(positions, energies, 0.5))
  expect report.matches.size >= 50
  expect report.matches.all(named => named.position.is_near(named.energy, 1.01))

  // A wider tolerance is what lets the search finish, so the summary has to suggest one.
  expect of(samples.plain(positions, energies, 1.0)).status == :confirmed
  expect report.doubts.has(:search_unfinished) and report.summary.contains("wider")
}

test "a pattern that occurs twice is ambiguous, however weak its second lines are" {
  var request = samples.plain([100.0, 130.0, 200.0], [100.0, 130.0, 200.0, 1000.0, 1060.0, 1200.0])
  for i in 3..6 { request.lines[i].intensity = 0.0 }
  report = of(request)
  expect report.status == :ambiguous and report.doubts == [:rival]
  expect report.summary.ends_with("A different alignment fits nearly as well.")
  expect report.matches.map(named => named.energy) == [100.0, 130.0, 200.0]
  rival = report.rival else panic("it's ambiguous")
  expect rival.matches.map(named => named.energy) == [1000.0, 1060.0, 1200.0]
  expect rival.calibration.scale.is_near(2.0, 1e-9)
    and rival.calibration.offset.is_near(800.0, 1e-9)
}

test "a peak between two close lines is ambiguous" {
  report = of(samples.plain([100.0, 250.0, 420.2, 900.0], [100.0, 250.0, 420.0, 420.6, 900.0]))
  expect report.status == :ambiguous and report.matches[2].energy == 420.0
  expect report.rival.map(rival => rival.matches[2].energy) == 420.6
}

test "a long, even comb is ambiguous, since it nearly fits one line along" {
  comb = List.filled_by(10, i => 100.0 * F64(i))
  report = of(samples.plain(comb, comb))
  expect report.status == :ambiguous and report.matches.size == 10
  expect report.rival.map(rival => rival.matches.size) == 9
}

test "two peaks among more lines are both too few and ambiguous" {
  report = of(check_sources([2342.4, 2661.0]))
  expect report.status == :ambiguous and report.doubts == [:too_few_matches, :rival]
}

test "a report accounts for each peak and strong line once, in order and within tolerance" (
  seed: u64,
) {
  request = samples.crowded(seed)
  report = of(request)
  (positions, energies) = (report.matches.map(m => m.position), report.matches.map(m => m.energy))
  for i in 1..report.matches.size {
    expect positions[i - 1] < positions[i] and energies[i - 1] < energies[i]
  }

  expect (positions + report.unexplained.map(peak => peak.position)).sorted()
    == request.tall.map(peak => F64(peak.position))
  expect report.missing.map(line => line.energy)
    == request.lines
      .filter(line => line.intensity >= 10.0 and not energies.has(line.energy))
      .map(line => F64(line.energy))
  for named in report.matches {
    Calibration { scale, offset, .. } = report.calibration else panic("matches have a calibration")
    expect scale > 0.0
    expect (scale * named.position + offset - named.energy).abs() <= request.tolerance
  }
}

test "a noisy spectrum with stray peaks is nearly always confirmed, and never wrongly" {
  var rng = random.new(2), confirmed = 0
  for _ in 0..200 {
    energies = scattered(edit rng, 20, 2000.0)
    (scale, offset) = (0.1 + rng.float(), 40.0 * rng.float() - 20.0)
    seen = rng.sample(energies, 8).map(energy => energy + 0.15 * rng.normal())
    positions = (seen + scattered(edit rng, 3, 2000.0)).map(energy => (energy - offset) / scale)
    report = of(samples.plain(positions.sorted(), energies, 0.6))
    if report.status != :confirmed { continue }
    confirmed += 1
    calibration = report.calibration else panic("it's confirmed")
    for energy in seen {
      expect calibration.energy_at((energy - offset) / scale).is_near(energy, 0.6)
    }
  }

  expect confirmed >= 170
}

test "a rival doesn't hide another doubt" {
  report = of(samples.plain(barium + [1420.0], barium + [1408.0, 1409.0], 2.0))
  expect report.doubts == [:loose_end, :rival]
}
