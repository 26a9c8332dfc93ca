import random
import ./report
import ./request { Previous }
import ./samples { barium, bowed_lines, bowed_peaks, curved, scattered }

fn barium_and(far_position: F64) -> report.Report {
  report.of(samples.plain(barium + [far_position], barium + [1408.0], 2.0))
}

test "a far stray peak can't tilt a calibration and have it confirmed" {
  answer = barium_and(1420.0)
  expect answer.matches.size == 5
  expect answer.status == :unconfirmed and answer.doubts == [:loose_end]

  high = [1276.4, 1302.9, 1356.0, 1383.8]
  expect report.of(samples.plain([110.0] + high, [122.0] + high, 2.0)).doubts == [:loose_end]
}

test "a far stray peak isn't confirmed when only two other peaks are named" {
  // The detector hasn't moved. It sees potassium in the walls, and not europium's line at 1,408.
  request = samples.plain([276.4, 302.9, 1460.8], [276.4, 302.9, 1408.0], 2.0)
  answer = report.of(Request { ..request, previous: Previous { scale: 1.0, offset: 0.0 } })
  expect answer.drift == :unknown
  expect answer.status == :unconfirmed and answer.doubts == [:loose_end]
}

test "a far peak that's where the others predict is confirmed" {
  expect barium_and(1411.0).status == :confirmed
}

test "an end is loose from two tolerances on, with as few as three matches" {
  (miss, is_loose) = each((1.99, false), (2.01, true), (-1.99, false), (-2.01, true))
  energies: List<F64> = each([300.0, 327.0, 1408.0], [300.0, 327.0, 380.0, 1408.0])
  var positions = copy energies
  positions[energies.size - 1] += 2.0 * miss
  answer = report.of(samples.plain(positions, energies, 2.0))
  expect answer.matches.size == energies.size and answer.doubts.has(:loose_end) == is_loose
}

test "a close neighbor doesn't hold a loose end in place" {
  answer = report.of(samples.plain(barium + [1420.0, 1425.0], barium + [1408.0, 1413.0], 2.0))
  expect answer.matches.size == 6 and answer.doubts == [:loose_end]
}

test "a stray near an unseen line never gets a calibration confirmed that's two tolerances out" {
  var rng = random.new(5), confirmed = 0
  seen = each(2..=6)
  for _ in 0..300 {
    // The true scale is 1. The unseen line may be below the others, among them or above them.
    energies = scattered(edit rng, seen, 30.0 + 500.0 * rng.float()).map(energy => energy + 1000.0)
    unseen = 2500.0 * rng.float()
    stray = unseen + 100.0 * (2.0 * rng.float() - 1.0).powi(5)
    answer = report.of(samples.plain((energies + [stray]).sorted(), (energies + [unseen]).sorted()))
    if answer.status != :confirmed { continue }
    confirmed += 1
    calibration = answer.calibration else panic("it's confirmed")
    for named in answer.matches {
      expect calibration.energy_at(named.position).is_near(named.position, 2.0)
    }
  }

  expect confirmed >= 100
}

test "a curve's end is loose from two tolerances off the curve through the others" {
  (miss, is_loose) = each((1.99, false), (2.01, true), (-1.99, false), (-2.01, true))
  var energies = copy bowed_lines
  energies[4] += miss
  answer = report.of(curved(bowed_peaks, energies))
  expect answer.matches.size == 5 and answer.doubts == if is_loose { [:loose_end] } else { [] }
}

test "the curve that predicts an end has the same limit on curvature as the whole fit" {
  // Alone, the first three would curve by 0.0001, and miss the last by 80. Held, they bow by 0.5
  // across all four, and miss it by 1.3.
  positions = [0.0, 100.0, 200.0, 1000.0]
  energies = [0.0, 99.0, 200.0, 1000.0]
  expect report.of(curved(positions, energies, 0.5)).doubts == []
  expect report.of(curved(positions, energies, 1.0)).doubts == [:loose_end]
}
