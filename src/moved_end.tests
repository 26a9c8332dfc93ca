import random
import ./drift { Drift }
import ./report
import ./samples { europium_and, monitored }

test "a detector isn't called steady when the top of its spectrum may have moved" {
  answer = report.of(europium_and([1122.08, 1422.01], [1112.08, 1408.01]))
  expect answer.status == :confirmed and answer.matches.size == 5
  expect answer.drift == :unknown
  expect answer.summary
    == "Can't tell whether the detector has drifted. The line 1112.08 at 1112.08 may have moved. "
      + "Named 5 of 7 peaks, with 2 strong lines missing."
}

test "an end that may have moved doesn't matter if it's within the limit, or the rest has drifted" {
  (previous, expected) = each(
    (Previous { scale: 1.0, offset: 0.0, max_shift: 20.0 }, Drift.steady),
    (Previous { scale: 1.0, offset: 5.0 }, Drift.drifted),
  )
  answer = report.of(Request { ..europium_and([1122.08, 1422.01], [1112.08, 1408.01]), previous })
  expect answer.status == :confirmed and answer.drift == expected
  expect not answer.summary.contains("may have moved")
}

test "a line may have moved if a stray beyond the same end is past the limit, but within 3%" {
  (position, energy, expected) = each(
    (1460.8, 1408.01, Drift.steady),
    (5150.0, 5000.0, :unknown),
    (5150.01, 5000.0, :steady),
    (4850.0, 5000.0, :unknown),
    (4849.99, 5000.0, :steady),
    (82.9, 80.6, :unknown),
    (305.0, 300.0, :steady),  // Both are among the matches.
    (448.0, 440.0, :steady),  // Only the peak is beyond them.
    (440.0, 448.0, :steady),  // Only the line is.
  )

  // In a mirror, the top of the spectrum is its bottom.
  sign = each(1.0, -1.0)
  request = europium_and([position], [energy])
  answer = report.of(
    monitored(
      request.tall.map(peak => sign * peak.position).sorted(),
      request.lines.map(line => sign * line.energy).sorted(),
    )
  )
  expect answer.status == :confirmed and answer.matches.size == 5
  expect answer.drift == expected
}

test "it's the previous calibration that measures how far a line may have moved" {
  (offset, expected) = each((0.0, Drift.steady), (0.5, :unknown), (-0.5, :steady))
  previous = Previous { scale: 1.0, offset, max_shift: 20.0 }
  expect report.of(Request { ..europium_and([1020.0], [1000.0]), previous }).drift == expected
}

test "it's the whole previous curve that measures how far a line may have moved" {
  // The curvature adds 0.2 at the last match, and 1.04 at the stray.
  (curvature, expected) = each((0.0, Drift.steady), (0.000001, :unknown), (-0.000001, :steady))
  previous = Previous { scale: 1.0, offset: 0.0, curvature, max_shift: 21.0 }
  expect report.of(Request { ..europium_and([1020.0], [1000.0]), previous }).drift == expected
}

test "the line that's said to have moved is a strong one, with a stray near it" {
  var request = europium_and([1122.08, 1422.01], [30.0, 1112.08, 1408.01])
  request.lines[6].intensity = 9.0
  request.lines[7].name = "Eu-152"
  expect report.of(request).summary.contains("The line Eu-152 at 1408.01 may have moved.")
  request.lines[7].intensity = 9.0
  expect report.of(request).drift == :steady
}

test "readings that agree on steady still give way to an end that may have moved" {
  answer = report.of(samples.background_and([2630.0], [2614.51]))
  expect answer.doubts == [:rival] and answer.drift == :unknown
  expect answer.summary.contains("2614.51 may have moved") and not answer.summary.contains("agree")
}

test "a detector is never called steady when the peaks at one end have all moved a little" {
  var rng = random.new(9), confirmed = 0
  (is_top, direction, sign) = (each(true, false), each(1.0, -1.0), each(1.0, -1.0))
  (moved, limit) = (each(1..=3), each(0.3, 1.0, 4.0))
  for _ in 0..20 {
    energies =
      List.filled_by(10, i => sign * (500.0 + 200.0 * F64(i) + 120.0 * rng.float())).sorted()
    (scale, offset) = (0.1 + rng.float(), 40.0 * rng.float() - 20.0)

    // Each of those peaks is now misread by more than the limit plus the tolerance, and under 3%.
    positions = List.filled_by(10, i => {
      has_moved = if is_top { i >= 10 - moved } else { i < moved }
      (least, most) = (limit + 1.01, 0.029 * energies[i].abs())
      error = if has_moved { direction * (least + (most - least) * rng.float()) } else { 0.0 }
      (energies[i] + error - offset) / scale
    })

    previous = Previous { scale, offset, max_shift: limit }
    answer = report.of(Request { ..samples.plain(positions, energies), previous })
    expect answer.drift != :steady
    if answer.status == :confirmed { confirmed += 1 }
  }

  expect confirmed >= 10
}
