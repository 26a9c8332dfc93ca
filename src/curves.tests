// Reports on requests with `max_bow`. How a curve changes a doubt, or the verdict on drift, is
// tested with that doubt or verdict.
import ./calibration { Calibration }
import ./report
import ./request { Request }
import ./samples { bowed_lines, bowed_peaks, curved }

fn is_curve(fitted: Calibration?, curvature: F64, scale: F64, offset: F64) -> Bool {
  fitted is some(found)
    and found.curvature is some(bend)
    and bend.is_near(curvature, 1e-12)
    and found.scale.is_near(scale, 1e-6)
    and found.offset.is_near(offset, 1e-6)
}

test "a curved detector is confirmed, with its bow" {
  answer = report.of(curved(bowed_peaks, bowed_lines))
  expect answer.status == :confirmed and answer.matches.size == 5 and answer.bow == 10.0
  expect is_curve(answer.calibration, 0.00004, 1.0, 0.0)
  expect answer.matches.all(named => named.residual == 0.0)
  expect answer.drift == :steady and answer.shift == 0.0
  expect not answer.summary.contains("max_bow")
}

test "a sodium iodide spectrum needs its curve" {
  request = samples.plain(
    [28.9, 108.4, 127.2, 234.4, 408.7, 461.7],
    [81.0, 302.85, 356.01, 661.66, 1173.23, 1332.49],
    4.0,
  )
  answer = report.of(Request { ..request, max_bow: 30.0 })
  expect answer.status == :confirmed and answer.matches.size == 6 and answer.bow == 13.509233
  straight = report.of(request)
  expect straight.status == :ambiguous and straight.matches.size == 4 and straight.bow is none
}

test "a fit that's held at the limit says so, but that isn't a doubt" {
  answer = report.of(curved(bowed_peaks, bowed_lines, 9.5))
  expect answer.status == :confirmed and answer.matches.size == 5 and answer.bow == 9.5
  expect is_curve(answer.calibration, 0.000038, 1.002407, -0.466602)
  expect answer.summary.contains("max_bow may be too small")

  mirrored = report.of(curved(bowed_peaks.map(x => -x), bowed_lines.map(y => -y), 9.5))
  expect mirrored.bow == -9.5 and mirrored.summary.contains("max_bow may be too small")
}

test "a curve through three peaks has a bow, and one through two has none" {
  expect report.of(curved([100.0, 500.0, 1100.0], [100.4, 510.0, 1148.4])).bow == 10.0
  expect report.of(curved([100.0, 500.0, 505.0, 1100.0], [100.4, 510.0, 515.201, 1148.4])).bow
    == 10.0
  answer = report.of(curved([100.0, 1100.0], [100.4, 1148.4]))
  expect is_curve(answer.calibration, 0.0, 1.048, -4.4) and answer.bow == 0.0
  expect not answer.summary.contains("too small")
  expect report.of(curved(bowed_peaks[..each(0, 1)], bowed_lines)).bow is none
}

test "the bow reaches to a peak that isn't named, and the curve to a line that may have moved" {
  answer = report.of(curved(bowed_peaks + [1530.0], bowed_lines + [1590.0], 25.0))
  expect answer.status == :confirmed and answer.matches.size == 5 and answer.bow == 20.449
  expect answer.unexplained
    == [report.Unexplained { position: 1530.0, height: 100.0, energy: 1623.636 }]
  expect answer.missing == [report.Missing { line: "1590", energy: 1590.0, position: 1500.0 }]
  expect answer.drift == :unknown and answer.summary.contains("1590 may have moved")
}

test "a line that the curve never reaches is missing without a position" {
  answer =
    report.of(curved(bowed_peaks + [900.0], [99.6, 247.5, 490.0, 680.4, 1051.6, 4000.0, 7000.0]))
  expect answer.status == :confirmed and answer.bow == -10.0
  expect answer.unexplained
    == [report.Unexplained { position: 900.0, height: 100.0, energy: 867.6 }]
  expect answer.missing.map(absent => (absent.energy, absent.position))
    == [(4000.0, some(5000.0)), (7000.0, none)]
}

test "a curve that turns back before the highest peak isn't the calibration" {
  energies = [96.0, 225.0, 400.0, 504.0, 616.0]
  answer = report.of(curved(bowed_peaks + [1200.0], energies, 200.0))
  expect answer.status == :confirmed and answer.matches.size == 5 and answer.bow == -121.0
  expect is_curve(answer.calibration, -0.0004, 1.0, 0.0)

  beyond = report.of(curved(bowed_peaks + [1400.0], energies, 200.0))
  expect beyond.status != :confirmed and not is_curve(beyond.calibration, -0.0004, 1.0, 0.0)
}

test "a rival has a curve of its own" {
  answer = report.of(curved(bowed_peaks, bowed_lines + [510.3]))
  expect answer.status == :ambiguous and answer.drift == :steady
  expect answer.matches[2].energy == 510.0
  rival = answer.rival else panic("it's ambiguous")
  expect rival.matches[2].energy == 510.3
  expect rival.calibration.curvature is some(curvature) and 0.000039 < curvature < 0.0000399
}

test "no calibration bows more than is allowed, or turns back among the tall peaks" (seed: u64) {
  whole = samples.crowded_and_bent(seed)
  request = each(whole, samples.dimmed(whole, seed))
  answer = report.of(request)
  for fitted in [answer.calibration, answer.rival?.calibration].filter_map(found => found) {
    (low, high) = (request.tall[0].position, request.tall[request.tall.size - 1].position)
    energies = List.filled_by(101, i => fitted.energy_at(low + (high - low) * F64(i) / 100.0))
    expect energies.is_sorted()
    sag = (energies[0] + energies[100]) / 2.0 - energies[50]
    expect request.max_bow is some(max_bow) and sag.abs() <= max_bow + 1e-9
  }
}
