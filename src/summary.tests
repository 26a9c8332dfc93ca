// Whole summaries, with the verdicts that they tell of.
import ./report
import ./request { Previous }
import ./samples

// Each line's name is "L" and its energy.
fn spectrum(tall: [F64], faint: [F64], energies: [F64], tolerance: F64 = 1.0) -> Request {
  var request = samples.plain(tall, energies, tolerance)
  for edit line in request.lines { line.name = "L{line.energy}" }
  samples.with_faint(request, faint)
}

// The three tallest peaks are in place, but the best alignment uses only the lowest of them.
fn tallest_in_place(more_lines: [F64]) -> report.Report {
  energies = ([100.0, 200.0, 300.0, 471.3, 655.1, 912.4] + more_lines).sorted()
  var request = spectrum([100.0, 200.0, 300.0, 1028.2, 1487.8, 2131.0], [], energies)
  for i in 0..3 { request.tall[i].height = 1000.0 }
  answer = report.of(Request { ..request, previous: Previous { scale: 1.0, offset: 0.0 } })
  expect answer.matches.map(named => (named.position, named.energy))
    == [(100.0, 100.0), (1028.2, 471.3), (1487.8, 655.1), (2131.0, 912.4)]
  expect answer.shift == 1218.603966
  answer
}

test "the detector has drifted if the only way to pair the three tallest peaks uses a match" {
  answer = tallest_in_place([])
  expect answer.status == :confirmed and answer.drift == :drifted
  expect answer.summary
    == "The detector has drifted. Named 4 of 6 peaks, with 2 strong lines missing."
}

test "the previous calibration still fits if a second way to pair the three tallest uses no match" {
  answer = tallest_in_place([100.5])
  expect answer.status == :ambiguous and answer.drift == :unknown
  expect answer.summary
    == "Can't tell whether the detector has drifted. The previous calibration still fits. "
      + "Named 4 of 6 peaks, with 3 strong lines missing. A different alignment fits nearly as well."
}

test "a summary tells of a curve that still fits, a faint peak, a rival and a held fit, in order" {
  energies = [59.54, 661.66, 1173.23, 1332.49, 1332.6]
  answer = report.of(Request {
    ..spectrum([119.0, 1316.4, 2324.8, 2637.2], [2000.0], energies, 4.0),
    max_bow: 0.5,
    previous: Previous { scale: 0.5, offset: 0.0, curvature: 2e-6, max_shift: 1.0 },
  })

  expect answer.status == :ambiguous and answer.drift == :unknown
  expect answer.bow == 0.5 and answer.shift == -1.717669
  expect answer.summary
    == "Can't tell whether the detector has drifted. The previous calibration still fits. "
      + "It's curved, so try a larger max_bow. Named 4 of 5 peaks, with 1 strong line missing. "
      + "Of the peaks, 1 was below min_height. A different alignment fits nearly as well. "
      + "The curve was held at its limit, so max_bow may be too small."
}

test "a summary suggests max_bow for a previous calibration that curves downward" {
  energies = [-1332.49, -1173.23, -661.66, -59.54]
  answer = report.of(Request {
    ..spectrum([-2637.2, -2324.8, -1316.4, -119.0], [], energies, 4.0),
    previous: Previous { scale: 0.5, offset: 0.0, curvature: -2e-6, max_shift: 1.0 },
  })

  expect answer.status == :confirmed and answer.drift == :unknown and answer.shift == 2.038642
  expect answer.summary
    == "Can't tell whether the detector has drifted. The previous calibration still fits. "
      + "It's curved, so try max_bow. Named 4 of 4 peaks, with 0 strong lines missing."
}

test "a summary says that the readings agree after its doubts, and before a held fit" {
  energies = [100.4, 252.5, 510.0, 510.3, 719.6, 1148.4]
  answer = report.of(Request {
    ..spectrum(samples.bowed_peaks, [900.0], energies),
    max_bow: 9.5,
    previous: Previous { scale: 1.0, offset: 0.0, curvature: 0.00004 },
  })

  expect answer.status == :ambiguous and answer.drift == :steady
  expect answer.bow == 9.5 and answer.shift == -0.297233
  expect answer.matches[2].position == 500.0 and answer.matches[2].energy == 510.3
  expect answer.summary
    == "The detector hasn't drifted. Named 5 of 6 peaks, with 1 strong line missing. "
      + "Of the peaks, 1 was below min_height. A different alignment fits nearly as well. "
      + "The readings agree on drift. The curve was held at its limit, so max_bow may be too small."
}

test "a summary says why four matches are too few for a curve, when two of them are close" {
  request = spectrum([100.0, 500.0, 505.0, 1100.0], [250.0], [100.4, 510.0, 515.201, 1148.4])
  answer = report.of(Request { ..request, max_bow: 15.0 })
  expect answer.status == :unconfirmed and answer.doubts == [:too_few_matches]
  expect answer.summary
    == "Named 4 of 5 peaks, with 0 strong lines missing. Of the peaks, 1 was below min_height. "
      + "Close peaks count as one. "
      + "With max_bow, it takes at least four matched peaks to confirm a calibration."
}

test "of two lines that may have moved, each near a faint peak, a summary names the lower" {
  in_place = [121.78, 244.7, 344.28, 411.12, 443.96]
  request = spectrum(in_place, [1122.08, 1422.01], in_place + [1112.08, 1408.01])
  answer = report.of(Request { ..request, previous: Previous { scale: 1.0, offset: 0.0 } })
  expect answer.status == :confirmed and answer.drift == :unknown
  expect answer.summary
    == "Can't tell whether the detector has drifted. The line L1112.08 at 1112.08 may have moved. "
      + "Named 5 of 7 peaks, with 2 strong lines missing. Of the peaks, 2 were below min_height."
}
