import ./samples

// Matches the first peak to the first line, and so on.
fn calibrate(positions: [F64], energies: [F64], tolerance: F64) -> Calibration? {
  var alignment = Alignment()
  for i in 0..positions.size { expect alignment.extend(Pair { peak: i, line: i }) }
  of(samples.plain(positions, energies, tolerance), alignment)
}

test "two points give the line through them" {
  expect calibrate([100.0, 300.0], [53.0, 153.0], 1.0) == Calibration { scale: 0.5, offset: 3.0 }
}

test "a fit is refused if it leaves a peak beyond the tolerance" {
  // The middle point is 3 off the chord, which leaves residuals of 1, -2 and 1.
  (positions, energies) = ([0.0, 10.0, 20.0], [0.0, 13.0, 20.0])
  calibration = calibrate(positions, energies, 2.001) else panic("it fits")
  expect calibration.scale.is_near(1.0, 1e-12) and calibration.offset.is_near(1.0, 1e-12)
  expect calibrate(positions, energies, 1.999) is none
}

test "the misfit is the sum of the squared residuals, even far from zero" {
  start = each(0.0, 999_999_000.0)
  fit = Fit().adding(start, 0.0).adding(start + 10.0, 13.0)
  expect fit.misfit() == 0.0
  expect fit.adding(start + 20.0, 20.0).misfit().is_near(6.0, 1e-9)
}

expect Calibration { scale: 0.5, offset: 3.0 }.position_of(53.0) == 100.0
