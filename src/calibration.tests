import random
import ./request { Distance }
import ./samples { bowed_lines, bowed_peaks }

// Matches the first tall peak to the first line, and so on.
fn calibrate(
  positions: [F64],
  energies: [F64],
  tolerance: F64,
  max_bow: Distance? = none,
) -> Calibration? {
  of(
    Request { ..samples.plain(positions, energies, tolerance), max_bow },
    samples.in_step(energies.size),
  )
}

test "two points give the line through them" {
  expect calibrate([100.0, 300.0], [53.0, 153.0], 1.0) == Calibration { scale: 0.5, offset: 3.0 }
}

test "a fit is refused if it leaves a peak beyond the tolerance" {
  // The middle point is 3 off the chord, which leaves residuals of 1, -2 and 1.
  (positions, energies) = ([0.0, 10.0, 20.0], [0.0, 13.0, 20.0])
  calibration = calibrate(positions, energies, 2.001) else panic("it fits")
  expect calibration.scale.is_near(1.0, 1e-12) and calibration.offset.is_near(1.0, 1e-12)
  expect calibrate(positions, energies, 1.999) is none
}

expect Calibration { scale: 0.5, offset: 3.0 }.position_of(53.0) == 100.0

test "a curve that would bend further is held at the limit" {
  (max_bow, curvature, scale, offset) =
    each((15.0, 0.00004, 1.0, 0.0), (9.5, 0.000038, 1.002407, -0.466602))
  fitted = calibrate(bowed_peaks, bowed_lines, 1.0, max_bow) else panic("it fits")
  expect fitted.curvature is some(found) and found.is_near(curvature, 1e-15)
  expect fitted.scale.is_near(scale, 1e-6) and fitted.offset.is_near(offset, 1e-6)
  expect fitted.is_held_at_limit(Request { ..samples.plain(bowed_peaks, bowed_lines), max_bow })
    == (max_bow < 10.0)
}

test "a curve that's held never bows more than the limit, even in its last digit" {
  var rng = random.new(11)
  for _ in 0..2000 {
    (low, high, max_bow) =
      (-1000.0 * rng.float(), 1.0 + 1000.0 * rng.float(), 0.001 + 0.1 * rng.float())
    middle = low + (high - low) * if rng.chance(0.5) { 0.3 } else { 0.7 }
    fitted = calibrate([low, (low + high) / 2.0, high], [low, middle, high], 1000.0, max_bow)
      else panic("it fits")
    size = (fitted.curvature else panic("it's a curve")).abs()
    expect size * ((high - low) / 2.0).powi(2) <= max_bow
      and size * (high - low) * (high - low) / 4.0 <= max_bow
    expect (size * ((high - low) / 2.0).powi(2)).is_near(max_bow, 1e-15)
  }
}

test "two matches get a straight line, however much bow is allowed" {
  expect calibrate([100.0, 300.0, 900.0], [53.0, 153.0], 1.0, 1e9)
    == Calibration { scale: 0.5, offset: 3.0, curvature: 0.0 }
}

test "a curve has to rise as far as the furthest tall peak, named or not" {
  // It turns at 1,250.
  (stray, fits) = each((1249.0, true), (1251.0, false))
  energies = [96.0, 225.0, 400.0, 504.0, 616.0]
  expect (calibrate(bowed_peaks + [stray], energies, 1.0, 200.0) is not none) == fits
}

test "a line's position is where the curve rises through it, if it ever does" {
  arch = Calibration { scale: 4.0, offset: 1.0, curvature: -1.0 }
  expect [4.0, 5.0, 6.0].map(energy => arch.position_of(energy)) == [some(1.0), none, none]
  bowl = Calibration { scale: -4.0, offset: 1.0, curvature: 1.0 }
  expect [1.0, -2.0, -4.0].map(energy => bowl.position_of(energy)) == [some(4.0), some(3.0), none]
  for curvature in [0.0, 1e-30, -1e-30] {
    expect Calibration { scale: 0.5, offset: 3.0, curvature }.position_of(53.0) == 100.0
  }
}
