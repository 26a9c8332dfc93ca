import ./request { Distance }
import ./samples

// For the alignment of the first `count` peaks to the first `count` lines.
fn luck(positions: [F64], energies: [F64], count: Size, max_bow: Distance? = none) -> F64 {
  lucky_alignments(
    Request { ..samples.plain(positions, energies), max_bow },
    samples.in_step(count),
  )
}

test "one inner peak lands within 1 of its line, on a rise of 1,000, one time in 500" {
  expect luck([0.0, 602.0, 2000.0], [0.0, 300.0, 1000.0], 3).is_near(0.002, 1e-9)
}

test "longer lists give luck more trials" {
  // There are 4 ways to choose the peaks, and 10 to choose the lines.
  expect luck([0.0, 602.0, 2000.0, 2100.0], [0.0, 300.0, 1000.0, 1100.0, 1200.0], 3)
    .is_near(0.08, 1e-9)
}

test "two inner peaks can land either way around" {
  expect luck([0.0, 310.0, 695.0, 1000.0], [0.0, 300.0, 700.0, 1000.0], 4).is_near(0.0008, 1e-9)
}

test "a curve's freedom adds to luck, up to the most that it can bend and still rise" {
  // The inner peaks sag by 0.21 of the stretched curvature, which may be 4 × max_bow / 1,000 either
  // way. Past 1, plus 0.002 for the tolerance at the ends, the curve would turn back.
  (max_bow, leeway) = each((0.000001, 0.0), (10.0, 0.0336), (1000.0, 0.84168), (1e9, 0.84168))
  expect luck([0.0, 300.0, 700.0, 1000.0], [0.0, 310.0, 690.0, 1000.0], 4, max_bow)
    .is_near(2.0 * 0.02 * (0.02 + leeway), 1e-9)
}

test "matches that are on a curve are measured from it, and not from the chord" {
  // They don't miss it at all, so this is the rate of an exact fit.
  expect luck([0.0, 300.0, 700.0, 1000.0], [0.0, 279.0, 679.0, 1000.0], 4, 30.0)
    .is_near(2e-9, 1e-12)
}

test "an exact fit is as likely as the numbers are round" {
  // The line is 3/10 of the way up. One pair of ends in 10 has a channel there, out of 2,000.
  (positions, channels): (List<F64>, F64) = each(
    ([0.0, 600.0, 2000.0], 2000.0),
    ([0.5, 600.5, 2000.5], 2000.0),
    ([0.0, 600.3, 2001.0], 20_010.0),
  )
  energies: List<F64> = each([0.0, 300.0, 1000.0], [0.122, 0.125, 0.132])
  expect luck(positions, energies, 3).is_near(0.1 / channels, 1e-12)
}

test "an exact fit needs every inner peak to be in the right channel" {
  evenly = [0.0, 100.0, 200.0, 300.0]
  expect luck(evenly, evenly, 4).is_near(2.0 / (3.0 * 300.0 * 300.0), 1e-12)
}
