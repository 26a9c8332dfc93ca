import random

test "the misfit is the sum of the squared residuals, even far from zero" {
  start = each(0.0, 999_999_000.0)
  fit = Straight().adding(start, 0.0).adding(start + 10.0, 13.0)
  expect fit.misfit() == 0.0
  expect fit.adding(start + 20.0, 20.0).misfit().is_near(6.0, 1e-9)
}

test "a curve's misfit is what its limit leaves of the bend, even far from zero" {
  // It takes a curvature of 0.03 in size to reach the middle point, which is 3 off the chord.
  (start, side) = (each(0.0, 999_999_000.0), each(1.0, -1.0))
  (limit, misfit) = each((1e-12, 6.0), (0.015, 1.5), (0.03, 0.0), (1e9, 0.0))
  fit = Curve(start, start + 20.0, -limit, limit)
    .adding(start, 0.0)
    .adding(start + 10.0, 10.0 + 3.0 * side)
  expect fit.misfit() == 0.0
  expect fit.adding(start + 20.0, 20.0).misfit().is_near(misfit, 1e-9)
}

// The search would skip alignments if a misfit came out too high.
test "a curve never fits worse than a straight line, even when two of its points almost coincide" {
  var rng = random.new(16)
  for _ in 0..2000 {
    limit = 10.0.pow(12.0 * rng.float())
    var curve = Curve(0.0, 1.0, -limit, limit), straight = Straight()
    twin = 0.5 * rng.float()
    for x in [twin, twin + 1e-9, 0.5 + 0.5 * rng.float()] {
      y = rng.normal()
      curve = curve.adding(x, y)
      straight = straight.adding(x, y)
    }

    expect curve.misfit() <= straight.misfit() + 1e-9
  }
}
