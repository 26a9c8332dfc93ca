// Least-squares fits that take one point at a time. They keep sums about the mean (Welford's
// method), since plain sums of squares lose their digits when the points are far from zero.

pub trait Fit {
  adding(self, x: F64, y: F64) -> Self

  // The sum of the squared residuals. Adding a point never lowers it.
  misfit(self) -> F64
}

pub type Straight {
  count: F64 = 0.0,
  pub readonly mean_x: F64 = 0.0,
  pub readonly mean_y: F64 = 0.0,
  pub readonly sum_xx: F64 = 0.0,
  pub readonly sum_xy: F64 = 0.0,
  sum_yy: F64 = 0.0,
}

pub fn Straight.new() -> Straight { Straight {} }

pub Straight is Fit {
  fn adding(self, x: F64, y: F64) -> Straight {
    count = @count + 1.0
    (dx, dy) = (x - @mean_x, y - @mean_y)
    weight = @count / count
    Straight {
      count,
      mean_x: @mean_x + dx / count,
      mean_y: @mean_y + dy / count,
      sum_xx: @sum_xx + weight * dx * dx,
      sum_xy: @sum_xy + weight * dx * dy,
      sum_yy: @sum_yy + weight * dy * dy,
    }
  }

  fn misfit(self) -> F64 {
    if @count < 3.0 { 0.0 } else { @sum_yy - @sum_xy * @sum_xy / @sum_xx }
  }
}

// A line plus a curvature, from `low` to `high`, times z = (x - start) × (x - end). Any
// `start` and `end` give the same curve, but those around the points lose the fewest digits.
pub type Curve {
  start: F64,
  end: F64,
  low: F64,
  high: F64,
  line: Straight = Straight(),
  mean_z: F64 = 0.0,
  sum_xz: F64 = 0.0,
  sum_yz: F64 = 0.0,
  sum_zz: F64 = 0.0,
}

pub fn Curve.new(start: F64, end: F64, low: F64, high: F64) -> Curve {
  Curve { start, end, low, high }
}

pub Curve is Fit {
  fn adding(self, x: F64, y: F64) -> Curve {
    line = @line.adding(x, y)
    (dx, dy, dz) = (x - @line.mean_x, y - @line.mean_y, (x - @start) * (x - @end) - @mean_z)
    weight = @line.count / line.count
    Curve {
      ..self,
      line,
      mean_z: @mean_z + dz / line.count,
      sum_xz: @sum_xz + weight * dx * dz,
      sum_yz: @sum_yz + weight * dy * dz,
      sum_zz: @sum_zz + weight * dz * dz,
    }
  }

  fn misfit(self) -> F64 { max(@line.misfit() - @bend().gain, 0.0) }
}

// `gain` is how much less the misfit is than a straight line's.
data Bend { curvature: F64, gain: F64 }

// The misfit is a parabola in the curvature, so if its lowest point is beyond a limit, the best
// that's allowed is at that limit. Two points get a straight line.
fn Curve.bend(self) -> Bend {
  if @line.count < 3.0 { return Bend { curvature: 0.0, gain: 0.0 } }

  // These are the sums for the part of z that no line accounts for.
  z_per_x = @sum_xz / @line.sum_xx
  yz = @sum_yz - z_per_x * @line.sum_xy
  zz = max(@sum_zz - z_per_x * @sum_xz, 0.0)  // Rounding can take a sum of squares below zero.
  curvature = if yz <= @low * zz { @low } else if yz >= @high * zz { @high } else { yz / zz }
  Bend { curvature, gain: curvature * (2.0 * yz - curvature * zz) }
}

// What multiplies x², what multiplies x, and the constant.
pub fn Curve.coefficients(self) -> (F64, F64, F64) {
  curvature = @bend().curvature
  slope = (@line.sum_xy - curvature * @sum_xz) / @line.sum_xx
  intercept = @line.mean_y - slope * @line.mean_x - curvature * @mean_z
  (curvature, slope - curvature * (@start + @end), intercept + curvature * @start * @end)
}
