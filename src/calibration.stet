// Straight-line calibrations, and fitting them by least squares.
import json { Json }
import ./alignment { Alignment, Pair }
import ./request { Request }

pub data Calibration is Json { scale: F64, offset: F64 }

pub fn Calibration.energy_at(self, position: F64) -> F64 { @scale * position + @offset }
pub fn Calibration.position_of(self, energy: F64) -> F64 { (energy - @offset) / @scale }

// A least-squares line through the points so far. It keeps sums about the mean (Welford's method),
// since plain sums of squares lose their digits when the points are far from zero.
pub type Fit { count: F64, mean_x: F64, mean_y: F64, sum_xx: F64, sum_xy: F64, sum_yy: F64 }

pub fn Fit.new() -> Fit {
  Fit { count: 0.0, mean_x: 0.0, mean_y: 0.0, sum_xx: 0.0, sum_xy: 0.0, sum_yy: 0.0 }
}

pub fn Fit.adding(self, x: F64, y: F64) -> Fit {
  count = @count + 1.0
  (dx, dy) = (x - @mean_x, y - @mean_y)
  weight = @count / count
  Fit {
    count,
    mean_x: @mean_x + dx / count,
    mean_y: @mean_y + dy / count,
    sum_xx: @sum_xx + weight * dx * dx,
    sum_xy: @sum_xy + weight * dx * dy,
    sum_yy: @sum_yy + weight * dy * dy,
  }
}

// The sum of the squared residuals. Adding a point never lowers it.
pub fn Fit.misfit(self) -> F64 {
  if @count < 3.0 { 0.0 } else { @sum_yy - @sum_xy * @sum_xy / @sum_xx }
}

pub fn least_squares(request: Request, pairs: [Pair]) -> Calibration {
  require pairs.size >= 2

  var fit = Fit()
  for pair in pairs {
    fit = fit.adding(request.peaks[pair.peak].position, request.lines[pair.line].energy)
  }

  scale = fit.sum_xy / fit.sum_xx
  Calibration { scale, offset: fit.mean_y - scale * fit.mean_x }
}

// Returns the alignment's least-squares calibration, unless that leaves a peak too far from its
// line.
pub fn of(request: Request, alignment: Alignment) -> Calibration? {
  claim if result is some(calibration) {
    every pair in alignment.pairs {
      (
        calibration.scale * request.peaks[pair.peak].position
          + calibration.offset
          - request.lines[pair.line].energy
      ).abs() <= request.tolerance
    }
  }

  calibration = least_squares(request, alignment.pairs)
  is_close = alignment.pairs.all(pair => {
    measured = calibration.energy_at(request.peaks[pair.peak].position)
    (measured - request.lines[pair.line].energy).abs() <= request.tolerance
  })

  if is_close { calibration } else { none }
}
