// Calibrations, which are straight lines unless the request has `max_bow`, and fitting them by
// least squares.
import json { Json }
import ./alignment { Alignment, Pair }
import ./fit { Curve, Straight }
import ./request { Request }

// There's a curvature exactly when the request has `max_bow`, even if it's 0.
pub data Calibration is Json { scale: F64, offset: F64, curvature: F64? = none }

// `free_numbers` is how many numbers a fit chooses. That many matches can fit, whether or not
// they're the true ones.
pub table Shape | free_numbers: Size {
  straight      | 2
  curved        | 3
}

// It's `curved` whenever the request has `max_bow`, even if the fit comes out straight.
pub fn shape(request: Request) -> Shape {
  if request.max_bow is none { :straight } else { :curved }
}

// It takes one match more than a fit is free to place, to be evidence of anything.
pub fn Shape.needed_matches(self) -> Size { @free_numbers + 1 }

pub spec fn energy(fitted: Calibration, position: F64) -> F64 {
  (fitted.curvature else 0.0) * position * position + fitted.scale * position + fitted.offset
}

pub fn Calibration.energy_at(self, position: F64) -> F64 {
  (@curvature else 0.0) * position * position + @scale * position + @offset
}

pub fn Calibration.is_rising_at(self, position: F64) -> Bool {
  2.0 * (@curvature else 0.0) * position + @scale > 0.0
}

// Where it rises through that energy, or none if it turns back without reaching it.
pub fn Calibration.position_of(self, energy: F64) -> F64? {
  (curvature, rise) = (@curvature else 0.0, energy - @offset)
  if curvature == 0.0 { return rise / @scale }
  slope_squared = @scale * @scale + 4.0 * curvature * rise
  if slope_squared <= 0.0 { return none }

  // These are two forms of the same root. Each would lose its digits where the other is used.
  slope = slope_squared.sqrt()
  if @scale > 0.0 { 2.0 * rise / (slope + @scale) } else { (slope - @scale) / (2.0 * curvature) }
}

// How far it leaves a straight line, halfway between the lowest tall peak and the highest.
pub fn Calibration.bow(self, request: Request) -> F64? {
  (try @curvature) * half_span(request) * half_span(request)
}

fn half_span(request: Request) -> F64 {
  (low, high) = request.extent()
  (high - low) / 2.0
}

// The most curvature, either way, that the request allows. It's a few last digits short, so that
// the bow isn't over the limit however its arithmetic is rounded.
pub fn max_curvature(request: Request) -> F64? {
  (try request.max_bow) / (half_span(request) * half_span(request)) * (1.0 - 4.0 * F64.epsilon())
}

pub fn Calibration.is_held_at_limit(self, request: Request) -> Bool {
  @curvature is some(curvature) and curvature.abs() == max_curvature(request)
}

// The closest fit to these matches that doesn't bow more than the request allows.
pub fn least_squares(request: Request, pairs: [Pair]) -> Calibration {
  require pairs.size >= 2
  claim (result.curvature is none) == (request.max_bow is none)

  limit = max_curvature(request) else return closest_line(request, pairs)
  closest_curve(request, pairs, limit)
}

fn closest_line(request: Request, pairs: [Pair]) -> Calibration {
  var line = Straight()
  for pair in pairs {
    line = line.adding(request.tall[pair.peak].position, request.lines[pair.line].energy)
  }

  scale = line.sum_xy / line.sum_xx
  Calibration { scale, offset: line.mean_y - scale * line.mean_x }
}

fn closest_curve(request: Request, pairs: [Pair], limit: F64) -> Calibration {
  start = request.tall[pairs[0].peak].position
  end = request.tall[pairs[pairs.size - 1].peak].position
  var curve = Curve(start, end, -limit, limit)
  for pair in pairs {
    curve = curve.adding(request.tall[pair.peak].position, request.lines[pair.line].energy)
  }

  (curvature, scale, offset) = curve.coefficients()
  Calibration { scale, offset, curvature }
}

// It's a curve exactly when the request has `max_bow`, bows no more than that, and is rising at the
// lowest tall peak and at the highest. Its slope changes steadily, so it rises between them too.
pub spec fn is_allowed(request: Request, fitted: Calibration) -> Bool {
  low = request.tall.first()?.position else return false
  high = request.tall.last()?.position else return false
  curvature = fitted.curvature else 0.0
  half = (high - low) / 2.0
  (fitted.curvature is none) == (request.max_bow is none)
    and (if request.max_bow is some(max_bow) { (curvature * half * half).abs() <= max_bow })
    and 2.0 * curvature * low + fitted.scale > 0.0
    and 2.0 * curvature * high + fitted.scale > 0.0
}

fn Calibration.is_within_bow(self, request: Request) -> Bool {
  max_bow = request.max_bow else return true
  bow = @bow(request) else return true
  bow.abs() <= max_bow
}

fn Calibration.is_rising(self, request: Request) -> Bool {
  (low, high) = request.extent()
  @is_rising_at(low) and @is_rising_at(high)
}

// Returns the alignment's least-squares calibration, unless that leaves a peak too far from its
// line, or turns back among the tall peaks.
pub fn of(request: Request, alignment: Alignment) -> Calibration? {
  claim if result is some(calibration) {
    is_allowed(request, calibration) and every pair in alignment.pairs {
      (
        energy(calibration, request.tall[pair.peak].position) - request.lines[pair.line].energy
      ).abs() <= request.tolerance
    }
  }

  calibration = least_squares(request, alignment.pairs)
  if not calibration.is_within_bow(request) { panic("a fit is held within the limit on its bow") }

  is_close = alignment.pairs.all(pair => {
    measured = calibration.energy_at(request.tall[pair.peak].position)
    (measured - request.lines[pair.line].energy).abs() <= request.tolerance
  })

  if calibration.is_rising(request) and is_close { calibration } else { none }
}
