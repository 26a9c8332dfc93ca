// A stray peak far beyond the rest can tilt the fit until it meets some line, while the others
// barely move. So each end has to be within two tolerances of where the other matches put it.
import ./alignment { Alignment, Pair }
import ./calibration
import ./request { Request }
import ./spread

pub fn exists(request: Request, alignment: Alignment) -> Bool {
  pairs = spread.counted(request, alignment)
  if pairs.size < calibration.shape(request).needed_matches() { return false }
  last = pairs.size - 1
  not predicts(request, pairs[1..], pairs[0]) or not predicts(request, pairs[..last], pairs[last])
}

fn predicts(request: Request, others: [Pair], end: Pair) -> Bool {
  energy = calibration.least_squares(request, others).energy_at(request.tall[end.peak].position)
  (energy - request.lines[end.line].energy).abs() <= 2.0 * request.tolerance
}
