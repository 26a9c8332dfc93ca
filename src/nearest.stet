// The quick way to match, for when the exact search has run out of steps.
import ./alignment { Alignment, Pair }
import ./calibration { Calibration }
import ./request { Request }

// Gives each tall peak its nearest line, if that's within the tolerance. Of two near one line, the
// closer gets it. It may miss some if the calibration doesn't rise.
pub fn matches(request: Request, fitted: Calibration) -> Alignment {
  require not request.lines.is_empty()

  lines = request.lines
  var alignment = Alignment(), line = 0, last_miss = 0.0
  for peak, measured in request.tall {
    energy = fitted.energy_at(measured.position)
    while line + 1 < lines.size and lines[line + 1].energy - energy < energy - lines[line].energy {
      line += 1
    }

    miss = (lines[line].energy - energy).abs()
    if miss > request.tolerance { continue }
    if alignment.pairs.last()?.line == line and miss < last_miss { alignment.retract() }
    if alignment.extend(Pair { peak, line }) { last_miss = miss }
  }

  alignment
}
