// Named peaks say nothing about the spectrum beyond them. This looks out there for a strong line
// with a peak a little way off, which may be its own peak, moved, or may be a stray.
import ./alignment { Alignment, Pair }
import ./drift
import ./request { Line, Peak, Previous, Request }

// The line is strong, and it and the peak lie beyond the same end of the matches. The previous
// calibration puts them further apart than the request allows, but within 3% of the line's energy.
pub spec fn is_suspect(
  request: Request,
  previous: Previous,
  best: [Pair],
  line: Line,
  peak: Peak,
) -> Bool {
  allowed = previous.max_shift else request.tolerance
  distance = (drift.old_energy(previous, peak.position) - line.energy).abs()
  line.intensity >= request.strong_intensity
    and distance > allowed
    and 100.0 * distance <= 3.0 * line.energy.abs()
    and ((every pair in best {
      peak.position < request.tall[pair.peak].position
        and line.energy < request.lines[pair.line].energy
    })
      or (every pair in best {
        peak.position > request.tall[pair.peak].position
          and line.energy > request.lines[pair.line].energy
      }))
}

pub spec fn has_suspect(request: Request, previous: Previous, best: [Pair], peaks: [Peak]) -> Bool {
  any line in request.lines {
    any peak in peaks { is_suspect(request, previous, best, line, peak) }
  }
}

// Returns a line that may have moved, if there is one. A faint peak is enough for that, but the
// tall ones come first, so that faint peaks never change which line is named.
pub fn find(request: Request, previous: Previous, best: Alignment) -> Line? {
  claim (result is not none)
    == has_suspect(request, previous, best.pairs, request.tall + request.faint)

  lowest_suspect(request, previous, best, request.tall)
    else lowest_suspect(request, previous, best, request.faint)
}

fn lowest_suspect(request: Request, previous: Previous, best: Alignment, peaks: [Peak]) -> Line? {
  require not best.pairs.is_empty()
  claim (result is not none) == has_suspect(request, previous, best.pairs, peaks)
  claim if result is some(line) {
    any peak in peaks { is_suspect(request, previous, best.pairs, line, peak) }
  }

  (first, last) = (best.pairs[0], best.pairs[best.pairs.size - 1])
  (low, high) = (request.tall[first.peak].position, request.tall[last.peak].position)
  limit = drift.limit(request, previous)
  request.lines.first_where(line => {
    is_below = line.energy < request.lines[first.line].energy
    is_above = line.energy > request.lines[last.line].energy
    (is_below or is_above) and line.intensity >= request.strong_intensity and peaks.any(peak => {
      is_beyond = if is_below { peak.position < low } else { peak.position > high }
      is_beyond and is_a_little_off(previous.energy_at(peak.position), line, limit)
    })
  })
}

// It's past the limit, but within 3% of the size of the line's energy.
fn is_a_little_off(energy: F64, line: Line, limit: F64) -> Bool {
  distance = (energy - line.energy).abs()
  distance > limit and 100.0 * distance <= 3.0 * line.energy.abs()
}
