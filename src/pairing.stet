// Judges the previous calibration against the lines themselves, since a new fit can be the one
// that's wrong.
import ./alignment { Pair }
import ./drift
import ./request { Previous, Request }

// The previous calibration puts this tall peak within both the limit and the tolerance of the line.
spec fn is_near(request: Request, previous: Previous, pair: Pair) -> Bool {
  peak = request.peaks.get(pair.peak) else return false
  line = request.lines.get(pair.line) else return false
  miss = (drift.old_energy(previous, peak.position) - line.energy).abs()
  miss <= request.tolerance and miss <= (previous.max_shift else request.tolerance)
}

// In order, and so one to one.
spec fn is_in_order(pairs: [Pair]) -> Bool {
  every j in 0..pairs.size {
    every i in 0..j {
      pairs[i].peak < pairs[j].peak and pairs[i].line < pairs[j].line
    }
  }
}

// The previous calibration can pair at least this many tall peaks with lines.
pub spec fn can_pair(request: Request, previous: Previous, count: Int) -> Bool {
  any pairs: List<Pair> {
    pairs.size >= count
      and is_in_order(pairs)
      and every pair in pairs { is_near(request, previous, pair) }
  }
}
