// Judges the previous calibration against the lines themselves, since a new fit can be the one
// that's wrong.
import ./alignment { Alignment, Pair }
import ./chain
import ./drift
import ./request { Previous, Request }

// The previous calibration puts this tall peak within both the limit and the tolerance of the line.
pub spec fn is_near(request: Request, previous: Previous, pair: Pair) -> Bool {
  peak = request.tall.get(pair.peak) else return false
  line = request.lines.get(pair.line) else return false
  miss = (drift.old_energy(previous, peak.position) - line.energy).abs()
  miss <= request.tolerance and miss <= (previous.max_shift else request.tolerance)
}

// The previous calibration can pair at least this many tall peaks with lines.
pub spec fn can_pair(request: Request, previous: Previous, count: Int) -> Bool {
  any pairs: List<Pair> {
    pairs.size >= count
      and chain.is_in_order(pairs)
      and every pair in pairs { is_near(request, previous, pair) }
  }
}

// Fewer than three tall peaks are taller. Of equal heights, the lower position counts as taller.
pub spec fn is_among_tallest(request: Request, index: Size) -> Bool {
  peak = request.tall.get(index) else return false
  request.tall.count(other => {
    other.height > peak.height or (other.height == peak.height and other.position < peak.position)
  }) < 3
}

// It can pair the three tallest peaks, and none of those pairs is in `best`.
pub spec fn can_pair_tallest(request: Request, previous: Previous, best: [Pair]) -> Bool {
  any pairs: List<Pair> {
    pairs.size >= 3 and chain.is_in_order(pairs) and every pair in pairs {
      is_near(request, previous, pair)
        and is_among_tallest(request, pair.peak)
        and not best.has(pair)
    }
  }
}

// Whether the previous calibration fits too well for the best alignment to condemn it.
pub fn still_fits(request: Request, previous: Previous, best: Alignment) -> Bool {
  claim result
    == (can_pair(request, previous, best.pairs.size)
      or can_pair_tallest(request, previous, best.pairs))

  near = near_pairs(request, previous)
  outvoted = near.filter(pair => taller_peaks(request, pair.peak) < 3 and not best.pairs.has(pair))
  chain.longest(near) >= best.pairs.size or chain.longest(outvoted) >= 3
}

fn taller_peaks(request: Request, index: Size) -> Size {
  peak = request.tall[index]
  request.tall.count(other => (other.height, -other.position) > (peak.height, -peak.position))
}

fn near_pairs(request: Request, previous: Previous) -> List<Pair> {
  claim chain.is_listed(result)
  claim every pair: Pair { result.has(pair) == is_near(request, previous, pair) }

  reach = min(request.tolerance, drift.limit(request, previous))
  var near = List<Pair>()
  for peak, measured in request.tall {
    energy = previous.energy_at(measured.position)
    for line in reverse 0..request.lines.size {
      // It has just the near pairs of the earlier peaks, and of this one with the higher lines.
      invariant every pair: Pair {
        near.has(pair)
          == ((pair.peak < peak or (pair.peak == peak and pair.line >= line))
            and is_near(request, previous, pair))
      }

      if (energy - request.lines[line].energy).abs() <= reach { near.push(Pair { peak, line }) }
    }
  }

  near
}
