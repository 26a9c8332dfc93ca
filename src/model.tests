// A slow, plain version of the search, written from README.md. It lists every alignment, and shares
// no code with the real one.
import ./request { Request }

pub data Scored { pairs: List<(Int, Int)>, scale: F64, offset: F64, score: F64 }

// Every way to match some peaks to as many lines in order, whose fit is within the tolerance.
pub fn alignments(request: Request) -> List<Scored> {
  var all = List<Scored>()
  line_sets = subsets(request.lines.size)
  for peaks in subsets(request.peaks.size) {
    for lines in line_sets {
      if peaks.size < 2 or peaks.size != lines.size { continue }
      if score(request, List.filled_by(peaks.size, i => (peaks[i], lines[i]))) is some(scored) {
        all.push(scored)
      }
    }
  }

  all
}

pub fn closest_rival(all: [Scored]) -> Scored? {
  best = try all.max_by(scored => scored.score)
  all
    .filter(other => other.pairs.any(pair => not best.pairs.has(pair)) and slack(best, other) > 0.0)
    .max_by(other => slack(best, other))
}

// How much further behind an alignment could be, and still fit nearly as well as the best.
fn slack(best: Scored, other: Scored) -> F64 {
  given_up = best.pairs.count(pair => not other.pairs.has(pair))
  0.4 + 0.1 * F64(given_up) - (best.score - other.score)
}

fn subsets(size: Size) -> List<List<Int>> {
  var sets: List<List<Int>> = [[]]
  for item in 0..size { sets.append(sets.map(set => set + [item])) }
  sets
}

fn score(request: Request, pairs: [(Int, Int)]) -> Scored? {
  points = pairs.map(((p, l)) => (request.peaks[p].position, request.lines[l].energy))
  count = F64(points.size)
  (mean_x, mean_y) = (points.sum(point => point.0) / count, points.sum(point => point.1) / count)
  scale = points.sum(((x, y)) => (x - mean_x) * (y - mean_y))
    / points.sum(((x, _)) => (x - mean_x).powi(2))
  offset = mean_y - scale * mean_x
  errors = points.map(((x, y)) => (scale * x + offset - y) / request.tolerance)
  if errors.any(error => error.abs() > 1.0) { return none }

  height = pairs.sum(((p, _)) => request.peaks[p].height) / request.peaks.sum(peak => peak.height)
  intensity =
    pairs.sum(((_, l)) => request.lines[l].intensity) / request.lines.sum(line => line.intensity)
  total = count - errors.sum(error => error * error) + 0.2 * height + 0.2 * intensity
  Scored { pairs, scale, offset, score: total }
}
