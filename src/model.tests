// Slow, plain versions of the search, written from README.md. They share no code with the real one.
// `alignments` lists every alignment of a small spectrum. For a larger one, `best_given` and
// `rival_given` look only at those that could matter.
import ./request { Request }

pub data Scored { pairs: List<(Int, Int)>, curvature: F64, scale: F64, offset: F64, score: F64 }

// Every way to match some peaks to as many lines in order, whose fit rises and is within the
// tolerance.
pub fn alignments(request: Request) -> List<Scored> {
  var all = List<Scored>()
  line_sets = subsets(request.lines.size)
  for peaks in subsets(request.tall.size) {
    for lines in line_sets {
      if peaks.size < 2 or peaks.size != lines.size { continue }
      if score(request, List.filled_by(peaks.size, i => (peaks[i], lines[i]))) is some(scored) {
        all.push(scored)
      }
    }
  }

  all
}

pub fn closest_rival(all: [Scored]) -> Scored? {
  best = try all.max_by(scored => scored.score)
  all.filter(other => is_rival(best, other)).max_by(other => slack(best, other))
}

fn is_rival(best: Scored, other: Scored) -> Bool {
  other.pairs.any(pair => not best.pairs.has(pair)) and slack(best, other) > 0.0
}

// How much further behind an alignment could be, and still fit nearly as well as the best.
fn slack(best: Scored, other: Scored) -> F64 {
  given_up = best.pairs.count(pair => not other.pairs.has(pair))
  0.4 + 0.1 * F64(given_up) - (best.score - other.score)
}

// The best alignment. The hint is any alignment, and only saves looking at those that score less.
pub fn best_given(request: Request, hint: [(Int, Int)]) -> Scored? {
  known = try score(request, hint)
  scoring_above(request, known.score - 1e-6, []).max_by(scored => scored.score)
}

// The closest rival. The hint is any rival, and only saves looking at those that are further
// behind.
pub fn rival_given(request: Request, best: Scored, hint: List<(Int, Int)>?) -> Scored? {
  var floor = best.score - 0.4 - 0.1 * F64(best.pairs.size)
  if hint is some(pairs) and score(request, pairs) is some(known) and is_rival(best, known) {
    floor += slack(best, known)
  }

  closest_rival([best] + scoring_above(request, floor - 1e-6, best.pairs))
}

// What `best` and each of its rivals among `all` say about drift. True means drifted.
pub fn verdicts(request: Request, best: Scored, all: [Scored]) -> Set<Bool> {
  previous = request.previous else panic("there's a calibration to compare with")
  limit = previous.max_shift else request.tolerance
  readings = [best] + all.filter(other => is_rival(best, other))
  Set.of(readings.map(reading => reading.pairs.any(((peak, _)) => {
    position = request.tall[peak].position
    shift = (previous.curvature - reading.curvature) * position.powi(2)
      + (previous.scale - reading.scale) * position
      + (previous.offset - reading.offset)
    shift.abs() > limit
  })))
}

// Lists at least every rival.
pub fn near(request: Request, best: Scored) -> List<Scored> {
  scoring_above(request, best.score - 0.4 - 0.1 * F64(best.pairs.size) - 1e-6, best.pairs)
}

// Lists at least the alignments that score above `floor`, if each of their matches that's in
// `discounted` counts 0.1 less.
fn scoring_above(request: Request, floor: F64, discounted: [(Int, Int)]) -> List<Scored> {
  var all = List<Scored>()
  line_spans = spans(request.lines.size, floor)
  for (first_peak, last_peak) in spans(request.tall.size, floor) {
    for (first_line, last_line) in line_spans {
      ends = [(first_peak, first_line), (last_peak, last_line)]
      choices = choices_between(request, ends[0], ends[1], floor) else continue
      fill_in(request, floor, discounted, ends, choices, edit all)
    }
  }

  all
}

// Each choice of a first and a last item with room for enough matches to score above `floor`.
fn spans(size: Size, floor: F64) -> List<(Int, Int)> {
  var all = List<(Int, Int)>()
  for last in 0..size {
    for first in 0..last {
      if F64(last - first + 1) + 0.4 > floor { all.push((first, last)) }
    }
  }

  all
}

// For each peak between two matches that could have a line, the matches that it could make. A fit
// is within one tolerance of both ends and of the match, which is therefore within two of their
// chord, plus what the fit may sag there. Returns none if too few peaks have a line to score above
// `floor`.
fn choices_between(
  request: Request,
  first: (Int, Int),
  last: (Int, Int),
  floor: F64,
) -> List<List<(Int, Int)>>? {
  (x0, x1) = (request.tall[first.0].position, request.tall[last.0].position)
  (y0, y1) = (request.lines[first.1].energy, request.lines[last.1].energy)
  limit = max_curvature(request)
  var choices = List<(F64, List<(Int, Int)>)>()
  for peak in first.0 + 1..last.0 {
    if F64(2 + choices.size + last.0 - peak) + 0.4 <= floor { return none }
    x = request.tall[peak].position
    y = y0 + (y1 - y0) * (x - x0) / (x1 - x0)
    reach = 2.01 * request.tolerance + limit * (x - x0) * (x1 - x)
    from = request.lines.partition_point(line => line.energy < y - reach)
    if from == request.lines.size or request.lines[from].energy > y + reach { continue }
    to = request.lines.partition_point(line => line.energy <= y + reach)
    miss = request.lines[from..to].map(line => (line.energy - y).abs()).min()
      else panic("one is in reach")
    choices.push((miss, List.filled_by(to - from, i => (peak, from + i))))
  }

  // Any order would do, but with the worst first, `fill_in` can give up much sooner.
  choices.sorted_by(((miss, _)) => -miss).map(((_, options)) => options)
}

// Tries each way to add the choices to `pairs`. It gives up if perfect matches for
// all of them, with both bonuses in full, wouldn't reach `floor`, since more matches never make the
// misfit less.
fn fill_in(
  request: Request,
  floor: F64,
  discounted: [(Int, Int)],
  pairs: [(Int, Int)],
  choices: [List<(Int, Int)>],
  edit all: List<Scored>,
) {
  shared = pairs.count(pair => discounted.has(pair))
    + choices.count(options => options.all(pair => discounted.has(pair)))
  misfit = fit(request, pairs).errors.sum(error => error * error)
  if F64(pairs.size + choices.size) - 0.1 * F64(shared) - misfit + 0.4 <= floor { return }

  options = choices.first() else {
    if score(request, pairs.sorted()) is some(scored) { all.push(scored) }
    return
  }

  fill_in(request, floor, discounted, pairs, choices[1..], edit all)
  for (peak, line) in options {
    if pairs.all(((p, l)) => if p < peak { l < line } else { l > line }) {
      fill_in(request, floor, discounted, pairs + [(peak, line)], choices[1..], edit all)
    }
  }
}

fn subsets(size: Size) -> List<List<Int>> {
  var sets: List<List<Int>> = [[]]
  for item in 0..size { sets.append(sets.map(set => set + [item])) }
  sets
}

// `errors` are in tolerances.
data Fitted { curvature: F64, scale: F64, offset: F64, errors: List<F64> }

fn max_curvature(request: Request) -> F64 {
  max_bow = request.max_bow else return 0.0
  width = request.tall[request.tall.size - 1].position - request.tall[0].position
  4.0 * max_bow / width.powi(2)
}

fn line_through(points: [(F64, F64)]) -> (F64, F64) {
  count = F64(points.size)
  (mean_x, mean_y) = (points.sum(point => point.0) / count, points.sum(point => point.1) / count)
  scale = points.sum(((x, y)) => (x - mean_x) * (y - mean_y))
    / points.sum(((x, _)) => (x - mean_x).powi(2))
  (scale, mean_y - scale * mean_x)
}

fn left_by_a_line(points: [(F64, F64)]) -> List<F64> {
  (scale, offset) = line_through(points)
  points.map(((x, y)) => y - scale * x - offset)
}

// The curvature has to explain what a line leaves of the energies, by what a line leaves of x².
fn best_curvature(points: [(F64, F64)]) -> F64 {
  energies = left_by_a_line(points)
  squares = left_by_a_line(points.map(((x, _)) => (x, (x - points[0].0).powi(2))))
  List.filled_by(points.size, i => energies[i] * squares[i]).sum() / squares.sum(z => z * z)
}

fn fit(request: Request, pairs: [(Int, Int)]) -> Fitted {
  points = pairs.map(((p, l)) => (F64(request.tall[p].position), F64(request.lines[l].energy)))
  limit = max_curvature(request)
  curvature = if limit == 0.0 or pairs.size == 2 {
    0.0
  } else {
    best_curvature(points).clamp(-limit, limit)
  }

  (scale, offset) = line_through(points.map(((x, y)) => (x, y - curvature * x * x)))
  errors = points.map(((x, y)) => (curvature * x * x + scale * x + offset - y) / request.tolerance)
  Fitted { curvature, scale, offset, errors }
}

fn score(request: Request, pairs: [(Int, Int)]) -> Scored? {
  Fitted { curvature, scale, offset, errors } = fit(request, pairs)
  if errors.any(error => error.abs() > 1.0) { return none }
  if request.tall.any(peak => 2.0 * curvature * peak.position + scale <= 0.0) { return none }

  height = pairs.sum(((p, _)) => request.tall[p].height) / request.tall.sum(peak => peak.height)
  intensity =
    pairs.sum(((_, l)) => request.lines[l].intensity) / request.lines.sum(line => line.intensity)
  total = F64(pairs.size) - errors.sum(error => error * error) + 0.2 * height + 0.2 * intensity
  Scored { pairs, curvature, scale, offset, score: total }
}
