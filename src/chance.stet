// With scale and offset both free, any two peaks fit any two lines, and long lists line up a third
// or a fourth by luck. This estimates how easily luck could have produced an alignment.
import ./alignment { Alignment, Pair }
import ./calibration
import ./request { Request }

// An alignment isn't confirmed if unrelated peaks would give one as good this often.
const max_lucky_alignments = 0.02

pub fn could_explain(request: Request, alignment: Alignment) -> Bool {
  lucky_alignments(request, alignment) > max_lucky_alignments
}

// A stray peak far beyond the rest can tilt the fit until it meets some line, while the others
// barely move. So each end has to be within two tolerances of where the other matches put it.
pub fn has_loose_end(request: Request, alignment: Alignment) -> Bool {
  pairs = alignment.pairs
  if pairs.size < 3 { return false }
  last = pairs.size - 1
  not predicts(request, pairs[1..], pairs[0]) or not predicts(request, pairs[..last], pairs[last])
}

fn predicts(request: Request, others: [Pair], end: Pair) -> Bool {
  energy = calibration.least_squares(request, others).energy_at(request.peaks[end.peak].position)
  (energy - request.lines[end.line].energy).abs() <= 2.0 * request.tolerance
}

// How many alignments this long and this straight we'd expect, if the peaks were scattered at
// random. There's one trial for each choice of that many peaks and lines. The ends always fit, and
// the inner peaks, which fall in any order, each have to land near a line.
fn lucky_alignments(request: Request, alignment: Alignment) -> F64 {
  count = alignment.pairs.size
  var expected = choices(request.peaks.size, count) * choices(request.lines.size, count)
  hit_rate = 2.0 * worst_bend(request, alignment)
  for inner in 1..count - 1 { expected *= F64(inner) * hit_rate }
  expected
}

// How far the matches stray from the chord between the two ends, as a share of its rise.
fn worst_bend(request: Request, alignment: Alignment) -> F64 {
  positions = stretched(alignment.pairs.map(pair => F64(request.peaks[pair.peak].position)))
  energies = stretched(alignment.pairs.map(pair => F64(request.lines[pair.line].energy)))
  var worst = 0.0
  for i, position in positions { worst = max(worst, (position - energies[i]).abs()) }
  worst
}

// Moves and scales rising numbers so that they run from 0 to 1.
fn stretched(rising: [F64]) -> List<F64> {
  rising.map(number => (number - rising[0]) / (rising[rising.size - 1] - rising[0]))
}

// The number of ways to choose `count` things from `total`.
fn choices(total: Size, count: Size) -> F64 {
  var ways = 1.0
  for i in 0..count { ways *= F64(total - i) / F64(i + 1) }
  ways
}
