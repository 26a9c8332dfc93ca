// With scale and offset both free, any two peaks fit any two lines, and long lists line up a third
// or a fourth by luck. A curve fits one more. This estimates how easily luck could have produced an
// alignment.
import ./alignment { Alignment, Pair }
import ./calibration
import ./corridor
import ./request { Request }
import ./spread

// An alignment isn't confirmed if unrelated peaks would give one as good this often.
const max_lucky_alignments = 0.02

// Luck can also fit clusters. Under a wide tolerance, tight clusters of peaks can take lines that
// are far enough apart to count, and two such clusters would fit any two groups of lines, or three
// on a curve.
pub fn could_explain(request: Request, alignment: Alignment) -> Bool {
  claim result or spread.has_inner_peak(request, alignment.pairs)
  claim result or request.max_bow is none or spread.has_two_inner_peaks(request, alignment.pairs)

  lucky_alignments(request, alignment) > max_lucky_alignments
    or spread.clusters(request, alignment) < calibration.shape(request).needed_matches()
}

// How many alignments this long and this close we'd expect, if the peaks were scattered at
// random. There's one trial for each choice of that many peaks and lines. The ends always fit, and
// the inner peaks, which fall in any order, each have to land near a line.
fn lucky_alignments(request: Request, alignment: Alignment) -> F64 {
  pairs = spread.counted(request, alignment)
  (count, left_out) = (pairs.size, alignment.pairs.size - pairs.size)
  trials =
    choices(request.tall.size - left_out, count) * choices(request.lines.size - left_out, count)
  hit_rate = 2.0 * worst_miss(request, pairs)
  var expected = trials
  for inner in 1..count - 1 {
    expected *= F64(inner) * if inner == 1 { hit_rate + leeway(request, pairs) } else { hit_rate }
  }

  max(expected, trials * exact_fit_rate(request, pairs))
}

// Round numbers can fit with no miss at all, by luck. That takes end peaks whose distance divides
// as the lines' does, and then each inner peak in just the right channel.
fn exact_fit_rate(request: Request, pairs: [Pair]) -> F64 {
  energies = pairs.map(pair => F64(request.lines[pair.line].energy))
  positions = pairs.map(pair => F64(request.tall[pair.peak].position))

  // Peaks at 100, 250 and 500 don't show that a channel is 50 wide, so it has to divide 1 too.
  channel = common_step(positions).gcd(billionths(1.0))
  channels = steps_across(positions, channel)
  var rate = 1.0 / steps_across(energies, common_step(energies))
  for inner in 1..pairs.size - 1 { rate *= F64(inner) / channels }
  rate
}

// The longest step, in billionths, that lands on all of the numbers.
fn common_step(rising: [F64]) -> Int {
  var step = billionths(rising[1] - rising[0])
  for number in rising[2..] { step = step.gcd(billionths(number - rising[0])) }
  step
}

// How many of those steps there are from the first number to the last.
fn steps_across(rising: [F64], step: Int) -> F64 {
  F64(billionths(rising[rising.size - 1] - rising[0]) / step)
}

fn billionths(gap: F64) -> Int {
  (gap * 1e9).round().to_int() else panic("a request's numbers are within 2e9 of each other")
}

// How far the matches stray from the path that joins the two ends, as a share of its rise. That's
// the chord, bent as their own fit is.
fn worst_miss(request: Request, pairs: [Pair]) -> F64 {
  curvature = calibration.least_squares(request, pairs).curvature else 0.0
  bend = curvature / stretched_unit(request, pairs)
  energies = stretched(pairs.map(pair => F64(request.lines[pair.line].energy)))
  var worst = 0.0
  for i, along in stretched_positions(request, pairs) {
    worst = max(worst, (along - bend * along * (1.0 - along) - energies[i]).abs())
  }

  worst
}

// How far the inner matches could move between them, as shares of the rise, and still be on a curve
// that the request allows. A window that's moved that far sweeps as much room as if one match's
// window were that much wider. Curves have to rise, so it's limited whatever `max_bow` is.
fn leeway(request: Request, pairs: [Pair]) -> F64 {
  limit = calibration.max_curvature(request) else return 0.0
  allowed = corridor.rising(request, pairs[0], pairs[pairs.size - 1], limit)
  sags = stretched_positions(request, pairs).sum(along => along * (1.0 - along))
  2.0 * allowed.play / stretched_unit(request, pairs) * sags
}

// The curvature that's 1 once the positions and the energies are both stretched to run from 0 to 1.
fn stretched_unit(request: Request, pairs: [Pair]) -> F64 {
  (first, last) = (pairs[0], pairs[pairs.size - 1])
  length = request.tall[last.peak].position - request.tall[first.peak].position
  (request.lines[last.line].energy - request.lines[first.line].energy) / (length * length)
}

fn stretched_positions(request: Request, pairs: [Pair]) -> List<F64> {
  stretched(pairs.map(pair => F64(request.tall[pair.peak].position)))
}

// Moves and scales rising numbers so that they run from 0 to 1.
fn stretched(rising: [F64]) -> List<F64> {
  rising.map(number => (number - rising[0]) / (rising[rising.size - 1] - rising[0]))
}

// The number of ways to choose `count` things from `total`.
fn choices(total: Size, count: Size) -> F64 {
  var ways = 1.0
  for i in 0..count { ways *= F64(total - i) / F64(i + 1) }
  ways
}
