// With scale and offset both free, any two peaks fit any two lines, and long lists line up a third
// or a fourth by luck. A curve fits one more. This estimates how easily luck could have produced an
// alignment.
import ./alignment { Alignment, Pair }
import ./calibration
import ./corridor
import ./request { Request }

// An alignment isn't confirmed if unrelated peaks would give one as good this often.
const max_lucky_alignments = 0.02

// `middle` is at least one of that many `parts` of the way in from both ends.
pub spec fn is_inside(low: F64, middle: F64, high: F64, parts: F64) -> Bool {
  parts * (middle - low) >= high - low and parts * (high - middle) >= high - low
}

pub spec fn has_inner_line(request: Request, pairs: [Pair]) -> Bool {
  low = request.lines[pairs[0].line].energy
  high = request.lines[pairs[pairs.size - 1].line].energy
  any pair in pairs { is_inside(low, request.lines[pair.line].energy, high, 50.0) }
}

pub spec fn has_inner_peak(request: Request, pairs: [Pair]) -> Bool {
  low = request.tall[pairs[0].peak].position
  high = request.tall[pairs[pairs.size - 1].peak].position
  any pair in pairs {
    is_inside(low, request.tall[pair.peak].position, high, 100.0)
  }
}

// Each of these is at least 1% of the way from the first to the last above the one before it.
pub spec fn are_four_apart(low: F64, second: F64, third: F64, high: F64) -> Bool {
  100.0 * (second - low) >= high - low
    and 100.0 * (third - second) >= high - low
    and 100.0 * (high - third) >= high - low
}

pub spec fn has_two_inner_peaks(request: Request, pairs: [Pair]) -> Bool {
  low = request.tall[pairs[0].peak].position
  high = request.tall[pairs[pairs.size - 1].peak].position
  any second in pairs {
    any third in pairs {
      are_four_apart(
        low,
        request.tall[second.peak].position,
        request.tall[third.peak].position,
        high,
      )
    }
  }
}

// Close matches are one piece of evidence. The lowest counts, and so does each whose line is at
// least 2% of the named lines' span above the last that counted. Doubts are judged as if the other
// matches, with their peaks and lines, weren't in the request.
pub fn counted(request: Request, alignment: Alignment) -> List<Pair> {
  claim result.size <= alignment.pairs.size
  claim if result.size >= 3 { has_inner_line(request, alignment.pairs) }

  lines = request.lines
  lowest = alignment.pairs.first() else return []
  span = lines[alignment.pairs[alignment.pairs.size - 1].line].energy - lines[lowest.line].energy
  var kept: List<Pair> = [lowest]
  for pair in alignment.pairs[1..] {
    invariant kept.size >= 1 and kept[0] == lowest and alignment.pairs.has(kept[kept.size - 1])
    invariant if kept.size == 2 {
      50.0 * (lines[kept[1].line].energy - lines[lowest.line].energy) >= span
    }

    invariant if kept.size >= 3 { has_inner_line(request, alignment.pairs) }

    gap = lines[pair.line].energy - lines[kept[kept.size - 1].line].energy
    if 50.0 * gap >= span { kept.push(pair) }  // 0.02 isn't exact, and could spoil a tie.
  }

  kept
}

pub fn could_explain(request: Request, alignment: Alignment) -> Bool {
  claim result or has_inner_peak(request, alignment.pairs)
  claim result or request.max_bow is none or has_two_inner_peaks(request, alignment.pairs)

  lucky_alignments(request, alignment) > max_lucky_alignments
    or clusters(request, alignment) < calibration.shape(request).needed_matches()
}

// The most named peaks that are all at least 1% of their span apart. Under a wide tolerance, tight
// clusters of peaks can take lines that are far enough apart to count, and two such clusters would
// fit any two groups of lines, or three on a curve. It's 1% so that noise in the peaks can't
// overrule lines that are just 2% apart.
fn clusters(request: Request, alignment: Alignment) -> Size {
  claim alignment.pairs.size >= 1
    and every pair in alignment.pairs { pair.peak < request.tall.size }
  claim if result >= 3 { has_inner_peak(request, alignment.pairs) }
  claim if result >= 4 { has_two_inner_peaks(request, alignment.pairs) }

  positions = alignment.pairs.map(pair => F64(request.tall[pair.peak].position))
  (low, high) = (positions[0], positions[positions.size - 1])
  var starts: List<Size> = [0]
  for at in 1..positions.size {
    invariant starts.size >= 1 and starts[0] == 0 and every start in starts { start < at }
    invariant every i in 1..starts.size {
      100.0 * (positions[starts[i]] - positions[starts[i - 1]]) >= high - low
    }

    if 100.0 * (positions[at] - positions[starts[starts.size - 1]]) >= high - low {
      starts.push(at)
    }
  }

  prove if starts.size >= 3 { is_inside(low, positions[starts[1]], high, 100.0) }
  prove if starts.size >= 4 {
    are_four_apart(low, positions[starts[1]], positions[starts[2]], high)
  }

  starts.size
}

// A stray peak far beyond the rest can tilt the fit until it meets some line, while the others
// barely move. So each end has to be within two tolerances of where the other matches put it.
pub fn has_loose_end(request: Request, alignment: Alignment) -> Bool {
  pairs = counted(request, alignment)
  if pairs.size < calibration.shape(request).needed_matches() { return false }
  last = pairs.size - 1
  not predicts(request, pairs[1..], pairs[0]) or not predicts(request, pairs[..last], pairs[last])
}

fn predicts(request: Request, others: [Pair], end: Pair) -> Bool {
  energy = calibration.least_squares(request, others).energy_at(request.tall[end.peak].position)
  (energy - request.lines[end.line].energy).abs() <= 2.0 * request.tolerance
}

// How many alignments this long and this close we'd expect, if the peaks were scattered at
// random. There's one trial for each choice of that many peaks and lines. The ends always fit, and
// the inner peaks, which fall in any order, each have to land near a line.
fn lucky_alignments(request: Request, alignment: Alignment) -> F64 {
  pairs = counted(request, alignment)
  (count, left_out) = (pairs.size, alignment.pairs.size - pairs.size)
  trials =
    choices(request.tall.size - left_out, count) * choices(request.lines.size - left_out, count)
  hit_rate = 2.0 * worst_miss(request, pairs)
  var expected = trials
  for inner in 1..count - 1 {
    expected *= F64(inner) * if inner == 1 { hit_rate + leeway(request, pairs) } else { hit_rate }
  }

  max(expected, trials * exact_fit_rate(request, pairs))
}

// Round numbers can fit with no miss at all, by luck. That takes end peaks whose distance divides
// as the lines' does, and then each inner peak in just the right channel.
fn exact_fit_rate(request: Request, pairs: [Pair]) -> F64 {
  energies = pairs.map(pair => F64(request.lines[pair.line].energy))
  positions = pairs.map(pair => F64(request.tall[pair.peak].position))

  // Peaks at 100, 250 and 500 don't show that a channel is 50 wide, so it's taken to be 1 at most.
  channels = common_steps(positions, 1.0)
  var rate = 1.0 / common_steps(energies, 0.0)
  for inner in 1..pairs.size - 1 { rate *= F64(inner) / channels }
  rate
}

// How many steps there are from the first number to the last, if a step is the longest that lands
// on all of them, and divides `unit`.
fn common_steps(rising: [F64], unit: F64) -> F64 {
  var step = billionths(unit)
  for number in rising { step = step.gcd(billionths(number - rising[0])) }
  F64(billionths(rising[rising.size - 1] - rising[0]) / step)
}

fn billionths(gap: F64) -> Int {
  (gap * 1e9).round().to_int() else panic("a request's numbers are within 2e9 of each other")
}

// How far the matches stray from the path that joins the two ends, as a share of its rise. That's
// the chord, bent as their own fit is.
fn worst_miss(request: Request, pairs: [Pair]) -> F64 {
  curvature = calibration.least_squares(request, pairs).curvature else 0.0
  bend = curvature / curvature_unit(request, pairs)
  energies = stretched(pairs.map(pair => F64(request.lines[pair.line].energy)))
  var worst = 0.0
  for i, along in stretched_positions(request, pairs) {
    worst = max(worst, (along - bend * along * (1.0 - along) - energies[i]).abs())
  }

  worst
}

// How far the inner matches could move between them, as shares of the rise, and still be on a curve
// that the request allows. A window that's moved that far sweeps as much room as if one match's
// window were that much wider. Curves have to rise, so it's limited whatever `max_bow` is.
fn leeway(request: Request, pairs: [Pair]) -> F64 {
  limit = calibration.max_curvature(request) else return 0.0
  allowed = corridor.rising(request, pairs[0], pairs[pairs.size - 1], limit)
  sags = stretched_positions(request, pairs).sum(along => along * (1.0 - along))
  2.0 * allowed.play / curvature_unit(request, pairs) * sags
}

// The curvature that's 1 once the positions and the energies are stretched.
fn curvature_unit(request: Request, pairs: [Pair]) -> F64 {
  (first, last) = (pairs[0], pairs[pairs.size - 1])
  length = request.tall[last.peak].position - request.tall[first.peak].position
  (request.lines[last.line].energy - request.lines[first.line].energy) / (length * length)
}

fn stretched_positions(request: Request, pairs: [Pair]) -> List<F64> {
  stretched(pairs.map(pair => F64(request.tall[pair.peak].position)))
}

// Moves and scales rising numbers so that they run from 0 to 1.
fn stretched(rising: [F64]) -> List<F64> {
  rising.map(number => (number - rising[0]) / (rising[rising.size - 1] - rising[0]))
}

// The number of ways to choose `count` things from `total`.
fn choices(total: Size, count: Size) -> F64 {
  var ways = 1.0
  for i in 0..count { ways *= F64(total - i) / F64(i + 1) }
  ways
}
