// Close matches are one piece of evidence. This decides which matches count, by their lines, and
// how many clusters their peaks form.
import ./alignment { Alignment, Pair }
import ./request { Request }

// A match counts if its line is this far above the last that counted, out of the named lines' span.
const line_gap_percent = 2.0

// Peaks are one tight cluster if they're closer than this, out of the named peaks' span. It's less
// than the lines' gap so that noise in the peaks can't overrule lines that are just far enough
// apart.
const peak_gap_percent = 1.0

// `middle` is at least `percent` of the way in from both ends.
pub spec fn is_inside(low: F64, middle: F64, high: F64, percent: F64) -> Bool {
  is_apart(low, middle, high - low, percent) and is_apart(middle, high, high - low, percent)
}

spec fn is_apart(from: F64, to: F64, span: F64, percent: F64) -> Bool {
  100.0 / percent * (to - from) >= span
}

pub spec fn has_inner_line(request: Request, pairs: [Pair]) -> Bool {
  low = request.lines[pairs[0].line].energy
  high = request.lines[pairs[pairs.size - 1].line].energy
  any pair in pairs {
    is_inside(low, request.lines[pair.line].energy, high, percent: 2.0)
  }
}

pub spec fn has_inner_peak(request: Request, pairs: [Pair]) -> Bool {
  low = request.tall[pairs[0].peak].position
  high = request.tall[pairs[pairs.size - 1].peak].position
  any pair in pairs {
    is_inside(low, request.tall[pair.peak].position, high, percent: 1.0)
  }
}

// Each of these is at least 1% of the way from the first to the last above the one before it.
pub spec fn are_four_apart(low: F64, second: F64, third: F64, high: F64) -> Bool {
  is_apart(low, second, high - low, percent: 1.0)
    and is_apart(second, third, high - low, percent: 1.0)
    and is_apart(third, high, high - low, percent: 1.0)
}

pub spec fn has_two_inner_peaks(request: Request, pairs: [Pair]) -> Bool {
  low = request.tall[pairs[0].peak].position
  high = request.tall[pairs[pairs.size - 1].peak].position
  any second in pairs {
    any third in pairs {
      are_four_apart(
        low,
        request.tall[second.peak].position,
        request.tall[third.peak].position,
        high,
      )
    }
  }
}

// The lowest match counts, and so does each whose line is far enough above the last that counted.
// Doubts are judged as if the other matches, with their peaks and lines, weren't in the request.
pub fn counted(request: Request, alignment: Alignment) -> List<Pair> {
  claim result.size <= alignment.pairs.size
  claim if result.size >= 3 { has_inner_line(request, alignment.pairs) }

  lines = request.lines
  lowest = alignment.pairs.first() else return []
  span = lines[alignment.pairs[alignment.pairs.size - 1].line].energy - lines[lowest.line].energy
  var kept: List<Pair> = [lowest]
  for pair in alignment.pairs[1..] {
    invariant kept.size >= 1 and kept[0] == lowest and alignment.pairs.has(kept[kept.size - 1])
    invariant if kept.size == 2 {
      is_apart(lines[lowest.line].energy, lines[kept[1].line].energy, span, percent: 2.0)
    }

    invariant if kept.size >= 3 { has_inner_line(request, alignment.pairs) }

    gap = lines[pair.line].energy - lines[kept[kept.size - 1].line].energy
    if is_wide(gap, span, line_gap_percent) { kept.push(pair) }
  }

  kept
}

// How many clusters the named peaks form. That is the most of them that are all far enough apart.
pub fn clusters(request: Request, alignment: Alignment) -> Size {
  claim alignment.pairs.size >= 1
    and every pair in alignment.pairs { pair.peak < request.tall.size }
  claim if result >= 3 { has_inner_peak(request, alignment.pairs) }
  claim if result >= 4 { has_two_inner_peaks(request, alignment.pairs) }

  positions = alignment.pairs.map(pair => F64(request.tall[pair.peak].position))
  (low, high) = (positions[0], positions[positions.size - 1])
  var starts: List<Size> = [0]
  for at in 1..positions.size {
    invariant starts.size >= 1 and starts[0] == 0 and every start in starts { start < at }
    invariant every i in 1..starts.size {
      is_apart(positions[starts[i - 1]], positions[starts[i]], high - low, percent: 1.0)
    }

    gap = positions[at] - positions[starts[starts.size - 1]]
    if is_wide(gap, high - low, peak_gap_percent) { starts.push(at) }
  }

  prove if starts.size >= 3 { is_inside(low, positions[starts[1]], high, percent: 1.0) }
  prove if starts.size >= 4 {
    are_four_apart(low, positions[starts[1]], positions[starts[2]], high)
  }

  starts.size
}

// This multiplies the gap, since 0.02 isn't exact, and a share of the span could spoil a tie.
fn is_wide(gap: F64, span: F64, percent: F64) -> Bool { 100.0 / percent * gap >= span }
