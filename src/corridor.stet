// The matches that could lie between an alignment's first and last.
//
// A calibration has to pass within one tolerance of both ends, so between them it stays within one
// tolerance of the path that joins them with the same curvature. Every other match is then within
// two tolerances of that path, however the final fit comes out. A straight calibration's path is
// the chord. A curved one's corridor covers a range of curvatures, and is split until it's narrow.
import ./alignment { Pair }
import ./calibration
import ./fit { Curve, Fit }
import ./request { Request }
import ./scoring { Worths }

const half_width = 2.0  // in tolerances

// A corridor is split while its curvatures can move a candidate this many tolerances either way.
const max_play = 2.0

// The curvatures that are within `play` of `middle`.
pub data Curvatures { middle: F64, play: F64 }

pub data Corridor { first: Pair, last: Pair, curvatures: Curvatures? }

// Covers every calibration that the request allows. `limit` is its limit on curvature, if it has
// one.
pub inline fn between(request: Request, first: Pair, last: Pair, limit: F64?) -> Corridor {
  Corridor { first, last, curvatures: limit.map(most => rising(request, first, last, most)) }
}

// The curvatures within the limit that could join two matches, and still be rising at the lowest
// tall peak and at the highest. A curve's slope is that of its chord, halfway between the matches.
pub fn rising(request: Request, first: Pair, last: Pair, limit: F64) -> Curvatures {
  tall = request.tall
  length = tall[last.peak].position - tall[first.peak].position
  rise = request.lines[last.line].energy - request.lines[first.line].energy
  steepest = (rise + 2.0 * request.tolerance) / length
  (lowest, highest) = request.extent()
  below = tall[first.peak].position - lowest
  above = highest - tall[last.peak].position
  low = max(-limit, -steepest / (length + 2.0 * above))
  high = min(limit, steepest / (length + 2.0 * below))
  Curvatures { middle: (low + high) / 2.0, play: (high - low) / 2.0 }
}

// A possible match. `along` runs from 0 to 1 between the ends, and `across` is the distance from
// the middle of the corridor in tolerances. A fit to those has the same residuals as one to the raw
// numbers.
pub data Candidate { pair: Pair, worth: F64, along: F64, across: F64 }

// An empty fit for candidates, or none if the corridor is straight. It may take any curvature that
// the request allows, so an alignment has the same score in each corridor that holds it.
pub fn Corridor.curve(self, request: Request) -> Curve? {
  (middle, limit) = ((try @curvatures).middle, try calibration.max_curvature(request))
  unit = @curvature_unit(request)
  Curve(0.0, 1.0, (-limit - middle) / unit, (limit - middle) / unit)
}

// The curvature that's 1 in terms of `along` and `across`.
fn Corridor.curvature_unit(self, request: Request) -> F64 {
  length = request.tall[@last.peak].position - request.tall[@first.peak].position
  request.tolerance / (length * length)
}

// Returns none if it's narrow enough to search, wherever it has a candidate.
pub fn Corridor.halves(self, request: Request, candidates: [Candidate]) -> (Corridor, Corridor)? {
  whole = try @curvatures
  play = whole.play / @curvature_unit(request)
  if candidates.all(candidate => play * candidate.along * (1.0 - candidate.along) <= max_play) {
    return none
  }

  half = whole.play / 2.0
  (
    Corridor { ..self, curvatures: Curvatures { middle: whole.middle - half, play: half } },
    Corridor { ..self, curvatures: Curvatures { middle: whole.middle + half, play: half } },
  )
}

// A score that's being added up, one match at a time.
pub type Tally<F: Fit + Plain> { worth: F64, fit: F }

pub fn Tally.new(empty: F) -> Tally<F> { Tally { worth: 0.0, fit: empty } }

pub fn Tally.with_ends(self, corridor: Corridor, worths: Worths) -> Tally<F> {
  Tally {
    worth: @worth + worths.of(corridor.first) + worths.of(corridor.last),
    fit: @fit.adding(0.0, 0.0).adding(1.0, 0.0),
  }
}

pub fn Tally.adding(self, candidate: Candidate) -> Tally<F> {
  Tally { worth: @worth + candidate.worth, fit: @fit.adding(candidate.along, candidate.across) }
}

pub fn Tally.score(self) -> F64 { @worth - @fit.misfit() }

// Replaces `candidates` with those between the two ends, by peak and then by line. Gives up, and
// returns false, once fewer than `needed` tall peaks could have one.
pub inline fn Corridor.collect(
  self,
  request: Request,
  worths: Worths,
  needed: Int,
  edit candidates: List<Candidate>,
  edit steps_left: Int,
) -> Bool {
  (first, last) = (@first, @last)
  start = request.tall[first.peak].position
  length = request.tall[last.peak].position - start
  start_energy = request.lines[first.line].energy
  scale = (request.lines[last.line].energy - start_energy) / length

  candidates.clear()
  var spare_peaks = last.peak - first.peak - 1 - needed, lowest = first.line + 1
  for peak in first.peak + 1..last.peak {
    distance = request.tall[peak].position - start
    var energy = start_energy + scale * distance, reach = half_width * request.tolerance
    if @curvatures is some(range) {
      sag = distance * (length - distance)
      energy -= range.middle * sag
      reach += range.play * sag
    }

    // A calibration rises, so a line that's too low for one peak is too low for the next.
    while lowest < last.line and request.lines[lowest].energy < energy - reach { lowest += 1 }

    var line = lowest
    while line < last.line and request.lines[line].energy <= energy + reach {
      pair = Pair { peak, line }
      across = (request.lines[line].energy - energy) / request.tolerance
      candidates.push(Candidate { pair, worth: worths.of(pair), along: distance / length, across })
      line += 1
    }

    if line == lowest { spare_peaks -= 1 }
    steps_left -= 1
    if spare_peaks < 0 { break }
  }

  steps_left -= 1 + lowest - first.line + candidates.size
  spare_peaks >= 0
}
