// The matches that could lie between an alignment's first and last.
//
// A calibration has to pass within one tolerance of both ends, so between them it stays within one
// tolerance of the chord that joins them. Every other match is then within two tolerances of that
// chord, however the final fit comes out.
import ./alignment { Pair }
import ./fit { Straight }
import ./request { Request }
import ./scoring { Worths }

const half_width = 2.0  // in tolerances

// A possible match. `along` runs from 0 to 1 between the ends, and `across` is the distance from
// the chord in tolerances. A fit to those has the same residuals as one to the raw numbers.
pub data Candidate { pair: Pair, worth: F64, along: F64, across: F64 }

// A score that's being added up, one match at a time.
pub type Tally { worth: F64, fit: Straight }

pub fn Tally.new() -> Tally { Tally { worth: 0.0, fit: Straight() } }

pub fn Tally.of_ends(first: Pair, last: Pair, worths: Worths) -> Tally {
  Tally {
    worth: worths.of(first) + worths.of(last),
    fit: Straight().adding(0.0, 0.0).adding(1.0, 0.0),
  }
}

pub fn Tally.adding(self, candidate: Candidate) -> Tally {
  Tally { worth: @worth + candidate.worth, fit: @fit.adding(candidate.along, candidate.across) }
}

pub fn Tally.score(self) -> F64 { @worth - @fit.misfit() }

// Replaces `candidates` with those between the two ends, by peak and then by line. Gives up, and
// returns false, once fewer than `needed` peaks could have one.
pub fn collect(
  request: Request,
  worths: Worths,
  first: Pair,
  last: Pair,
  needed: Int,
  edit candidates: List<Candidate>,
  edit steps_left: Int,
) -> Bool {
  start = request.peaks[first.peak].position
  length = request.peaks[last.peak].position - start
  start_energy = request.lines[first.line].energy
  scale = (request.lines[last.line].energy - start_energy) / length
  reach = half_width * request.tolerance

  candidates.clear()
  var spare_peaks = last.peak - first.peak - 1 - needed, lowest = first.line + 1
  for peak in first.peak + 1..last.peak {
    distance = request.peaks[peak].position - start
    energy = start_energy + scale * distance
    while lowest < last.line and request.lines[lowest].energy < energy - reach { lowest += 1 }

    var line = lowest
    while line < last.line and request.lines[line].energy <= energy + reach {
      pair = Pair { peak, line }
      across = (request.lines[line].energy - energy) / request.tolerance
      candidates.push(Candidate { pair, worth: worths.of(pair), along: distance / length, across })
      line += 1
    }

    if line == lowest { spare_peaks -= 1 }
    steps_left -= 1
    if spare_peaks < 0 { break }
  }

  steps_left -= 1 + lowest - first.line + candidates.size
  spare_peaks >= 0
}
