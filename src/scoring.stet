// An alignment's score is the worth of its matches, less the sum of its squared residuals, which
// are measured in tolerances. So a perfect match adds about 1, and one at the edge adds about 0.
import ./alignment { Alignment, Pair }
import ./calibration
import ./request { Request }

// What an alignment gains by explaining all of the tall peaks' height, and again by explaining all
// of the lines' intensity.
const full_bonus = 0.2

// No alignment is worth more than this, plus 1 for each match.
pub const max_bonus = 2.0 * full_bonus

// A rival may trail the best score by `base_margin`, and by `margin_per_match` more for each of the
// best's matches that it gives up. The base covers the bonuses, so they can never hide a rival. The
// rest is for long patterns that fit almost as well when they're moved along by one line.
const base_margin = max_bonus
const margin_per_match = 0.1

// What each possible match is worth, by peak and then by line.
pub type Worths { table: List<List<F64>> }

pub fn Worths.new(request: Request) -> Worths {
  heights = shares(request.tall.map(peak => peak.height))
  intensities = shares(request.lines.map(line => line.intensity))
  Worths {
    table: heights.map(height => {
      intensities.map(intensity => 1.0 + full_bonus * (height + intensity))
    }),
  }
}

pub fn Worths.of(self, pair: Pair) -> F64 { @table[pair.peak][pair.line] }

// The score of a whole alignment, which needs two matches or more.
pub fn Worths.score(self, request: Request, alignment: Alignment) -> F64 {
  fitted = calibration.least_squares(request, alignment.pairs)
  alignment.pairs.sum(pair => {
    residual = fitted.energy_at(request.tall[pair.peak].position) - request.lines[pair.line].energy
    @of(pair) - (residual / request.tolerance).powi(2)
  })
}

// Takes the margin off each match of the best alignment, in place of adding it for each one that's
// given up. Returns the score that a rival then has to beat.
pub fn Worths.handicap(edit self, best: Alignment, score: F64) -> F64 {
  for pair in best.pairs { @table[pair.peak][pair.line] -= margin_per_match }
  score - margin_per_match * F64(best.pairs.size) - base_margin
}

fn shares(amounts: [request.Amount]) -> List<F64> {
  total = amounts.sum()
  amounts.map(amount => if total > 0.0 { amount / total } else { 0.0 })
}

expect shares([1.0, 3.0]) == [0.25, 0.75]
expect shares([0.0, 0.0]) == [0.0, 0.0]
