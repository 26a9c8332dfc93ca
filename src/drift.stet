// Compares a new calibration with the one that the detector was last known to have.
import json { Json }
import ./alignment { Alignment }
import ./calibration { Calibration }
import ./request { Previous, Request }

pub table Drift | explanation: Str {
  drifted       | "The detector has drifted."
  steady        | "The detector hasn't drifted."
  unknown       | "Can't tell whether the detector has drifted."
}

pub Drift is Json

// The largest misreading that isn't drift. The spec functions work it out for themselves, so that
// a slip here can't get past a proof.
pub fn limit(request: Request, previous: Previous) -> F64 {
  previous.max_shift else request.tolerance
}

pub spec fn old_energy(previous: Previous, position: F64) -> F64 {
  previous.curvature * position * position + previous.scale * position + previous.offset
}

// The energy that the previous calibration gives a peak, less the one that the current one gives
// it.
pub spec fn misreading(previous: Previous, current: Calibration, position: F64) -> F64 {
  old_energy(previous, position) - calibration.energy(current, position)
}

// How far the previous calibration misreads the energy at `positions`, where it's furthest out.
// It's positive if the peaks have moved up the spectrum.
pub fn shift(previous: Previous, current: Calibration, positions: [F64]) -> F64? {
  claim (result is none) == positions.is_empty()
  claim if result is some(amount) {
    any position in positions { identical(amount, misreading(previous, current, position)) }
  }

  claim if result is some(amount) {
    every position in positions {
      error = misreading(previous, current, position)
      error.is_nan() or error.abs() <= amount.abs()
    }
  }

  positions
    .map(position => previous.energy_at(position) - current.energy_at(position))
    .max_by(shift => shift.abs())
}

pub spec fn misreads_a_peak(
  request: Request,
  previous: Previous,
  alignment: Alignment,
  current: Calibration,
) -> Bool {
  allowed = previous.max_shift else request.tolerance
  any pair in alignment.pairs {
    misreading(previous, current, request.tall[pair.peak].position).abs() > allowed
  }
}

// What one alignment says, by its own calibration and at its own peaks.
pub fn of(request: Request, alignment: Alignment, current: Calibration) -> Drift {
  claim (result == :unknown) == (request.previous is none or alignment.pairs.is_empty())
  claim if request.previous is some(previous) {
    (result == :drifted) == misreads_a_peak(request, previous, alignment, current)
  }

  previous = request.previous else return :unknown
  positions = alignment.pairs.map(pair => F64(request.tall[pair.peak].position))
  judge(shift(previous, current, positions), limit(request, previous))
}

fn judge(shift: F64?, max_shift: F64) -> Drift {
  amount = shift else return :unknown
  if amount.abs() > max_shift { :drifted } else { :steady }
}

test "the shift is taken where it's largest, in either direction" {
  previous = Previous { scale: 1.0, offset: 0.0 }
  current = Calibration { scale: 0.5, offset: 10.0 }
  expect shift(previous, current, [0.0, 30.0]) == -10.0
  expect shift(previous, current, [0.0, 50.0]) == 15.0
}

expect judge(1.0, 1.0) == :steady
expect judge(-1.01, 1.0) == :drifted
