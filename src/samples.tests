// Requests for the other tests to use.
import random
import ./request { Line, Peak, Request }

// Both lists have to be in rising order.
pub fn plain(positions: [F64], energies: [F64], tolerance: F64 = 1.0) -> Request {
  Request {
    peaks: positions.map(position => Peak { position, height: 100.0 }),
    lines: energies.map(energy => Line { name: "{energy}", energy }),
    tolerance,
  }
}

// A few peaks and lines, crowded enough that they line up in many ways.
pub fn crowded(seed: u64) -> Request {
  var rng = random.new(seed)
  energies = List.filled_by(rng.between(0, 7), _ => 100.0 * rng.float()).sorted()
  tolerance = 0.2 + 12.0 * rng.float().powi(2)
  (scale, offset) = (0.1 + 3.0 * rng.float(), 100.0 * rng.float() - 50.0)

  var positions = List.filled_by(rng.between(0, 2), _ => (100.0 * rng.float() - offset) / scale)
  for energy in energies {
    error = 0.6 * tolerance * rng.normal()
    if rng.chance(0.7) and positions.size < 7 { positions.push((energy + error - offset) / scale) }
  }

  Request {
    peaks: positions.sorted().map(position => Peak { position, height: 1000.0 * rng.float() }),
    lines: energies.map(energy => Line { name: "{energy}", energy, intensity: 30.0 * rng.float() }),
    tolerance,
  }
}
