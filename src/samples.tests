// Requests for the other tests to use.
import ./request { Line, Peak, Request }

// Both lists have to be in rising order.
pub fn plain(positions: [F64], energies: [F64], tolerance: F64 = 1.0) -> Request {
  Request {
    peaks: positions.map(position => Peak { position, height: 100.0 }),
    lines: energies.map(energy => Line { name: "{energy}", energy }),
    tolerance,
  }
}
