// What a monitoring program sends, and the ranges that it has to keep to.
import json { Json }

// At these sizes, the longest request and the longest reply each fit in one datagram.
pub const max_peaks = 100
pub const max_lines = 200
pub const max_label_size = 48

// Numbers are bounded, and kept apart, so that a fit can't overflow or divide by zero.
const min_gap = 0.000001

pub type Number = F64 where -1e9 <= it <= 1e9, "must be from -1e9 to 1e9"
pub type Amount = F64 where 0.0 <= it <= 1e15, "must be from 0 to 1e15"
pub type Tolerance = F64 where min_gap <= it <= 1e9, "must be from 1e-6 to 1e9"

pub type Label = Text
  where 1 <= it.size <= max_label_size and it.bytes.all(byte => byte >= ' '),
    "must be 1 to 48 bytes, with no control characters"

pub data Peak is Json { position: Number, height: Amount }
pub data Line is Json { name: Label, energy: Number, intensity: Amount = 100.0 }

// The last known calibration. A shift of up to `max_shift`, or else the tolerance, isn't drift.
pub data Previous is Json { scale: Number, offset: Number, max_shift: Tolerance? = none }

// A request as it's sent, with its lists in any order.
data Message is Json {
  id: Label?,
  peaks: List<Peak>,
  lines: List<Line>,
  tolerance: Tolerance,
  strong_intensity: Amount = 10.0,
  previous: Previous?,
}

// Both lists are in rising order, so comparing two indexes compares their positions or energies.
pub data Request {
  id: Label? = none,
  peaks: List<Peak>,
  lines: List<Line>,
  tolerance: Tolerance,  // how far a matched peak may be from its line, in units of energy
  strong_intensity: Amount = 10.0,
  previous: Previous? = none,
}
  where (every j in 0..peaks.size {
    every i in 0..j { peaks[i].position < peaks[j].position }
  })
    and (every j in 0..lines.size {
      every i in 0..j { lines[i].energy < lines[j].energy }
    })

pub data Invalid { reason: Text }

pub fn decode(datagram: [u8]) -> Request fails Invalid {
  message = json.decode_strict<Message>(datagram, accepts_non_finite: false) catch e {
    // The error may quote a field's name, which can be as long as the datagram.
    fail Invalid { reason: "{e}".first_bytes(200) }
  }

  if message.peaks.size > max_peaks { fail Invalid { reason: "more than {max_peaks} peaks" } }
  if message.lines.size > max_lines { fail Invalid { reason: "more than {max_lines} lines" } }

  peaks = message.peaks.sorted_by(peak => peak.position)
  lines = message.lines.sorted_by(line => line.energy)
  check_apart(peaks.map(peak => peak.position), "peaks")
  check_apart(lines.map(line => line.energy), "lines")
  Request {
    id: message.id,
    peaks,
    lines,
    tolerance: message.tolerance,
    strong_intensity: message.strong_intensity,
    previous: message.previous,
  }
}

// Two entries at one place have no order for the matches to preserve.
fn check_apart(rising: [Number], what: Str) fails Invalid {
  for i in 1..rising.size {
    if rising[i] - rising[i - 1] < min_gap {
      fail Invalid { reason: "two {what} are at {rising[i]}, so merge them into one" }
    }
  }
}

// Finds the id of a request that may be invalid, so that its sender can tell which was refused.
pub fn id_in(datagram: [u8]) -> Label? {
  document = json.parse(datagram) catch _ { return none }
  Label.of(try document.at("id").as_text())
}
