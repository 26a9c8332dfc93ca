// What a monitoring program sends, and the ranges that it has to keep to.
import json { Json }

// At these sizes, the longest request and the longest reply each fit in one datagram.
pub const max_peaks = 100
pub const max_lines = 200
pub const max_label_size = 48

// Numbers are bounded, and kept apart, so that a fit can't overflow or divide by zero.
const min_gap = 0.000001

pub type Number = F64 where -1e9 <= it <= 1e9, "must be from -1e9 to 1e9"
pub type Amount = F64 where 0.0 <= it <= 1e15, "must be from 0 to 1e15"

// How far apart two energies may be.
pub type Distance = F64 where min_gap <= it <= 1e9, "must be from 1e-6 to 1e9"

pub type Label = Text
  where 1 <= it.size <= max_label_size and it.bytes.all(byte => byte >= ' '),
    "must be 1 to 48 bytes, with no control characters"

pub data Peak is Json { position: Number, height: Amount }
pub data Line is Json { name: Label, energy: Number, intensity: Amount = 100.0 }

// The last known calibration. A shift of up to `max_shift`, or else the tolerance, isn't drift.
pub data Previous is Json {
  scale: Number,
  offset: Number,
  curvature: Number = 0.0,
  max_shift: Distance? = none,
}

pub fn Previous.energy_at(self, position: F64) -> F64 {
  @curvature * position * position + @scale * position + @offset
}

// A request as it's sent, with its lists in any order.
data Message is Json {
  id: Label?,
  peaks: List<Peak>,
  lines: List<Line>,
  tolerance: Distance,
  max_bow: Distance?,
  min_height: Amount = 0.0,
  strong_intensity: Amount = 10.0,
  previous: Previous?,
}

// Each list is in rising order, so comparing two indexes compares their positions or energies.
pub data Request {
  id: Label? = none,
  tall: List<Peak>,        // the peaks that reach `min_height`, which alone can be matched
  faint: List<Peak> = [],  // the rest of the peaks
  lines: List<Line>,
  tolerance: Distance,        // how far a matched peak may be from its line
  max_bow: Distance? = none,  // how far the calibration may leave a straight line
  strong_intensity: Amount = 10.0,
  previous: Previous? = none,
}
  where (every j in 0..tall.size {
    every i in 0..j { tall[i].position < tall[j].position }
  })
    and (every j in 0..faint.size {
      every i in 0..j { faint[i].position < faint[j].position }
    })
    and (every bump in faint {
      every peak in tall { bump.position != peak.position }
    })
    and (every j in 0..lines.size {
      every i in 0..j { lines[i].energy < lines[j].energy }
    })

// The positions of the lowest tall peak and the highest.
pub fn Request.extent(self) -> (F64, F64) {
  require not @tall.is_empty()

  (@tall[0].position, @tall[@tall.size - 1].position)
}

pub fn Request.without_faint_peaks(self) -> Request { Request { ..self, faint: [] } }

pub data Invalid { reason: Text }

// The request has all that the message has, with its peaks divided at `min_height`, and only the
// order of the lists may differ.
spec fn is_as_sent(request: Request, sent: Message) -> Bool {
  is_permutation(request.tall + request.faint, sent.peaks)
    and (every peak in request.tall { peak.height >= sent.min_height })
    and (every peak in request.faint { peak.height < sent.min_height })
    and is_permutation(request.lines, sent.lines)
    and request.id == sent.id
    and identical(request.tolerance, sent.tolerance)
    and identical(request.max_bow, sent.max_bow)
    and identical(request.strong_intensity, sent.strong_intensity)
    and identical(request.previous, sent.previous)
}

spec fn is_within_limits(sent: Message) -> Bool {
  sent.peaks.size <= 100
    and sent.lines.size <= 200
    and are_apart(sent.peaks.map(peak => peak.position))
    and are_apart(sent.lines.map(line => line.energy))
}

spec fn are_apart(numbers: [Number]) -> Bool {
  every i in 0..numbers.size {
    every j in 0..numbers.size {
      i == j or numbers[i] - numbers[j] >= 0.000001 or numbers[j] - numbers[i] >= 0.000001
    }
  }
}

pub fn decode(datagram: [u8]) -> Request fails Invalid {
  claim if succeeds {
    json.decode_strict<Message>(datagram, accepts_non_finite: false) returns sent
      and is_as_sent(result, sent)
  }

  claim if json.decode_strict<Message>(datagram, accepts_non_finite: false) returns sent
      and is_within_limits(sent) {
    succeeds
  }

  message = json.decode_strict<Message>(datagram, accepts_non_finite: false) catch e {
    // The error may quote a field's name, which can be as long as the datagram.
    fail Invalid { reason: "{e}".first_bytes(200) }
  }

  spec is_valid = is_within_limits(message)
  if message.peaks.size > max_peaks { fail Invalid { reason: "more than {max_peaks} peaks" } }
  if message.lines.size > max_lines { fail Invalid { reason: "more than {max_lines} lines" } }

  peaks = message.peaks.sorted_by(peak => peak.position)
  lines = message.lines.sorted_by(line => line.energy)
  prove if is_valid {
    every i in 0..peaks.size {
      every j in 0..peaks.size {
        i == j
          or peaks[i].position - peaks[j].position >= 0.000001
          or peaks[j].position - peaks[i].position >= 0.000001
      }
    }
  }

  prove if is_valid {
    every i in 0..lines.size {
      every j in 0..lines.size {
        i == j
          or lines[i].energy - lines[j].energy >= 0.000001
          or lines[j].energy - lines[i].energy >= 0.000001
      }
    }
  }

  check_apart(peaks.map(peak => peak.position), "peaks")
  check_apart(lines.map(line => line.energy), "lines")
  Request {
    id: message.id,
    tall: peaks.filter(peak => peak.height >= message.min_height),
    faint: peaks.filter(peak => peak.height < message.min_height),
    lines,
    tolerance: message.tolerance,
    max_bow: message.max_bow,
    strong_intensity: message.strong_intensity,
    previous: message.previous,
  }
}

// Two entries at one place have no order for the matches to preserve.
fn check_apart(rising: [Number], what: Str) fails Invalid {
  claim if are_apart(rising) and rising.is_sorted() { succeeds }

  for i in 1..rising.size {
    if rising[i] - rising[i - 1] < min_gap {
      fail Invalid { reason: "two {what} are at {rising[i]}, so merge them into one" }
    }
  }
}

// Finds the id of a request that may be invalid, so that its sender can tell which was refused.
pub fn id_in(datagram: [u8]) -> Label? {
  document = json.parse(datagram) catch _ { return none }
  Label.of(try document.at("id").as_text())
}
