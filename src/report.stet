// The answer to a valid request.
import json { Json }
import ./alignment { Pair }
import ./calibration { Calibration }
import ./chance
import ./drift { Drift }
import ./request { Label, Request }
import ./search { Findings, Reading }
import ./verdict { Doubt, Evidence, Status }

// `residual` is the peak's calibrated energy, less its line's.
pub data Match is Json { position: F64, line: Text, energy: F64, residual: F64 }

// Where there's a calibration, these two say what energy the peak has, and where the line would be.
pub data Unexplained is Json { position: F64, height: F64, energy: F64? }
pub data Missing is Json { line: Text, energy: F64, position: F64? }

pub data Rival is Json { calibration: Calibration, matches: List<Match> }

// `status` has to stay first, since that's how a datagram is recognized as a reply.
pub data Report is Json {
  status: Status,
  id: Label?,
  summary: Text,
  doubts: List<Doubt>,
  drift: Drift?,
  shift: F64?,
  calibration: Calibration?,
  matches: List<Match>,
  unexplained: List<Unexplained>,
  missing: List<Missing>,
  rival: Rival?,
}

pub fn of(request: Request, steps: Int = search.default_steps) -> Report {
  claim if result.status == :confirmed { result.matches.size >= 3 }
  claim (result.status == :ambiguous) == (result.rival is not none)
  claim if result.drift is some(:drifted | :steady) { result.status == :confirmed }

  Findings { best, rival, is_finished } = search.find(request, steps)
  pairs = if best is some(reading) { reading.alignment.pairs[..] } else { [] }
  fitted = best?.calibration
  matches = if best is some(reading) { matches_of(request, reading) } else { [] }
  missing = missing_lines(request, pairs, fitted)
  evidence = Evidence {
    matches: matches.size,
    could_be_chance: best is some(reading) and chance.could_explain(request, reading.alignment),
    has_loose_end: best is some(reading) and chance.has_loose_end(request, reading.alignment),
    has_rival: rival is not none,
    is_search_finished: is_finished,
  }

  (status, doubts) = (verdict.status(evidence), verdict.doubts(evidence))
  shift = if request.previous is some(previous) and fitted is some(current) {
    drift.shift(previous, current, matches.map(named => named.position))
  } else {
    none
  }

  movement = request.previous.map(
    previous => drift.judge(status, shift, previous.max_shift else request.tolerance)
  )

  var summary = if movement is some(known) { "{known.explanation} " } else { "" }
  summary.add("Named {matches.size} of {request.peaks.size.with_noun("peak", "peaks")}")
  summary.add(", with {missing.size.with_noun("strong line", "strong lines")} missing.")
  for doubt in doubts { summary.add(" {doubt.explanation}") }

  Report {
    status,
    id: request.id,
    summary,
    doubts,
    drift: movement,
    shift: shift.map(rounded),
    calibration: fitted,
    matches,
    unexplained: unexplained_peaks(request, pairs, fitted),
    missing,
    rival: rival.map(reading => Rival {
      calibration: reading.calibration,
      matches: matches_of(request, reading),
    }),
  }
}

fn matches_of(request: Request, reading: Reading) -> List<Match> {
  reading.alignment.pairs.map(pair => {
    (position, line) = (request.peaks[pair.peak].position, request.lines[pair.line])
    residual = rounded(reading.calibration.energy_at(position) - line.energy)
    Match { position, line: line.name, energy: line.energy, residual }
  })
}

fn unexplained_peaks(request: Request, pairs: [Pair], fitted: Calibration?) -> List<Unexplained> {
  var unexplained = List<Unexplained>()
  for index, peak in request.peaks {
    if pairs.any(pair => pair.peak == index) { continue }
    energy = fitted.map(calibration => rounded(calibration.energy_at(peak.position)))
    unexplained.push(Unexplained { position: peak.position, height: peak.height, energy })
  }

  unexplained
}

fn missing_lines(request: Request, pairs: [Pair], fitted: Calibration?) -> List<Missing> {
  var missing = List<Missing>()
  for index, line in request.lines {
    if line.intensity < request.strong_intensity or pairs.any(pair => pair.line == index) {
      continue
    }

    position = fitted.map(calibration => rounded(calibration.position_of(line.energy)))
    missing.push(Missing { line: line.name, energy: line.energy, position })
  }

  missing
}

// Six places is as fine as a tolerance can be. Adding zero turns -0 into 0.
fn rounded(number: F64) -> F64 { number.round_to(6) + 0.0 }
