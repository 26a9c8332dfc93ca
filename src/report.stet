// The answer to a valid request.
import json { Json }
import ./alignment { Pair }
import ./calibration { Calibration }
import ./chain
import ./drift { Drift }
import ./drift_verdict
import ./inquiry { Inquiry }
import ./moved_end
import ./pairing
import ./request { Distance, Label, Line, Number, Peak, Previous, Request }
import ./search { Findings, Reading }
import ./spread
import ./summary
import ./verdict { Doubt, Status }

part report_terms, report_lemmas

// `residual` is the peak's calibrated energy, less its line's.
pub data Match is Json { position: F64, line: Text, energy: F64, residual: F64 }

// Where there's a calibration, these two say what energy the peak has, and where the line would be.
// A curve may turn back before it reaches a faint peak, or the line.
pub data Unexplained is Json { position: F64, height: F64, energy: F64? }
pub data Missing is Json { line: Text, energy: F64, position: F64? }

pub data Rival is Json { calibration: Calibration, matches: List<Match> }

// `status` has to stay first, since that's how a datagram is recognized as a reply.
pub data Report is Json {
  status: Status,
  id: Label?,
  summary: Text,
  doubts: List<Doubt>,
  drift: Drift?,
  shift: F64?,
  calibration: Calibration?,
  bow: F64?,
  matches: List<Match>,
  unexplained: List<Unexplained>,
  missing: List<Missing>,
  rival: Rival?,
}

// The claims are grouped by rule, in the order of NOTES.md. report_terms.stet defines their terms.
pub fn of(request: Request, steps: Int = search.default_steps) -> Report {
  // ---- What the search found ----
  claim identical(result, write_up(request, inquiry.of(request, steps)))
  claim if search.find(request.without_faint_peaks(), steps) returns findings {
    tells_of(result, findings)
  }

  // ---- Order ----
  claim is_in_order(result.matches)
  claim if result.rival is some(rival) { is_in_order(rival.matches) }

  // ---- Accounting ----
  claim covers_peaks(request, result.matches, result.unexplained)
  claim covers_strong_lines(request, result.matches, result.missing)
  claim are_genuine(request, result.matches)
  claim if result.rival is some(rival) { are_genuine(request, rival.matches) }
  claim are_peaks_of(request, result.unexplained)
  claim are_lines_of(request, result.missing)
  claim result.id == request.id

  // ---- Calibration ----
  claim if result.calibration is some(fitted) {
    result.matches.size >= 2 and is_close(result.matches, fitted, request.tolerance)
  } else {
    result.matches.is_empty()
  }

  claim if result.rival is some(rival) {
    is_close(rival.matches, rival.calibration, request.tolerance)
  }

  claim if result.calibration is some(fitted) { has_residuals(result.matches, fitted) }
  claim if result.rival is some(rival) { has_residuals(rival.matches, rival.calibration) }
  claim if result.calibration is some(fitted) { calibration.is_allowed(request, fitted) }
  claim if result.rival is some(rival) { calibration.is_allowed(request, rival.calibration) }
  claim if result.calibration?.curvature is some(curvature) {
    half = (request.tall[request.tall.size - 1].position - request.tall[0].position) / 2.0
    result.bow is some(bow) and identical(bow, rounded(curvature * half * half))
  } else {
    result.bow is none
  }

  // ---- Enough matches ----
  claim if gives_a_verdict(result) { is_spread_out(result.matches) }
  claim if gives_a_verdict(result) and request.max_bow is not none {
    has_four_apart(result.matches)
  }

  // ---- Doubts ----
  claim (result.status == :confirmed) == result.doubts.is_empty()
  claim (result.status == :ambiguous) == (result.rival is not none)
  claim if result.rival is some(rival) { differs(rival.matches, result.matches) }
  claim if result.drift is some(:drifted | :steady) {
    every doubt in result.doubts { doubt == :rival }
  }

  // ---- Drift ----
  claim (result.drift is none) == (request.previous is none)

  // A confirmed report has just this verdict.
  claim if request.previous is some(previous) and result.status == :confirmed {
    result.calibration is some(fitted)
      and result.drift
        == if has_moved(request, previous, result.matches, fitted) {
          if still_fits(request, previous, result.matches) { Drift.unknown } else { Drift.drifted }
        } else {
          if an_end_may_have_moved(request, previous, result) {
            Drift.unknown
          } else {
            Drift.steady
          }
        }
  }

  // Any report's verdict is that of its best alignment, and of the rival that it shows.
  claim if request.previous is some(previous) and result.drift is some(:drifted | :steady) {
    has_drifted = result.drift == :drifted
    result.calibration is some(fitted)
      and has_moved(request, previous, result.matches, fitted) == has_drifted
      and if result.rival is some(rival) {
        has_moved(request, previous, rival.matches, rival.calibration) == has_drifted
      }
  }

  claim if request.previous is some(previous) and result.drift is some(:drifted) {
    not still_fits(request, previous, result.matches)
  }

  claim if request.previous is some(previous) and result.drift is some(:steady) {
    not an_end_may_have_moved(request, previous, result)
  }

  claim if request.previous is some(previous) and result.drift is some(:steady) {
    is_still_usable(request, previous, result.matches)
  } by {
    if request.previous is some(previous) and result.calibration is some(fitted) {
      unmoved_is_usable(request, previous, result.matches, fitted)
    }
  }

  claim if request.previous is some(previous) and result.calibration is some(fitted) {
    result.shift is some(shift) and is_largest_shift(shift, previous, result.matches, fitted)
  } else {
    result.shift is none
  }

  // ---- Faint peaks ----
  // `faint_peaks_are_only_listed` has the rest of this rule, which compares two reports.
  claim names_no_faint_peak(request, result.matches)
  claim if result.rival is some(rival) { names_no_faint_peak(request, rival.matches) }

  found = inquiry.of(request, steps)
  report = write_up(request, found)

  // The inquiry's claims are about pairs of indexes, so these carry them over to the matches.
  proof if found.findings.best is some(best) {
    spread_carries_over(request, best, report.matches)
    if request.previous is some(previous) {
      misreading_carries_over(request, previous, best, report.matches)
      outvoting_carries_over(request, previous, best, report.matches)
      suspects_are_listed(request, previous, best, report)
    }

    if found.findings.rival is some(closest) and report.rival is some(rival) {
      other_pair_is_other_match(request, best, closest, report.matches, rival.matches)
      if request.previous is some(previous) {
        misreading_carries_over(request, previous, closest, rival.matches)
      }
    }
  }

  report
}

// Faint peaks change nothing but `unexplained` and the summary, except that they may turn `steady`
// into `unknown`.
pub proof fn faint_peaks_are_only_listed(request: Request, steps: Int) {
  claim if of(request, steps) returns report
      and of(request.without_faint_peaks(), steps) returns alone {
    is_same_reading(report, alone)
  }

  // Both reports are written from the same inquiry. After that, faint peaks only add suspects for a
  // moved end, so they can cost a `steady` but can't give one.
  inquiry.faint_peaks_play_no_part(request, steps)
}

// Returns the same as `of`, or none if more steps might change that.
pub fn if_finished(request: Request, steps: Int) -> Report? {
  claim if result is some(report) {
    identical(report, of(request, steps)) and inquiry.of(request, steps).is_finished()
  }

  found = inquiry.of(request, steps)
  if found.is_finished() { write_up(request, found) } else { none }
}

fn write_up(request: Request, found: Inquiry) -> Report {
  Findings { best, rival, .. } = found.findings
  fitted = best?.calibration
  matches = if best is some(reading) { matches_of(request, reading) } else { [] }
  unexplained = unexplained_peaks(request, matches, fitted)
  missing = missing_lines(request, matches, fitted)
  on_drift = drift_verdict.of(request, best, found.consensus)
  shift = if request.previous is some(previous) and fitted is some(current) {
    largest_shift(previous, matches, current)
  } else {
    none
  }

  Report {
    status: verdict.status(found.evidence),
    id: request.id,
    summary: summary.of(request, found, on_drift, missing.size),
    doubts: verdict.doubts(found.evidence),
    drift: on_drift?.drift(),
    shift: shift.map(rounded),
    calibration: fitted,
    bow: fitted?.bow(request).map(rounded),
    matches,
    unexplained,
    missing,
    rival: rival.map(reading => Rival {
      calibration: reading.calibration,
      matches: matches_of(request, reading),
    }),
  }
}

fn largest_shift(previous: Previous, matches: [Match], fitted: Calibration) -> F64? {
  claim (result is none) == matches.is_empty()
  claim if result is some(amount) { is_largest_shift(rounded(amount), previous, matches, fitted) }

  drift.shift(previous, fitted, matches.map(named => named.position))
}

fn matches_of(request: Request, reading: Reading) -> List<Match> {
  claim follows(request, result, reading)
  claim is_in_order(result)
  claim are_genuine(request, result)
  claim has_residuals(result, reading.calibration)
  claim if search.fits(request, reading) {
    is_close(result, reading.calibration, request.tolerance)
  }

  reading.alignment.pairs.map(pair => {
    (position, line) = (request.tall[pair.peak].position, request.lines[pair.line])
    residual = rounded(reading.calibration.energy_at(position) - line.energy)
    Match { position, line: line.name, energy: line.energy, residual }
  })
}

fn unexplained_peaks(
  request: Request,
  matches: [Match],
  fitted: Calibration?,
) -> List<Unexplained> {
  claim covers_peaks(request, matches, result)
  claim are_peaks_of(request, result)

  (request.tall + request.faint)
    .sorted_by(peak => peak.position)
    .filter(peak => not matches.any(named => named.position == peak.position))
    .map(peak => Unexplained {
      position: peak.position,
      height: peak.height,
      energy: if fitted is some(current) and current.is_rising_at(peak.position) {
        rounded(current.energy_at(peak.position))
      } else {
        none
      },
    })
}

fn missing_lines(request: Request, matches: [Match], fitted: Calibration?) -> List<Missing> {
  claim covers_strong_lines(request, matches, result)
  claim are_lines_of(request, result)

  request.lines
    .filter(
      line => line.intensity >= request.strong_intensity
        and not matches.any(named => named.energy == line.energy)
    )
    .map(line => Missing {
      line: line.name,
      energy: line.energy,
      position: fitted?.position_of(line.energy).map(rounded),
    })
}

// Six places is as fine as a tolerance can be. Adding zero turns -0 into 0.
fn rounded(number: F64) -> F64 { number.round_to(6) + 0.0 }
