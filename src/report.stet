// The answer to a valid request.
import json { Json }
import ./alignment { Pair }
import ./calibration { Calibration }
import ./chain
import ./chance
import ./drift { Drift }
import ./drift_verdict
import ./inquiry { Inquiry }
import ./moved_end
import ./pairing
import ./request { Label, Line, Number, Peak, Previous, Request, Distance }
import ./search { Findings, Reading }
import ./summary
import ./verdict { Doubt, Status }

part report_lemmas

// `residual` is the peak's calibrated energy, less its line's.
pub data Match is Json { position: F64, line: Text, energy: F64, residual: F64 }

// Where there's a calibration, these two say what energy the peak has, and where the line would be.
// A curve may turn back before it reaches a faint peak, or the line.
pub data Unexplained is Json { position: F64, height: F64, energy: F64? }
pub data Missing is Json { line: Text, energy: F64, position: F64? }

pub data Rival is Json { calibration: Calibration, matches: List<Match> }

// `status` has to stay first, since that's how a datagram is recognized as a reply.
pub data Report is Json {
  status: Status,
  id: Label?,
  summary: Text,
  doubts: List<Doubt>,
  drift: Drift?,
  shift: F64?,
  calibration: Calibration?,
  bow: F64?,
  matches: List<Match>,
  unexplained: List<Unexplained>,
  missing: List<Missing>,
  rival: Rival?,
}

// A request has one peak at each position and one line at each energy, so this also says that no
// peak or line is used twice.
spec fn is_in_order(matches: [Match]) -> Bool {
  every j in 0..matches.size {
    every i in 0..j {
      matches[i].position < matches[j].position and matches[i].energy < matches[j].energy
    }
  }
}

spec fn is_close(matches: [Match], fitted: Calibration, tolerance: F64) -> Bool {
  every named in matches {
    (calibration.energy(fitted, named.position) - named.energy).abs() <= tolerance
  }
}

// Each peak is either named or unexplained, and never both.
spec fn covers_peaks(request: Request, matches: [Match], unexplained: [Unexplained]) -> Bool {
  every peak in request.tall + request.faint {
    (any named in matches { named.position == peak.position })
      != (any stray in unexplained { stray.position == peak.position })
  }
}

// A line is listed as missing exactly when it's strong and has no peak.
spec fn covers_strong_lines(request: Request, matches: [Match], missing: [Missing]) -> Bool {
  every line in request.lines {
    (any absent in missing { absent.energy == line.energy })
      == (line.intensity >= request.strong_intensity
        and not any named in matches { named.energy == line.energy })
  }
}

// Each match joins one of the request's tall peaks to one of its lines, under that line's own name.
spec fn are_genuine(request: Request, matches: [Match]) -> Bool {
  every named in matches {
    (any peak in request.tall { peak.position == named.position })
      and (any line in request.lines { line.energy == named.energy and line.name == named.line })
  }
}

spec fn names_no_faint_peak(request: Request, matches: [Match]) -> Bool {
  every bump in request.faint {
    every named in matches { named.position != bump.position }
  }
}

// Each is one of the request's peaks, with its own height. They rise, so none is listed twice.
spec fn are_peaks_of(request: Request, unexplained: [Unexplained]) -> Bool {
  (every stray in unexplained {
    any peak in request.tall + request.faint {
      peak.position == stray.position and peak.height == stray.height
    }
  })
    and (every j in 0..unexplained.size {
      every i in 0..j { unexplained[i].position < unexplained[j].position }
    })
}

// Each is one of the request's lines, under its own name. They rise, so none is listed twice.
spec fn are_lines_of(request: Request, missing: [Missing]) -> Bool {
  (every absent in missing {
    any line in request.lines { line.energy == absent.energy and line.name == absent.line }
  })
    and (every j in 0..missing.size {
      every i in 0..j { missing[i].energy < missing[j].energy }
    })
}

// Each residual is the peak's energy under this calibration, less its line's.
spec fn has_residuals(matches: [Match], fitted: Calibration) -> Bool {
  every named in matches {
    identical(named.residual, rounded(calibration.energy(fitted, named.position) - named.energy))
  }
}

// The report holds back nothing that the search found.
spec fn tells_of(report: Report, findings: Findings) -> Bool {
  report.matches.size == (findings.best?.alignment.pairs.size else 0)
    and identical(report.calibration, findings.best?.calibration)
    and identical(report.rival?.calibration, findings.rival?.calibration)
    and report.doubts.has(:rival) == (findings.rival is not none)
    and report.doubts.has(:search_unfinished) == not findings.is_finished
}

// These are the reading's matches, in its order.
spec fn follows(request: Request, matches: [Match], reading: Reading) -> Bool {
  matches.size == reading.alignment.pairs.size and every i, pair in reading.alignment.pairs {
    pair.peak < request.tall.size
      and pair.line < request.lines.size
      and identical(matches[i].position, F64(request.tall[pair.peak].position))
      and matches[i].energy == request.lines[pair.line].energy
  }
}

// The rival has a match that the best alignment doesn't.
spec fn differs(rival: [Match], best: [Match]) -> Bool {
  any other in rival {
    not any named in best {
      named.position == other.position and named.energy == other.energy
    }
  }
}

// The matches aren't just two tight clusters. Some line is at least 2% of the way in from both ends
// of the named lines, and some peak is at least 1% in from both ends of the named peaks.
spec fn is_spread_out(matches: [Match]) -> Bool {
  low = matches.first() else return false
  high = matches.last() else return false
  (any named in matches {
    chance.is_inside(low.energy, named.energy, high.energy, 50.0)
  })
    and (any named in matches {
      chance.is_inside(low.position, named.position, high.position, 100.0)
    })
}

// Nor are they just three. Four of the named peaks are all at least 1% of their span apart.
spec fn has_four_apart(matches: [Match]) -> Bool {
  low = matches.first() else return false
  high = matches.last() else return false
  any second in matches {
    any third in matches {
      chance.are_four_apart(low.position, second.position, third.position, high.position)
    }
  }
}

// The previous calibration misreads some named peak by more than the request allows.
spec fn has_moved(
  request: Request,
  previous: Previous,
  matches: [Match],
  fitted: Calibration,
) -> Bool {
  allowed = previous.max_shift else request.tolerance
  any named in matches {
    drift.misreading(previous, fitted, named.position).abs() > allowed
  }
}

spec fn is_a_match(request: Request, matches: [Match], pair: Pair) -> Bool {
  peak = request.tall.get(pair.peak) else return false
  line = request.lines.get(pair.line) else return false
  any named in matches {
    named.position == peak.position and named.energy == line.energy
  }
}

// The previous calibration can pair the three tallest peaks, and none of those pairs is a match.
spec fn outvotes_tallest(request: Request, previous: Previous, matches: [Match]) -> Bool {
  any pairs: List<Pair> {
    pairs.size >= 3 and chain.is_in_order(pairs) and every pair in pairs {
      pairing.is_near(request, previous, pair)
        and pairing.is_among_tallest(request, pair.peak)
        and not is_a_match(request, matches, pair)
    }
  }
}

// A missing line and an unexplained peak lie beyond the same end of the matches, and the previous
// calibration puts them further apart than the request allows, but within 3% of the line's energy.
spec fn may_have_moved(
  request: Request,
  previous: Previous,
  matches: [Match],
  absent: Missing,
  stray: Unexplained,
) -> Bool {
  allowed = previous.max_shift else request.tolerance
  distance = (drift.old_energy(previous, stray.position) - absent.energy).abs()
  distance > allowed
    and 100.0 * distance <= 3.0 * absent.energy.abs()
    and ((every named in matches {
      stray.position < named.position and absent.energy < named.energy
    })
      or (every named in matches {
        stray.position > named.position and absent.energy > named.energy
      }))
}

spec fn an_end_may_have_moved(request: Request, previous: Previous, report: Report) -> Bool {
  any absent in report.missing {
    any stray in report.unexplained {
      may_have_moved(request, previous, report.matches, absent, stray)
    }
  }
}

// Someone who's told that the detector is steady will go on using the previous calibration, so that
// has to put each named peak near its line. The last factor allows for rounding.
spec fn is_still_usable(request: Request, previous: Previous, matches: [Match]) -> Bool {
  allowed = previous.max_shift else request.tolerance
  every named in matches {
    (drift.old_energy(previous, named.position) - named.energy).abs()
      <= (allowed + request.tolerance) * 1.000001
  }
}

// It's the misreading at some named peak, and there's no larger one at any other.
spec fn is_largest_shift(
  shift: F64,
  previous: Previous,
  matches: [Match],
  fitted: Calibration,
) -> Bool {
  any worst in matches {
    amount = drift.misreading(previous, fitted, worst.position)
    identical(shift, rounded(amount)) and not any named in matches {
      drift.misreading(previous, fitted, named.position).abs() > amount.abs()
    }
  }
}

spec fn is_same_reading(report: Report, alone: Report) -> Bool {
  report.status == alone.status
    and report.doubts == alone.doubts
    and identical(report.calibration, alone.calibration)
    and identical(report.bow, alone.bow)
    and identical(report.matches, alone.matches)
    and identical(report.rival, alone.rival)
    and identical(report.missing, alone.missing)
    and identical(report.shift, alone.shift)
    and (report.drift == alone.drift or (report.drift == :unknown and alone.drift == :steady))
}

pub fn of(request: Request, steps: Int = search.default_steps) -> Report {
  claim identical(result, write_up(request, inquiry.of(request, steps)))
  claim if result.status == :confirmed { result.matches.size >= 3 }
  claim if result.status == :confirmed or result.drift is some(:drifted | :steady) {
    is_spread_out(result.matches)
  }

  claim if request.max_bow is not none
      and (result.status == :confirmed or result.drift is some(:drifted | :steady)) {
    result.matches.size >= 4 and has_four_apart(result.matches)
  }

  claim if result.calibration is some(fitted) { calibration.is_allowed(request, fitted) }
  claim if result.rival is some(rival) { calibration.is_allowed(request, rival.calibration) }
  claim if result.calibration?.curvature is some(curvature) {
    half = (request.tall[request.tall.size - 1].position - request.tall[0].position) / 2.0
    result.bow is some(bow) and identical(bow, rounded(curvature * half * half))
  } else {
    result.bow is none
  }

  claim (result.status == :ambiguous) == (result.rival is not none)
  claim (result.status == :confirmed) == result.doubts.is_empty()
  claim if search.find(request.without_faint_peaks(), steps) returns findings {
    tells_of(result, findings)
  }

  claim names_no_faint_peak(request, result.matches)
  claim if result.rival is some(rival) { names_no_faint_peak(request, rival.matches) }
  claim if result.status == :confirmed or result.drift is some(:drifted | :steady) {
    request.tall.size >= if request.max_bow is none { 3 } else { 4 }
  }

  claim if result.rival is some(other) { differs(other.matches, result.matches) }
  claim if result.drift is some(:drifted | :steady) {
    every doubt in result.doubts { doubt == :rival }
  }

  claim is_in_order(result.matches)
  claim if result.rival is some(rival) { is_in_order(rival.matches) }
  claim if result.calibration is some(fitted) {
    result.matches.size >= 2 and is_close(result.matches, fitted, request.tolerance)
  } else {
    result.matches.is_empty()
  }

  claim if result.rival is some(rival) {
    is_close(rival.matches, rival.calibration, request.tolerance)
  }

  claim if result.calibration is some(fitted) { has_residuals(result.matches, fitted) }
  claim if result.rival is some(rival) { has_residuals(rival.matches, rival.calibration) }
  claim covers_peaks(request, result.matches, result.unexplained)
  claim covers_strong_lines(request, result.matches, result.missing)
  claim are_genuine(request, result.matches)
  claim if result.rival is some(rival) { are_genuine(request, rival.matches) }
  claim are_peaks_of(request, result.unexplained)
  claim are_lines_of(request, result.missing)
  claim result.id == request.id
  claim (result.drift is none) == (request.previous is none)
  claim if request.previous is some(previous) and result.status == :confirmed {
    result.calibration is some(fitted)
      and result.drift
        == if has_moved(request, previous, result.matches, fitted) {
          if pairing.can_pair(request, previous, result.matches.size)
              or outvotes_tallest(request, previous, result.matches) {
            Drift.unknown
          } else {
            Drift.drifted
          }
        } else if an_end_may_have_moved(request, previous, result) {
          Drift.unknown
        } else {
          Drift.steady
        }
  }

  claim if request.previous is some(previous) and result.drift is some(:drifted | :steady) {
    has_drifted = result.drift == :drifted
    result.calibration is some(fitted)
      and has_moved(request, previous, result.matches, fitted) == has_drifted
      and if result.rival is some(rival) {
        has_moved(request, previous, rival.matches, rival.calibration) == has_drifted
      }
  }

  claim if request.previous is some(previous) and result.drift is some(:drifted) {
    not pairing.can_pair(request, previous, result.matches.size)
      and not outvotes_tallest(request, previous, result.matches)
  }

  claim if request.previous is some(previous) and result.drift is some(:steady) {
    not an_end_may_have_moved(request, previous, result)
  }

  claim if request.previous is some(previous) and result.calibration is some(fitted) {
    result.shift is some(shift) and is_largest_shift(shift, previous, result.matches, fitted)
  } else {
    result.shift is none
  }

  claim if request.previous is some(previous) and result.drift is some(:steady) {
    is_still_usable(request, previous, result.matches)
  } by {
    if request.previous is some(previous) and result.calibration is some(fitted) {
      unmoved_is_usable(request, previous, result.matches, fitted)
    }
  }

  found = inquiry.of(request, steps)
  report = write_up(request, found)
  prove if report.rival is some(other) { differs(other.matches, report.matches) } by {
    if found.findings.best is some(first)
        and found.findings.rival is some(second)
        and report.rival is some(other) {
      other_pair_is_other_match(request, first, second, report.matches, other.matches)
    }
  }

  proof if found.findings.best is some(first) { same_by_matches(request, first, report.matches) }
  proof if found.findings.best is some(first) and request.previous is some(previous) {
    suspects_are_listed(request, previous, first, report)
  }

  proof if found.findings.rival is some(second) and report.rival is some(other) {
    same_by_matches(request, second, other.matches)
  }

  report
}

// Faint peaks change nothing but `unexplained` and the summary, except that they may turn `steady`
// into `unknown`.
pub proof fn faint_peaks_are_only_listed(request: Request, steps: Int) {
  claim if of(request, steps) returns report
      and of(request.without_faint_peaks(), steps) returns alone {
    is_same_reading(report, alone)
  }

  // Both reports are written from the same inquiry.
  inquiry.faint_peaks_play_no_part(request, steps)
  if inquiry.of(request, steps) returns found { written_alike(request, found) }
}

// Returns the same as `of`, or none if more steps might change that.
pub fn if_finished(request: Request, steps: Int) -> Report? {
  claim if result is some(report) {
    identical(report, of(request, steps)) and inquiry.of(request, steps).is_finished()
  }

  found = inquiry.of(request, steps)
  if found.is_finished() { write_up(request, found) } else { none }
}

fn write_up(request: Request, found: Inquiry) -> Report {
  Findings { best, rival, .. } = found.findings
  fitted = best?.calibration
  matches = if best is some(reading) { matches_of(request, reading) } else { [] }
  unexplained = unexplained_peaks(request, matches, fitted)
  missing = missing_lines(request, matches, fitted)
  on_drift = drift_verdict.of(request, best, found.consensus)
  shift = if request.previous is some(previous) and fitted is some(current) {
    largest_shift(previous, matches, current)
  } else {
    none
  }

  Report {
    status: verdict.status(found.evidence),
    id: request.id,
    summary: summary.of(request, found, on_drift, missing.size),
    doubts: verdict.doubts(found.evidence),
    drift: on_drift?.drift(),
    shift: shift.map(rounded),
    calibration: fitted,
    bow: fitted?.bow(request).map(rounded),
    matches,
    unexplained,
    missing,
    rival: rival.map(reading => Rival {
      calibration: reading.calibration,
      matches: matches_of(request, reading),
    }),
  }
}

fn largest_shift(previous: Previous, matches: [Match], fitted: Calibration) -> F64? {
  claim (result is none) == matches.is_empty()
  claim if result is some(amount) { is_largest_shift(rounded(amount), previous, matches, fitted) }

  drift.shift(previous, fitted, matches.map(named => named.position))
}

fn matches_of(request: Request, reading: Reading) -> List<Match> {
  claim follows(request, result, reading)
  claim is_in_order(result)
  claim are_genuine(request, result)
  claim has_residuals(result, reading.calibration)
  claim if search.fits(request, reading) {
    is_close(result, reading.calibration, request.tolerance)
  }

  reading.alignment.pairs.map(pair => {
    (position, line) = (request.tall[pair.peak].position, request.lines[pair.line])
    residual = rounded(reading.calibration.energy_at(position) - line.energy)
    Match { position, line: line.name, energy: line.energy, residual }
  })
}

fn unexplained_peaks(
  request: Request,
  matches: [Match],
  fitted: Calibration?,
) -> List<Unexplained> {
  claim covers_peaks(request, matches, result)
  claim are_peaks_of(request, result)

  (request.tall + request.faint)
    .sorted_by(peak => peak.position)
    .filter(peak => not matches.any(named => named.position == peak.position))
    .map(peak => Unexplained {
      position: peak.position,
      height: peak.height,
      energy: if fitted is some(current) and current.is_rising_at(peak.position) {
        rounded(current.energy_at(peak.position))
      } else {
        none
      },
    })
}

fn missing_lines(request: Request, matches: [Match], fitted: Calibration?) -> List<Missing> {
  claim covers_strong_lines(request, matches, result)
  claim are_lines_of(request, result)

  request.lines
    .filter(
      line => line.intensity >= request.strong_intensity
        and not matches.any(named => named.energy == line.energy)
    )
    .map(line => Missing {
      line: line.name,
      energy: line.energy,
      position: fitted?.position_of(line.energy).map(rounded),
    })
}

// Six places is as fine as a tolerance can be. Adding zero turns -0 into 0.
fn rounded(number: F64) -> F64 { number.round_to(6) + 0.0 }
