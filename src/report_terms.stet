// The terms that a report's claims use, under the same headings as those claims.
part of report

// ---- What the search found ----

// The report holds back nothing that the search found.
spec fn tells_of(report: Report, findings: Findings) -> Bool {
  report.matches.size == (findings.best?.alignment.pairs.size else 0)
    and identical(report.calibration, findings.best?.calibration)
    and identical(report.rival?.calibration, findings.rival?.calibration)
    and report.doubts.has(:rival) == (findings.rival is not none)
    and report.doubts.has(:search_unfinished) == not findings.is_finished
}

// These are the reading's matches, in its order.
spec fn follows(request: Request, matches: [Match], reading: Reading) -> Bool {
  matches.size == reading.alignment.pairs.size and every i, pair in reading.alignment.pairs {
    pair.peak < request.tall.size
      and pair.line < request.lines.size
      and identical(matches[i].position, F64(request.tall[pair.peak].position))
      and matches[i].energy == request.lines[pair.line].energy
  }
}

// ---- Order ----

// A request has one peak at each position and one line at each energy, so this also says that no
// peak or line is used twice.
spec fn is_in_order(matches: [Match]) -> Bool {
  every j in 0..matches.size {
    every i in 0..j {
      matches[i].position < matches[j].position and matches[i].energy < matches[j].energy
    }
  }
}

// ---- Accounting ----

// Each peak is either named or unexplained, and never both.
spec fn covers_peaks(request: Request, matches: [Match], unexplained: [Unexplained]) -> Bool {
  every peak in request.tall + request.faint {
    (any named in matches { named.position == peak.position })
      != (any stray in unexplained { stray.position == peak.position })
  }
}

// A line is listed as missing exactly when it's strong and has no peak.
spec fn covers_strong_lines(request: Request, matches: [Match], missing: [Missing]) -> Bool {
  every line in request.lines {
    (any absent in missing { absent.energy == line.energy })
      == (line.intensity >= request.strong_intensity
        and not any named in matches { named.energy == line.energy })
  }
}

// Each match joins one of the request's tall peaks to one of its lines, under that line's own name.
spec fn are_genuine(request: Request, matches: [Match]) -> Bool {
  every named in matches {
    (any peak in request.tall { peak.position == named.position })
      and (any line in request.lines { line.energy == named.energy and line.name == named.line })
  }
}

// Each is one of the request's peaks, with its own height. They rise, so none is listed twice.
spec fn are_peaks_of(request: Request, unexplained: [Unexplained]) -> Bool {
  (every stray in unexplained {
    any peak in request.tall + request.faint {
      peak.position == stray.position and peak.height == stray.height
    }
  })
    and (every j in 0..unexplained.size {
      every i in 0..j { unexplained[i].position < unexplained[j].position }
    })
}

// Each is one of the request's lines, under its own name. They rise, so none is listed twice.
spec fn are_lines_of(request: Request, missing: [Missing]) -> Bool {
  (every absent in missing {
    any line in request.lines { line.energy == absent.energy and line.name == absent.line }
  })
    and (every j in 0..missing.size {
      every i in 0..j { missing[i].energy < missing[j].energy }
    })
}

// ---- Calibration ----

spec fn is_close(matches: [Match], fitted: Calibration, tolerance: F64) -> Bool {
  every named in matches {
    (calibration.energy(fitted, named.position) - named.energy).abs() <= tolerance
  }
}

// Each residual is the peak's energy under this calibration, less its line's.
spec fn has_residuals(matches: [Match], fitted: Calibration) -> Bool {
  every named in matches {
    identical(named.residual, rounded(calibration.energy(fitted, named.position) - named.energy))
  }
}

// ---- Enough matches ----

// The report asks to be trusted, on its calibration or on drift.
spec fn gives_a_verdict(report: Report) -> Bool {
  report.status == :confirmed or report.drift is some(:drifted | :steady)
}

// The matches aren't just two, or two tight clusters. Some line is at least 2% of the way in from
// both ends of the named lines, and some peak is at least 1% in from both ends of the named peaks.
spec fn is_spread_out(matches: [Match]) -> Bool {
  if matches.size < 3 { return false }
  (low, high) = (matches[0], matches[matches.size - 1])
  (any named in matches {
    spread.is_inside(low.energy, named.energy, high.energy, percent: 2.0)
  })
    and (any named in matches {
      spread.is_inside(low.position, named.position, high.position, percent: 1.0)
    })
}

// The matches aren't just three, or three tight clusters. Four of the named peaks are all at least
// 1% of their span apart.
spec fn has_four_apart(matches: [Match]) -> Bool {
  if matches.size < 4 { return false }
  (low, high) = (matches[0], matches[matches.size - 1])
  any second in matches {
    any third in matches {
      spread.are_four_apart(low.position, second.position, third.position, high.position)
    }
  }
}

// ---- Doubts ----

// The rival has a match that the best alignment doesn't.
spec fn differs(rival: [Match], best: [Match]) -> Bool {
  any other in rival {
    not any named in best {
      named.position == other.position and named.energy == other.energy
    }
  }
}

// ---- Drift ----

// The previous calibration misreads some named peak by more than the request allows.
spec fn has_moved(
  request: Request,
  previous: Previous,
  matches: [Match],
  fitted: Calibration,
) -> Bool {
  allowed = previous.max_shift else request.tolerance
  any named in matches {
    drift.misreading(previous, fitted, named.position).abs() > allowed
  }
}

spec fn is_a_match(request: Request, matches: [Match], pair: Pair) -> Bool {
  peak = request.tall.get(pair.peak) else return false
  line = request.lines.get(pair.line) else return false
  any named in matches {
    named.position == peak.position and named.energy == line.energy
  }
}

// The previous calibration can pair the three tallest peaks, and none of those pairs is a match.
spec fn outvotes_tallest(request: Request, previous: Previous, matches: [Match]) -> Bool {
  any pairs: List<Pair> {
    pairs.size >= 3 and chain.is_in_order(pairs) and every pair in pairs {
      pairing.is_near(request, previous, pair)
        and pairing.is_among_tallest(request, pair.peak)
        and not is_a_match(request, matches, pair)
    }
  }
}

spec fn still_fits(request: Request, previous: Previous, matches: [Match]) -> Bool {
  pairing.can_pair(request, previous, matches.size) or outvotes_tallest(request, previous, matches)
}

// A missing line and an unexplained peak lie beyond the same end of the matches, and the previous
// calibration puts them further apart than the request allows, but within 3% of the line's energy.
spec fn may_have_moved(
  request: Request,
  previous: Previous,
  matches: [Match],
  absent: Missing,
  stray: Unexplained,
) -> Bool {
  allowed = previous.max_shift else request.tolerance
  distance = (drift.old_energy(previous, stray.position) - absent.energy).abs()
  distance > allowed
    and 100.0 * distance <= 3.0 * absent.energy.abs()
    and ((every named in matches {
      stray.position < named.position and absent.energy < named.energy
    })
      or (every named in matches {
        stray.position > named.position and absent.energy > named.energy
      }))
}

spec fn an_end_may_have_moved(request: Request, previous: Previous, report: Report) -> Bool {
  any absent in report.missing {
    any stray in report.unexplained {
      may_have_moved(request, previous, report.matches, absent, stray)
    }
  }
}

// Someone who's told that the detector is steady will go on using the previous calibration, so that
// has to put each named peak near its line. The last factor allows for rounding.
spec fn is_still_usable(request: Request, previous: Previous, matches: [Match]) -> Bool {
  allowed = previous.max_shift else request.tolerance
  every named in matches {
    (drift.old_energy(previous, named.position) - named.energy).abs()
      <= (allowed + request.tolerance) * 1.000001
  }
}

// It's the misreading at some named peak, and there's no larger one at any other.
spec fn is_largest_shift(
  shift: F64,
  previous: Previous,
  matches: [Match],
  fitted: Calibration,
) -> Bool {
  any worst in matches {
    amount = drift.misreading(previous, fitted, worst.position)
    identical(shift, rounded(amount)) and not any named in matches {
      drift.misreading(previous, fitted, named.position).abs() > amount.abs()
    }
  }
}

// ---- Faint peaks ----

spec fn names_no_faint_peak(request: Request, matches: [Match]) -> Bool {
  every bump in request.faint {
    every named in matches { named.position != bump.position }
  }
}

spec fn is_same_reading(report: Report, alone: Report) -> Bool {
  report.status == alone.status
    and report.doubts == alone.doubts
    and identical(report.calibration, alone.calibration)
    and identical(report.bow, alone.bow)
    and identical(report.matches, alone.matches)
    and identical(report.rival, alone.rival)
    and identical(report.missing, alone.missing)
    and identical(report.shift, alone.shift)
    and (report.drift == alone.drift or (report.drift == :unknown and alone.drift == :steady))
}
