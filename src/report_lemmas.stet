// Steps in the proofs of a report's claims.
part of report

// A rival that has a pair of its own has a match of its own.
proof fn other_pair_is_other_match(
  request: Request,
  best: Reading,
  rival: Reading,
  named: [Match],
  others: [Match],
) {
  require follows(request, named, best), follows(request, others, rival)
  require search.disagrees(rival, best.alignment)
  claim differs(others, named)
}

// If a reading's pairs are spread out, so are its matches.
proof fn spread_carries_over(request: Request, reading: Reading, matches: [Match]) {
  require follows(request, matches, reading), matches.size >= 2
  claim if spread.has_inner_line(request, reading.alignment.pairs)
      and spread.has_inner_peak(request, reading.alignment.pairs) {
    is_spread_out(matches)
  }

  claim if spread.has_two_inner_peaks(request, reading.alignment.pairs) { has_four_apart(matches) }
}

// The previous calibration misreads one of a reading's pairs exactly when it misreads a match.
proof fn misreading_carries_over(
  request: Request,
  previous: Previous,
  reading: Reading,
  matches: [Match],
) {
  require follows(request, matches, reading)
  claim has_moved(request, previous, matches, reading.calibration)
    == drift.misreads_a_peak(request, previous, reading.alignment, reading.calibration)
}

// A way to pair the three tallest peaks avoids a reading's pairs exactly when it avoids its
// matches.
proof fn outvoting_carries_over(
  request: Request,
  previous: Previous,
  reading: Reading,
  matches: [Match],
) {
  require follows(request, matches, reading)
  claim outvotes_tallest(request, previous, matches)
    == pairing.can_pair_tallest(request, previous, reading.alignment.pairs)

  prove every pair: Pair {
    is_a_match(request, matches, pair) == reading.alignment.pairs.has(pair)
  }
}

// If the previous calibration is within the limit of the new one, and that's within the tolerance
// of each line, then the previous one is within the sum of the two.
proof fn unmoved_is_usable(
  request: Request,
  previous: Previous,
  matches: [Match],
  fitted: Calibration,
) {
  require are_genuine(request, matches), is_close(matches, fitted, request.tolerance)
  require not has_moved(request, previous, matches, fitted)
  claim is_still_usable(request, previous, matches)

  allowed = previous.max_shift else request.tolerance
  prove every named in matches {
    (drift.old_energy(previous, named.position) - named.energy).abs()
      <= (allowed + request.tolerance) * 1.000001
  } by {
    errors_add(
      drift.old_energy(previous, named.position),
      calibration.energy(fitted, named.position),
      named.energy,
      allowed,
      request.tolerance,
    )
  }
}

// The triangle inequality, in floating point.
proof fn errors_add(before: F64, now: F64, energy: Number, allowed: Distance, tolerance: Distance) {
  require before.abs() <= 1e28
  require not ((before - now).abs() > allowed), (now - energy).abs() <= tolerance
  claim (before - energy).abs() <= (allowed + tolerance) * 1.000001
}

// Beyond the matches, every peak is unexplained and every strong line is missing. So looking there
// among the request's peaks and lines is the same as looking in the report's lists.
proof fn suspects_are_listed(request: Request, previous: Previous, best: Reading, report: Report) {
  require follows(request, report.matches, best), report.matches.size >= 2
  require covers_peaks(request, report.matches, report.unexplained)
  require covers_strong_lines(request, report.matches, report.missing)
  require are_peaks_of(request, report.unexplained), are_lines_of(request, report.missing)
  claim an_end_may_have_moved(request, previous, report)
    == moved_end.has_suspect(request, previous, best.alignment.pairs, request.tall + request.faint)

  prove every line in request.lines {
    every peak in request.tall + request.faint {
      if moved_end.is_suspect(request, previous, best.alignment.pairs, line, peak) {
        an_end_may_have_moved(request, previous, report)
      }
    }
  } by {
    if report.missing.first_where(absent => absent.energy == line.energy) is some(absent)
        and report.unexplained.first_where(stray => stray.position == peak.position)
          is some(stray) {
      same_suspicion(request, previous, best, report.matches, line, peak, absent, stray)
    }
  }

  prove every absent in report.missing {
    every stray in report.unexplained {
      if may_have_moved(request, previous, report.matches, absent, stray) {
        moved_end.has_suspect(request, previous, best.alignment.pairs, request.tall + request.faint)
      }
    }
  } by {
    if request.lines.first_where(line => line.energy == absent.energy) is some(line)
        and (request.tall + request.faint).first_where(peak => peak.position == stray.position)
          is some(peak) {
      same_suspicion(request, previous, best, report.matches, line, peak, absent, stray)
    }
  }
}

// A line and a peak are just as suspect as their entries in a report.
proof fn same_suspicion(
  request: Request,
  previous: Previous,
  best: Reading,
  matches: [Match],
  line: Line,
  peak: Peak,
  absent: Missing,
  stray: Unexplained,
) {
  require follows(request, matches, best), line.intensity >= request.strong_intensity
  require absent.energy == line.energy, stray.position == peak.position
  claim may_have_moved(request, previous, matches, absent, stray)
    == moved_end.is_suspect(request, previous, best.alignment.pairs, line, peak)
}
