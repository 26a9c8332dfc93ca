// Steps in the proofs of a report's claims.
part of report

proof fn other_pair_is_other_match(
  request: Request,
  best: Reading,
  rival: Reading,
  named: [Match],
  others: [Match],
) {
  require follows(request, named, best), follows(request, others, rival)
  require search.disagrees(rival, best.alignment)
  claim differs(others, named)
}

// What's true of a reading's pairs is true of its matches.
proof fn same_by_matches(request: Request, reading: Reading, matches: [Match]) {
  require follows(request, matches, reading), matches.size >= 2
  claim if chance.has_inner_line(request, reading.alignment.pairs)
      and chance.has_inner_peak(request, reading.alignment.pairs) {
    is_spread_out(matches)
  }

  claim if chance.has_two_inner_peaks(request, reading.alignment.pairs) { has_four_apart(matches) }
  claim if matches.size >= 3 {
    reading.alignment.pairs[2].peak >= 2 and request.tall.size >= 3
  }

  claim if matches.size >= 4 {
    reading.alignment.pairs[3].peak >= 3 and request.tall.size >= 4
  }

  claim if request.previous is some(previous) {
    has_moved(request, previous, matches, reading.calibration)
      == drift.misreads_a_peak(request, previous, reading.alignment, reading.calibration)
  }

  claim if request.previous is some(previous) {
    outvotes_tallest(request, previous, matches)
      == pairing.can_pair_tallest(request, previous, reading.alignment.pairs)
  }

  prove every pair: Pair {
    is_a_match(request, matches, pair) == reading.alignment.pairs.has(pair)
  }
}

proof fn unmoved_is_usable(
  request: Request,
  previous: Previous,
  matches: [Match],
  fitted: Calibration,
) {
  require are_genuine(request, matches), is_close(matches, fitted, request.tolerance)
  require not has_moved(request, previous, matches, fitted)
  claim is_still_usable(request, previous, matches)

  allowed = previous.max_shift else request.tolerance
  prove every named in matches {
    (drift.old_energy(previous, named.position) - named.energy).abs()
      <= (allowed + request.tolerance) * 1.000001
  } by {
    errors_add(
      drift.old_energy(previous, named.position),
      calibration.energy(fitted, named.position),
      named.energy,
      allowed,
      request.tolerance,
    )
  }
}

proof fn errors_add(before: F64, now: F64, energy: Number, allowed: Distance, tolerance: Distance) {
  require before.abs() <= 1e28
  require not ((before - now).abs() > allowed), (now - energy).abs() <= tolerance
  claim (before - energy).abs() <= (allowed + tolerance) * 1.000001
}

proof fn written_alike(request: Request, found: Inquiry) {
  claim if write_up(request, found) returns report
      and write_up(request.without_faint_peaks(), found) returns alone {
    is_same_reading(report, alone)
  }

  if write_up(request, found) returns report
      and write_up(request.without_faint_peaks(), found) returns alone {
    prove identical(report.matches, alone.matches) and identical(report.missing, alone.missing)
    lists_no_fewer(request, report.matches, alone.unexplained, report.unexplained)
    if request.previous is some(previous) {
      prove every absent in report.missing {
        if may_have_moved(
          request.without_faint_peaks(),
          previous,
          report.matches,
          alone.unexplained,
          absent,
        ) {
          may_have_moved(request, previous, report.matches, report.unexplained, absent)
        }
      } by {
        still_may_have_moved(
          request, previous, report.matches, alone.unexplained, report.unexplained, absent,
        )
      }
    }
  }
}

// Faint peaks only add to what's unexplained, so they can't clear an end that may have moved.
proof fn lists_no_fewer(
  request: Request,
  matches: [Match],
  few: [Unexplained],
  all: [Unexplained],
) {
  require covers_peaks(request, matches, all)
  require covers_peaks(request.without_faint_peaks(), matches, few)
  require are_peaks_of(request.without_faint_peaks(), few)
  claim every stray in few {
    any other in all { other.position == stray.position }
  }
}

proof fn still_may_have_moved(
  request: Request,
  previous: Previous,
  matches: [Match],
  few: [Unexplained],
  all: [Unexplained],
  absent: Missing,
) {
  require every stray in few {
    any other in all { other.position == stray.position }
  }

  claim if may_have_moved(request.without_faint_peaks(), previous, matches, few, absent) {
    may_have_moved(request, previous, matches, all, absent)
  }
}
