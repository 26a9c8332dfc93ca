// Steps in the proofs of a report's claims.
part of report

proof fn other_pair_is_other_match(
  request: Request,
  best: Reading,
  rival: Reading,
  named: [Match],
  others: [Match],
) {
  require follows(request, named, best), follows(request, others, rival)
  require search.disagrees(rival, best.alignment)
  claim differs(others, named)
}

// What's true of a reading's pairs is true of its matches.
proof fn same_by_matches(request: Request, reading: Reading, matches: [Match]) {
  require follows(request, matches, reading), matches.size >= 2
  claim if chance.has_inner_line(request, reading.alignment.pairs)
      and chance.has_inner_peak(request, reading.alignment.pairs) {
    is_spread_out(matches)
  }

  claim if chance.has_two_inner_peaks(request, reading.alignment.pairs) { has_four_apart(matches) }
  claim if request.previous is some(previous) {
    has_moved(request, previous, matches, reading.calibration)
      == drift.misreads_a_peak(request, previous, reading.alignment, reading.calibration)
  }
}

proof fn unmoved_is_usable(
  request: Request,
  previous: Previous,
  matches: [Match],
  fitted: Calibration,
) {
  require are_genuine(request, matches), is_close(matches, fitted, request.tolerance)
  require not has_moved(request, previous, matches, fitted)
  claim is_still_usable(request, previous, matches)

  allowed = previous.max_shift else request.tolerance
  prove every named in matches {
    (drift.old_energy(previous, named.position) - named.energy).abs()
      <= (allowed + request.tolerance) * 1.000001
  } by {
    errors_add(
      drift.old_energy(previous, named.position),
      calibration.energy(fitted, named.position),
      named.energy,
      allowed,
      request.tolerance,
    )
  }
}

proof fn errors_add(
  before: F64,
  now: F64,
  energy: Number,
  allowed: Tolerance,
  tolerance: Tolerance,
) {
  require before.abs() <= 1e28
  require not ((before - now).abs() > allowed), (now - energy).abs() <= tolerance
  claim (before - energy).abs() <= (allowed + tolerance) * 1.000001
}
