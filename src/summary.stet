// Puts a report into plain words.
import ./drift_verdict { DriftVerdict }
import ./inquiry { Inquiry }
import ./request { Request }
import ./verdict { Evidence }

// `missing` is the number of strong lines that have no peak.
pub fn of(request: Request, found: Inquiry, on_drift: DriftVerdict?, missing: Size) -> Text {
  best = found.findings.best
  named = best?.alignment.pairs.size else 0
  var text = ""
  if on_drift is some(known) { add_drift(edit text, request, known) }
  add_counts(edit text, request, named, missing)
  add_doubts(edit text, found.evidence, named)
  if found.evidence.has_rival and on_drift is some(:drifted | :steady) {
    text.add(" The readings agree on drift.")
  }

  if best is some(reading) and reading.calibration.is_held_at_limit(request) {
    text.add(" The curve was held at its limit, so max_bow may be too small.")
  }

  text
}

// These come before the counts, so each ends with a space. Those that come after begin with one.
fn add_drift(edit text: Text, request: Request, on_drift: DriftVerdict) {
  text.add("{on_drift.drift().explanation} ")
  match on_drift {
    :drifted | :steady | :no_consensus => {}
    :may_have_moved(line) => text.add("The line {line.name} at {line.energy} may have moved. ")
    :previous_still_fits => {
      text.add("The previous calibration still fits. ")
      if request.previous?.curvature != 0.0 {
        advice = if request.max_bow is none { "max_bow" } else { "a larger max_bow" }
        text.add("It's curved, so try {advice}. ")
      }
    }
  }
}

fn add_counts(edit text: Text, request: Request, named: Size, missing: Size) {
  peaks = request.tall.size + request.faint.size
  text.add("Named {named} of {peaks.with_noun("peak", "peaks")}")
  text.add(", with {missing.with_noun("strong line", "strong lines")} missing.")
  if not request.faint.is_empty() {
    text.add(" Of the peaks, {request.faint.size.with_noun("was", "were")} below min_height.")
  }
}

fn add_doubts(edit text: Text, evidence: Evidence, named: Size) {
  for doubt in verdict.doubts(evidence) {
    if doubt == :too_few_matches and named >= evidence.shape.needed_matches() {
      text.add(" Close peaks count as one.")
    }

    text.add(" {verdict.explain(doubt, evidence.shape)}")
  }
}
