// All of the work on a request that's limited by steps. A report is written from what it finds.
import ./chance
import ./drift { Drift }
import ./request { Request }
import ./search { Findings, Reading }
import ./verdict { Evidence }

pub data Inquiry {
  findings: Findings,
  evidence: Evidence,
  // the verdict at the named peaks, or none if the steps ran out before it was known
  drift: Drift?,
}

// Unless it has finished, more steps might change the report, if only its verdict on drift.
pub fn Inquiry.is_finished(self) -> Bool { @findings.is_finished and @drift is not none }

// Faint peaks play no part, unless a curve that would be shown bows too far, or turns back, on its
// way out to them. Then the tall peaks are searched again, among the curves that don't.
pub fn of(request: Request, steps: Int) -> Inquiry {
  tall = request.without_faint_peaks()
  first = search.find(tall, steps)
  if can_be_shown(request, first.best) and can_be_shown(request, first.rival) {
    return weigh(tall, first, steps)
  }

  if first.is_finished { return weigh(request, search.find(request, steps), steps) }

  // The steps have run out once, so this only looks for something to show.
  weigh(request, Findings { ..search.find(request, steps / 10), is_finished: false }, steps)
}

fn can_be_shown(request: Request, found: Reading?) -> Bool {
  reading = found else return true
  reading.calibration.suits(request)
}

fn weigh(request: Request, findings: Findings, steps: Int) -> Inquiry {
  best = findings.best
  evidence = Evidence {
    is_curved: request.max_bow is not none,
    counted_matches: best.map(reading => chance.counted(request, reading.alignment).size) else 0,
    could_be_chance: best is some(reading) and chance.could_explain(request, reading.alignment),
    has_loose_end: best is some(reading) and chance.has_loose_end(request, reading.alignment),
    has_rival: findings.rival is not none,
    is_search_finished: findings.is_finished,
  }

  Inquiry { findings, evidence, drift: agreed_drift(request, findings, evidence, steps) }
}

// What every plausible reading says about drift, if there's no doubt but a rival.
fn agreed_drift(request: Request, findings: Findings, evidence: Evidence, steps: Int) -> Drift? {
  if request.previous is none or verdict.doubts(evidence).any(doubt => doubt != :rival) {
    return :unknown
  }

  best = findings.best else return :unknown
  closest = findings.rival else return drift.of(request, best.alignment, best.calibration)
  search.shared_drift(request, best, closest, steps)
}
