// All of the work on a request that's limited by steps. A report is written from what it finds.
import ./calibration
import ./chance
import ./drift
import ./drift_verdict { Consensus }
import ./loose_end
import ./request { Request }
import ./search { Findings, Reading }
import ./spread
import ./verdict { Evidence }

pub data Inquiry { findings: Findings, evidence: Evidence, consensus: Consensus }

// Unless it has finished, more steps might change the report, if only its verdict on drift.
pub fn Inquiry.is_finished(self) -> Bool { @findings.is_finished and @consensus != :out_of_steps }

// The evidence is that of the findings, and so is any consensus on drift.
pub spec fn is_fair(request: Request, found: Inquiry) -> Bool {
  Inquiry { findings, evidence, consensus } = found
  (evidence.shape == :curved) == (request.max_bow is not none)
    and evidence.has_rival == (findings.rival is not none)
    and evidence.is_search_finished == findings.is_finished
    and evidence.counted_matches <= (findings.best?.alignment.pairs.size else 0)
    and (if findings.best is some(best) and evidence.counted_matches >= 3 {
      pairs = best.alignment.pairs
      spread.has_inner_line(request, pairs)
        and if not evidence.could_be_chance {
          spread.has_inner_peak(request, pairs)
            and (request.max_bow is none or spread.has_two_inner_peaks(request, pairs))
        }
    })
    and (if consensus is :all_drifted | :all_steady {
      (every doubt in verdict.doubts(evidence) { doubt == :rival })
        and says(request, findings.best, consensus == :all_drifted)
        and (findings.rival is none or says(request, findings.rival, consensus == :all_drifted))
    })
    and (if request.previous is not none and verdict.doubts(evidence).is_empty() {
      consensus is :all_drifted | :all_steady
    })
}

spec fn says(request: Request, found: Reading?, has_drifted: Bool) -> Bool {
  request.previous is some(previous)
    and found is some(reading)
    and drift.misreads_a_peak(request, previous, reading.alignment, reading.calibration)
      == has_drifted
}

// Faint peaks play no part.
pub fn of(request: Request, steps: Int) -> Inquiry {
  claim search.fits(request, result.findings.best) and search.fits(request, result.findings.rival)
  claim if result.findings.rival is not none {
    result.findings.best is some(best) and search.disagrees(result.findings.rival, best.alignment)
  }

  claim is_fair(request, result)
  claim if search.find(request.without_faint_peaks(), steps) returns findings {
    identical(result.findings, findings)
  }

  tall = request.without_faint_peaks()
  weigh(tall, search.find(tall, steps), steps)
}

pub proof fn faint_peaks_play_no_part(request: Request, steps: Int) {
  claim if of(request, steps) returns found
      and of(request.without_faint_peaks(), steps) returns alone {
    identical(found, alone)
  }
}

fn weigh(request: Request, findings: Findings, steps: Int) -> Inquiry {
  claim identical(result.findings, findings)
  claim if search.fits(request, findings.best) and search.fits(request, findings.rival) {
    is_fair(request, result)
  }

  best = findings.best
  evidence = Evidence {
    shape: calibration.shape(request),
    counted_matches: best.map(reading => spread.counted(request, reading.alignment).size) else 0,
    could_be_chance: best is some(reading) and chance.could_explain(request, reading.alignment),
    has_loose_end: best is some(reading) and loose_end.exists(request, reading.alignment),
    has_rival: findings.rival is not none,
    is_search_finished: findings.is_finished,
  }

  consensus = drift_verdict.consensus(request, findings, evidence, steps)
  Inquiry { findings, evidence, consensus }
}
