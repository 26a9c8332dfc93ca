// The verdict on drift, which is reached in two stages:
// 1. `consensus` asks the best alignment and each of its near rivals whether the detector has
//    drifted. That can take a search, so it's part of the inquiry.
// 2. `of` withholds their `drifted` if the previous calibration still fits, and their `steady` if
//    an end of the spectrum may have moved.
import ./drift { Drift }
import ./moved_end
import ./pairing
import ./request { Line, Request }
import ./search { Findings, Reading }
import ./verdict { Evidence }

// What the plausible readings say about drift, between them.
pub type Consensus =
  | all_drifted
  | all_steady
  | undecided     // They disagree, there's a doubt other than a rival, or there's no `previous`.
  | out_of_steps  // The steps ran out before they had all been asked.

pub fn consensus(
  request: Request,
  findings: Findings,
  evidence: Evidence,
  steps: Int,
) -> Consensus {
  if request.previous is none or verdict.doubts(evidence).any(doubt => doubt != :rival) {
    return :undecided
  }

  best = findings.best else return :undecided
  closest = findings.rival else return all_say(drift.of(request, best.alignment, best.calibration))
  ask_rivals(request, best, closest, steps)
}

// The closest rival is already known, so it's asked before any search for one that dissents.
fn ask_rivals(request: Request, best: Reading, closest: Reading, steps: Int) -> Consensus {
  said = drift.of(request, best.alignment, best.calibration)
  if drift.of(request, closest.alignment, closest.calibration) != said { return :undecided }
  dissent = search.find_rival(request, best, steps, ignored: said)
  if dissent.reading is not none { return :undecided }
  if dissent.is_finished { all_say(said) } else { :out_of_steps }
}

table all_say(said: Drift) -> Consensus {
  :drifted => :all_drifted
  :steady  => :all_steady
  :unknown => :undecided
}

// The last three are the reasons for `unknown`.
pub type DriftVerdict = drifted | steady | no_consensus | previous_still_fits | may_have_moved(Line)

// Returns none if the request has no previous calibration to compare with.
pub fn of(request: Request, best: Reading?, consensus: Consensus) -> DriftVerdict? {
  previous = try request.previous
  alignment = best?.alignment else return :no_consensus
  match consensus {
    :all_drifted => if pairing.still_fits(request, previous, alignment) {
      :previous_still_fits
    } else {
      :drifted
    }
    :all_steady => if moved_end.find(request, previous, alignment) is some(line) {
      :may_have_moved(line)
    } else {
      :steady
    }
    :undecided | :out_of_steps => :no_consensus
  }
}

// What a reply's `drift` says.
pub fn DriftVerdict.drift(self) -> Drift {
  match self {
    :drifted => :drifted
    :steady => :steady
    :no_consensus | :previous_still_fits | :may_have_moved(_) => :unknown
  }
}
