import random
import ./model
import ./request { Previous }
import ./samples

// Tries previous calibrations around the best one, where its rivals are likeliest to disagree, and
// counts each outcome. `all` has to include every rival.
fn compare_verdicts(request: Request, all: [model.Scored], edit counts: Map<Text, Int>) {
  Findings { best, rival, .. } = search.find(request)
  (first, closest) = (best else return, rival else return)
  expected = all.max_by(scored => scored.score) else panic("it has an alignment")
  var rng = random.new(10)
  for _ in 0..6 {
    limit = request.tolerance * (0.1 + 10.0 * rng.float().powi(4))
    previous = Previous {
      scale: expected.scale * (1.0 + 0.0001 * rng.normal()),
      offset: expected.offset + limit * rng.normal(),
      curvature: expected.curvature,
      max_shift: limit,
    }

    asked = Request { ..request, previous }
    verdicts = model.verdicts(asked, expected, all)
    agreed = if verdicts.size == 2 {
      Consensus.undecided
    } else if verdicts.has(true) {
      :all_drifted
    } else {
      :all_steady
    }

    expect ask_rivals(asked, first, closest, search.default_steps) == agreed
    shown = [first, closest].map(reading => drift.of(asked, reading.alignment, reading.calibration))
    counts.increment(
      if agreed == :undecided and shown[0] == shown[1] { "hidden" } else { agreed.name }
    )
  }
}

test "the readings agree on drift exactly when trying every alignment says so" {
  var counts = Map<Text, Int>()
  is_curved = each(false, true)
  for seed in 0..1500 {
    request = samples.small(seed, is_curved)
    compare_verdicts(request, model.alignments(request), edit counts)
  }

  // A hidden dissenter is one that isn't the closest rival.
  for outcome in ["all_drifted", "all_steady", "undecided", "hidden"] {
    expect counts.get(outcome) is some(count) and count > 100
  }
}

test "with 10 to 30 peaks, the readings agree on drift exactly when the plain search says so" {
  set_time_limit(120s)
  var counts = Map<Text, Int>()
  for (layout, spectra) in [
    (samples.Layout.doublets, 150),
    (:many_strays, 40),
    (:echo, 20),
    (:dense, 15),
    (:comb, 5),
  ] {
    for seed in 0..spectra {
      request = samples.real_sized(layout, 10 + 2 * seed % 21, u64(seed))
      hint = search.pairs_of(search.find(request).best else panic("it has an alignment"))
      best = model.best_given(request, hint) else panic("it's within the tolerance")
      compare_verdicts(request, model.near(request, best), edit counts)
    }
  }

  for outcome in ["all_drifted", "all_steady", "undecided", "hidden"] {
    expect counts.get(outcome) is some(count) and count > 5
  }
}
