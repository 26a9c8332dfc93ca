// Finds the alignment with the highest score, and its closest rival, by branch and bound. Each
// choice of a first and a last match suggests a calibration, and the search tries the
// matches in the corridor between them. It skips only what can't beat the score that it already
// has, so it's exact if it finishes.
import ./alignment { Alignment, Pair }
import ./calibration { Calibration }
import ./corridor { Candidate, Corridor, Tally }
import ./drift { Drift }
import ./fit { Fit, Straight }
import ./nearest
import ./request { Request }
import ./scoring { Worths }

// Work is counted in steps and not in time, so that a request always gets the same answer. A step
// is about what it costs to look at one peak or line.
pub const default_steps = 400_000_000
const steps_per_fit = 10

// A curved corridor is postponed after this many steps, which is a few milliseconds' work. A
// postponed corridor is searched again from the start, so a quick one is better finished. But a
// slow one mustn't use up the steps, and this is only 1/400 of them. The figure is a round one, but
// changing it changes what a search that's cut short shows.
const steps_before_postponing = 1_000_000

// These keep the work after the steps have run out to about a millisecond.
const max_salvage_starts = 16
const max_refits = 20

pub data Reading { alignment: Alignment, calibration: Calibration, score: F64 }

// There are at least two matches. Each is one of the tall peaks and a line, and the calibration is
// one that the request allows, and puts them within the tolerance.
pub spec fn fits(request: Request, found: Reading?) -> Bool {
  reading = found else return true
  reading.alignment.pairs.size >= 2
    and calibration.is_allowed(request, reading.calibration)
    and every pair in reading.alignment.pairs {
      pair.peak < request.tall.size
        and pair.line < request.lines.size
        and (
          calibration.energy(reading.calibration, request.tall[pair.peak].position)
            - request.lines[pair.line].energy
        ).abs() <= request.tolerance
    }
}

// It has a match that `other` doesn't.
pub spec fn disagrees(found: Reading?, other: Alignment) -> Bool {
  reading = found else return true
  any pair in reading.alignment.pairs { not other.pairs.has(pair) }
}

// If the search ran out of steps, `reading` is only the best that it could find quickly.
pub data Outcome { reading: Reading?, is_finished: Bool }

// Unless the search finished, there may be a better alignment, or a rival that wasn't found.
pub data Findings { best: Reading?, rival: Reading?, is_finished: Bool }

type Search {
  request: read Request,
  worths: Worths,
  steps_left: Int,
  to_beat: F64 = 0.0,
  found: Reading? = none,
  excluded: Alignment = Alignment(),  // Neither this nor any part of it may be the answer.
  ignored: Drift? = none,             // Nor may an alignment that says this about drift.
  postponed: List<Corridor> = [],     // corridors to come back to, widest first

  // All the possible matches of the corridor that has taken the most steps.
  hardest: List<Pair> = [],
  hardest_steps: Int = 0,

  // The rest describes the corridor that's being searched.
  candidates: List<Candidate> = [],
  ceilings: List<F64> = [],  // the most that the candidates from each index on could add to a score
  path: Alignment = Alignment(),
  // An alignment scored well enough, but its fit left a peak beyond the tolerance, or turned back.
  has_failed_fit: Bool = false,
}
  claim fits(@request, @found)
  claim disagrees(@found, @excluded)
  claim every method {
    identical(@request, old @request) and @excluded == old @excluded
  }

// The searches for the best alignment and for its rival may each take this many steps.
pub fn find(request: Request, steps: Int = default_steps) -> Findings {
  claim fits(request, result.best) and fits(request, result.rival)
  claim if result.rival is not none {
    result.best is some(best) and disagrees(result.rival, best.alignment)
  }

  first = find_best(request, steps)
  if first.is_finished and first.reading is some(best) {
    second = find_rival(request, best, steps)
    return Findings { best, rival: second.reading, is_finished: second.is_finished }
  }

  Findings { best: first.reading, rival: none, is_finished: first.is_finished }
}

fn find_best(request: Request, steps: Int) -> Outcome {
  claim fits(request, result.reading)

  var search = Search { request, worths: Worths(request), steps_left: steps }

  // A low bar would let crowded, worthless corridors use up the steps before the true one is
  // reached. So the bar starts high, and comes down until something clears it.
  var bar = min(request.tall.size, request.lines.size)
  loop {
    invariant identical(search.request, request)

    bar = bar * 3 / 4
    search.to_beat = F64(bar)
    outcome = search.run()
    if not outcome.is_finished {
      return Outcome { reading: search.salvage(), is_finished: false }
    }

    if outcome.reading is not none or bar == 0 { return outcome }
  }
}

// Finds the closest alignment that fits nearly as well as the best, and has a match that the best
// doesn't. Its score includes the handicap. It passes over those whose verdict on drift is
// `ignored`.
pub fn find_rival(request: Request, best: Reading, steps: Int, ignored: Drift? = none) -> Outcome {
  claim fits(request, result.reading) and disagrees(result.reading, best.alignment)

  var worths = Worths(request)
  to_beat = worths.handicap(best.alignment, best.score)
  var search = Search {
    request,
    worths,
    steps_left: steps,
    to_beat,
    excluded: best.alignment,
    ignored,
  }

  search.run()
}

// Wide alignments come first, since a high score early on rules out most of the narrow ones.
fn Search.run(edit self) -> Outcome {
  claim fits(@request, result.reading) and disagrees(result.reading, @excluded)

  for gap in reverse 1..@request.tall.size {
    for first_peak in 0..@request.tall.size - gap {
      @try_outer_peaks(first_peak, first_peak + gap)
      if @steps_left < 0 { return Outcome { reading: @found, is_finished: false } }
    }
  }

  while @steps_left >= 0 and @postponed.pop() is some(corridor) {
    @try_corridor(corridor, @inner_matches_needed(), may_postpone: false)
  }

  Outcome { reading: @found, is_finished: @steps_left >= 0 }
}

// How many matches an alignment needs between its ends, to have any hope.
fn Search.inner_matches_needed(self) -> Int {
  matches = (@to_beat - scoring.max_bonus).ceil().to_int() else panic("a score is a small number")
  max(matches - 2, 0)
}

fn Search.try_outer_peaks(edit self, first_peak: Size, last_peak: Size) {
  limit = calibration.max_curvature(@request)
  for first_line in 0..@request.lines.size {
    needed = @inner_matches_needed()
    if last_peak - first_peak - 1 < needed { return }
    for last_line in reverse first_line + needed + 1..@request.lines.size {
      first = Pair { peak: first_peak, line: first_line }
      last = Pair { peak: last_peak, line: last_line }
      @try_corridor(corridor.between(@request, first, last, limit), needed, may_postpone: true)
      if @steps_left < 0 { return }
    }
  }
}

// Most corridors are given up after a few peaks, so this and `collect` are inline.
// allow(may-not-terminate): each level halves the width, which starts at under 2^50 tolerances.
inline fn Search.try_corridor(edit self, corridor: Corridor, needed: Int, may_postpone: Bool) {
  if corridor.collect(@request, @worths, needed, edit @candidates, edit @steps_left) {
    @try_collected(corridor, may_postpone)
  }
}

fn Search.try_collected(edit self, corridor: Corridor, may_postpone: Bool) {
  if corridor.halves(@request, @candidates) is some((low, high)) {
    for half in [low, high] {
      if @steps_left >= 0 { @try_corridor(half, @inner_matches_needed(), may_postpone) }
    }

    return
  }

  steps_before = @steps_left
  if corridor.curve(@request) is some(curve) {
    @try_candidates(corridor, Tally(curve), may_postpone)
  } else {
    @try_candidates(corridor, Tally(Straight()), may_postpone)
  }

  if steps_before - @steps_left > @hardest_steps {
    @hardest_steps = steps_before - @steps_left
    @hardest = [corridor.first] + @candidates.map(candidate => candidate.pair) + [corridor.last]
  }
}

fn Search.try_candidates<F: Fit + Plain>(
  edit self,
  corridor: Corridor,
  empty: Tally<F>,
  may_postpone: Bool,
) {
  ends = empty.with_ends(corridor, @worths)
  if @work_out_ceilings(corridor.first, ends, empty) {
    @lower_the_bar(corridor, ends, may_postpone)
  }
}

// Two sets of matches never fit better together than apart. So the best score of the later
// candidates, fitted by themselves, limits what they can add to any earlier ones. Gives up, and
// returns false, once it's clear that nothing here can score enough, or if the steps run out.
inline fn Search.work_out_ceilings<F: Fit + Plain>(
  edit self,
  first: Pair,
  ends: Tally<F>,
  empty: Tally<F>,
) -> Bool {
  @ceilings = List.filled(@candidates.size + 1, 0.0)
  for at in reverse 0..@candidates.size {
    @ceilings[at] = @highest_with(at, empty, @ceilings[at + 1])
    earlier_peaks = min(at, @candidates[at].pair.peak - first.peak)
    most = ends.score() + F64(earlier_peaks) + scoring.max_bonus + @ceilings[at]
    if most <= @to_beat or @steps_left < 0 { return false }
  }

  true
}

// Explores the corridor under a bar that starts near its ceiling, and comes down until an alignment
// clears it. Under a low bar, each poor early choice would be explored to the end before a better
// one was tried.
fn Search.lower_the_bar<F: Fit + Plain>(
  edit self,
  corridor: Corridor,
  ends: Tally<F>,
  may_postpone: Bool,
) {
  @path = Alignment()
  if not @path.extend(corridor.first) { panic("any pair can start an alignment") }

  (floor, steps_before) = (@to_beat, @steps_left)
  @has_failed_fit = false
  var bar = ends.score() + @ceilings[0]
  while bar > floor and @steps_left >= 0 {
    bar = max(bar - 0.5, floor)
    @to_beat = bar
    @explore(0, ends, corridor.last)
    if @to_beat > bar { return }
    if may_postpone and bar > floor and @should_postpone(corridor, steps_before - @steps_left) {
      @postponed.push(corridor)
      break
    }
  }

  @to_beat = floor
}

// Whether the corridor looks to have a wrong end. Then there may be far too many alignments in it
// to try, so the one with the right ends should go first, and raise the score to beat. There are
// two signs of that:
// - A fit has failed. If it's an end that's beyond the tolerance, every alignment here may fail,
//   while a narrower corridor scores about as well without that end.
// - A curve is taking long. It can bend to reach a wrong end and keep most of the true matches,
//   which the ceilings don't show.
fn Search.should_postpone(self, corridor: Corridor, steps_taken: Int) -> Bool {
  @has_failed_fit or (corridor.curvatures is not none and steps_taken > steps_before_postponing)
}

// Returns the highest score from adding the candidate at `at`, and perhaps later ones, to `before`.
// Returns `known` if none is higher.
// allow(deep-input): each level takes a later peak, and a request has at most 100.
fn Search.highest_with<F: Fit + Plain>(edit self, at: Size, before: Tally<F>, known: F64) -> F64 {
  claim terminates

  @steps_left -= steps_per_fit
  tally = before.adding(@candidates[at])
  score = tally.score()
  var highest = max(known, score)
  for next in at + 1..@candidates.size {
    if score + @ceilings[next] <= highest or @steps_left < 0 { break }
    @steps_left -= 1
    if @candidates[at].pair.is_before(@candidates[next].pair) {
      highest = @highest_with(next, tally, highest)
    }
  }

  highest
}

// Tries each way to carry on the path with the candidates from `from` on, and then to end it at
// `last`. `tally` counts the path and `last`.
// allow(deep-input): each level takes a later peak, and a request has at most 100.
fn Search.explore<F: Fit + Plain>(edit self, from: Size, tally: Tally<F>, last: Pair) {
  claim terminates

  @steps_left -= steps_per_fit
  score = tally.score()
  for at in from..@candidates.size {
    if score + @ceilings[at] <= @to_beat or @steps_left < 0 { break }
    @steps_left -= 1
    candidate = @candidates[at]
    if @path.extend(candidate.pair) {
      @explore(at + 1, tally.adding(candidate), last)
      @path.retract()
    }
  }

  if score > @to_beat {
    if not @path.extend(last) { panic("every candidate is before the corridor's end") }
    @offer_path(score)
    @path.retract()
  }
}

// If many peaks are near the edge of the tolerance, the steps can all go on choosing among them,
// before any alignment is complete. That happens in the right corridor, so this tries some of the
// lines that join a match in its first half to one in its second, or the curves through its thirds.
fn Search.salvage(edit self) -> Reading? {
  claim fits(@request, result)

  @to_beat = @found?.score else 0.0
  parts = calibration.shape(@request).free_numbers
  length = @hardest.size / parts
  for at in 0..length by 1 + length / max_salvage_starts {
    var start = Alignment()
    for part in 0..parts { _ = start.extend(@hardest[at + part * length]) }
    if start.pairs.size == parts { @settle_from(start.pairs) }
  }

  @found
}

// Fits a calibration, matches the peaks to it, and repeats until nothing changes.
fn Search.settle_from(edit self, start: [Pair]) {
  var pairs = copy start
  for _ in 0..max_refits {
    @path = nearest.matches(@request, calibration.least_squares(@request, pairs))
    if @path.pairs.size < 2 { return }
    score = @worths.score(@request, @path)
    if score > @to_beat { @offer_path(score) }
    if @path.pairs == pairs { return }
    pairs = @path.pairs
  }
}

fn Search.offer_path(edit self, score: F64) {
  @steps_left -= steps_per_fit * @path.pairs.size
  if @path.is_part_of(@excluded) { return }
  fitted = calibration.of(@request, @path) else {
    @has_failed_fit = true
    return
  }

  if @ignored is some(verdict) and drift.of(@request, @path, fitted) == verdict { return }
  @found = Reading { alignment: @path, calibration: fitted, score }
  @to_beat = score
}
