// Requests for the other tests to use.
import random
import ./alignment { Alignment, Pair }
import ./request { Distance, Line, Peak, Previous, Request }

// Both lists have to be in rising order.
pub fn plain(positions: [F64], energies: [F64], tolerance: F64 = 1.0) -> Request {
  Request {
    tall: positions.map(position => Peak { position, height: 100.0 }),
    lines: energies.map(energy => Line { name: "{energy}", energy }),
    tolerance,
  }
}

// The same request, with these faint peaks.
pub fn with_faint(request: Request, positions: [F64]) -> Request {
  Request { ..request, faint: positions.map(position => Peak { position, height: 5.0 }) }
}

// Matches the first tall peak to the first line, and so on.
pub fn in_step(count: Size) -> Alignment {
  var alignment = Alignment()
  for i in 0..count { expect alignment.extend(Pair { peak: i, line: i }) }
  alignment
}

// Random numbers from 0 to `top`, in rising order.
pub fn scattered(edit rng: random.Rng, count: Size, top: F64) -> List<F64> {
  List.filled_by(count, _ => top * rng.float()).sorted()
}

// Barium-133, cesium-137 and cobalt-60, with one faint line.
pub fn check_sources(positions: [F64]) -> Request {
  Request {
    ..plain(positions, []),
    lines: [
      Line { name: "Ba-133", energy: 276.4, intensity: 7.2 },
      Line { name: "Ba-133", energy: 356.0, intensity: 62.0 },
      Line { name: "Cs-137", energy: 661.7, intensity: 85.1 },
      Line { name: "Co-60", energy: 1173.2, intensity: 99.9 },
      Line { name: "Co-60", energy: 1332.5, intensity: 100.0 },
    ],
  }
}

// For a detector whose positions used to be its energies.
pub fn monitored(positions: [F64], energies: [F64], tolerance: F64 = 1.0) -> Request {
  Request {
    ..plain(positions, energies, tolerance),
    previous: Previous { scale: 1.0, offset: 0.0 },
  }
}

// Barium-133's four lines are close together, so they say little about where 1,408 keV would be.
pub const barium: List<F64> = [276.4, 302.9, 356.0, 383.8]

// Five of europium-152's lines, each with its peak in place, and some others.
pub fn europium_and(positions: [F64], energies: [F64]) -> Request {
  in_place = [121.78, 244.7, 344.28, 411.12, 443.96]
  monitored((in_place + positions).sorted(), (in_place + energies).sorted())
}

// Radium's daughters, and a peak that could be uranium-235's or radium-226's.
pub fn background_and(positions: [F64], energies: [F64]) -> Request {
  daughters = [351.93, 609.31, 1120.29, 1764.49]
  monitored([186.0] + daughters + positions, [185.72, 186.21] + daughters + energies, 0.5)
}

// These are on the curve 0.00004 × position² + position, which bows by 10 across them.
pub const bowed_peaks: List<F64> = [100.0, 250.0, 500.0, 700.0, 1100.0]
pub const bowed_lines: List<F64> = [100.4, 252.5, 510.0, 719.6, 1148.4]
pub const old_curve = Previous { scale: 1.0, offset: 0.0, curvature: 0.00004 }

// For a detector that used to be on that curve, and may bow by `max_bow`.
pub fn curved(positions: [F64], energies: [F64], max_bow: Distance = 15.0) -> Request {
  Request { ..plain(positions.sorted(), energies.sorted()), max_bow, previous: old_curve }
}

pub const five_lines: List<F64> = [122.06, 136.47, 898.04, 1460.82, 1836.06]

// The previous curve is within 2 of all five lines.
pub fn steady_curve(max_bow: Distance) -> Request {
  Request {
    ..plain([240.4, 273.8, 1753.1, 2812.3, 3502.0], five_lines, 4.0),
    max_bow,
    previous: Previous { scale: 0.5, offset: 0.0, curvature: 6.8e-6 },
  }
}

// A steady detector with 20 peaks. Some are between two close lines, and each of those doubles the
// number of readings.
pub fn twinned(twins: Size) -> Request {
  positions = List.filled_by(20, i => 100.0 * F64(i + 1) + 30.0 * F64(i * i).sin())
  energies = positions + positions[..twins].map(position => position + 0.1)
  Request { ..plain(positions, energies.sorted()), previous: Previous { scale: 1.0, offset: 0.0 } }
}

// A few peaks and lines, crowded enough that they line up in many ways.
pub fn crowded(seed: u64) -> Request {
  var rng = random.new(seed)
  energies = List.filled_by(rng.between(0, 7), _ => 100.0 * rng.float()).sorted()
  tolerance = 0.2 + 12.0 * rng.float().powi(2)
  (scale, offset) = (0.1 + 3.0 * rng.float(), 100.0 * rng.float() - 50.0)

  var positions = List.filled_by(rng.between(0, 2), _ => (100.0 * rng.float() - offset) / scale)
  for energy in energies {
    error = 0.6 * tolerance * rng.normal()
    if rng.chance(0.7) and positions.size < 7 { positions.push((energy + error - offset) / scale) }
  }

  Request {
    tall: positions.sorted().map(position => Peak { position, height: 1000.0 * rng.float() }),
    lines: energies.map(energy => Line { name: "{energy}", energy, intensity: 30.0 * rng.float() }),
    tolerance,
  }
}

pub type Layout =
  | scattered
  | doublets  // Some lines have a neighbor within three tolerances.
  | comb      // The lines are almost evenly spaced.
  | echo      // The pattern of the lines occurs twice, at different scales.
  | dense     // The lines are about ten tolerances apart, so a peak often has a choice.
  | many_strays

// A spectrum of the size that detectors give, with noise, stray peaks and unseen lines. The
// tolerance is 1.
pub fn real_sized(layout: Layout, peaks: Size, seed: u64) -> Request {
  var rng = random.new(seed)
  strays = if layout == :many_strays { peaks / 3 } else { rng.between(0, 3) }
  listed = peaks - strays + rng.between(0, 12)
  top = if layout == :dense { 10.0 * F64(listed) } else { 2000.0 }
  pattern = List.filled_by(listed, i => {
    if layout == :comb { 50.0 * F64(i) + 0.3 * rng.normal() } else { top * rng.float() }
  })

  energies = pattern + match layout {
    :doublets => rng.sample(pattern, 3).map(energy => energy + 3.0 * rng.float())
    :echo => pattern.map(energy => 2000.0 + 0.8 * energy + 0.2 * rng.normal())
    :scattered | :comb | :dense | :many_strays => []
  }

  noise = 0.1 + 0.3 * rng.float()
  measured = rng.sample(pattern, peaks - strays).map(energy => energy + noise * rng.normal())
    + List.filled_by(strays, _ => 1.1 * top * rng.float())
  (scale, offset) = (0.1 + 3.0 * rng.float(), 100.0 * rng.float() - 50.0)
  Request {
    tall: measured.sorted()
      .map(energy => Peak { position: (energy - offset) / scale, height: 1000.0 * rng.float() }),
    lines: energies.sorted()
      .map(energy => Line { name: "{energy}", energy, intensity: 30.0 * rng.float() }),
    tolerance: 1.0,
  }
}

// The same spectrum from a detector whose response bows by this share of the energy that its peaks
// span. From a quarter on, it would turn back.
pub fn bent(request: Request, bow: F64, max_bow: Distance) -> Request {
  if request.tall.size < 2 { return Request { ..request, max_bow } }
  (low, high) = (request.tall[0].position, request.tall[request.tall.size - 1].position)
  (middle, half) = ((low + high) / 2.0, (high - low) / 2.0)
  share = 2.0 * bow
  peaks = request.tall.map(peak => {
    // From -1 at one end to 1 at the other, this solves straight = moved + share × (moved² - 1).
    sum = (peak.position - middle) / half + share
    moved = 2.0 * sum / (1.0 + (1.0 + 4.0 * share * sum).sqrt())
    Peak { position: middle + half * moved, height: peak.height }
  })

  Request { ..request, tall: peaks, max_bow }
}

// `max_bow` runs from far less than the tolerance to no limit, and may be less than the true bow.
pub fn crowded_and_bent(seed: u64) -> Request {
  var rng = random.new(~seed)
  max_bow = if rng.chance(0.2) { 1e9 } else { 0.05 * 1000.0.pow(rng.float()) }
  bent(crowded(seed), 0.24 * (2.0 * rng.float() - 1.0).powi(3), max_bow)
}

// For a test that's run on straight lines, and again on curves.
pub fn small(seed: Int, is_curved: Bool) -> Request {
  if is_curved { crowded_and_bent(u64(seed)) } else { crowded(u64(seed)) }
}

// `max_bow` is from 1 to 10 tolerances, and the true bow is sometimes a little more.
pub fn real_sized_and_bent(layout: Layout, peaks: Size, seed: u64) -> Request {
  var rng = random.new(~seed)
  max_bow = 1.0 + 9.0 * rng.float()
  top = if layout == :dense { 10.0 * F64(peaks) } else { 2000.0 }
  bent(real_sized(layout, peaks, seed), max_bow * (2.2 * rng.float() - 1.1) / top, max_bow)
}

// The same request, with some of its peaks faint.
pub fn dimmed(request: Request, seed: u64) -> Request {
  var rng = random.new(seed ^ 0xfa17)
  min_height = 500.0 * rng.float()
  Request {
    ..request,
    tall: request.tall.filter(peak => peak.height >= min_height),
    faint: request.tall.filter(peak => peak.height < min_height),
  }
}
