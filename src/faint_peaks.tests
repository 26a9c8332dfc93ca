// Reports on requests with peaks that are below `min_height`.
import json
import ./drift { Drift }
import ./protocol { Sent, extremes }
import ./report
import ./request { Distance, Previous, Request }
import ./samples {
  bowed_lines, bowed_peaks, curved, europium_and, monitored, steady_curve, with_faint,
}

const four: List<F64> = [100.0, 250.0, 500.0, 900.0]

// A request as it's sent, with its tall and faint peaks in one list.
fn sent_with(tall: [F64], faint: [F64], energies: [F64] = four) -> Sent {
  asked = with_faint(samples.plain(tall, energies), faint)
  Sent {
    peaks: asked.tall + asked.faint,
    lines: asked.lines,
    tolerance: 1.0,
    min_height: 10.0,
    previous: none,
  }
}

// ---- They're only listed ----

test "faint bumps get their energies, and don't spoil the verdict" {
  bumps = [300.0, 820.0, 1710.0, 2010.0, 2500.0]
  sent = Sent {
    ..sent_with([1323.9, 2346.1, 2665.3], bumps, [661.66, 1173.23, 1332.49]),
    previous: Previous { scale: 0.5, offset: 0.0 },
  }

  answer = protocol.report_for(sent)
  expect answer.status == :confirmed and answer.drift == :steady and answer.shift == 0.23609
  expect answer.unexplained.map(stray => stray.energy)
    == [149.574053, 409.670474, 854.835502, 1004.89113, 1249.981988]
  expect answer.summary
    == "The detector hasn't drifted. Named 3 of 8 peaks, with 0 strong lines missing. "
      + "Of the peaks, 5 were below min_height."

  all_tall = protocol.report_for(Sent { ..sent, min_height: each(some(0.0), none) })
  expect all_tall.doubts == [:could_be_chance] and all_tall.drift == :unknown
  expect not all_tall.summary.contains("min_height")
}

test "a peak that's just below min_height is unexplained, even right on a line" {
  var sent = sent_with(four, [])
  sent.peaks[2].height = 10.0
  expect protocol.report_for(sent).status == :confirmed
    and protocol.report_for(sent).matches.size == 4
  expect protocol.reply_to(json.encode(sent))
    == protocol.reply_to(json.encode(Sent { ..sent, min_height: none }))

  sent.peaks[2].height = 9.9
  answer = protocol.report_for(sent)
  expect answer.status == :confirmed and answer.matches.size == 3
  expect answer.unexplained == [report.Unexplained { position: 500.0, height: 9.9, energy: 500.0 }]
  expect answer.missing == [report.Missing { line: "500", energy: 500.0, position: 500.0 }]
  expect answer.summary.ends_with("Of the peaks, 1 was below min_height.")
}

test "a faint peak doesn't make up the number of matches" {
  sent = sent_with([100.0, 900.0], [250.0], [100.0, 250.0, 900.0])
  answer = protocol.report_for(Sent { ..sent, previous: Previous { scale: 1.0, offset: 0.0 } })
  expect answer.doubts == [:too_few_matches, :rival] and answer.drift == :unknown
  expect answer.matches.map(named => named.position) == [100.0, 900.0]
  expect answer.rival.map(rival => rival.matches.map(named => named.position)) == [100.0, 900.0]
}

test "a faint peak doesn't make a rival" {
  sent = sent_with(four, [500.3])
  expect protocol.report_for(sent).status == :confirmed
    and protocol.report_for(sent).matches.size == 4
  expect protocol.report_for(Sent { ..sent, min_height: none }).status == :ambiguous
}

test "if every peak is faint, there's no calibration" {
  max_bow: Distance? = each(none, some(15.0))
  answer = protocol.report_for(Sent { ..sent_with(four, []), min_height: 101.0, max_bow })
  expect answer.status == :unconfirmed and answer.doubts == [:too_few_matches]
  expect answer.calibration is none
  expect answer.unexplained
    == four.map(position => report.Unexplained { position, height: 100.0, energy: none })
  expect answer.missing
    == four.map(energy => report.Missing { line: "{energy}", energy, position: none })
}

test "a report is the one that the tall peaks would get alone, with the faint ones listed" {
  var compared = 0
  is_curved = each(false, true)
  for seed in 0..1000 {
    whole = samples.small(seed, is_curved)
    var request = samples.dimmed(whole, u64(seed))
    if report.of(whole).calibration is some(fitted) {
      curvature = fitted.curvature else 0.0
      request.previous = Previous { scale: fitted.scale, offset: fitted.offset, curvature }
    }

    (answer, alone) = (report.of(request), report.of(Request { ..request, faint: [] }))
    if not request.faint.is_empty() and alone.calibration is not none { compared += 1 }

    faint = request.faint.map(peak => report.Unexplained {
      position: peak.position,
      height: peak.height,
      energy: if alone.calibration is some(fitted)
          and fitted.energy_at(peak.position - 1e-4) < fitted.energy_at(peak.position + 1e-4) {
        fitted.energy_at(peak.position).round_to(6)
      } else {
        none
      },
    })

    unexplained = (alone.unexplained + faint).sorted_by(stray => stray.position)
    summary = alone.summary
      .replace(
        " of {request.tall.size.with_noun("peak", "peaks")},",
        " of {whole.tall.size.with_noun("peak", "peaks")},",
      )
      .replace("missing.", match faint.size {
        0 => "missing."
        1 => "missing. Of the peaks, 1 was below min_height."
        else => "missing. Of the peaks, {faint.size} were below min_height."
      })

    expect answer == report.Report { ..alone, unexplained, summary }
  }

  expect compared > 100
}

test "a report with faint peaks is finished only if more steps would change nothing" {
  seed = u64(each(0..60))
  request = samples.dimmed(samples.crowded_and_bent(seed), seed)
  whole = report.of(request)
  for steps in 0..6000 by 97 {
    if report.if_finished(request, steps) is some(answer) { expect answer == whole }
  }
}

test "a faint peak doesn't change what a search that was cut short shows" {
  set_time_limit(120s)

  // It bows by 4, so the curve is held at the limit.
  positions = List.filled_by(60, i => 50.0 * F64(i) + 30.0 + 15.0 * F64(i * i).sin())
  energies = positions.map(position => position + 4.0 * (position / 1500.0 - 1.0).powi(2))
  request = Request { ..curved(positions, energies, 2.5), tolerance: 0.5 }
  (alone, answer) =
    (report.of(request, 20_000_000), report.of(with_faint(request, [3050.0]), 20_000_000))
  expect answer.doubts.has(:search_unfinished) and answer.matches.size >= 30
  expect report.Report { ..answer, unexplained: alone.unexplained, summary: alone.summary } == alone
}

// ---- On a curve ----

test "a faint peak's energy comes from the curve" {
  energies = [100.4, 252.5, 510.0, 719.6, 932.4, 1148.4]
  sent = sent_with(samples.bowed_peaks, [900.0], energies)
  answer = protocol.report_for(Sent { ..sent, max_bow: 15.0 })
  expect answer.status == :confirmed and answer.matches.size == 5 and answer.bow == 10.0
  expect answer.unexplained == [report.Unexplained { position: 900.0, height: 5.0, energy: 932.4 }]
  expect answer.missing == [report.Missing { line: "932.4", energy: 932.4, position: 900.0 }]
}

test "a faint peak beyond the others doesn't widen the bow that's reported" {
  answer = report.of(with_faint(curved(bowed_peaks, bowed_lines, 20.5), [1530.0]))
  expect answer.status == :confirmed and answer.drift == :steady and answer.bow == 10.0
  expect answer.unexplained
    == [report.Unexplained { position: 1530.0, height: 5.0, energy: 1623.636 }]
  expect not answer.summary.contains("too small")
}

test "a faint peak beyond the others doesn't hold the curve to max_bow" {
  (faint, energy) = each((2100.0, 2276.4), (-330.0, -325.644))
  answer = report.of(with_faint(curved(bowed_peaks, bowed_lines), [faint]))
  expect answer.status == :confirmed and answer.matches.size == 5 and answer.bow == 10.0
  expect answer.unexplained == [report.Unexplained { position: faint, height: 5.0, energy }]
  expect not answer.summary.contains("max_bow")
}

test "a far faint peak doesn't spoil a curve" {
  answer = report.of(with_faint(steady_curve(30.0), [5500.0]))
  expect answer.status == :confirmed and answer.drift == :steady and answer.matches.size == 5
  expect answer.bow == 18.543576 and answer.shift == -1.609835
  expect answer.unexplained
    == [report.Unexplained { position: 5500.0, height: 5.0, energy: 2959.927943 }]
}

test "a far faint peak doesn't remove a rival" {
  energies = [122.06, 136.47, 511.0, 1274.54, 1460.82]
  request = Request {
    ..samples.plain([267.07, 1014.52, 2477.17, 2831.77], energies, 4.0),
    max_bow: 15.0,
    previous: Previous { scale: 0.5, offset: 0.0, curvature: 5.58e-6 },
  }

  answer = report.of(with_faint(request, [5061.5]))
  expect answer.status == :ambiguous and answer.drift == :unknown
  expect answer.rival.map(rival => rival.matches[0].energy) == 136.47
}

test "a faint peak has no energy beyond where the curve turns back" {
  // It turns at 1,250, or in a mirror at -1,250.
  sign = each(1.0, -1.0)
  energies = [96.0, 225.0, 400.0, 504.0, 616.0].map(y => sign * y)
  request = curved(bowed_peaks.map(x => sign * x), energies, 200.0)
  answer = report.of(with_faint(request, [sign * 1200.0, sign * 1400.0].sorted()))
  expect answer.status == :confirmed and answer.matches.size == 5 and answer.bow == sign * -100.0
  expect answer.unexplained.sorted_by(stray => stray.position.abs()).map(stray => stray.energy)
    == [some(sign * 624.0), none]
}

test "a faint peak at the end of the range gets a finite energy, if the curve rises there" {
  (positions, energies) = (extremes[each(0..4)], extremes[each(0..4)])
  (tolerance, max_bow) = (each(0.000001, 1.0, 1e9), each(0.000001, 1.0, 1e9))
  faint = each(-999_999_999.9, 999_999_999.9)
  answer = protocol.report_for(Sent {
    ..sent_with(positions.map(x => F64(x)), [faint], energies.map(y => F64(y))),
    tolerance,
    max_bow,
  })

  expect answer.matches.size + answer.unexplained.size == positions.size + 1
  fitted = answer.calibration else panic("any two peaks fit")
  curvature = fitted.curvature else panic("it's a curve")
  bump = answer.unexplained.first_where(stray => stray.position == faint) else panic("it's listed")
  expect (bump.energy is not none) == (2.0 * curvature * faint + fitted.scale > 0.0)
}

// ---- Drift ----

test "the shift isn't taken at a faint peak" {
  sent = Sent { ..sent_with(four[..3], [900.0]), previous: Previous { scale: 1.01, offset: 0.0 } }
  answer = protocol.report_for(sent)
  expect answer.status == :confirmed and answer.drift == :drifted and answer.shift == 5.0
  expect protocol.report_for(Sent { ..sent, min_height: none }).shift == 9.0
}

test "a faint peak costs a steady just where any other unexplained peak would" {
  (position, expected) = each(
    (910.0, Drift.unknown),
    (890.0, :unknown),
    (900.5, :steady),  // It's within the limit.
    (930.0, :steady),  // It's over 3% away.
  )
  request = monitored([100.0, 250.0, 500.0], [100.0, 250.0, 500.0, 900.0])
  answer = report.of(with_faint(request, [position]))
  expect report.of(request).drift == :steady
  expect answer.status == :confirmed and answer.drift == expected
  expect answer.summary.contains("900 may have moved") == (expected == :unknown)
}

test "a faint peak doesn't change which line is said to have moved" {
  request = europium_and([1422.01], [1112.08, 1408.01])
  expect report.of(request).summary.contains("1408.01 may have moved")
  expect report.of(with_faint(request, [1122.08])).summary.contains("1408.01 may have moved")
}
