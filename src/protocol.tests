import ./calibration { Calibration }
import ./request { Amount, Line, Number, Peak, Previous, Distance }
import ./samples
import ./verdict { Doubt }

test "a remote sender is asked to pad a short request, and then gets its reply" {
  datagram = `{"id":"a","peaks":[],"lines":[],"tolerance":1}`
  reply = reply_to(datagram)
  needed = reply.size.ceil_div(3)
  expect limit_for_remote(datagram, reply)
    == `{"status":"needs_padding","id":"a","summary":"add spaces to make it ` + "{needed} bytes\"}"

  padded = datagram.pad_end(needed)
  expect limit_for_remote(padded, reply_to(padded)) == reply
  expect limit_for_remote(`{`, reply_to(`{`)) is none
}

test "any datagram gets a JSON reply, which would itself go unanswered" (datagram: List<u8>) {
  reply = reply_to(datagram)
  _ = json.parse(reply)
  expect not deserves_reply(reply)
}

data Sent is Json {
  peaks: List<Peak>,
  lines: List<Line>,
  tolerance: Distance,
  max_bow: Distance? = none,
  min_height: Amount? = none,
  previous: Previous?,
}

// Fails if the reply has a NaN or an infinity.
fn report_for(sent: Sent) -> report.Report {
  json.decode_strict<report.Report>(reply_to(json.encode(sent)), accepts_non_finite: false)
}

test "the quick try isn't the reply if it had no time to judge every reading" {
  asked = samples.twinned(14)
  sent = Sent { peaks: asked.tall, lines: asked.lines, tolerance: 1.0, previous: asked.previous }
  expect quick_reply_to(json.encode(Sent { ..sent, previous: none })) is not none
  expect quick_reply_to(json.encode(sent)) is none
  answer = report_for(sent)
  expect answer.doubts == [:rival] and answer.drift == :steady
}

const extremes: List<List<Number>> = [
  [0.0, 0.000001, 0.000003],
  [-1e9, 0.0, 0.000001, 1e9],
  [999_999_999.0, 999_999_999.000002, 999_999_999.5, 1e9],
  [-1e9, 1e-300, 1e9],
]

test "numbers at the ends of their ranges give a finite reply" {
  (positions, energies) = (extremes[each(0..4)], extremes[each(0..4)])
  (height, tolerance) = (each(0.0, 1e-320, 1e15), each(0.000001, 1.0, 1e9))
  answer = report_for(Sent {
    peaks: positions.map(position => Peak { position, height }),
    lines: energies.map(energy => Line { name: "x", energy, intensity: height }),
    tolerance,
    previous: Previous { scale: -1e9, offset: 1e9 },
  })

  expect answer.matches.size + answer.unexplained.size == positions.size
  expect answer.calibration is some(fitted) and fitted.scale > 0.0
  expect answer.matches.all(named => named.residual.abs() <= tolerance)
}

test "numbers at the ends of their ranges give a finite curve, which keeps within its bow and rises" {
  (positions, energies) = (extremes[each(0..4)], extremes[each(0..4)])
  (tolerance, max_bow) = (each(0.000001, 1.0, 1e9), each(0.000001, 1.0, 1e9))
  answer = report_for(Sent {
    peaks: positions.map(position => Peak { position, height: 1.0 }),
    lines: energies.map(energy => Line { name: "x", energy }),
    tolerance,
    max_bow,
    previous: Previous { scale: -1e9, offset: 1e9, curvature: 1e9 },
  })

  expect answer.matches.size + answer.unexplained.size == positions.size
  expect answer.matches.all(named => named.residual.abs() <= tolerance)
  expect not answer.doubts.has(:search_unfinished)
  expect answer.bow is some(bow) and bow.abs() <= max_bow
  fitted = answer.calibration else panic("any two peaks fit")
  curvature = fitted.curvature else panic("it's a curve")
  expect positions.all(position => 2.0 * curvature * position + fitted.scale > 0.0)
}

test "the longest reply fits in a datagram" {
  number = -0.0000012345678901234567  // No number is written with more than these 25 characters.
  expect json.encode(number).size == 25
  line = "\"".repeat(request.max_label_size)
  faint = each(0, 1, 50, request.max_peaks)
  matches = List.filled(request.max_peaks - faint, report.Match {
    position: number,
    line,
    energy: number,
    residual: number,
  })

  calibration = Calibration { scale: number, offset: number, curvature: number }
  longest = report.Report {
    status: :unconfirmed,
    id: line,
    summary: "x".repeat(700),
    doubts: Doubt.all,
    drift: :unknown,
    shift: number,
    calibration,
    bow: number,
    matches,
    unexplained: List.filled(faint, report.Unexplained {
      position: number,
      height: number,
      energy: number,
    }),
    missing: List.filled(request.max_lines - matches.size, report.Missing {
      line,
      energy: number,
      position: number,
    }),
    rival: report.Rival { calibration, matches },
  }

  expect json.encode(longest).size <= 65_507
}

const four: List<F64> = [100.0, 250.0, 500.0, 900.0]

// A request as it's sent, with its tall and faint peaks in one list.
fn sent_with(tall: [F64], faint: [F64], energies: [F64] = four) -> Sent {
  asked = samples.with_faint(samples.plain(tall, energies), faint)
  Sent {
    peaks: asked.tall + asked.faint,
    lines: asked.lines,
    tolerance: 1.0,
    min_height: 10.0,
    previous: none,
  }
}

test "faint bumps get their energies, and don't spoil the verdict" {
  bumps = [300.0, 820.0, 1710.0, 2010.0, 2500.0]
  sent = Sent {
    ..sent_with([1323.9, 2346.1, 2665.3], bumps, [661.66, 1173.23, 1332.49]),
    previous: Previous { scale: 0.5, offset: 0.0 },
  }

  answer = report_for(sent)
  expect answer.status == :confirmed and answer.drift == :steady and answer.shift == 0.23609
  expect answer.unexplained.map(stray => stray.energy)
    == [149.574053, 409.670474, 854.835502, 1004.89113, 1249.981988]
  expect answer.summary
    == "The detector hasn't drifted. Named 3 of 8 peaks, with 0 strong lines missing. "
      + "Of the peaks, 5 were below min_height."

  all_tall = report_for(Sent { ..sent, min_height: each(some(0.0), none) })
  expect all_tall.doubts == [:could_be_chance] and all_tall.drift == :unknown
  expect not all_tall.summary.contains("min_height")
}

test "a peak that's just below min_height is unexplained, even right on a line" {
  var sent = sent_with(four, [])
  sent.peaks[2].height = 10.0
  expect report_for(sent).status == :confirmed and report_for(sent).matches.size == 4
  expect reply_to(json.encode(sent)) == reply_to(json.encode(Sent { ..sent, min_height: none }))

  sent.peaks[2].height = 9.9
  answer = report_for(sent)
  expect answer.status == :confirmed and answer.matches.size == 3
  expect answer.unexplained == [report.Unexplained { position: 500.0, height: 9.9, energy: 500.0 }]
  expect answer.missing == [report.Missing { line: "500", energy: 500.0, position: 500.0 }]
  expect answer.summary.ends_with("Of the peaks, 1 was below min_height.")
}

test "a faint peak doesn't make up the number of matches" {
  sent = sent_with([100.0, 900.0], [250.0], [100.0, 250.0, 900.0])
  answer = report_for(Sent { ..sent, previous: Previous { scale: 1.0, offset: 0.0 } })
  expect answer.doubts == [:too_few_matches, :rival] and answer.drift == :unknown
  expect answer.matches.map(named => named.position) == [100.0, 900.0]
  expect answer.rival.map(rival => rival.matches.map(named => named.position)) == [100.0, 900.0]
}

test "a faint peak doesn't make a rival" {
  sent = sent_with(four, [500.3])
  expect report_for(sent).status == :confirmed and report_for(sent).matches.size == 4
  expect report_for(Sent { ..sent, min_height: none }).status == :ambiguous
}

test "the shift isn't taken at a faint peak" {
  sent = Sent { ..sent_with(four[..3], [900.0]), previous: Previous { scale: 1.01, offset: 0.0 } }
  answer = report_for(sent)
  expect answer.status == :confirmed and answer.drift == :drifted and answer.shift == 5.0
  expect report_for(Sent { ..sent, min_height: none }).shift == 9.0
}

test "a faint peak's energy comes from the curve" {
  energies = [100.4, 252.5, 510.0, 719.6, 932.4, 1148.4]
  sent = sent_with(samples.bowed_peaks, [900.0], energies)
  answer = report_for(Sent { ..sent, max_bow: 15.0 })
  expect answer.status == :confirmed and answer.matches.size == 5 and answer.bow == 10.0
  expect answer.unexplained == [report.Unexplained { position: 900.0, height: 5.0, energy: 932.4 }]
  expect answer.missing == [report.Missing { line: "932.4", energy: 932.4, position: 900.0 }]
}

test "if every peak is faint, there's no calibration" {
  max_bow: Distance? = each(none, some(15.0))
  answer = report_for(Sent { ..sent_with(four, []), min_height: 101.0, max_bow })
  expect answer.status == :unconfirmed and answer.doubts == [:too_few_matches]
  expect answer.calibration is none
  expect answer.unexplained
    == four.map(position => report.Unexplained { position, height: 100.0, energy: none })
  expect answer.missing
    == four.map(energy => report.Missing { line: "{energy}", energy, position: none })
}

test "a faint peak at the end of the range gets a finite energy, if the curve rises there" {
  (positions, energies) = (extremes[each(0..4)], extremes[each(0..4)])
  (tolerance, max_bow) = (each(0.000001, 1.0, 1e9), each(0.000001, 1.0, 1e9))
  faint = each(-999_999_999.9, 999_999_999.9)
  answer = report_for(Sent {
    ..sent_with(positions.map(x => F64(x)), [faint], energies.map(y => F64(y))),
    tolerance,
    max_bow,
  })

  expect answer.matches.size + answer.unexplained.size == positions.size + 1
  fitted = answer.calibration else panic("any two peaks fit")
  curvature = fitted.curvature else panic("it's a curve")
  bump = answer.unexplained.first_where(stray => stray.position == faint) else panic("it's listed")
  expect (bump.energy is not none) == (2.0 * curvature * faint + fitted.scale > 0.0)
}
