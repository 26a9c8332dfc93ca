import ./calibration { Calibration }
import ./request { Amount, Distance, Line, Number, Peak, Previous }
import ./samples
import ./verdict { Doubt }

test "a remote sender is asked to pad a short request, and then gets its reply" {
  datagram = `{"id":"a","peaks":[],"lines":[],"tolerance":1}`
  reply = reply_to(datagram)
  needed = reply.size.ceil_div(3)
  expect limit_for_remote(datagram, reply)
    == `{"status":"needs_padding","id":"a","summary":"add spaces to make it ` + "{needed} bytes\"}"

  padded = datagram.pad_end(needed)
  expect limit_for_remote(padded, reply_to(padded)) == reply
  expect limit_for_remote(`{`, reply_to(`{`)) is none
}

test "any datagram gets a JSON reply, which would itself go unanswered" (datagram: List<u8>) {
  reply = reply_to(datagram)
  _ = json.parse(reply)
  expect not deserves_reply(reply)
}

pub data Sent is Json {
  peaks: List<Peak>,
  lines: List<Line>,
  tolerance: Distance,
  max_bow: Distance? = none,
  min_height: Amount? = none,
  previous: Previous?,
}

// Fails if the reply has a NaN or an infinity.
pub fn report_for(sent: Sent) -> report.Report {
  json.decode_strict<report.Report>(reply_to(json.encode(sent)), accepts_non_finite: false)
}

test "the quick try isn't the reply if it had no time to judge every reading" {
  asked = samples.twinned(14)
  sent = Sent { peaks: asked.tall, lines: asked.lines, tolerance: 1.0, previous: asked.previous }
  expect quick_reply_to(json.encode(Sent { ..sent, previous: none })) is not none
  expect quick_reply_to(json.encode(sent)) is none
  answer = report_for(sent)
  expect answer.doubts == [:rival] and answer.drift == :steady
}

pub const extremes: List<List<Number>> = [
  [0.0, 0.000001, 0.000003],
  [-1e9, 0.0, 0.000001, 1e9],
  [999_999_999.0, 999_999_999.000002, 999_999_999.5, 1e9],
  [-1e9, 1e-300, 1e9],
]

test "numbers at the ends of their ranges give a finite reply" {
  (positions, energies) = (extremes[each(0..4)], extremes[each(0..4)])
  (height, tolerance) = (each(0.0, 1e-320, 1e15), each(0.000001, 1.0, 1e9))
  answer = report_for(Sent {
    peaks: positions.map(position => Peak { position, height }),
    lines: energies.map(energy => Line { name: "x", energy, intensity: height }),
    tolerance,
    previous: Previous { scale: -1e9, offset: 1e9 },
  })

  expect answer.matches.size + answer.unexplained.size == positions.size
  expect answer.calibration is some(fitted) and fitted.scale > 0.0
  expect answer.matches.all(named => named.residual.abs() <= tolerance)
}

test "numbers at the ends of their ranges give a finite curve, which keeps within its bow and rises" {
  (positions, energies) = (extremes[each(0..4)], extremes[each(0..4)])
  (tolerance, max_bow) = (each(0.000001, 1.0, 1e9), each(0.000001, 1.0, 1e9))
  answer = report_for(Sent {
    peaks: positions.map(position => Peak { position, height: 1.0 }),
    lines: energies.map(energy => Line { name: "x", energy }),
    tolerance,
    max_bow,
    previous: Previous { scale: -1e9, offset: 1e9, curvature: 1e9 },
  })

  expect answer.matches.size + answer.unexplained.size == positions.size
  expect answer.matches.all(named => named.residual.abs() <= tolerance)
  expect not answer.doubts.has(:search_unfinished)
  expect answer.bow is some(bow) and bow.abs() <= max_bow
  fitted = answer.calibration else panic("any two peaks fit")
  curvature = fitted.curvature else panic("it's a curve")
  expect positions.all(position => 2.0 * curvature * position + fitted.scale > 0.0)
}

test "the longest reply fits in a datagram" {
  number = -0.0000012345678901234567  // No number is written with more than these 25 characters.
  expect json.encode(number).size == 25
  line = "\"".repeat(request.max_label_size)
  faint = each(0, 1, 50, request.max_peaks)
  matches = List.filled(request.max_peaks - faint, report.Match {
    position: number,
    line,
    energy: number,
    residual: number,
  })

  calibration = Calibration { scale: number, offset: number, curvature: number }
  longest = report.Report {
    status: :unconfirmed,
    id: line,
    summary: "x".repeat(700),
    doubts: Doubt.all,
    drift: :unknown,
    shift: number,
    calibration,
    bow: number,
    matches,
    unexplained: List.filled(faint, report.Unexplained {
      position: number,
      height: number,
      energy: number,
    }),
    missing: List.filled(request.max_lines - matches.size, report.Missing {
      line,
      energy: number,
      position: number,
    }),
    rival: report.Rival { calibration, matches },
  }

  expect json.encode(longest).size <= 65_507
}
