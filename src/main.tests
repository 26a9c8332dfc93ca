// These tests run the real main on a simulated network and clock.
import fake_net
import json
import tasks
import server/scenarios { checkpoint, send_sigterm, udp_connect_to, write_bytes }
import ./samples

with scenarios

fn with_server(scenario: fn()) {
  scenarios.run(main, settings: ["--listen", "127.0.0.1:8090"], scenario)
}

// Returns the reply, or nothing if none comes within a second.
fn send(client: Str, datagram: Str) -> Text {
  udp_connect_to(client, 8090)
  write_bytes(client, datagram, 1s).bytes().utf8_lossy()
}

const lone_peak = `{"id":"a","peaks":[{"position":5,"height":9}],"lines":[],"tolerance":1}`

test "a request is answered under its id" {
  with_server(() => {
    expect send("monitor", lone_peak).starts_with(`{"status":"unconfirmed","id":"a",`)
  })
}

// At half a keV to a channel, from 2 keV, with one stray peak. Neither list is in order. One of the
// unseen lines is just strong by default, and one is just too faint.
fn sources_datagram(optional_fields: Str) -> Text {
  peaks = [
    `{"position":2660,"height":3}`,
    `{"position":1320,"height":9}`,
    `{"position":2918,"height":1}`,
    `{"position":2340,"height":4}`,
  ]
  lines = [
    `{"name":"Co-60 a","energy":1172}`,
    `{"name":"Ba-133","energy":356,"intensity":10}`,
    `{"name":"Co-60 b","energy":1332}`,
    `{"name":"Am-241","energy":60,"intensity":9.99}`,
    `{"name":"Cs-137","energy":662}`,
  ]
  `{"peaks":[`
    + peaks.join(",")
    + `],"lines":[`
    + lines.join(",")
    + `],"tolerance":1`
    + optional_fields
    + "}"
}

test "a request may begin with whitespace" {
  with_server(() => {
    expect send("monitor", " \t\r\n" + lone_peak) == protocol.reply_to(lone_peak)
  })
}

test "every field of a request reaches the reply, under the names that README.md gives" {
  fields =
    `,"id":"run 7","strong_intensity":5,"previous":{"scale":0.5,"offset":2.5,"max_shift":0.25}`
  with_server(() => {
    expect send("monitor", sources_datagram(fields))
      == `{"status":"confirmed","id":"run 7",`
        + `"summary":"The detector has drifted. Named 3 of 4 peaks, with 2 strong lines missing.",`
        + `"doubts":[],"drift":"drifted","shift":0.5,"calibration":{"scale":0.5,"offset":2},`
        + `"matches":[{"position":1320,"line":"Cs-137","energy":662,"residual":0},`
        + `{"position":2340,"line":"Co-60 a","energy":1172,"residual":0},`
        + `{"position":2660,"line":"Co-60 b","energy":1332,"residual":0}],`
        + `"unexplained":[{"position":2918,"height":1,"energy":1461}],`
        + `"missing":[{"line":"Am-241","energy":60,"position":116},`
        + `{"line":"Ba-133","energy":356,"position":708}]}`
  })
}

fn bowed_datagram(optional_fields: Str) -> Text {
  peaks = samples.bowed_peaks.map(position => `{"height":100,"position":` + "{position}}")
  lines = samples.bowed_lines.map(energy => `{"name":"x","energy":` + "{energy}}")
  `{"tolerance":1,"peaks":[`
    + peaks.join(",")
    + `],"lines":[`
    + lines.join(",")
    + "]"
    + optional_fields
    + "}"
}

test "a curved calibration can be sent back as the previous one" {
  with_server(() => {
    first = json.parse(send("monitor", bowed_datagram(`,"max_bow":15`)))
    expect first.at("bow").float() == 10.0
    expect first.at("calibration").at("curvature").float().is_near(0.00004, 1e-15)

    previous = `,"previous":` + first.at("calibration").json()
    second = send("monitor", bowed_datagram(`,"max_bow":15` + previous))
    expect second.starts_with(`{"status":"confirmed"`)
      and second.contains(`"drift":"steady","shift":0,`)

    straight = send("monitor", bowed_datagram(previous))
    expect not straight.contains("curvature") and not straight.contains("bow")
    expect send("monitor", bowed_datagram(`,"max_bow":0`)).starts_with(`{"status":"invalid"`)
  })
}

test "the limit on drift is the tolerance, unless the request gives another" {
  (rest, drift) = each(
    (`"offset":2.999`, "steady"),
    (`"offset":3.001`, "drifted"),
    (`"offset":0.999`, "drifted"),
    (`"offset":6.999,"max_shift":5`, "steady"),
    (`"offset":7.001,"max_shift":5`, "drifted"),
  )
  with_server(() => {
    reply = send("monitor", sources_datagram(`,"previous":{"scale":0.5,` + rest + "}"))
    expect json.parse(reply).at("drift").as_text() == drift
  })
}

test "by default a line is strong from 10 up, and nothing is said about drift" {
  with_server(() => {
    reply = send("monitor", sources_datagram(""))
    expect reply.ends_with(`"missing":[{"line":"Ba-133","energy":356,"position":708}]}`)
    expect not reply.contains("drift") and not reply.contains("shift")
  })
}

test "an invalid request is told why, and the server carries on" {
  with_server(() => {
    expect send("monitor", `{"id":"b","peaks":[],"lines":[]}`)
      == `{"status":"invalid","id":"b","summary":"\"tolerance\": is needed"}`
    expect send("monitor", `{"peaks":[`).starts_with(`{"status":"invalid","summary":`)
    expect send("monitor", lone_peak).starts_with(`{"status":"unconfirmed"`)
  })
}

test "neither a reply nor another protocol's datagram is answered" {
  with_server(() => {
    expect send("monitor", send("monitor", each(lone_peak, `{}`))) == ""
    expect send("monitor", "GET / HTTP/1.1") == ""
  })
}

test "the server stops promptly when it's told to" {
  with_server(() => {
    _ = send("monitor", lone_peak)
    since = checkpoint()
    send_sigterm()
    expect since.exit_codes() == [0] and checkpoint().at - since.at < 1000
  })
}

// Its peaks are at `scale` units of energy to a channel. With 60 of them, it needs a long search.
fn spectrum(id: Str, size: Size, scale: F64) -> Text {
  energies = List.filled_by(3 * size, i => 100.0 + 20.0 * F64(i) + 9.0 * F64(i * i).sin())
  peaks = energies[..size].map(energy => `{"height":1,"position":` + "{energy / scale}}")
  lines = energies.map(energy => `{"name":"x","energy":` + "{energy}}")
  `{"tolerance":0.2,"id":"`
    + id
    + `","peaks":[`
    + peaks.join(",")
    + `],"lines":[`
    + lines.join(",")
    + "]}"
}

test "clients that ask at once each get their own answer, whether it's quick or slow" {
  requests = [spectrum("a", 6, 0.5), spectrum("b", 60, 2.0), spectrum("c", 8, 4.0)]
  expect requests.map(request => protocol.quick_reply_to(request) is none) == [false, true, false]
  expected = requests.map(request => protocol.reply_to(request))
  expect expected.all(reply => reply.starts_with(`{"status":"confirmed"`))
  with_server(() => {
    replies = simulate(only: [], () => tasks.map_index(3, i => send("client-{i}", requests[i])))
    expect replies == expected
  })
}

test "a long search that's out of time gets `busy`, under its id" {
  expect tasks.limit_waits(0s, () => slow_reply_to(lone_peak))
    == `{"status":"busy","id":"a","summary":"too much work is waiting, so try again later"}`
}

test "only a loopback sender is exempt from the limit on a reply's size" {
  expect is_on_this_machine(
    addr.Endpoint.read(each("127.0.0.1:9", "127.255.255.255:9", "[::1]:9", "[::ffff:127.0.0.1]:9"))
  )
  expect not is_on_this_machine(
    addr.Endpoint.read(
      each("10.0.0.1:9", "126.255.255.255:9", "128.0.0.0:9", "[::2]:9", "[2001:db8::1]:9")
    )
  )
  expect not is_on_this_machine(none)
  with_server(() => {
    expect send("monitor", `{`).starts_with(`{"status":"invalid"`)
  })
}

// Sends from a socket at `address`, since a scene's own clients are all on this machine. Returns
// what the server sent back, because the simulated network can't deliver to a remote IPv6 address.
fn send_from(address: Str, datagram: Str) -> List<Text> {
  fake_net.at(address)
  :ok(socket) = Udp.connect("127.0.0.1", 8090) else panic("the server is listening")
  earlier = Udp.reply.calls.size
  expect Udp.write(socket, datagram) is :sent
  scenarios.wait(1s)
  Udp.reply.calls[earlier..].map(call => call.args.bytes.utf8_lossy())
}

test "a remote sender gets at most three times what it sent, and its reply once it has padded" {
  // The last two are the 6to4 and NAT64 addresses for 127.0.0.1, which come from other machines.
  address = each("10.0.0.1", "2001:db8::1", "2002:7f00:1::1", "64:ff9b::7f00:1")
  whole = protocol.reply_to(lone_peak)
  needed = whole.size.ceil_div(3)
  scenarios.run(main, settings: ["--listen", "[::]:8090"], () => {
    expect send_from("127.0.0.1", lone_peak) == [whole]
    expect send_from(address, `{`) == []
    expect send_from(address, lone_peak.pad_end(needed - 1)) == [
      `{"status":"needs_padding","id":"a","summary":"add spaces to make it ` + "{needed} bytes\"}",
    ]
    expect send_from(address, lone_peak.pad_end(needed)) == [whole]
  })
}

// This one is short, so that the simulation can try many orders.
test "small requests that arrive at once aren't mixed up" {
  requests = [lone_peak, spectrum("b", 3, 0.5), `{"id":"c"}`]
  expected = requests.map(request => protocol.reply_to(request))
  with_server(() => {
    replies = simulate(only: [], () => tasks.map_index(3, i => send("client-{i}", requests[i])))
    expect replies == expected
  })
}
