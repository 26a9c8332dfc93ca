// These tests run the real main on a simulated network and clock.
import server/scenarios { checkpoint, send_sigterm, udp_connect_to, write_bytes }

with scenarios

fn with_server(scenario: fn()) {
  scenarios.run(main, settings: ["--listen", "127.0.0.1:8090"], scenario)
}

// Returns the reply, or nothing if none comes within a second.
fn send(client: Str, datagram: Str) -> Text {
  udp_connect_to(client, 8090)
  write_bytes(client, datagram, 1s).bytes().utf8_lossy()
}

const lone_peak = `{"id":"a","peaks":[{"position":5,"height":9}],"lines":[],"tolerance":1}`

test "a request is answered under its id" {
  with_server(() => {
    expect send("monitor", lone_peak).starts_with(`{"status":"unconfirmed","id":"a",`)
  })
}

test "an invalid request is told why, and the server carries on" {
  with_server(() => {
    expect send("monitor", `{"id":"b","peaks":[],"lines":[]}`)
      == `{"status":"invalid","id":"b","summary":"\"tolerance\": is needed"}`
    expect send("monitor", `{"peaks":[`).starts_with(`{"status":"invalid","summary":`)
    expect send("monitor", lone_peak).starts_with(`{"status":"unconfirmed"`)
  })
}

test "neither a reply nor another protocol's datagram is answered" {
  with_server(() => {
    expect send("monitor", send("monitor", each(lone_peak, `{}`))) == ""
    expect send("monitor", "GET / HTTP/1.1") == ""
  })
}

test "the server stops promptly when it's told to" {
  with_server(() => {
    _ = send("monitor", lone_peak)
    since = checkpoint()
    send_sigterm()
    expect since.exit_codes() == [0] and checkpoint().at - since.at < 1000
  })
}
