// peaks --listen HOST:PORT
//
// A UDP server that matches a detector's peaks to reference energies. It keeps no state, so a
// client that gets no reply can just send its request again.

import addr
import cli
import cores
import io
import net
import serving
import tasks
import ./protocol

// `answer` is the only code that sends, so its limit covers the whole server.
claim never uses Udp.reply except [answer]
claim never uses network except [net.listen_udp, LocalPort.of_socket, Udp.receive, Udp.reply]

// The longest searches take a few seconds, so this leaves time for one to wait its turn.
const reply_deadline = 10s

data Datagram { sender: net.Peer, bytes: List<u8> }

fn next_datagram(socket: net.Socket) -> tasks.Next<Datagram> {
  var bytes = List<u8>()
  match Udp.receive(socket, edit bytes, protocol.max_datagram_size) {
    :ok(_, sender) => :ok(Datagram { sender, bytes })
    :refused | :timed_out => :not_yet
    :closed | :canceled | :malformed => :done
  }
}

// Long searches queue for the helper threads, so that ordinary requests don't wait behind them.
fn slow_reply_to(request: [u8]) -> Text {
  reply = tasks.limit_waits(reply_deadline, () => cores.compute(() => protocol.reply_to(request)))
  reply else protocol.busy_reply_to(request)
}

// Only 127.0.0.0/8 and ::1 count. `Addr.scope` won't do, since it also takes the 6to4 and NAT64
// forms of 127.0.0.1 for loopback, and another machine can send from those.
fn is_on_this_machine(sender: addr.Endpoint?) -> Bool {
  claim result == match sender?.address {
    some(:v4(number)) => number >> 24 == 127
    some(:v6(high, low)) => high == 0 and (low == 1 or low >> 24 == 0xffff_7f)
    none => false
  }

  sender is some(endpoint)
    and endpoint.address.unmapped() is :v4(0x7f00_0000..=0x7fff_ffff) | :v6(0, 1)
}

fn answer(socket: net.Socket, datagram: Datagram) {
  claim Udp.reply.calls.size <= 1
  claim before Udp.reply(_, to, bytes) {
    to == datagram.sender
      and (is_on_this_machine(to.endpoint()) or bytes.size <= 3 * datagram.bytes.size)
  }

  claim if datagram.bytes.starts_with(`{"status":`) { Udp.reply never called }
  claim if datagram.bytes.trim_start().starts_with(`{`)
      and not datagram.bytes.starts_with(`{"status":`)
      and is_on_this_machine(datagram.sender.endpoint()) {
    Udp.reply called
  }

  if not protocol.deserves_reply(datagram.bytes) { return }

  reply = protocol.quick_reply_to(datagram.bytes) else slow_reply_to(datagram.bytes)

  allowed = if is_on_this_machine(datagram.sender.endpoint()) {
    reply
  } else {
    protocol.limit_for_remote(datagram.bytes, reply) else return
  }

  // To the client, a reply that can't be sent is like one that's lost on the way.
  _ = Udp.reply(socket, datagram.sender, allowed)
}

// Returns true if it was canceled, and false if the socket failed.
fn serve(socket: net.Socket) -> Bool {
  tasks.workers<Datagram>(
    limits: tasks.request_limits,
    () => next_datagram(socket),
    datagram => answer(socket, datagram),
  )
  tasks.is_canceled()
}

data Options is cli.Cli {
  listen: net.Address,  // where to receive requests, such as 127.0.0.1:6610
}

// The exit code is 2 for a bad option, and 1 for any other failure.
fn main() -> u8 {
  Options { listen: address } = cli.read<Options>("peaks") catch e { return cli.report(e) }
  _serving = serving.begin()
  socket = net.listen_udp(address.host, address.port)
  port = LocalPort.of_socket(socket) else panic("a socket that's listening has a port")
  Console.line("listening on {address.line_with_port(port)}")
  was_told_to_stop = tasks.cancel_when(() => serve(socket), () => { _ = Signal.wait_for_term() })
  if was_told_to_stop { 0 } else { io.report(1, "peaks: the socket failed") }
}
