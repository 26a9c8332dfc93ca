// Turns one datagram into its reply. Each is a JSON object.
import json { Json }
import ./inquiry
import ./report
import ./request { Label }

pub const max_datagram_size = 65_527  // the most that UDP can carry
const quick_steps = 1_000_000
const max_amplification = 3  // as in QUIC

type RefusalStatus = invalid | busy | needs_padding

// `status` has to stay first, since that's how a datagram is recognized as a reply.
data Refusal is Json { status: RefusalStatus, id: Label?, summary: Text }

// Replies and other protocols' traffic go unanswered. Otherwise one forged datagram could set two
// servers refusing each other's refusals forever.
pub fn deserves_reply(datagram: [u8]) -> Bool {
  datagram.trim_start().starts_with(`{`) and not datagram.starts_with(`{"status":`)
}

pub fn reply_to(datagram: [u8]) -> Text {
  claim if request.decode(datagram) returns asked { json.spells(result, report.of(asked)) }

  asked = request.decode(datagram) catch e { return refusal(datagram, :invalid, e.reason) }
  json.encode(report.of(asked))
}

// Returns the same as `reply_to`, or none if that would take more than a few milliseconds.
pub fn quick_reply_to(datagram: [u8]) -> Text? {
  claim if request.decode(datagram) returns asked and result is some(reply) {
    json.spells(reply, report.of(asked, quick_steps))
      and not report.of(asked, quick_steps).doubts.has(:search_unfinished)
      and inquiry.of(asked, quick_steps).is_finished()
  }

  asked = request.decode(datagram) catch e { return refusal(datagram, :invalid, e.reason) }
  json.encode(try report.if_finished(asked, quick_steps))
}

pub fn busy_reply_to(datagram: [u8]) -> Text {
  refusal(datagram, :busy, "too much work is waiting, so try again later")
}

// A sender on another machine may be forged, so that our replies flood someone else. So it never
// gets much more than it sent, and is asked for a longer request if that's what the reply needs.
pub fn limit_for_remote(datagram: [u8], take reply: Text) -> Text? {
  claim if result is some(sent) { sent.size <= 3 * datagram.size }
  claim if reply.size <= 3 * datagram.size { result == reply }

  allowance = max_amplification * datagram.size
  if reply.size <= allowance { return reply }
  needed = reply.size.ceil_div(max_amplification)
  request_for_more = refusal(datagram, :needs_padding, "add spaces to make it {needed} bytes")
  if request_for_more.size <= allowance { request_for_more } else { none }
}

fn refusal(datagram: [u8], status: RefusalStatus, summary: Str) -> Text {
  json.encode(Refusal { status, id: request.id_in(datagram), summary })
}
