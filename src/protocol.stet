// Turns one datagram into its reply. Each is a JSON object.
import json { Json }
import ./report
import ./request { Label }

pub const max_datagram_size = 65_527  // the most that UDP can carry

type RefusalStatus = invalid

// `status` has to stay first, since that's how a datagram is recognized as a reply.
data Refusal is Json { status: RefusalStatus, id: Label?, summary: Text }

// Replies and other protocols' traffic go unanswered. Otherwise one forged datagram could set two
// servers refusing each other's refusals forever.
pub fn deserves_reply(datagram: [u8]) -> Bool {
  datagram.trim_start().starts_with(`{`) and not datagram.starts_with(`{"status":`)
}

pub fn reply_to(datagram: [u8]) -> Text {
  asked = request.decode(datagram) catch e { return refusal(datagram, :invalid, e.reason) }
  json.encode(report.of(asked))
}

fn refusal(datagram: [u8], status: RefusalStatus, summary: Str) -> Text {
  json.encode(Refusal { status, id: request.id_in(datagram), summary })
}
