// The answer to a valid request.
import json { Json }
import ./request { Label, Peak, Request }

pub type Status = unconfirmed

// `status` has to stay first, since that's how a datagram is recognized as a reply.
pub data Report is Json { status: Status, id: Label?, unexplained: List<Peak> }

pub fn of(request: Request) -> Report {
  Report { status: :unconfirmed, id: request.id, unexplained: request.peaks }
}
