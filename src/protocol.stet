// The messages between a console and the server. Each is one JSON object in one datagram.
import json { Json }

pub const max_request_size = 65_535  // No datagram is larger, so none is dropped for its size.

// The console chooses this, and the reply repeats it.
pub type RequestId = Text where 1 <= it.size <= 64

type RightAscension = F64 where 0.0 <= it <= 360.0
type Declination = F64 where -90.0 <= it <= 90.0
type Turn = F64 where -360.0 <= it <= 360.0

// Angles are in degrees.
pub data Pick is Json { ra: RightAscension, dec: Declination, angle: Turn, rotation: Turn }

pub data Request is Json { id: RequestId, pick: Pick }

data Envelope is Json { id: RequestId, pick: json.RawJson }

data Refusal is Json { id: RequestId, error: Text }

data Answer is Json { id: RequestId, candidates: List<Text> }

// Returns none if the datagram isn't a request, and then it gets no reply. No reply has a "pick",
// so two servers can't be tricked into answering each other forever.
fn request_id(datagram: [u8]) -> RequestId? {
  envelope = json.decode<Envelope>(datagram) catch _ { return none }
  envelope.id
}

// An error can quote a name from the request, which may be of any length.
const max_error_size = 200

pub fn reply_to(datagram: [u8]) -> Text? {
  id = try request_id(datagram)
  _ = json.decode_strict<Request>(datagram, accepts_non_finite: false) catch e {
    return json.encode(Refusal { id, error: "{e.path}: {e.reason}".first_bytes(max_error_size) })
  }

  json.encode(Answer { id, candidates: [] })
}
