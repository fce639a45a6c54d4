// The messages between a console and the server. Each is one JSON object in one datagram.
import json { Json }
import time
import ./answer { Answer }
import ./observatory { Observatory }
import ./pick { DateOutOfRange, OffsetOutOfField, Pick }

pub const max_request_size = 65_535  // No datagram is larger, so none is dropped for its size.

// The console chooses this, which is any short JSON value, and the reply repeats it.
type RequestId = json.RawJson where it.text().size <= 100

data Request is Json { id: RequestId, token: Text, pick: Pick }

// A console that has no token yet may put anything in its place.
data Envelope is Json { id: RequestId, token: json.RawJson?, pick: json.RawJson }

fn Envelope.token_text(self) -> Text? { json.try_decode<Text>((try @token).text()) }

data Challenge is Json { id: RequestId, token: Text }

data Refusal is Json { id: RequestId, error: Text }

data Reply is Json { id: RequestId, answer: Answer }

// Returns none if the datagram isn't a request, and then it gets no reply. No reply has a "pick",
// so two servers can't be tricked into answering each other forever.
fn open_envelope(datagram: [u8]) -> Envelope? { json.try_decode<Envelope>(try datagram.utf8()) }

// An error can quote a name from the request, which may be of any length.
const max_error_size = 200

fn refuse(id: RequestId, error: Str) -> Text {
  json.encode(Refusal { id, error: error.first_bytes(max_error_size) })
}

fn answer_request(
  id: RequestId,
  datagram: [u8],
  observatory: Observatory,
  today: time.Date,
) -> Text {
  // A valid request is sent the observatory's answer to its own pick.
  claim if json.decode_strict<Request>(datagram, accepts_non_finite: false) returns sent {
    if observatory.answer(sent.pick, today) returns due {
      result == json.encode(Reply { id, answer: due })
    }
  }

  request = json.decode_strict<Request>(datagram, accepts_non_finite: false) catch e {
    return refuse(id, "{e.path}: {e.reason}")
  }

  answer = observatory.answer(request.pick, today) catch e {
    return refuse(id, match e {
      DateOutOfRange(_) => "pick.date: must be in the years 1950 to 2100"
      OffsetOutOfField(offset) =>
        "pick.offsets[{offset.index}]: must be within field_radius of the origin"
    })
  }

  json.encode(Reply { id, answer })
}

// `token` is the one for the sender's address.
pub fn reply_to(datagram: [u8], token: Str, observatory: Observatory, today: time.Date) -> Text? {
  // Whoever lacks the token is never sent more than they sent.
  claim if result is some(reply) and reply.size > datagram.size {
    open_envelope(datagram) is some(sent) and sent.token_text() is some(given) and given == token
  }

  // Whoever has it always gets a reply, under their own id.
  claim if open_envelope(datagram) is some(sent) and sent.token_text() == token {
    result == answer_request(sent.id, datagram, observatory, today)
  }

  envelope = try open_envelope(datagram)
  if envelope.token_text() == token {
    return answer_request(envelope.id, datagram, observatory, today)
  }

  challenge = json.encode(Challenge { id: envelope.id, token })
  if challenge.size <= datagram.size { challenge } else { none }
}

// Returns the memory for the datagram's pick, in bytes, or 0 if `reply_to` won't work one out.
pub fn memory_needed(
  datagram: [u8],
  token: Str,
  observatory: Observatory,
  today: time.Date,
) -> Size {
  request = json.decode_strict<Request>(datagram, accepts_non_finite: false) catch _ { return 0 }
  if request.token == token { observatory.memory_needed(request.pick, today) } else { 0 }
}
