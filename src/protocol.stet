// The messages between a console and the server. Each is one JSON object in one datagram.
import json { Json }
import time
import ./answer { Answer }
import ./observatory { Observatory }
import ./pick { CheckedPick, DateOutOfRange, OffsetOutOfField, Pick }

pub const max_request_size = 65_535  // No datagram is larger, so none is dropped for its size.

// The console chooses this, which is any short JSON value, and the reply repeats it.
type RequestId = json.RawJson where it.text().size <= 100

data Request is Json { id: RequestId, token: Text, pick: Pick }

// A console that has no token yet may put anything in its place.
data Envelope is Json { id: RequestId, token: json.RawJson?, pick: json.RawJson }

fn Envelope.token_text(self) -> Text? { json.try_decode<Text>((try @token).text()) }

data Challenge is Json { id: RequestId, token: Text }

data Refusal is Json { id: RequestId, error: Text }

data Reply is Json { id: RequestId, answer: Answer }

// Returns none if the datagram isn't a request, and then it gets no reply. No reply has a "pick",
// so two servers can't be tricked into answering each other forever.
fn open_envelope(datagram: [u8]) -> Envelope? { json.try_decode<Envelope>(try datagram.utf8()) }

// An error can quote a name from the request, which may be of any length.
const max_error_size = 200

// A request that has the right token and nothing wrong with it.
pub type Accepted { id: RequestId, pub readonly checked: CheckedPick }

// What to do about a datagram. Only working out a pick takes much time or memory.
pub type Action = ignore | send(Text) | work_out(Accepted)

fn refuse(id: RequestId, error: Str) -> Action {
  :send(json.encode(Refusal { id, error: error.first_bytes(max_error_size) }))
}

fn read_request(
  id: RequestId,
  datagram: [u8],
  observatory: Observatory,
  today: time.Date,
) -> Action {
  claim result is not :ignore

  // A valid request is accepted, with its own pick.
  claim if json.decode_strict<Request>(datagram, accepts_non_finite: false) returns sent {
    if sent.pick.check(observatory.instrument.arm, today) returns due {
      result is :work_out(accepted) and identical(accepted, Accepted { id, checked: due })
    }
  }

  request = json.decode_strict<Request>(datagram, accepts_non_finite: false) catch e {
    return refuse(id, "{e.path}: {e.reason}")
  }

  checked = request.pick.check(observatory.instrument.arm, today) catch e {
    return refuse(id, match e {
      DateOutOfRange(_) => "pick.date: must be in the years 1950 to 2100"
      OffsetOutOfField(offset) =>
        "pick.offsets[{offset.index}]: must be within field_radius of the origin"
    })
  }

  :work_out(Accepted { id, checked })
}

// `token` is the one for the sender's address.
pub fn read(datagram: [u8], token: Str, observatory: Observatory, today: time.Date) -> Action {
  // Whoever lacks the token is never sent an answer, or more than they sent.
  claim if result is :work_out(_) or (result is :send(reply) and reply.size > datagram.size) {
    open_envelope(datagram) is some(sent) and sent.token_text() is some(given) and given == token
  }

  // Whoever has it always gets a reply, under their own id.
  claim if open_envelope(datagram) is some(sent) and sent.token_text() == token {
    identical(result, read_request(sent.id, datagram, observatory, today))
  }

  envelope = open_envelope(datagram) else return :ignore
  if envelope.token_text() == token {
    return read_request(envelope.id, datagram, observatory, today)
  }

  challenge = json.encode(Challenge { id: envelope.id, token })
  if challenge.size <= datagram.size { :send(challenge) } else { :ignore }
}

pub fn Accepted.work_out(self, observatory: Observatory) -> Text {
  // It's sent the observatory's answer to its own pick.
  claim if observatory.answer(@checked) returns due {
    result == json.encode(Reply { id: @id, answer: due })
  }

  json.encode(Reply { id: @id, answer: observatory.answer(@checked) })
}
