import ./helpers { observatory_of, pick_json, request, star_at, with_token }
import ./sky { View }
import ./star { Star, StarId }

const token = "0123456789abcdef"

fn signed(message: Str) -> Text { with_token(message, json.quote(token)) }

fn challenge(id: Str = "1") -> Text { `{"id":` + id + `,"token":"` + token + `"}` }

fn one_star() -> List<Star> { [star_at("a", View(0.02, 0.0))] }

fn send(datagram: [u8], stars: [Star] = one_star()) -> Text? {
  observatory = observatory_of(stars)
  match read(datagram, token, observatory, time.date(Moment.epoch())) {
    :ignore => none
    :send(reply) => reply
    :work_out(accepted) => accepted.work_out(observatory)
  }
}

fn ask(pick: Str, stars: [Star] = one_star(), id: Str = "1") -> Text {
  send(signed(request(pick, id)), stars) else panic("it has the token")
}

fn ask_with_offsets(offsets: Str) -> Text { ask(pick_json(`"offsets":` + offsets)) }

fn ask_with_current(current: Str) -> Text { ask(pick_json(`"current":` + current)) }

fn copies(offset: Str, count: Int) -> Text {
  "[" + List.filled(count, Text(offset)).join(",") + "]"
}

fn any_edge() -> Str { each("", "a", "~", " ", "  ", "\t", "\n", "é") }

// ---- Tokens and ids ----

test "even the shortest valid request is long enough to be sent its token" (name: Text, n: Int) {
  id = each(json.quote(name.first_bytes(16)), "{n}", json.quote("a".repeat(98)))
  expect send(request(pick_json(), id)) == challenge(id)
}

test "a request whose id is too long to repeat gets nothing" {
  expect send(request(pick_json(), json.quote("a".repeat(99)))) is none
}

test "a request that's shorter than its token's datagram gets nothing" {
  expect send(request("0", `"a"`)) is none
}

test "a console that starts with a token of 0 is sent the real one" {
  expect send(with_token(request(pick_json()), "0")) == challenge()
}

test "any JSON value in place of the token is sent the token" (sample: json.Sample) {
  wrong = sample.tree()
  expect wrong.as_text() == token
    or send(with_token(request(pick_json()), wrong.json())) == challenge()
}

// ---- The size of a reply ----

test "an error is kept short, whatever it quotes" {
  reply = ask(`{"` + "é".repeat(20_000) + `":0}`, id: `"a"`)
  expect reply.contains("error") and reply.size < 300
}

test "the longest answer without offsets is under 8 KB" {
  stars = List.filled_by(20, i => {
    star_at(`"`.repeat(38) + i.zero_pad(2), View(359.97, -10.03 + F64(i) * 0.002), -20.0)
  })

  reply = ask(pick_json(`"limit":20`, dec: -10, rotation: 1), stars, json.quote("a".repeat(98)))
  expect reply.count("start") == 20 and reply.size < 8000
}

test "an answer with 20 candidates and 16 offsets is whole, whatever is in their ids" {
  filler = Char(u8(each(33..127)))
  stars = List.filled_by(20, i => {
    star_at("{filler}".repeat(38) + i.zero_pad(2), View(359.97, -0.03 + F64(i) * 0.002))
  })

  offsets = copies(`{"x":-10,"y":-10}`, 16)
  reply = ask(pick_json(`"limit":20,"offsets":` + offsets, rotation: 1), stars)
  expect reply.count("start") == 20 * 17 and reply.size < 58_000
}

// ---- Offsets ----

test "null means no offsets" { expect ask_with_offsets("null") == ask(pick_json()) }

test "offsets that aren't 1 to 16 places in the field are refused" {
  offsets = each(
    "[]",
    copies(`{"x":0,"y":0}`, 17),
    `[{"x":170,"y":170}]`,
    `[{"x":0,"y":0},{"x":0,"y":-240.0001}]`,
    `[{"x":1}]`,
    `[{"x":1,"y":2,"z":3}]`,
    `[{"x":1,"y":2,"x":3}]`,
    `[{"x":"1","y":2}]`,
    `[{"x":null,"y":2}]`,
    `[{"x":1e300,"y":2}]`,
    `[{"x":1e999,"y":2}]`,
    `[[1,2]]`,
    `[null]`,
    `{"x":1,"y":2}`,
    "false",
    "[".repeat(100) + "]".repeat(100),
  )
  expect ask_with_offsets(offsets).starts_with(`{"id":1,"error":"pick.offsets`)
}

test "any JSON value in place of the offsets is answered, or refused by that name" (
  sample: json.Sample,
) {
  reply = ask_with_offsets(sample.tree().json())
  expect reply.starts_with(`{"id":1,"error":"pick.offsets`) or reply.starts_with(`{"id":1,"answer"`)
}

test "an offset may be exactly on the field's edge, or inside it by less than rounding" {
  offset = each(`{"x":0,"y":-240}`, `{"x":67.2,"y":230.4}`, `{"x":169.7056,"y":169.7056}`)
  expect ask_with_offsets(copies(offset, each(1, 16))).starts_with(`{"id":1,"answer"`)
}

// ---- The current star ----

test "an answer only has `kept` if its pick has a current star" {
  without = ask(pick_json())
  expect not without.contains("kept") and ask_with_current("null") == without

  fields = without.trim_suffix("}}")
  expect ask_with_current(each(`"a"`, `"\u0061"`)) == fields + `,"kept":true}}`

  unknown = each("A", "7", "null", "a b", "a".repeat(40))
  expect ask_with_current(json.quote(unknown)) == fields + `,"kept":false}}`
}

test "a current star that isn't in the form of an id is refused" {
  current = each(
    "7",
    `""`,
    json.quote("a".repeat(41)),
    `["c"]`,
    "false",
    `{"star":"a"}`,
    "1e999",
    `" a"`,
    `"a "`,
    `"a\n"`,
    `"a\u0000"`,
    `"é"`,
    `"\ud800"`,
  )
  expect ask_with_current(current).starts_with(`{"id":1,"error":"pick.current`)
}

test "any JSON value but an id or null is refused as the current star, by that name" (
  sample: json.Sample,
) {
  value = sample.tree()
  is_valid =
    value.json() == "null" or (value.as_text() is some(text) and StarId.of(text) is not none)
  expect ask_with_current(value.json())
    .starts_with(if is_valid { `{"id":1,"answer"` } else { `{"id":1,"error":"pick.current` })
}

test "a current star with a space at either end is told so" {
  expect ask_with_current(each(`"best "`, `" best"`))
    == `{"id":1,"error":"pick.current: must have no space at either end"}`
}

test "an id is only refused for a rule that it really breaks" {
  id = "{any_edge()}{"b".repeat(each(0, 1, 38, 39, 41))}{any_edge()}"
  is_printable = 1 <= id.char_count() <= 40 and id.chars.all(char => char is ' '..='~')
  has_end_space = id.starts_with(" ") or id.ends_with(" ")
  reply = ask_with_current(json.quote(id))
  if reply.contains("must be 1 to 40 printable ASCII characters") {
    expect not is_printable
  } else if reply.contains("must have no space at either end") {
    expect has_end_space
  } else {
    expect is_printable and not has_end_space and reply.starts_with(`{"id":1,"answer"`)
  }
}
