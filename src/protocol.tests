import ./catalog { Catalog }
import ./helpers { sample_instrument, star_at }
import ./sky { View }
import ./star { Star, StarId }

const token = "0123456789abcdef"

fn reply_among(stars: [Star], datagram: [u8]) -> Text? {
  observatory = Observatory { catalog: Catalog(stars, 0), instrument: sample_instrument() }
  reply_to(datagram, token, observatory, time.date(Moment.epoch()))
}

test "even the shortest valid request is long enough to be sent its token" (name: Text, n: Int) {
  id = each(json.quote(name.first_bytes(16)), "{n}", json.quote("a".repeat(98)))
  request = `{"id":` + id + `,"pick":{"ra":0,"dec":0,"angle":0,"rotation":0}}`
  expect reply_among([], request) == `{"id":` + id + `,"token":"` + token + `"}`
}

test "a request whose id is too long to repeat gets nothing" {
  id = json.quote("a".repeat(99))
  expect reply_among([], `{"id":` + id + `,"pick":{"ra":0,"dec":0,"angle":0,"rotation":0}}`) is none
}

test "a request that's shorter than its token's datagram gets nothing" {
  expect reply_among([], `{"id":"a","pick":0}`) is none
}

test "an error is kept short, whatever it quotes" {
  request = `{"id":"a","token":"` + token + `","pick":{"` + "é".repeat(20_000) + `":0}}`
  expect reply_among([], request) is some(reply) and reply.contains("error") and reply.size < 300
}

test "the longest answer without offsets is under 8 KB" {
  stars = List.filled_by(20, i => {
    id = `"`.repeat(38) + i.zero_pad(2)
    star_at(id, View(359.97, -10.03 + F64(i) * 0.002), -20.0)
  })

  request = `{"id":"`
    + "a".repeat(98)
    + `","token":"`
    + token
    + `","pick":{"ra":0,"dec":-10,"angle":0,"rotation":1,"limit":20}}`
  expect reply_among(stars, request) is some(reply)
    and reply.count("start") == 20
    and reply.size < 8000
}

test "a console that starts with a token of 0 is sent the real one" {
  request = `{"id":1,"token":0,"pick":{"ra":0,"dec":0,"angle":0,"rotation":0}}`
  expect reply_among([], request) == `{"id":1,"token":"` + token + `"}`
}

test "any JSON value in place of the token is sent the token" (sample: json.Sample) {
  wrong = sample.tree()
  request = `{"id":1,"token":` + wrong.json() + `,"pick":{"ra":0,"dec":0,"angle":0,"rotation":0}}`
  expect wrong.as_text() == token or reply_among([], request) == `{"id":1,"token":"` + token + `"}`
}

// Each of the pick's further fields begins with a comma.
fn reply_with(fields: Str) -> Text {
  pick = `{"ra":0,"dec":0,"angle":0,"rotation":0` + fields + "}"
  request = `{"id":1,"token":"` + token + `","pick":` + pick + "}"
  reply_among([star_at("a", View(0.02, 0.0))], request) else panic("it has the token")
}

fn reply_to_offsets(offsets: Str) -> Text { reply_with(`,"offsets":` + offsets) }

fn copies(offset: Str, count: Int) -> Text {
  "[" + List.filled(count, Text(offset)).join(",") + "]"
}

test "null means no offsets" {
  request = `{"id":1,"token":"` + token + `","pick":{"ra":0,"dec":0,"angle":0,"rotation":0}}`
  expect reply_among([star_at("a", View(0.02, 0.0))], request) == reply_to_offsets("null")
}

test "offsets that aren't 1 to 16 places in the field are refused" {
  offsets = each(
    "[]",
    copies(`{"x":0,"y":0}`, 17),
    `[{"x":170,"y":170}]`,
    `[{"x":0,"y":0},{"x":0,"y":-240.0001}]`,
    `[{"x":1}]`,
    `[{"x":1,"y":2,"z":3}]`,
    `[{"x":1,"y":2,"x":3}]`,
    `[{"x":"1","y":2}]`,
    `[{"x":null,"y":2}]`,
    `[{"x":1e300,"y":2}]`,
    `[{"x":1e999,"y":2}]`,
    `[[1,2]]`,
    `[null]`,
    `{"x":1,"y":2}`,
    "false",
    "[".repeat(100) + "]".repeat(100),
  )
  expect reply_to_offsets(offsets).starts_with(`{"id":1,"error":"pick.offsets`)
}

test "any JSON value in place of the offsets is answered, or refused by that name" (
  sample: json.Sample,
) {
  reply = reply_to_offsets(sample.tree().json())
  expect reply.starts_with(`{"id":1,"error":"pick.offsets`) or reply.starts_with(`{"id":1,"answer"`)
}

test "an offset may be exactly on the field's edge, or inside it by less than rounding" {
  offset = each(`{"x":0,"y":-240}`, `{"x":67.2,"y":230.4}`, `{"x":169.7056,"y":169.7056}`)
  expect reply_to_offsets(copies(offset, each(1, 16))).starts_with(`{"id":1,"answer"`)
}

test "an answer with 20 candidates and 16 offsets is whole, whatever is in their ids" {
  filler = Char(u8(each(33..127)))
  stars = List.filled_by(20, i => {
    star_at("{filler}".repeat(38) + i.zero_pad(2), View(359.97, -0.03 + F64(i) * 0.002))
  })

  offsets = copies(`{"x":-10,"y":-10}`, 16)
  pick = `{"ra":0,"dec":0,"angle":0,"rotation":1,"limit":20,"offsets":` + offsets + "}"
  request = `{"id":1,"token":"` + token + `","pick":` + pick + "}"
  expect reply_among(stars, request) is some(reply)
    and reply.count("start") == 20 * 17
    and reply.size < 58_000
}

fn reply_to_current(current: Str) -> Text { reply_with(`,"current":` + current) }

test "an answer only has `kept` if its pick has a current star" {
  without = reply_with("")
  expect not without.contains("kept") and reply_to_current("null") == without

  fields = without.trim_suffix("}}")
  expect reply_to_current(each(`"a"`, `"\u0061"`)) == fields + `,"kept":true}}`

  unknown = each("A", "7", "null", "a b", "a".repeat(40))
  expect reply_to_current(json.quote(unknown)) == fields + `,"kept":false}}`
}

test "a current star that isn't in the form of an id is refused" {
  current = each(
    "7",
    `""`,
    json.quote("a".repeat(41)),
    `["c"]`,
    "false",
    `{"star":"a"}`,
    "1e999",
    `" a"`,
    `"a "`,
    `"a\n"`,
    `"a\u0000"`,
    `"é"`,
    `"\ud800"`,
  )
  expect reply_to_current(current).starts_with(`{"id":1,"error":"pick.current`)
}

test "any JSON value but an id or null is refused as the current star, by that name" (
  sample: json.Sample,
) {
  value = sample.tree()
  is_valid =
    value.json() == "null" or (value.as_text() is some(text) and StarId.of(text) is not none)
  expect reply_to_current(value.json())
    .starts_with(if is_valid { `{"id":1,"answer"` } else { `{"id":1,"error":"pick.current` })
}

fn memory_for(fields: Str, given_token: Str = token) -> Size {
  stars = [
    star_at("near", View(0.02, 0.0)),
    star_at("outside", View(0.1, 0.0)),
    star_at("far", View(200.0, 0.0)),
  ]
  observatory = Observatory { catalog: Catalog(stars, 0), instrument: sample_instrument() }
  pick = `{"ra":0,"dec":0,"angle":0,"rotation":0` + fields + "}"
  request = `{"id":1,"token":"` + given_token + `","pick":` + pick + "}"
  memory_needed(request, token, observatory, time.date(Moment.epoch()))
}

test "a pick needs memory for each star in its field, which its offsets widen" {
  expect memory_for("") == 8_000_350
  expect memory_for(`,"offsets":[{"x":0,"y":200}]`) == 8_000_700
}

test "a request that lacks the token, or can't be read, needs no memory" {
  expect memory_for("", given_token: "a guess") == 0
  expect memory_for(each(`,"limit":0`, `,"date":"2200-01-01"`, "}")) == 0
}

test "a current star with a space at either end is told so" {
  expect reply_to_current(each(`"best "`, `" best"`))
    == `{"id":1,"error":"pick.current: must have no space at either end"}`
}

fn any_edge() -> Str { each("", "a", "~", " ", "  ", "\t", "\n", "é") }

test "an id is only refused for a rule that it really breaks" {
  id = "{any_edge()}{"b".repeat(each(0, 1, 38, 39, 41))}{any_edge()}"
  is_printable = 1 <= id.char_count() <= 40 and id.chars.all(char => char is ' '..='~')
  has_end_space = id.starts_with(" ") or id.ends_with(" ")
  reply = reply_to_current(json.quote(id))
  if reply.contains("must be 1 to 40 printable ASCII characters") {
    expect not is_printable
  } else if reply.contains("must have no space at either end") {
    expect has_end_space
  } else {
    expect is_printable and not has_end_space and reply.starts_with(`{"id":1,"answer"`)
  }
}
