// These tests run the real main on a simulated network and clock.
import json
import server/scenarios {
  checkpoint, run_command, send_sigterm, start, udp_connect_to, write_bytes,
}
import ./helpers { instrument_file, pick_json, request, with_token }

with scenarios

const stars_file: Str = embed "../sample/stars.csv"

const header = "id,ra,dec,pmra,pmdec,mag\n"

// Its star is 108 arcseconds east of `still_pick`'s target.
const one_star = "{header}a,10.03,0,0,0,10\n"

fn command_line(epoch: Str = "2016") -> Text {
  "--listen 127.0.0.1:8090 --catalog stars.csv --epoch {epoch} --instrument arm.json"
}

fn with_server(
  scenario: fn(),
  epoch: Str = "2016",
  stars: Str = stars_file,
  autostart: Bool = true,
) {
  scenarios.run(
    main,
    autostart: autostart,
    settings: command_line(epoch).words().list(),
    files: [("stars.csv", stars), ("arm.json", instrument_file)],
    scenario,
  )
}

// This is README.md's pick, which suits the sample catalog.
fn sample_pick(more: Str = "") -> Text { pick_json(more, dec: -30, rotation: 10) }

fn still_pick(more: Str = "") -> Text { pick_json(more, ra: 10) }

fn dated_pick(more: Str = "") -> Text {
  still_pick(`"date":"2027-01-07"` + (if more.is_empty() { "" } else { "," }) + more)
}

fn token_in(reply: Str) -> Text { json.quote(json.parse(reply).at("token").text()) }

fn stars_in(reply: Str) -> List<Text> {
  json.parse(reply).at("answer").at("candidates").items().map(found => found.at("star").text())
}

// Sends a datagram, and returns the reply, which is empty if none came.
fn send(datagram: Str, console: Str = "console") -> Text {
  udp_connect_to(console, 8090)
  write_bytes(console, datagram, 1s).bytes().utf8_lossy()
}

// Sends a message as a console does, by first getting a token.
fn send_with_token(message: Str, console: Str = "console") -> Text {
  token = token_in(send(request(sample_pick(), `"hello"`), console))
  send(with_token(message, token), console)
}

fn ask(pick: Str, id: Str = `"a1"`) -> Text { send_with_token(request(pick, id)) }

// ---- Serving ----

test "a request is only answered once it repeats the token, which changes at a restart" {
  with_server(() => {
    message = request(sample_pick())
    token = token_in(send(message))
    expect token_in(send(with_token(message, `"a guess"`))) == token
    expect send(with_token(message, token)).contains("candidates")

    send_sigterm()
    start([])
    new_token = token_in(send(with_token(message, token)))
    expect send(with_token(message, new_token)).contains("candidates")
  })
}

test "a request is answered under its own id, and the same way if it's repeated" {
  with_server(() => {
    pick = sample_pick(`"date":"2027-01-07","limit":1`)
    reply = ask(pick)
    expect reply
      == `{"id":"a1","answer":{"date":"2027-01-07","checked_angles":11,"candidates":[`
        + `{"star":"runner","mag":10.300,"ra":359.9630040,"dec":-30.0112849,`
        + `"start":{"x":-115.329,"y":-40.644,"swing":17.7931211,"extension":377.408},`
        + `"end":{"x":-106.519,"y":-60.053,"swing":17.3978618,"extension":356.244}}],`
        + `"rejected":{"too_faint":0,"out_of_reach":1,"shadows_target":2,"crowded":2}}}`
    expect ask(pick) == reply
  })
}

test "an id can be null or an object, in an answer and in an error" {
  (id, repeated) = each(("null", "null"), (`{"n": [1, 2]}`, `{"n":[1,2]}`))
  with_server(stars: one_star, scenario: () => {
    reply = ask(dated_pick(), id)
    expect reply.starts_with(`{"id":` + repeated + `,"answer":`) and stars_in(reply) == ["a"]
    expect ask(dated_pick(`"limit":0`), id)
      == `{"id":` + repeated + `,"error":"pick.limit: must be 1 to 20"}`
  })
}

test "consoles that ask at once each get their own answer" {
  with_server(() => {
    requests = [0, 1, 2].map(i => request(pick_json(dec: -30, rotation: i * 90), "\"r{i}\""))
    alone = requests.map(message => send_with_token(message))
    together =
      simulate(only: [], () => tasks.map_index(3, i => send_with_token(requests[i], "console-{i}")))
    expect together == alone and alone.all(reply => reply.contains("candidates"))
  })
}

test "a bad request is told what's wrong" {
  with_server(() => {
    expect ask(pick_json(dec: -91)) == `{"id":"a1","error":"pick.dec: must be -90.0 to 90.0"}`
    expect ask(`{"ra":0,"dec":-30,"angle":0}`, `"a2"`)
      == `{"id":"a2","error":"pick.rotation: is needed"}`
    expect ask(sample_pick(`"rotaton":5`), `"a3"`).contains("rotaton")
    expect ask(sample_pick(`"date":"2200-01-01"`), `"a4"`)
      == `{"id":"a4","error":"pick.date: must be in the years 1950 to 2100"}`
  })
}

test "an offset outside the field is named before a date that's out of range" {
  with_server(stars: one_star, scenario: () => {
    fields = `"date":"2200-01-01","offsets":[{"x":0,"y":0},`
    expect ask(still_pick(fields + `{"x":170,"y":170},{"x":0,"y":241}]`))
      == `{"id":"a1","error":"pick.offsets[1]: must be within field_radius of the origin"}`
    expect ask(still_pick(fields + `{"x":0,"y":240}]`))
      == `{"id":"a1","error":"pick.date: must be in the years 1950 to 2100"}`
  })
}

test "a field that's beside the pick, and not inside it, is named in an error" {
  with_server(stars: one_star, scenario: () => {
    expect ask(dated_pick() + `,"limit":1`).starts_with(`{"id":"a1","error":"limit`)
  })
}

test "a bad request with the wrong token is sent the token, and no error" {
  pick = each(
    pick_json(`"date":"2027-01-07"`, ra: 10, dec: -91),
    still_pick(`"date":"2200-01-01"`),
    dated_pick(`"offsets":[{"x":170,"y":170}]`),
    dated_pick() + `,"limit":1`,
  )
  with_server(stars: one_star, scenario: () => {
    token = token_in(send(request(dated_pick())))
    expect send(with_token(request(pick), `"a guess"`)) == `{"id":1,"token":` + token + "}"
  })
}

test "a datagram that isn't a request gets no reply, even if it's one of our own" {
  with_server(() => {
    expect send("hello") == ""
    expect send(`{"pick":` + sample_pick() + "}") == ""
    expect send(send(request(sample_pick()))) == ""
    expect send_with_token(ask(sample_pick())) == ""
    expect send_with_token(ask(`{}`)) == ""
  })
}

test "the server stops at once when it's told to" {
  with_server(() => {
    since = checkpoint()
    send_sigterm()
    expect since.exit_codes() == [0] and checkpoint().at - since.at < 1000
  })
}

// ---- Picks ----

test "a request with no date is for today" {
  with_server(() => {
    expect ask(sample_pick()).contains("\"date\":\"{time.date(Clock.now())}\"")
  })
}

test "a pick with offsets is sent the poses for each, and how many stars each one blocked" {
  with_server(stars: "{header}a,10,0.03,0,0,9\nb,10.03,0,0,0,10\n", scenario: () => {
    reply = ask(still_pick(`"offsets":[{"x":0,"y":0},{"x":-60,"y":0}]`))
    expect reply.ends_with(`"blocked":[1,0]}}`)
    expect reply.contains(`"poses":[{"start":{"x":108.000,"y":0.000,`)
    expect reply.contains(`}},{"start":{"x":48.000,"y":0.000,`)
  })
}

test "a crowded star isn't kept, and the counts stop where the list is full" {
  stars = "{one_star}b,10.0305,0,0,0,10\nc,9.97,-0.01,0,0,11\nd,10.06,0,0,0,16\n"
  with_server(stars: stars, scenario: () => {
    offsets = `"offsets":[{"x":0,"y":0},{"x":30,"y":0}],`
    on_c = ask(dated_pick(offsets + `"current":"c"`))
    expect stars_in(on_c) == ["c"]
    expect on_c.ends_with(
      `"rejected":{"too_faint":1,"out_of_reach":0,"shadows_target":0,"crowded":2},`
        + `"blocked":[0,0],"kept":true}}`
    )

    on_a = ask(dated_pick(offsets + `"current":"a"`))
    expect on_a == on_c.replace(`"kept":true`, `"kept":false`)
    expect ask(dated_pick(offsets + `"current":"a","limit":1`))
      == on_a.replace(`"too_faint":1`, `"too_faint":0`)
  })
}

test "a current star can have a space inside its id" {
  with_server(stars: "{header}HD 1,10.03,0,0,0,10\n", scenario: () => {
    expect ask(still_pick(`"current":"HD 1"`)).contains(`"kept":true`)
  })
}

// ---- The catalog ----

// The star starts due east of the target, and moves north by an arcsecond a year.
test "a star drifts from the catalog's epoch, whether that's before the date or after it" {
  (epoch, north) = each(
    ("1950", "50.001"),
    ("1991.25", "8.750"),
    ("2000", "0.000"),
    ("2015.5", "-15.498"),
    ("2100", "-100.000"),
  )
  with_server(epoch: epoch, stars: "{header}a,0.025,0,0,1000,10\n", scenario: () => {
    reply = ask(pick_json(`"date":"2000-01-01"`))
    expect reply.contains(`"start":{"x":90.000,"y":` + north + ",")
  })
}

test "a star moves by one part of its proper motion if the other is blank" {
  with_server(stars: "{header}a,10.03,0,,1000,10\nb,9.97,0,1000,,11\n", scenario: () => {
    reply = ask(dated_pick())
    (of_a, rest) = reply.cut_text(`"star":"b"`)
    expect stars_in(reply) == ["a", "b"]
    expect of_a.contains(`"start":{"x":108.000,"y":11.017,`)
    expect rest is some(of_b) and of_b.contains(`"start":{"x":-96.983,"y":0.000,`)
  })
}

test "a catalog can begin with a byte order mark" {
  with_server(stars: "\u{feff}{one_star}", scenario: () => {
    reply = ask(dated_pick())
    expect stars_in(reply) == ["a"] and reply.contains(`"start":{"x":108.000,"y":0.000,`)
  })
}

test "a catalog is refused at its first bad line, and a comment that's cut short counts as a cut" {
  (rows, complaint) = each(
    (
      "a,10.03,0,0,0,10\n#b,10.06,0,0,0,11",
      "line 3: the file may be cut short, and needs a line ending",
    ),
    ("#b,10.06,0,0,0,11\na,10.03,0,0,0,10", "line 2: comments aren't allowed"),
  )
  with_server(stars: header + rows, autostart: false, scenario: () => {
    ended = run_command(command_line())
    expect ended.exit_code == 2 and ended.stderr.contains(complaint)
  })
}

test "a # can be in an id, and in the current star's" {
  with_server(stars: "{header}\"#a\",10.03,0,0,0,10\nb#2,10.06,0,0,0,11\n", scenario: () => {
    expect stars_in(ask(still_pick())) == ["#a", "b#2"]
    expect ask(still_pick(`"current":"#a"`)).contains(`"kept":true`)
  })
}

test "a # can begin the header" {
  with_server(stars: "#,id,ra,dec,pmra,pmdec,mag\n1,a,10.03,0,0,0,10\n", scenario: () => {
    expect stars_in(ask(still_pick())) == ["a"]
  })
}
