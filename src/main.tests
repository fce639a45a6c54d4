// These tests run the real main on a simulated network and clock.
import json
import server/scenarios { checkpoint, send_sigterm, start, udp_connect_to, write_bytes }
import ./helpers { instrument_file }

with scenarios

const stars_file: Str = embed "../sample/stars.csv"

fn with_server(scenario: fn(), epoch: Str = "2016", stars: Str = stars_file) {
  command_line = "--listen 127.0.0.1:8090 --catalog stars.csv --epoch {epoch} --instrument arm.json"
  scenarios.run(
    main,
    settings: command_line.words().list(),
    files: [("stars.csv", stars), ("arm.json", instrument_file)],
    scenario,
  )
}

// Sends a datagram, and returns the reply, which is empty if none came.
fn send(console: Str, request: Str) -> Text {
  udp_connect_to(console, 8090)
  write_bytes(console, request, 1s).bytes().utf8_lossy()
}

fn pick(id: Str, fields: Str) -> Text { `{"id":"` + id + `","pick":{` + fields + "}}" }

const exposure = `"ra":0,"dec":-30,"angle":0,"rotation":10`

fn token_in(reply: Str) -> Text { json.parse(reply).at("token").text() }

fn with_token(request: Str, token: Str) -> Text { `{"token":"` + token + `",` + request[1..] }

// Asks as a console does, by first getting a token.
fn ask(console: Str, request: Str) -> Text {
  send(console, with_token(request, token_in(send(console, pick("hello", exposure)))))
}

test "a request is only answered once it repeats the token, which changes at a restart" {
  with_server(() => {
    request = pick("a1", exposure)
    token = token_in(send("console", request))
    expect token_in(send("console", with_token(request, "a guess"))) == token
    expect send("console", with_token(request, token)).contains("candidates")

    send_sigterm()
    start([])
    new_token = token_in(send("console", with_token(request, token)))
    expect send("console", with_token(request, new_token)).contains("candidates")
  })
}

test "a request is answered under its own id, and the same way if it's repeated" {
  with_server(() => {
    request = pick("a1", exposure + `,"date":"2027-01-07","limit":1`)
    reply = ask("console", request)
    expect reply
      == `{"id":"a1","answer":{"date":"2027-01-07","checked_angles":11,"candidates":[`
        + `{"star":"runner","mag":10.300,"ra":359.9630040,"dec":-30.0112849,`
        + `"start":{"x":-115.329,"y":-40.644,"swing":17.7931211,"extension":377.408},`
        + `"end":{"x":-106.519,"y":-60.053,"swing":17.3978618,"extension":356.244}}],`
        + `"rejected":{"too_faint":0,"out_of_reach":1,"shadows_target":2,"crowded":2}}}`
    expect ask("console", request) == reply
  })
}

test "a request with no date is for today" {
  with_server(() => {
    expect ask("console", pick("a1", exposure)).contains("\"date\":\"{time.date(Clock.now())}\"")
  })
}

// The star starts due east of the target, and moves north by an arcsecond a year.
test "a star drifts from the catalog's epoch, whether that's before the date or after it" {
  (epoch, north) = each(
    ("1950", "50.001"),
    ("1991.25", "8.750"),
    ("2000", "0.000"),
    ("2015.5", "-15.498"),
    ("2100", "-100.000"),
  )
  with_server(
    epoch: epoch,
    stars: "id,ra,dec,pmra,pmdec,mag\na,0.025,0,0,1000,10\n",
    scenario: () => {
      request = pick("a1", `"ra":0,"dec":0,"angle":0,"rotation":0,"date":"2000-01-01"`)
      expect ask("console", request).contains(`"start":{"x":90.000,"y":` + north + ",")
    },
  )
}

test "consoles that ask at once each get their own answer" {
  with_server(() => {
    requests = [0, 1, 2].map(i => pick("r{i}", exposure.replace("10", "{i * 90}")))
    alone = requests.map(request => ask("console", request))
    together = simulate(only: [], () => tasks.map_index(3, i => ask("console-{i}", requests[i])))
    expect together == alone and alone.all(reply => reply.contains("candidates"))
  })
}

test "a bad request is told what's wrong" {
  with_server(() => {
    expect ask("console", pick("a1", exposure.replace("-30", "-91")))
      == `{"id":"a1","error":"pick.dec: must be -90.0 to 90.0"}`
    expect ask("console", pick("a2", `"ra":0,"dec":-30,"angle":0`))
      == `{"id":"a2","error":"pick.rotation: is needed"}`
    expect ask("console", pick("a3", exposure + `,"rotaton":5`)).contains("rotaton")
    expect ask("console", pick("a4", exposure + `,"date":"2200-01-01"`))
      == `{"id":"a4","error":"pick.date: must be in the years 1950 to 2100"}`
  })
}

test "a datagram that isn't a request gets no reply, even if it's one of our own" {
  with_server(() => {
    expect send("console", "hello") == ""
    expect send("console", `{"pick":{` + exposure + "}}") == ""
    expect send("console", send("console", pick("a1", exposure))) == ""
    expect ask("console", ask("console", pick("a1", exposure))) == ""
    expect ask("console", ask("console", pick("a2", ""))) == ""
  })
}

test "the server stops at once when it's told to" {
  with_server(() => {
    since = checkpoint()
    send_sigterm()
    expect since.exit_codes() == [0] and checkpoint().at - since.at < 1000
  })
}

test "a pick with offsets is sent the poses for each, and how many stars each one blocked" {
  with_server(
    stars: "id,ra,dec,pmra,pmdec,mag\na,10,0.03,0,0,9\nb,10.03,0,0,0,10\n",
    scenario: () => {
      fields = `"ra":10,"dec":0,"angle":0,"rotation":0,"offsets":[{"x":0,"y":0},{"x":-60,"y":0}]`
      reply = ask("console", pick("a1", fields))
      expect reply.ends_with(`"blocked":[1,0]}}`)
      expect reply.contains(`"poses":[{"start":{"x":108.000,"y":0.000,`)
      expect reply.contains(`}},{"start":{"x":48.000,"y":0.000,`)
    },
  )
}

const still = `"ra":10,"dec":0,"angle":0,"rotation":0`

fn stars_in(reply: Str) -> List<Text> {
  json.parse(reply).at("answer").at("candidates").items().map(found => found.at("star").text())
}

test "a # can be in an id, and in the current star's" {
  with_server(
    stars: "id,ra,dec,pmra,pmdec,mag\n\"#a\",10.03,0,0,0,10\nb#2,10.06,0,0,0,11\n",
    scenario: () => {
      expect stars_in(ask("console", pick("a1", still))) == ["#a", "b#2"]
      expect ask("console", pick("a2", still + `,"current":"#a"`)).contains(`"kept":true`)
    },
  )
}

test "a # can begin the header" {
  with_server(stars: "#,id,ra,dec,pmra,pmdec,mag\n1,a,10.03,0,0,0,10\n", scenario: () => {
    expect stars_in(ask("console", pick("a1", still))) == ["a"]
  })
}

test "a current star can have a space inside its id" {
  with_server(stars: "id,ra,dec,pmra,pmdec,mag\nHD 1,10.03,0,0,0,10\n", scenario: () => {
    expect ask("console", pick("a1", still + `,"current":"HD 1"`)).contains(`"kept":true`)
  })
}
