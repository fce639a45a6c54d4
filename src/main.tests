// These tests run the real main on a simulated network and clock.
import server/scenarios { checkpoint, send_sigterm, udp_connect_to, write_bytes }

with scenarios

fn with_server(scenario: fn()) {
  scenarios.run(main, settings: ["--listen", "127.0.0.1:8090"], scenario)
}

// Sends a datagram, and returns the reply, which is empty if none came.
fn ask(console: Str, request: Str) -> Text {
  udp_connect_to(console, 8090)
  write_bytes(console, request, 1s).bytes().utf8_lossy()
}

fn pick(id: Str, fields: Str) -> Text { `{"id":"` + id + `","pick":{` + fields + "}}" }

const exposure = `"ra":0,"dec":-30,"angle":0,"rotation":10`

test "a request is answered under its own id" {
  with_server(() => {
    expect ask("console", pick("a1", exposure)) == `{"id":"a1","candidates":[]}`
  })
}

test "a bad request is told what's wrong" {
  with_server(() => {
    expect ask("console", pick("a1", exposure.replace("-30", "-91")))
      == `{"id":"a1","error":"pick.dec: must be -90.0 to 90.0"}`
    expect ask("console", pick("a2", `"ra":0,"dec":-30,"angle":0`))
      == `{"id":"a2","error":"pick.rotation: is needed"}`
    expect ask("console", pick("a3", exposure + `,"rotaton":5`)).contains("rotaton")
  })
}

test "a datagram that isn't a request gets no reply, even if it's one of our own" {
  with_server(() => {
    expect ask("console", "hello") == ""
    expect ask("console", `{"pick":{}}`) == ""
    expect ask("console", ask("console", pick("a1", exposure))) == ""
    expect ask("console", ask("console", pick("a2", ""))) == ""
  })
}

test "the server stops at once when it's told to" {
  with_server(() => {
    since = checkpoint()
    send_sigterm()
    expect since.exit_codes() == [0] and checkpoint().at - since.at < 1000
  })
}
