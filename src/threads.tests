import ./helpers { observatory_of, pick_json, request, with_token }

test "only a pick waits for memory, and not a token or an error" {
  (pick, token, word, minutes) = each(
    (pick_json(), `"a guess"`, "token", 0),
    (pick_json(`"limit":0`), `"right"`, "error", 0),
    (pick_json(`"offsets":[{"x":170,"y":170}]`), `"right"`, "error", 0),
    (pick_json(), `"right"`, "answer", 1),
  )
  datagram = with_token(request(pick), token).into_bytes()
  job = Job { host: :v4(u32(each(1, 3))), datagram, token: "right", today: time.date(Clock.now()) }

  // Host 1's pick is larger than the room, and holds all of it for a minute.
  start = Clock.monotonic()
  _ = tasks.all(
    () => turns.run_in_memory(:v4(1), 900, 800, () => { _ = tasks.sleep(1m) }),
    () => {
      _ = tasks.sleep(10ms)
      expect job.reply(observatory_of([]), 800) is some(reply) and reply.contains(word)
      expect (Clock.monotonic() - start).seconds() / 60 == minutes
    },
  )
}
