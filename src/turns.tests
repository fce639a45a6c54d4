import tasks

// Each of these hosts sends a request at the same moment, and each takes a minute. Returns the
// minute in which each one ended, which is 0 if it was dropped.
fn minutes_taken(hosts: [Int]) -> List<Int> {
  start = Clock.monotonic()
  tasks.map(hosts, host => {
    run(:v4(u32(host)), () => { _ = tasks.sleep(1m) })
    (Clock.monotonic() - start).seconds() / 60
  })
}

test "a host's requests run 8 at a time, and only those past 256 are dropped" {
  minutes = minutes_taken(List.filled(300, 1))
  for minute in 1..=32 { expect minutes.count(taken => taken == minute) == 8 }
  expect minutes.count(taken => taken == 0) == 44
  expect minutes_taken([1]) == [1]
}

test "a host doesn't wait for three others that have their whole share" {
  expect minutes_taken(List.filled_by(900, i => i % 3) + [9]).last() == 1
}

test "64 requests run at a time, however many hosts send them" {
  minutes = minutes_taken(List.filled_by(128, host => host))
  expect minutes.sorted() == List.filled(64, 1) + List.filled(64, 2)
}
