import ./helpers { observatory_of, pick_json, request, star_at, with_token }
import ./sky { View }

const room = 800

type BusyHost = Int where 1 <= it <= 3
type Eighth = Int where 1 <= it <= room / 8
type Large = Int where room / 8 < it <= room / 8 * 7
type AnyNeed = Int where 1 <= it <= room

// Each of these hosts sends a request at the same moment, and each takes a minute. Returns the
// minute in which each one ended, which is 0 if it was dropped.
fn minutes_taken(hosts: [Int]) -> List<Int> {
  start = Clock.monotonic()
  tasks.map(hosts, host => {
    run_in_place(:v4(u32(host)), () => { _ = tasks.sleep(1m) })
    (Clock.monotonic() - start).seconds() / 60
  })
}

// As above, but each request is a host and the memory that it needs, and they come 10 ms apart.
fn minutes_in_memory(requests: [(Int, Int)]) -> List<Int> {
  start = Clock.monotonic()
  tasks.map_index(requests.size, at => {
    (host, memory) = requests[at]
    _ = tasks.sleep(10ms * at)
    run_in_memory(:v4(u32(host)), memory, room, () => { _ = tasks.sleep(1m) })
    (Clock.monotonic() - start).seconds() / 60
  })
}

fn job_for(pick: Str, token: Str = "right", host: u32 = 1) -> Job {
  datagram = with_token(request(pick), "\"{token}\"").into_bytes()
  Job { host: :v4(host), datagram, token: "right", today: time.date(Clock.now()) }
}

// Returns none if there's no pick to work out.
fn memory_for(job: Job) -> Size? {
  observatory = observatory_of([
    star_at("near", View(0.02, 0.0)),
    star_at("outside", View(0.1, 0.0)),
    star_at("far", View(200.0, 0.0)),
  ])
  action = protocol.read(job.datagram, job.token, observatory, job.today)
  :work_out(accepted) = action else return none
  memory_for_pick(observatory.count_stars(accepted.checked))
}

// ---- Places ----

test "a host's requests run 8 at a time, and only those past 256 are dropped" {
  minutes = minutes_taken(List.filled(300, 1))
  for minute in 1..=32 { expect minutes.count(taken => taken == minute) == 8 }
  expect minutes.count(taken => taken == 0) == 44
  expect minutes_taken([1]) == [1]
}

test "a host doesn't wait for three others that have their whole share" {
  expect minutes_taken(List.filled_by(900, i => i % 3) + [9]).last() == 1
}

test "64 requests run at a time, however many hosts send them" {
  minutes = minutes_taken(List.filled_by(128, host => host))
  expect minutes.sorted() == List.filled(64, 1) + List.filled(64, 2)
}

// ---- What a request needs of the memory ----

test "a pick needs memory for each star in its field, which its offsets widen" {
  expect memory_for(job_for(pick_json())) == 8_000_350
  expect memory_for(job_for(pick_json(`"offsets":[{"x":0,"y":200}]`))) == 8_000_700
}

test "a request that lacks the token, or is refused, needs no memory" {
  expect memory_for(job_for(pick_json(), "a guess")) is none

  pick = each(
    pick_json(`"limit":0`),
    pick_json(`"date":"2200-01-01"`),
    pick_json(`"offsets":[{"x":170,"y":170}]`),
    pick_json() + "}",
  )
  expect memory_for(job_for(pick)) is none
}

test "only a pick waits for memory, and not a token or an error" {
  (pick, token, word, minutes) = each(
    (pick_json(), "a guess", "token", 0),
    (pick_json(`"limit":0`), "right", "error", 0),
    (pick_json(`"offsets":[{"x":170,"y":170}]`), "right", "error", 0),
    (pick_json(), "right", "answer", 1),
  )
  job = job_for(pick, token, host: each(1, 3))

  // Host 1's pick is larger than the room, and holds all of it for a minute.
  start = Clock.monotonic()
  _ = tasks.all(
    () => run_in_memory(:v4(1), 900, room, () => { _ = tasks.sleep(1m) }),
    () => {
      _ = tasks.sleep(10ms)
      expect job.reply(observatory_of([]), room) is some(reply) and reply.contains(word)
      expect (Clock.monotonic() - start).seconds() / 60 == minutes
    },
  )
}

// ---- Sharing the memory ----

test "a host's picks keep to a quarter of the memory, but any two can run at once" {
  expect minutes_in_memory(List.filled(5, (1, 50))) == [1, 1, 1, 1, 2]
  expect minutes_in_memory(List.filled(5, (1, each(100, 201, 350)))) == [1, 1, 2, 2, 3]
}

test "a pick that's larger than the room runs alone" {
  expect minutes_in_memory([(1, 900), (2, 900)]) == [1, 2]
}

test "with room for 8 picks, two of mine don't wait, whatever three other hosts have sent" (
  others: [(BusyHost, Eighth); 30],
  mine: (Eighth, Eighth),
) {
  requests =
    others.map(((host, memory)) => (Int(host), Int(memory))) + [(9, Int(mine.0)), (9, Int(mine.1))]
  expect minutes_in_memory(requests).last_items(2) == [1, 1]
}

test "my small pick doesn't wait for large ones, even if one of them is mine" (
  others: [(BusyHost, Large); 12],
  mine: (Large, Eighth),
) {
  requests =
    others.map(((host, memory)) => (Int(host), Int(memory))) + [(9, Int(mine.0)), (9, Int(mine.1))]
  expect minutes_in_memory(requests).last() == 1
}

test "every pick runs, and those that run together fit in the memory" (
  requests: [(BusyHost, AnyNeed); 12],
) {
  minutes = minutes_in_memory(requests.map(((host, memory)) => (Int(host), Int(memory))))
  var in_use = Map<Int, Int>()
  for at, minute in minutes { in_use.get_or_insert(minute, 0) += requests[at].1 }

  expect in_use.all((minute, memory) => minute >= 1 and memory <= room)
}
