// Shares the server among the hosts that call it, so that no one host can shut out the rest.
import addr
import server/slots

// A request that's waiting only holds its datagram, but one that's running holds a field of stars.
pub const max_held = 1024
const max_running = 64

const held_per_host = slots.Limit { name: "held", max_per_key: max_held / 4 }

// With many more than this, one host's widest picks hold up another's quick one for seconds.
const max_running_per_host = 8

// Waits for the host's turn, and then does the work. It's dropped instead if the host already has
// its share of requests, or if the server stops first.
pub fn run(host: addr.Addr, work: fn()) {
  key = "{host}"
  _ = slots.try_run(held_per_host, key, () => {
    run_in_slot(key, max_running_per_host, () => run_in_slot("all hosts", max_running, work))
  })
}

fn run_in_slot(key: Str, count: Int, work: fn()) {
  _ = slots.run_when_free(key, () => count, forever, work)
}
