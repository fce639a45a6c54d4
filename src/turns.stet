// Shares the server among the hosts that call it, so that no one host can shut out the rest.
import addr
import runtime
import server/slots

// There's a share for each of three busy hosts, and one more for a console.
const shares = 4

// A request that's waiting only holds its datagram, but one that's running holds a field of stars.
pub const max_held = 1024
const max_running = 64

const held_per_host = slots.Limit { name: "held", max_per_key: max_held / shares }

// With many more than this, one host's widest picks hold up another's quick one for seconds.
const max_running_per_host = 8

// Waits for the host's turn, and then does the work. It's dropped instead if the host already has
// its share of requests, or if the server stops first.
pub fn run(host: addr.Addr, work: fn()) {
  key = "{host}"
  _ = slots.try_run(held_per_host, key, () => {
    run_in_slot(key, max_running_per_host, () => run_in_slot("all hosts", max_running, work))
  })
}

fn run_in_slot(key: Str, count: Int, work: fn()) {
  _ = slots.run_when_free(key, () => count, forever, work)
}

// Returns the bytes that all the running picks may take. Call it once the catalog is loaded. The
// runtime may stop tasks past three quarters of its limit, and waiting requests need some too.
pub fn memory_for_picks() -> Size {
  some(limit) = runtime.read(:memory_limit) else return Size.largest()
  in_use = runtime.read(:memory) else panic("memory that has a limit is measured")
  max(limit / 3 * 2 - in_use, 0)
}

// Waits until the host may take `memory` of the `room` that all picks share, and then does the
// work. It's dropped instead if the server stops first.
pub fn run_in_memory(host: addr.Addr, memory: Size, room: Size, work: fn()) {
  // No pick counts as more than half of its host's share, so one slow pick can't use it all up.
  share = room / shares
  max_small_pick = share / 2
  run_in_pool("memory of {host}", min(memory, max_small_pick), share, () => {
    if memory <= max_small_pick { return run_in_pool("all memory", memory, room, work) }

    // Large picks can take more than their hosts' shares, so they leave room for a small one.
    run_in_pool("large picks", memory, room - max_small_pick, () => {
      run_in_pool("all memory", memory, room, work)
    })
  })
}

// Work that's larger than the pool has it to itself.
fn run_in_pool(key: Str, memory: Size, pool_size: Size, work: fn()) {
  _ = slots.run_when_free_by_size(key, memory, pool_size, forever, work)
}
