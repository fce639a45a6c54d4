// Shares the server among the hosts that call it, so that three busy ones can't shut out a console.
//
// A request waits for a place, and then gets a thread, which is its share of the cores. If it has a
// pick to work out, it then waits for memory. README.md describes the three in the same order.
import addr
import cores
import runtime
import tasks
import time
import server/mailbox
import server/slots
import ./observatory { Observatory }
import ./protocol

// There's a share for each of three busy hosts, and one more for a console.
const shares = 4

// `token` is the one for the host's address.
pub data Job { host: addr.Addr, datagram: List<u8>, token: Text, today: time.Date }

// Waits for the job's turn, and passes any reply to `send`.
pub fn handle(job: Job, send: fn(Text)) {
  run_in_place(job.host, () => {
    if reply_on_thread(job) is some(reply) { send(reply) }
  })
}

// This runs on the job's own thread.
fn Job.reply(self, observatory: Observatory, room: Size) -> Text? {
  match protocol.read(@datagram, @token, observatory, @today) {
    :ignore => none
    :send(reply) => reply
    :work_out(accepted) => {
      var reply: Text? = none
      memory = memory_for_pick(observatory.count_stars(accepted.checked))
      run_in_memory(@host, memory, room, () => { reply = accepted.work_out(observatory) })
      reply
    }
  }
}

// ---- Places ----

// A request that's waiting only holds its datagram, but one that's running holds a field of stars.
pub const max_held = 1024
const max_running = 64

const held_per_host = slots.Limit { name: "held", max_per_key: max_held / shares }

// With many more than this, one host's widest picks hold up another's quick one for seconds.
const max_running_per_host = 8

// Waits for a place, and then does the work. It's dropped instead if the host already has its share
// of requests, or if the server stops first.
fn run_in_place(host: addr.Addr, work: fn()) {
  key = "{host}"
  _ = slots.try_run(held_per_host, key, () => {
    run_in_slot(key, max_running_per_host, () => run_in_slot("all hosts", max_running, work))
  })
}

fn run_in_slot(key: Str, count: Int, work: fn()) {
  _ = slots.run_when_free(key, () => count, forever, work)
}

// ---- Cores ----

// Each job has a thread of its own, so that the system shares the cores among all the running
// picks. `cores.compute` won't do: when memory or cores are short, it makes a new job wait until a
// long one ends, however small the new one is.
pub locked port Crew = cores.Crew<()>
pub locked port Jobs = mailbox.Mailbox<Job, Text?>

// Starts a thread, and waits for its reply. Returns none if there's nothing to send.
fn reply_on_thread(take job: Job) -> Text? {
  if not Crew.start(()) {
    Log.line("a request was dropped, since the system refused a thread for it")
    return none
  }

  // The call only fails if the server is stopping.
  mailbox.call(Jobs, job, is_read_only: true) catch _ { none }
}

// This is what each of those threads does. `room` is from `room_for_picks`.
pub fn do_next_job(observatory: Observatory, room: Size) {
  (ticket, job) = mailbox.receive(Jobs) else return
  reply = tasks.isolated(() => job.reply(observatory, room)) catch tasks.StopReport(_) { none }
  Jobs.reply(ticket, reply)
}

// ---- Memory, in bytes ----

// Returns the memory that all the running picks may take. Call it once the catalog is loaded. The
// runtime may stop tasks past three quarters of its limit, and waiting requests need some too.
pub fn room_for_picks() -> Size {
  some(limit) = runtime.read(:memory_limit) else return Size.largest()
  in_use = runtime.read(:memory) else panic("memory that has a limit is measured")
  max(limit / 3 * 2 - in_use, 0)
}

// Returns the most that a pick can need, with that many stars in its field. This was measured with
// the most checked angles, the longest ids and lists that had just grown.
fn memory_for_pick(star_count: Size) -> Size { 8_000_000 + star_count * 350 }

// A small pick needs at most half of a host's share, which is an eighth of the room.
fn max_small_pick(room: Size) -> Size { room / shares / 2 }

// Waits until the pick meets each of three rules in turn, and then does the work. It's dropped
// instead if the server stops first.
fn run_in_memory(host: addr.Addr, memory: Size, room: Size, work: fn()) {
  keep_to_share(host, memory, room, () => {
    leave_room_for_small_picks(memory, room, () => fit_in_room(memory, room, work))
  })
}

// A host's picks keep to a quarter of the room. None counts as more than an eighth, so that one
// slow pick can't use up its host's share.
fn keep_to_share(host: addr.Addr, memory: Size, room: Size, work: fn()) {
  run_in_pool("memory of {host}", min(memory, max_small_pick(room)), room / shares, work)
}

// Larger picks can take more than their hosts' shares, so between them they leave an eighth free.
fn leave_room_for_small_picks(memory: Size, room: Size, work: fn()) {
  if memory <= max_small_pick(room) { return work() }
  run_in_pool("large picks", memory, room - max_small_pick(room), work)
}

// All the running picks fit in the room together.
fn fit_in_room(memory: Size, room: Size, work: fn()) {
  run_in_pool("all memory", memory, room, work)
}

// Work that's larger than the pool has it to itself.
fn run_in_pool(key: Str, memory: Size, pool_size: Size, work: fn()) {
  _ = slots.run_when_free_by_size(key, memory, pool_size, forever, work)
}
