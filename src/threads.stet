// Works out each reply on a thread of its own, so that the system shares the cores among all the
// running picks. `cores.compute` won't do: when memory or cores are short, it makes a new job wait
// until a long one ends, however small the new one is.
import addr
import cores
import tasks
import time
import server/mailbox
import ./observatory { Observatory }
import ./protocol
import ./turns

// `token` is the one for the host's address.
pub data Job { host: addr.Addr, datagram: List<u8>, token: Text, today: time.Date }

pub locked port Crew = cores.Crew<()>
pub locked port Jobs = mailbox.Mailbox<Job, Text?>

// Starts a thread, and waits for its reply. Returns none if there's nothing to send.
pub fn reply_to(take job: Job) -> Text? {
  if not Crew.start(()) {
    Log.line("a request was dropped, since the system refused a thread for it")
    return none
  }

  // The call only fails if the server is stopping.
  mailbox.call(Jobs, job, is_read_only: true) catch _ { none }
}

// This is what each of those threads does. `room` is the memory for all picks, in bytes.
pub fn do_next_job(observatory: Observatory, room: Size) {
  (ticket, job) = mailbox.receive(Jobs) else return
  reply = tasks.isolated(() => job.reply(observatory, room)) catch tasks.StopReport(_) { none }
  Jobs.reply(ticket, reply)
}

fn Job.reply(self, observatory: Observatory, room: Size) -> Text? {
  match protocol.read(@datagram, @token, observatory, @today) {
    :ignore => none
    :send(reply) => reply
    :work_out(request) => {
      var reply: Text? = none
      turns.run_in_memory(@host, observatory.memory_needed(request.checked), room, () => {
        reply = request.work_out(observatory)
      })

      reply
    }
  }
}
