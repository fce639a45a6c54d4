// guide-star-picker --listen HOST:PORT --catalog FILE --epoch YEAR --instrument FILE
//
// Answers each request datagram with one reply. It keeps nothing between requests, so a console
// that hears nothing just asks again.

import cli
import cores
import io
import net
import serving
import tasks
import time
import server/mailbox
import server/slots
import ./catalog_file
import ./instrument
import ./observatory { Observatory }
import ./protocol
import ./sky
import ./threads
import ./tokens { Tokens }
import ./turns

// Picks guide stars for a telescope's consoles, over UDP.
data Options is cli.Cli {
  listen: net.Address,   // where consoles send their requests
  catalog: cli.File,     // a CSV file with the columns id, ra, dec, pmra, pmdec and mag
  epoch: sky.Epoch,      // the year that the catalog's positions are for, such as 2016.0
  instrument: cli.File,  // a JSON file that describes the arm and its camera
}

data Arrival { sender: net.Peer, datagram: List<u8> }

fn receive(socket: net.Socket) -> tasks.Next<Arrival> {
  var datagram = List<u8>()
  match Udp.receive(socket, edit datagram, protocol.max_request_size) {
    :ok(_, sender) => :ok(Arrival { sender, datagram })
    :refused | :timed_out => :not_yet
    :closed | :canceled | :malformed => :done
  }
}

fn answer(socket: net.Socket, arrival: Arrival, tokens: Tokens) {
  sender = arrival.sender.endpoint() else panic("a sender over UDP has an address")
  token = tokens.for_address(sender.address)
  today = time.date(Clock.now())

  turns.run(sender.address, () => {
    job = threads.Job { host: sender.address, datagram: arrival.datagram, token, today }
    reply = threads.reply_to(job) else return

    // A reply that can't be sent is like one that's lost on the way.
    _ = Udp.reply(socket, arrival.sender, reply)
  })
}

// Returns true if it was told to stop, and false if the socket failed.
fn answer_requests(socket: net.Socket) -> Bool {
  tokens = Tokens()

  // Further requests wait in the socket's buffer, and the system drops what doesn't fit there.
  tasks.workers<Arrival>(
    max_tasks: turns.max_held,
    limits: tasks.request_limits,
    () => receive(socket),
    arrival => answer(socket, arrival, tokens),
  )
  tasks.is_canceled()
}

fn listen(address: net.Address, star_count: Size) -> never {
  socket = net.listen_udp(address.host, address.port)
  Console.line("listening on {address} with {star_count} stars")
  was_told_to_stop =
    tasks.cancel_when(() => answer_requests(socket), () => { _ = Signal.wait_for_term() })

  // Returning would wait for the picks that are running, and they have nothing to save.
  tasks.quit(if was_told_to_stop { 0 } else { io.report(1, "the socket failed") })
}

fn serve(address: net.Address, observatory: Observatory) -> u8 {
  _serving = serving.begin()
  room = turns.memory_for_picks()
  with threads.Crew = cores.Crew.new(),
      threads.Jobs = mailbox.new(),
      slots.Slots = slots.SlotTable.new() {
    cores.with_threads(
      threads.Crew,
      () => listen(address, observatory.catalog.stars.size),
      _ => threads.do_next_job(observatory, room),
    )
  }
}

fn main() -> u8 {
  // It serves the files that the command line names, and takes the catalog's epoch as it's given.
  claim before serve(_, served) {
    any cli.read<Options>(_, _, _, _, _) returned given {
      served.catalog.epoch == sky.day_of_epoch(given.epoch)
        and catalog_file.read(given.catalog.path(), _) returned served.catalog
        and instrument.read(given.instrument.path()) returned served.instrument
    }
  }

  options = cli.read<Options>("guide-star-picker") catch e { return cli.report(e) }
  instrument = instrument.read(options.instrument.path())
  catalog = catalog_file.read(options.catalog.path(), options.epoch) catch e {
    return io.report(2, "can't use the catalog {options.catalog}: {e}")
  }

  serve(options.listen, Observatory { catalog, instrument })
}
