// guide-star-picker --listen HOST:PORT --catalog FILE --epoch YEAR --instrument FILE
//
// Answers each request datagram with one reply. It keeps nothing between requests, so a console
// that hears nothing just asks again.

import cli
import cores
import io
import net
import serving
import tasks
import time
import server/mailbox
import server/slots
import ./catalog_file
import ./instrument
import ./observatory { Observatory }
import ./protocol
import ./sharing
import ./sky
import ./tokens { Tokens }

// Picks guide stars for a telescope's consoles, over UDP.
data Options is cli.Cli {
  listen: net.Address,   // where consoles send their requests
  catalog: cli.File,     // a CSV file with the columns id, ra, dec, pmra, pmdec and mag
  epoch: sky.Epoch,      // the year that the catalog's positions are for, such as 2016.0
  instrument: cli.File,  // a JSON file that describes the arm and its camera
}

data Arrival { sender: net.Peer, datagram: List<u8> }

fn receive(socket: net.Socket) -> tasks.Next<Arrival> {
  var datagram = List<u8>()
  match Udp.receive(socket, edit datagram, protocol.max_request_size) {
    :ok(_, sender) => :ok(Arrival { sender, datagram })
    :refused | :timed_out => :not_yet
    :closed | :canceled | :malformed => :done
  }
}

fn reply_to(socket: net.Socket, take arrival: Arrival, tokens: Tokens) {
  Arrival { sender, datagram } = take arrival
  endpoint = sender.endpoint() else panic("a sender over UDP has an address")
  host = endpoint.address
  job = sharing.Job {
    host,
    datagram,
    token: tokens.for_address(host),
    today: time.date(Clock.now()),
  }

  // A reply that can't be sent is like one that's lost on the way.
  sharing.handle(job, reply => { _ = Udp.reply(socket, sender, reply) })
}

// Returns true if it was told to stop, and false if the socket failed.
fn answer_requests(socket: net.Socket) -> Bool {
  tokens = Tokens()

  // Further requests wait in the socket's buffer, and the system drops what doesn't fit there.
  tasks.workers<Arrival>(
    max_tasks: sharing.max_held,
    limits: tasks.request_limits,
    () => receive(socket),
    arrival => reply_to(socket, arrival, tokens),
  )
  tasks.is_canceled()
}

fn listen(address: net.Address, star_count: Size) -> never {
  socket = net.listen_udp(address.host, address.port)
  Console.line("listening on {address} with {star_count} stars")
  was_told_to_stop =
    tasks.cancel_when(() => answer_requests(socket), () => { _ = Signal.wait_for_term() })

  // Returning would wait for the picks that are running, and they have nothing to save.
  tasks.quit(if was_told_to_stop { 0 } else { io.report(1, "the socket failed") })
}

fn serve(address: net.Address, observatory: Observatory) -> u8 {
  _serving = serving.begin()
  room = sharing.room_for_picks()
  with sharing.Crew = cores.Crew.new(),
      sharing.Jobs = mailbox.new(),
      slots.Slots = slots.SlotTable.new() {
    cores.with_threads(
      sharing.Crew,
      () => listen(address, observatory.catalog.stars.size),
      _ => sharing.do_next_job(observatory, room),
    )
  }
}

fn main() -> u8 {
  // It serves the files that the command line names, and takes the catalog's epoch as it's given.
  claim before serve(_, served) {
    any cli.read<Options>(_, _, _, _, _) returned given {
      served.catalog.epoch == sky.day_of_epoch(given.epoch)
        and catalog_file.read(given.catalog.path(), _) returned served.catalog
        and instrument.read(given.instrument.path()) returned served.instrument
    }
  }

  options = cli.read<Options>("guide-star-picker") catch e { return cli.report(e) }
  instrument = instrument.read(options.instrument.path())
  catalog = catalog_file.read(options.catalog.path(), options.epoch) catch e {
    return io.report(2, "can't use the catalog {options.catalog}: {e}")
  }

  serve(options.listen, Observatory { catalog, instrument })
}
