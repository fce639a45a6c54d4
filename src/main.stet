// guide-star-picker --listen HOST:PORT --catalog FILE --epoch YEAR --instrument FILE
//
// Answers each request datagram with one reply. It keeps nothing between requests, so a console
// that hears nothing just asks again.

import cli
import cores
import io
import net
import serving
import tasks
import time
import ./catalog_file
import ./instrument
import ./observatory { Observatory }
import ./protocol
import ./sky
import ./tokens { Tokens }
import ./turns

// Picks guide stars for a telescope's consoles, over UDP.
data Options is cli.Cli {
  listen: net.Address,   // where consoles send their requests
  catalog: cli.File,     // a CSV file with the columns id, ra, dec, pmra, pmdec and mag
  epoch: sky.Epoch,      // the year that the catalog's positions are for, such as 2016.0
  instrument: cli.File,  // a JSON file that describes the arm and its camera
}

data Datagram { sender: net.Peer, bytes: List<u8> }

fn receive(socket: net.Socket) -> tasks.Next<Datagram> {
  var bytes = List<u8>()
  match Udp.receive(socket, edit bytes, protocol.max_request_size) {
    :ok(_, sender) => :ok(Datagram { sender, bytes })
    :refused | :timed_out => :not_yet
    :closed | :canceled | :malformed => :done
  }
}

fn answer(socket: net.Socket, datagram: Datagram, tokens: Tokens, observatory: Observatory) {
  sender = datagram.sender.endpoint() else panic("a sender over UDP has an address")
  token = tokens.for_address(sender.address)
  today = time.date(Clock.now())

  turns.run(sender.address, () => {
    // The work is done on another thread, so that a crowded field doesn't hold up other consoles.
    computed = cores.compute(() => protocol.reply_to(datagram.bytes, token, observatory, today))
    some(some(reply)) = computed else return

    // A reply that can't be sent is like one that's lost on the way.
    _ = Udp.reply(socket, datagram.sender, reply)
  })
}

// Returns true if it was told to stop, and false if the socket failed.
fn serve(socket: net.Socket, observatory: Observatory) -> Bool {
  tokens = Tokens()

  // Further requests wait in the socket's buffer, and the system drops what doesn't fit there.
  tasks.workers<Datagram>(
    max_tasks: turns.max_held,
    limits: tasks.request_limits,
    () => receive(socket),
    datagram => answer(socket, datagram, tokens, observatory),
  )
  tasks.is_canceled()
}

fn main() -> u8 {
  // It serves the files that the command line names, and takes the catalog's epoch as it's given.
  claim before serve(_, served) {
    any cli.read<Options>(_, _, _, _, _) returned given {
      served.catalog.epoch == sky.day_of_epoch(given.epoch)
        and catalog_file.read(given.catalog.path(), _) returned served.catalog
        and instrument.read(given.instrument.path()) returned served.instrument
    }
  }

  options = cli.read<Options>("guide-star-picker") catch e { return cli.report(e) }
  instrument = instrument.read(options.instrument.path())
  catalog = catalog_file.read(options.catalog.path(), options.epoch) catch e {
    return io.report(2, "can't use the catalog {options.catalog}: {e}")
  }

  observatory = Observatory { catalog, instrument }
  _serving = serving.begin()
  socket = net.listen_udp(options.listen.host, options.listen.port)
  Console.line("listening on {options.listen} with {observatory.catalog.stars.size} stars")
  was_told_to_stop =
    tasks.cancel_when(() => serve(socket, observatory), () => { _ = Signal.wait_for_term() })
  if was_told_to_stop { 0 } else { io.report(1, "the socket failed") }
}
