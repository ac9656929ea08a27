// condenser serve --socket FILE --customers FILE --run PROGRAM
// condenser purge --socket FILE PATH...
// condenser receipt --socket FILE NAME...
import cli
import codec
import error
import net
import settings
import sockets
import server/listener
import ./client
import ./condenser { Condenser, Retries, Tries }
import ./customers { Customer, Customers }
import ./desk { Desk }
import ./journal
import ./names { Names }
import ./protocol { Ask }
import ./purger { Purger }
import ./runner
import ./saving { Keep }
import ./session
import ./targets { Target }

// The claims on these functions cover the whole program, since there's no way around them.
claim never uses programs except [runner.run_next]
claim never uses Desk.begin_run except [runner.run_next]
claim never uses Desk.end_run except [runner.run_next]
claim never uses Desk.admit except [session.serve]
claim never uses Desk.collect except [session.serve]
claim never uses Desk.refuse except [session.serve]
claim never uses Desk.take_replies except [session.serve]
claim never uses Desk.leave except [session.serve]
claim never uses Desk.end_save except [journal.save]

// Condenses purge requests into fewer commands, and gives each caller a receipt.
type Command =
  | serve(Serve)                       // run the daemon
  | purge(paths: Paths, Purge)         // ask the daemon to purge some paths, and print the receipts
  | receipt(names: Requests, Receipt)  // wait for earlier requests' answers, and print the receipts

data Serve {
  socket: cli.File,        // the Unix socket to listen on
  customers: cli.File,     // a JSON list of the customers
  run: cli.Setting,        // the purge command, which is given one path
  timeout: Timeout = 10m,  // the time limit for each run
  tries: Tries = 5,        // how many runs a request gets, before any last run of its own path
  pause: Delay = 10s,      // how long a request waits between its tries
  gather: Delay = 100ms,   // how long an idle daemon waits for the rest of a burst
  state: cli.File?,        // the folder to save requests in, so that they outlast a restart
  keep: Keep = 1_000_000,  // how many answers are kept for collecting
}

data Purge {
  socket: cli.File,                           // the daemon's socket
  within: Delay = protocol.default_deadline,  // how soon the purges should be over
  detach: Bool,                               // only wait until the daemon has saved the requests
}

data Receipt {
  socket: cli.File,  // the daemon's socket
}

type Paths = List<Target> where it.size > 0
type Requests = List<Text> where it.size > 0
type Timeout = Duration where it > 0s
type Delay = Duration where it >= 0s

Command is cli.Cli

Serve is cli.Cli {
  run as "--run PROGRAM"
  state as "--state FOLDER"
  timeout as "--timeout DURATION"
  pause as "--pause DURATION"
  gather as "--gather DURATION"
}

Purge is cli.Cli { within as "--within DURATION" }

fn load_customers(file: Path) -> Customers {
  Customers(settings.json_file<List<Customer>>(file)) catch customers.Mistake(mistake) {
    fail settings.invalid("--customers", "{mistake}")
  }
}

fn serve(options: Serve) {
  known = load_customers(options.customers.path())
  retries = Retries { tries: options.tries, pause: options.pause }
  launch_id = codec.hex(Random.bytes(8))
  folder = options.state else {
    socket = listen(options)
    with Desk = desk.State(Condenser(known, retries), Clock.monotonic()) {
      serve_callers(socket, options, Names { first: launch_id })
    }

    return
  }

  var opened = journal.open(folder.path(), launch_id)
  names = copy opened.ledger.names
  with Desk = desk.State.restored(known, retries, take opened.ledger, opened.epoch, options.keep) {
    socket = listen(options)
    journal.save_during(edit opened.log, () => serve_callers(socket, options, names))
  }
}

// Any user may connect, since each request is checked against the caller's user id.
fn listen(options: Serve) -> net.Conn {
  socket = net.listen_at(options.socket.path())
  if Sockets.set_permissions(socket, 0o666, none, none) is :failed(cause) {
    fail error.other("can't open the socket to other users: {cause}")
  }

  socket
}

fn serve_callers(socket: net.Conn, options: Serve, names: Names) {
  command = Purger { program: options.run, timeout: options.timeout }
  Console.line("listening on {options.socket}")
  listener.serve_on(
    socket,
    session.options,
    () => Net.accept(socket),
    connection => session.serve(edit connection, names),
    session.say_goodbye,
    background: () => runner.feed(command, options.gather, names),
  )

  Log.line("stopped (unanswered requests: {Desk.unanswered_count()})")
}

fn main() -> u8 {
  match cli.read<Command>("condenser") {
    :serve(options) => serve(options)
    :purge(paths, options) => {
      asks = paths.map(path => Ask { path, within_ms: options.within.ms() })
      if not client.purge(options.socket.path(), asks, options.detach) { return 1 }
    }
    :receipt(names, options) => if not client.collect(options.socket.path(), names) { return 1 }
  }

  0
}
