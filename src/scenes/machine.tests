// Sets up the simulated machine on which the scenes run the real main, and starts and stops it.
import exec { Script }
import server/scenarios { CommandResult, HostProcess, run_command, start_command, wait, wait_for }
import ../main
import ../samples

with scenarios

pub const serve_arguments = "serve --customers customers.json --run evict"

pub const succeeding = Script { steps: [:sleep(10ms)] }
pub const failing = Script { steps: [:sleep(10ms)], code: 1 }
pub const held = Script { steps: [:sleep(5m)] }

// No daemon is running yet. The purge command follows the script, or with none, it's `program`.
pub fn with_machine(
  customers: Str = samples.acme_and_bolt,
  evict: Script? = succeeding,
  program: concurrent fn(Str) -> u8 = scenarios.no_other_programs,
  scene: fn(),
) {
  files = [("customers.json", customers.bytes)]
  scenarios.run(main.main, autostart: false, files: files, other_programs: program, () => {
    if evict is some(script) { Exec.register("evict", script) }
    scene()
  })
}

// For a scene with one daemon, whose runs take long enough for requests to wait behind them.
pub fn with_daemon(
  flags: Str = "",
  customers: Str = samples.customers_json,
  evict: Script = Script { steps: [:sleep(10s)] },
  scene: fn(HostProcess),
) {
  with_machine(customers, evict, scene: () => scene(start(flags)))
}

// Starts a daemon, without waiting for it to listen.
pub fn launch(flags: Str = "") -> HostProcess {
  start_command("{serve_arguments} --socket purge.sock {flags}")
}

pub fn start(flags: Str = "") -> HostProcess {
  daemon = launch(flags)
  wait_for(5s, () => daemon.stdout() == "listening on purge.sock\n")
  daemon
}

// Starts a daemon on the folder `state`. It doesn't pause between tries, unless the flags say so.
pub fn start_saving(flags: Str = "") -> HostProcess {
  pause = if flags.contains("--pause") { "" } else { "--pause 0s" }
  start("--state state {pause} {flags}")
}

pub type Stop = kill | term | power_loss

pub fn stop(daemon: HostProcess, how: Stop = :kill) {
  wait(1s)
  match how {
    :kill => daemon.signal(:kill)
    :term => daemon.signal(:term)
    :power_loss => scenarios.power_loss()
  }

  wait_for(10s, () => daemon.exit_code() is not none)
}

// Has the next runs go this way, whatever their paths.
pub fn next_runs(scripts: [Script]) {
  for script in scripts { Exec.register_once("evict", script) }
}

// The paths that the command has been given so far.
pub fn purged() -> Text { Exec.calls.map(call => call[1..].join(" ")).join(" ") }

// Starts a daemon on the state folder, and returns the paths that it runs in its first minute.
pub fn runs_after_start(flags: Str = "") -> (HostProcess, Text) {
  before = purged().size
  daemon = start_saving(flags)
  wait(1m)
  (daemon, purged()[before..].trim())
}

// Runs `purge` or `receipt`.
pub fn run_client(arguments: Str) -> CommandResult {
  run_command("{arguments} --socket purge.sock")
}
