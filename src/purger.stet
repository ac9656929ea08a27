// Runs the operator's purge command.
import cli
import exec
import ./answers { Outcome }
import ./targets { Target }

pub data Purger { program: cli.Setting, timeout: Duration }

// Runs `PROGRAM TARGET`, with the run's name in PURGE_RUN. A target begins with a slash, so it
// can't pass for an option.
pub fn Purger.purge(self, target: Target, run_name: Str) -> Outcome {
  claim before exec.run(command, _, _, _, _, _) { has_only_argument(command, target) }
  claim before exec.run(_, options, timeout, _, _, _) {
    options.settings is [variable]
      and variable.name == "PURGE_RUN"
      and variable.value == run_name
      and options.group is :tree(_)
      and timeout == @timeout
  }

  claim exec.run.calls.size == 1
  claim (result is :purged)
    == (last exec.run returned ended and ended.status is :exited(0) and ended.complete)

  options = exec.Start {
    output: :inherit,
    error: :inherit,
    // Nothing that the command starts may outlive it, or the purge wouldn't be over when it exits.
    group: :tree(0s),
    settings: [exec.any_env("PURGE_RUN", run_name)],
    // The operator chose the program, and may configure it through any variable.
    overrides: exec.any_environment(),
  }

  ended = exec.run(@command_for(target), options, timeout: @timeout) catch e {
    return :failed(
      if e.reason is :output_incomplete { "it left a process running" } else { "{e.reason}" }
    )
  }

  match ended.status {
    :exited(0) => :purged
    :exited(code) => :failed("it exited with {code}")
    :killed(signal) => :failed("it was killed by signal {signal}")
    else => panic("exec.run fails unless the command ended by itself")
  }
}

// A Command that has no words was rejected, as when the program's name is empty, and never starts.
// The limits in package.stet say which program it may be.
spec fn has_only_argument(command: Command, argument: Str) -> Bool {
  words = command.words()
  words.size == 0 or (words.size == 2 and words[1] == argument)
}

fn Purger.command_for(self, target: Target) -> Command {
  claim has_only_argument(result, target)

  "{@program.setting()} {exec.any_argument(target)}"
}
