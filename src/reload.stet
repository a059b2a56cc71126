// Runs a service's reload check.
import exec
import ./problem { Problem }
import ./token_map { Service }

// Returns only if the check exits with 0, which is how a service confirms that it has reloaded.
pub fn confirm(service: Service, folder: Path, timeout: Duration) {
  claim if succeeds {
    any exec.run(_, _, _, _, _, _) returned ended { ended.status is :exited(0) }
  }

  // What's run is the service's whole command, in the given folder. If no program could be given
  // those words, as when one has a NUL, exec leaves the command empty and never starts it.
  claim before exec.run(command, options, limit, _, _, _) {
    (command.words() == service.reload or command.words().is_empty())
      and options.folder == folder
      and limit == timeout
  }

  // Nothing that it prints gets out.
  claim before exec.run(_, options, _, _, _, _) {
    options.output is :discard and options.error is :discard
  }

  claim exec.run.calls.size <= 1
  claim never uses programs except [exec.run]

  options = exec.Start {
    // A check may print the settings, so nothing that it prints can go in a report.
    output: :discard,
    error: :discard,
    folder,
    // A check that's cut short is killed with all that it started. One that exits by itself may
    // leave a restarted service running.
    group: :tree_until_exit,
  }

  command = exec.any_program(service.reload[0], service.reload[1..])
  ended = exec.run(command, options, timeout) catch e { fail problem(service, e.result.status) }
  if ended.status is not :exited(0) { fail problem(service, ended.status) }
}

fn problem(service: Service, status: exec.ExitStatus) -> Problem {
  outcome = match status {
    :exited(code) => "exited with {code}"
    :killed(signal) => "was killed by signal {signal}"
    :timed_out => "timed out"
    :canceled => "was interrupted"
    :needs_terminal => "needed a terminal"
    :not_runnable => "isn't a program that can be run"
    :failed(reason) => "couldn't be run: {reason}"
    :too_large => panic("the output is discarded")
  }

  Problem { message: "{service.label}: its reload check {outcome}" }
}
