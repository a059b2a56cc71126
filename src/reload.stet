// Runs a service's reload check.
import exec
import net
import tasks
import ./problem { Problem }
import ./report
import ./tail { Tail }
import ./token_map { Service }

// A check that didn't confirm.
pub data Failure { message: Text, output: Tail }

const piece_bytes = 65536

// Well over what a pipe holds, which is normally 64 KiB and at most 1 MiB.
const most_unread_bytes = 16 << 20

// Returns only if the check exits with 0, which is how a service confirms that it has reloaded.
pub fn confirm(service: Service, folder: Path, timeout: Duration) {
  // Nothing else decides that, such as what it printed.
  claim succeeds == (run_check returned none)

  claim before run_check(checked, in_folder, limit, _) {
    checked == service and in_folder == folder and limit == timeout
  }

  claim run_check.calls.size <= 1
  claim never uses programs except [run_check, Exec.pipe, let_anyone_write, leave_a_reader]

  // A file in its place could fill the disk with tokens, and `> /dev/stderr` would empty it.
  (reader, writer) = match Exec.pipe() {
    :ok(read_end, write_end) => (read_end, write_end)
    :failed(reason) => fail failure(service, :failed(reason), Tail.new())
  }

  let_anyone_write(writer)
  var output = Tail.new()
  bad_ending = tasks.cancel_when_with(
    edit output,
    () => run_check(service, folder, timeout, writer),
    lent => read_until_canceled(reader, edit lent),
  )

  Net.close(writer)
  is_closed = read_what_is_left(reader, edit output)
  if not is_closed and not as_cleanup(() => leave_a_reader(reader)) {
    report.failure(Problem {
      message: "{service.label}: what its reload check left running may stop when it next prints",
    })
  }

  status = bad_ending else return

  // If we were told to stop, the check's output explains nothing.
  fail failure(service, status, if status is :canceled { Tail.new() } else { output })
}

// To open /dev/stdout is to open the pipe anew, which its mode denies to a check that has become
// another user. They only get to write, since it may hold tokens. Stet can't change a pipe's mode
// itself. If this fails, most checks will still work, and the others will say what they were
// denied.
fn let_anyone_write(pipe: net.Conn) {
  claim before exec.run(command, options, _, _, _, _) {
    (command.words() == ["/bin/chmod", "622", "/proc/self/fd/3"] or command.words().is_empty())
      and options.output is :discard
      and options.error is :discard
  }

  claim never uses programs except [exec.run]

  options = exec.Start {
    output: :discard,
    error: :discard,
    extra_fds: [pipe.id()],
    input_permit: exec.any_input(),
    folder: "/",
  }

  _ = exec.run("/bin/chmod 622 /proc/self/fd/3", options) catch _ { return }
}

// Returns how the check ended, or none if it confirmed.
fn run_check(
  service: Service,
  folder: Path,
  timeout: Duration,
  pipe: net.Conn,
) -> exec.ExitStatus? {
  claim (result is none)
    == any exec.run(_, _, _, _, _, _) returned ended { ended.status is :exited(0) }

  // What's run is the service's whole command, in the given folder. If no program could be given
  // those words, as when one has a NUL, exec leaves the command empty and never starts it.
  claim before exec.run(command, options, limit, _, _, _) {
    (command.words() == service.reload or command.words().is_empty())
      and options.folder == folder
      and limit == timeout
  }

  // What it prints only goes to the pipe.
  claim before exec.run(_, options, _, _, _, _) {
    options.output is :conn(to) and to == pipe.id() and options.error is :same_as_output
  }

  claim exec.run.calls.size <= 1
  claim never uses programs except [exec.run]

  options = exec.Start {
    output: :conn(pipe.id()),
    error: :same_as_output,
    folder,
    // A check that's cut short is killed with all that it started. One that exits by itself may
    // leave a restarted service running.
    group: :tree_until_exit,
  }

  command = exec.any_program(service.reload[0], service.reload[1..])
  ended = exec.run(command, options, timeout) catch e { return e.result.status }
  if ended.status is :exited(0) { none } else { ended.status }
}

fn read_until_canceled(reader: net.Conn, edit output: Tail) {
  var piece = List<u8>()
  while Net.read(reader, edit piece, piece_bytes) is :ok(_) {
    output.add(piece)
    piece.clear()
  }

  // To return any sooner would stop the check.
  _ = tasks.sleep(forever)
}

// Doesn't wait, and doesn't keep up with a service that prints without end. Returns whether the
// pipe has no writer left.
fn read_what_is_left(reader: net.Conn, edit output: Tail) -> Bool {
  var piece = List<u8>(), total = 0
  while total < most_unread_bytes {
    :ok(size) = Net.read_some(reader, edit piece, piece_bytes) else return true
    if size == 0 { break }
    output.add(piece)
    piece.clear()
    total += size
  }

  false
}

// A service that still has the pipe would get SIGPIPE once we've closed it. So a `cat` is left to
// discard what it prints, and ends when the service does. The shell exits at once, which spares us
// a child to keep for each service. Returns whether that was started.
fn leave_a_reader(reader: net.Conn) -> Bool {
  claim before exec.run(command, options, _, _, _, _) {
    (command.words() == ["/bin/sh", "-c", "command -p cat <&3 &"] or command.words().is_empty())
      and options.output is :discard
      and options.error is :discard
  }

  claim never uses programs except [exec.run]

  options = exec.Start {
    output: :discard,
    error: :discard,
    extra_fds: [reader.id()],
    folder: "/",
    group: :tree_until_exit,
  }

  command = exec.any_program("/bin/sh", ["-c", "command -p cat <&3 &"])
  ended = exec.run(command, options) catch _ { return false }
  ended.status is :exited(0)
}

fn failure(service: Service, status: exec.ExitStatus, take output: Tail) -> Failure {
  outcome = match status {
    :exited(code) => "exited with {code}"
    :killed(signal) => "was killed by signal {signal}"
    :timed_out => "timed out"
    :canceled => "was interrupted"
    :needs_terminal => "needed a terminal"
    :not_runnable => "isn't a program that can be run"
    :failed(reason) => "couldn't be run: {reason}"
    :too_large => panic("the output has no limit")
  }

  Failure { message: "{service.label}: its reload check {outcome}", output }
}
