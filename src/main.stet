// retoken rotate MAP NAME [--timeout DURATION]
// retoken undo MAP NAME [--timeout DURATION]
// retoken status MAP
import cli
import exec
import io
import sockets
import ./failed_check
import ./job { Job, Kind }
import ./journal
import ./reload
import ./report
import ./rotate
import ./settings_file
import ./status
import ./tail
import ./token_map { TokenMap }
import ./undo

// The claims in src/rotate.stet and src/undo.stet can't be bypassed by another way to a settings
// file or a check.
claim never uses settings_file.SettingsFile.save except [Job.save_and_reload]
claim never uses reload.confirm except [Job.save_and_reload]
claim never uses Job.save_and_reload except [rotate.take_step, undo.take_step]
claim never uses rotate.take_step except [rotate.take_all_steps]
claim never uses rotate.take_all_steps except [rotate.run]
claim never uses rotate.begin except [rotate.run]
claim never uses undo.take_step except [undo.take_all_steps]
claim never uses undo.take_all_steps except [undo.run]
claim never uses journal.Journal.record except [rotate.begin, rotate.take_step, undo.run]
claim never uses journal.Journal.forget except [rotate.run, undo.run]
claim never uses programs except [reload.confirm]

// Nor can a check's output be shown by code that hasn't looked for the tokens to hide.
claim never uses tail.Tail.show except [failed_check.explain]

// Only the settings files and the journal are written, and no backup or log. A reload check may
// write what it likes.
claim never uses files except [
  files.read,
  settings_file.SettingsFile.save,
  journal.Journal.record,
  io.make_private_folders,
  io.sync_parent,
  io.Folder.open_to_edit,
  io.Folder.lock,
  journal.Journal.forget,
  exec.run,
]

// Rotates the access tokens that local services share.
data Options { command: Command }

type Command =
  | rotate(map: cli.File, name: Text, CheckOptions)  // replace a token, or finish replacing it
  | undo(map: cli.File, name: Text, CheckOptions)    // take back an unfinished rotation
  | status(map: cli.File)                            // look for lockouts and unfinished rotations

data CheckOptions {
  timeout: Timeout?,  // the time limit for each reload check, such as 30s
}

type Timeout = Duration where it > 0s, "has to be more than 0s"

Options is cli.Cli { command as "COMMAND" }
CheckOptions is cli.Cli { timeout as "--timeout DURATION" }

const needs_attention: u8 = 1
const bad_usage: u8 = 2
const signal_grace = 5s

fn run_job(kind: Kind, map: TokenMap, name: Str, options: CheckOptions) -> u8 {
  claim if succeeds and result == 0 {
    match kind {
      :rotation => any rotate.run(job) returned _ { is_for(job, map, name) }
      :undo => any undo.run(job) returned _ { is_for(job, map, name) }
    }
  }

  job = Job { kind, map, group: map.group(name), timeout: options.timeout else forever }
  {
    match kind {
      :rotation => rotate.run(job)
      :undo => undo.run(job)
    }
  } catch problem {
    report.failure_of(job.group.name, problem)
    return needs_attention
  }

  0
}

spec fn is_for(job: Job, map: TokenMap, name: Str) -> Bool {
  job.group.name == name and map.groups.has(job.group)
}

fn run(command: Command) -> u8 {
  claim if command is not :rotate(_, _, _) {
    rotate.run never called and journal.open_or_make never called
  }

  claim if command is not :undo(_, _, _) { undo.run never called }

  match command {
    :rotate(map, name, options) => run_job(:rotation, token_map.load(map.path()), name, options)
    :undo(map, name, options) => run_job(:undo, token_map.load(map.path()), name, options)
    :status(map) => if status.show(token_map.load(map.path())) { 0 } else { needs_attention }
  }
}

fn main() -> u8 {
  options = cli.read<Options>("retoken") catch e { return cli.report(e) }

  // It's safe to be killed anywhere. A signal is only caught so that a reload check can stop
  // cleanly, and a save can remove its temporary file.
  (exit_code, received) = sockets.until_signal([:int, :term, :hup], signal_grace, () => {
    run(options.command) catch problem {
      report.failure(problem)
      bad_usage
    }
  })

  if received is some(signal) { Signals.exit_with_signal(signal) }
  exit_code
}
