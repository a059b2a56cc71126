// retoken status MAP
import cli
import ./report
import ./status
import ./token_map

// Rotates the access tokens that local services share.
data Options { command: Command }

type Command =
  | status(map: cli.File)  // say whether every caller is accepted

Options is cli.Cli { command as "COMMAND" }

const needs_attention: u8 = 1
const bad_usage: u8 = 2

fn main() -> u8 {
  options = cli.read<Options>("retoken") catch e { return cli.report(e) }
  :status(file) = options.command
  map = token_map.load(file.path()) catch e {
    report.failure(e)
    return bad_usage
  }

  if status.show(map) { 0 } else { needs_attention }
}
