// Rotations that are interrupted, or that run while something else uses the files.
import file_details
import io
import sim
import tasks
import server/scenarios {
  CommandResult, power_loss, read_file, remove_file, run_command, start_command, wait, write_file,
}
import ./helpers { rotate_billing, undo_billing }
import ./host { on_host, text_of, whole_disk }
import ./machine {
  added_token, everyone_is_accepted, expect_rotated, expect_undone, first_files, kill_at,
  most_operations, stop_at, with_services,
}

with scenarios

fn expect_no_token(result: CommandResult) {
  printed = result.stdout + result.stderr
  expect not printed.contains("secret")
  expect printed.split_in(ascii_set(" \n:,\"="))
    .all(word => word.size < 64 or word == "#".repeat(64))
}

// No file that has a token in it may be open to everyone, whether it's finished or not.
fn expect_private_files() {
  on_host(() => {
    for found in io.walk(".", _ => true) {
      if found.stat.kind is not :file or found.stat.size == 0 { continue }
      if found.name == "map.json" or found.name.contains(".loaded") { continue }
      expect file_details.metadata(found.path, false)?.mode is some(0o600 | 0o640)
    }
  })
}

// The files that the machine didn't start with, apart from the journal's entry and the tests'
// flags.
fn leftovers() -> List<Text> {
  known = ["map.json", "map.json.rotations/billing"]
  on_host(() => {
    io.walk(".", _ => true).filter_map(found => {
      service = found.name.trim_suffix(".loaded").trim_suffix(".broken").trim_suffix(".stuck")
      is_known = known.has(found.name) or first_files.any(((name, _)) => name == service)
      if found.stat.kind is :folder or is_known { none } else { "{found.name}" }
    })
  })
}

// Expects a restart to finish and to leave no temporary file behind. Returns the new token.
fn finish() -> Text {
  expect everyone_is_accepted()
  expect run_command(rotate_billing).exit_code == 0
  expect leftovers() == []
  expect_rotated()
}

test "whatever fails, every caller is accepted at every moment, and a restart finishes" {
  set_time_limit(300s)
  with_services(() => {
    result = simulate(() => run_command(rotate_billing))
    expect_no_token(result)
    expect_private_files()
    if result.exit_code == 0 {
      power_loss()
      _ = expect_rotated()
    }

    _ = finish()
  })
}

test "a kill at any file operation, and then a power cut in the restart, locks nobody out" {
  set_time_limit(300s)
  with_services(() => {
    operation = each(1..=most_operations)
    was_killed = kill_at(operation, rotate_billing)
    if operation == most_operations { expect not was_killed }
    expect everyone_is_accepted()
    expect_private_files()

    // The restart builds on whatever the first run left unsynced.
    write_file("cron.broken", "")
    _ = run_command(rotate_billing)
    power_loss()
    remove_file("cron.broken")
    _ = finish()
  })
}

test "after a kill at any file operation, a restart keeps the token and removes the temporary" {
  set_time_limit(300s)
  with_services(() => {
    operation = each(1..=most_operations)
    _ = kill_at(operation, rotate_billing)
    added = added_token()
    was_unfinished = text_of("db").contains("old-secret")
    token = finish()
    if was_unfinished and added is some(first) { expect token == first }

    power_loss()
    expect leftovers() == []
  })
}

test "a temporary that has both live tokens is private, and is gone after the restart" {
  with_services(() => {
    // Each run is killed one operation later than the last, until one dies before a rename.
    for operation in 1..=most_operations {
      _ = kill_at(operation, rotate_billing)
      if leftovers().any(name => name.starts_with(".db") and text_of(name).size > 64) { break }
    }

    temporaries = leftovers().map(name => text_of(name))
    expect_private_files()
    token = finish()
    expect temporaries == ["old-secret\n{token}\n"]
  })
}

test "a killed save's temporary is removed even if its edit has been made by hand" {
  with_services(() => {
    // Each run is killed one operation later than the last, until cron's new token is in one.
    for operation in 1..=most_operations {
      _ = kill_at(operation, rotate_billing)
      if leftovers().any(name => name.starts_with(".cron") and text_of(name).size > 64) { break }
    }

    [temporary] = leftovers() else panic("expected one temporary")
    write_file("cron", text_of(temporary))
    _ = finish()
    power_loss()
    expect leftovers() == []
  })
}

test "commands that run at the same time lock nobody out, and lose no edit" {
  set_time_limit(300s)
  commands = [rotate_billing, rotate_billing, "rotate map.json audit", "status map.json"]
  with_services(() => {
    results =
      simulate(only: [], () => tasks.map_index(commands.size, at => run_command(commands[at])))
    for result in results {
      expect result.exit_code == 0 or result.stderr.ends_with("another retoken is using this map\n")
    }

    expect results.any(result => result.exit_code == 0)
    if results[0].exit_code == 0 or results[1].exit_code == 0 {
      expect not text_of("api").contains("old-secret")
    }

    expect text_of("api").contains("audit-secret") == (results[2].exit_code != 0)
  })
}

test "a signal stops the reload check, and the rotation with it" {
  with_services(() => {
    write_file("web.stuck", "")
    process = start_command(rotate_billing)
    wait(1m)
    process.signal(:term)
    expect process.wait_for_exit(10s) == 143
    expect process.stderr() == "retoken: billing: web (TOKEN): its reload check was interrupted\n"
    expect text_of("cron") == "old-secret\n"

    remove_file("web.stuck")
    _ = finish()
  })
}

// Starts a rotation whose check of this service takes an hour, and makes the edit in that time.
fn edit_during_reload(service: Str, change: fn()) -> Text {
  write_file("{service}.stuck", "")
  process = start_command(rotate_billing)
  wait(1m)
  change()
  remove_file("{service}.stuck")
  expect process.wait_for_exit(2h) == 1
  process.stderr()
}

test "a receiver that's restored from a backup stops the switch" {
  with_services(() => {
    expect edit_during_reload("db", () => write_file("db", "old-secret\n"))
      == "retoken: billing: db no longer lists the new token\n"
    _ = finish()
  })
}

test "a caller that's restored from a backup keeps the old token from being withdrawn" {
  with_services(() => {
    expect edit_during_reload("cron", () => write_file("cron", "old-secret\n"))
      == "retoken: billing: cron no longer has the new token\n"
    _ = finish()
  })
}

test "a token that's put in a caller's file by hand stops the rotation, and isn't named" {
  with_services(() => {
    for side in ["", ".loaded"] { write_file("db{side}", "old-secret\nstray-secret\n") }
    expect edit_during_reload("web", () => write_file("cron", "stray-secret\n"))
      == "retoken: billing: cron has neither the old token nor the new one\n"
    expect text_of("cron") == "stray-secret\n" and everyone_is_accepted()
  })
}

test "the old token stays if another token's caller takes it up during the rotation" {
  with_services(() => {
    expect edit_during_reload("cron", () => write_file("auditor", "old-secret\n"))
      == "retoken: billing: another token's caller presents the same old token to api (TOKENS)\n"
    expect everyone_is_accepted()
  })
}

test "a rotation isn't called done if the old token has come back" {
  with_services(() => {
    write_file("cron.stuck", "")
    process = start_command(rotate_billing)
    wait(1m)
    backup = text_of("api")
    write_file("db.stuck", "")
    wait(1h)
    write_file("api", backup)
    expect process.wait_for_exit(2h) == 1
    expect process.stderr() == "retoken: billing: a file was changed back during the rotation\n"

    for name in ["cron.stuck", "db.stuck"] { remove_file(name) }
    _ = finish()
  })
}

test "status raises no false alarm if a map's first rotation overtakes it" {
  with_services(() => {
    operation = each(1..=60)
    (status, rotation) = sim.pause_at_file_operation(
      operation,
      1m,
      () => run_command("status map.json"),
      _ => run_command(rotate_billing),
    )
    if operation == 60 { expect rotation is none }
    expect status.exit_code == 0
      or status
        == CommandResult { exit_code: 1, stderr: "retoken: another retoken is using this map\n" }
  })
}

// More than a whole undo makes, which "a kill at any of an undo's file operations" checks.
const most_undo_operations = 400

fn is_unfinished() -> Bool { read_file("map.json.rotations/billing") is not none }

// Expects the undo to be finished, or a restart to finish it, with no temporary file left behind.
fn finish_undo() {
  expect everyone_is_accepted()
  if is_unfinished() { expect run_command(undo_billing).exit_code == 0 }
  expect_undone()
  expect leftovers() == []
}

test "whatever fails in an undo, every caller stays accepted, and a restart finishes it" {
  set_time_limit(300s)
  with_services(() => {
    stop_at("cron", rotate_billing)
    result = simulate(() => run_command(undo_billing))
    expect_no_token(result)
    expect_private_files()
    if result.exit_code == 0 {
      power_loss()
      expect_undone()
    }

    finish_undo()
  })
}

test "after a kill at any of an undo's file operations, rotate is refused if any file had changed" {
  set_time_limit(300s)
  with_services(() => {
    stop_at("cron", rotate_billing)
    before = first_files.map(((name, _)) => text_of(name))
    operation = each(1..=most_undo_operations)
    was_killed = kill_at(operation, undo_billing)
    if operation == most_undo_operations { expect not was_killed }
    expect_private_files()
    has_begun = first_files.map(((name, _)) => text_of(name)) != before
    if each(false, true) { power_loss() }

    if has_begun and is_unfinished() {
      result = run_command(rotate_billing)
      expect result.exit_code == 1 and result.stdout == "" and result.stderr.contains("run undo")
    }

    // The restart builds on whatever the first run left unsynced.
    write_file("db.broken", "")
    _ = run_command(undo_billing)
    power_loss()
    remove_file("db.broken")
    finish_undo()
  })
}

test "a rotation that's killed at any file operation is undone, unless it has begun to withdraw" {
  set_time_limit(300s)
  with_services(() => {
    operation = each(1..=most_operations)
    _ = kill_at(operation, rotate_billing)

    // It may be in doubt, but only once every caller has reloaded with the new token.
    is_in_doubt = read_file("map.json.rotations/billing") is some(entry)
      and entry.contains(`"may_have_withdrawn":true`)
    if is_in_doubt {
      expect not (text_of("web.loaded") + text_of("cron.loaded")).contains("secret")
    }

    can_undo = is_unfinished()
      and not is_in_doubt
      and ["api", "db"].all(name => text_of(name).contains("old-secret"))
    expect run_command("status map.json").stdout.contains("it can still be undone") == can_undo
    expect run_command(undo_billing).exit_code == if can_undo { 0 } else { 1 }
    if can_undo {
      power_loss()
      expect_undone()
      expect leftovers() == []
    } else {
      _ = finish()
    }
  })
}

// If the rotation that has just stopped had withdrawn the old token, then nothing lets an undo
// begin: not a power cut, a restart that stops early, or a backup from before the rotation.
fn expect_no_undo_after_a_withdrawal() {
  if ["api", "db"].all(name => text_of(name).contains("old-secret")) { return }
  power_loss()
  if not is_unfinished() { return }
  stop_at("api", rotate_billing)
  for (name, contents) in first_files { write_file(name, contents) }

  before = whole_disk()
  expect not run_command("status map.json").stdout.contains("undone")
  result = run_command(undo_billing)
  expect result.exit_code == 1 and result.stdout == "" and result.stderr.contains("run rotate")
  expect whole_disk() == before
}

test "wherever a rotation is killed after a withdrawal, it's never undone" {
  set_time_limit(300s)
  with_services(() => {
    operation = each(1..=most_operations)
    _ = kill_at(operation, rotate_billing)
    expect_no_undo_after_a_withdrawal()
  })
}

test "whatever fails in a rotation, it's never undone after a withdrawal" {
  set_time_limit(300s)
  with_services(() => {
    _ = simulate(() => run_command(rotate_billing))
    expect_no_undo_after_a_withdrawal()
  })
}

test "an undo and other commands at the same time lock nobody out, and lose no edit" {
  set_time_limit(300s)
  commands = [undo_billing, undo_billing, rotate_billing, "rotate map.json audit"]
  with_services(() => {
    stop_at("cron", rotate_billing)
    token = text_of("cron").trim()
    results =
      simulate(only: [], () => tasks.map_index(commands.size, at => run_command(commands[at])))
    for result in results {
      expect result.exit_code == 0
        or result.stderr.ends_with("another retoken is using this map\n")
        or result.stderr.ends_with("nothing to undo\n")
    }

    undos = results[..2].count(result => result.exit_code == 0)
    expect undos <= 1 and results.any(result => result.exit_code == 0) and everyone_is_accepted()
    expect text_of("api").contains(token) == (undos == 0)
    expect text_of("api").contains("old-secret") == (results[2].exit_code != 0)
    expect text_of("api").contains("audit-secret") == (results[3].exit_code != 0)
  })
}

test "a signal stops an undo, which keeps the lock until then" {
  with_services(() => {
    stop_at("cron", rotate_billing)
    write_file("web.stuck", "")
    process = start_command(undo_billing)
    wait(1m)
    for command in [rotate_billing, undo_billing, "status map.json"] {
      who = if command.starts_with("status") { "retoken" } else { "retoken: billing" }
      expect run_command(command)
        == CommandResult { exit_code: 1, stderr: "{who}: another retoken is using this map\n" }
    }

    process.signal(:term)
    expect process.wait_for_exit(10s) == 143
    expect process.stderr() == "retoken: billing: web (TOKEN): its reload check was interrupted\n"

    remove_file("web.stuck")
    finish_undo()
  })
}
