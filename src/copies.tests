// Maps that name their journal, and deployments that replace them with copies.
import io
import sim
import tasks
import server/scenarios {
  CommandResult, power_loss, read_file, remove_file, run_command, start_command, wait, write_file,
}
import ./helpers { rotate_billing }
import ./host { Opening, link, on_host, open_to_others, set_mode, text_of, whole_disk }
import ./machine {
  everyone_is_accepted, expect_rotated, kill_at, map_with, most_operations, shown_output,
  with_services,
}

with scenarios

// Leaves billing's rotation unfinished, with every caller switched.
fn stop_after_switch() {
  write_file("cron.broken", "")
  expect run_command(rotate_billing).stderr
    .ends_with("cron: its reload check exited with 7\n{shown_output("cron")}")
  remove_file("cron.broken")
}

test "after a kill at any file operation and a power cut, a new copy of the map finishes" {
  set_time_limit(300s)
  with_services(() => {
    map = map_with("var/lib/state")
    write_file("map.json", map)
    operation = each(1..=most_operations)
    was_killed = kill_at(operation, rotate_billing)
    if operation == most_operations { expect not was_killed }

    // The restart builds on whatever the first run left unsynced.
    stop_after_switch()
    token = text_of("cron").trim()
    power_loss()
    write_file("next.json", map)
    link("map.json", "next.json")
    expect run_command("status map.json").exit_code == 1
    expect run_command(rotate_billing).exit_code == 0
    expect expect_rotated() == token
    expect run_command("status map.json").exit_code == 0
    expect whole_disk().all(((name, _)) => not name.contains(".rotations"))
  })
}

test "copies of a map take turns, lock nobody out, and lose no edit" {
  set_time_limit(300s)
  commands = [rotate_billing, "rotate b.json billing", "rotate c.json audit", "status c.json"]
  with_services(() => {
    for name in ["map.json", "b.json", "c.json"] { write_file(name, map_with("state")) }
    results =
      simulate(only: [], () => tasks.map_index(commands.size, at => run_command(commands[at])))
    for result in results {
      expect result.exit_code == 0 or result.stderr.ends_with("another retoken is using this map\n")
    }

    expect results.any(result => result.exit_code == 0) and everyone_is_accepted()
    expect text_of("api").contains("old-secret")
      == (results[0].exit_code != 0 and results[1].exit_code != 0)
    expect text_of("api").contains("audit-secret") == (results[2].exit_code != 0)
  })
}

// Starts billing's rotation, and returns while web's check is taking an hour.
fn start_slow_rotation() -> scenarios.HostProcess {
  write_file("web.stuck", "")
  process = start_command(rotate_billing)
  wait(1m)
  remove_file("web.stuck")
  process
}

test "a running rotation keeps its journal, whatever the map comes to name" {
  with_services(() => {
    journals: List<Text?> = [none, "state", "other"]
    write_file("map.json", map_with(each(journals)))
    process = start_slow_rotation()
    write_file("map.json", map_with(each(journals)))
    expect process.wait_for_exit(2h) == 0
    _ = expect_rotated()
    expect whole_disk().all(((name, _)) => not name.ends_with("/billing"))
  })
}

test "a running rotation keeps its journal if a link on the way to it is moved" {
  with_services(() => {
    on_host(() => for name in ["first", "second"] { io.make_folders("./{name}") })
    link("var", "first")
    write_file("map.json", map_with("var/state"))
    process = start_slow_rotation()
    expect read_file("first/state/billing") is not none
    link("var", "second")
    expect process.wait_for_exit(2h) == 0
    expect read_file("first/state/billing") is none
  })
}

test "another journal isn't used while the one beside the map has a rotation" {
  with_services(() => {
    if each(true, false) { stop_after_switch() } else { _ = start_slow_rotation() }
    write_file("map.json", map_with("state"))
    before = whole_disk()
    result = run_command(each(rotate_billing, "rotate map.json audit", "status map.json"))
    expect result.exit_code == 1 and result.stdout == ""
    expect result.stderr.contains("/here/map.json.rotations holds an unfinished rotation")
    expect whole_disk() == before
  })
}

test "a journal that's named as a rotation begins locks nobody out, and doesn't hide it" {
  with_services(() => {
    expect run_command("rotate map.json audit").exit_code == 0
    write_file("cron.broken", "")
    operation = each(1..=120)
    _ = sim.pause_at_file_operation(
      operation,
      1m,
      () => run_command(rotate_billing),
      _ => {
        write_file("map.json", map_with("state"))
        run_command(rotate_billing)
      },
    )

    expect everyone_is_accepted() and run_command("status map.json").exit_code == 1
  })
}

test "a map may name the journal beside it, however that's spelled" {
  with_services(() => {
    stop_after_switch()
    link("top", ".")
    spelling = each("", "./", "/here/", "top/") + "map.json.rotations" + each("", "/")
    write_file("map.json", map_with(spelling))
    expect run_command(rotate_billing).stdout.starts_with("billing: resuming")
    _ = expect_rotated()
  })
}

test "an old journal with no rotation in it doesn't hold up the named one" {
  with_services(() => {
    expect run_command(rotate_billing).exit_code == 0
    set_mode("map.json.rotations", each(0o700, 0o755))
    write_file("map.json", map_with("state"))
    before = whole_disk()
    expect run_command("status map.json").exit_code == 0 and whole_disk() == before
    stop_after_switch()
    expect read_file("state/billing") is not none
  })
}

test "a named journal that others can use is refused, however it's spelled" {
  with_services(() => {
    write_file("map.json", map_with(each("state", "state/", "./state/.")))
    on_host(() => io.make_private_folders("state"))
    opening = each(Opening.mode(each(0o750, 0o702)), :owner, :link)
    on_host(() => open_to_others("state", opening))
    result = run_command(each(rotate_billing, "status map.json"))
    expect result.exit_code == 1 and result.stdout == ""
    expect result.stderr.ends_with("/here/state has to be a folder that only this user can open\n")
  })
}

test "an empty journal is a bad map" {
  with_services(() => {
    write_file("map.json", map_with(""))
    expect run_command(each(rotate_billing, "status map.json"))
      == CommandResult { exit_code: 2, stderr: "retoken: map.json: journal: can't be empty\n" }
  })
}
