// Rotations and undos whose services are changed under them, as a deployment or an operator might
// do.
import io
import tasks
import server/scenarios { kill, main_host, start_command, wait, write_file }
import ./helpers { entry, map_of, rotate_billing, undo_billing }
import ./host { link, set_mode, write_private }
import ./main

with scenarios

// Each service's file is a link. web2 and api2 are second services that use web's and api's, and
// late and spare are only there if a test adds them.
const callers: List<Text> = ["web", "cron", "web2", "late"]
const receivers: List<Text> = ["api", "db", "api2", "spare"]

fn with_services(scene: fn()) {
  scenarios.run(
    main.main,
    autostart: false,
    other_programs: name => slow_reload_check(name),
    () => {
      write_file("map.json", map_of([entry("billing", "web cron web2", "api db api2")]))
      for name in ["web", "cron", "api", "db"] { deploy(name, "{name}.first", "old-secret\n") }
      for name in ["web", "api"] { link("{name}2", name) }
      for name in "web cron web2 api db api2".words() {
        write_file("{name}.loaded", "old-secret\n")
      }

      scene()
    },
  )
}

fn deploy(name: Str, target: Str, contents: Str) {
  write_private(target, contents)
  link(name, target)
}

// Follows links, which scenarios.read_file doesn't.
fn read_file(name: Str) -> Text? {
  main_host().run_function(() => {
    io.read_text("./{name}") catch e {
      if e.reason is :missing { none } else { panic("{e}") }
    }
  })
}

fn text_of(name: Str) -> Text { read_file(name) else panic("{name} is missing") }

// Takes an hour, and then loads the service's file into its memory, NAME.loaded.
fn slow_reload_check(program: Str) -> u8 {
  if program != "reload" { return helpers.other_program(program) }
  name = "{Env.args()[0]}"
  expect everyone_is_accepted()
  if tasks.sleep(1h) is not :woke { return 1 }
  write_file("{name}.loaded", text_of(name))
  expect everyone_is_accepted()
  0
}

// What these services have in their files and in their memories.
fn copies(names: [Text]) -> List<Text> {
  names.flat_map(name => [name, "{name}.loaded"]).filter_map(name => read_file(name))
}

fn everyone_is_accepted() -> Bool {
  copies(callers).all(token => copies(receivers).all(list => list.words().has(token.trim())))
}

// Every file and every service has the same new token, and no other.
fn expect_rotated() {
  token = text_of("web")
  expect token.trim().size == 64 and copies(callers + receivers).all(held => held == token)
}

fn finish() {
  process = start_command(rotate_billing)
  expect process.wait_for_exit(24h) == 0
  expect_rotated()
}

test "a shared file that's restored isn't saved again behind its first service's back" {
  with_services(() => {
    process = start_command(rotate_billing)
    wait(90m)  // api has confirmed, and db is reloading.
    for name in ["api.first", "api.loaded"] { write_file(name, "old-secret\n") }
    expect process.wait_for_exit(24h) == 1
    expect process.stderr() == "retoken: billing: api no longer lists the new token\n"
    finish()
  })
}

const reload_checks = 9

// Starts the command, and calls `change` during the reload check with this number, with each
// version of the file so far. Returns the exit code, or none if the change itself locked a caller
// out.
fn change_during(check: Int, name: Str, change: fn([Text]), command: Str = rotate_billing) -> Int? {
  var versions: List<Text> = [text_of(name)]
  process = start_command(command)
  for at in 1..=check {
    wait(if at == 1 { 30m } else { 1h })
    versions.push_unique(text_of(name))
  }

  change(versions)
  if not everyone_is_accepted() {
    kill()
    return none
  }

  process.wait_for_exit(24h) else panic("the command hangs")
}

test "whenever a file goes back to an earlier version, the rotation locks nobody out" {
  set_time_limit(300s)
  with_services(() => {
    name = each("web", "cron", "api", "db")
    exit_code = change_during(each(1..=reload_checks), name, versions => {
      earlier = versions[each(0..versions.size)]
      deploy(name, each("{name}.first", "{name}.second"), earlier)
      for service in callers + receivers {
        if service.starts_with(name) { write_file("{service}.loaded", earlier) }
      }
    }) else return

    expect everyone_is_accepted()
    if exit_code == 0 { expect_rotated() } else { finish() }
  })
}

test "a caller whose link is moved to a file with the old token keeps that token accepted" {
  with_services(() => {
    process = start_command(rotate_billing)
    wait(5h + 30m)  // The last caller is reloading.
    deploy("cron", "cron.second", "old-secret\n")
    expect process.wait_for_exit(24h) == 1
    expect process.stderr() == "retoken: billing: cron no longer has the new token\n"
    finish()
  })
}

test "a caller that joins the map during a rotation keeps the old token accepted" {
  with_services(() => {
    process = start_command(rotate_billing)
    wait(30m)
    deploy("late", "late.first", "old-secret\n")
    write_file("map.json", map_of([entry("billing", "web cron web2 late", "api db api2")]))
    expect process.wait_for_exit(24h) == 1
    expect process.stderr() == "retoken: billing: the map's entry was changed during the rotation\n"
    finish()
  })
}

test "whenever a service joins the map, the rotation locks nobody out" {
  set_time_limit(300s)
  with_services(() => {
    (model, joining) = each(("web", "late"), ("api", "spare"))
    exit_code = change_during(each(1..=reload_checks), model, versions => {
      contents = versions[each(0..versions.size)]
      deploy(joining, "{joining}.first", contents)
      write_file("{joining}.loaded", contents)
      listed = each("{joining} {model} ", "{model} {joining} ")
      write_file("map.json", map_of([
        entry(
          "billing",
          "web cron web2".replace("{model} ", listed),
          "api db api2".replace("{model} ", listed),
        ),
      ]))
    }) else return

    expect everyone_is_accepted()
    if exit_code == 0 { expect_rotated() } else { finish() }
  })
}

test "a change that undoes nothing doesn't stop a rotation" {
  set_time_limit(300s)
  with_services(() => {
    name = each("web", "api")
    exit_code = change_during(each(1..=reload_checks), name, _ => {
      deploy(name, "{name}.second", text_of(name))
      write_file("map.json", map_of([
        entry("other", "elsewhere", "nowhere"),
        entry("billing", "web cron web2", "api db api2"),
      ]))
    })

    expect exit_code == 0
    expect_rotated()
  })
}

test "whenever the map is opened to every user, no further step is taken" {
  set_time_limit(300s)
  with_services(() => {
    check = each(1..=reload_checks)
    process = start_command(rotate_billing)
    wait(1h * check - 30m)
    set_mode("map.json", 0o666)
    before = ["web", "cron", "api", "db"].map(name => text_of(name))

    // There's only time for the check that's running.
    expect process.wait_for_exit(31m) == 1 and process.stderr().contains("map.json")
    expect ["web", "cron", "api", "db"].map(name => text_of(name)) == before
    set_mode("map.json", 0o664)
    finish()
  })
}

// Kills the command during the reload check with this number, after that step's save.
fn stop_during(check: Int, command: Str = rotate_billing) {
  _ = start_command(command)
  wait(1h * check - 30m)
  kill()
}

test "wherever a rotation stopped, a restart does nothing if any caller has an unknown token" {
  set_time_limit(300s)
  with_services(() => {
    stop_during(each(1..=reload_checks))
    for name in ["api", "db"] { write_file("{name}.first", "old-secret\nby-hand\n") }
    caller = each("web", "cron")
    write_file("{caller}.first", "by-hand\n")
    before = copies(callers + receivers)

    // A check would take an hour.
    process = start_command(rotate_billing)
    expect process.wait_for_exit(1m) == 1 and process.stdout() == ""
    expect process.stderr().starts_with("retoken: billing: {caller} has neither")
    expect copies(callers + receivers) == before
  })
}

// Gives these callers a token of their own in the map, with the same receivers.
fn regroup(staying: Str, moving: Str) {
  var entries: List<Text> = [entry("own", moving, "api db api2")]
  if not staying.is_empty() { entries.push(entry("billing", staying, "api db api2")) }
  write_file("map.json", map_of(entries))
}

fn expect_refusal(name: Str, message: Str) {
  process = start_command("rotate map.json {name}")
  expect process.wait_for_exit(24h) == 1
  expect process.stderr() == "retoken: {name}: {message}\n"
}

const overlap = "the unfinished rotation of billing has the same tokens, so finish that first"

test "a token that's renamed in mid-rotation isn't called rotated while its old value is listed" {
  with_services(() => {
    stop_during(6)
    regroup("", "web cron web2")
    expect_refusal("own", overlap)
  })
}

test "another token's rotation doesn't withdraw the old token from a caller that hasn't reloaded" {
  with_services(() => {
    stop_during(4)
    regroup("web web2", "cron")
    expect_refusal("own", overlap)
  })
}

test "a caller that's moved to another token before it has reloaded keeps the old one accepted" {
  with_services(() => {
    stop_during(5)
    regroup("web web2", "cron")
    expect_refusal("billing", "another token's caller presents the new token to api")
  })
}

test "however a stopped rotation's callers are regrouped, they stay accepted and it can finish" {
  set_time_limit(300s)
  with_services(() => {
    first_map = text_of("map.json")
    stop_during(each(1..=reload_checks))
    (staying, moving) = each(("web web2", "cron"), ("cron", "web web2"), ("", "web cron web2"))
    regroup(staying, moving)
    name = if staying.is_empty() { "own" } else { each("own", "billing") }
    expect start_command("rotate map.json {name}").wait_for_exit(24h) == 1
    expect everyone_is_accepted()

    write_file("map.json", first_map)
    finish()
  })
}

// By then every caller's file has the new token, and so an undo takes all its steps.
const last_switch = 6

// Runs the undo again unless it has succeeded, and expects every file and service to be as it
// began.
fn expect_undone(exit_code: Int) {
  expect everyone_is_accepted()
  if exit_code != 0 { expect start_command(undo_billing).wait_for_exit(24h) == 0 }
  expect copies(callers + receivers).all(held => held == "old-secret\n")
}

test "whenever a file goes back to an earlier version, the undo locks nobody out" {
  set_time_limit(300s)
  with_services(() => {
    stop_during(last_switch)
    name = each("web", "cron", "api", "db")
    exit_code = change_during(each(1..=reload_checks), name, versions => {
      earlier = versions[each(0..versions.size)]
      deploy(name, each("{name}.first", "{name}.second"), earlier)
      for service in callers + receivers {
        if service.starts_with(name) { write_file("{service}.loaded", earlier) }
      }
    }, undo_billing) else return

    expect_undone(exit_code)
  })
}

test "whenever a service joins the map, the undo stops, and a restart includes it" {
  set_time_limit(300s)
  with_services(() => {
    stop_during(last_switch)
    (model, joining) = each(("web", "late"), ("api", "spare"))
    exit_code = change_during(each(1..=reload_checks), model, versions => {
      contents = versions[each(0..versions.size)]
      deploy(joining, "{joining}.first", contents)
      write_file("{joining}.loaded", contents)
      write_file("map.json", map_of([
        entry(
          "billing",
          "web cron web2".replace("{model} ", "{joining} {model} "),
          "api db api2".replace("{model} ", "{joining} {model} "),
        ),
      ]))
    }, undo_billing) else return

    expect exit_code == 1
    expect_undone(exit_code)
  })
}

test "whenever the map is opened to every user, an undo takes no further step" {
  set_time_limit(300s)
  with_services(() => {
    stop_during(last_switch)
    process = start_command(undo_billing)
    wait(1h * each(1..=reload_checks) - 30m)
    set_mode("map.json", 0o666)
    before = ["web", "cron", "api", "db"].map(name => text_of(name))
    expect process.wait_for_exit(31m) == 1 and process.stderr().contains("map.json")
    expect ["web", "cron", "api", "db"].map(name => text_of(name)) == before
  })
}

test "an undo that skipped the receivers doesn't switch back a caller that turns up on the new token" {
  with_services(() => {
    stop_during(4)
    switched = text_of("web")
    write_file("web.first", "old-secret\n")
    process = start_command(undo_billing)
    wait(30m)  // web is reloading.
    write_file("cron.first", switched)
    expect process.wait_for_exit(24h) == 1 and text_of("cron") == switched
    expect process.stderr() == "retoken: billing: cron has the new token again\n"
    expect_undone(1)
  })
}

test "however a stopped undo's callers are regrouped, they stay accepted and it can finish" {
  set_time_limit(300s)
  with_services(() => {
    first_map = text_of("map.json")
    stop_during(last_switch)
    stop_during(each(1..=6), undo_billing)
    (staying, moving) = each(("web web2", "cron"), ("cron", "web web2"))
    regroup(staying, moving)
    expect_refusal("own", overlap)
    for _ in 0..2 { expect start_command(undo_billing).wait_for_exit(24h) == 1 }

    write_file("map.json", first_map)
    expect_undone(1)
  })
}
