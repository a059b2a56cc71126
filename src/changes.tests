// Rotations and undos whose services are changed under them, as a deployment or an operator might
// do.
import io
import tasks
import server/scenarios { kill, start_command, wait, write_file }
import ./helpers { entry, map_of, rotate_billing, undo_billing }
import ./host { link, on_host, set_mode, write_private }
import ./main

with scenarios

// Each service's file is a link. web2 and api2 are second services that use web's and api's, and
// late and spare are only there if a test adds them.
const callers: List<Text> = ["web", "cron", "web2", "late"]
const receivers: List<Text> = ["api", "db", "api2", "spare"]

fn with_linked_services(scene: fn()) {
  scenarios.run(
    main.main,
    autostart: false,
    other_programs: name => slow_reload_check(name),
    () => {
      write_file("map.json", map_of([entry("billing", "web cron web2", "api db api2")]))
      for name in ["web", "cron", "api", "db"] { deploy(name, "{name}.first", "old-secret\n") }
      for name in ["web", "api"] { link("{name}2", name) }
      for name in "web cron web2 api db api2".words() {
        write_file("{name}.loaded", "old-secret\n")
      }

      scene()
    },
  )
}

fn deploy(name: Str, target: Str, contents: Str) {
  write_private(target, contents)
  link(name, target)
}

// Follows links, which scenarios.read_file doesn't.
fn read_linked(name: Str) -> Text? {
  on_host(() => io.read_text("./{name}") catch io.Error { reason: :missing, .. } { none })
}

fn linked_text(name: Str) -> Text { read_linked(name) else panic("{name} is missing") }

// Takes an hour, and then loads the service's file into its memory, NAME.loaded.
fn slow_reload_check(program: Str) -> u8 {
  if program != "reload" { return helpers.other_program(program) }
  name = "{Env.args()[0]}"
  expect nobody_is_locked_out()
  if tasks.sleep(1h) is not :woke { return 1 }
  write_file("{name}.loaded", linked_text(name))
  expect nobody_is_locked_out()
  0
}

// What these services have in their files and in their memories.
fn copies(names: [Text]) -> List<Text> {
  names.flat_map(name => [name, "{name}.loaded"]).filter_map(name => read_linked(name))
}

fn nobody_is_locked_out() -> Bool {
  copies(callers).all(token => copies(receivers).all(list => list.words().has(token.trim())))
}

// In a whole rotation or undo.
const reload_checks = 9

// By then every caller's file has the new token, and so an undo takes all its steps.
const last_switch = 6

// Kills the command during the reload check with this number, after that step's save.
fn stop_during(check: Int, command: Str = rotate_billing) {
  _ = start_command(command)
  wait(1h * check - 30m)
  kill()
}

table Course | command: Str {
  rotation   | rotate_billing
  undo       | undo_billing
}

// An undo needs a rotation that has stopped.
fn Course.prepare(self) {
  if self is :undo { stop_during(last_switch) }
}

// Every file and every service has the same token and no other: a new one, or the one it began
// with.
fn Course.expect_done(self) {
  token = linked_text("web")
  expect copies(callers + receivers).all(held => held == token)
  match self {
    :rotation => { expect token.trim().size == 64 }
    :undo => { expect token == "old-secret\n" }
  }
}

// Runs the command again, after it has stopped.
fn Course.finish(self) {
  expect nobody_is_locked_out()
  expect start_command(@command).wait_for_exit(24h) == 0
  @expect_done()
}

test "a shared file that's restored isn't saved again behind its first service's back" {
  with_linked_services(() => {
    process = start_command(rotate_billing)
    wait(90m)  // api has confirmed, and db is reloading.
    for name in ["api.first", "api.loaded"] { write_file(name, "old-secret\n") }
    expect process.wait_for_exit(24h) == 1
    expect process.stderr() == "retoken: billing: api no longer lists the new token\n"
    Course.rotation.finish()
  })
}

// Starts the command, and calls `change` during the reload check with this number, with each
// version of the file so far. Returns the exit code, or none if the change itself locked a caller
// out.
fn Course.change_during(self, check: Int, name: Str, change: fn([Text])) -> Int? {
  var versions: List<Text> = [linked_text(name)]
  process = start_command(@command)
  for at in 1..=check {
    wait(if at == 1 { 30m } else { 1h })
    versions.push_unique(linked_text(name))
  }

  change(versions)
  if not nobody_is_locked_out() {
    kill()
    return none
  }

  process.wait_for_exit(24h) else panic("the command hangs")
}

test "whenever a file goes back to an earlier version, a rotation or an undo locks nobody out" {
  set_time_limit(300s)
  with_linked_services(() => {
    course = each(Course.all)
    course.prepare()
    name = each("web", "cron", "api", "db")
    exit_code = course.change_during(each(1..=reload_checks), name, versions => {
      earlier = versions[each(0..versions.size)]
      deploy(name, each("{name}.first", "{name}.second"), earlier)
      for service in callers + receivers {
        if service.starts_with(name) { write_file("{service}.loaded", earlier) }
      }
    }) else return

    if exit_code == 0 { course.expect_done() } else { course.finish() }
  })
}

test "a caller whose link is moved to a file with the old token keeps that token accepted" {
  with_linked_services(() => {
    process = start_command(rotate_billing)
    wait(5h + 30m)  // The last caller is reloading.
    deploy("cron", "cron.second", "old-secret\n")
    expect process.wait_for_exit(24h) == 1
    expect process.stderr() == "retoken: billing: cron no longer has the new token\n"
    Course.rotation.finish()
  })
}

test "a caller that joins the map during a rotation keeps the old token accepted" {
  with_linked_services(() => {
    process = start_command(rotate_billing)
    wait(30m)
    deploy("late", "late.first", "old-secret\n")
    write_file("map.json", map_of([entry("billing", "web cron web2 late", "api db api2")]))
    expect process.wait_for_exit(24h) == 1
    expect process.stderr() == "retoken: billing: the map's entry was changed during the rotation\n"
    Course.rotation.finish()
  })
}

test "whenever a service joins the map, a rotation or an undo stops, and a restart includes it" {
  set_time_limit(300s)
  with_linked_services(() => {
    course = each(Course.all)
    course.prepare()
    (model, joining) = each(("web", "late"), ("api", "spare"))
    exit_code = course.change_during(each(1..=reload_checks), model, versions => {
      contents = versions[each(0..versions.size)]
      deploy(joining, "{joining}.first", contents)
      write_file("{joining}.loaded", contents)
      listed = each("{joining} {model} ", "{model} {joining} ")
      write_file("map.json", map_of([
        entry(
          "billing",
          "web cron web2".replace("{model} ", listed),
          "api db api2".replace("{model} ", listed),
        ),
      ]))
    }) else return

    expect exit_code == 1
    course.finish()
  })
}

test "a change that undoes nothing doesn't stop a rotation" {
  set_time_limit(300s)
  with_linked_services(() => {
    name = each("web", "api")
    exit_code = Course.rotation.change_during(each(1..=reload_checks), name, _ => {
      deploy(name, "{name}.second", linked_text(name))
      write_file("map.json", map_of([
        entry("other", "elsewhere", "nowhere"),
        entry("billing", "web cron web2", "api db api2"),
      ]))
    })

    expect exit_code == 0
    Course.rotation.expect_done()
  })
}

test "whenever the map is opened to every user, a rotation or an undo takes no further step" {
  set_time_limit(300s)
  with_linked_services(() => {
    course = each(Course.all)
    course.prepare()
    check = each(1..=reload_checks)
    process = start_command(course.command)
    wait(1h * check - 30m)
    set_mode("map.json", 0o666)
    before = ["web", "cron", "api", "db"].map(name => linked_text(name))

    // There's only time for the check that's running.
    expect process.wait_for_exit(31m) == 1 and process.stderr().contains("map.json")
    expect ["web", "cron", "api", "db"].map(name => linked_text(name)) == before
    set_mode("map.json", 0o664)
    course.finish()
  })
}

test "wherever a rotation stopped, a restart does nothing if any caller has an unknown token" {
  set_time_limit(300s)
  with_linked_services(() => {
    stop_during(each(1..=reload_checks))
    for name in ["api", "db"] { write_file("{name}.first", "old-secret\nby-hand\n") }
    caller = each("web", "cron")
    write_file("{caller}.first", "by-hand\n")
    before = copies(callers + receivers)

    // A check would take an hour.
    process = start_command(rotate_billing)
    expect process.wait_for_exit(1m) == 1 and process.stdout() == ""
    expect process.stderr().starts_with("retoken: billing: {caller} has neither")
    expect copies(callers + receivers) == before
  })
}

// Gives these callers a token of their own in the map, with the same receivers.
fn regroup(staying: Str, moving: Str) {
  var entries: List<Text> = [entry("own", moving, "api db api2")]
  if not staying.is_empty() { entries.push(entry("billing", staying, "api db api2")) }
  write_file("map.json", map_of(entries))
}

fn expect_refusal(name: Str, message: Str) {
  process = start_command("rotate map.json {name}")
  expect process.wait_for_exit(24h) == 1
  expect process.stderr() == "retoken: {name}: {message}\n"
}

const overlap = "the unfinished rotation of billing has the same tokens, so finish that first"

test "a token that's renamed in mid-rotation isn't called rotated while its old value is listed" {
  with_linked_services(() => {
    stop_during(6)
    regroup("", "web cron web2")
    expect_refusal("own", overlap)
  })
}

test "another token's rotation doesn't withdraw the old token from a caller that hasn't reloaded" {
  with_linked_services(() => {
    stop_during(4)
    regroup("web web2", "cron")
    expect_refusal("own", overlap)
  })
}

test "a caller that's moved to another token before it has reloaded keeps the old one accepted" {
  with_linked_services(() => {
    stop_during(5)
    regroup("web web2", "cron")
    expect_refusal("billing", "another token's caller presents the new token to api")
  })
}

test "however a stopped rotation's callers are regrouped, they stay accepted and it can finish" {
  set_time_limit(300s)
  with_linked_services(() => {
    first_map = linked_text("map.json")
    stop_during(each(1..=reload_checks))
    (staying, moving) = each(("web web2", "cron"), ("cron", "web web2"), ("", "web cron web2"))
    regroup(staying, moving)
    name = if staying.is_empty() { "own" } else { each("own", "billing") }
    expect start_command("rotate map.json {name}").wait_for_exit(24h) == 1

    write_file("map.json", first_map)
    Course.rotation.finish()
  })
}

test "an undo that skipped the receivers doesn't switch back a caller that turns up on the new token" {
  with_linked_services(() => {
    stop_during(4)
    switched = linked_text("web")
    write_file("web.first", "old-secret\n")
    process = start_command(undo_billing)
    wait(30m)  // web is reloading.
    write_file("cron.first", switched)
    expect process.wait_for_exit(24h) == 1 and linked_text("cron") == switched
    expect process.stderr() == "retoken: billing: cron has the new token again\n"
    Course.undo.finish()
  })
}

test "however a stopped undo's callers are regrouped, they stay accepted and it can finish" {
  set_time_limit(300s)
  with_linked_services(() => {
    first_map = linked_text("map.json")
    stop_during(last_switch)
    stop_during(each(1..=6), undo_billing)
    (staying, moving) = each(("web web2", "cron"), ("cron", "web web2"))
    regroup(staying, moving)
    expect_refusal("own", overlap)
    for _ in 0..2 { expect start_command(undo_billing).wait_for_exit(24h) == 1 }

    write_file("map.json", first_map)
    Course.undo.finish()
  })
}
