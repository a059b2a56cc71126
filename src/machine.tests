// A simulated machine with four services, for the tests that run the real main.
import io
import sim
import tasks
import server/scenarios { kill, read_file, remove_file, run_command, write_file }
import ./helpers { entry, map_of }
import ./host { set_mode, text_of }
import ./main

// web and cron call api and db with the token "billing". api's list also has the token "audit",
// which only the auditor presents, and one that the map doesn't know of.
pub const first_files: List<(Text, Text)> = [
  ("web", "PORT=80\nTOKEN=old-secret\n"),
  ("cron", "old-secret\n"),
  ("auditor", "audit-secret\n"),
  ("api", "# Who may call\nTOKENS=\"audit-secret,old-secret,stray-secret\"\n"),
  ("db", "old-secret\n"),
]

// The machine's map, with this journal.
pub fn map_with(journal: Str?) -> Text {
  billing = entry("billing", "web:TOKEN cron", "api:TOKENS db")
  map_of([billing, entry("audit", "auditor", "api:TOKENS")], journal)
}

pub fn with_services(scene: fn()) {
  scenarios.run(main.main, autostart: false, other_programs: name => reload_check(name), () => {
    write_file("map.json", map_with(journal: none))
    for (name, contents) in first_files {
      write_file(name, contents)
      write_file("{name}.loaded", contents)
      set_mode(name, 0o640)
    }

    scene()
  })
}

// cron begins with a token of its own.
pub fn give_cron_its_own_token() {
  for side in ["", ".loaded"] {
    write_file("cron{side}", "second\n")
    write_file("db{side}", "second\nold-secret\n")
    write_file("api{side}", text_of("api{side}").replace("stray", "second,stray"))
  }
}

// Stands in for `reload NAME`. NAME.loaded is what the running service has in its memory. The check
// fails while there's a file NAME.broken, and hangs while there's a NAME.stuck.
//
// It follows every save, and is all that changes a service's memory, so it's also where every test
// looks for a lockout in the middle of a rotation.
fn reload_check(program: Str) -> u8 {
  if program != "reload" { return helpers.other_program(program) }
  name = "{Env.args()[0]}"
  expect everyone_is_accepted()
  {
    contents = io.read_text("./{name}")
    Console.print(contents)
    io.print_error(contents)
    if io.exists("./{name}.broken") { return 7 }
    if io.exists("./{name}.stuck") { _ = tasks.sleep(1h) }
    io.save("./{name}.loaded", contents)
    expect everyone_is_accepted()
    0
  } catch _ {
    1
  }
}

// Whether api and db list the tokens of web and cron, and api the auditor's, in both their files
// and their memories. It doesn't use the program's own parser.
pub fn everyone_is_accepted() -> Bool {
  ["", ".loaded"].all(caller_side => ["", ".loaded"].all(receiver_side => {
    web = text_of("web{caller_side}").trim().trim_prefix("PORT=80\nTOKEN=")
    cron = text_of("cron{caller_side}").trim()
    auditor = text_of("auditor{caller_side}").trim()
    api = text_of("api{receiver_side}").split('"').get(1) else return false
    db = text_of("db{receiver_side}")
    [web, cron, auditor].all(token => api.split(',').has(token))
      and [web, cron].all(token => db.words().has(token))
  }))
}

// The new token, once the first step has put it in api's list.
pub fn added_token() -> Text? {
  text_of("api")
    .split_in(ascii_set(",\""))
    .first_where(word => word.size == 64)
    .map(word => "{word}")
}

// Expects every file and service to have just the new billing token, and returns it.
pub fn expect_rotated() -> Text {
  token = "{text_of("cron").trim()}"
  expect token.size == 64
  for side in ["", ".loaded"] {
    expect text_of("web{side}") == "PORT=80\nTOKEN={token}\n"
    expect text_of("cron{side}") == "{token}\n"
    expect text_of("api{side}") == "# Who may call\nTOKENS=\"audit-secret,stray-secret,{token}\"\n"
    expect text_of("db{side}") == "{token}\n"
  }

  expect read_file("map.json.rotations/billing") is none
  token
}

// Expects every file and service to be just as it began.
pub fn expect_undone() {
  for (name, contents) in first_files {
    expect text_of(name) == contents and text_of("{name}.loaded") == contents
  }

  expect read_file("map.json.rotations/billing") is none
}

// How a report shows what this service's check prints, which is its file twice.
pub fn shown_output(service: Str) -> Text {
  var contents = text_of(service)
  for word in text_of(service).split_in(ascii_set(" \t\r\n=\",")) {
    if word.ends_with("-secret") or word == "second" or word.size == 64 {
      contents = contents.replace(word, "#".repeat(word.size))
    }
  }

  lines = contents.lines().filter(line => not line.is_blank())
  lines.map(line => "  | {line.trim_end()}\n").join("").repeat(2)
}

// Runs the command until this service's first reload check, which fails.
pub fn stop_at(service: Str, command: Str) {
  write_file("{service}.broken", "")
  result = run_command(command)
  expect result.exit_code == 1
  expect result.stderr.ends_with("its reload check exited with 7\n{shown_output(service)}")
  remove_file("{service}.broken")
}

// More file operations than a whole rotation makes, which "a kill at any file operation" checks.
pub const most_operations = 500

// Kills the command at the file operation with this number. Returns false if it ended before that.
pub fn kill_at(operation: Int, command: Str) -> Bool {
  (_, killed) = sim.pause_at_file_operation(operation, 1m, () => run_command(command), _ => kill())
  killed is not none
}
