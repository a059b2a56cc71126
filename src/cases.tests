// The owner's cases, by subject. Most are on a machine with web.env and api.env, and every file
// starts with mode 600.
import file_details
import io
import server/scenarios { CommandResult, read_file, remove_file, run_command }
import ./helpers { entry_of, map_of, rotate_billing, service_json, undo_billing }
import ./host { set_mode, text_of, whole_disk, write_private }
import ./main

with scenarios

const first_list = "ACCEPTED=someone-else,first-token\n"
const added = "billing: api.env (ACCEPTED): new token added, and reloaded\n"
const new_token = "5f0c9a7e3b1d48c6a2e97f04d8b3165ce7a90b42f6d1c83570e4a9b2c6d8f173"

fn with_files(files: [(Str, Str)], scene: fn()) {
  scenarios.run(main.main, autostart: false, other_programs: name => stand_in(name), () => {
    for (name, contents) in files { write_private(name, contents) }
    scene()
  })
}

// Stands in for the programs that the maps name, and leaves the file "checked" behind.
fn stand_in(program: Str) -> u8 {
  if program.starts_with("/") { return helpers.other_program(program) }
  {
    io.save("checked", "")
    match program {
      "true" => 0
      "test" => if io.exists("./{Env.args()[1]}") { 0 } else { 1 }
      "grep" => {
        (line, file) = ("{Env.args()[1]}", Env.args()[2])
        if io.read_text("./{file}").lines().has(line) { 0 } else { 1 }
      }
      // api loads its list, and then fails if that has lost the old token, until it's mended.
      "load-api" => {
        list = io.read_text("api.env")
        io.save("api.loaded", list)
        if list.contains("first-token") or io.exists("api-is-mended") { 0 } else { 1 }
      }
      "call-api" => {
        token = io.read_text("web.env").trim().trim_prefix("BILLING_TOKEN=")
        if io.read_text("api.loaded").contains(token) { 0 } else { 1 }
      }
      "cmp" => if io.read("./{Env.args()[1]}") == io.read("./{Env.args()[2]}") { 0 } else { 1 }
      "cp" => {
        io.copy_file("./{Env.args()[0]}", "./{Env.args()[1]}")
        0
      }
      "chmod" => {
        file_details.chmod("./{Env.args()[1]}", 0o602)
        0
      }
      else => panic("there's no {program}")
    }
  } catch e {
    panic("{e}")
  }
}

fn simple_map(web_check: Str = "true", api_check: Str = "true") -> Text {
  web = service_json("web.env:BILLING_TOKEN", web_check)
  map_of([entry_of("billing", [web], [service_json("api.env:ACCEPTED", api_check)])])
}

fn with_map(map: Str, scene: fn()) {
  web = "BILLING_TOKEN=first-token\n"
  with_files([("map.json", map), ("api.env", first_list), ("web.env", web)], scene)
}

fn expect_failure(command: Str, stdout: Str, error_has: Str) {
  result = run_command(command)
  expect result.exit_code == 1 and result.stdout == stdout and result.stderr.contains(error_has)
}

// Settings files

test "a caller's file that sets its key again later in a line is refused" {
  web =
    "BILLING_TOKEN=first-token\n{each("test -e prod &&", "PORT=80;")} BILLING_TOKEN=first-token\n"
  with_files([("map.json", simple_map()), ("api.env", first_list), ("web.env", web)], () => {
    expect run_command(rotate_billing) == CommandResult {
      exit_code: 1,
      stderr: "retoken: billing: web.env (BILLING_TOKEN): more than one line sets it\n",
    }

    expect text_of("web.env") == web and text_of("api.env") == first_list
    expect read_file("checked") is none
  })
}

test "a section, a longer name, a comment or a use of the key doesn't set it again" {
  web = """
    [billing]
    OLD_BILLING_TOKEN=x
    app.BILLING_TOKEN=y
    # BILLING_TOKEN=older
    PORT=80 # BILLING_TOKEN=older
    BILLING_TOKEN=first-token
    HEADER="Bearer $BILLING_TOKEN"

    """
  with_files([("map.json", simple_map()), ("api.env", first_list), ("web.env", web)], () => {
    expect run_command(rotate_billing) == CommandResult {
      stdout: """
        billing: api.env (ACCEPTED): new token added, and reloaded
        billing: web.env (BILLING_TOKEN): switched, and reloaded
        billing: api.env (ACCEPTED): old token withdrawn, and reloaded
        billing: rotated

        """,
    }

    token = text_of("api.env").trim().trim_prefix("ACCEPTED=someone-else,")
    expect token.size == 64 and text_of("web.env") == web.replace("first-token", token)
  })
}

test "blanks, CR LF and a last line with no ending are kept by a rotation and by its undo" {
  (web, db) = ("# web's token\r\n\tfirst-token \r\n", "# callers\r\nsomeone-else\r\nfirst-token")
  caller = service_json("web.token", "cmp -s web.before web.token")
  map = map_of([entry_of("billing", [caller], [service_json("db.tokens")])])
  with_files(
    [("map.json", map), ("web.token", web), ("web.before", web), ("db.tokens", db)],
    () => {
      expect run_command(rotate_billing) == CommandResult {
        exit_code: 1,
        stdout: "billing: db.tokens: new token added, and reloaded\n",
        stderr: "retoken: billing: web.token: its reload check exited with 1\n",
      }

      token = text_of("web.token").lines()[1]
      expect token.size == 64 and text_of("db.tokens") == "{db}\r\n{token}"
      expect run_command(undo_billing) == CommandResult {
        stdout: """
          billing: db.tokens: old token still listed, and reloaded
          billing: web.token: switched back, and reloaded
          billing: db.tokens: new token withdrawn, and reloaded
          billing: undone

          """,
      }

      expect text_of("web.token") == web and text_of("db.tokens") == db
    },
  )
}

// The map

const open_map = "map.json: every user may write /here/map.json (try chmod o-w)\n"

test "a map that every user may write isn't obeyed" {
  with_map(simple_map(), () => {
    set_mode("map.json", 0o666)
    expect run_command(each(rotate_billing, "status map.json"))
      == CommandResult { exit_code: 2, stderr: "retoken: {open_map}" }
    expect text_of("api.env") == first_list and read_file("checked") is none
  })
}

test "a rotation stops if its map is opened to every user" {
  with_map(simple_map(api_check: "chmod o+w map.json"), () => {
    expect run_command(rotate_billing)
      == CommandResult { exit_code: 1, stdout: added, stderr: "retoken: billing: {open_map}" }
    expect text_of("web.env") == "BILLING_TOKEN=first-token\n"
    expect run_command("status map.json")
      == CommandResult { exit_code: 2, stderr: "retoken: {open_map}" }
  })
}

test "a rotation and its undo each stop if a check changes the token's entry" {
  with_map(simple_map(api_check: "cp second.json map.json"), () => {
    write_private("second.json", simple_map(api_check: "cp third.json map.json"))
    write_private("third.json", simple_map())
    expect run_command(rotate_billing) == CommandResult {
      exit_code: 1,
      stdout: added,
      stderr: "retoken: billing: the map's entry was changed during the rotation\n",
    }

    expect run_command(undo_billing) == CommandResult {
      exit_code: 1,
      stdout: """
        billing: web.env (BILLING_TOKEN): already on the old token, and reloaded
        billing: api.env (ACCEPTED): new token withdrawn, and reloaded

        """,
      stderr: "retoken: billing: the map's entry was changed during the undo\n",
    }

    expect run_command("status map.json") == CommandResult {
      exit_code: 1,
      stdout: "billing: every caller is accepted\nbilling: an undo stopped\n",
    }
  })
}

// Restarts

// Rotates until web's check fails, after its first switch.
fn stop_at_web() {
  result = run_command(rotate_billing)
  expect result.exit_code == 1 and result.stdout == added and result.stderr.contains("exited")
  remove_file("checked")
}

test "a restart doesn't list its token again after the tokens were replaced by hand" {
  with_map(simple_map(web_check: "test -e web-is-up"), () => {
    stop_at_web()
    (api, web) = ("ACCEPTED=someone-else,by-hand\n", "BILLING_TOKEN=by-hand\n")
    write_private("api.env", api)
    write_private("web.env", web)
    write_private("web-is-up", "")
    result = run_command(rotate_billing)
    expect text_of("api.env") == api and text_of("web.env") == web
    expect read_file("checked") is none
    expect result == CommandResult {
      exit_code: 1,
      stderr: "retoken: billing: web.env (BILLING_TOKEN) has neither the old token nor the new one. "
        + "To abandon the rotation, remove /here/map.json.rotations/billing, "
        + "and withdraw by hand any of its tokens that no caller presents\n",
    }

    remove_file("map.json.rotations/billing")
    expect run_command(rotate_billing).exit_code == 0
  })
}

// Three callers with a token each. The one with this key fails its check until web is up.
fn with_three_tokens(waiting: Str, scene: fn()) {
  callers = ["A", "B", "C"].map(key => {
    service_json("web.env:{key}", if key == waiting { "test -e web-is-up" } else { "true" })
  })

  map = map_of([entry_of("billing", callers, [service_json("api.env:ACCEPTED")])], journal: "state")
  (api, web) = ("ACCEPTED=one,two,three\n", "A=one\nB=two\nC=three\n")
  with_files([("map.json", map), ("api.env", api), ("web.env", web)], scene)
}

fn expect_only_the_new_token() {
  token = text_of("api.env").trim().trim_prefix("ACCEPTED=")
  expect token.size == 64 and text_of("web.env") == "A={token}\nB={token}\nC={token}\n"
}

test "a stopped rotation is finished from a copy of a map that names its journal" {
  with_three_tokens("A", () => {
    stop_at_web()
    write_private("next.json", text_of("map.json"))
    write_private("web-is-up", "")
    expect run_command("status next.json").exit_code == 1
    expect run_command("rotate next.json billing") == CommandResult {
      stdout: """
        billing: resuming at phase 2 of 3, switching the callers
        billing: api.env (ACCEPTED): new token already listed, and reloaded
        billing: web.env (A): already switched, and reloaded
        billing: web.env (B): switched, and reloaded
        billing: web.env (C): switched, and reloaded
        billing: api.env (ACCEPTED): old token withdrawn, and reloaded
        billing: rotated

        """,
    }

    expect_only_the_new_token()
  })
}

test "a restart withdraws every old token, though no caller's file has it any longer" {
  with_three_tokens(each("B", "C"), () => {
    expect run_command(rotate_billing).exit_code == 1
    write_private("web-is-up", "")
    expect run_command(rotate_billing).exit_code == 0
    expect_only_the_new_token()
  })
}

// Undoing

test "an undo that stops and is resumed gives three callers their own tokens back" {
  callers = [
    service_json("a.env:TOKEN"),
    service_json("b.token", "grep -qx up b.state"),
    service_json("c.env:TOKEN", "grep -qx TOKEN=three c.env"),
  ]

  files: List<(Str, Str)> = [
    ("api.env", "export ACCEPTED=\"three, someone-else, two, one\" # callers\n"),
    ("a.env", "PORT=80\nTOKEN=one\n"),
    ("b.token", "two\n"),
    ("c.env", "TOKEN=three\n"),
  ]

  with_files(files, () => {
    map = map_of([entry_of("billing", callers, [service_json("api.env:ACCEPTED")])])
    write_private("map.json", map)
    write_private("b.state", "up\n")
    switched =
      "billing: a.env (TOKEN): switched, and reloaded\nbilling: b.token: switched, and reloaded\n"
    expect_failure(rotate_billing, added + switched, "c.env")
    expect run_command("status map.json") == CommandResult {
      exit_code: 1,
      stdout: """
        billing: every caller is accepted
        billing: a rotation stopped at phase 3 of 3, withdrawing the old token
        billing: it can still be undone

        """,
    }

    write_private("b.state", "down\n")
    confirmed = "billing: api.env (ACCEPTED): old token still listed, and reloaded\n"
    expect_failure(
      undo_billing,
      confirmed + "billing: a.env (TOKEN): switched back, and reloaded\n",
      "b.token",
    )
    write_private("b.state", "up\n")
    expect_failure(rotate_billing, "", "undo")
    expect run_command(undo_billing) == CommandResult {
      stdout: """
        billing: resuming the undo
        billing: api.env (ACCEPTED): old token still listed, and reloaded
        billing: a.env (TOKEN): already on the old token, and reloaded
        billing: b.token: already on the old token, and reloaded
        billing: c.env (TOKEN): switched back, and reloaded
        billing: api.env (ACCEPTED): new token withdrawn, and reloaded
        billing: undone

        """,
    }

    for (name, contents) in files { expect text_of(name) == contents }
    expect_failure(undo_billing, "", "nothing to undo")
  })
}

// The journal as an earlier version wrote it, with only the tokens.
fn write_earlier_entry() {
  saved = "\{\"old_tokens\":[\"first-token\"],\"new_token\":\"{new_token}\"}"
  write_private("map.json.rotations/billing", saved)
  set_mode("map.json.rotations", 0o700)
}

// An earlier version left a rotation, which has added its token to api.env.
fn with_earlier_rotation(api_check: Str, web_token: Str, db_token: Str, scene: fn()) {
  web = service_json("web.env:BILLING_TOKEN")
  receivers = [service_json("api.env:ACCEPTED", api_check), service_json("db.tokens")]
  with_map(map_of([entry_of("billing", [web], receivers)]), () => {
    write_earlier_entry()
    write_private("api.env", "ACCEPTED=someone-else,first-token,{new_token}\n")
    write_private("db.tokens", "{db_token}\n")
    write_private("web.env", "BILLING_TOKEN={web_token}\n")
    scene()
  })
}

test "a receiver that rejects the new token isn't asked to confirm it" {
  api_check = "grep -qx ACCEPTED=someone-else,first-token api.env"
  with_earlier_rotation(api_check, "first-token", "first-token", () => {
    expect run_command(undo_billing) == CommandResult {
      stdout: """
        billing: web.env (BILLING_TOKEN): already on the old token, and reloaded
        billing: api.env (ACCEPTED): new token withdrawn, and reloaded
        billing: db.tokens: new token not listed, and reloaded
        billing: undone

        """,
    }

    expect text_of("api.env") == first_list
  })
}

test "a token that has been withdrawn is never put back" {
  with_earlier_rotation("true", new_token, new_token, () => {
    before = whole_disk()
    expect_failure(undo_billing, "", "db.tokens")
    expect whole_disk() == before
  })
}

test "a rotation that has withdrawn a token can only be finished, even if the files are restored" {
  with_map(simple_map(web_check: "call-api", api_check: "load-api"), () => {
    switched = "billing: web.env (BILLING_TOKEN): switched, and reloaded\n"
    expect run_command(rotate_billing) == CommandResult {
      exit_code: 1,
      stdout: added + switched,
      stderr: "retoken: billing: api.env (ACCEPTED): its reload check exited with 1\n",
    }

    write_private("api.env", first_list)
    write_private("web.env", "BILLING_TOKEN=first-token\n")
    remove_file("checked")
    before = whole_disk()
    expect_failure(undo_billing, "", "run rotate")
    expect whole_disk() == before

    phase = "phase 1 of 3, adding the new token to the receivers\n"
    expect run_command("status map.json") == CommandResult {
      exit_code: 1,
      stdout: "billing: every caller is accepted\nbilling: a rotation stopped at {phase}",
    }

    write_private("api-is-mended", "")
    withdrawn = "billing: api.env (ACCEPTED): old token withdrawn, and reloaded\n"
    expect run_command(rotate_billing) == CommandResult {
      stdout: "billing: resuming at {phase}{added}{switched}{withdrawn}billing: rotated\n",
    }
  })
}

// Shared lists

fn pair(name: Str, caller: Str, receiver: Str) -> Text {
  entry_of(name, [service_json(caller)], [service_json(receiver)])
}

test "status names each token's own trouble, with its files as that token's entry writes them" {
  map = map_of([
    pair("billing", "web.env:BILLING_TOKEN", "api.env:ACCEPTED"),
    pair("mail", "web.env:MAIL_TOKEN", "api.env:ACCEPTED"),
    pair("audit", "audit.token", "db.tokens"),
    pair("jobs", "jobs.token", "./db.tokens"),
    pair("backup", "backup.token", "log.tokens"),
    pair("cron", "cron.token", "./log.tokens"),
  ])

  files: List<(Str, Str)> = [
    ("map.json", map),
    ("web.env", "BILLING_TOKEN=one\nMAIL_TOKEN=two\n"),
    ("api.env", "ACCEPTED=one,someone-else\n"),
    ("audit.token", "three\n"),
    ("jobs.token", "four\n"),
    ("db.tokens", "three four\n"),
    ("backup.token", "five\n"),
    ("cron.token", "six\nseven\n"),
    ("log.tokens", "five\nsix\nseven\n"),
  ]

  with_files(files, () => {
    bad_line = `a line is neither a token nor a comment (does the map need a "key"?)`
    expect run_command("status map.json") == CommandResult {
      exit_code: 1,
      stdout: """
        billing: every caller is accepted
        mail: api.env (ACCEPTED) doesn't list the token in web.env (MAIL_TOKEN)

        """,
      stderr: """
        retoken: audit: db.tokens: {bad_line}
        retoken: jobs: ./db.tokens: {bad_line}
        retoken: backup: cron.token: a caller should hold one token, and it has 2
        retoken: cron: cron.token: a caller should hold one token, and it has 2

        """,
    }
  })
}

// The token "audit" shares billing's list, and its caller presents this.
fn with_audit(presented: Str, scene: fn()) {
  billing = pair("billing", "web.env:BILLING_TOKEN", "api.env:ACCEPTED")
  with_map(map_of([billing, pair("audit", "audit.token", "api.env:ACCEPTED")]), () => {
    write_private("audit.token", "{presented}\n")
    scene()
  })
}

test "a rotation says that it's the old token which another token's caller presents" {
  with_audit("first-token", () => {
    expect run_command(rotate_billing) == CommandResult {
      exit_code: 1,
      stderr: "retoken: billing: "
        + "another token's caller presents the same old token to api.env (ACCEPTED)\n",
    }
  })
}

test "an undo says that it's the new token which another token's caller presents" {
  with_audit(new_token, () => {
    write_earlier_entry()
    write_private("web.env", "BILLING_TOKEN={new_token}\n")
    write_private("api.env", "ACCEPTED=someone-else,first-token,{new_token}\n")
    expect run_command(undo_billing) == CommandResult {
      exit_code: 1,
      stdout: """
        billing: api.env (ACCEPTED): old token still listed, and reloaded
        billing: web.env (BILLING_TOKEN): switched back, and reloaded

        """,
      stderr: "retoken: billing: "
        + "another token's caller presents the new token to api.env (ACCEPTED)\n",
    }
  })
}
