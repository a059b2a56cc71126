// Checks that print tokens, on the simulated machine.
import file_details
import io
import server/scenarios { CommandResult, remove_file, run_command, write_file }
import ./helpers { entry, map_of, rotate_billing, undo_billing }
import ./host { on_host, set_mode, text_of, write_private }
import ./main

with scenarios

// The token "mail" shares web's file, and "audit" shares nothing with billing.
fn with_tokens(scene: fn()) {
  scenarios.run(main.main, autostart: false, other_programs: name => reload_check(name), () => {
    write_private("map.json", map_of([
      entry("billing", "web:TOKEN", "api"),
      entry("mail", "web:MAIL", "smtp"),
      entry("audit", "auditor:AUDIT", "log"),
    ]))
    write_private("web", "TOKEN=old-secret\nMAIL=mail-secret\n")
    write_private("api", "old-secret\nstray-secret\n")
    write_private("smtp", "")
    write_private("auditor", "AUDIT=audit-secret\n")
    write_private("log", "log-secret\n")
    scene()
  })
}

// `reload NAME` fails once NAME.script is there, after it has followed that file's lines.
fn reload_check(program: Str) -> u8 {
  if program != "reload" { return helpers.other_program(program) }
  {
    script: Path = "./{Env.args()[0]}.script"
    if not io.exists(script) { return 0 }
    for line in io.read_text(script).lines() {
      match line.words().list() {
        ["pass"] => {
          io.save(script, io.read_text(script).trim_prefix("pass\n"))
          return 0
        }
        ["echo", ..] => Console.print(line.trim_prefix("echo "))
        ["cat", name] => Console.print(io.read_text("./{name}"))
        ["rm", name] => io.remove("./{name}")
        ["mv", from, to] => io.rename("./{from}", "./{to}")
        else => panic("there's no {line}")
      }
    }

    1
  } catch e {
    panic("{e}")
  }
}

// What follows the error's own line, when this service's check follows the script.
fn details(service: Str, script: Str, command: Str = rotate_billing) -> Text {
  write_file("{service}.script", script)
  result = run_command(command)
  remove_file("{service}.script")
  (error, rest) = result.stderr.cut('\n')
  expect result.exit_code == 1 and error.ends_with("its reload check exited with 1")
  rest else panic("the error has no ending")
}

const hidden_new = "#".repeat(64)

test "the old token, the new one and a list's others are hidden, in a rotation and in its undo" {
  with_tokens(() => {
    expect details("api", "cat api\necho no good")
      == "  | ##########\n  | ############\n  | {hidden_new}\n  | no good\n"
    new_token = text_of("api").lines()[2]
    expect details("api", "echo dropped {new_token}", undo_billing) == "  | dropped {hidden_new}\n"
  })
}

test "an old token is hidden when no settings file has it any longer" {
  with_tokens(() => {
    for _ in 0..2 {
      expect details("api", "pass\necho still has old-secret") == "  | still has ##########\n"
    }
  })
}

test "so is one that only another name's unfinished rotation has" {
  with_tokens(() => {
    write_private("log", "audit-secret\n")
    _ = details("log", "pass\necho no good", "rotate map.json audit")
    expect not (text_of("log") + text_of("auditor")).contains("audit-secret")
    expect details("api", "echo audit-secret") == "  | ############\n"
  })
}

test "the map's other tokens are hidden, even those that share nothing with this one" {
  with_tokens(() => {
    expect details("web", "cat web\ncat auditor\ncat log")
      == "  | TOKEN={hidden_new}\n  | MAIL=###########\n  | AUDIT=############\n  | ##########\n"
  })
}

test "tokens are hidden though the check takes them out of the files, or puts others in" {
  with_tokens(() => {
    write_private("backup", "backup-secret\n")
    expect details("api", "cat web\nrm web\necho stray-secret\nmv backup api\ncat api")
      == "  | TOKEN=##########\n  | MAIL=###########\n  | ############\n  | #############\n"
  })
}

test "so are those of a map that the check puts in place" {
  with_tokens(() => {
    write_private("next.json", map_of([entry("jobs", "cron", "api")]))
    write_private("cron", "jobs-secret\n")
    expect details("api", "mv next.json map.json\ncat cron\ncat log")
      == "  | ###########\n  | ##########\n"
  })
}

test "another token's file may be missing, or refused for its mode" {
  with_tokens(() => {
    remove_file("log")
    set_mode("auditor", 0o644)
    expect details("api", "cat auditor\necho no good") == "  | AUDIT=############\n  | no good\n"
  })
}

test "every word of a file that can't be parsed is hidden, but for its comments" {
  with_tokens(() => {
    write_private(
      "auditor",
      "# no good\nAUDIT=first-secret;\nAUDIT='a+b/c==' \"key\":other-secret\n",
    )
    expect details("api", "echo no good first-secret a+b/c== other-secret")
      == "  | no good ############ #####== ############\n"
  })
}

test "nothing is shown if some tokens can't be known, and nothing is added if there's no output" {
  with_tokens(() => {
    expect details("api", "") == ""
    write_file("map.json.rotations/audit", "lost-secret")
    expect details("api", "echo lost-secret")
      == "  (its output may have tokens that can't be hidden: "
        + "/here/map.json.rotations/audit is damaged)\n"
    expect details("api", "echo ") == ""
  })
}

test "a file that this user may not read isn't taken to have no tokens" {
  with_tokens(() => {
    on_host(() => file_details.chmod("log", 0o200))
    expect details("api", "echo log-secret")
      == "  (its output may have tokens that can't be hidden: log: access is denied)\n"
  })
}
