import server/scenarios { CommandResult, read_file, remove_file, run_command, write_file }
import ./helpers { entry, map_of, rotate_billing }
import ./host { text_of, write_private }
import ./machine {
  added_token, everyone_is_accepted, expect_rotated, first_files, give_cron_its_own_token,
  shown_output, with_services,
}

with scenarios

test "a rotation adds, switches and withdraws, with a reload after each save" {
  with_services(() => {
    expect run_command(rotate_billing) == CommandResult {
      stdout: """
        billing: api (TOKENS): new token added, and reloaded
        billing: db: new token added, and reloaded
        billing: web (TOKEN): switched, and reloaded
        billing: cron: switched, and reloaded
        billing: api (TOKENS): old token withdrawn, and reloaded
        billing: db: old token withdrawn, and reloaded
        billing: rotated

        """,
    }

    first = expect_rotated()
    expect run_command(rotate_billing).exit_code == 0
    expect expect_rotated() != first
  })
}

test "no caller is switched until every receiver has reloaded" {
  with_services(() => {
    write_file("db.broken", "")
    for _ in 0..2 {
      result = run_command(rotate_billing)
      expect result.exit_code == 1
      expect result.stderr
        == "retoken: billing: db: its reload check exited with 7\n{shown_output("db")}"
      expect text_of("cron") == "old-secret\n" and everyone_is_accepted()
    }
  })
}

test "the old token stays until every caller has reloaded, and then a restart finishes" {
  with_services(() => {
    write_file("cron.broken", "")
    for _ in 0..2 {
      expect run_command(rotate_billing).exit_code == 1
      expect text_of("api").contains("old-secret") and everyone_is_accepted()
    }

    token = text_of("cron").trim()
    remove_file("cron.broken")
    expect run_command(rotate_billing) == CommandResult {
      stdout: """
        billing: resuming at phase 3 of 3, withdrawing the old token
        billing: api (TOKENS): new token already listed, and reloaded
        billing: db: new token already listed, and reloaded
        billing: web (TOKEN): already switched, and reloaded
        billing: cron: already switched, and reloaded
        billing: api (TOKENS): old token withdrawn, and reloaded
        billing: db: old token withdrawn, and reloaded
        billing: rotated

        """,
    }

    expect expect_rotated() == token
  })
}

test "a reload check that hangs is stopped at the time limit" {
  with_services(() => {
    write_file("web.stuck", "")
    expect run_command("{rotate_billing} --timeout 5s").stderr
      == "retoken: billing: web (TOKEN): its reload check timed out\n{shown_output("web")}"
    expect everyone_is_accepted()
  })
}

fn expect_refused(message: Str) {
  before = first_files.map(((name, _)) => text_of(name))
  expect run_command(rotate_billing)
    == CommandResult { exit_code: 1, stderr: "retoken: billing: {message}\n" }
  expect first_files.map(((name, _)) => text_of(name)) == before
  expect read_file("map.json.rotations/billing") is none
}

test "a rotation doesn't begin if a caller is already locked out" {
  with_services(() => {
    write_file("db", "other\n")
    expect_refused("db doesn't list the token in web (TOKEN)")
  })
}

test "a rotation doesn't begin if another token's caller needs the old one" {
  with_services(() => {
    write_file("auditor", "old-secret\n")
    expect_refused("another token's caller presents the same old token to api (TOKENS)")
  })
}

test "a stopped rotation doesn't hold up another token that shares its list" {
  with_services(() => {
    write_file("cron.broken", "")
    expect run_command(rotate_billing).exit_code == 1
    expect run_command("rotate map.json audit").exit_code == 0
    expect text_of("api").contains("old-secret") and not text_of("api").contains("audit-secret")
  })
}

test "callers that had different tokens end with the same one, and both old ones go" {
  with_services(() => {
    give_cron_its_own_token()
    expect run_command(rotate_billing).exit_code == 0
    _ = expect_rotated()
  })
}

test "a name that isn't in the map isn't repeated, in case it's a token" {
  with_services(() => {
    expect run_command("rotate map.json old-secret") == CommandResult {
      exit_code: 2,
      stderr: "retoken: the map has no token with that name. It has: billing, audit\n",
    }
  })
}

test "one file may present and accept a token, and two services may share a file" {
  with_services(() => {
    write_private("peer", "MINE=old-secret\nTHEIRS=old-secret\n")
    write_file("map.json", map_of([
      entry("billing", "web:TOKEN cron peer:MINE cron", "api:TOKENS db peer:THEIRS db"),
    ]))
    expect run_command(rotate_billing).exit_code == 0
    token = expect_rotated()
    expect text_of("peer") == "MINE={token}\nTHEIRS={token}\n"
  })
}

test "a rotation that an earlier version left is finished" {
  with_services(() => {
    write_file("api.broken", "")
    expect run_command(rotate_billing).exit_code == 1
    remove_file("api.broken")
    token = added_token() else panic("no token was added")
    write_file(
      "map.json.rotations/billing",
      "\{\"old_tokens\":[\"old-secret\"],\"new_token\":\"{token}\"}",
    )
    expect run_command(rotate_billing).exit_code == 0
    expect expect_rotated() == token
  })
}
