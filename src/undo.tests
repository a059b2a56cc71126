import server/scenarios {
  CommandResult, read_file, remove_file, run_command, start_command, wait, write_file,
}
import ./helpers { entry, map_of, rotate_billing, undo_billing }
import ./host { text_of, whole_disk }
import ./machine {
  expect_undone, give_cron_its_own_token, map_with, shown_output, stop_at, with_services,
}

with scenarios

test "an undo confirms, switches back and withdraws, with a reload at each step" {
  with_services(() => {
    stop_at("web", rotate_billing)
    expect run_command(undo_billing) == CommandResult {
      stdout: """
        billing: api (TOKENS): old token still listed, and reloaded
        billing: db: old token still listed, and reloaded
        billing: web (TOKEN): switched back, and reloaded
        billing: cron: already on the old token, and reloaded
        billing: api (TOKENS): new token withdrawn, and reloaded
        billing: db: new token withdrawn, and reloaded
        billing: undone

        """,
    }

    expect_undone()
    expect run_command(rotate_billing).exit_code == 0
  })
}

test "no caller is switched back until every receiver has reloaded" {
  with_services(() => {
    stop_at("cron", rotate_billing)
    for _ in 0..2 {
      stop_at("db", undo_billing)
      expect not (text_of("web") + text_of("cron")).contains("old-secret")
    }
  })
}

test "the new token stays until every caller has reloaded, and then a restart finishes" {
  with_services(() => {
    stop_at("cron", rotate_billing)
    list = text_of("api")
    for _ in 0..2 { stop_at("cron", undo_billing) }
    expect text_of("api") == list

    // No caller's file has the new token now, so the first phase is skipped.
    expect run_command(undo_billing) == CommandResult {
      stdout: """
        billing: resuming the undo
        billing: web (TOKEN): already on the old token, and reloaded
        billing: cron: already on the old token, and reloaded
        billing: api (TOKENS): new token withdrawn, and reloaded
        billing: db: new token withdrawn, and reloaded
        billing: undone

        """,
    }

    expect_undone()
  })
}

test "an undo's reload check is stopped at the time limit" {
  with_services(() => {
    stop_at("cron", rotate_billing)
    write_file("web.stuck", "")
    expect run_command("{undo_billing} --timeout 5s").stderr
      == "retoken: billing: web (TOKEN): its reload check timed out\n{shown_output("web")}"
  })
}

// A reload check would show, as an error of its own.
fn expect_refused(command: Str, message: Str) {
  for name in ["web", "cron", "api", "db"] { write_file("{name}.broken", "") }
  before = whole_disk()
  expect run_command(command) == CommandResult { exit_code: 1, stderr: "retoken: {message}\n" }
  expect whole_disk() == before
  for name in ["web", "cron", "api", "db"] { remove_file("{name}.broken") }
}

test "there's nothing to undo without an unfinished rotation, and no journal is made" {
  with_services(() => {
    if each(false, true) {
      expect run_command(rotate_billing).exit_code == 0
      stop_at("auditor", "rotate map.json audit")
    }

    expect_refused(undo_billing, "billing: no rotation is unfinished, so there's nothing to undo")
  })
}

test "an undo of a name that isn't in the map exits with 2" {
  with_services(() => { expect run_command("undo map.json other").exit_code == 2 })
}

test "an undo that's refused hasn't begun, so the rotation can still be finished" {
  with_services(() => {
    stop_at("cron", rotate_billing)
    (name, contents, message) = each(
      ("cron", "stray-secret\n", "cron has neither the old token nor the new one"),
      (
        "db",
        text_of("cron"),
        "db doesn't list the old token for web (TOKEN), and an undo never adds one",
      ),
    )
    kept = text_of(name)
    write_file(name, contents)
    expect_refused(undo_billing, "billing: {message}")
    write_file(name, kept)
    expect run_command(rotate_billing).exit_code == 0
  })
}

test "a rotation that stops in its last phase, before it has withdrawn anything, can be undone" {
  with_services(() => {
    write_file("cron.stuck", "")
    process = start_command(rotate_billing)
    wait(1m)
    write_file("auditor", "old-secret\n")
    remove_file("cron.stuck")
    expect process.wait_for_exit(2h) == 1 and process.stderr().contains("the same old token")

    write_file("auditor", "audit-secret\n")
    expect run_command(undo_billing).exit_code == 0
    expect_undone()
  })
}

test "each caller gets back its own token, after a restart and in a map that's been reordered" {
  with_services(() => {
    give_cron_its_own_token()
    before = ["web", "cron", "api", "db"].map(name => text_of(name))
    stop_at("web", rotate_billing)
    stop_at("cron", rotate_billing)
    write_file("map.json", map_of([entry("billing", "cron web:TOKEN", "db api:TOKENS")]))
    stop_at("cron", undo_billing)
    expect run_command(undo_billing).exit_code == 0
    expect ["web", "cron", "api", "db"].map(name => text_of(name)) == before
  })
}

test "a caller that has joined since only gets back the old token if there's just one" {
  with_services(() => {
    has_two = each(false, true)
    if has_two { give_cron_its_own_token() }
    stop_at("cron", rotate_billing)
    write_file("map.json", text_of("map.json").replace(`"file": "cron"`, `"file": "./cron"`))
    if has_two {
      expect_refused(undo_billing, "billing: it isn't known which old token ./cron should get back")
    } else {
      expect run_command(undo_billing).exit_code == 0
      expect_undone()
    }
  })
}

test "an unfinished undo holds up a rotation, even if a settings file is missing" {
  with_services(() => {
    stop_at("cron", rotate_billing)
    stop_at(each("api", "web", "cron"), undo_billing)
    if each(false, true) { remove_file("db") }
    expect_refused(rotate_billing, "billing: its undo has begun, so run undo to finish that first")
  })
}

test "an unfinished undo holds up a renamed token and another journal, but not another token" {
  with_services(() => {
    stop_at("cron", rotate_billing)
    stop_at("cron", undo_billing)
    map = text_of("map.json")
    write_file("map.json", map.replace("billing", "pay"))
    expect_refused(
      "rotate map.json pay",
      "pay: the unfinished rotation of billing has the same tokens, so finish that first",
    )
    write_file("map.json", map_with("state"))
    expect_refused(
      each(rotate_billing, undo_billing),
      "billing: /here/map.json.rotations holds an unfinished rotation, "
        + "so finish that before the map names another journal",
    )
    write_file("map.json", map)
    expect run_command("rotate map.json audit").exit_code == 0
    expect run_command(undo_billing).exit_code == 0
    expect read_file("map.json.rotations/billing") is none
  })
}

test "an undo stops before it withdraws the new token from another token's caller" {
  with_services(() => {
    stop_at("cron", rotate_billing)
    write_file("auditor", text_of("cron"))
    result = run_command(undo_billing)
    expect result.exit_code == 1 and result.stdout.ends_with("cron: switched back, and reloaded\n")
    expect result.stderr
      == "retoken: billing: another token's caller presents the new token to api (TOKENS)\n"

    write_file("auditor", "audit-secret\n")
    expect run_command(undo_billing).exit_code == 0
    expect_undone()
  })
}

test "an undo finishes if a caller that won't reload leaves the map" {
  with_services(() => {
    stop_at("cron", rotate_billing)
    stop_at("cron", undo_billing)
    write_file("map.json", map_of([
      entry("billing", "web:TOKEN", "api:TOKENS db"),
      entry("audit", "auditor", "api:TOKENS"),
    ]))
    write_file("cron.broken", "")
    expect run_command(undo_billing).exit_code == 0
    expect_undone()
  })
}

test "a caller that was never switched can move to another token without holding up the undo" {
  with_services(() => {
    stop_at("web", rotate_billing)
    if each(false, true) { stop_at("web", undo_billing) }
    write_file("map.json", map_of([
      entry("billing", "web:TOKEN", "api:TOKENS db"),
      entry("own", "cron", "api:TOKENS db"),
    ]))
    expect run_command(undo_billing).exit_code == 0
    expect_undone()
  })
}

test "a caller's blanks come back, even if it joined the map before a restart switched it" {
  with_services(() => {
    padded = each("\told-secret \n", "old-secret\r", "\r\nold-secret\n")
    write_file("cron", padded)
    if each(false, true) {
      map = text_of("map.json")
      write_file("map.json", map_of([entry("billing", "web:TOKEN", "api:TOKENS db")]))
      stop_at("web", rotate_billing)
      write_file("map.json", map)
    }

    for _ in 0..2 { stop_at("cron", rotate_billing) }
    stop_at("web", undo_billing)
    expect run_command(undo_billing).exit_code == 0 and text_of("cron") == padded
  })
}
