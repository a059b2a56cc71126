import file_details
import sim
import server/scenarios {
  CommandResult, main_host, remove_file, run_command, start_command, wait, write_file,
}
import ./helpers { entry, map_of, one_token, rotate_billing, undo_billing }
import ./host { link, on_host, set_mode, text_of, write_private }
import ./machine { stop_at, with_services }
import ./phases { Rotation }
import ./reversal
import ./survey

with scenarios

test "status says that all is well" {
  with_services(() => {
    expect run_command("status map.json") == CommandResult {
      stdout: "billing: every caller is accepted\naudit: every caller is accepted\n",
    }
  })
}

test "status names each receiver that would turn a caller away" {
  with_services(() => {
    write_file("cron", "stray-secret\n")
    expect run_command("status map.json") == CommandResult {
      exit_code: 1,
      stdout: "billing: db doesn't list the token in cron\naudit: every caller is accepted\n",
    }
  })
}

fn expect_problem(message: Str) {
  expect run_command("status map.json") == CommandResult {
    exit_code: 1,
    stdout: "audit: every caller is accepted\n",
    stderr: "retoken: billing: {message}\n",
  }
}

test "a file that can't be used is named, and doesn't hide the other tokens" {
  with_services(() => {
    remove_file("db")
    expect_problem("db: no such file or folder")
    write_private("db", "TOKENS=old-secret\n")
    expect_problem(`db: a line is neither a token nor a comment (does the map need a "key"?)`)
  })
}

test "a caller that can't be read also holds up the tokens that share a list with it" {
  with_services(() => {
    write_file("cron", "old-secret\nstray-secret\n")
    message = "cron: a caller should hold one token, and it has 2"
    expect run_command("status map.json") == CommandResult {
      exit_code: 1,
      stderr: "retoken: billing: {message}\nretoken: audit: {message}\n",
    }
  })
}

test "a file that every user may read or write is refused" {
  with_services(() => {
    set_mode("db", each(0o644, 0o602))
    expect_problem("db: every user may read or write it (try chmod o-rw)")
  })
}

test "a file with a second hard link is refused" {
  with_services(() => {
    on_host(() => file_details.make_hard_link("db", "db2"))
    expect_problem("db: it has another hard link, which a save would leave with the old token")
  })
}

test "a map that can't be read exits with 2" {
  with_services(() => {
    expect run_command("status other.json")
      == CommandResult { exit_code: 2, stderr: "retoken: other.json: no such file or folder\n" }
  })
}

test "status finds the phase from the files, whatever the last run got to" {
  with_services(() => {
    write_file("cron.broken", "")
    expect run_command(rotate_billing).exit_code == 1
    expect_unfinished("phase 3 of 3, withdrawing the old token")
    write_file("cron", "old-secret\n")
    expect_unfinished("phase 2 of 3, switching the callers")
    write_file("web", "TOKEN=old-secret\n")
    write_file("db", "old-secret\n")
    expect_unfinished("phase 1 of 3, adding the new token to the receivers")
  })
}

fn expect_unfinished(phase: Str) {
  expect run_command("status map.json") == CommandResult {
    exit_code: 1,
    stdout: """
      billing: every caller is accepted
      billing: a rotation stopped at {phase}
      billing: it can still be undone
      audit: every caller is accepted

      """,
  }
}

test "status doesn't offer an undo that would be refused" {
  with_services(() => {
    stop_at("cron", rotate_billing)
    (name, contents) = each(("db", text_of("cron")), ("cron", "stray-secret\n"))
    write_file(name, contents)
    result = run_command("status map.json")
    expect result.exit_code == 1 and result.stdout.contains("billing: a rotation stopped at")
    expect not result.stdout.contains("undone")
  })
}

test "status says that an undo stopped" {
  with_services(() => {
    stop_at("cron", rotate_billing)
    stop_at(each("api", "cron"), undo_billing)
    expect run_command("status map.json") == CommandResult {
      exit_code: 1,
      stdout: """
        billing: every caller is accepted
        billing: an undo stopped
        audit: every caller is accepted

        """,
    }
  })
}

test "status doesn't report on files that a rotation is changing" {
  with_services(() => {
    write_file("web.stuck", "")
    _ = start_command(rotate_billing)
    wait(1m)
    expect run_command("status map.json")
      == CommandResult { exit_code: 1, stderr: "retoken: another retoken is using this map\n" }
  })
}

test "status notices a rotation whose token has been renamed" {
  with_services(() => {
    write_file("cron.broken", "")
    expect run_command(rotate_billing).exit_code == 1
    write_file("map.json", text_of("map.json").replace("billing", "pay"))
    result = run_command("status map.json")
    expect result.exit_code == 1
    expect result.stdout.ends_with(
      "billing: a rotation stopped, and the map no longer has this name\n"
    )
  })
}

test "a path that leads to no file only holds up its own token" {
  with_services(() => {
    link("loop", "loop")
    path = each("gone", "gone/db", "db/db", "loop", "loop/db", "x".repeat(5000), `a\u0000b`)
    write_file("map.json", text_of("map.json").replace(`"file": "db"`, "\"file\": \"{path}\""))
    result = run_command("status map.json")
    expect result.exit_code == 1 and result.stdout == "audit: every caller is accepted\n"
    expect run_command("rotate map.json audit").exit_code == 0
  })
}

test "a name from the map can't add a line or a color to an error" {
  with_services(() => {
    write_file("map.json", text_of("map.json").replace(`"db"`, `"d\n\u001b[31mb"`))
    expect run_command("status map.json").stderr
      == "retoken: billing: d\u{fffd}\u{fffd}[31mb: no such file or folder\n"
  })
}

// Which of three lists a service has, and whether the map spells its path in another way.
data Shared { list: Few, is_respelled: Bool }
type Few = Int where 0 <= it <= 2

// A file has some of the tokens 0, 1 and 2, unless it can't be used.
type Contents = one(Few) | several(List<Few>) | all | missing | open_to_all | garbled
type Progress = idle | rotating(new: Few, may_have_withdrawn: Bool) | undoing | damaged

data DrawnToken {
  caller: Contents,
  second_caller: Contents?,
  receiver: Shared,
  second_receiver: Shared?,
  progress: Progress,
}

fn put(name: Str, contents: Contents) {
  text: Text = match contents {
    :one(token) => "{token}\n"
    :several(tokens) => tokens.map(token => "{token}\n").join("")
    :all | :open_to_all => "0\n1\n2\n"
    :missing => return
    :garbled => "a b\n"
  }

  write_private(name, text)
  if contents is :open_to_all { set_mode(name, 0o644) }
}

fn put_map(tokens: [DrawnToken], lists: [Contents; 3]) {
  for at, contents in lists { put("list{at}", contents) }
  var entries = List<Text>()
  for at, token in tokens {
    callers = [some(token.caller), token.second_caller].filter_map(caller => caller)
    for nth, contents in callers { put("caller{at}-{nth}", contents) }
    receivers = [some(token.receiver), token.second_receiver].filter_map(receiver => receiver)
    entries.push(
      entry(
        "t{at}",
        List.filled_by(callers.size, nth => "caller{at}-{nth}").join(" "),
        receivers
          .map(each => "{if each.is_respelled { "./" } else { "" }}list{each.list}")
          .join(" "),
      )
    )
  }

  write_file("map.json", map_of(entries))
}

fn put_progress(opened: Journal, name: Str, progress: Progress) {
  match progress {
    :idle => {}
    :rotating(new, may_have_withdrawn) => opened.record(name, Rotation {
      old_tokens: [one_token("{(new + 1) % 3}")],
      new_token: one_token("{new}"),
      may_have_withdrawn,
    })
    :undoing => opened.record(name, Rotation {
      old_tokens: [one_token("0")],
      new_token: one_token("1"),
      is_undoing: true,
    })
    :damaged => io.save(opened.path_of(name), "")
  }
}

// Looks at one token alone, with all the reading that a rotation does.
fn slow_model(map: TokenMap, group: Group, opened: Journal) -> Finding {
  found = survey.inspect(map, group)
  var lines = found.lockouts()
  rotation = opened.unfinished(group.name)
    else return if lines.is_empty() { :well } else { :needs_attention(lines) }

  if lines.is_empty() { lines.push("every caller is accepted") }
  if rotation.is_undoing { return :needs_attention(lines + ["an undo stopped"]) }
  lines.push("a rotation stopped at {rotation.phase(found.holdings).title}")
  _ = reversal.plan(rotation, group.callers, found.holdings) catch _ {
    return :needs_attention(lines)
  }

  :needs_attention(lines + ["it can still be undone"])
}

test "however tokens share lists, status says of each what a rotation would find" (
  drawn: List<DrawnToken>,
  lists: [Contents; 3],
  are_sound: Bool,
) {
  // Otherwise nearly every token is held up by some file.
  tokens = drawn.first_items(6).map(token => DrawnToken {
    ..token,
    caller: if are_sound and token.caller is not :one(_) { :one(0) } else { token.caller },
    second_caller: if token.second_caller is some(:one(_)) or not are_sound {
      token.second_caller
    } else {
      none
    },
  })

  with_services(() => {
    put_map(tokens, lists)
    main_host().run_function(() => {
      {
        map = token_map.load("map.json")
        opened = journal.open_or_make(map)
        for at, token in tokens { put_progress(opened, "t{at}", token.progress) }
        findings = examine_all(map, opened)
        expect findings.size == tokens.size
        for group in map.groups {
          expect findings.get(group.name)
            == (slow_model(map, group, opened) catch problem { :unreadable(problem) })
        }
      } catch e {
        panic("{e}")
      }
    })
  })
}

test "however tokens share lists, status makes only a few file operations for each service" (
  sharing: List<(Shared, Shared?)>,
  list: Contents,
) {
  tokens = List.filled_by(30, at => {
    (receiver, second_receiver) =
      sharing.get(at) else (Shared { list: 0, is_respelled: false }, none)
    DrawnToken { caller: :one(0), second_caller: none, receiver, second_receiver, progress: :idle }
  })

  with_services(() => {
    put_map(tokens, [:all, :all, list])
    services = tokens.sum(token => if token.second_receiver is none { 2 } else { 3 })
    (_, overran) =
      sim.pause_at_file_operation(10 * services, 1m, () => run_command("status map.json"), _ => {})
    expect overran is none
  })
}
