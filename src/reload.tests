import exec { FakeExec, FakeStreams, Script, Scripts }
import ./token_map { Place }

with Exec, Scripts = FakeExec.new(), Net = FakeStreams.new()

fn outcome(script: Script) -> Text {
  Exec.register("reload", script)
  place = Place { file: "/etc/api", key: none }
  confirm(Service { label: "api", place, reload: ["reload", "a b", "-c"] }, "/etc", 1m) catch e {
    return e.message
  }

  "confirmed"
}

test "a check that exits with 0 confirms, and gets its arguments as they're written" {
  expect outcome(Script { steps: [:sleep(59s)] }) == "confirmed"
  expect Exec.calls == [["reload", "a b", "-c"]]
}

test "a failed check's output isn't repeated" {
  script = Script { code: 3, steps: [:stdout("secret"), :stderr("secret")] }
  expect outcome(script) == "api: its reload check exited with 3"
}

test "a check that hangs doesn't confirm" {
  script = Script { steps: [:sleep(1h)], ignores_signals: each(true, false) }
  expect outcome(script) == "api: its reload check timed out"
}

test "a check that can't start doesn't confirm" {
  expect outcome(Script { runnable: false })
    == "api: its reload check isn't a program that can be run"
}
