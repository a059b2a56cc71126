import exec { FakeExec, FakeStreams, Script, Scripts }
import ./token_map { CommandLine, Place, Spelling }

with Exec, Scripts = FakeExec.new(), Net = FakeStreams.new()

const command: CommandLine = ["reload", "a b", "-c", "", "$X;*", "a b", "last"]
const chmod: CommandLine = ["/bin/chmod", "622", "/proc/self/fd/3"]

fn outcome(script: Script, reload: CommandLine = command) -> Text {
  Exec.register("reload", script)
  place = Place { file: "/etc/api", key: none }
  spelling = Spelling { file: "api", key: none }
  confirm(Service { label: "api", spelling, place, reload }, "/etc", 1m) catch e {
    return ([e.message] + e.output.show([])).join("\n")
  }

  "confirmed"
}

test "a check that exits with 0 confirms, and gets its arguments as they're written" {
  expect outcome(Script { steps: [:sleep(59s)] }) == "confirmed"
  expect Exec.calls == [chmod, command]
}

test "a check's verdict doesn't depend on whether its pipe's mode could be changed" {
  Exec.register("/bin/chmod", each(Script {}, Script { code: 1 }, Script { runnable: false }))
  expect outcome(Script {}) == "confirmed"
}

test "a failed check's output is kept apart from the message, in the order that it was written" {
  script = Script { code: 3, steps: [:stdout("a\n"), :stderr("b\n"), :sleep(1s), :stdout("c")] }
  expect outcome(script) == "api: its reload check exited with 3\n  | a\n  | b\n  | c"
}

test "a check that hangs doesn't confirm" {
  script = Script { steps: [:sleep(1h)], ignores_signals: each(true, false) }
  expect outcome(script) == "api: its reload check timed out"
}

test "a check that can't start doesn't confirm" {
  expect outcome(Script { runnable: false })
    == "api: its reload check isn't a program that can be run"
}

test "a command that can't be passed on whole isn't run in part" {
  reload: CommandLine = each(["reload", "a\0b"], ["", "reload"])
  expect outcome(Script {}, reload) == "api: its reload check isn't a program that can be run"
  expect Exec.calls == [chmod]
}
