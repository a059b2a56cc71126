// The status command.
import io
import ./census { Census }
import ./journal { Journal }
import ./problem { Problem }
import ./report
import ./token_map { Group, TokenMap }

type Finding = well | needs_attention(lines: List<Text>) | unreadable(Problem)

const all_accepted = "every caller is accepted"

// Reports on each token, and returns whether all is well.
pub fn show(map: TokenMap) -> Bool {
  claim never uses files except [files.read, io.Folder.lock]
  claim never uses programs

  findings = journal.while_still(map, held => examine_all(map, held)) catch problem {
    report.failure(problem)
    return false
  }

  for name, finding in findings {
    match finding {
      :well => report.progress(name, all_accepted)
      :needs_attention(lines) => for line in lines { report.progress(name, line) }
      :unreadable(problem) => report.failure_of(name, problem)
    }
  }

  findings.all((_, finding) => finding is :well)
}

fn examine_all(map: TokenMap, held: read Journal?) -> Map<Text, Finding> {
  claim before examine(given, _, _) {
    last Census.of(from) returned taken and identical(from, map) and identical(given, taken)
  }

  census = Census.of(map)
  var findings = Map<Text, Finding>()
  for group in map.groups {
    findings[group.name] = examine(census, group, held) catch problem { :unreadable(problem) }
  }

  // If a token was renamed in the middle of a rotation, its old value may still be accepted.
  if held is some(opened) {
    for name in opened.names() {
      if findings.has(name) { continue }
      findings[name] = :needs_attention(["a rotation stopped, and the map no longer has this name"])
    }
  }

  findings
}

fn examine(census: Census, group: Group, held: read Journal?) -> Finding {
  // All is well just if every caller is accepted, and no rotation is unfinished.
  claim if succeeds {
    (result is :well)
      == (census.accepts_everyone(group)
        and (held is none or Journal.unfinished(name: group.name) returned none))
  }

  census.check(group)
  var lines = census.lockouts(group)
  if held is some(opened) and opened.unfinished(group.name) is some(rotation) {
    if lines.is_empty() { lines.push(all_accepted) }
    if rotation.is_undoing {
      lines.push("an undo stopped")
    } else {
      lines.push("a rotation stopped at {census.phase(group, rotation).title}")
      if census.can_undo(group, rotation) { lines.push("it can still be undone") }
    }
  }

  if lines.is_empty() { :well } else { :needs_attention(lines) }
}
