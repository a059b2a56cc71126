// The status command.
import io
import ./journal { Journal }
import ./problem { Problem }
import ./report
import ./survey
import ./token_map { Group, TokenMap }

type Finding = well | needs_attention(lines: List<Text>) | unreadable(Problem)

// Reports on each token, and returns whether all is well.
pub fn show(map: TokenMap) -> Bool {
  claim never uses files except [files.read, io.Folder.lock]
  claim never uses programs

  findings = journal.while_still(map, held => map.groups.map(group => {
    examine(map, group, held) catch problem { :unreadable(problem) }
  })) catch problem {
    report.failure(problem)
    return false
  }

  for at, group in map.groups {
    match findings[at] {
      :well => report.progress(group.name, all_accepted)
      :needs_attention(lines) => for line in lines { report.progress(group.name, line) }
      :unreadable(problem) => report.failure_of(group.name, problem)
    }
  }

  findings.all(finding => finding is :well)
}

const all_accepted = "every caller is accepted"

fn examine(map: TokenMap, group: Group, held: read Journal?) -> Finding {
  found = survey.inspect(map, group)
  var lines = found.lockouts()
  if held is some(opened) and opened.unfinished(group.name) is some(rotation) {
    if lines.is_empty() { lines.push(all_accepted) }
    lines.push("a rotation stopped at {rotation.phase(found.holdings).title}")
  }

  if lines.is_empty() { :well } else { :needs_attention(lines) }
}
