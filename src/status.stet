// The status command.
import ./report
import ./survey
import ./token_map { Group, TokenMap }

// Reports on each token, and returns whether all is well.
pub fn show(map: TokenMap) -> Bool {
  claim never uses files except [files.read]
  claim never uses programs

  var all_well = true
  for group in map.groups {
    is_well = show_group(map, group) catch e {
      report.failure_of(group.name, e)
      false
    }

    if not is_well { all_well = false }
  }

  all_well
}

fn show_group(map: TokenMap, group: Group) -> Bool {
  found = survey.inspect(map, group)
  lockouts = found.lockouts()
  for line in lockouts { report.progress(group.name, line) }
  if lockouts.is_empty() { report.progress(group.name, "every caller is accepted") }
  lockouts.is_empty()
}
