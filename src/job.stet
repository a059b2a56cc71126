// What a rotation and an undo have in common: the token that they work on, and how a step ends.
import ./failed_check
import ./journal { Journal }
import ./phases { Rotation }
import ./problem { Problem }
import ./reload
import ./report
import ./settings_file { Change, SettingsFile }
import ./survey { Survey }
import ./token_map { Group, TokenMap }

pub type Kind = rotation | undo

// `timeout` is the time limit for each reload check.
pub data Job { kind: Kind, map: TokenMap, group: Group, timeout: Duration }

// The same job, with the map read and its links followed again. A deployment may have moved them
// during a reload check.
pub fn Job.refreshed(self) -> Job {
  claim if succeeds {
    (any token_map.load(from) returned map { from == @map.source and identical(result.map, map) })
      and result.map.groups.has(result.group)
      and result.group.is_written_like(@group)
      and result.kind == @kind
      and result.timeout == @timeout
  }

  map = token_map.load(@map.source)

  // The steps that were taken say nothing of a service that has only just been named.
  group = map.groups.first_where(each => each.is_written_like(@group))
    else fail Problem { message: "the map's entry was changed during the {@kind.name}" }

  Job { kind: @kind, map, group, timeout: @timeout }
}

// Ends a step. `describe` says what the step did, given whether the file needed saving. `found`,
// `rotation` and `journal` lead to the tokens to hide if the check fails.
pub fn Job.save_and_reload(
  self,
  file: SettingsFile,
  change: Change,
  found: Survey,
  rotation: Rotation,
  journal: Journal,
  describe: fn(Bool) -> Text,
) {
  // A save that changes nothing still syncs the file, which the next steps rely on.
  was_saved = file.save(change)
  reload.confirm(file.service, @map.folder, @timeout) catch failure {
    fail failed_check.explain(failure, @map, found, rotation, journal)
  }

  report.progress(@group.name, "{file.service.label}: {describe(was_saved)}, and reloaded")
}
