// The undo command.
import ./journal { Journal }
import ./problem { Problem }
import ./reload
import ./report
import ./reversal { Obstacle, Reversal, Step }
import ./settings_file { SettingsFile }
import ./survey { Survey }
import ./token_map { Group, TokenMap }

data Job { map: TokenMap, group: Group, reversal: Reversal, timeout: Duration }

const nothing_to_undo = "no rotation is unfinished, so there's nothing to undo"

// Begins to undo the group's unfinished rotation or resumes that undo, and takes it to its end.
pub fn run(map: TokenMap, group: Group, timeout: Duration) {
  opened = journal.open_if_made(map) else fail Problem { message: nothing_to_undo }
  rotation = opened.unfinished(group.name) else fail Problem { message: nothing_to_undo }
  found = survey.inspect(map, group)
  planned = reversal.plan(rotation, group.callers, found.holdings) catch obstacle {
    fail explain(obstacle, found)
  }

  // A resumed undo is recorded again, since the first run may have ended before its sync.
  opened.record(group.name, planned.rotation)
  if rotation.is_undoing { report.progress(group.name, "resuming the undo") }
  started = Job { map, group, reversal: planned, timeout }
  started.take_all_steps()

  ended = started.refreshed()
  if not reversal.is_undone(rotation, survey.inspect(ended.map, ended.group).holdings) {
    fail Problem { message: "a file was changed back during the undo" }
  }

  opened.forget(group.name)
  report.progress(group.name, "undone")
}

fn Job.take_all_steps(self) {
  if @reversal.confirms_receivers {
    for receiver in 0..@group.receivers.size { @refreshed().take_step(:confirm(receiver)) }
  }

  for caller in 0..@group.callers.size { @refreshed().take_step(:switch_back(caller)) }
  for receiver in 0..@group.receivers.size { @refreshed().take_step(:withdraw(receiver)) }
}

// The same job, with the map read and its links followed again.
fn Job.refreshed(self) -> Job {
  map = token_map.load(@map.source)
  group = map.groups.first_where(each => each.is_written_like(@group))
    else fail Problem { message: "the map's entry was changed during the undo" }

  Job { map, group, reversal: @reversal, timeout: @timeout }
}

fn Job.take_step(self, step: Step) {
  found = survey.inspect(@map, @group)
  next = @reversal.after(step, found.holdings) catch obstacle { fail explain(obstacle, found) }

  // A save that changes nothing still syncs the file, which the next steps rely on.
  file = file_for(step, found)
  was_saved = file.save(reversal.tokens_for(step, next))
  reload.confirm(file.service, @map.folder, @timeout)
  report.progress(@group.name, "{file.service.label}: {describe(step, was_saved)}, and reloaded")
}

fn file_for(step: Step, found: Survey) -> read SettingsFile {
  match step {
    :confirm(receiver) | :withdraw(receiver) => found.receivers[receiver]
    :switch_back(caller) => found.callers[caller]
  }
}

table describe(step: Step, was_saved: Bool) -> Str {
  :confirm(_)     | _     => "old token still listed"
  :switch_back(_) | true  => "switched back"
  :switch_back(_) | false => "already on the old token"
  :withdraw(_)    | true  => "new token withdrawn"
  :withdraw(_)    | false => "new token not listed"
}

fn explain(obstacle: Obstacle, found: Survey) -> Problem {
  message = match obstacle {
    :unknown_token(at) => found.explain(:unknown_token(at))
    :unknown_origin(at) =>
      "it isn't known which old token {found.callers[at].service.label} should get back"
    :old_token_missing(at, caller) =>
      "{found.receivers[at].service.label} doesn't list the old token "
        + "for {found.callers[caller].service.label}, and an undo never adds one"
    :switched_again(at) => "{found.callers[at].service.label} has the new token again"
    :new_token_back(at) => "{found.receivers[at].service.label} lists the new token again"
    :still_needed(at) => found.explain(:new_token_shared(at))
    :caller_moved(at) => "a caller may have moved to another token before it reloaded, "
      + "and still present the new one to {found.receivers[at].service.label}"
  }

  Problem { message }
}
