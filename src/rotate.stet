// The rotate command.
import ./failed_check
import ./journal { Journal }
import ./obstacle { Obstacle }
import ./phases { CallerMargins, Origin, Rotation, Step }
import ./problem { Problem }
import ./reload
import ./report
import ./settings_file { SettingsFile }
import ./survey { Survey }
import ./token { Token }
import ./token_map { Group, Service, TokenMap }

data Job { map: TokenMap, group: Group, rotation: Rotation, timeout: Duration }

// Starts a rotation of the group's token or resumes the unfinished one, and takes it to its end.
pub fn run(map: TokenMap, group: Group, journal: Journal, timeout: Duration) {
  // The tokens are in the journal before any settings file changes.
  claim before Job.take_all_steps(job, _) {
    last Journal.record(_, name, recorded) returned _
      and name == job.group.name
      and recorded == job.rotation
      and identical(job, Job { map, group, rotation: recorded, timeout })
  }

  // A restart goes on with the journal's tokens. New ones are only planned if it has none. All
  // that's added later is the note of a withdrawal.
  claim before Journal.record(_, _, rotation) {
    (any Journal.unfinished(_, name) returned kept {
      name == group.name
        and if kept is some(left) {
          differ_only_in_margins(left, rotation)
        } else {
          any plan(_, _) returned planned { differ_only_in_margins(planned, rotation) }
        }
    })
      or any Journal.record(_, _, earlier) returned _ {
        rotation == Rotation { ..earlier, may_have_withdrawn: true }
      }
  }

  // Once an undo has begun, nothing is recorded or printed, and so no step is taken.
  claim before Journal.record(_, _, rotation) { not rotation.is_undoing }
  claim before report.progress(_, _) {
    Journal.record returned _
      or (last Journal.unfinished(_, _) returned some(kept) and not kept.is_undoing)
  }

  // Nothing is saved, run or printed unless the first look at the files found every caller on an
  // old token or the new one.
  claim before Journal.record(_, _, rotation) {
    Journal.record returned _
      or (last survey.inspect(_, _) returned seen
        and phases.knows_every_caller(rotation, seen.holdings))
  }

  claim before report.progress(_, _) {
    Journal.record returned _
      or (last survey.inspect(_, _) returned seen
        and last Journal.unfinished(_, _) returned some(kept)
        and phases.knows_every_caller(kept, seen.holdings))
  }

  claim before plan(_, found) {
    last survey.inspect(_, _) returned seen and identical(found, seen)
  }

  // Here and in each step, it's this token's files that are read.
  claim before survey.inspect(seen_map, seen_group) {
    (identical(seen_map, map) and seen_group == group)
      or any Job.refreshed(_) returned job {
        identical(seen_map, job.map) and seen_group == job.group
      }
  }

  // The tokens stay in the journal until every step is taken, and the files show it's finished.
  claim before Journal.forget(_, name) {
    name == group.name
      and last Job.take_all_steps(job, _) returned _
      and last survey.inspect(_, _) returned seen
      and phases.is_finished(job.rotation, seen.holdings)
  }

  claim if succeeds { Journal.forget returned _ }

  left = journal.unfinished(group.name)
  if left is some(unfinished) and unfinished.is_undoing {
    fail Problem { message: "its undo has begun, so run undo to finish that first" }
  }

  found = survey.inspect(map, group)
  var rotation = if left is some(unfinished) {
    check_resumable(unfinished, group, found, journal.path_of(group.name))
    report.progress(group.name, "resuming at {unfinished.phase(found.holdings).title}")
    unfinished
  } else {
    check_no_overlap(journal, found)
    plan(group, found)
  }

  rotation.margins.extend(new_margins(rotation, found))

  // A resumed rotation is recorded again, since the first run may have ended before its sync.
  journal.record(group.name, rotation)
  started = Job { map, group, rotation, timeout }
  started.take_all_steps(journal)

  ended = started.refreshed()
  if rotation.phase(survey.inspect(ended.map, ended.group).holdings) is not :all_saved {
    fail Problem { message: "a file was changed back during the rotation" }
  }

  journal.forget(group.name)
  report.progress(group.name, "rotated")
}

spec fn differ_only_in_margins(one: Rotation, other: Rotation) -> Bool {
  one == Rotation { ..other, margins: one.margins }
}

// A restart may find callers to switch whose margins the first run didn't note.
fn new_margins(rotation: Rotation, found: Survey) -> List<CallerMargins> {
  found.callers.filter_map(file => {
    caller = file.service.spelling
    if file.tokens.has(rotation.new_token) or rotation.margins_of(caller) is not none {
      return none
    }

    CallerMargins { caller, margins: file.margins() }
  })
}

// If the tokens have been replaced by hand, the first step would list a discarded one again.
fn check_resumable(rotation: Rotation, group: Group, found: Survey, entry: Path) {
  claim succeeds == phases.knows_every_caller(rotation, found.holdings)

  if found.holdings.callers.find_where(token => not rotation.involves(token)) is some(at) {
    fail Problem {
      message: "{Obstacle.unknown_token(at).explain(group).message}. "
        + "To abandon the rotation, remove {entry.display()}, "
        + "and withdraw by hand any of its tokens that no caller presents",
    }
  }
}

// A token may have been renamed or split while its rotation was stopped. Only that rotation knows
// which old tokens are left, and that callers may still be running with them.
fn check_no_overlap(journal: Journal, found: Survey) {
  for name in journal.names() {
    if journal.unfinished(name) is some(other) and other.overlaps(found.holdings) {
      fail Problem {
        message: "the unfinished rotation of {name} has the same tokens, so finish that first",
      }
    }
  }
}

fn plan(group: Group, found: Survey) -> Rotation {
  // The old tokens are all that the callers present, and no others.
  claim if succeeds {
    every token: Token {
      result.old_tokens.has(token) == found.holdings.callers.has(token)
    }
  }

  claim if succeeds { Token.generate returned result.new_token }

  // Each caller's own token is noted, for an undo.
  claim if succeeds {
    result.origins.size == found.callers.size and every at, file in found.callers {
      result.origins[at].caller == file.service.spelling
        and file.tokens == [result.origins[at].token]
    }
  }

  // It's refused just if a caller is locked out, or another token's caller needs an old token.
  claim succeeds
    == (phases.accepts_everyone(found.holdings) and every receiver in found.holdings.receivers {
      every token in receiver.needed_by_others { not found.holdings.callers.has(token) }
    })

  // This most likely means that the map is wrong.
  if found.lockouts().first() is some(lockout) { fail Problem { message: lockout } }

  var old_tokens = List<Token>()
  for token in found.holdings.callers { old_tokens.push_unique(token) }

  // The last phase would stop at this, so it's better not to begin.
  if found.holdings.receivers.find_where(receiver => receiver.needs_any(old_tokens)) is some(at) {
    fail Obstacle.old_token_shared(at).explain(group)
  }

  origins =
    found.callers.map(file => Origin { caller: file.service.spelling, token: file.presented() })
  Rotation { old_tokens, new_token: Token.generate(), origins }
}

// A resumed rotation takes every step too. That saves only the files that still need it, but runs
// each reload check again, because a saved file doesn't show that its service has reloaded.
fn Job.take_all_steps(self, journal: Journal) {
  // No caller is switched until every receiver has confirmed a reload with the new token.
  claim before Job.take_step(_, step, _) {
    if step is :switch(_) {
      every at in 0..@group.receivers.size { Job.take_step(step: :add(at)) returned _ }
    }
  }

  // No old token is withdrawn until every caller has confirmed a reload with the new one.
  claim before Job.take_step(_, step, _) {
    if step is :withdraw(_) {
      every at in 0..@group.callers.size { Job.take_step(step: :switch(at)) returned _ }
    }
  }

  // Each step goes by the map and the links as they are when it begins.
  claim before Job.take_step(job, _, _) {
    last Job.refreshed(first) returned fresh
      and identical(first, self)
      and identical(job, fresh)
      and Job.refreshed.calls.size > Job.take_step.calls.size
  }

  claim if succeeds {
    (every at in 0..@group.callers.size { Job.take_step(step: :switch(at)) returned _ })
      and every at in 0..@group.receivers.size {
        Job.take_step(step: :add(at)) returned _ and Job.take_step(step: :withdraw(at)) returned _
      }
  }

  for receiver in 0..@group.receivers.size { @refreshed().take_step(:add(receiver), journal) }
  for caller in 0..@group.callers.size { @refreshed().take_step(:switch(caller), journal) }
  for receiver in 0..@group.receivers.size { @refreshed().take_step(:withdraw(receiver), journal) }
}

// The same job, with the map read and its links followed again. A deployment may have moved them
// during a reload check.
fn Job.refreshed(self) -> Job {
  claim if succeeds {
    (any token_map.load(from) returned map { from == @map.source and identical(result.map, map) })
      and result.map.groups.has(result.group)
      and result.group.is_written_like(@group)
      and result.rotation == @rotation
      and result.timeout == @timeout
  }

  map = token_map.load(@map.source)

  // The steps that were taken say nothing of a service that has only just been named.
  group = map.groups.first_where(each => each.is_written_like(@group))
    else fail Problem { message: "the map's entry was changed during the rotation" }

  Job { map, group, rotation: @rotation, timeout: @timeout }
}

fn Job.take_step(self, step: Step, journal: Journal) {
  // What's saved locks nobody out, going by what the files held just before.
  claim before SettingsFile.save(file, tokens) {
    last survey.inspect(_, _) returned seen
      and last Rotation.after(rotation, planned_step, was) returned planned
      and was == seen.holdings
      and rotation == @rotation
      and planned_step == step
      and phases.locks_nobody_out(seen.holdings, planned)
      and tokens == planned.tokens_for(step.target())
      and file.service == service_for(@group, step)
      and file.tokens == seen.holdings.tokens_for(step.target())
  }

  // No file gains a token but the new one, or loses one but an old one. Adding loses none.
  claim before SettingsFile.save(file, tokens) {
    (every token in tokens { file.tokens.has(token) or token == @rotation.new_token })
      and every token in file.tokens {
        tokens.has(token) or (step is not :add(_) and @rotation.old_tokens.has(token))
      }
  }

  // No list loses a token until the journal says that this may have happened.
  claim before SettingsFile.save(file, tokens) {
    step is :switch(_)
      or (every token in file.tokens { tokens.has(token) })
      or Journal.record returned _
  }

  // That's all that a step notes, and only if it's about to withdraw one.
  claim before Journal.record(_, name, recorded) {
    name == @group.name
      and recorded == Rotation { ..@rotation, may_have_withdrawn: true }
      and step is :withdraw(at)
      and last survey.inspect(_, _) returned seen
      and Rotation.after returned _
      and any token in seen.holdings.receivers[at].listed { @rotation.old_tokens.has(token) }
  }

  // A step only counts once its own service has confirmed a reload, after the save.
  claim before reload.confirm(service, folder, timeout) {
    SettingsFile.save returned _
      and service == service_for(@group, step)
      and folder == @map.folder
      and timeout == @timeout
  }

  claim SettingsFile.save.calls.size <= 1

  claim if succeeds { reload.confirm returned _ }

  // A reload check may take minutes, so each step reads all the files afresh.
  found = survey.inspect(@map, @group)
  next = @rotation.after(step, found.holdings) catch obstacle { fail obstacle.explain(@group) }

  file = found.file_for(step.target())
  if step is :withdraw(_) and file.tokens.any(token => @rotation.old_tokens.has(token)) {
    journal.record(@group.name, Rotation { ..@rotation, may_have_withdrawn: true })
  }

  was_saved = file.save(next.tokens_for(step.target()))
  reload.confirm(file.service, @map.folder, @timeout) catch failure {
    fail failed_check.explain(failure, @map, found, @rotation, journal)
  }

  report.progress(@group.name, "{file.service.label}: {describe(step, was_saved)}, and reloaded")
}

spec fn service_for(group: Group, step: Step) -> Service? {
  match step {
    :add(receiver) | :withdraw(receiver) => group.receivers.get(receiver)
    :switch(caller) => group.callers.get(caller)
  }
}

table describe(step: Step, was_saved: Bool) -> Str {
  :add(_)      | true  => "new token added"
  :add(_)      | false => "new token already listed"
  :switch(_)   | true  => "switched"
  :switch(_)   | false => "already switched"
  :withdraw(_) | true  => "old token withdrawn"
  :withdraw(_) | false => "old token already withdrawn"
}
