// The rotate command.
import ./job { Job }
import ./journal { Journal, open_or_make }
import ./obstacle { Obstacle }
import ./phases { CallerMargins, Origin, Rotation, Step }
import ./problem { Problem }
import ./reload
import ./report
import ./settings_file { Change, SettingsFile }
import ./survey { Survey }
import ./token { Token }
import ./token_map { Group, Service }

// Starts a rotation of the job's token or resumes the unfinished one, and takes it to its end.
pub fn run(job: Job) {
  // The steps go by the rotation that was put in the journal, before any settings file changes.
  claim before take_all_steps(given, rotation, _) {
    last begin(asked, _) returned begun
      and identical(asked, job)
      and identical(given, job)
      and rotation == begun
  }

  // Nothing is printed if an undo has begun, or if the first look at the files found a caller with
  // neither an old token nor the new one. The same goes for `begin`'s record, and so for the steps.
  claim before report.progress(_, _) {
    begin returned _
      or (last Journal.unfinished(_, _) returned some(kept)
        and not kept.is_undoing
        and last survey.inspect(_, _) returned seen
        and phases.knows_every_caller(kept, seen.holdings))
  }

  // Here and in each step, it's this token's files that are read.
  claim before survey.inspect(seen_map, seen_group) {
    (identical(seen_map, job.map) and seen_group == job.group)
      or any Job.refreshed(_) returned fresh {
        identical(seen_map, fresh.map) and seen_group == fresh.group
      }
  }

  // The tokens stay in the journal until every step is taken, and the files show it's finished.
  claim before Journal.forget(_, name) {
    name == job.group.name
      and last begin(_, _) returned begun
      and take_all_steps returned _
      and last survey.inspect(_, _) returned seen
      and phases.is_finished(begun, seen.holdings)
  }

  claim if succeeds { Journal.forget returned _ }

  journal = open_or_make(job.map)
  var rotation = begin(job, journal)
  take_all_steps(job, edit rotation, journal)

  ended = job.refreshed()
  if rotation.phase(survey.inspect(ended.map, ended.group).holdings) is not :all_saved {
    fail Problem { message: "a file was changed back during the rotation" }
  }

  journal.forget(job.group.name)
  report.progress(job.group.name, "rotated")
}

// Returns the unfinished rotation or else a new one, once it's safely in the journal.
fn begin(job: Job, journal: Journal) -> Rotation {
  claim if succeeds {
    any Journal.record(_, name, recorded) returned _ {
      name == job.group.name and recorded == result
    }
  }

  claim Journal.record.calls.size <= 1

  // A restart goes on with the journal's tokens. New ones are only planned if it has none.
  claim before Journal.record(_, _, rotation) {
    any Journal.unfinished(_, name) returned kept {
      name == job.group.name
        and if kept is some(left) {
          differ_only_in_margins(left, rotation)
        } else {
          any plan(_, _) returned planned { differ_only_in_margins(planned, rotation) }
        }
    }
  }

  // Nothing is recorded once an undo has begun.
  claim before Journal.record(_, _, rotation) { not rotation.is_undoing }

  // Nor unless the files have every caller on an old token or the new one.
  claim before Journal.record(_, _, rotation) {
    last survey.inspect(_, _) returned seen and phases.knows_every_caller(rotation, seen.holdings)
  }

  claim before plan(_, found) {
    last survey.inspect(_, _) returned seen and identical(found, seen)
  }

  left = journal.unfinished(job.group.name)
  if left is some(unfinished) and unfinished.is_undoing {
    fail Problem { message: "its undo has begun, so run undo to finish that first" }
  }

  found = survey.inspect(job.map, job.group)
  var rotation = if left is some(unfinished) {
    check_resumable(unfinished, job.group, found, journal.path_of(job.group.name))
    report.progress(job.group.name, "resuming at {unfinished.phase(found.holdings).title}")
    unfinished
  } else {
    check_no_overlap(journal, found)
    plan(job.group, found)
  }

  rotation.margins.extend(new_margins(rotation, found))

  // A resumed rotation is recorded again, since the first run may have ended before its sync.
  journal.record(job.group.name, rotation)
  rotation
}

spec fn differ_only_in_margins(one: Rotation, other: Rotation) -> Bool {
  one == Rotation { ..other, margins: one.margins }
}

// A restart may find callers to switch whose margins the first run didn't note.
fn new_margins(rotation: Rotation, found: Survey) -> List<CallerMargins> {
  found.callers.filter_map(file => {
    caller = file.service.spelling
    if file.tokens.has(rotation.new_token) or rotation.margins_of(caller) is not none {
      return none
    }

    CallerMargins { caller, margins: file.margins() }
  })
}

// If the tokens have been replaced by hand, the first step would list a discarded one again.
fn check_resumable(rotation: Rotation, group: Group, found: Survey, entry: Path) {
  claim succeeds == phases.knows_every_caller(rotation, found.holdings)

  if found.holdings.callers.find_where(token => not rotation.involves(token)) is some(at) {
    fail Problem {
      message: "{Obstacle.unknown_token(at).explain(group).message}. "
        + "To abandon the rotation, remove {entry.display()}, "
        + "and withdraw by hand any of its tokens that no caller presents",
    }
  }
}

// A token may have been renamed or split while its rotation was stopped. Only that rotation knows
// which old tokens are left, and that callers may still be running with them.
fn check_no_overlap(journal: Journal, found: Survey) {
  for name in journal.names() {
    if journal.unfinished(name) is some(other) and other.overlaps(found.holdings) {
      fail Problem {
        message: "the unfinished rotation of {name} has the same tokens, so finish that first",
      }
    }
  }
}

fn plan(group: Group, found: Survey) -> Rotation {
  // The old tokens are all that the callers present, and no others.
  claim if succeeds {
    every token: Token {
      result.old_tokens.has(token) == found.holdings.callers.has(token)
    }
  }

  claim if succeeds { Token.generate returned result.new_token }

  // Each caller's own token is noted, for an undo.
  claim if succeeds {
    result.origins.size == found.callers.size and every at, file in found.callers {
      result.origins[at].caller == file.service.spelling
        and file.tokens == [result.origins[at].token]
    }
  }

  // It's refused just if a caller is locked out, or another token's caller needs an old token.
  claim succeeds
    == (phases.accepts_everyone(found.holdings) and every receiver in found.holdings.receivers {
      every token in receiver.needed_by_others { not found.holdings.callers.has(token) }
    })

  // This most likely means that the map is wrong.
  if found.lockouts().first() is some(lockout) { fail Problem { message: lockout } }

  var old_tokens = List<Token>()
  for token in found.holdings.callers { old_tokens.push_unique(token) }

  // The last phase would stop at this, so it's better not to begin.
  if found.holdings.receivers.find_where(receiver => receiver.needs_any(old_tokens)) is some(at) {
    fail Obstacle.old_token_shared(at).explain(group)
  }

  origins =
    found.callers.map(file => Origin { caller: file.service.spelling, token: file.presented() })
  Rotation { old_tokens, new_token: Token.generate(), origins }
}

// A resumed rotation takes every step too. That saves only the files that still need it, but runs
// each reload check again, because a saved file doesn't show that its service has reloaded.
fn take_all_steps(job: Job, edit rotation: Rotation, journal: Journal) {
  // No caller is switched until every receiver has confirmed a reload with the new token.
  claim before take_step(_, _, step, _) {
    if step is :switch(_) {
      every at in 0..job.group.receivers.size { take_step(step: :add(at)) returned _ }
    }
  }

  // No old token is withdrawn until every caller has confirmed a reload with the new one.
  claim before take_step(_, _, step, _) {
    if step is :withdraw(_) {
      every at in 0..job.group.callers.size { take_step(step: :switch(at)) returned _ }
    }
  }

  // Each step goes by the map and the links as they are when it begins.
  claim before take_step(given, _, _, _) {
    last Job.refreshed(first) returned fresh
      and identical(first, job)
      and identical(given, fresh)
      and Job.refreshed.calls.size > take_step.calls.size
  }

  // It's the same rotation throughout. All that's added is the note of a withdrawal.
  claim before take_step(_, given, _, _) { gains_only_the_note(old rotation, given) }

  claim if succeeds {
    (every at in 0..job.group.callers.size { take_step(step: :switch(at)) returned _ })
      and every at in 0..job.group.receivers.size {
        take_step(step: :add(at)) returned _ and take_step(step: :withdraw(at)) returned _
      }
  }

  for receiver in 0..job.group.receivers.size {
    take_step(job.refreshed(), edit rotation, :add(receiver), journal)
  }

  for caller in 0..job.group.callers.size {
    take_step(job.refreshed(), edit rotation, :switch(caller), journal)
  }

  for receiver in 0..job.group.receivers.size {
    take_step(job.refreshed(), edit rotation, :withdraw(receiver), journal)
  }
}

spec fn gains_only_the_note(was: Rotation, now: Rotation) -> Bool {
  now == was or now == Rotation { ..was, may_have_withdrawn: true }
}

fn take_step(job: Job, edit rotation: Rotation, step: Step, journal: Journal) {
  // What's saved locks nobody out, going by what the files held just before.
  claim before SettingsFile.save(file, change) {
    last survey.inspect(_, _) returned seen
      and last Rotation.after(asked, planned_step, was) returned planned
      and was == seen.holdings
      and asked == old rotation
      and planned_step == step
      and phases.locks_nobody_out(seen.holdings, planned)
      and change.tokens() == planned.tokens_for(step.target())
      and file.service == service_for(job.group, step)
      and file.tokens == seen.holdings.tokens_for(step.target())
  }

  // No file gains a token but the new one, or loses one but an old one. Adding loses none.
  claim before SettingsFile.save(file, change) {
    tokens = change.tokens()
    (every token in tokens { file.tokens.has(token) or token == (old rotation).new_token })
      and every token in file.tokens {
        tokens.has(token) or (step is not :add(_) and (old rotation).old_tokens.has(token))
      }
  }

  // No list loses a token until the journal says that this may have happened.
  claim before SettingsFile.save(file, change) {
    step is :switch(_)
      or (every token in file.tokens { change.tokens().has(token) })
      or Journal.record returned _
  }

  // That's all that a step notes, and only if it's about to withdraw one.
  claim before Journal.record(_, name, recorded) {
    name == job.group.name
      and recorded == Rotation { ..old rotation, may_have_withdrawn: true }
      and step is :withdraw(at)
      and last survey.inspect(_, _) returned seen
      and Rotation.after returned _
      and any token in seen.holdings.receivers[at].listed { (old rotation).old_tokens.has(token) }
  }

  // The rotation goes on just as it was last recorded.
  claim gains_only_the_note(old rotation, rotation)
  claim if succeeds {
    rotation.may_have_withdrawn == ((old rotation).may_have_withdrawn or Journal.record returned _)
  }

  // A step only counts once its own service has confirmed a reload, after the save.
  claim before reload.confirm(service, folder, timeout) {
    SettingsFile.save returned _
      and service == service_for(job.group, step)
      and folder == job.map.folder
      and timeout == job.timeout
  }

  claim SettingsFile.save.calls.size <= 1

  claim if succeeds { reload.confirm returned _ }

  // A reload check may take minutes, so each step reads all the files afresh.
  found = survey.inspect(job.map, job.group)
  next = rotation.after(step, found.holdings) catch obstacle { fail obstacle.explain(job.group) }

  file = found.file_for(step.target())

  // The note comes before the save, so that no kill can leave a withdrawal that an undo won't see.
  if step is :withdraw(_) and file.tokens.any(token => rotation.old_tokens.has(token)) {
    rotation.may_have_withdrawn = true
    journal.record(job.group.name, rotation)
  }

  change = Change.set(next.tokens_for(step.target()))
  job.save_and_reload(file, change, found, rotation, journal, saved => describe(step, saved))
}

spec fn service_for(group: Group, step: Step) -> Service? {
  match step {
    :add(receiver) | :withdraw(receiver) => group.receivers.get(receiver)
    :switch(caller) => group.callers.get(caller)
  }
}

table describe(step: Step, was_saved: Bool) -> Text {
  :add(_)      | true  => "new token added"
  :add(_)      | false => "new token already listed"
  :switch(_)   | true  => "switched"
  :switch(_)   | false => "already switched"
  :withdraw(_) | true  => "old token withdrawn"
  :withdraw(_) | false => "old token already withdrawn"
}
