// The undo command.
import io
import ./failed_check
import ./journal { Journal }
import ./phases
import ./problem { Problem }
import ./reload
import ./report
import ./reversal { Reversal, Step }
import ./settings_file { SettingsFile }
import ./survey
import ./syntax { Margins }
import ./token { Token }
import ./token_map { Group, Service, TokenMap }

data Job { map: TokenMap, group: Group, reversal: Reversal, timeout: Duration }

const nothing_to_undo = "no rotation is unfinished, so there's nothing to undo"

// Begins to undo the group's unfinished rotation or resumes that undo, and takes it to its end.
pub fn run(map: TokenMap, group: Group, timeout: Duration) {
  // The undo is only begun if the journal has a rotation, and the first look at the files finds
  // no reason to refuse. What's recorded is that rotation, marked as being undone.
  claim before Journal.record(_, name, recorded) {
    name == group.name
      and last Journal.unfinished(_, asked) returned some(kept)
      and asked == name
      and last survey.inspect(_, _) returned seen
      and reversal.can_begin(kept, group.callers, seen.holdings)
      and last reversal.plan(_, _, _) returned planned
      and reversal.is_plan_for(planned, kept, group.callers)
      and planned.confirms_receivers == seen.holdings.callers.has(kept.new_token)
      and recorded == planned.rotation
  }

  // Nothing is saved, run or printed until then.
  claim before Job.take_all_steps(job, _) {
    last Journal.record(_, _, recorded) returned _
      and last reversal.plan(_, _, _) returned planned
      and recorded == planned.rotation
      and identical(job, Job { map, group, reversal: planned, timeout })
  }

  claim before report.progress(_, _) { Journal.record returned _ }
  claim never uses io.make_private_folders

  // Here and in each step, it's this token's files that are read.
  claim before survey.inspect(seen_map, seen_group) {
    (identical(seen_map, map) and seen_group == group)
      or any Job.refreshed(_) returned job {
        identical(seen_map, job.map) and seen_group == job.group
      }
  }

  // The entry stays until every step is taken, and the files show that the new token is gone.
  claim before Journal.forget(_, name) {
    name == group.name
      and last Job.take_all_steps(job, _) returned _
      and last survey.inspect(_, _) returned seen
      and reversal.is_undone(job.reversal.rotation, seen.holdings)
  }

  claim if succeeds { Journal.forget returned _ }

  opened = journal.open_if_made(map) else fail Problem { message: nothing_to_undo }
  rotation = opened.unfinished(group.name) else fail Problem { message: nothing_to_undo }
  found = survey.inspect(map, group)
  planned = reversal.plan(rotation, group.callers, found.holdings) catch obstacle {
    fail obstacle.explain(group)
  }

  // A resumed undo is recorded again, since the first run may have ended before its sync.
  opened.record(group.name, planned.rotation)
  if rotation.is_undoing { report.progress(group.name, "resuming the undo") }
  started = Job { map, group, reversal: planned, timeout }
  started.take_all_steps(opened)

  ended = started.refreshed()
  if not reversal.is_undone(rotation, survey.inspect(ended.map, ended.group).holdings) {
    fail Problem { message: "a file was changed back during the undo" }
  }

  opened.forget(group.name)
  report.progress(group.name, "undone")
}

fn Job.take_all_steps(self, opened: Journal) {
  // If a caller may be switched back, then every receiver has confirmed a reload.
  claim before Job.take_step(job, step, _) {
    if step is :switch_back(_) and job.reversal.confirms_receivers {
      every at in 0..@group.receivers.size { Job.take_step(step: :confirm(at)) returned _ }
    }
  }

  // The new token isn't withdrawn until every caller has confirmed a reload with an old one.
  claim before Job.take_step(_, step, _) {
    if step is :withdraw(_) {
      every at in 0..@group.callers.size { Job.take_step(step: :switch_back(at)) returned _ }
    }
  }

  // Each step goes by the map and the links as they are when it begins.
  claim before Job.take_step(job, _, _) {
    last Job.refreshed(first) returned fresh
      and identical(first, self)
      and identical(job, fresh)
      and Job.refreshed.calls.size > Job.take_step.calls.size
  }

  claim if succeeds {
    (every at in 0..@group.callers.size { Job.take_step(step: :switch_back(at)) returned _ })
      and every at in 0..@group.receivers.size { Job.take_step(step: :withdraw(at)) returned _ }
  }

  if @reversal.confirms_receivers {
    for receiver in 0..@group.receivers.size { @refreshed().take_step(:confirm(receiver), opened) }
  }

  for caller in 0..@group.callers.size { @refreshed().take_step(:switch_back(caller), opened) }
  for receiver in 0..@group.receivers.size { @refreshed().take_step(:withdraw(receiver), opened) }
}

// The same job, with the map read and its links followed again.
fn Job.refreshed(self) -> Job {
  claim if succeeds {
    (any token_map.load(from) returned map { from == @map.source and identical(result.map, map) })
      and result.map.groups.has(result.group)
      and result.group.is_written_like(@group)
      and result.reversal == @reversal
      and result.timeout == @timeout
  }

  map = token_map.load(@map.source)
  group = map.groups.first_where(each => each.is_written_like(@group))
    else fail Problem { message: "the map's entry was changed during the undo" }

  Job { map, group, reversal: @reversal, timeout: @timeout }
}

fn Job.take_step(self, step: Step, opened: Journal) {
  // What's saved locks nobody out, going by what the files held just before.
  claim before SettingsFile.save(file, tokens) {
    last survey.inspect(_, _) returned seen
      and last Reversal.after(undo, planned_step, was) returned planned
      and was == seen.holdings
      and undo == @reversal
      and planned_step == step
      and phases.locks_nobody_out(seen.holdings, planned)
      and tokens == planned.tokens_for(step.target())
      and file.service == service_for(@group, step)
      and file.tokens == seen.holdings.tokens_for(step.target())
  }

  // A list gains no token, and loses none but the new one, in the last phase. A caller's file only
  // changes from the new token to its own, and only if the receivers were asked to confirm.
  claim before SettingsFile.save(file, tokens) {
    new_token = @reversal.rotation.new_token
    match step {
      :confirm(_) => tokens == file.tokens
      :switch_back(at) => if file.tokens == [new_token] {
        @reversal.confirms_receivers
          and @reversal.own_tokens.get(at) is some(some(own))
          and tokens == [own]
      } else {
        tokens == file.tokens
      }
      :withdraw(_) => every token: Token {
        tokens.has(token) == (file.tokens.has(token) and token != new_token)
      }
    }
  }

  // A step only counts once its own service has confirmed a reload, after the save.
  claim before reload.confirm(service, folder, timeout) {
    SettingsFile.save returned _
      and service == service_for(@group, step)
      and folder == @map.folder
      and timeout == @timeout
  }

  claim SettingsFile.save.calls.size <= 1

  claim if succeeds { reload.confirm returned _ }

  found = survey.inspect(@map, @group)
  next = @reversal.after(step, found.holdings) catch obstacle { fail obstacle.explain(@group) }

  file = found.file_for(step.target())
  margins: Margins? = if step is :switch_back(_) {
    @reversal.rotation.margins_of(file.service.spelling) else file.margins()
  } else {
    none
  }

  // A save that changes nothing still syncs the file, which the next steps rely on.
  was_saved = file.save(next.tokens_for(step.target()), margins)
  reload.confirm(file.service, @map.folder, @timeout) catch failure {
    fail failed_check.explain(failure, @map, found, @reversal.rotation, opened)
  }

  report.progress(@group.name, "{file.service.label}: {describe(step, was_saved)}, and reloaded")
}

spec fn service_for(group: Group, step: Step) -> Service? {
  match step {
    :confirm(receiver) | :withdraw(receiver) => group.receivers.get(receiver)
    :switch_back(caller) => group.callers.get(caller)
  }
}

table describe(step: Step, was_saved: Bool) -> Str {
  :confirm(_)     | _     => "old token still listed"
  :switch_back(_) | true  => "switched back"
  :switch_back(_) | false => "already on the old token"
  :withdraw(_)    | true  => "new token withdrawn"
  :withdraw(_)    | false => "new token not listed"
}
