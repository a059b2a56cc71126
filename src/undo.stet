// The undo command.
import io
import ./job { Job }
import ./journal { Journal, open_if_made }
import ./phases
import ./problem { Problem }
import ./reload
import ./report
import ./reversal { Reversal, Step }
import ./settings_file { Change, SettingsFile }
import ./survey
import ./token { Token }
import ./token_map { Group, Service }

const nothing_to_undo = "no rotation is unfinished, so there's nothing to undo"

// Begins to undo the job's unfinished rotation or resumes that undo, and takes it to its end.
pub fn run(job: Job) {
  // The undo is only begun if the journal has a rotation, and the first look at the files finds
  // no reason to refuse. What's recorded is that rotation, marked as being undone.
  claim before Journal.record(_, name, recorded) {
    name == job.group.name
      and last Journal.unfinished(_, asked) returned some(kept)
      and asked == name
      and last survey.inspect(_, _) returned seen
      and reversal.can_begin(kept, job.group.callers, seen.holdings)
      and last reversal.plan(_, _, _) returned planned
      and reversal.is_plan_for(planned, kept, job.group.callers)
      and planned.confirms_receivers == seen.holdings.callers.has(kept.new_token)
      and recorded == planned.rotation
  }

  // Nothing is saved, run or printed until then.
  claim before take_all_steps(given, undo, _) {
    last Journal.record(_, _, recorded) returned _
      and last reversal.plan(_, _, _) returned planned
      and recorded == planned.rotation
      and undo == planned
      and identical(given, job)
  }

  claim before report.progress(_, _) { Journal.record returned _ }
  claim never uses io.make_private_folders

  // Here and in each step, it's this token's files that are read.
  claim before survey.inspect(seen_map, seen_group) {
    (identical(seen_map, job.map) and seen_group == job.group)
      or any Job.refreshed(_) returned fresh {
        identical(seen_map, fresh.map) and seen_group == fresh.group
      }
  }

  // The entry stays until every step is taken, and the files show that the new token is gone.
  claim before Journal.forget(_, name) {
    name == job.group.name
      and last take_all_steps(_, undo, _) returned _
      and last survey.inspect(_, _) returned seen
      and reversal.is_undone(undo.rotation, seen.holdings)
  }

  claim if succeeds { Journal.forget returned _ }

  journal = open_if_made(job.map) else fail Problem { message: nothing_to_undo }
  rotation = journal.unfinished(job.group.name) else fail Problem { message: nothing_to_undo }
  found = survey.inspect(job.map, job.group)
  planned = reversal.plan(rotation, job.group.callers, found.holdings) catch obstacle {
    fail obstacle.explain(job.group)
  }

  // A resumed undo is recorded again, since the first run may have ended before its sync.
  journal.record(job.group.name, planned.rotation)
  if rotation.is_undoing { report.progress(job.group.name, "resuming the undo") }
  take_all_steps(job, planned, journal)

  ended = job.refreshed()
  if not reversal.is_undone(rotation, survey.inspect(ended.map, ended.group).holdings) {
    fail Problem { message: "a file was changed back during the undo" }
  }

  journal.forget(job.group.name)
  report.progress(job.group.name, "undone")
}

fn take_all_steps(job: Job, undo: Reversal, journal: Journal) {
  // If a caller may be switched back, then every receiver has confirmed a reload.
  claim before take_step(_, _, step, _) {
    if step is :switch_back(_) and undo.confirms_receivers {
      every at in 0..job.group.receivers.size { take_step(step: :confirm(at)) returned _ }
    }
  }

  // The new token isn't withdrawn until every caller has confirmed a reload with an old one.
  claim before take_step(_, _, step, _) {
    if step is :withdraw(_) {
      every at in 0..job.group.callers.size { take_step(step: :switch_back(at)) returned _ }
    }
  }

  // Each step goes by the map and the links as they are when it begins.
  claim before take_step(given, its_undo, _, _) {
    last Job.refreshed(first) returned fresh
      and identical(first, job)
      and identical(given, fresh)
      and its_undo == undo
      and Job.refreshed.calls.size > take_step.calls.size
  }

  claim if succeeds {
    (every at in 0..job.group.callers.size { take_step(step: :switch_back(at)) returned _ })
      and every at in 0..job.group.receivers.size { take_step(step: :withdraw(at)) returned _ }
  }

  if undo.confirms_receivers {
    for receiver in 0..job.group.receivers.size {
      take_step(job.refreshed(), undo, :confirm(receiver), journal)
    }
  }

  for caller in 0..job.group.callers.size {
    take_step(job.refreshed(), undo, :switch_back(caller), journal)
  }

  for receiver in 0..job.group.receivers.size {
    take_step(job.refreshed(), undo, :withdraw(receiver), journal)
  }
}

fn take_step(job: Job, undo: Reversal, step: Step, journal: Journal) {
  // What's saved locks nobody out, going by what the files held just before.
  claim before SettingsFile.save(file, change) {
    last survey.inspect(_, _) returned seen
      and last Reversal.after(asked, planned_step, was) returned planned
      and was == seen.holdings
      and asked == undo
      and planned_step == step
      and phases.locks_nobody_out(seen.holdings, planned)
      and change.tokens() == planned.tokens_for(step.target())
      and file.service == service_for(job.group, step)
      and file.tokens == seen.holdings.tokens_for(step.target())
  }

  // A list gains no token, and loses none but the new one, in the last phase. A caller's file only
  // changes from the new token to its own, and only if the receivers were asked to confirm.
  claim before SettingsFile.save(file, change) {
    tokens = change.tokens()
    new_token = undo.rotation.new_token
    match step {
      :confirm(_) => tokens == file.tokens
      :switch_back(at) => if file.tokens == [new_token] {
        undo.confirms_receivers and undo.own_tokens.get(at) is some(some(own)) and tokens == [own]
      } else {
        tokens == file.tokens
      }
      :withdraw(_) => every token: Token {
        tokens.has(token) == (file.tokens.has(token) and token != new_token)
      }
    }
  }

  // A step only counts once its own service has confirmed a reload, after the save.
  claim before reload.confirm(service, folder, timeout) {
    SettingsFile.save returned _
      and service == service_for(job.group, step)
      and folder == job.map.folder
      and timeout == job.timeout
  }

  claim SettingsFile.save.calls.size <= 1

  claim if succeeds { reload.confirm returned _ }

  found = survey.inspect(job.map, job.group)
  next = undo.after(step, found.holdings) catch obstacle { fail obstacle.explain(job.group) }

  file = found.file_for(step.target())
  change: Change = match step {
    :confirm(_) | :withdraw(_) => :set(next.tokens_for(step.target()))
    :switch_back(at) => {
      dropped = undo.rotation.margins_of(file.service.spelling) else file.margins()
      :put_back(next.callers[at], dropped)
    }
  }

  job.save_and_reload(file, change, found, undo.rotation, journal, saved => describe(step, saved))
}

spec fn service_for(group: Group, step: Step) -> Service? {
  match step {
    :confirm(receiver) | :withdraw(receiver) => group.receivers.get(receiver)
    :switch_back(caller) => group.callers.get(caller)
  }
}

table describe(step: Step, was_saved: Bool) -> Text {
  :confirm(_)     | _     => "old token still listed"
  :switch_back(_) | true  => "switched back"
  :switch_back(_) | false => "already on the old token"
  :withdraw(_)    | true  => "new token withdrawn"
  :withdraw(_)    | false => "new token not listed"
}
