// The record of every task that was ever requested for one hire, and the reports that update it.
//
// A call has three versions of the list, which go by these names in every module:
// - `stored` is the service's own, as the last call returned it.
// - `known` is that with the reports applied, and with any reversals that its tasks have gained.
// - `plan` starts as `known`, takes this call's changes, and is returned.

import ./calendar { Day }
import ./catalog { Hire, Reversal, Template }
import ./problem { Problem }

// A task's position in its hire's list.
pub type TaskId = Size

pub type Status =
  // In the plan, and not finished.
  | requested
  // In the plan, and finished.
  | completed
  // A cancel was issued, but the work may still finish.
  | canceling
  | canceled
  // Finished, but not in the plan. It's waiting to be reversed, or has no way to be.
  | obsolete
  | reversing
  | reversed

// When to do a task, or to reverse it once that has been issued.
pub data Schedule {
  begin: Day,
  due: Day,
  // The tasks that have to be completed before this begins. But a wait for old work of this task's
  // own template only ends when that's canceled or reversed.
  waits_for: List<TaskId> = [],
}

pub data Task {
  id: TaskId,
  template: Text,
  // The hire's details when this was requested.
  made_for: Hire,
  // The earlier tasks that this is built on, in rising order.
  depends_on: List<TaskId>,
  // The first that its template gave. It's kept here, so that the work can be undone after the
  // template has changed or gone.
  reversal: Reversal?,
  status: Status,
  schedule: Schedule,
  // The date of the last report that changed its status.
  reported_on: Day? = none,
}

pub type Outcome = completed | canceled | reversed

// What a ticket system says has happened.
pub data Report { task: TaskId, outcome: Outcome, on: Day }

pub fn Task.is_in_plan(self) -> Bool { @status is :requested | :completed }

pub fn Task.is_finished(self) -> Bool { @status is :completed | :obsolete }

pub fn Task.is_permanent(self) -> Bool { @is_finished() and @reversal is none }

pub fn Task.awaits_reversal(self) -> Bool { @status is :obsolete and @reversal is not none }

pub fn Task.forbids_overlap(self) -> Bool {
  @reversal is some(reversal) and not reversal.allows_overlap
}

// Whether it has left the plan, and has yet to be canceled or reversed.
pub fn Task.is_being_undone(self) -> Bool {
  @status is :canceling | :reversing or @awaits_reversal()
}

pub fn Task.is_pending(self) -> Bool { @status is :requested or @is_being_undone() }

// Tasks only depend on earlier ones.
pub spec fn is_layered(tasks: [Task]) -> Bool {
  every id, task in tasks {
    every dependency in task.depends_on { dependency < id }
  }
}

// Whether these could be the tasks from an earlier call, as far as their ids and links go.
pub spec fn is_intact(tasks: [Task]) -> Bool {
  is_layered(tasks) and every id, task in tasks {
    task.id == id
      and catalog.is_rising(task.depends_on)
      and every other in task.schedule.waits_for { other < tasks.size }
  }
}

// The same piece of work, whatever its progress and dates.
pub spec fn is_same_work(a: Task, b: Task) -> Bool {
  a.id == b.id
    and a.template == b.template
    and a.made_for == b.made_for
    and a.depends_on == b.depends_on
    and a.reversal == b.reversal
}

pub spec fn says(reports: [Report], id: Int, outcome: Outcome) -> Bool {
  any report in reports { report.task == id and report.outcome == outcome }
}

// Nothing is finished, canceled or reversed but by a report, and work that's reported as completed
// is finished even if it was canceled. The order of the reports doesn't matter.
pub spec fn reported_status(status: Status, id: Int, reports: [Report]) -> Status {
  match status {
    :requested if says(reports, id, :completed) => :completed
    :canceling | :canceled if says(reports, id, :completed) => :obsolete
    :canceling if says(reports, id, :canceled) => :canceled
    :reversing if says(reports, id, :reversed) => :reversed
    else => status
  }
}

spec fn is_recorded(before: Task, after: Task, id: Int, reports: [Report]) -> Bool {
  is_same_work(before, after)
    and after.schedule == before.schedule
    and after.status == reported_status(before.status, id, reports)
    and if after.status == before.status {
      after.reported_on == before.reported_on
    } else {
      any report in reports { report.task == id and after.reported_on == report.on }
    }
}

// Whether a report answers an instruction that was given, and has a date that has come.
spec fn is_credible(report: Report, stored: [Task], today: Day) -> Bool {
  report.task < stored.size and 0 < report.on <= today and match report.outcome {
    :completed => true
    :canceled => stored[report.task].status is not :requested
    :reversed => stored[report.task].status is :reversing | :reversed
  }
}

// None if the report answers an instruction that was never given. Ticket systems repeat and reorder
// their reports, so one that's old news changes nothing.
table status_after(status: Status, outcome: Outcome) -> Status? {
  :requested              | :completed => :completed
  :canceling or :canceled | :completed => :obsolete
  _                       | :completed => status
  :requested              | :canceled  => none
  :canceling              | :canceled  => :canceled
  _                       | :canceled  => status
  :reversing or :reversed | :reversed  => :reversed
  _                       | :reversed  => none
}

// Checks the tasks that the service kept, and returns them with the reports applied.
pub fn record(stored: [Task], reports: [Report], today: Day) -> List<Task> fails Problem {
  claim if succeeds { result.size == stored.size and is_intact(result) }
  claim if succeeds {
    every id, task in stored { is_recorded(task, result[id], id, reports) }
  }

  claim if succeeds {
    is_intact(stored)
      and every report in reports { report.task < stored.size and 0 < report.on <= today }
  }

  claim if is_intact(stored) and reports.all(report => is_credible(report, stored, today)) {
    succeeds
  }

  for position, task in stored {
    // Dependencies are handed out in rising order, so any other means that the task was altered.
    links = task.depends_on
    is_sound = task.id == position
      and links.all(id => id < position)
      and every i in 1..links.size { links[i - 1] < links[i] }
      and task.schedule.waits_for.all(id => id < stored.size)
    if not is_sound { fail :damaged_task(position) }
  }

  var known = copy stored
  for done, report in reports {
    invariant every id, each in stored { is_recorded(each, known[id], id, reports[..done]) }

    if report.task >= known.size { fail :unknown_task(report.task) }
    if calendar.is_missing(report.on) { fail :undated_report(report.task) }
    if report.on > today { fail :future_report(report.task) }

    edit task = known[report.task]
    status = status_after(task.status, report.outcome) else fail :unexpected_report(report.task)
    if status != task.status {
      task.status = status
      task.reported_on = report.on
    }
  }

  known
}

// Gives each task that has no reversal the one that its template has now, even if that doesn't
// apply to the hire.
pub fn with_reversals(take known: List<Task>, templates: [Template]) -> List<Task> {
  claim result.size == (old known).size
  claim every id, task in old known { takes_reversal(task, result[id], templates) }

  var reversals = Map<Text, Reversal>()
  for done, template in templates {
    invariant every id, reversal in reversals {
      any other in templates { other.id == id and other.reversal == reversal }
    }

    invariant every other in templates[..done] { other.reversal is none or reversals.has(other.id) }

    if template.reversal is some(reversal) { reversals[template.id] = reversal }
  }

  for id in 0..known.size {
    if known[id].reversal is none { known[id].reversal = reversals.get(known[id].template) }
  }

  known
}

spec fn takes_reversal(before: Task, after: Task, templates: [Template]) -> Bool {
  after == Task { ..before, reversal: after.reversal }
    and if before.reversal is not none {
      after.reversal == before.reversal
    } else if after.reversal is not none {
      any template in templates {
        template.id == before.template and template.reversal == after.reversal
      }
    } else {
      every template in templates { template.id != before.template or template.reversal is none }
    }
}

// Flags each task that was being canceled, and has just been reported completed instead. A wait for
// its cancel is now a wait for its reversal.
pub fn find_missed_cancels(stored: [Task], known: [Task]) -> List<Bool> {
  claim result.size == known.size
  claim every id, task in known {
    result[id] == (stored.get(id)?.status == :canceling and task.status == :obsolete)
  }

  List.filled_by(known.size, id => {
    stored[id].status is :canceling and known[id].status is :obsolete
  })
}
