// Gives the pending tasks their dates, and says whether the start date can be met.

import graph
import ./calendar { Day }
import ./catalog { Step }
import ./critical_path { Job, Span }
import ./ledger { Schedule, Task, TaskId }
import ./problem { Problem }

// The soonest that a task can be done, or undone if it has left the plan.
pub data Link { task: TaskId, begin: Day, end: Day }

// A start date that can't be met. Each link of the chain waits for the one before it.
pub data Shortfall { days_late: Int, chain: List<Link> }

// The pending tasks as jobs, with each after those that it waits for.
type Backlog { ids: List<TaskId> = [], jobs: List<Job> = [], positions: Map<TaskId, Size> = Map() }

// Adds a job whose `waits_for` holds the ids of tasks.
fn Backlog.add(edit self, id: TaskId, job: Job) {
  @positions[id] = @jobs.size
  @ids.push(id)
  @jobs.push(Job { ..job, waits_for: job.waits_for.map(other => @positions[other]) })
}

// Cancels and reversals count toward the start date, since a replacement may have to wait for them.
fn Backlog.add_undoing(edit self, tasks: [Task], today: Day) {
  var dependents = List.filled(tasks.size, List<TaskId>())
  for id, task in reverse tasks {
    for dependency in task.depends_on { dependents[dependency].push(id) }
    if not task.is_being_undone() { continue }

    not_before = if task.status is :reversing { task.schedule.begin } else { today }
    var job = Job { not_before, lead_days: 0, target: not_before }
    if task.status is not :canceling and task.reversal is some(reversal) {
      job.lead_days = reversal.lead_days
    }

    if task.status is :obsolete { job.waits_for = nearest_undoing(id, tasks, dependents) }
    @add(id, job)
  }
}

// What a reversal waits for. The search stops at another waiting reversal, which covers the rest.
fn nearest_undoing(id: TaskId, tasks: [Task], dependents: [List<TaskId>]) -> List<TaskId> {
  above = graph.reachable(dependents[id], other => {
    if tasks[other].awaits_reversal() { List<TaskId>() } else { copy dependents[other] }
  })

  above.keys().filter(other => tasks[other].is_being_undone())
}

fn Backlog.add_requested(
  edit self,
  tasks: [Task],
  known: [Task],
  steps: [Step],
  assigned: [TaskId],
  start: Day,
  today: Day,
) {
  var in_the_way = Map<Text, List<TaskId>>()
  for task in tasks {
    if blocks_replacement(task) { in_the_way.get_or_insert(task.template, []).push(task.id) }
  }

  for at, step in steps {
    task = tasks[assigned[at]]
    if task.status is not :requested { continue }

    began = day_begun(task.id, known, today)
    var waits_for = List<TaskId>()
    if began is none {
      waits_for =
        step.follows.map(position => assigned[position]).filter(id => tasks[id].is_pending())
      if in_the_way.get(task.template) is some(ids) { waits_for.extend(ids) }
    }

    target = start - step.template.margin_days
    lead_days = step.template.lead_days
    @add(task.id, Job { not_before: began else today, lead_days, waits_for, target })
  }
}

// Otherwise revoking the old access could take away the new.
fn blocks_replacement(task: Task) -> Bool {
  task.is_being_undone() and task.reversal is some(reversal) and not reversal.allows_overlap
}

// A task is taken to have begun as soon as its schedule allowed, if that was before today. This
// goes by the tasks before the plan changed, since undoing work now can't have held anything up.
fn day_begun(id: TaskId, known: [Task], today: Day) -> Day? {
  task = try known.get(id)
  var day = task.schedule.begin
  for other in task.schedule.waits_for {
    if known[other].is_pending() { return none }
    if known[other].reported_on is some(cleared) { day = max(day, cleared) }
  }

  if day < today { day } else { none }
}

fn on_calendar(day: Int) -> Day fails Problem { Day.of(day) else fail :past_end_of_calendar }

fn Backlog.shortfall(self, tasks: [Task], spans: [Span], start: Day) -> Shortfall? fails Problem {
  claim if succeeds {
    (result is none) == every at, span in spans {
      tasks[@ids[at]].status is not :requested or span.end <= start
    }
  }

  // A tie goes to the later job, so that the chain runs to its end.
  var worst: Size? = none, end: Int = start + 1
  for at, span in spans {
    if tasks[@ids[at]].status is :requested and span.end >= end {
      worst = at
      end = span.end
    }
  }

  var chain = List<Link>()
  for at in critical_path.chain_to(try worst, @jobs, spans) {
    span = spans[at]
    chain.push(Link { task: @ids[at], begin: on_calendar(span.begin), end: on_calendar(span.end) })
  }

  Shortfall { days_late: end - start, chain }
}

// Work is due at its deadline, or as soon as possible if that's out of reach.
fn dates_for(job: Job, soonest: Span, deadline: Int, was_due: Day, today: Day) -> Span {
  claim result.end - result.begin >= job.lead_days and result.begin >= soonest.begin
  claim result.end >= today or result.end >= was_due

  // An overdue task is left overdue, but none is made so.
  end = max(max(deadline, soonest.begin + job.lead_days), min(was_due, today))
  is_underway = soonest.begin < today
  Span { begin: if is_underway { soonest.begin } else { end - job.lead_days }, end }
}

// Sets the schedule of each task that's requested or reversing. `known` has the tasks as they were
// before the plan changed.
pub fn set_dates(
  edit tasks: List<Task>,
  known: [Task],
  steps: [Step],
  assigned: [TaskId],
  start: Day,
  today: Day,
) -> Shortfall? fails Problem {
  claim tasks.size == (old tasks).size
  claim every id, task in old tasks { tasks[id] == Task { ..task, schedule: tasks[id].schedule } }

  var backlog = Backlog {}
  backlog.add_undoing(tasks, today)
  backlog.add_requested(tasks, known, steps, assigned, start, today)

  spans = critical_path.earliest(backlog.jobs, today)
  deadlines = critical_path.deadlines(backlog.jobs)
  for at, job in backlog.jobs {
    id = backlog.ids[at]
    if tasks[id].status is :requested | :reversing {
      dates = dates_for(job, spans[at], deadlines[at], tasks[id].schedule.due, today)
      tasks[id].schedule = Schedule {
        begin: on_calendar(dates.begin),
        due: on_calendar(dates.end),
        waits_for: job.waits_for.map(other => backlog.ids[other]).sorted(),
      }
    }
  }

  backlog.shortfall(tasks, spans, start)
}
