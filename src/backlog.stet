// Turns the pending tasks into the jobs that critical_path.stet schedules.

import ./calendar { Calendar, Day, Days }
import ./critical_path { Job }
import ./date_rules
import ./ledger { Task, TaskId }
import ./matching { is_plan }
import ./reversal_order
import ./timetable { Given }
import ./undoing
import ./waiting { Obstacles }
import ./workdays { Workdays }

// The pending tasks as jobs, with each after those that it waits for.
pub type Backlog {
  pub readonly ids: List<TaskId> = [],
  pub readonly jobs: List<Job> = [],
  pub readonly positions: Map<TaskId, Size> = Map(),
  // The tasks that each job waits for. The job itself has their positions.
  pub readonly waits: ProofOnly<List<List<TaskId>>> = proof_only([]),
}
  claim @jobs.size == @ids.size and @waits.size == @ids.size
  claim every id, at in @positions { at < @ids.size and @ids[at] == id }
  claim every at, id in @ids { @positions.get(id) == at }
  claim every at, job in @jobs { is_renumbered(job, @waits[at], at, @ids) }

pub fn Backlog.of(plan: [Task], given: Given) -> Backlog {
  proved require is_plan(given.assigned, plan, given.steps) and ledger.is_layered(plan)
  proved require given.workdays.size == plan.size
  claim result.has_right_jobs(plan, given) and result.has_all_pending(plan)
  claim result.is_in_order_of(given.assigned)

  var backlog = Backlog {}
  backlog.add_undoing(plan, given)
  backlog.add_requested(plan, given)
  backlog
}

// Adds a task's job, and has it wait for the jobs of these tasks, which were added earlier.
fn Backlog.add(edit self, id: TaskId, job: Job, waits: [TaskId]) {
  proved require not @ids.has(id)
  claim @ids == old @ids + [id] and @waits == old @waits + [waits]

  @jobs.push(Job { ..job, waits_for: waits.map(other => @positions[other]) })
  @positions[id] = @ids.size
  @ids.push(id)
  @waits = proof_only(@waits + [waits])
}

// Cancels and reversals count toward the start date, since a replacement may have to wait for them.
fn Backlog.add_undoing(edit self, plan: [Task], given: Given) {
  proved require @ids.size == 0 and ledger.is_layered(plan) and given.workdays.size == plan.size
  claim @has_undoing(0, plan, given.followed(), given.today)

  dependents = reversal_order.dependents_by_task(plan)
  for id, task in reverse plan {
    invariant @has_undoing(id, plan, given.followed(), given.today)

    if task.is_being_undone() {
      waits = if task.status is :obsolete {
        reversal_order.nearest_undoing(id, plan, dependents)
      } else {
        []
      }

      @add(id, undoing_job(task, given.workdays[id], given.today), waits)
    }
  }
}

fn undoing_job(task: Task, workdays: Frozen<Workdays>, today: Day) -> Job {
  not_before = if task.status is :reversing { task.schedule.begin } else { today }
  var job = Job { not_before, lead_days: 0, workdays, target: not_before }
  if task.status is not :canceling and task.reversal is some(reversal) {
    job.lead_days = reversal.lead_days
  }

  job
}

fn Backlog.add_requested(edit self, plan: [Task], given: Given) {
  proved require @has_undoing(0, plan, given.followed(), given.today)
    and is_plan(given.assigned, plan, given.steps)
  proved require ledger.is_layered(plan)
  claim @has_right_jobs(plan, given) and @has_all_pending(plan) and @is_in_order_of(given.assigned)

  obstacles = Obstacles.of(plan)
  for at, step in given.steps {
    invariant every id, other in plan {
      @ids.has(id)
        == (other.is_being_undone()
          or (other.status is :requested and given.assigned[..at].has(id)))
    }

    id = given.assigned[at]
    if plan[id].status is not :requested { continue }

    began = waiting.day_begun(id, given.known, given.workdays[id], given.today)
    job = Job {
      not_before: began else given.today,
      lead_days: step.template.lead_days,
      workdays: given.workdays[id],
      target: target_for(given.start, step.template.margin_days, given.workdays[id]),
    }

    waits = if began is none {
      obstacles.waits_of(at, plan, given.steps, given.assigned)
    } else {
      []
    }

    @add(id, job, waits)
  }
}

// If the start date is closed, a margin of 0 gives the same day as one of 1.
fn target_for(start: Day, margin: Days, workdays: Workdays) -> Int {
  claim result <= start

  if margin == 0 { workdays.on_or_before(start) } else { workdays.plus(start, -margin) }
}

spec fn is_renumbered(job: Job, waits: [TaskId], at: Int, ids: [TaskId]) -> Bool {
  at <= ids.size
    and job.waits_for.size == waits.size
    and every i, other in job.waits_for { other < at and ids[other] == waits[i] }
}

pub spec fn is_requested_job(
  id: TaskId,
  job: Job,
  waits: [TaskId],
  plan: [Task],
  given: Given,
) -> Bool {
  opaque
  id < plan.size
    and given.followed().get(id) == job.workdays.source
    and job.not_before <= given.today
    and job.target <= given.start
    and any step in given.steps {
      step.template.id == plan[id].template
        and job.lead_days == step.template.lead_days
        and date_rules.may_begin(
          id, job.not_before, waits, step, plan, given.known, given.steps, job.workdays.source,
          given.today,
        )
    }
}

pub spec fn is_undoing_job(
  id: TaskId,
  job: Job,
  waits: [TaskId],
  plan: [Task],
  own: Calendar,
  today: Day,
) -> Bool {
  opaque
  id < plan.size
    and job.lead_days == date_rules.days_to_undo(plan[id])
    and job.workdays.source == own
    and job.target == job.not_before
    and every other in waits {
      undoing.rests_on(plan.map(task => task.depends_on), other, id)
        and plan[other].is_being_undone()
    }
    and if plan[id].status is :obsolete {
      reversal_order.covers_stack(waits, id, plan)
    } else {
      waits.size == 0
    }
    and job.not_before
      == if plan[id].status is :reversing { plan[id].schedule.begin } else { today }
}

spec fn Backlog.has_undoing(
  self,
  from: Int,
  plan: [Task],
  followed: [Calendar],
  today: Day,
) -> Bool {
  followed.size == plan.size
    and every id, task in plan {
      if id >= from and task.is_being_undone() { @ids.has(id) }
    }
    and every at, id in @ids {
      from <= id < plan.size
        and plan[id].is_being_undone()
        and is_undoing_job(id, @jobs[at], @waits[at], plan, followed[id], today)
    }
}

pub spec fn Backlog.has_right_jobs(self, plan: [Task], given: Given) -> Bool {
  given.followed().size == plan.size and every at, id in @ids {
    id < plan.size
      and if plan[id].status is :requested {
        is_requested_job(id, @jobs[at], @waits[at], plan, given)
      } else {
        plan[id].is_being_undone()
          and is_undoing_job(id, @jobs[at], @waits[at], plan, given.followed()[id], given.today)
      }
  }
}

pub spec fn Backlog.has_all_pending(self, plan: [Task]) -> Bool {
  every id, task in plan {
    if task.is_pending() { @ids.has(id) }
  }
}

// The jobs for the steps are in the steps' order.
pub spec fn Backlog.is_in_order_of(self, assigned: [TaskId]) -> Bool {
  every later in 0..assigned.size {
    every earlier in 0..later {
      if @positions.get(assigned[earlier]) is some(first)
          and @positions.get(assigned[later]) is some(second) {
        first < second
      }
    }
  }
}
