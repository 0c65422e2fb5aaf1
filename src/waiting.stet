// Finds what an open task has to wait for, and the day that it began if its waiting is over.

import ./calendar { Day }
import ./catalog { Step }
import ./date_rules
import ./ledger { Task, TaskId }
import ./matching { is_plan }
import ./workdays { Workdays }

// All that a plan's open tasks may have to wait for, gathered once.
pub data Obstacles { open_work: List<List<TaskId>>, blockers: Map<Text, List<TaskId>> }

pub fn Obstacles.of(plan: [Task]) -> Obstacles {
  proved require ledger.is_layered(plan)
  claim result.are_those_of(plan)

  Obstacles { open_work: open_work_by_task(plan), blockers: blockers_by_template(plan) }
}

// What the task for the step at this position has to wait for, if it isn't underway.
pub fn Obstacles.waits_of(
  self,
  at: Size,
  plan: [Task],
  steps: [Step],
  assigned: [TaskId],
) -> List<TaskId> {
  proved require at < steps.size and is_plan(assigned, plan, steps) and @are_those_of(plan)
  claim every id: TaskId {
    result.has(id) == date_rules.must_wait(assigned[at], steps[at], id, plan, steps)
  }

  // A task may also be built on a finished copy of the work that's in the plan.
  step = steps[at]
  forerunners = step.follows.map(position => assigned[position]) + plan[assigned[at]].depends_on
  var ids = merged(forerunners, @open_work)
  if @blockers.get(step.template.id) is some(blockers) { ids.extend(blockers) }
  ids
}

// What waiting for each task comes to: the task itself if it's open, and if it's finished, the open
// work that it's built on, directly or through other finished work.
fn open_work_by_task(plan: [Task]) -> List<List<TaskId>> {
  proved require ledger.is_layered(plan)
  claim lists_open_work(result, plan, plan.size)

  var open_work = List<List<TaskId>>()
  for id, task in plan {
    open_work.push(match task.status {
      :requested => [id]
      :completed | :obsolete => merged(task.depends_on, open_work)
      else => []
    })
  }

  open_work
}

// Joins these tasks' lists, leaving out repeats.
fn merged(ids: [TaskId], lists: [List<TaskId>]) -> List<TaskId> {
  claim every other: TaskId {
    result.has(other) == any id in ids { id < lists.size and lists[id].has(other) }
  }

  var found = Set<TaskId>()
  for done, id in ids {
    invariant every other: TaskId {
      found.has(other) == any each in ids[..done] { each < lists.size and lists[each].has(other) }
    }

    found.extend(lists[id])
  }

  found.into_list()
}

fn blockers_by_template(plan: [Task]) -> Map<Text, List<TaskId>> {
  claim lists_blockers(result, plan, plan.size)

  var blockers = Map<Text, List<TaskId>>()
  for id, task in plan {
    invariant lists_blockers(blockers, plan, id)

    if blocks_replacement(task) { blockers.get_or_insert(task.template, []).push(id) }
  }

  blockers
}

// Otherwise revoking the old access could take away the new.
fn blocks_replacement(task: Task) -> Bool { task.is_being_undone() and task.forbids_overlap() }

// A task is taken to have begun as soon as its schedule allowed, if that was before today. This
// goes by the tasks before the plan changed, since undoing work now can't have held anything up.
pub fn day_begun(id: TaskId, known: [Task], workdays: Workdays, today: Day) -> Day? {
  claim (result is not none) == date_rules.is_underway(id, known, workdays.source, today)
  claim if result is some(first) {
    first < today
      and workdays.source.is_open(first)
      and date_rules.could_begin(id, first, known)
      and not date_rules.could_begin(id, workdays.source.on_or_before(first - 1), known)
  }

  task = try known.get(id)
  var day = task.schedule.begin
  for done, other in task.schedule.waits_for {
    invariant day >= task.schedule.begin
    invariant every wait in task.schedule.waits_for[..done] {
      wait < known.size
        and date_rules.is_settled(known[wait])
        and if known[wait].reported_on is some(on) { on <= day }
    }

    invariant day == task.schedule.begin
      or any wait in task.schedule.waits_for[..done] { known[wait].reported_on == day }

    if known[other].is_pending() { return none }
    if known[other].reported_on is some(cleared) { day = max(day, cleared) }
  }

  began = workdays.on_or_after(day)
  if began < today { Day(began) } else { none }
}

spec fn Obstacles.are_those_of(self, plan: [Task]) -> Bool {
  lists_open_work(@open_work, plan, plan.size) and lists_blockers(@blockers, plan, plan.size)
}

spec fn lists_open_work(open_work: [List<TaskId>], plan: [Task], done: Int) -> Bool {
  open_work.size == done and every id, ids in open_work {
    every other: TaskId {
      ids.has(other)
        == (plan.get(other)?.status == :requested
          and date_rules.leads_down(date_rules.finished_links(plan), id, other))
    }
  }
}

spec fn lists_blockers(blockers: Map<Text, List<TaskId>>, plan: [Task], done: Int) -> Bool {
  done <= plan.size and every template: Text {
    every id: TaskId {
      (blockers.get(template) is some(ids) and ids.has(id))
        == (id < done and plan[id].template == template and blocks_replacement(plan[id]))
    }
  }
}
