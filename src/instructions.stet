// Turns a change to the tasks into instructions for the ticket systems.

import ./date_rules
import ./ledger { Schedule, Task, TaskId }

// Instructions go out in this order, so that each only mentions tasks that are already requested.
pub type Action = cancel | reverse | request | reschedule

pub data Instruction { action: Action, task: TaskId }

// Whether a ticket's schedule is the one that it was told, less the waits that have ended, and no
// wait for a cancel has become one for a reversal.
pub spec fn still_stands(
  told: Schedule,
  now: Schedule,
  known: [Task],
  missed_cancels: [Bool],
) -> Bool {
  opaque
  told.begin == now.begin
    and told.due == now.due
    and every id in now.waits_for { told.waits_for.has(id) and missed_cancels.get(id) != true }
    and every id in told.waits_for {
      now.waits_for.has(id) or (id < known.size and date_rules.is_settled(known[id]))
    }
}

// A ticket needn't be told that something it waited for is done. But it would go on waiting for
// something that's still pending, and might stop waiting for canceled work that's completed anyway.
pub fn has_moved(told: Schedule, now: Schedule, known: [Task], missed_cancels: [Bool]) -> Bool {
  claim result == not still_stands(told, now, known, missed_cancels)

  told_waits = Set.of(told.waits_for)
  waits_now = Set.of(now.waits_for)
  told.begin != now.begin
    or told.due != now.due
    or now.waits_for.any(id => not told_waits.has(id) or missed_cancels[id])
    or told.waits_for.any(id => known[id].is_pending() and not waits_now.has(id))
}

spec fn is_called_for(
  action: Action,
  id: Int,
  known: [Task],
  missed_cancels: [Bool],
  plan: [Task],
) -> Bool {
  now = plan.get(id) else return false
  was = known.get(id) else return action is :request
  match action {
    :request => false
    :cancel => was.status is :requested and now.status is :canceling
    :reverse => was.status is :completed | :obsolete and now.status is :reversing
    :reschedule => was.status is :requested | :reversing
      and now.status == was.status
      and not still_stands(was.schedule, now.schedule, known, missed_cancels)
  }
}

fn action_for(id: TaskId, known: [Task], missed_cancels: [Bool], plan: [Task]) -> Action? {
  if id >= known.size { return :request }
  match (known[id].status, plan[id].status) {
    (:requested, :canceling) => :cancel
    (:completed | :obsolete, :reversing) => :reverse
    (:requested, :requested) | (:reversing, :reversing)
      if has_moved(known[id].schedule, plan[id].schedule, known, missed_cancels) => :reschedule
    else => none
  }
}

pub fn between(known: [Task], missed_cancels: [Bool], plan: [Task]) -> List<Instruction> {
  claim every instruction in result {
    is_called_for(instruction.action, instruction.task, known, missed_cancels, plan)
  }

  claim every task in 0..plan.size {
    every action: Action {
      if is_called_for(action, task, known, missed_cancels, plan) {
        result.has(Instruction { action, task })
      }
    }
  }

  claim result.all_distinct(instruction => instruction.task)
  claim every at in 0..result.size {
    every earlier in 0..at { Int(result[earlier].action) <= Int(result[at].action) }
  }

  var found = List<Instruction>()
  for task in 0..plan.size {
    if action_for(task, known, missed_cancels, plan) is some(action) {
      found.push(Instruction { action, task })
    }
  }

  found.sorted_by(instruction => Int(instruction.action))
}
