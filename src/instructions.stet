// Turns a change to the tasks into instructions for the ticket systems.

import ./date_rules
import ./ledger { Schedule, Task, TaskId }

// Instructions go out in this order, so that each only mentions tasks that are already requested.
pub type Action = cancel | reverse | request | reschedule

pub data Instruction { action: Action, task: TaskId }

// Whether a ticket's schedule is the one that it was told, less the waits that have ended, and no
// wait for a cancel has become one for a reversal. `known` is `stored` with the reports applied.
pub spec fn still_stands(told: Schedule, now: Schedule, stored: [Task], known: [Task]) -> Bool {
  opaque
  told.begin == now.begin
    and told.due == now.due
    and every id in now.waits_for {
      told.waits_for.has(id)
        and not (stored.get(id)?.status == :canceling and known.get(id)?.status == :obsolete)
    }
    and every id in told.waits_for {
      now.waits_for.has(id) or (id < known.size and date_rules.is_settled(known[id]))
    }
}

// A ticket needn't be told that something it waited for is done. But it would go on waiting for
// something that's still pending, and might stop waiting for canceled work that's completed anyway.
pub fn has_moved(before: Schedule, after: Schedule, stored: [Task], known: [Task]) -> Bool {
  claim result == not still_stands(before, after, stored, known)

  told = Set.of(before.waits_for)
  planned = Set.of(after.waits_for)
  before.begin != after.begin
    or before.due != after.due
    or after.waits_for.any(id => not told.has(id))
    or after.waits_for.any(id => stored[id].status is :canceling and known[id].status is :obsolete)
    or before.waits_for.any(id => known[id].is_pending() and not planned.has(id))
}

spec fn is_called_for(
  action: Action,
  id: Int,
  stored: [Task],
  before: [Task],
  after: [Task],
) -> Bool {
  now = after.get(id) else return false
  was = before.get(id) else return action is :request
  match action {
    :request => false
    :cancel => was.status is :requested and now.status is :canceling
    :reverse => was.status is :completed | :obsolete and now.status is :reversing
    :reschedule => was.status is :requested | :reversing
      and now.status == was.status
      and not still_stands(was.schedule, now.schedule, stored, before)
  }
}

fn action_for(id: TaskId, stored: [Task], before: [Task], after: [Task]) -> Action? {
  if id >= before.size { return :request }
  match (before[id].status, after[id].status) {
    (:requested, :canceling) => :cancel
    (:completed | :obsolete, :reversing) => :reverse
    (:requested, :requested) | (:reversing, :reversing)
      if has_moved(before[id].schedule, after[id].schedule, stored, before) => :reschedule
    else => none
  }
}

pub fn between(stored: [Task], before: [Task], after: [Task]) -> List<Instruction> {
  claim every instruction in result {
    is_called_for(instruction.action, instruction.task, stored, before, after)
  }

  claim every task in 0..after.size {
    every action: Action {
      if is_called_for(action, task, stored, before, after) {
        result.has(Instruction { action, task })
      }
    }
  }

  claim result.all_distinct(instruction => instruction.task)
  claim every at in 0..result.size {
    every earlier in 0..at { Int(result[earlier].action) <= Int(result[at].action) }
  }

  var found = List<Instruction>()
  for task in 0..after.size {
    if action_for(task, stored, before, after) is some(action) {
      found.push(Instruction { action, task })
    }
  }

  found.sorted_by(instruction => Int(instruction.action))
}
