// Turns a change to the tasks into instructions for the ticket systems.

import ./ledger { Schedule, Task, TaskId }

// Instructions go out in this order, so that each only mentions tasks that are already requested.
pub type Action = cancel | reverse | request | reschedule

pub data Instruction { action: Action, task: TaskId }

// A ticket needn't be told that something it waited for is done. But it would go on waiting for
// something that's still pending.
fn has_moved(before: Schedule, after: Schedule, known: [Task]) -> Bool {
  before.begin != after.begin
    or before.due != after.due
    or after.waits_for.any(id => not before.waits_for.has(id))
    or before.waits_for.any(id => known[id].is_pending() and not after.waits_for.has(id))
}

fn action_for(id: TaskId, before: [Task], after: [Task]) -> Action? {
  if id >= before.size { return :request }
  match (before[id].status, after[id].status) {
    (:requested, :canceling) => :cancel
    (:completed | :obsolete, :reversing) => :reverse
    (:requested, :requested) if has_moved(before[id].schedule, after[id].schedule, before) =>
      :reschedule
    else => none
  }
}

pub fn between(before: [Task], after: [Task]) -> List<Instruction> {
  claim every instruction in result {
    instruction.task < after.size
      and action_for(instruction.task, before, after) == instruction.action
  }

  claim every task in 0..after.size {
    if action_for(task, before, after) is some(action) { result.has(Instruction { action, task }) }
  }

  claim result.all_distinct(instruction => instruction.task)
  claim every at in 0..result.size {
    every earlier in 0..at { Int(result[earlier].action) <= Int(result[at].action) }
  }

  var found = List<Instruction>()
  for task in 0..after.size {
    if action_for(task, before, after) is some(action) { found.push(Instruction { action, task }) }
  }

  found.sorted_by(instruction => Int(instruction.action))
}
