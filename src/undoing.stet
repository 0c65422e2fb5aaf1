// Decides which finished work to reverse now.

import ./calendar { Day }
import ./ledger { Schedule, Task }

// Flags each task that still has work on top of it. That can be through other tasks, even ones
// that were canceled or can't be reversed.
fn find_held(tasks: [Task]) -> List<Bool> {
  var is_held = List.filled(tasks.size, false)
  for id in reverse 0..tasks.size {
    if is_held[id] or tasks[id].is_in_plan() or tasks[id].is_being_undone() {
      for dependency in tasks[id].depends_on { is_held[dependency] = true }
    }
  }

  is_held
}

// Starts to reverse the obsolete work that nothing holds. The rest waits for a later call.
pub fn start_reversals(edit tasks: List<Task>, today: Day) {
  is_held = find_held(tasks)
  for id in 0..tasks.size {
    if tasks[id].awaits_reversal() and not is_held[id] {
      tasks[id].status = :reversing
      tasks[id].schedule = Schedule { begin: today, due: today }
    }
  }
}
