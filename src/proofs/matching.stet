// Why comparing lists of dependencies finds just the tasks that match.

part of matching

proof fn rising_lists_agree(a: [TaskId], b: [TaskId]) {
  require catalog.is_rising(a), catalog.is_rising(b)
  claim (a == b) == every id: TaskId { a.has(id) == b.has(id) }

  if every id: TaskId { a.has(id) == b.has(id) } { same_members_sorted(a, b, (x, y) => x < y) }
}

proof fn later_steps_change_no_match(
  earlier: [TaskId],
  assigned: [TaskId],
  steps: [Step],
  hire: Hire,
) {
  require catalog.is_ordered(steps), earlier.is_prefix_of(assigned), earlier.size < steps.size
  claim every at in 0..earlier.size + 1 {
    every task: Task {
      matches(task, steps[at], assigned, hire) == matches(task, steps[at], earlier, hire)
    }
  }
}
