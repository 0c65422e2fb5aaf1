import ./samples { engineer, march }

fn task_that_is(status: Status) -> Task {
  Task {
    id: 0,
    template: "laptop",
    made_for: engineer,
    depends_on: [],
    reversal: none,
    status,
    schedule: Schedule { begin: march(20), due: march(30) },
  }
}

fn after_reports(status: Status, outcomes: [Outcome]) -> Status {
  reports = outcomes.map(outcome => Report { task: 0, outcome, on: march(5) })
  record([task_that_is(status)], reports, march(5))[0].status
}

test "a report answers its instruction" {
  expect after_reports(:requested, [:completed]) == :completed
  expect after_reports(:canceling, [:canceled]) == :canceled
  expect after_reports(:reversing, [:reversed]) == :reversed
}

test "work that finishes after a cancel is obsolete, in whatever order that's reported" {
  expect after_reports(:canceling, [:completed]) == :obsolete
  expect after_reports(:canceling, [:canceled, :completed]) == :obsolete
  expect after_reports(:canceling, [:completed, :canceled]) == :obsolete
}

test "a repeated report changes nothing" {
  report = Report { task: 0, outcome: :completed, on: march(5) }
  once = record([task_that_is(:requested)], [report], march(9))
  expect once[0].reported_on == march(5)
  expect record(once, [Report { ..report, on: march(9) }], march(9)) == once
  expect after_reports(:reversing, [:completed, :reversed, :reversed, :completed]) == :reversed
}

test "a report that can't be true is refused" {
  tasks = [task_that_is(:requested)]
  report = Report { task: 0, outcome: :completed, on: march(5) }
  expect record(tasks, [Report { ..report, task: 1 }], march(5)) fails :unknown_task(1)
  expect record(tasks, [report], march(4)) fails :future_report(0)
  expect after_reports(:requested, [:canceled]) fails :unexpected_report(0)
  expect after_reports(each(:completed, :obsolete), [:reversed]) fails :unexpected_report(0)
}

test "tasks that are out of order or have broken links are refused" {
  task = task_that_is(:requested)
  waiting = Task { ..task, schedule: Schedule { begin: march(20), due: march(30), waits_for: [1] } }
  expect record([task, task], [], march(5)) fails :damaged_task(1)
  expect record([Task { ..task, depends_on: [0] }], [], march(5)) fails :damaged_task(0)
  expect record([waiting], [], march(5)) fails :damaged_task(0)
}

test "dependencies that were stored out of order or twice are refused" {
  var tasks = List.filled_by(3, id => Task { ..task_that_is(:completed), id })
  tasks[2].depends_on = [0, 1]
  expect record(tasks, [], march(5)) == tasks
  tasks[2].depends_on = [1, each(0, 1)]
  expect record(tasks, [], march(5)) fails :damaged_task(2)
}
