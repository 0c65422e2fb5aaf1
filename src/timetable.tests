import ./almanac { Almanac }
import ./catalog { Hire }
import ./ledger { Report }
import ./matching
import ./samples { engineer, march, templates }
import ./undoing

fn replan(edit tasks: List<Task>, hire: Hire, today: Day) -> Shortfall? {
  known = copy tasks
  steps = catalog.steps_for(templates, hire)
  assigned = matching.assign(edit tasks, steps, hire, today)
  matching.keep_only(edit tasks, assigned)
  undoing.start_reversals(edit tasks, today)
  workdays = Almanac.of([], templates).followed_by(tasks, steps, assigned)
  missed_cancels = List.filled(known.size, false)
  given = Given { known, missed_cancels, steps, assigned, workdays, start: hire.start, today }
  set_dates(edit tasks, given)
}

// The engineer's plan from the 1st, with some tasks completed on the given days of March.
fn completed(done: [(TaskId, Int)]) -> List<Task> {
  var tasks = List<Task>()
  expect replan(edit tasks, engineer, march(1)) is none
  reports = done.map(((task, on)) => Report { task, outcome: :completed, on: march(on) })
  ledger.record(tasks, reports, march(30))
}

fn dates(tasks: [Task]) -> List<(Int, Int)> {
  tasks.map(task => (task.schedule.begin - march(0), task.schedule.due - march(0)))
}

fn Shortfall.ids(self) -> List<TaskId> { @chain.map(link => link.task) }

test "tasks are scheduled backward from the start date" {
  tasks = completed([])
  expect dates(tasks) == [(13, 15), (15, 25), (25, 28), (29, 30)]
  expect tasks[2].schedule.waits_for == [1]
}

test "a margin is given up before the start date is" {
  var tasks = List<Task>()
  expect replan(edit tasks, engineer, march(15)) is none
  expect dates(tasks) == [(15, 17), (17, 27), (27, 30), (29, 30)]
}

test "a start date that's missed by a day is reported with its chain" {
  var tasks = List<Task>()
  expect replan(edit tasks, engineer, march(16)) == Shortfall {
    days_late: 1,
    chain: [
      Link { task: 0, begin: march(16), end: march(18) },
      Link { task: 1, begin: march(18), end: march(28) },
      Link { task: 2, begin: march(28), end: march(31) },
    ],
  }

  expect dates(tasks) == [(16, 18), (18, 28), (28, 31), (29, 30)]
}

test "work that's underway isn't started over when what it came after is redone" {
  var tasks = completed([(0, 15)])
  expect replan(edit tasks, Hire { ..engineer, start: march(31) }, march(23)) is none
  expect tasks[1].schedule == Schedule { begin: march(15), due: march(26) }
}

test "work begins when what it waited for was done, and not when that was reported" {
  var tasks = completed([(0, 16)])
  expect replan(edit tasks, engineer, march(20)) is none
  expect dates(tasks[1..3]) == [(16, 26), (26, 29)]
}

test "an overdue task stays overdue, and delays what waits for it" {
  var tasks = completed([(0, 15)])
  shortfall = replan(edit tasks, engineer, march(29))
  expect shortfall?.days_late == 2 and shortfall?.ids() == [1, 2]
  expect dates(tasks[1..3]) == [(15, 25), (29, 32)]
}

test "moving the start up doesn't put a due date in the past" {
  var tasks = completed([(0, 15)])
  _ = replan(edit tasks, Hire { ..engineer, start: march(90) }, march(20))
  _ = replan(edit tasks, Hire { ..engineer, start: march(43) }, march(40))
  expect tasks[1].schedule == Schedule { begin: march(15), due: march(40) }
}

test "the chain includes the reversal that a replacement waits for" {
  var tasks = completed([(0, 5), (1, 15), (2, 20)])
  moved = Hire { ..engineer, office: "Lima" }
  shortfall = replan(edit tasks, moved, march(25))
  expect shortfall?.days_late == 2 and shortfall?.ids() == [2, 4]
  expect tasks[2].schedule == Schedule { begin: march(25), due: march(29) }
  expect tasks[4].schedule == Schedule { begin: march(29), due: march(32), waits_for: [2] }
  expect replan(edit tasks, moved, march(27)) == shortfall
}

test "a replacement waits for a stack of reversals, unless it may overlap" {
  var tasks = completed([(0, 5), (1, 15), (2, 20)])
  allows_overlap = each(true, false)
  tasks[1].reversal = catalog.Reversal { action: "restock", lead_days: 1, allows_overlap }
  shortfall = replan(edit tasks, Hire { ..engineer, role: "sales" }, march(20))
  if allows_overlap {
    expect shortfall?.days_late == 3 and shortfall?.ids() == [4, 5]
  } else {
    expect shortfall?.days_late == 8 and shortfall?.ids() == [2, 1, 4, 5]
  }
}

test "a start date in the past is only missed if work remains" {
  var ready = completed([(0, 5), (1, 15), (2, 20), (3, 20)])
  expect replan(edit ready, engineer, march(35)) is none

  var unready = completed([(0, 5), (1, 15), (2, 20)])
  expect replan(edit unready, engineer, march(35))?.ids() == [3]
}

test "the ends of the calendar" {
  var early = List<Task>(), late = List<Task>()
  expect replan(edit early, Hire { ..engineer, start: -719_528 }, -719_528)?.days_late == 15
  expect replan(edit late, engineer, 2_932_896) fails :past_end_of_calendar
}
