import ./samples { engineer, march, templates }

fn change_to(edit tasks: List<Task>, hire: Hire) -> List<TaskId> {
  assigned = assign(edit tasks, catalog.steps_for(templates, hire), hire, march(1))
  keep_only(edit tasks, assigned)
  assigned
}

fn first_tasks(status: Status) -> List<Task> {
  var tasks = List<Task>()
  _ = change_to(edit tasks, engineer)
  tasks.map(task => Task { ..task, status })
}

test "an unchanged hire keeps every task" {
  before = first_tasks(each(:requested, :completed))
  var tasks = copy before
  expect change_to(edit tasks, engineer) == [0, 1, 2, 3]
  expect tasks == before
}

test "a new office redoes only what's tied to the office" {
  var tasks = first_tasks(:completed)
  expect change_to(edit tasks, Hire { ..engineer, office: "Lima" }) == [0, 1, 4, 3]
  expect tasks[2].status == :obsolete
  expect tasks[4].depends_on == [1] and tasks[4].made_for.office == "Lima"
}

test "work that's built on redone work is redone" {
  var tasks = first_tasks(:requested)
  expect change_to(edit tasks, Hire { ..engineer, role: "sales" }) == [0, 4, 5]
  expect tasks[1..4].all(task => task.status == :canceling)
}

test "work that only comes after redone work is kept" {
  var tasks = first_tasks(:completed)
  expect change_to(edit tasks, Hire { ..engineer, start: 40 }) == [4, 1, 2, 3]
}

test "finished work is taken up again when the plan changes back" {
  var tasks = first_tasks(:completed)
  _ = change_to(edit tasks, Hire { ..engineer, start: 40 })
  expect change_to(edit tasks, engineer) == [0, 1, 2, 3]
  expect tasks[0].status == :completed and tasks[4].status == :canceling
}

test "a task isn't counted on once its cancel or reversal is issued" {
  var tasks = first_tasks(each(:canceling, :canceled, :reversing, :reversed))
  expect change_to(edit tasks, engineer) == [4, 5, 6, 7]
}

test "a task that finishes late doesn't displace its replacement" {
  var tasks = first_tasks(:canceling)
  _ = change_to(edit tasks, engineer)
  tasks[1].status = :obsolete
  expect change_to(edit tasks, engineer) == [4, 5, 6, 7]
}
