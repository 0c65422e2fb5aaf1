import ./src/ledger { Outcome, TaskId }
import ./src/samples { engineer, templates }

// Stands in for the personnel service.
type Service { hire: Hire, tasks: List<Task> = [] }

fn Service.sync(edit self, reports: [Report] = []) -> Text {
  adjustment = adjust(templates, @hire, @tasks, reports, 1)
  @tasks = adjustment.tasks
  adjustment.instructions.map(each => "{each.action.name} {each.task}").join(", ")
}

fn Service.report(edit self, outcome: Outcome, ids: [TaskId]) -> Text {
  @sync(ids.map(task => Report { task, outcome, on: 1 }))
}

fn started() -> Service {
  var service = Service { hire: engineer }
  expect service.sync() == "request 0, request 1, request 2, request 3"
  service
}

test "nothing is said while the plan holds" {
  var service = started()
  expect service.sync() == ""
  expect service.report(:completed, [0]) == ""
  expect service.report(:completed, [1, 2, 3]) == ""
}

test "a slipped start date moves the open work and keeps the finished work" {
  var service = started()
  _ = service.report(:completed, [0, 1])
  service.hire.start = 44
  expect service.sync() == "request 4, reschedule 2, reschedule 3"
  expect service.tasks[4].template == "contract" and service.tasks[2].schedule.due == 42
}

test "a ticket is told of a new task to wait for, even if its dates hold" {
  service = started()
  with_training = templates.map(template => Template {
    ..template,
    after: if template.id == "code" { ["training"] } else { template.after },
  }) + [Template { id: "training" }]

  adjustment = adjust(with_training, engineer, service.tasks, [], 0)
  expect adjustment.instructions.last() == Instruction { action: :reschedule, task: 3 }
  expect adjustment.tasks[3].schedule == ledger.Schedule { begin: 29, due: 30, waits_for: [4] }
}

test "the role changes after the laptop has shipped" {
  var service = started()
  _ = service.report(:completed, [0, 1, 2])
  service.hire.role = "sales"
  expect service.sync() == "cancel 3, reverse 2, request 4, request 5"
  expect service.report(:reversed, [2]) == "reverse 1"
  expect service.report(:reversed, [1]) == ""
}

test "a task that finishes after cancellation is reversed once" {
  var service = started()
  service.hire.role = "sales"
  _ = service.sync()
  if each(true, false) { expect service.report(:canceled, [3]) == "" }
  expect service.report(:completed, [3]) == "reverse 3"
  expect service.report(:completed, [3]) == ""
}

test "a late finisher is reversed before what it depends on" {
  var service = started()
  _ = service.report(:completed, [0, 1])
  service.hire.role = "sales"
  expect service.sync() == "cancel 2, cancel 3, request 4, request 5"
  expect service.report(:completed, [2]) == "reverse 2, reschedule 5"
  expect service.report(:reversed, [2]) == "reverse 1"
}

test "when the plan changes back, a late finisher is kept only if it has no replacement" {
  var service = started()
  _ = service.report(:completed, [0, 1])
  service.hire.office = "Lima"
  expect service.sync() == "cancel 2, request 4"
  service.hire.office = "Oslo"
  if each(true, false) {
    expect service.report(:completed, [2]) == "cancel 4"
  } else {
    expect service.sync() == "cancel 4, request 5"
    expect service.report(:completed, [2]) == "reverse 2, reschedule 5"
  }
}

test "with no templates, everything is undone" {
  var service = started()
  _ = service.report(:completed, [0, 1, 2])
  expect adjust([], engineer, service.tasks, [], 0).instructions
    == [Instruction { action: :cancel, task: 3 }, Instruction { action: :reverse, task: 2 }]
}

test "the order of the templates and of their links changes nothing" {
  a = Template { id: "a" }
  b = Template { id: "b" }
  c = Template { id: "c", depends_on: ["a", "b"], reversal: catalog.Reversal { action: "undo" } }
  tasks = adjust([a, b, c], engineer, [], [], 0).tasks
  reports = List.filled_by(each(0, 3), task => Report { task, outcome: :completed, on: 1 })

  turned = Template { ..c, depends_on: ["b", "a"] }
  reordered = each([b, a, c], [c, b, a], [a, b, turned], [turned, a, b])
  expect adjust(reordered, engineer, tasks, reports, 1).instructions == []
}

test "a ticket is told to stop waiting for unfinished work, even if its dates hold" {
  desk = Template { id: "desk" }
  badge = Template { id: "badge", after: ["desk"], lead_days: 5 }
  first = adjust([desk, badge], engineer, [], [], 0)
  expect first.tasks[1].schedule == ledger.Schedule { begin: 25, due: 30, waits_for: [0] }

  // The desk moves to day 30, so a badge that still waited for it would be five days late.
  second = adjust([desk, Template { ..badge, after: [] }], engineer, first.tasks, [], 0)
  expect second.tasks[0].schedule.due == 30
  expect second.tasks[1].schedule == ledger.Schedule { begin: 25, due: 30 }
  expect second.instructions.has(Instruction { action: :reschedule, task: 1 })
}

test "a ticket is told to stop waiting for work that's being canceled" {
  desk = Template { id: "desk", offices: catalog.Condition { only: ["Oslo"] } }
  both = [desk, Template { id: "badge", after: ["desk"] }]
  tasks = adjust(both, engineer, [], [], 0).tasks
  expect adjust(both, Hire { ..engineer, office: "Lima" }, tasks, [], 0).instructions
    == [Instruction { action: :cancel, task: 0 }, Instruction { action: :reschedule, task: 1 }]
}

test "a shortfall counts a reversal that's on top of work that can't be reversed" {
  undo = catalog.Reversal { action: "undo", lead_days: 20 }
  layers = [
    Template { id: "account", tied_to: catalog.Ties { role: true }, reversal: undo },
    Template { id: "course", depends_on: ["account"] },
    Template { id: "keys", depends_on: ["course"], reversal: undo },
  ]
  tasks = adjust(layers, engineer, [], [], 0).tasks
  reports = List.filled_by(3, task => Report { task, outcome: :completed, on: 1 })
  shortfall = adjust(layers, Hire { ..engineer, role: "sales" }, tasks, reports, 1).shortfall
  expect shortfall?.days_late == 11
  expect shortfall.map(late => late.chain.map(link => link.task)) == [2, 0, 3, 4, 5]
}

test "work stays underway if what it came after is reported and reversed in one call" {
  desk = Template {
    id: "desk",
    tied_to: catalog.Ties { office: true },
    reversal: catalog.Reversal { action: "clear" },
  }

  both = [desk, Template { id: "checks", after: ["desk"], lead_days: 20 }]
  var tasks = adjust(both, engineer, [], [], 0).tasks
  reports = [Report { task: 0, outcome: :completed, on: 10 }]
  if each(true, false) { tasks = adjust(both, engineer, tasks, reports, 25).tasks }

  moved = adjust(both, Hire { ..engineer, office: "Lima" }, tasks, reports, 25)
  expect moved.shortfall is none
  expect moved.tasks[1].schedule == ledger.Schedule { begin: 10, due: 30 }
}

const engineers = catalog.Condition { only: ["engineer"] }

// Neither of these can be reversed.
const vetting: List<Template> = [
  Template { id: "check", roles: engineers, lead_days: 20 },
  Template { id: "briefing", roles: engineers, depends_on: ["check"], lead_days: 1 },
]

fn change_role_and_back(tasks: [Task], today: Day) -> Adjustment {
  away = adjust(vetting, Hire { ..engineer, role: "sales" }, tasks, [], today)
  adjust(vetting, engineer, away.tasks, [], today)
}

// Tasks 0 and 1 are canceled on day 25, and 2 and 3 replace them. Some are done on day 28.
fn vetted_twice(done: [TaskId]) -> Adjustment {
  tasks = change_role_and_back(adjust(vetting, engineer, [], [], 0).tasks, 25).tasks
  reports = done.map(task => Report { task, outcome: :completed, on: 28 })
  adjust(vetting, engineer, tasks, reports, 28)
}

test "finished work isn't requested again because what it's built on was done twice" {
  back = change_role_and_back(vetted_twice([0, 1, 2]).tasks, 28)
  expect back.instructions == []
  expect back.tasks[1].status == :completed
}

test "a replacement is canceled once the work is finished for good" {
  adjustment = vetted_twice([0])
  expect adjustment.shortfall is none
  expect adjustment.instructions == [
    Instruction { action: :cancel, task: 2 },
    Instruction { action: :cancel, task: 3 },
    Instruction { action: :request, task: 4 },
  ]

  expect adjustment.tasks[0].status == :completed and adjustment.tasks[4].depends_on == [0]
}

test "a replacement stays if finished work is built on it" {
  adjustment = vetted_twice([0, 3])
  expect adjustment.instructions == []
  expect adjustment.tasks[3].status == :completed
}
