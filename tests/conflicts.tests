// Access is canceled and granted afresh, and then the first grant finishes anyway.

import /newhire { Adjustment }
import /src/calendar { Day }
import /src/catalog { Hire, Reversal, Template, Ties }
import /src/ledger { Outcome, Report, Schedule, TaskId }

fn access(allows_overlap: Bool = false) -> Template {
  Template {
    id: "access",
    tied_to: Ties { role: true },
    lead_days: 3,
    reversal: Reversal { action: "revoke", lead_days: 1, allows_overlap },
  }
}

type Service {
  templates: List<Template>,
  hire: Hire = Hire { role: "engineer", office: "Oslo", start: 5 },
  latest: Adjustment = Adjustment { tasks: [], instructions: [], shortfall: none, conflicts: [] },
}

// Returns the instructions, and then the conflicts.
fn Service.sync(edit self, today: Day, reports: [Report] = []) -> Text {
  @latest = newhire.adjust(@templates, @hire, @latest.tasks, reports, today)
  instructions = @latest.instructions.map(each => "{each.action.name} {each.task}")
  conflicts = @latest.conflicts.map(each => "conflict ({each.reversing}, {each.planned})")
  (instructions + conflicts).join(", ")
}

fn Service.report(edit self, outcome: Outcome, ids: [TaskId], on: Day) -> Text {
  @sync(on, ids.map(task => Report { task, outcome, on }))
}

// By the end of day 2, task 0 is confirmed as canceled, and task 1 replaces it.
fn moved_to_sales(template: Template) -> Service {
  var service = Service { templates: [template] }
  expect service.sync(1) == "request 0"
  service.hire.role = "sales"
  expect service.sync(2) == "cancel 0, request 1"
  expect service.report(:canceled, [0], on: 2) == ""
  service
}

test "a reversal conflicts with a finished replacement until it's reported as done" {
  var service = moved_to_sales(access())
  expect service.report(:completed, [0, 1], on: 5) == "reverse 0, conflict (0, 1)"
  expect service.sync(5) == "conflict (0, 1)"
  expect service.report(:reversed, [0], on: 6) == ""
}

test "a reversal conflicts with a replacement that's underway" {
  var service = moved_to_sales(access())
  expect service.report(:completed, [0], on: 3) == "reverse 0, conflict (0, 1)"
  expect service.latest.tasks[1].schedule == Schedule { begin: 2, due: 5 }
}

test "a replacement that waits has no conflict, unless it's finished anyway" {
  var service = moved_to_sales(access())
  expect service.report(:completed, [0], on: 2) == "reverse 0, reschedule 1"
  expect service.latest.tasks[1].schedule == Schedule { begin: 3, due: 6, waits_for: [0] }
  expect service.latest.shortfall?.days_late == 1
  expect service.report(:completed, [1], on: 3) == "conflict (0, 1)"
}

test "a replacement that didn't wait has no conflict if it's reported with the reversal or later" {
  var service = moved_to_sales(access())
  expect service.report(:completed, [0], on: 2) == "reverse 0, reschedule 1"
  granted = Report { task: 1, outcome: :completed, on: 2 }
  revoked = Report { task: 0, outcome: :reversed, on: 3 }
  if each(true, false) { expect service.sync(3, [revoked]) == "" }
  expect service.sync(3, [granted, revoked]) == ""
}

test "a reversal that allows overlap has no conflict" {
  var service = moved_to_sales(access(allows_overlap: true))
  expect service.report(:completed, [0, 1], on: 5) == "reverse 0"
}

test "a conflict goes by the reversal that the reversed task was requested with" {
  allowed_overlap = each(true, false)
  var service = Service { templates: [access(allowed_overlap)] }
  expect service.sync(1) == "request 0"
  service.templates = [access(not allowed_overlap)]
  service.hire.role = "sales"
  expect service.sync(2) == "cancel 0, request 1"
  expect service.report(:completed, [0, 1], on: 5)
    == if allowed_overlap { "reverse 0" } else { "reverse 0, conflict (0, 1)" }
}

test "a conflict ends when the hire is withdrawn" {
  var service = moved_to_sales(access())
  expect service.report(:completed, [0, 1], on: 5) == "reverse 0, conflict (0, 1)"
  service.templates = []
  expect service.sync(5) == "reverse 1"
}

test "a reversal that's held up has no conflict until it's issued" {
  group = Template { id: "group", depends_on: ["access"], reversal: Reversal { action: "leave" } }
  var service = Service { templates: [access(), group] }
  expect service.sync(1) == "request 0, request 1"
  service.hire.role = "sales"
  expect service.sync(2) == "cancel 0, cancel 1, request 2, request 3"
  expect service.report(:canceled, [0], on: 2) == ""
  expect service.report(:completed, [0, 2], on: 5) == ""
  expect service.report(:canceled, [1], on: 5) == "reverse 0, conflict (0, 2)"
}

test "conflicts are in rising order of the task that's being reversed" {
  var service = moved_to_sales(access())
  service.hire.role = "designer"
  expect service.sync(2) == "cancel 1, request 2"
  expect service.report(:canceled, [1], on: 2) == ""
  expect service.report(:completed, [2, 1, 0], on: 5)
    == "reverse 0, reverse 1, conflict (0, 2), conflict (1, 2)"
}

test "a reversal conflicts with earlier work that's taken back into the plan" {
  var service = moved_to_sales(access())
  service.hire.role = "engineer"
  expect service.report(:completed, [0, 1], on: 5) == "reverse 1, conflict (1, 0)"
}

test "work has no conflict if it only comes back into the plan once the reversal is done" {
  var service = moved_to_sales(access())
  service.templates = []
  expect service.report(:completed, [0], on: 3) == "cancel 1, reverse 0"
  expect service.report(:reversed, [0], on: 5) == ""
  service.templates = [access()]
  expect service.sync(5, [Report { task: 1, outcome: :completed, on: 4 }]) == ""
  expect service.latest.tasks[1].status == :completed
}
