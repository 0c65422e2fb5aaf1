// Work that's canceled, and then completed anyway. Dates are in March 2027.

import /src/catalog { Reversal, Template }
import /src/ledger { Report }
import /src/samples { access, march }
import ./services { Service, hired, requested }

fn moved_to_sales(templates: [Template]) -> Service {
  var service = requested(templates, start: 20)
  service.hire.role = "sales"
  service
}

test "a ticket is told once when its wait for a cancel becomes a wait for a reversal" {
  var service = moved_to_sales([access])
  expect service.sync(2) == "cancel 0, request 1: 19-20 after [0]"
  expect service.report(:completed, [0], on: 3) == "reverse 0: 3-4, reschedule 1: 19-20 after [0]"
  expect service.report(:completed, [0], on: 3) == ""
  expect service.report(:reversed, [0], on: 4) == ""
}

test "a ticket that comes to wait for a reversal gets the plan's dates, whatever its tolerance" {
  var service = moved_to_sales([Template { ..access, tolerance_days: 3 }])
  _ = service.sync(2)
  service.hire.start = march(22)
  if each(true, false) {
    expect service.report(:completed, [0], on: 3) == "reverse 0: 3-4, reschedule 1: 21-22 after [0]"
  } else {
    expect service.report(:canceled, [0], on: 3) == ""
  }
}

test "a ticket is told if old work is reported as both canceled and completed" {
  var service = moved_to_sales([access])
  _ = service.sync(2)
  canceled = Report { task: 0, outcome: :canceled, on: march(3) }
  completed = Report { ..canceled, outcome: :completed }
  expect service.sync(3, each([canceled, completed], [completed, canceled]))
    == "reverse 0: 3-4, reschedule 1: 19-20 after [0]"
}

test "a ticket is told when old work is completed, and not when its held reversal is issued" {
  var service = moved_to_sales([access, Template { id: "group", depends_on: ["access"] }])
  _ = service.sync(2)
  expect service.report(:completed, [0], on: 3) == "reschedule 2: 19-20 after [0]"
  expect service.report(:canceled, [1], on: 4) == "reverse 0: 4-5"
}

test "a late finisher that fits is kept if its replacement is canceled in the same call" {
  work = [
    Template { id: "check", lead_days: 2 },
    Template {
      id: "badge",
      depends_on: ["check"],
      lead_days: 1,
      reversal: Reversal { action: "void" },
    },
  ]
  var service = requested(work, start: 30)
  service.templates = []
  expect service.sync(2) == "cancel 0, cancel 1"
  service.templates = work
  expect service.sync(3) == "request 2: 27-29, request 3: 29-30 after [1, 2]"

  reports = List.filled_by(2, task => Report { task, outcome: :completed, on: march(4) })
  expect service.sync(4, reports) == "cancel 2, cancel 3"
  expect service.latest.tasks[1].status == :completed
}
