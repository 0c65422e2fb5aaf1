// A template gains a reversal after its work was requested. Dates are in March 2027.

import /src/catalog { Condition, Reversal, Template }
import /src/samples { access, revoke }
import ./services { Service, hired, requested }

fn with_no_reversal() -> Service {
  var service = hired([Template { ..access, reversal: none }], start: 20)
  expect service.sync(1) == "request 0: 19-20"
  service
}

// By the end of the 2nd, task 0 is finished and out of the plan, and task 1 replaces it.
fn replaced() -> Service {
  var service = with_no_reversal()
  service.hire.role = "sales"
  expect service.report(:completed, [0], on: 2) == "request 1: 19-20"
  service
}

test "a task takes the reversal that its template gains, and then keeps it" {
  var service = with_no_reversal()
  service.templates[0].reversal = revoke
  expect service.sync(2) == ""
  expect service.latest.tasks[0].reversal == revoke

  service.templates[0].reversal = each(revoke, none, Reversal { ..revoke, lead_days: 5 })
  expect service.report(:completed, [0], on: 3) == ""
  service.templates = []
  expect service.sync(4) == "reverse 0: 4-5"
}

test "old work is reversed once it can be, in conflict with a finished replacement" {
  var service = replaced()
  expect service.report(:completed, [1], on: 3) == ""
  service.templates[0].reversal = revoke
  expect service.sync(4) == "reverse 0: 4-5, conflict (0, 1)"
}

test "an open replacement waits for old work that gains a reversal" {
  var service = replaced()
  service.templates[0].reversal = revoke
  expect service.sync(4) == "reverse 0: 4-5, reschedule 1: 19-20 after [0]"
}

test "a task that's being canceled takes a reversal, and holds up its replacement" {
  var service = with_no_reversal()
  service.hire.role = "sales"
  expect service.sync(2) == "cancel 0, request 1: 19-20"
  service.templates[0].reversal = revoke
  expect service.sync(3) == "reschedule 1: 19-20 after [0]"
}

test "a canceled task takes a reversal, in case it finishes after the hire is withdrawn" {
  var service = with_no_reversal()
  service.hire.role = "sales"
  expect service.sync(2) == "cancel 0, request 1: 19-20"
  expect service.report(:canceled, [0], on: 3) == ""
  service.templates[0].reversal = revoke
  expect service.sync(4) == ""
  service.templates = []
  expect service.report(:completed, [0], on: 5) == "cancel 1, reverse 0: 5-6"
}

test "a task takes its reversal from a template that no longer applies to the hire" {
  var service = with_no_reversal()
  service.templates = [Template { ..access, roles: Condition { only: ["sales"] } }]
  expect service.report(:completed, [0], on: 2) == "reverse 0: 2-3"
}

test "old work is reversed even if what it was built on already has been" {
  group = Template { id: "group", depends_on: ["access"] }
  var service = requested([access, group], start: 20)
  for task in 0..2 { _ = service.report(:completed, [task], on: 2) }
  service.hire.role = "sales"
  expect service.sync(2) == "reverse 0: 2-3, request 2: 19-20 after [0], request 3: 20-20 after [2]"
  expect service.report(:reversed, [0], on: 3) == ""
  service.templates[1].reversal = revoke
  expect service.sync(4) == "reverse 1: 4-5, reschedule 3: 20-20 after [1, 2]"
}
