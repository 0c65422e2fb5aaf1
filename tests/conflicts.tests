// Access is canceled and granted afresh, and then the first grant finishes anyway. Dates are in
// March 2027.

import /src/catalog { Reversal, Template }
import /src/ledger { Report }
import /src/samples { access, march, revoke }
import ./services { Service, hired }

// For a start on the 5th, this begins on the 2nd, and is underway from the 3rd.
fn slow_access(allows_overlap: Bool = false) -> Template {
  Template { ..access, lead_days: 3, reversal: Reversal { ..revoke, allows_overlap } }
}

// By the end of the 2nd, task 0 is confirmed as canceled, and task 1 replaces it.
fn replaced(allows_overlap: Bool = false) -> Service {
  var service = hired([slow_access(allows_overlap)], start: 5)
  expect service.sync(1) == "request 0: 2-5"
  service.hire.role = "sales"
  waits = if allows_overlap { "" } else { " after [0]" }
  expect service.sync(2) == "cancel 0, request 1: 2-5{waits}"
  expect service.report(:canceled, [0], on: 2) == ""
  service
}

test "a reversal conflicts with a finished replacement until it's reported as done" {
  var service = replaced()
  expect service.report(:completed, [0, 1], on: 5) == "reverse 0: 5-6, conflict (0, 1)"
  expect service.sync(5) == "conflict (0, 1)"
  expect service.report(:reversed, [0], on: 6) == ""
}

test "a reversal conflicts with a replacement that's underway" {
  var service = replaced()
  expect service.report(:completed, [0], on: 3) == "reverse 0: 3-4, conflict (0, 1)"
  expect service.schedule_of(1) == "2-5"
}

// Task 0 is reported in time for its replacement to wait.
fn told_to_wait() -> Service {
  var service = replaced()
  expect service.report(:completed, [0], on: 2)
    == "reverse 0: 2-3, reschedule 1: 3-6 after [0], 1 late by 0: 2-3 then 1: 3-6"
  service
}

test "a replacement that waits has no conflict, unless it's finished anyway" {
  var service = told_to_wait()
  expect service.report(:completed, [1], on: 3) == "conflict (0, 1)"
}

test "a replacement that didn't wait has no conflict if it's reported with the reversal or later" {
  var service = told_to_wait()
  granted = Report { task: 1, outcome: :completed, on: march(2) }
  revoked = Report { task: 0, outcome: :reversed, on: march(3) }
  if each(true, false) { expect service.sync(3, [revoked]) == "1 late by 1: 3-6" }
  expect service.sync(3, [granted, revoked]) == ""
}

test "a reversal that allows overlap has no conflict" {
  var service = replaced(allows_overlap: true)
  expect service.report(:completed, [0, 1], on: 5) == "reverse 0: 5-6"
}

test "a conflict goes by the reversal that the reversed task was requested with" {
  allowed_overlap = each(true, false)
  var service = hired([slow_access(allowed_overlap)], start: 5)
  expect service.sync(1) == "request 0: 2-5"
  service.templates = [slow_access(not allowed_overlap)]
  service.hire.role = "sales"
  if allowed_overlap {
    expect service.sync(2) == "cancel 0, request 1: 2-5"
    expect service.report(:completed, [0, 1], on: 5) == "reverse 0: 5-6"
  } else {
    expect service.sync(2) == "cancel 0, request 1: 2-5 after [0]"
    expect service.report(:completed, [0, 1], on: 5) == "reverse 0: 5-6, conflict (0, 1)"
  }
}

test "a conflict ends when the hire is withdrawn" {
  var service = replaced()
  expect service.report(:completed, [0, 1], on: 5) == "reverse 0: 5-6, conflict (0, 1)"
  service.templates = []
  expect service.sync(5) == "reverse 1: 5-6"
}

test "a reversal that's held up has no conflict until it's issued" {
  group = Template { id: "group", depends_on: ["access"], reversal: Reversal { action: "leave" } }
  var service = hired([slow_access(), group], start: 5)
  expect service.sync(1) == "request 0: 2-5, request 1: 5-5 after [0]"
  service.hire.role = "sales"
  expect service.sync(2)
    == "cancel 0, cancel 1, request 2: 2-5 after [0], request 3: 5-5 after [1, 2]"
  expect service.report(:canceled, [0], on: 2) == ""
  expect service.report(:completed, [0, 2], on: 5) == ""
  expect service.report(:canceled, [1], on: 5) == "reverse 0: 5-6, conflict (0, 2)"
}

test "conflicts are in rising order of the task that's being reversed" {
  var service = replaced()
  service.hire.role = "designer"
  expect service.sync(2) == "cancel 1, request 2: 2-5 after [1]"
  expect service.report(:canceled, [1], on: 2) == ""
  expect service.report(:completed, [2, 1, 0], on: 5)
    == "reverse 0: 5-6, reverse 1: 5-6, conflict (0, 2), conflict (1, 2)"
}

test "a reversal conflicts with earlier work that's taken back into the plan" {
  var service = replaced()
  service.hire.role = "engineer"
  expect service.report(:completed, [0, 1], on: 5) == "reverse 1: 5-6, conflict (1, 0)"
}

test "work has no conflict if it only comes back into the plan once the reversal is done" {
  var service = replaced()
  service.templates = []
  expect service.report(:completed, [0], on: 3) == "cancel 1, reverse 0: 3-4"
  expect service.report(:reversed, [0], on: 5) == ""
  service.templates = [slow_access()]
  expect service.sync(5, [Report { task: 1, outcome: :completed, on: march(4) }]) == ""
  expect service.latest.tasks[1].status == :completed
}
