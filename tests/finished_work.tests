// Which changes undo finished work, and when. Dates are in March 2027.

import /src/catalog { Condition, Reversal, Template, Ties }
import /src/ledger { Report }
import /src/samples { access, march, revoke }
import ./services { requested }

test "roles that share a template share its finished work" {
  roles = Condition { only: ["engineer", "analyst"] }
  repo = Template { id: "repo", roles, lead_days: 1, reversal: revoke }
  var service = requested([repo], start: 20)
  expect service.report(:completed, [0], on: 2) == ""
  service.hire.role = "analyst"
  expect service.sync(3) == ""
  service.hire.role = "sales"
  expect service.sync(4) == "reverse 0: 4-5"
}

test "renaming a template redoes its work, which doesn't wait for the old work's reversal" {
  var service = requested([Template { ..access, tied_to: Ties {} }], start: 20)
  expect service.report(:completed, [0], on: 2) == ""
  service.templates[0].id = "login"
  expect service.sync(3) == "reverse 0: 3-4, request 1: 19-20"
}

test "work is redone if it loses a dependency, but not if it loses what it only came after" {
  visa = Template { id: "visa", offices: Condition { only: ["Oslo"] }, lead_days: 1 }
  restock = Reversal { action: "restock", lead_days: 1 }
  var laptop = Template { id: "laptop", lead_days: 10, reversal: restock }
  is_dependency = each(true, false)
  if is_dependency { laptop.depends_on = ["visa"] } else { laptop.after = ["visa"] }

  var service = requested([visa, laptop], start: 15)
  granted = Report { task: 0, outcome: :completed, on: march(4) }
  built = Report { task: 1, outcome: :completed, on: march(14) }
  expect service.sync(14, [granted, built]) == ""
  service.hire.office = "Lima"
  redone = "reverse 1: 14-15, request 2: 15-25 after [1], 10 late by 1: 14-15 then 2: 15-25"
  expect service.sync(14) == if is_dependency { redone } else { "" }
}

test "a cancel holds up a reversal for as long as it's unconfirmed" {
  work = [
    Template { id: "account", lead_days: 1, reversal: revoke },
    Template { id: "access", depends_on: ["account"], lead_days: 1 },
  ]
  var service = requested(work, start: 20)
  service.templates = []
  expect service.report(:completed, [0], on: 2) == "cancel 1"
  expect service.sync(30) == ""
  expect service.report(:canceled, [1], on: 30) == "reverse 0: 30-31"
}
