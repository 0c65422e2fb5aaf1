// Work that's finished before what it's built on. Dates are in March 2027.

import /src/catalog { Template }
import /src/ledger { Report }
import /src/samples { march }
import ./services { requested }

const check = Template { id: "check", lead_days: 10 }
const account = Template { id: "account", depends_on: ["check"], lead_days: 1 }
const access = Template { id: "access", depends_on: ["account"], lead_days: 12 }

fn only_after(template: Template) -> Template {
  Template { ..template, depends_on: [], after: template.depends_on }
}

test "a ticket that follows finished work waits for the open work under it" {
  var service = requested([check, account, each(access, only_after(access))], start: 20)
  expect service.latest.shortfall?.days_late == 4
  expect service.report(:completed, [1], on: 2)
    == "reschedule 2: 11-23 after [0], 3 late by 0: 1-11 then 2: 11-23"
  expect service.report(:completed, [0], on: 11) == "3 late by 2: 11-23"
}

test "a wait that's passed on counts the ticket's own working days" {
  work = [
    Template { ..check, lead_days: 5 },
    account,
    Template { ..access, lead_days: 3, calendar: :office },
  ]
  var service = requested(work, start: 10)
  expect service.latest.shortfall?.days_late == 1
  expect service.report(:completed, [1], on: 2)
    == "reschedule 2: 8-11 after [0], 1 late by 0: 1-6 then 2: 8-11"
}

test "what finished work only came after isn't passed on" {
  var service = requested([check, only_after(account), access], start: 20)
  expect service.report(:completed, [1], on: 2) == "reschedule 0: 1-20, reschedule 2: 8-20"
}

test "a wait that's reached in several ways is listed once" {
  badge = Template { ..account, id: "badge" }
  var service =
    requested([check, account, badge, Template { ..access, after: ["check", "badge"] }], start: 30)
  _ = service.report(:completed, [1], on: 2)
  expect service.report(:completed, [2], on: 2) == "reschedule 0: 8-18"
  expect service.latest.tasks[3].schedule.waits_for == [0]
}

test "a wait that's passed on is sent whatever the tolerance, and then stands" {
  tolerant = [check, account, access].map(template => Template { ..template, tolerance_days: 3 })
  var service = requested(tolerant, start: 28)
  expect service.report(:completed, [1], on: 2) == "reschedule 2: 16-28 after [0]"
  service.hire.start = march(30)
  expect service.sync(3) == ""
}

test "a ticket that's underway has no wait passed on to it" {
  var service = requested([check, account, access], start: 24)
  _ = service.sync(13, [Report { task: 1, outcome: :completed, on: march(12) }])
  expect service.schedule_of(2) == "12-24"
}

test "a ticket doesn't wait for an open copy that its finished work isn't built on" {
  work = [check, account, Template { ..account, id: "badge" }]
  var service = requested(work, start: 30)
  service.templates = []
  _ = service.sync(2)
  service.templates = work
  _ = service.sync(2)

  // The account is built on the first check. The second stays open, since the badge is built on it.
  service.templates = [work[0], work[2]]
  _ = service.sync(3, [0, 1, 5].map(task => Report { task, outcome: :completed, on: march(3) }))
  service.templates = work + [access]
  expect service.sync(4) == "request 6: 18-30"
  expect service.latest.tasks[3].status == :requested
}
