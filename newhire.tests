// Everyday changes to the start, the role, the office and the templates. Dates are in March 2027.

import ./src/catalog { Condition, Reversal, Ties }
import ./src/samples { march, templates }
import ./tests/services { Service, hired, requested }

fn started() -> Service {
  var service = hired(templates, start: 30)
  expect service.sync(1)
    == "request 0: 13-15, request 1: 15-25 after [0], request 2: 25-28 after [1], request 3: 29-30"
  service
}

// What an early change of role requests. The new laptop isn't shipped until the old one is back.
const new_laptop = "request 4: 15-25, request 5: 25-28 after [2, 4]"

test "nothing is said while the plan holds" {
  var service = started()
  expect service.sync(1) == ""
  expect service.report(:completed, [0], on: 1) == ""
  expect service.report(:completed, [1, 2, 3], on: 1) == ""
}

test "work aims for a later task's margin, even if other work puts that out of reach" {
  work = [
    Template { id: "visa", lead_days: 20 },
    Template { id: "photo", lead_days: 1 },
    Template { id: "badge", after: ["visa", "photo"], lead_days: 1, margin_days: 5 },
  ]
  var service = hired(work, start: 22)
  expect service.sync(1) == "request 0: 1-21, request 1: 15-16, request 2: 21-22 after [0, 1]"
}

test "a slipped start date moves the open work and keeps the finished work" {
  var service = started()
  _ = service.report(:completed, [0, 1], on: 1)
  service.hire.start = march(44)
  expect service.sync(1) == "request 4: 42-44, reschedule 2: 39-42, reschedule 3: 43-44"
  expect service.latest.tasks[4].template == "contract"
}

test "a ticket is told of a new task to wait for, even if its dates hold" {
  var service = started()
  service.templates[3].after = ["training"]
  service.templates.push(Template { id: "training" })
  expect service.sync(1) == "request 4: 29-29, reschedule 3: 29-30 after [4]"
}

test "the role changes after the laptop has shipped" {
  var service = started()
  _ = service.report(:completed, [0, 1, 2], on: 1)
  service.hire.role = "sales"
  expect service.sync(1) == "cancel 3, reverse 2: 1-5, {new_laptop}"
  expect service.report(:reversed, [2], on: 1) == "reverse 1: 1-2"
  expect service.report(:reversed, [1], on: 1) == ""
}

test "a task that finishes after cancellation is reversed once" {
  var service = started()
  service.hire.role = "sales"
  _ = service.sync(1)
  if each(true, false) { expect service.report(:canceled, [3], on: 1) == "" }
  expect service.report(:completed, [3], on: 1) == "reverse 3: 1-1"
  expect service.report(:completed, [3], on: 1) == ""
}

test "a late finisher is reversed before what it depends on" {
  var service = started()
  _ = service.report(:completed, [0, 1], on: 1)
  service.hire.role = "sales"
  expect service.sync(1) == "cancel 2, cancel 3, {new_laptop}"
  expect service.report(:completed, [2], on: 1)
    == "reverse 2: 1-5, reschedule 5: 25-28 after [2, 4]"
  expect service.report(:reversed, [2], on: 1) == "reverse 1: 1-2"
}

test "when the plan changes back, a late finisher is kept only if it has no replacement" {
  var service = started()
  _ = service.report(:completed, [0, 1], on: 1)
  service.hire.office = "Lima"
  expect service.sync(1) == "cancel 2, request 4: 25-28 after [2]"
  service.hire.office = "Oslo"
  if each(true, false) {
    expect service.report(:completed, [2], on: 1) == "cancel 4"
  } else {
    expect service.sync(1) == "cancel 4, request 5: 25-28 after [2, 4]"
    expect service.report(:completed, [2], on: 1)
      == "reverse 2: 1-5, reschedule 5: 25-28 after [2, 4]"
  }
}

test "with no templates, everything is undone" {
  var service = started()
  _ = service.report(:completed, [0, 1, 2], on: 1)
  service.templates = []
  expect service.sync(1) == "cancel 3, reverse 2: 1-5"
}

test "the order of the templates and of their links changes nothing" {
  a = Template { id: "a" }
  b = Template { id: "b" }
  c = Template { id: "c", depends_on: ["a", "b"], reversal: Reversal { action: "undo" } }
  var service = requested([a, b, c], start: 30)

  turned = Template { ..c, depends_on: ["b", "a"] }
  service.templates = each([b, a, c], [c, b, a], [a, b, turned], [turned, a, b])
  expect service.report(:completed, List.filled_by(each(0, 3), task => task), on: 1) == ""
}

test "a ticket is told to stop waiting for unfinished work, even if its dates hold" {
  badge = Template { id: "badge", after: ["desk"], lead_days: 5 }
  var service = hired([Template { id: "desk" }, badge], start: 30)
  expect service.sync(1) == "request 0: 25-25, request 1: 25-30 after [0]"

  // The desk moves to the 30th, so a badge that still waited for it would be five days late.
  service.templates[1].after = []
  expect service.sync(1) == "reschedule 0: 30-30, reschedule 1: 25-30"
}

test "a ticket is told to stop waiting for work that's being canceled" {
  desk = Template { id: "desk", offices: Condition { only: ["Oslo"] } }
  var service = requested([desk, Template { id: "badge", after: ["desk"] }], start: 30)
  service.hire.office = "Lima"
  expect service.sync(1) == "cancel 0, reschedule 1: 30-30"
}

test "a shortfall counts a reversal that's on top of work that can't be reversed" {
  undo = Reversal { action: "undo", lead_days: 20 }
  layers = [
    Template { id: "account", tied_to: Ties { role: true }, reversal: undo },
    Template { id: "course", depends_on: ["account"] },
    Template { id: "keys", depends_on: ["course"], reversal: undo },
  ]
  var service = requested(layers, start: 30)
  service.hire.role = "sales"
  _ = service.report(:completed, [0, 1, 2], on: 1)
  shortfall = service.latest.shortfall
  expect shortfall?.days_late == 11
  expect shortfall.map(late => late.chain.map(link => link.task)) == [2, 0, 3, 4, 5]
}

test "work stays underway if what it came after is reported and reversed in one call" {
  desk = Template {
    id: "desk",
    tied_to: Ties { office: true },
    reversal: Reversal { action: "clear" },
  }

  checks = Template { id: "checks", after: ["desk"], lead_days: 20 }
  var service = requested([desk, checks], start: 30)
  reports = [Report { task: 0, outcome: :completed, on: march(10) }]
  if each(true, false) { _ = service.sync(25, reports) }

  service.hire.office = "Lima"
  expect service.sync(25, reports) == "reverse 0: 25-25, request 2: 30-30 after [0]"
  expect service.schedule_of(1) == "10-30"
}

const engineers = Condition { only: ["engineer"] }

// Neither of these can be reversed.
const vetting: List<Template> = [
  Template { id: "check", roles: engineers, lead_days: 20 },
  Template { id: "briefing", roles: engineers, depends_on: ["check"], lead_days: 1 },
]

fn Service.change_role_and_back(edit self, on: Int) -> Text {
  @hire.role = "sales"
  _ = @sync(on)
  @hire.role = "engineer"
  @sync(on)
}

// Tasks 0 and 1 are canceled on the 25th, and 2 and 3 replace them.
fn vetted_twice() -> Service {
  var service = requested(vetting, start: 30)
  _ = service.change_role_and_back(on: 25)
  service
}

test "finished work isn't requested again because what it's built on was done twice" {
  var service = vetted_twice()
  _ = service.report(:completed, [0, 1, 2], on: 28)
  expect service.change_role_and_back(on: 28) == ""
  expect service.latest.tasks[1].status == :completed
}

test "a replacement is canceled once the work is finished for good" {
  var service = vetted_twice()
  expect service.report(:completed, [0], on: 28) == "cancel 2, cancel 3, request 4: 29-30"
  expect service.latest.tasks[0].status == :completed and service.latest.tasks[4].depends_on == [0]
}

test "a replacement stays if finished work is built on it" {
  var service = vetted_twice()
  expect service.report(:completed, [0, 3], on: 28) == "15 late by 2: 25-45"
  expect service.latest.tasks[3].status == :completed
}
