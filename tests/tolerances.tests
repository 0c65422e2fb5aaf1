// When an open ticket keeps its dates through a slip, and when it can't. Dates are in March 2027.
// Only Go can pass a negative tolerance, so its tests have that case.

import /src/catalog { Reversal, Template, Ties }
import /src/ledger { Report }
import /src/samples { march }
import ./services { Service, hired }

const payroll = Template { id: "payroll", lead_days: 2, tolerance_days: 2 }
const badge = Template { id: "badge", lead_days: 1 }
const laptop = Template { id: "laptop", lead_days: 5, tolerance_days: 3 }
const ship = Template { id: "ship", depends_on: ["laptop"], lead_days: 2, tolerance_days: 3 }
const desk = Template { id: "desk", lead_days: 1, calendar: :office, tolerance_days: 2 }
const check = Template { id: "check", lead_days: 7, tolerance_days: 2 }

fn Service.move_start(edit self, start: Int, on: Int) -> Text {
  @hire.start = march(start)
  @sync(on)
}

fn on_payroll() -> Service {
  var service = hired([payroll, badge], start: 15)
  expect service.sync(1) == "request 0: 13-15, request 1: 14-15"
  service
}

fn slipped() -> Service {
  var service = on_payroll()
  expect service.move_start(17, on: 2) == "reschedule 1: 16-17"
  service
}

fn shipping() -> Service {
  var service = hired([laptop, ship], start: 20)
  expect service.sync(1) == "request 0: 13-18, request 1: 18-20 after [0]"
  service
}

test "a ticket keeps its dates through a small slip" { expect slipped().schedule_of(0) == "13-15" }

test "small slips add up, and a move to an earlier date is always sent" {
  var service = slipped()
  expect service.move_start(18, on: 3) == "reschedule 0: 16-18, reschedule 1: 17-18"
  expect service.move_start(17, on: 4) == "reschedule 0: 15-17, reschedule 1: 16-17"
}

test "a ticket that kept its dates isn't told when the start moves back" {
  var service = slipped()
  expect service.move_start(15, on: 3) == "reschedule 1: 14-15"
}

test "a ticket goes by the tolerance that its template has now" {
  var service = slipped()
  service.templates[0].tolerance_days = 1
  expect service.sync(3) == "reschedule 0: 15-17"
}

test "a ticket that keeps its dates doesn't pull later work earlier" {
  var service = shipping()
  service.templates[1].tolerance_days = 0
  expect service.move_start(22, on: 2) == "reschedule 1: 20-22 after [0]"
}

test "a whole chain can keep its dates, whatever the order of the templates" {
  var service = shipping()
  if each(true, false) { service.templates.reverse() }
  expect service.move_start(22, on: 2) == ""
}

test "a tolerance is in calendar days" {
  tolerance_days = each(2, 3)
  var service = hired([Template { ..desk, tolerance_days }], start: 12)
  expect service.sync(1) == "request 0: 11-12"
  expect service.move_start(15, on: 2)
    == if tolerance_days == 2 { "reschedule 0: 12-15" } else { "" }
}

test "the begin date has to be within the tolerance too" {
  var service = hired([desk], start: 15)
  expect service.sync(1) == "request 0: 12-15"
  expect service.move_start(16, on: 2) == "reschedule 0: 15-16"
}

test "work that's underway has a tolerance" {
  var service = hired([check], start: 10)
  expect service.sync(1) == "request 0: 3-10"
  expect service.move_start(12, on: 5) == ""
  expect service.move_start(13, on: 6) == "reschedule 0: 3-13"
}

test "overdue work stays overdue within its tolerance" {
  var service = hired([check], start: 10)
  expect service.sync(1) == "request 0: 3-10"
  expect service.move_start(12, on: 11) == ""
  expect service.schedule_of(0) == "3-10"
}

test "a new wait is sent with the plan's dates" {
  var service = on_payroll()
  service.templates[0].after = ["contract"]
  service.templates.push(Template { id: "contract", lead_days: 1, margin_days: 5 })
  expect service.move_start(16, on: 2)
    == "request 2: 10-11, reschedule 0: 14-16 after [2], reschedule 1: 15-16"
}

test "so is the loss of a wait that hasn't ended" {
  var service = hired([laptop, Template { ..ship, depends_on: [], after: ["laptop"] }], start: 20)
  expect service.sync(1) == "request 0: 13-18, request 1: 18-20 after [0]"
  service.templates[1].after = []
  expect service.move_start(21, on: 2) == "reschedule 1: 19-21"
}

test "a wait that has ended drops off a ticket that keeps its dates" {
  var service = shipping()
  service.hire.start = march(22)
  expect service.sync(each(18, 19), [Report { task: 0, outcome: :completed, on: march(18) }]) == ""
  expect service.schedule_of(1) == "18-20"
}

test "work that's tied to the start is redone, whatever its tolerance" {
  orientation = Template {
    id: "orientation",
    tied_to: Ties { start: true },
    lead_days: 1,
    tolerance_days: 5,
  }

  var service = hired([orientation], start: 15)
  expect service.sync(1) == "request 0: 14-15"
  expect service.move_start(16, on: 2) == "cancel 0, request 1: 15-16"
}

test "a new request has no tolerance, even if it could be done today" {
  var service = hired([Template { ..payroll, lead_days: 0 }], start: 2)
  expect service.sync(1) == "request 0: 2-2"
}

test "a tolerance has no upper limit" {
  var service = on_payroll()
  service.templates[0].tolerance_days = Int.max_value()
  expect service.move_start(900, on: 2) == "reschedule 1: 899-900"
}

// In the rest, the slip is within the tolerance, but the old dates would break rule 6, 7 or 9.

test "a ticket isn't left to begin before what it waits for is due" {
  var service = shipping()
  service.templates[0].tolerance_days = 0
  expect service.move_start(22, on: 2) == "reschedule 0: 15-20, reschedule 1: 20-22 after [0]"
}

test "but it's left alone if what it waits for moves and is still due in time" {
  var service = hired([Template { ..laptop, margin_days: 4, tolerance_days: 0 }, ship], start: 20)
  expect service.sync(1) == "request 0: 11-16, request 1: 18-20 after [0]"
  expect service.move_start(22, on: 2) == "reschedule 0: 13-18"
}

test "a reversal has no tolerance, and its replacement isn't left to begin before it's due" {
  reversal = Reversal { action: "clear", lead_days: 1, calendar: :named("Cairo") }
  var service = hired([Template { ..desk, tied_to: Ties { role: true }, reversal }], start: 10)
  expect service.sync(1) == "request 0: 9-10"
  service.hire.role = "sales"
  expect service.report(:completed, [0], on: 8) == "reverse 0: 8-9, request 1: 9-10 after [0]"
  service.calendars[1].holidays.push(march(9))
  expect service.move_start(11, on: 8) == "reschedule 0: 8-10, reschedule 1: 10-11 after [0]"
}

test "a ticket that hasn't begun isn't left to begin in the past" {
  var service = shipping()
  expect service.move_start(22, on: 18) == ""
  expect service.sync(19) == "reschedule 1: 20-22 after [0]"
}

test "a ticket isn't left to begin or end on a new holiday, or to lose a working day to one" {
  var service = hired([Template { ..desk, lead_days: 2, tolerance_days: 7 }], start: 10)
  expect service.sync(1) == "request 0: 8-10"
  service.calendars[0].holidays.push(march(each(8, 9, 10)))
  expect service.move_start(17, on: 2) == "reschedule 0: 15-17"
}

test "nor to begin or end on one when it has time to spare" {
  var service = hired([Template { ..desk, lead_days: 2, tolerance_days: 9 }], start: 10)
  expect service.sync(1) == "request 0: 8-10"
  service.templates[0].lead_days = 1
  holiday = each(8, 9, 10)
  service.calendars[0].holidays.push(march(holiday))
  expect service.move_start(17, on: 2) == if holiday == 9 { "" } else { "reschedule 0: 16-17" }
}

test "a ticket isn't left with less than a lead time that has grown" {
  var service = on_payroll()
  service.templates[0].lead_days = 3
  expect service.move_start(16, on: 2) == "reschedule 0: 13-16, reschedule 1: 15-16"
}

test "a ticket whose wait ended late doesn't hide the shortfall from later calls" {
  var service = shipping()
  expect service.sync(20, [Report { task: 0, outcome: :completed, on: march(19) }])
    == "reschedule 1: 19-21, 1 late by 1: 19-21"
  expect service.sync(20) == "1 late by 1: 19-21"
}
