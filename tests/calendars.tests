// Work and reversals that are planned around weekends and holidays. Dates are in March 2027.

import /src/calendar { Calendar, CalendarChoice, Weekday }
import /src/catalog { Condition, Hire, Reversal, Template, Ties }
import /src/ledger { Report }
import /src/samples { cairo, march, oslo }
import ./services { Service, hired, requested }

const ship = Template { id: "ship", lead_days: 2 }

const equipment: List<Template> = [
  Template { id: "laptop", lead_days: 3, calendar: :office },
  Template { ..ship, depends_on: ["laptop"] },
  Template { id: "badge", lead_days: 1, margin_days: 1, calendar: :office },
]

const desk = Template {
  id: "desk",
  tied_to: Ties { office: true },
  lead_days: 1,
  calendar: :office,
  reversal: Reversal { action: "clear", lead_days: 1, calendar: :office },
}

test "each task is planned backward in its own working days" {
  var service = hired(equipment, start: 30)
  expect service.sync(1) == "request 0: 19-24, request 1: 28-30 after [0], request 2: 23-24"
}

test "late work begins on the next working day, and days late are calendar days" {
  var service = hired(equipment, start: 30)
  expect service.sync(20)
    == "request 0: 22-30, request 1: 30-32 after [0], request 2: 23-24, "
      + "2 late by 0: 22-30 then 1: 30-32"
}

test "leaving out past holidays hides a shortfall" {
  var service = hired([Template { id: "laptop", lead_days: 8, calendar: :office }], start: 12)
  service.calendars[0].holidays = [march(3), march(4)]
  expect service.sync(1) == "request 0: 1-15, 3 late by 0: 1-15"
  expect service.sync(5) == "3 late by 0: 1-15"
  service.calendars[0].holidays = []
  expect service.sync(5) == "reschedule 0: 1-12"
}

fn moved_to_cairo() -> Service {
  var service = hired([desk], start: 8)
  expect service.sync(1) == "request 0: 5-8"
  service.hire.office = "Cairo"
  expect service.report(:completed, [0], on: 4) == "reverse 0: 4-5, request 1: 7-8 after [0]"
  service
}

test "a new holiday in the old office reschedules a reversal, and what waits for it" {
  var service = moved_to_cairo()
  service.calendars[0].holidays.push(march(5))
  expect service.sync(4)
    == "reschedule 0: 4-8, reschedule 1: 8-9 after [0], 1 late by 0: 4-8 then 1: 8-9"
  expect service.sync(4) == "1 late by 0: 4-8 then 1: 8-9"
}

test "work whose wait ended on a weekend isn't underway until after Monday" {
  account = Template { id: "account", after: ["check"], lead_days: 2, calendar: :named("Oslo") }
  var service = hired([Template { id: "check", lead_days: 2 }, account], start: 9, office: "Cairo")
  expect service.sync(1) == "request 0: 3-5, request 1: 5-9 after [0]"
  expect service.sync(8, [Report { task: 0, outcome: :completed, on: march(6) }])
    == "reschedule 1: 8-10, 1 late by 1: 8-10"
}

const key = Template {
  id: "key",
  lead_days: 1,
  calendar: :named("Oslo"),
  reversal: Reversal { action: "return", lead_days: 1, calendar: :named("Oslo") },
}

test "starts, reports and calls may fall on closed days" {
  var service = hired([key], start: 6)
  expect service.sync(1) == "request 0: 4-5"
  expect service.sync(6) == "2 late by 0: 4-8"
  expect service.report(:completed, [0], on: 6) == ""
  service.templates = []
  expect service.sync(6) == "reverse 0: 8-9"
}

// The key is reversed on Saturday the 6th, from Monday to Tuesday.
fn key_returned() -> Service {
  var service = requested([key], start: 6)
  service.templates = []
  _ = service.sync(1)
  expect service.report(:completed, [0], on: 6) == "reverse 0: 8-9"
  service
}

test "a reversal may begin later than it did, but never sooner" {
  var service = key_returned()
  service.calendars[0].holidays.push(march(8))
  expect service.sync(6) == "reschedule 0: 9-10"
  service.calendars[0] = Calendar { name: "Oslo" }
  expect service.sync(6) == ""
}

test "a reversal is due sooner when a holiday is dropped, but isn't made overdue" {
  var service = key_returned()
  service.calendars[0].holidays = [march(9), march(10)]
  expect service.sync(8) == "reschedule 0: 8-11"
  service.calendars[0].holidays = []
  (today, expected) = each((8, "reschedule 0: 8-9"), (10, "reschedule 0: 8-10"), (12, ""))
  expect service.sync(today) == expected
}

test "reversals and open tickets are rescheduled in one order of id" {
  var service =
    requested([Template { ..key, id: "pass" }, key, Template { ..key, id: "fob" }], start: 9)
  _ = service.templates.remove(1)
  expect service.report(:completed, [1], on: 5) == "reverse 1: 5-8"
  service.calendars[0].holidays.push(march(8))
  expect service.sync(5) == "reschedule 0: 5-9, reschedule 1: 5-9, reschedule 2: 5-9"
}

test "open work follows its template as it is now, and the office that it was requested for" {
  var service = hired([Template { id: "payroll", lead_days: 1 }], start: 8)
  service.calendars = []
  expect service.sync(1) == "request 0: 7-8"
  service.calendars = [oslo, cairo]
  service.templates[0].calendar = :office
  expect service.sync(2) == "reschedule 0: 5-8"
  service.hire.office = "Cairo"
  expect service.sync(2) == ""
}

test "a reversal keeps the calendar that its task was requested with" {
  var service = requested([key], start: 6)
  service.templates[0].reversal = Reversal { action: "return", calendar: :named("Cairo") }
  _ = service.report(:completed, [0], on: 5)
  service.templates = []
  expect service.sync(5) == "reverse 0: 5-8"
}

test "a margin is counted from the start date, even if that's closed" {
  (margin_days, expected) = each((0, "4-5"), (1, "4-5"), (2, "3-4"))
  var service = hired([Template { ..key, margin_days }], start: each(6, 7))
  expect service.sync(1) == "request 0: {expected}"
}

test "the dates that overdue work keeps move forward to working days" {
  var service = hired([Template { ..key, lead_days: 0 }], start: 5)
  expect service.sync(1) == "request 0: 5-5"
  service.calendars[0].holidays.push(march(5))
  expect service.sync(10) == "reschedule 0: 8-8, 5 late by 0: 8-10"
}

test "a reversal that's yet to be issued counts working days, but a cancel is due today" {
  lamp = Template { id: "lamp", depends_on: ["desk"], calendar: :office }
  var service = requested([desk, lamp], start: 8)
  service.hire.office = "Cairo"
  expect service.report(:completed, [0], on: 6)
    == "cancel 1, request 2: 9-10 after [0], request 3: 10-10 after [2], "
      + "2 late by 1: 6-6 then 0: 8-9 then 2: 9-10 then 3: 10-10"
}

test "closed days can push work past the year 9999" {
  var service = requested([Template { ..ship, lead_days: 2_500_000 }], start: 30)
  service.templates[0].calendar = :office
  expect service.sync(1) fails :past_end_of_calendar
}

test "the office's calendar is only needed if work follows it" {
  var service = hired(equipment, start: 30, office: "Lima")
  expect service.sync(1) fails :unknown_calendar("Lima")
  service.templates = [ship]
  expect service.sync(1) == "request 0: 28-30"
}

test "an outstanding reversal needs the calendar of the office that the hire has left" {
  var service = moved_to_cairo()
  service.calendars = [cairo]
  expect service.sync(5) fails :unknown_calendar("Oslo")
  expect service.report(:reversed, [0], on: 5) == ""
}

test "a reversal needs its calendar once it's waiting, and a cancel needs none" {
  var service = hired([Template { ..desk, calendar: :every_day }], start: 8, office: "Lima")
  service.templates.push(Template { id: "lamp", depends_on: ["desk"], calendar: :named("Oslo") })
  _ = service.sync(1)
  is_finished = each(true, false)
  if is_finished { _ = service.report(:completed, [0], on: 2) }
  service.templates = []
  service.calendars = []
  if is_finished {
    expect service.sync(2) fails :unknown_calendar("Lima")
  } else {
    expect service.sync(2) == "cancel 0, cancel 1"
  }
}

test "faulty calendars are refused, even if nothing follows them" {
  var service = hired([ship], start: 30)
  service.calendars = [oslo, cairo, oslo]
  expect service.sync(1) fails :duplicate_calendar("Oslo")
  service.calendars = [oslo, Calendar { name: "Atlantis", closed_on: copy Weekday.all }]
  expect service.sync(1) fails :closed_all_week("Atlantis")
}

test "a template can't name a calendar that wasn't given, even if it doesn't apply" {
  unused = Template { id: "car", roles: Condition { only: ["sales"] } }
  missing = CalendarChoice.named("oslo")
  template = each(
    Template { ..unused, calendar: missing },
    Template { ..unused, reversal: Reversal { action: "return", calendar: missing } },
  )

  var service = hired([template], start: 30)
  expect service.sync(1) fails :unknown_calendar("oslo")
}
