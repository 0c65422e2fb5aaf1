// The cases from the ticket on working days, and some of their neighbors. Dates are in March 2027.

import /newhire { Adjustment }
import /src/calendar { Calendar, CalendarChoice, Weekday }
import /src/catalog { Condition, Hire, Reversal, Template, Ties }
import /src/ledger { Outcome, Report, TaskId }
import /src/samples { cairo, march, oslo }

type Service {
  templates: List<Template>,
  hire: Hire,
  calendars: List<Calendar> = [oslo, cairo],
  latest: Adjustment = Adjustment { tasks: [], instructions: [], shortfall: none, conflicts: [] },
}

fn hired(templates: [Template], start: Int, office: Str = "Oslo") -> Service {
  Service { templates, hire: Hire { role: "engineer", office, start: march(start) } }
}

fn dates(begin: Int, end: Int) -> Text { "{begin - march(0)}-{end - march(0)}" }

// Returns the instructions with their dates and waits, and then any shortfall and conflicts.
fn Service.sync(edit self, today: Int, reports: [Report] = []) -> Text {
  @latest = newhire.adjust(@templates, @hire, @latest.tasks, reports, march(today), @calendars)
  var lines = List<Text>()
  for instruction in @latest.instructions {
    schedule = @latest.tasks[instruction.task].schedule
    var line = "{instruction.action.name} {instruction.task}"
    if instruction.action is not :cancel {
      line.add(": {dates(schedule.begin, schedule.due)}")
      if schedule.waits_for.size > 0 { line.add(" after {schedule.waits_for}") }
    }

    lines.push(line)
  }

  if @latest.shortfall is some(late) {
    chain = late.chain.map(link => "{link.task}: {dates(link.begin, link.end)}")
    lines.push("{late.days_late} late by {chain.join(" then ")}")
  }

  for conflict in @latest.conflicts { lines.push("{conflict}") }
  lines.join(", ")
}

fn Service.report(edit self, outcome: Outcome, task: TaskId, on: Int) -> Text {
  @sync(on, [Report { task, outcome, on: march(on) }])
}

const ship = Template { id: "ship", lead_days: 2 }

const equipment: List<Template> = [
  Template { id: "laptop", lead_days: 3, calendar: :office },
  Template { ..ship, depends_on: ["laptop"] },
  Template { id: "badge", lead_days: 1, margin_days: 1, calendar: :office },
]

const desk = Template {
  id: "desk",
  tied_to: Ties { office: true },
  lead_days: 1,
  calendar: :office,
  reversal: Reversal { action: "clear", lead_days: 1, calendar: :office },
}

test "the office's calendar is only needed if work follows it" {
  var service = hired(equipment, start: 30, office: "Lima")
  expect service.sync(1) fails :unknown_calendar("Lima")
  service.templates = [ship]
  expect service.sync(1) == "request 0: 28-30"
}

test "an outstanding reversal needs the calendar of the office that the hire has left" {
  var service = hired([desk], start: 8)
  _ = service.sync(1)
  service.hire.office = "Cairo"
  _ = service.report(:completed, 0, on: 4)
  service.calendars = [cairo]
  expect service.sync(5) fails :unknown_calendar("Oslo")
  expect service.report(:reversed, 0, on: 5) == ""
}

test "a reversal needs its calendar once it's waiting, and a cancel needs none" {
  var service = hired([Template { ..desk, calendar: :every_day }], start: 8, office: "Lima")
  service.templates.push(Template { id: "lamp", depends_on: ["desk"], calendar: :named("Oslo") })
  _ = service.sync(1)
  is_finished = each(true, false)
  if is_finished { _ = service.report(:completed, 0, on: 2) }
  service.templates = []
  service.calendars = []
  if is_finished {
    expect service.sync(2) fails :unknown_calendar("Lima")
  } else {
    expect service.sync(2) == "cancel 0, cancel 1"
  }
}

test "faulty calendars are refused, even if nothing follows them" {
  var service = hired([ship], start: 30)
  service.calendars = [oslo, cairo, oslo]
  expect service.sync(1) fails :duplicate_calendar("Oslo")
  service.calendars = [oslo, Calendar { name: "Atlantis", closed_on: copy Weekday.all }]
  expect service.sync(1) fails :closed_all_week("Atlantis")
}

test "a template can't name a calendar that wasn't given, even if it doesn't apply" {
  unused = Template { id: "car", roles: Condition { only: ["sales"] } }
  missing = CalendarChoice.named("oslo")
  template = each(
    Template { ..unused, calendar: missing },
    Template { ..unused, reversal: Reversal { action: "return", calendar: missing } },
  )

  var service = hired([template], start: 30)
  expect service.sync(1) fails :unknown_calendar("oslo")
}
