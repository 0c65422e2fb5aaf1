// A service with one hire, which puts each answer into words. Dates are in March 2027.

import /newhire { Adjustment }
import /src/calendar { Calendar }
import /src/catalog { Hire, Template }
import /src/ledger { Outcome, Report, TaskId }
import /src/samples { cairo, march, oslo }

pub data Service {
  templates: List<Template>,
  hire: Hire,
  calendars: List<Calendar> = [oslo, cairo],
  latest: Adjustment = Adjustment { tasks: [], instructions: [], shortfall: none, conflicts: [] },
}

pub fn hired(templates: [Template], start: Int, office: Str = "Oslo") -> Service {
  Service { templates, hire: Hire { role: "engineer", office, start: march(start) } }
}

fn dates(begin: Int, end: Int) -> Text { "{begin - march(0)}-{end - march(0)}" }

pub fn Service.dates_of(self, task: TaskId) -> Text {
  dates(@latest.tasks[task].schedule.begin, @latest.tasks[task].schedule.due)
}

// Returns the instructions with their dates and waits, and then any shortfall and conflicts.
pub fn Service.sync(edit self, today: Int, reports: [Report] = []) -> Text {
  @latest = newhire.adjust(@templates, @hire, @latest.tasks, reports, march(today), @calendars)
  var lines = List<Text>()
  for instruction in @latest.instructions {
    schedule = @latest.tasks[instruction.task].schedule
    var line = "{instruction.action.name} {instruction.task}"
    if instruction.action is not :cancel {
      line.add(": {dates(schedule.begin, schedule.due)}")
      if schedule.waits_for.size > 0 { line.add(" after {schedule.waits_for}") }
    }

    lines.push(line)
  }

  if @latest.shortfall is some(late) {
    chain = late.chain.map(link => "{link.task}: {dates(link.begin, link.end)}")
    lines.push("{late.days_late} late by {chain.join(" then ")}")
  }

  for conflict in @latest.conflicts { lines.push("{conflict}") }
  lines.join(", ")
}

pub fn Service.report(edit self, outcome: Outcome, task: TaskId, on: Int) -> Text {
  @sync(on, [Report { task, outcome, on: march(on) }])
}
