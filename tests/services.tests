// A service with one hire, which puts each answer into words. Its dates are days of March 2027,
// and go on past the 31st.

import /newhire { Adjustment }
import /src/calendar { Calendar }
import /src/catalog { Hire, Template }
import /src/ledger { Outcome, Report, TaskId }
import /src/samples { cairo, march, oslo }

pub data Service {
  templates: List<Template>,
  hire: Hire,
  calendars: List<Calendar> = [oslo, cairo],
  latest: Adjustment = Adjustment { tasks: [], instructions: [], shortfall: none, conflicts: [] },
}

pub fn hired(templates: [Template], start: Int, office: Str = "Oslo") -> Service {
  Service { templates, hire: Hire { role: "engineer", office, start: march(start) } }
}

// A service that has made its first call, on the 1st.
pub fn requested(templates: [Template], start: Int) -> Service {
  var service = hired(templates, start)
  _ = service.sync(1)
  service
}

fn dates(begin: Int, end: Int) -> Text { "{begin - march(0)}-{end - march(0)}" }

pub fn Service.schedule_of(self, task: TaskId) -> Text {
  schedule = @latest.tasks[task].schedule
  var words = dates(schedule.begin, schedule.due)
  if schedule.waits_for.size > 0 { words.add(" after {schedule.waits_for}") }
  words
}

// Returns the instructions with their dates and waits, and then any shortfall and conflicts.
pub fn Service.sync(edit self, today: Int, reports: [Report] = []) -> Text {
  @latest = newhire.adjust(@templates, @hire, @latest.tasks, reports, march(today), @calendars)
  var lines = List<Text>()
  for instruction in @latest.instructions {
    var line = "{instruction.action.name} {instruction.task}"
    if instruction.action is not :cancel { line.add(": {@schedule_of(instruction.task)}") }
    lines.push(line)
  }

  if @latest.shortfall is some(late) {
    chain = late.chain.map(link => "{link.task}: {dates(link.begin, link.end)}")
    lines.push("{late.days_late} late by {chain.join(" then ")}")
  }

  for each in @latest.conflicts { lines.push("conflict ({each.reversing}, {each.planned})") }
  lines.join(", ")
}

// Makes a call on the day that this happened to the tasks.
pub fn Service.report(edit self, outcome: Outcome, tasks: [TaskId], on: Int) -> Text {
  @sync(on, tasks.map(task => Report { task, outcome, on: march(on) }))
}
