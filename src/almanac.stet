// The calendars that a call was given, and which of them each task follows.

import ./calendar { Calendar, CalendarChoice }
import ./catalog { Step, Template }
import ./ledger { Task, TaskId }
import ./problem { Problem }
import ./workdays { Workdays }

pub type Almanac { by_name: Map<Text, Frozen<Workdays>>, always_open: Frozen<Workdays> }

// Checks the calendars, and that the templates name no others, even if they don't apply to the
// hire.
pub fn Almanac.of(calendars: [Calendar], templates: [Template]) -> Almanac fails Problem {
  var by_name = Map<Text, Frozen<Workdays>>()
  for given in calendars {
    if by_name.has(given.name) { fail :duplicate_calendar(given.name) }
    by_name[given.name] = prepared(given)
  }

  for template in templates {
    if template.calendar is :named(name) and not by_name.has(name) { fail :unknown_calendar(name) }
    if template.reversal?.calendar is some(:named(name)) and not by_name.has(name) {
      fail :unknown_calendar(name)
    }
  }

  Almanac { by_name, always_open: prepared(calendar.always_open) }
}

fn prepared(given: Calendar) -> Frozen<Workdays> fails Problem {
  Frozen.of(Workdays.of(given) else fail :closed_all_week(given.name))
}

fn Almanac.named(self, name: Text) -> Frozen<Workdays> fails Problem {
  @by_name.get(name) else fail :unknown_calendar(name)
}

// Returns the calendar of each task if it's open, or of its reversal if that's waiting or
// outstanding. No other task needs one, so those count every day.
pub fn Almanac.followed_by(
  self,
  tasks: [Task],
  steps: [Step],
  assigned: [TaskId],
) -> List<Frozen<Workdays>> fails Problem {
  var followed = List<Frozen<Workdays>>()
  for id, choice in choices_of(tasks, steps, assigned) {
    followed.push(match choice {
      :every_day => @always_open
      :named(name) => @named(name)
      :office => @named(tasks[id].made_for.office)
    })
  }

  followed
}

fn choices_of(tasks: [Task], steps: [Step], assigned: [TaskId]) -> List<CalendarChoice> {
  var choices = tasks.map(choice_for_undoing)
  for at, id in assigned {
    if tasks[id].status is :requested { choices[id] = steps[at].template.calendar }
  }

  choices
}

fn choice_for_undoing(task: Task) -> CalendarChoice {
  if task.status is :obsolete | :reversing and task.reversal is some(reversal) {
    reversal.calendar
  } else {
    :every_day
  }
}
