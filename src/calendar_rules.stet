// Which calendar each task follows, and the rules about calendars, as `adjust` claims them. Like
// those in rules.stet, they call none of the code that they judge.

import ./calendar { Calendar, CalendarChoice }
import ./catalog { Step, Template }
import ./ledger { Task }

pub spec fn is_given(name: Text, calendars: [Calendar]) -> Bool {
  any given in calendars { given.name == name }
}

// No two share a name, and none is closed all week.
pub spec fn are_sound(calendars: [Calendar]) -> Bool {
  every at, given in calendars {
    not given.is_closed_all_week() and every other in calendars[..at] { other.name != given.name }
  }
}

pub spec fn name_no_others(templates: [Template], calendars: [Calendar]) -> Bool {
  every template in templates {
    (if template.calendar is :named(name) { is_given(name, calendars) })
      and if template.reversal is some(reversal) and reversal.calendar is :named(name) {
        is_given(name, calendars)
      }
  }
}

// Open work goes by its template as it is now, and a reversal by what it was requested with.
pub spec fn choice_of(task: Task, steps: [Step]) -> CalendarChoice {
  match task.status {
    :requested => steps.first_where(step => step.template.id == task.template)?.template.calendar
      else :every_day
    :obsolete | :reversing => task.reversal?.calendar else :every_day
    else => :every_day
  }
}

// None if the calendar that's chosen wasn't given.
pub spec fn chosen(choice: CalendarChoice, office: Text, calendars: [Calendar]) -> Calendar? {
  match choice {
    :every_day => calendar.always_open
    :named(name) => calendars.first_where(given => given.name == name)
    :office => calendars.first_where(given => given.name == office)
  }
}

pub spec fn calendar_of(task: Task, steps: [Step], calendars: [Calendar]) -> Calendar? {
  chosen(choice_of(task, steps), task.made_for.office, calendars)
}

pub spec fn lacks_none(plan: [Task], steps: [Step], calendars: [Calendar]) -> Bool {
  every task in plan { calendar_of(task, steps, calendars) is not none }
}

// Each task's calendar, for a plan that lacks none.
pub spec fn followed_by(plan: [Task], steps: [Step], calendars: [Calendar]) -> [Calendar] {
  plan.map(task => calendar_of(task, steps, calendars) else calendar.always_open)
}
