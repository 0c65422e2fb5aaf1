// Which calendar each task follows, and the rules about calendars, as `adjust` claims them. Like
// those in rules.stet, they call none of the code that they judge.

part proofs/calendar_rules

import ./calendar { Calendar, CalendarChoice, Day }
import ./catalog { Step, Template }
import ./date_rules
import ./ledger { Schedule, Task }

pub spec fn is_given(name: Text, calendars: [Calendar]) -> Bool {
  any given in calendars { given.name == name }
}

// No two share a name, and none is closed all week.
pub spec fn are_sound(calendars: [Calendar]) -> Bool {
  every at, given in calendars {
    not given.is_closed_all_week() and every other in calendars[..at] { other.name != given.name }
  }
}

pub spec fn name_no_others(templates: [Template], calendars: [Calendar]) -> Bool {
  every template in templates {
    (if template.calendar is :named(name) { is_given(name, calendars) })
      and if template.reversal is some(reversal) and reversal.calendar is :named(name) {
        is_given(name, calendars)
      }
  }
}

// Open work goes by its template as it is now, and a reversal by what its task keeps.
pub spec fn choice_of(task: Task, steps: [Step]) -> CalendarChoice {
  match task.status {
    :requested => steps.first_where(step => step.template.id == task.template)?.template.calendar
      else :every_day
    :obsolete | :reversing => task.reversal?.calendar else :every_day
    else => :every_day
  }
}

// None if the calendar that's chosen wasn't given.
pub spec fn chosen(choice: CalendarChoice, office: Text, calendars: [Calendar]) -> Calendar? {
  match choice {
    :every_day => calendar.always_open
    :named(name) => calendars.first_where(given => given.name == name)
    :office => calendars.first_where(given => given.name == office)
  }
}

pub spec fn calendar_of(task: Task, steps: [Step], calendars: [Calendar]) -> Calendar? {
  chosen(choice_of(task, steps), task.made_for.office, calendars)
}

pub spec fn lacks_none(plan: [Task], steps: [Step], calendars: [Calendar]) -> Bool {
  every task in plan { calendar_of(task, steps, calendars) is not none }
}

// Each task's calendar, for a plan that lacks none.
pub spec fn followed_by(plan: [Task], steps: [Step], calendars: [Calendar]) -> [Calendar] {
  plan.map(task => calendar_of(task, steps, calendars) else calendar.always_open)
}

// Whether people are at work on a schedule's first and last days, and on enough days after the
// first.
spec fn can_be_worked(schedule: Schedule, lead_days: Int, own: Calendar) -> Bool {
  opaque
  schedule.begin <= schedule.due
    and not own.is_closed_on(schedule.begin)
    and not own.is_closed_on(schedule.due)
    and range_list(schedule.begin + 1, schedule.due + 1).count(day => not own.is_closed_on(day))
      >= lead_days
}

// Rule 9, judged straight from the closed weekdays and the holidays.
pub spec fn respects_closed_days(plan: [Task], steps: [Step], calendars: [Calendar]) -> Bool {
  opaque
  every task in plan {
    calendar_of(task, steps, calendars) is some(own) and match task.status {
      :requested => every step in steps {
        if step.template.id == task.template {
          can_be_worked(task.schedule, step.template.lead_days, own)
        }
      }
      :reversing => can_be_worked(task.schedule, task.reversal?.lead_days else 0, own)
      else => true
    }
  }
}
