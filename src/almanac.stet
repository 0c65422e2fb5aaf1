// The calendars that a call was given, and which of them each task follows.

import ./calendar { Calendar, CalendarChoice }
import ./calendar_rules
import ./catalog { Step, Template }
import ./ledger { Task, TaskId }
import ./matching
import ./problem { Problem }
import ./workdays { Workdays }

pub type Almanac {
  pub readonly calendars: ProofOnly<List<Calendar>>,
  by_name: Map<Text, Frozen<Workdays>>,
  always_open: Frozen<Workdays>,
}
  claim is_index(@by_name, @calendars) and @always_open.source == calendar.always_open

spec fn is_index(by_name: Map<Text, Frozen<Workdays>>, calendars: [Calendar]) -> Bool {
  every given in calendars {
    by_name.get(given.name) is some(days) and days.source == given
  } and every name, _ in by_name { calendar_rules.is_given(name, calendars) }
}

// Checks the calendars, and that the templates name no others, even if they don't apply to the
// hire.
pub fn Almanac.of(calendars: [Calendar], templates: [Template]) -> Almanac fails Problem {
  claim succeeds
    == (calendar_rules.are_sound(calendars) and calendar_rules.name_no_others(templates, calendars))
  claim if succeeds { result.calendars == calendars }

  var by_name = Map<Text, Frozen<Workdays>>()
  for done, given in calendars {
    invariant is_index(by_name, calendars[..done]) and calendar_rules.are_sound(calendars[..done])

    if by_name.has(given.name) { fail :duplicate_calendar(given.name) }
    by_name[given.name] = prepared(given)
  }

  for template in templates {
    if template.calendar is :named(name) and not by_name.has(name) { fail :unknown_calendar(name) }
    if template.reversal?.calendar is some(:named(name)) and not by_name.has(name) {
      fail :unknown_calendar(name)
    }
  }

  Almanac {
    calendars: proof_only(copy calendars),
    by_name,
    always_open: prepared(calendar.always_open),
  }
}

fn prepared(given: Calendar) -> Frozen<Workdays> fails Problem {
  Frozen.of(Workdays.of(given) else fail :closed_all_week(given.name))
}

fn Almanac.chosen(self, choice: CalendarChoice, office: Text) -> Frozen<Workdays> fails Problem {
  spec expected = calendar_rules.chosen(choice, office, @calendars)
  claim if succeeds { expected == result.source } else { expected is none }

  match choice {
    :every_day => @always_open
    :named(name) => @by_name.get(name) else fail :unknown_calendar(name)
    :office => @by_name.get(office) else fail :unknown_calendar(office)
  }
}

// Returns the calendar of each task if it's open, or of its reversal if that's waiting or
// outstanding. No other task needs one, so those count every day.
pub fn Almanac.followed_by(
  self,
  plan: [Task],
  steps: [Step],
  assigned: [TaskId],
) -> List<Frozen<Workdays>> fails Problem {
  proved require matching.is_plan(assigned, plan, steps)
  claim succeeds == calendar_rules.lacks_none(plan, steps, @calendars)
  claim if succeeds {
    workdays.sources_of(result) == calendar_rules.followed_by(plan, steps, @calendars)
  }

  var followed = List<Frozen<Workdays>>()
  for id, choice in choices_of(plan, steps, assigned) {
    invariant followed.size == id and every other, days in followed {
      calendar_rules.calendar_of(plan[other], steps, @calendars) == days.source
    }

    followed.push(@chosen(choice, plan[id].made_for.office))
  }

  followed
}

fn choices_of(plan: [Task], steps: [Step], assigned: [TaskId]) -> List<CalendarChoice> {
  proved require matching.is_plan(assigned, plan, steps)
  claim result.size == plan.size
  claim every id, task in plan { result[id] == calendar_rules.choice_of(task, steps) }

  var choices = plan.map(choice_for_undoing)
  for at, id in assigned {
    invariant choices.size == plan.size and every other, task in plan {
      if task.status is not :requested or assigned[..at].has(other) {
        choices[other] == calendar_rules.choice_of(task, steps)
      }
    }

    if plan[id].status is :requested { choices[id] = steps[at].template.calendar }
  }

  choices
}

fn choice_for_undoing(task: Task) -> CalendarChoice {
  if task.status is :obsolete | :reversing and task.reversal is some(reversal) {
    reversal.calendar
  } else {
    :every_day
  }
}
