// How rule 9 follows from the rules about dates.

part of calendar_rules

proof fn tally_counts(own: Calendar, from: Int, to: Int) {
  require from <= to, not own.is_closed_all_week()
  decreases to - from
  claim range_list(from, to).count(day => not own.is_closed_on(day))
    == own.tally(to) - own.tally(from)

  if from < to { tally_counts(own, from, to - 1) }
}

proof fn time_is_workable(schedule: Schedule, lead_days: Int, own: Calendar) {
  require date_rules.has_time_for(lead_days, schedule, own), lead_days >= 0
  require not own.is_closed_all_week()
  claim can_be_worked(schedule, lead_days, own)

  tally_counts(own, schedule.begin + 1, schedule.due + 1)
}

pub proof fn closed_days_are_respected(
  plan: [Task],
  known: [Task],
  steps: [Step],
  calendars: [Calendar],
  today: Day,
) {
  spec followed = followed_by(plan, steps, calendars)

  require are_sound(calendars), lacks_none(plan, steps, calendars)
  require date_rules.can_be_followed(plan, known, steps, followed, today)
  require every id, task in plan {
    if task.status is :reversing {
      date_rules.has_time_for(date_rules.days_to_undo(task), task.schedule, followed[id])
    }
  }

  claim respects_closed_days(plan, steps, calendars)

  prove every id, task in plan {
    every step in steps {
      if task.status is :requested and step.template.id == task.template {
        can_be_worked(task.schedule, step.template.lead_days, followed[id])
      }
    }
  } by {
    time_is_workable(task.schedule, step.template.lead_days, followed[id])
  }
}
