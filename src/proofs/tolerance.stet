// Why the rules about dates still hold once some tickets have kept theirs. `worked.plan` has the
// plan's dates, and `final` has those that the tickets end the call with.

part of timetable

proof fn steps_follow_their_waits(worked: Worked) {
  require worked.is_consistent(), worked.backlog.is_in_order_of(worked.given.assigned)
  require every id in worked.given.assigned { id < worked.plan.size }
  claim tolerances.waits_come_first(worked.given.assigned, worked.plan)
}

spec fn Worked.leads_to(self, final: [Task]) -> Bool {
  @is_consistent()
    and is_plan(@given.assigned, @plan, @given.steps)
    and only_moves_earlier(@plan, final)
    and tolerances.has_kept(@backlog, @given.assigned.size, final, @plan, @given, @spans)
}

proof fn is_planned_or_workable(at: Size, final: [Task], worked: Worked) {
  require worked.leads_to(final), at < worked.backlog.ids.size

  spec id = worked.backlog.ids[at]

  claim final[id].schedule == worked.plan[id].schedule
    or is_workable(worked.backlog, at, final[id].schedule, final, worked.spans)
}

proof fn undoing_is_unmoved(
  id: TaskId,
  day: Int,
  plan: [Task],
  final: [Task],
  followed: [Calendar],
  today: Day,
) {
  require only_moves_earlier(plan, final), id < plan.size, plan[id].status is not :requested
  decreases plan.size - id
  claim date_rules.is_over_by(id, day, final, followed, today)
    == date_rules.is_over_by(id, day, plan, followed, today)

  prove final.map(task => task.depends_on) == plan.map(task => task.depends_on)

  if id < followed.size {
    begin = date_rules.latest_begin(plan[id], followed[id], day)
    prove every upper in id + 1..plan.size {
      if plan[upper].status is not :requested {
        date_rules.is_over_by(upper, begin, final, followed, today)
          == date_rules.is_over_by(upper, begin, plan, followed, today)
      }
    } by {
      undoing_is_unmoved(upper, begin, plan, final, followed, today)
    }
  }
}

proof fn workable_dates_can_be_followed(
  at: Size,
  dates: Schedule,
  step: Step,
  final: [Task],
  worked: Worked,
) {
  spec given = worked.given
  spec ids = worked.backlog.ids

  require worked.is_consistent(), only_moves_earlier(worked.plan, final), at < ids.size

  spec task = worked.plan[ids[at]]

  require task.status is :requested, task.template == step.template.id, given.steps.has(step)
  require dates.begin <= task.schedule.begin, dates.waits_for == task.schedule.waits_for
  require is_workable(worked.backlog, at, dates, final, worked.spans)

  claim date_rules.can_follow(
    ids[at],
    dates,
    step,
    final,
    given.known,
    given.steps,
    given.followed(),
    given.today,
  )

  job = worked.backlog.jobs[at]
  waits = worked.backlog.waits[at]
  prove is_schedule_for(
    task.schedule,
    job,
    waits,
    worked.spans[at],
    worked.deadlines[at],
    given.today,
  )
  prove is_requested_job(ids[at], job, waits, worked.undated, given)
  ticket_may_begin(at, dates, step, final, worked)
  prove every other in job.waits_for {
    date_rules.is_over_by(ids[other], dates.begin, final, given.followed(), given.today)
  } by {
    if worked.plan[ids[other]].status is not :requested {
      stack_is_undone_by(other, dates.begin, worked)
      undoing_is_unmoved(ids[other], dates.begin, worked.plan, final, given.followed(), given.today)
    } else {
      prove dates.waits_for.has(ids[other])
      prove is_requested_job(
        ids[other],
        worked.backlog.jobs[other],
        worked.backlog.waits[other],
        worked.undated,
        given,
      )
    }
  }

  prove every other in dates.waits_for {
    any position in job.waits_for { ids[position] == other }
  }
}

proof fn planned_dates_can_be_followed(
  id: TaskId,
  step: Step,
  plan: [Task],
  final: [Task],
  given: Given,
) {
  require only_moves_earlier(plan, final), id < plan.size

  spec schedule = plan[id].schedule

  require date_rules.can_follow(
    id,
    schedule,
    step,
    plan,
    given.known,
    given.steps,
    given.followed(),
    given.today,
  )

  claim date_rules.can_follow(
    id,
    schedule,
    step,
    final,
    given.known,
    given.steps,
    given.followed(),
    given.today,
  )

  dates_change_no_waits(id, step, plan, final, given.steps)
  prove every other in schedule.waits_for {
    date_rules.is_over_by(other, schedule.begin, final, given.followed(), given.today)
  } by {
    if plan[other].status is not :requested {
      undoing_is_unmoved(other, schedule.begin, plan, final, given.followed(), given.today)
    }
  }
}

proof fn kept_dates_can_be_followed(final: [Task], worked: Worked) {
  spec given = worked.given

  require worked.leads_to(final)

  claim date_rules.can_be_followed(final, given.known, given.steps, given.followed(), given.today)

  prove every at, id in worked.backlog.ids {
    every step in given.steps {
      if final[id].status is :requested and final[id].template == step.template.id {
        date_rules.can_follow(
          id,
          final[id].schedule,
          step,
          final,
          given.known,
          given.steps,
          given.followed(),
          given.today,
        )
      }
    }
  } by {
    if final[id].schedule == worked.plan[id].schedule {
      ticket_can_be_followed(at, step, worked)
      planned_dates_can_be_followed(id, step, worked.plan, final, given)
    } else {
      workable_dates_can_be_followed(at, final[id].schedule, step, final, worked)
    }
  }
}

proof fn kept_dates_hide_no_lateness(shortfall: Shortfall?, final: [Task], worked: Worked) {
  spec given = worked.given

  require worked.leads_to(final)
  require date_rules.reports_lateness(
    shortfall,
    given.start,
    worked.plan,
    given.known,
    given.steps,
    given.followed(),
    given.today,
  )

  claim date_rules.reports_lateness(
    shortfall,
    given.start,
    final,
    given.known,
    given.steps,
    given.followed(),
    given.today,
  )

  // The chain may start from the day that work began, which no tolerance moves.
  prove every at, id in worked.backlog.ids {
    if final[id].status is :requested
        and date_rules.is_underway(id, given.known, given.followed()[id], given.today) {
      final[id].schedule.begin == worked.plan[id].schedule.begin
    }
  } by {
    is_planned_or_workable(at, final, worked)
  }

  lateness_carries_over(shortfall, worked.plan, final, given)
}

proof fn lateness_carries_over(shortfall: Shortfall?, plan: [Task], final: [Task], given: Given) {
  require only_moves_earlier(plan, final), given.followed().size == plan.size
  require every id, task in plan {
    if date_rules.is_underway(id, given.known, given.followed()[id], given.today) {
      final[id].schedule.begin == task.schedule.begin
    }
  }

  require date_rules.reports_lateness(
    shortfall,
    given.start,
    plan,
    given.known,
    given.steps,
    given.followed(),
    given.today,
  )

  claim date_rules.reports_lateness(
    shortfall,
    given.start,
    final,
    given.known,
    given.steps,
    given.followed(),
    given.today,
  )

  prove final.map(task => task.depends_on) == plan.map(task => task.depends_on)
}

proof fn nothing_is_over_early(at: Size, day: Int, final: [Task], worked: Worked) {
  spec given = worked.given
  spec ids = worked.backlog.ids

  require worked.leads_to(final), at < ids.size
  require date_rules.is_over_by(ids[at], day, final, given.followed(), given.today)
  decreases at

  claim worked.spans[at].end <= day

  id = ids[at]
  job = worked.backlog.jobs[at]
  waits = worked.backlog.waits[at]
  prove date_rules.due_date(final[id], given.followed()[id], given.today) <= day
  prove critical_path.is_prompt(at, worked.backlog.jobs, worked.spans, given.today)
  if final[id].status is :requested {
    is_planned_or_workable(at, final, worked)
    prove is_requested_job(id, job, waits, worked.undated, given)
    prove is_schedule_for(
      worked.plan[id].schedule,
      job,
      waits,
      worked.spans[at],
      worked.deadlines[at],
      given.today,
    )
  } else {
    prove is_undoing_job(id, job, waits, worked.undated, given.followed()[id], given.today)
    if final[id].status is :obsolete {
      begin = date_rules.latest_begin(final[id], given.followed()[id], day)
      prove final.map(task => task.depends_on) == worked.undated.map(task => task.depends_on)
      prove every other in worked.backlog.jobs[at].waits_for {
        worked.spans[other].end <= begin
      } by {
        prove waits.has(ids[other])
        prove date_rules.is_undone_before(ids[other], id, final)
        nothing_is_over_early(other, begin, final, worked)
      }

      prove worked.spans[at].begin <= begin
    }
  }
}

proof fn followable_dates_are_workable(
  at: Size,
  dates: Schedule,
  step: Step,
  final: [Task],
  worked: Worked,
) {
  spec given = worked.given
  spec ids = worked.backlog.ids

  require worked.leads_to(final), at < ids.size

  spec task = worked.plan[ids[at]]

  require task.status is :requested, task.template == step.template.id, given.steps.has(step)
  require dates.waits_for == task.schedule.waits_for
  require date_rules.can_follow(
    ids[at],
    dates,
    step,
    final,
    given.known,
    given.steps,
    given.followed(),
    given.today,
  )

  claim is_workable(worked.backlog, at, dates, final, worked.spans)

  job = worked.backlog.jobs[at]
  waits = worked.backlog.waits[at]
  prove is_schedule_for(
    task.schedule,
    job,
    waits,
    worked.spans[at],
    worked.deadlines[at],
    given.today,
  )
  prove is_requested_job(ids[at], job, waits, worked.undated, given)
  prove job.lead_days == step.template.lead_days
    and job.workdays.source == given.followed()[ids[at]]
  prove every other in job.waits_for { worked.spans[other].end <= dates.begin } by {
    prove dates.waits_for.has(ids[other])
    nothing_is_over_early(other, dates.begin, final, worked)
  }

  prove worked.spans[at].begin <= dates.begin
}

proof fn small_slip_is_tolerated(position: Size, final: [Task], worked: Worked) {
  spec given = worked.given

  require worked.leads_to(final), position < given.assigned.size

  spec id = given.assigned[position]
  spec step = given.steps[position]

  require final[id].status is :requested

  claim not tolerance_rules.is_moved_needlessly(
    id,
    step,
    final,
    given.known,
    given.missed_cancels,
    given.steps,
    given.followed(),
    given.today,
  )

  planned = worked.plan[id].schedule
  if given.known.get(id)?.schedule is some(told) and worked.backlog.positions.get(id) is some(at) {
    kept = Schedule { ..planned, begin: told.begin, due: told.due }
    if date_rules.can_follow(
      id,
      kept,
      step,
      final,
      given.known,
      given.steps,
      given.followed(),
      given.today,
    ) {
      followable_dates_are_workable(at, kept, step, final, worked)
    }
  }
}

proof fn small_slips_are_tolerated(final: [Task], worked: Worked) {
  spec given = worked.given

  require worked.leads_to(final)

  claim tolerance_rules.tolerates_small_slips(
    final,
    given.known,
    given.missed_cancels,
    given.steps,
    given.followed(),
    given.today,
  )

  prove every position, id in given.assigned {
    if final[id].status is :requested {
      not tolerance_rules.is_moved_needlessly(
        id,
        given.steps[position],
        final,
        given.known,
        given.missed_cancels,
        given.steps,
        given.followed(),
        given.today,
      )
    }
  } by {
    small_slip_is_tolerated(position, final, worked)
  }
}
