// Why a reversal that waits for the nearest work on top of it has waited for all of it.

part of timetable

proof fn stack_is_undone_by(at: Size, day: Int, worked: Worked) {
  spec ids = worked.backlog.ids
  spec followed = worked.given.followed()
  spec today = worked.given.today

  require worked.is_consistent(), at < ids.size, worked.spans[at].end <= day
  require worked.plan[ids[at]].status is not :requested
  decreases at

  claim date_rules.is_over_by(ids[at], day, worked.plan, followed, today)

  undated = worked.undated
  id = ids[at]
  waits = worked.backlog.waits[at]
  if undated[id].status is :obsolete {
    begin = date_rules.latest_begin(undated[id], followed[id], day)
    prove every other in worked.backlog.jobs[at].waits_for {
      if worked.plan[ids[other]].status is not :requested {
        date_rules.is_over_by(ids[other], begin, worked.plan, followed, today)
      }
    } by {
      stack_is_undone_by(other, begin, worked)
    }

    waits_cover_the_rest(waits, id, day, undated, worked.plan, followed, today)
  }
}

proof fn waits_cover_the_rest(
  waits: [TaskId],
  id: TaskId,
  day: Int,
  undated: [Task],
  plan: [Task],
  followed: [Calendar],
  today: Day,
) {
  require only_schedules_differ(undated, plan), reversal_order.covers_stack(waits, id, undated)
  require id < plan.size == followed.size, date_rules.due_date(plan[id], followed[id], today) <= day

  spec begin = date_rules.latest_begin(plan[id], followed[id], day)

  require every other in waits {
    if other < plan.size and plan[other].status is not :requested {
      date_rules.is_over_by(other, begin, plan, followed, today)
    }
  }

  claim date_rules.is_over_by(id, day, plan, followed, today)

  prove every other in waits {
    every upper in 0..plan.size {
      if other < plan.size
          and undated[other].awaits_reversal()
          and date_rules.is_undone_before(upper, other, plan) {
        date_rules.is_over_by(upper, begin, plan, followed, today)
      }
    }
  } by {
    stays_over(
      upper,
      date_rules.latest_begin(plan[other], followed[other], begin),
      begin,
      plan,
      followed,
      today,
    )
  }
}

proof fn stays_over(id: Int, day: Int, later: Int, plan: [Task], followed: [Calendar], today: Day) {
  require date_rules.is_over_by(id, day, plan, followed, today), day <= later
  decreases plan.size - id
  claim date_rules.is_over_by(id, later, plan, followed, today)

  begin = date_rules.latest_begin(plan[id], followed[id], day)
  later_begin = date_rules.latest_begin(plan[id], followed[id], later)
  prove every upper in id + 1..plan.size {
    if date_rules.is_over_by(upper, begin, plan, followed, today) {
      date_rules.is_over_by(upper, later_begin, plan, followed, today)
    }
  } by {
    stays_over(upper, begin, later_begin, plan, followed, today)
  }
}
