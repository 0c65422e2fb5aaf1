// Results in their own right. Nothing calls these and no other proof needs them, but `stet prove`
// checks each one.

import ./newhire { adjust }
import ./src/calendar { Calendar, Day, always_open }
import ./src/catalog { Hire, Template }
import ./src/critical_path { Job, Span, is_prompt, is_workable }
import ./src/ledger { Report, Task }

// Rule 10, for calendars. Whatever they are, the same tasks are requested, canceled and reversed.
pub proof fn calendars_only_move_dates(
  templates: [Template],
  hire: Hire,
  stored: [Task],
  reports: [Report],
  today: Day,
  these: [Calendar],
  those: [Calendar],
) {
  claim if adjust(templates, hire, stored, reports, today, these) returns a {
    if adjust(templates, hire, stored, reports, today, those) returns b {
      a.tasks.size == b.tasks.size
        and every id, task in a.tasks {
          ledger.is_same_work(task, b.tasks[id]) and task.status == b.tasks[id].status
        }
        and every instruction in a.instructions {
          instruction.action is :reschedule or b.instructions.has(instruction)
        }
    }
  }
}

// No workable schedule beats a prompt one, so a date that `critical_path.earliest` misses can't be
// met.
pub proof fn prompt_is_soonest(at: Size, jobs: [Job], spans: [Span], rival: [Span], today: Day) {
  require at < jobs.size and spans.size == jobs.size and rival.size == jobs.size
  require every other in 0..jobs.size {
    is_prompt(other, jobs, spans, today) and is_workable(other, jobs, rival, today)
  }

  decreases at
  claim spans[at].end <= rival[at].end

  prove every other in jobs[at].waits_for { spans[other].end <= rival[other].end } by {
    prompt_is_soonest(other, jobs, spans, rival, today)
  }

  prove jobs[at].workdays.source.on_or_after(today) <= rival[at].end
}

// With no calendar, each rule about working days is the same rule about calendar days.
pub proof fn every_day_counts(day: Int, count: Int) {
  claim always_open.is_open(day) and always_open.plus(day, count) == day + count
  claim always_open.on_or_after(day) == day and always_open.on_or_before(day) == day
}
