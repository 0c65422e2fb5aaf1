// Schedules jobs that wait for each other: forward from today to see what's possible, and then
// backward from their targets. Each job counts in its own working days.

import ./calendar { Day, Days }
import ./problem { Problem }
import ./workdays { Workdays }

pub data Job {
  // The day that it began if it's underway, and otherwise today.
  not_before: Day,
  lead_days: Days,
  workdays: Frozen<Workdays>,
  // The positions of earlier jobs.
  waits_for: List<Size> = [],
  // When it should end, if there's time and nothing needs it sooner.
  target: Int,
}

pub data Span { begin: Int, end: Int }

// A span's days can run past the year 9999, and those in an answer can't.
pub fn on_calendar(day: Int) -> Day fails Problem { Day.of(day) else fail :past_end_of_calendar }

spec fn is_in_order(jobs: [Job]) -> Bool {
  every at, job in jobs {
    every other in job.waits_for { other < at }
  }
}

// Whether a job could really be done in its span, given the others'.
pub spec fn is_workable(at: Size, jobs: [Job], spans: [Span], today: Day) -> Bool {
  own = jobs[at].workdays.source
  spans[at].begin >= jobs[at].not_before
    and own.is_open(spans[at].begin)
    and own.is_open(spans[at].end)
    and spans[at].end >= own.plus(spans[at].begin, jobs[at].lead_days)
    and spans[at].end >= today
    and every other in jobs[at].waits_for { other < at and spans[other].end <= spans[at].begin }
}

// Whether a job loses no working day, before it begins or after.
pub spec fn is_prompt(at: Size, jobs: [Job], spans: [Span], today: Day) -> Bool {
  own = jobs[at].workdays.source
  (spans[at].end == own.on_or_after(today)
      or spans[at].end == own.plus(spans[at].begin, jobs[at].lead_days))
    and (spans[at].begin == own.on_or_after(jobs[at].not_before)
      or any other in jobs[at].waits_for { own.on_or_after(spans[other].end) == spans[at].begin })
}

// Returns the soonest that each job can be done. One that's overdue is expected on its first
// working day from today on.
pub fn earliest(jobs: [Job], today: Day) -> List<Span> {
  claim result.size == jobs.size
  claim every at in 0..jobs.size {
    is_workable(at, jobs, result, today) and is_prompt(at, jobs, result, today)
  }

  var spans = List<Span>()
  for done, job in jobs {
    // A job only waits for earlier ones, so no span has to change once it's worked out.
    invariant spans.size == done and every at in 0..done {
      is_workable(at, jobs, spans, today) and is_prompt(at, jobs, spans, today)
    }

    var ready: Int = job.not_before
    for seen, other in job.waits_for {
      invariant ready >= job.not_before
      invariant every wait in job.waits_for[..seen] { wait < done and spans[wait].end <= ready }
      invariant ready == job.not_before
        or any wait in job.waits_for[..seen] { spans[wait].end == ready }

      ready = max(ready, spans[other].end)
    }

    begin = job.workdays.on_or_after(ready)
    end = max(job.workdays.plus(begin, job.lead_days), job.workdays.on_or_after(today))
    spans.push(Span { begin, end })
  }

  spans
}

// Whether each job from `from` on ends on a working day, and has its lead time between that and the
// ends of those it waits for.
pub spec fn leaves_time_from(from: Int, jobs: [Job], ends: [Int]) -> Bool {
  from >= 0 and ends.size == jobs.size and every at in from..jobs.size {
    own = jobs[at].workdays.source
    own.is_open(ends[at]) and every other in jobs[at].waits_for {
      other < at and ends[other] <= own.plus(ends[at], -jobs[at].lead_days)
    }
  }
}

// Returns the last working day that each job can end without any job missing its target.
pub fn deadlines(jobs: [Job]) -> List<Int> {
  claim result.size == jobs.size
  claim every at, job in jobs { result[at] <= job.target }
  claim if is_in_order(jobs) { leaves_time_from(0, jobs, result) }

  var ends = jobs.map(job => job.target)
  for at in reverse 0..jobs.size {
    invariant if is_in_order(jobs) { leaves_time_from(at, jobs, ends) }

    ends[at] = jobs[at].workdays.on_or_before(ends[at])
    begin = jobs[at].workdays.plus(ends[at], -jobs[at].lead_days)
    for done, other in jobs[at].waits_for {
      invariant if is_in_order(jobs) {
        leaves_time_from(at + 1, jobs, ends)
          and jobs[at].workdays.source.is_open(ends[at])
          and begin == jobs[at].workdays.source.plus(ends[at], -jobs[at].lead_days)
          and every moved in jobs[at].waits_for[..done] { ends[moved] <= begin }
      }

      ends[other] = min(ends[other], begin)
    }
  }

  ends
}

// Whether one job waits for another, and begins on its first working day once that has ended.
pub spec fn is_held_up_by(at: Size, other: Size, jobs: [Job], spans: [Span]) -> Bool {
  at < min(jobs.size, spans.size)
    and other < spans.size
    and jobs[at].waits_for.has(other)
    and jobs[at].workdays.source.on_or_after(spans[other].end) == spans[at].begin
}

// Of the waits that end just in time for a job to begin, the one that ends last.
fn holdup_of(at: Size, jobs: [Job], spans: [Span]) -> Size? {
  claim if result is some(other) {
    is_held_up_by(at, other, jobs, spans)
  } else {
    every other: Size { not is_held_up_by(at, other, jobs, spans) }
  }

  job = jobs[at]
  job.waits_for
    .filter(other => job.workdays.on_or_after(spans[other].end) == spans[at].begin)
    .max_by(other => spans[other].end)
}

// Returns the jobs that keep `last` from ending sooner, in order, and ending with it.
pub fn chain_to(last: Size, jobs: [Job], spans: [Span]) -> List<Size> {
  claim result.last() == last
  claim every i in 1..result.size { is_held_up_by(result[i], result[i - 1], jobs, spans) }
  claim every other: Size { not is_held_up_by(result[0], other, jobs, spans) }

  var chain: List<Size> = [last], at = last
  while holdup_of(at, jobs, spans) is some(other) {
    invariant chain.first() == last and chain.last() == at

    chain.push(other)
    at = other
  }

  chain.reversed()
}
