// Schedules jobs that wait for each other: forward from today to see what's possible, and then
// backward from their targets.

import ./calendar { Day, Days }

pub data Job {
  // The day that it began if it's underway, and otherwise today.
  not_before: Day,
  lead_days: Days,
  // The positions of earlier jobs.
  waits_for: List<Size> = [],
  // When it should end, if there's time and nothing needs it sooner.
  target: Int,
}

pub data Span { begin: Int, end: Int }

// Returns the soonest that each job can be done. One that's overdue is expected today.
pub fn earliest(jobs: [Job], today: Day) -> List<Span> {
  var spans = List<Span>()
  for job in jobs {
    var begin: Int = job.not_before
    for other in job.waits_for { begin = max(begin, spans[other].end) }
    spans.push(Span { begin, end: max(begin + job.lead_days, today) })
  }

  spans
}

// Returns the last day that each job can end without any job missing its target.
pub fn deadlines(jobs: [Job]) -> List<Int> {
  var ends = jobs.map(job => job.target)
  for at in reverse 0..jobs.size {
    begin = ends[at] - jobs[at].lead_days
    for other in jobs[at].waits_for { ends[other] = min(ends[other], begin) }
  }

  ends
}

// Returns the jobs that keep `last` from ending sooner, in order, and ending with it.
pub fn chain_to(last: Size, jobs: [Job], spans: [Span]) -> List<Size> {
  var chain: List<Size> = [last], at = last
  while jobs[at].waits_for.first_where(other => spans[other].end == spans[at].begin)
      is some(other) {
    chain.push(other)
    at = other
  }

  chain.reversed()
}
