import ./calendar { Calendar }
import ./samples { march, oslo }

fn job_in(source: Calendar, lead_days: Days, waits_for: [Size] = [], target: Int = 30) -> Job {
  workdays = Frozen.of(Workdays.of(source) else panic("it's closed all week"))
  Job { not_before: 0, lead_days, workdays, waits_for, target }
}

test "the longest branch decides both passes, and is the chain" {
  // The last job waits for a short branch and a long one.
  diamond = [
    job_in(calendar.always_open, 2),
    job_in(calendar.always_open, 1, [0]),
    job_in(calendar.always_open, 10, [0]),
    job_in(calendar.always_open, 3, [1, 2], target: 28),
  ]

  spans = earliest(diamond, 0)
  expect spans.map(span => (span.begin, span.end)) == [(0, 2), (2, 3), (2, 12), (12, 15)]
  expect deadlines(diamond) == [15, 25, 25, 28]
  expect chain_to(3, diamond, spans) == [0, 2, 3]
  expect chain_to(0, diamond, spans) == [0]
}

test "a job that's underway gets credit for its days, but can't end in the past" {
  jobs = [job_in(calendar.always_open, 10)]
  expect earliest(jobs, 7) == [Span { begin: 0, end: 10 }]
  expect earliest(jobs, 12) == [Span { begin: 0, end: 12 }]
}

test "of the waits that end over one weekend, the chain has the first that ends last" {
  jobs = [
    job_in(calendar.always_open, 1),
    job_in(calendar.always_open, 2),
    job_in(calendar.always_open, 2),
    job_in(oslo, 1, [0, 1, 2]),
  ].map(job => Job { ..job, not_before: march(5) })

  spans = earliest(jobs, march(5))
  expect spans[3] == Span { begin: march(8), end: march(9) }
  expect chain_to(3, jobs, spans) == [1, 3]
}
