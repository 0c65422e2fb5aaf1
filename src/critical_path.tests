import ./calendar { Calendar }
import ./samples { march, oslo }

fn job_in(source: Calendar, lead_days: Days, waits_for: [Size] = [], target: Int = 30) -> Job {
  workdays = Frozen.of(Workdays.of(source) else panic("it's closed all week"))
  Job { not_before: march(1), lead_days, workdays, waits_for, target: march(target) }
}

test "the longest branch decides both passes, and is the chain" {
  // The last job waits for a short branch and a long one.
  diamond = [
    job_in(calendar.always_open, 2),
    job_in(calendar.always_open, 1, [0]),
    job_in(calendar.always_open, 10, [0]),
    job_in(calendar.always_open, 3, [1, 2], target: 28),
  ]

  spans = earliest(diamond, march(1))
  expect spans.map(span => (span.begin - march(0), span.end - march(0)))
    == [(1, 3), (3, 4), (3, 13), (13, 16)]
  expect deadlines(diamond) == [march(15), march(25), march(25), march(28)]
  expect chain_to(3, diamond, spans) == [0, 2, 3]
  expect chain_to(0, diamond, spans) == [0]
}

test "a job that's underway gets credit for its days, but can't end in the past" {
  jobs = [job_in(calendar.always_open, 10)]
  expect earliest(jobs, march(8)) == [Span { begin: march(1), end: march(11) }]
  expect earliest(jobs, march(13)) == [Span { begin: march(1), end: march(13) }]
}

test "of the waits that end over one weekend, the chain has the first that ends last" {
  jobs = [
    job_in(calendar.always_open, 1),
    job_in(calendar.always_open, 2),
    job_in(calendar.always_open, 2),
    job_in(oslo, 1, [0, 1, 2]),
  ].map(job => Job { ..job, not_before: march(5) })

  spans = earliest(jobs, march(5))
  expect spans[3] == Span { begin: march(8), end: march(9) }
  expect chain_to(3, jobs, spans) == [1, 3]
}
