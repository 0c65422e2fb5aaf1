// The last job waits for a short branch and a long one.
const diamond: List<Job> = [
  Job { not_before: 0, lead_days: 2, target: 30 },
  Job { not_before: 0, lead_days: 1, waits_for: [0], target: 30 },
  Job { not_before: 0, lead_days: 10, waits_for: [0], target: 30 },
  Job { not_before: 0, lead_days: 3, waits_for: [1, 2], target: 28 },
]

test "the longest branch decides both passes, and is the chain" {
  spans = earliest(diamond, 0)
  expect spans.map(span => (span.begin, span.end)) == [(0, 2), (2, 3), (2, 12), (12, 15)]
  expect deadlines(diamond) == [15, 25, 25, 28]
  expect chain_to(3, diamond, spans) == [0, 2, 3]
  expect chain_to(0, diamond, spans) == [0]
}

test "a job that's underway gets credit for its days, but can't end in the past" {
  jobs = [Job { not_before: 0, lead_days: 10, target: 30 }]
  expect earliest(jobs, 7) == [Span { begin: 0, end: 10 }]
  expect earliest(jobs, 12) == [Span { begin: 0, end: 12 }]
}
