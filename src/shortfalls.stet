// Says whether the start date can be met, and if not, which chain of work is responsible.

import ./backlog { Backlog }
import ./calendar { Day }
import ./critical_path { Span, on_calendar }
import ./ledger { Task, TaskId }
import ./problem { Problem }

// The soonest that a task can be done, or undone if it has left the plan.
pub data Link { task: TaskId, begin: Day, end: Day }

// A start date that can't be met. Each link of the chain waits for the one before it.
pub data Shortfall { days_late: Int, chain: List<Link> }

pub fn find(backlog: Backlog, plan: [Task], spans: [Span], start: Day) -> Shortfall? fails Problem {
  proved require spans.size == backlog.ids.size
  claim if succeeds { falls_short_by(backlog, result, plan, spans, start) }

  // A tie goes to the later job, so that the chain runs to its end.
  var worst: Size? = none, end: Int = start + 1
  for at, span in spans {
    invariant if worst is some(last) {
      last < at
        and end > start
        and spans[last].end == end
        and plan[backlog.ids[last]].status is :requested
    } else {
      end == start + 1
    }

    if plan[backlog.ids[at]].status is :requested and span.end >= end {
      worst = at
      end = span.end
    }
  }

  chain = chain_to(backlog, try worst, spans)
  Shortfall { days_late: end - start, chain }
}

fn chain_to(backlog: Backlog, last: Size, spans: [Span]) -> List<Link> fails Problem {
  claim if succeeds {
    is_chain(backlog, result, spans) and is_link_for(backlog, result[result.size - 1], last, spans)
  }

  path = critical_path.chain_to(last, backlog.jobs, spans)
  var chain = List<Link>()
  for done, at in path {
    invariant chain.size == done
    invariant every i, link in chain { is_link_for(backlog, link, path[i], spans) }

    span = spans[at]
    chain.push(Link {
      task: backlog.ids[at],
      begin: on_calendar(span.begin),
      end: on_calendar(span.end),
    })
  }

  chain
}

pub spec fn is_link_for(backlog: Backlog, link: Link, at: Size, spans: [Span]) -> Bool {
  at < min(backlog.ids.size, spans.size)
    and link.task == backlog.ids[at]
    and link.begin == spans[at].begin
    and link.end == spans[at].end
}

pub spec fn position_of(backlog: Backlog, link: Link) -> Size {
  backlog.positions.get(link.task) else backlog.ids.size
}

spec fn is_chain(backlog: Backlog, chain: [Link], spans: [Span]) -> Bool {
  chain.size > 0
    and every link in chain {
      is_link_for(backlog, link, position_of(backlog, link), spans)
    }
    and every other: Size {
      not critical_path.is_held_up_by(position_of(backlog, chain[0]), other, backlog.jobs, spans)
    }
    and every i in 1..chain.size {
      critical_path.is_held_up_by(
        position_of(backlog, chain[i]),
        position_of(backlog, chain[i - 1]),
        backlog.jobs,
        spans,
      )
    }
}

pub spec fn ends_by(backlog: Backlog, day: Int, plan: [Task], spans: [Span]) -> Bool {
  spans.size == backlog.ids.size and every at, id in backlog.ids {
    id < plan.size and (plan[id].status is not :requested or spans[at].end <= day)
  }
}

pub spec fn falls_short_by(
  backlog: Backlog,
  shortfall: Shortfall?,
  plan: [Task],
  spans: [Span],
  start: Day,
) -> Bool {
  late = shortfall else return ends_by(backlog, start, plan, spans)
  last = late.chain.last() else return false
  late.days_late > 0
    and last.end == start + late.days_late
    and last.task < plan.size
    and plan[last.task].status is :requested
    and ends_by(backlog, last.end, plan, spans)
    and is_chain(backlog, late.chain, spans)
}
