// Why a shortfall among the jobs is a true one among the tasks.

part of timetable

spec fn is_link_for(backlog: Backlog, link: Link, at: Size, spans: [Span]) -> Bool {
  at < min(backlog.ids.size, spans.size)
    and link.task == backlog.ids[at]
    and link.begin == spans[at].begin
    and link.end == spans[at].end
}

spec fn position_of(backlog: Backlog, link: Link) -> Size {
  backlog.positions.get(link.task) else backlog.ids.size
}

spec fn is_chain(backlog: Backlog, chain: [Link], spans: [Span]) -> Bool {
  chain.size > 0
    and every link in chain {
      is_link_for(backlog, link, position_of(backlog, link), spans)
    }
    and every other: Size {
      not critical_path.is_held_up_by(position_of(backlog, chain[0]), other, backlog.jobs, spans)
    }
    and every i in 1..chain.size {
      critical_path.is_held_up_by(
        position_of(backlog, chain[i]),
        position_of(backlog, chain[i - 1]),
        backlog.jobs,
        spans,
      )
    }
}

spec fn ends_by(backlog: Backlog, day: Int, plan: [Task], spans: [Span]) -> Bool {
  spans.size == backlog.ids.size and every at, id in backlog.ids {
    id < plan.size and (plan[id].status is not :requested or spans[at].end <= day)
  }
}

spec fn falls_short_by(
  backlog: Backlog,
  shortfall: Shortfall?,
  plan: [Task],
  spans: [Span],
  start: Day,
) -> Bool {
  late = shortfall else return ends_by(backlog, start, plan, spans)
  last = late.chain.last() else return false
  late.days_late > 0
    and last.end == start + late.days_late
    and last.task < plan.size
    and plan[last.task].status is :requested
    and ends_by(backlog, last.end, plan, spans)
    and is_chain(backlog, late.chain, spans)
}

proof fn link_takes_lead_time(link: Link, at: Size, worked: Worked) {
  require worked.is_consistent(), is_link_for(worked.backlog, link, at, worked.spans)
  claim date_rules.takes_lead_time(
    link,
    worked.plan,
    worked.given.steps,
    worked.given.followed(),
    worked.given.today,
  )
}

proof fn first_link_begins_at_once(link: Link, at: Size, worked: Worked) {
  require worked.is_consistent(), is_link_for(worked.backlog, link, at, worked.spans)
  require every other: Size {
    not critical_path.is_held_up_by(at, other, worked.backlog.jobs, worked.spans)
  }

  claim date_rules.begins_at_once(
    link,
    worked.plan,
    worked.given.known,
    worked.given.followed(),
    worked.given.today,
  )
}

proof fn link_is_held_up(link: Link, at: Size, previous: Link, other: Size, worked: Worked) {
  require worked.is_consistent(), is_link_for(worked.backlog, link, at, worked.spans)
  require is_link_for(worked.backlog, previous, other, worked.spans)
  require critical_path.is_held_up_by(at, other, worked.backlog.jobs, worked.spans)
  claim date_rules.is_held_up(link, previous, worked.plan, worked.given.followed())

  prove worked.plan.map(task => task.depends_on) == worked.undated.map(task => task.depends_on)
}

proof fn tickets_are_due_by(day: Int, worked: Worked) {
  require worked.is_consistent(), worked.given.start <= day
  require ends_by(worked.backlog, day, worked.plan, worked.spans)
  claim date_rules.is_ready_by(day, worked.plan, worked.given.followed(), worked.given.today)
}

proof fn lateness_is_reported(shortfall: Shortfall?, worked: Worked) {
  spec given = worked.given

  require worked.is_consistent()
  require falls_short_by(worked.backlog, shortfall, worked.plan, worked.spans, given.start)

  claim date_rules.reports_lateness(
    shortfall,
    given.start,
    worked.plan,
    given.known,
    given.steps,
    given.followed(),
    given.today,
  )

  tickets_are_due_by(given.start + (shortfall?.days_late else 0), worked)
  if shortfall is some(late) {
    chain = late.chain
    backlog = worked.backlog
    first_link_begins_at_once(chain[0], position_of(backlog, chain[0]), worked)
    prove every link in chain {
      date_rules.takes_lead_time(link, worked.plan, given.steps, given.followed(), given.today)
    } by {
      link_takes_lead_time(link, position_of(backlog, link), worked)
    }

    prove every i in 1..chain.size {
      date_rules.is_held_up(chain[i], chain[i - 1], worked.plan, given.followed())
    } by {
      link_is_held_up(
        chain[i],
        position_of(backlog, chain[i]),
        chain[i - 1],
        position_of(backlog, chain[i - 1]),
        worked,
      )
    }
  }
}
