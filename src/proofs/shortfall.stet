// Why a shortfall among the jobs is a true one among the tasks.

part of timetable

proof fn link_takes_lead_time(link: Link, at: Size, worked: Worked) {
  require worked.is_consistent(), is_link_for(worked.backlog, link, at, worked.spans)
  claim date_rules.takes_lead_time(
    link,
    worked.plan,
    worked.given.steps,
    worked.given.followed(),
    worked.given.today,
  )
}

proof fn first_link_begins_at_once(link: Link, at: Size, worked: Worked) {
  require worked.is_consistent(), is_link_for(worked.backlog, link, at, worked.spans)
  require every other: Size {
    not critical_path.is_held_up_by(at, other, worked.backlog.jobs, worked.spans)
  }

  claim date_rules.begins_at_once(
    link,
    worked.plan,
    worked.given.known,
    worked.given.followed(),
    worked.given.today,
  )
}

proof fn link_is_held_up(link: Link, at: Size, previous: Link, other: Size, worked: Worked) {
  require worked.is_consistent(), is_link_for(worked.backlog, link, at, worked.spans)
  require is_link_for(worked.backlog, previous, other, worked.spans)
  require critical_path.is_held_up_by(at, other, worked.backlog.jobs, worked.spans)
  claim date_rules.is_held_up(link, previous, worked.plan, worked.given.followed())

  prove worked.plan.map(task => task.depends_on) == worked.undated.map(task => task.depends_on)
}

proof fn tickets_are_due_by(day: Int, worked: Worked) {
  require worked.is_consistent(), worked.given.start <= day
  require shortfalls.ends_by(worked.backlog, day, worked.plan, worked.spans)
  claim date_rules.is_ready_by(day, worked.plan, worked.given.followed(), worked.given.today)
}

proof fn lateness_is_reported(shortfall: Shortfall?, worked: Worked) {
  spec given = worked.given

  require worked.is_consistent()
  require shortfalls.falls_short_by(
    worked.backlog, shortfall, worked.plan, worked.spans, given.start,
  )

  claim date_rules.reports_lateness(
    shortfall,
    given.start,
    worked.plan,
    given.known,
    given.steps,
    given.followed(),
    given.today,
  )

  tickets_are_due_by(given.start + (shortfall?.days_late else 0), worked)
  if shortfall is some(late) {
    chain = late.chain
    backlog = worked.backlog
    first_link_begins_at_once(chain[0], position_of(backlog, chain[0]), worked)
    prove every link in chain {
      date_rules.takes_lead_time(link, worked.plan, given.steps, given.followed(), given.today)
    } by {
      link_takes_lead_time(link, position_of(backlog, link), worked)
    }

    prove every i in 1..chain.size {
      date_rules.is_held_up(chain[i], chain[i - 1], worked.plan, given.followed())
    } by {
      link_is_held_up(
        chain[i],
        position_of(backlog, chain[i]),
        chain[i - 1],
        position_of(backlog, chain[i - 1]),
        worked,
      )
    }
  }
}
