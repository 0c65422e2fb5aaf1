// A slow model of the plan, its waits and its dates, worked out from a company's own tickets. It
// shares no code with the library or with its claims, so that one slip can't change both.

import /src/catalog { Template }
import /src/ledger { Schedule }
import ./companies { Company, Ticket }

// Works out the plan from the tickets as they were before the call. A new ticket is only good if no
// old one would do, and an open one gives way to the same work if that's done for good.
pub fn choose_plan(edit company: Company, before: [Ticket]) {
  last_plan = replace(edit company.plan, Map())
  for template in company.templates
      .filter(each => needs(company, each))
      .sorted_by(each => each.id[..]) {
    if last_plan.get(template.id) is some(id) and can_use(company, before[id], template) {
      is_dispensable = before[id].state is :open
        and not before.any(other => other.was_done() and other.rests_on.has(id))
      done =
        before.find_last_where(other => other.is_permanent() and can_use(company, other, template))
      company.plan[template.id] = if is_dispensable { done else id } else { id }
    } else {
      found = before.find_last_where(ticket => can_use(company, ticket, template))
        else company.tickets.find_where(ticket => can_use(company, ticket, template))
      company.plan[template.id] = found else panic("needed work wasn't requested")
    }
  }
}

fn needs(company: Company, template: Template) -> Bool {
  (template.roles.only.is_empty() or company.hire.role == "engineer")
    and (template.offices.except.is_empty() or company.hire.office != "Oslo")
}

// The planned tickets that a template's work is built on.
fn base_of(company: Company, template: Template) -> Set<Int> {
  var base = Set<Int>()
  for id in template.depends_on {
    other = company.template(id)
    if needs(company, other) {
      base.add(company.plan[id])
    } else {
      base.add_all(base_of(company, other))
    }
  }

  base
}

fn can_use(company: Company, ticket: Ticket, template: Template) -> Bool {
  if ticket.template != template.id or ticket.state is not :open | :done { return false }
  if template.tied_to.role and ticket.made_for.role != company.hire.role { return false }
  if template.tied_to.office and ticket.made_for.office != company.hire.office { return false }
  if template.tied_to.start and ticket.made_for.start != company.hire.start { return false }
  base = base_of(company, template)
  ticket.built_on.size == base.size
    and base.all(planned => ticket.built_on.any(id => is_as_good_as(company, id, planned)))
}

fn is_as_good_as(company: Company, id: Int, planned: Int) -> Bool {
  template = company.template(company.tickets[planned].template)
  id == planned
    or (company.tickets[id].is_permanent() and can_use(company, company.tickets[id], template))
}

pub fn must_wait(company: Company, id: Int, other: Int) -> Bool {
  ticket = company.tickets[id]
  if company.is_settled(id) or company.is_settled(other) or ticket.is_underway { return false }
  if ticket.state is :done { return company.tickets[other].rests_on.has(id) }
  if ticket.state is not :open { return false }
  if company.is_planned(other) {
    forerunners = forerunners(company, company.template(ticket.template))
    return forerunners.any(each => each == other or is_done_on_top_of(company, each, other))
  }

  company.tickets[other].template == ticket.template
    and company.tickets[other].reversal?.allows_overlap == false
}

// The planned tickets that have to finish before a template's work.
fn forerunners(company: Company, template: Template) -> List<Int> {
  (template.depends_on + template.after).flat_map(id => {
    if needs(company, company.template(id)) {
      List.filled(1, company.plan[id])
    } else {
      forerunners(company, company.template(id))
    }
  })
}

// Whether a ticket is done, and is built on the other with only done work in between.
fn is_done_on_top_of(company: Company, id: Int, other: Int) -> Bool {
  company.tickets[id].state is :done
    and company.tickets[id].built_on.any(
      base => base == other or is_done_on_top_of(company, base, other)
    )
}

pub fn ids(company: Company) -> List<Int> { List.filled_by(company.tickets.size, id => id) }

// How long a ticket takes to do, or to undo if it has left the plan.
pub fn days_for(company: Company, id: Int) -> Int {
  match company.tickets[id].state {
    :open => company.template(company.tickets[id].template).lead_days
    :told_to_stop => 0
    else => company.tickets[id].reversal?.lead_days else panic("it can't be reversed")
  }
}

// The dates of an issued reversal, or of work that's underway, are checked against its old ones.
pub fn soonest_begin(company: Company, id: Int) -> Int {
  ticket = company.tickets[id]
  if ticket.is_underway or ticket.state is :told_to_undo { return ticket.schedule.begin }
  waits = ids(company).filter(other => must_wait(company, id, other))
  company.on_or_after(id, waits.map(other => soonest_end(company, other)).max() else company.today)
}

pub fn soonest_due(company: Company, id: Int) -> Int {
  company.walk(id, soonest_begin(company, id), days_for(company, id))
}

pub fn soonest_end(company: Company, id: Int) -> Int {
  max(soonest_due(company, id), company.on_or_after(id, company.today))
}

pub fn deadline(company: Company, id: Int) -> Int {
  var day = company.walk(
    id,
    company.hire.start,
    -company.template(company.tickets[id].template).margin_days,
  )
  for other in ids(company).filter(each => must_wait(company, each, id)) {
    day = min(day, company.walk(other, deadline(company, other), -days_for(company, other)))
  }

  company.on_or_before(id, day)
}

// Work that has begun keeps its first day, and is left overdue but isn't made so.
pub fn dates_once_begun(company: Company, id: Int, was: Schedule, due: Int) -> (Int, Int) {
  (
    company.on_or_after(id, was.begin),
    max(due, company.on_or_after(id, min(was.due, company.today))),
  )
}

// Whether an open ticket keeps its dates, in place of the planned ones. `told` is the ticket as the
// last call left it, and `was` is the same once its waits have ended.
pub fn tolerates(
  company: Company,
  id: Int,
  planned: (Int, Int),
  told: Ticket,
  was: Ticket,
) -> Bool {
  tolerance = company.template(told.template).tolerance_days
  (begin, due) = told.dates()
  begin <= planned.0 <= begin + tolerance
    and due <= planned.1 <= due + tolerance
    and was.schedule.waits_for == company.tickets[id].schedule.waits_for
    and was.schedule.begin == begin
    and can_work(company, id, begin, due)
}

// Whether an open ticket's team could still do the work on these dates.
fn can_work(company: Company, id: Int, begin: Int, due: Int) -> Bool {
  company.is_working_day(id, begin)
    and company.is_working_day(id, due)
    and due >= company.walk(id, begin, days_for(company, id))
    and (company.tickets[id].is_underway or begin >= company.today)
    and company.tickets[id].schedule.waits_for.all(other => {
      soonest_end(company, other) <= begin
        and (company.tickets[other].state is not :open
          or company.tickets[other].schedule.due <= begin)
    })
}
