// Compares one of the library's answers with a company's tickets, and with the slow model.

import /newhire { Adjustment }
import /src/catalog { Template }
import /src/conflicts { Conflict }
import /src/ledger { Report, Schedule, Task }
import ./companies { Company, Ticket }
import ./model

// One call, and the tickets as they were on the way to it.
pub data Exchange {
  // With the schedules that the last call left them.
  told: List<Ticket>,
  // Less the waits that have ended since, and before any of this call's instructions.
  before: List<Ticket>,
  stored: List<Task>,
  reports: List<Report>,
  answer: Adjustment,
}

// The company has to have obeyed the answer, and chosen its plan.
pub fn check_exchange(company: Company, exchange: Exchange) {
  Exchange { told, before, stored, reports, answer } = exchange
  check_plan(company, answer)
  check_dates(company, answer, told, before)
  check_shortfall(company, answer)
  check_conflicts(company, answer)
  if company.templates.any(template => template.tolerance_days > 0) {
    check_tolerances(company, answer, stored, reports)
  }

  again = newhire.adjust(
    company.templates, company.hire, answer.tasks, reports, company.today, company.calendars,
  )
  expect again == Adjustment { ..answer, instructions: [] }
}

fn check_plan(company: Company, answer: Adjustment) {
  expect answer.tasks.size == company.tickets.size
  for id, ticket in company.tickets {
    task = answer.tasks[id]
    expect (task.status is :requested | :completed) == company.is_planned(id)
    expect (task.status is :requested) == (ticket.state is :open)
    expect (task.status is :completed | :obsolete) == (ticket.state is :done)
    if task.status is :obsolete { expect ticket.is_cleared() or not company.is_uncovered(id) }
    if ticket.state is not :open | :told_to_undo { continue }

    expect ticket.schedule == task.schedule
    expect company.is_working_day(id, task.schedule.begin)
      and company.is_working_day(id, task.schedule.due)
    expect task.schedule.due >= company.walk(id, task.schedule.begin, model.days_for(company, id))
    if ticket.state is not :open { continue }

    for other in task.depends_on {
      expect company.tickets[other].state == :done or task.schedule.waits_for.has(other)
    }

    for other in task.schedule.waits_for {
      expect task.schedule.begin >= company.today
      if company.tickets[other].state is :open | :told_to_undo {
        expect answer.tasks[other].schedule.due <= task.schedule.begin
      }
    }
  }
}

// Works out each ticket's dates from the templates, slowly.
fn check_dates(company: Company, answer: Adjustment, told: [Ticket], before: [Ticket]) {
  var ready_on: Int = company.hire.start
  for id, ticket in company.tickets {
    schedule = ticket.schedule
    if ticket.state is :told_to_undo {
      due = model.soonest_due(company, id)
      if before[id].state is :told_to_undo and company.uses_calendars() {
        expect ticket.dates() == model.dates_once_begun(company, id, before[id].schedule, due)
      } else {
        expect schedule.due == due
      }
    }

    if ticket.state is not :open { continue }

    ready_on = max(ready_on, model.soonest_end(company, id))
    due = max(model.deadline(company, id), model.soonest_due(company, id))
    expect schedule.waits_for.map(other => Int(other))
      == model.ids(company).filter(other => model.must_wait(company, id, other))
    planned = if ticket.is_underway {
      model.dates_once_begun(company, id, before[id].schedule, due)
    } else {
      (company.walk(id, due, -model.days_for(company, id)), due)
    }

    is_kept = id < told.size and model.tolerates(company, id, planned, told[id], before[id])
    expect ticket.dates() == if is_kept { told[id].dates() } else { planned }
    expect ticket.is_underway or schedule.begin >= company.today
  }

  expect (answer.shortfall?.days_late else 0) == ready_on - company.hire.start
}

// The chain has to leave no way to be ready sooner.
fn check_shortfall(company: Company, answer: Adjustment) {
  shortfall = answer.shortfall else return
  first = shortfall.chain[0]
  expect shortfall.days_late > 0
  expect first.begin <= company.on_or_after(first.task, company.today)
    or (company.uses_calendars() and company.tickets[first.task].state is :told_to_undo)
  expect shortfall.chain.last()?.end == company.hire.start + shortfall.days_late
  for at, link in shortfall.chain {
    task = answer.tasks[link.task]
    expect not company.tickets[link.task].is_cleared()
    expect link.begin == model.soonest_begin(company, link.task)
    expect link.end == model.soonest_end(company, link.task)
    if at == 0 { continue }
    previous = shortfall.chain[at - 1]
    expect link.begin == company.on_or_after(link.task, previous.end)
    expect task.schedule.waits_for.has(previous.task)
      or company.tickets[previous.task].rests_on.has(link.task)
  }
}

// This goes by what each ticket was told, since that's all that holds its work back.
fn check_conflicts(company: Company, answer: Adjustment) {
  var expected = List<Conflict>()
  for reversing, ticket in company.tickets {
    if ticket.state is not :told_to_undo or ticket.reversal?.allows_overlap == true { continue }
    planned = company.plan.get(ticket.template) else continue
    if company.tickets[planned].state is :done
        or not company.tickets[planned].schedule.waits_for.has(reversing) {
      expected.push(Conflict { reversing, planned })
    }
  }

  expect answer.conflicts == expected
}

// Compares the answer with that of the same call with no tolerances, and not with the model.
fn check_tolerances(company: Company, answer: Adjustment, stored: [Task], reports: [Report]) {
  strict = company.templates.map(template => Template { ..template, tolerance_days: 0 })
  plan = newhire.adjust(strict, company.hire, stored, reports, company.today, company.calendars)
  expect answer.shortfall == plan.shortfall and answer.conflicts == plan.conflicts
  expect answer.instructions
    == plan.instructions.filter(each => answer.tasks[each.task] == plan.tasks[each.task])
  for id, task in answer.tasks {
    planned = plan.tasks[id]
    if task == planned { continue }

    tolerance = company.template(task.template).tolerance_days
    kept = Schedule { ..stored[id].schedule, waits_for: planned.schedule.waits_for }
    expect task.status is :requested and task == Task { ..planned, schedule: kept }
    expect 0 <= planned.schedule.begin - kept.begin <= tolerance
    expect 0 <= planned.schedule.due - kept.due <= tolerance
  }
}
