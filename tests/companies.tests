// The ticket system for generated histories. A company keeps its own tickets, from the instructions
// and its own work, and judges each instruction against those.

import /src/calendar { Calendar, CalendarChoice, Weekday }
import /src/catalog { Hire, Reversal, Template }
import /src/instructions { Instruction }
import /src/ledger { Outcome, Report, Schedule, Task }
import /src/samples { march }

pub type State = open | told_to_stop | stopped | done | told_to_undo | undone

// `rests_on` has every ticket under it, at any depth, and `built_on` just the nearest.
pub data Ticket {
  template: Text,
  made_for: Hire,
  built_on: Set<Int>,
  rests_on: Set<Int>,
  reversal: Reversal?,
  state: State,
  // As the last instruction gave it, less the waits that have ended since.
  schedule: Schedule,
  changed_on: Int? = none,
  is_underway: Bool = false,
}

pub fn Ticket.was_done(self) -> Bool { @state is :done | :told_to_undo | :undone }

pub fn Ticket.is_permanent(self) -> Bool { @state is :done and @reversal is none }

pub fn Ticket.is_cleared(self) -> Bool { @state is :stopped | :undone or @is_permanent() }

pub fn Ticket.dates(self) -> (Int, Int) { (@schedule.begin, @schedule.due) }

pub data Company {
  templates: List<Template> = [],
  calendars: List<Calendar> = [],
  hire: Hire = Hire { role: "engineer", office: "Oslo", start: march(8) },
  today: Int = march(0),
  tickets: List<Ticket> = [],
  // The ticket that the company counts on for each template that's needed.
  plan: Map<Text, Int> = Map(),
  sent: List<Report> = [],
  unsent: List<Report> = [],
}

pub fn Company.template(self, id: Str) -> Template {
  @templates.first_where(template => template.id == id) else panic("no such template")
}

pub fn Company.uses_calendars(self) -> Bool { not @calendars.is_empty() }

pub fn Company.is_uncovered(self, id: Int) -> Bool {
  @tickets.all(other => other.is_cleared() or not other.rests_on.has(id))
}

pub fn Company.is_planned(self, id: Int) -> Bool { @plan.get(@tickets[id].template) == id }

pub fn Company.is_settled(self, id: Int) -> Bool {
  @tickets[id].is_cleared() or (@tickets[id].state is :done and @is_planned(id))
}

// The calendar of a ticket's work, or of its reversal once it's done.
fn Company.choice_of(self, ticket: Ticket) -> CalendarChoice {
  match ticket.state {
    :open => @templates.first_where(each => each.id == ticket.template)?.calendar else :every_day
    :done | :told_to_undo => ticket.reversal?.calendar else :every_day
    else => :every_day
  }
}

pub fn Company.is_working_day(self, id: Int, day: Int) -> Bool {
  name = match @choice_of(@tickets[id]) {
    :every_day => return true
    :named(named) => named
    :office => @tickets[id].made_for.office
  }

  given = @calendars.first_where(each => each.name == name) else panic("no such calendar")
  weekday = Weekday.all[(Int(Weekday.thursday) + day).floor_mod(7)]
  not given.closed_on.has(weekday) and not given.holidays.any(holiday => holiday == day)
}

// The ticket's nth working day after this one, or before it if `count` is negative.
pub fn Company.walk(self, id: Int, from: Int, count: Int) -> Int {
  var day = from, left = count.abs()
  while left > 0 {
    day += count.sign()
    if @is_working_day(id, day) { left -= 1 }
  }

  day
}

pub fn Company.on_or_after(self, id: Int, day: Int) -> Int { @walk(id, day - 1, 1) }

pub fn Company.on_or_before(self, id: Int, day: Int) -> Int { @walk(id, day + 1, -1) }

pub fn Company.obey(edit self, instruction: Instruction, task: Task) {
  id = instruction.task
  expect task.schedule.waits_for.all(other => other < @tickets.size)
  match instruction.action {
    :request => @open_ticket(task)
    :reschedule => {
      expect @tickets[id].state is :open
        or (@uses_calendars() and @tickets[id].state is :told_to_undo)
      @tickets[id].schedule = task.schedule
    }
    :cancel => {
      expect @tickets[id].state == :open
      @tickets[id].state = :told_to_stop
      @tickets[id].is_underway = false
    }
    :reverse => {
      expect @tickets[id].state == :done and @is_uncovered(id)
      expect task.reversal is not none and task.reversal == @tickets[id].reversal
      expect task.schedule.begin == @on_or_after(id, @today)
      @tickets[id].state = :told_to_undo
      @tickets[id].schedule = task.schedule
    }
  }
}

fn Company.open_ticket(edit self, task: Task) {
  var built_on = Set<Int>(), rests_on = Set<Int>()
  for id in task.depends_on {
    built_on.add(id)
    rests_on.add(id)
    rests_on.add_all(@tickets[id].rests_on)
  }

  template = task.template
  reversal = @template(template).reversal
  expect task.id == @tickets.size and task.schedule.begin >= @today
  @tickets.push(Ticket {
    template,
    made_for: @hire,
    built_on,
    rests_on,
    reversal,
    state: :open,
    schedule: task.schedule,
  })
}

// A ticket is undone in the first way that its template ever gave.
pub fn Company.learn_reversals(edit self) {
  for template in @templates {
    for edit ticket in @tickets {
      if ticket.template == template.id { ticket.reversal = ticket.reversal else template.reversal }
    }
  }
}

// The ticket system sees for itself when a wait ends, and work can't have begun before then.
pub fn Company.end_waits(edit self) {
  for id, ticket in copy @tickets {
    for other in ticket.schedule.waits_for.filter(each => @is_settled(each)) {
      ended = @tickets[other].changed_on else panic("it settled without a report")
      edit schedule = @tickets[id].schedule
      schedule.begin = max(schedule.begin, ended)
      schedule.waits_for.retain(each => each != other)
    }

    schedule = @tickets[id].schedule
    @tickets[id].is_underway = ticket.state is :open | :told_to_undo
      and schedule.waits_for.is_empty()
      and @on_or_after(id, schedule.begin) < @today
  }
}

// A ticket system may take any report as the end of a wait for a cancel. So a ticket only goes on
// to wait for the reversal if it's told to. Call `end_waits` first, since it needs these waits.
pub fn Company.forget_cancels(edit self, stored: [Task], reports: [Report]) {
  for report in reports.filter(each => stored[each.task].status is :canceling) {
    for edit ticket in @tickets {
      ticket.schedule.waits_for.retain(other => other != report.task)
    }
  }
}

fn Company.report(edit self, task: Size, outcome: Outcome, state: State, on: Int) {
  @tickets[task].state = state
  @tickets[task].changed_on = on
  @unsent.push(Report { task, outcome, on })
}

// Even a ticket that was confirmed as canceled may turn out to be done.
pub fn Company.finish(edit self, id: Size, on: Int) {
  if @tickets[id].state is :open | :told_to_stop | :stopped { @report(id, :completed, :done, on) }
}

pub fn Company.confirm(edit self, id: Size, on: Int) {
  if @tickets[id].state is :told_to_stop { @report(id, :canceled, :stopped, on) }
  if @tickets[id].state is :told_to_undo { @report(id, :reversed, :undone, on) }
}

pub fn Company.resend(edit self, pick: Size) {
  if @sent.size > 0 { @unsent.push(@sent[pick % @sent.size]) }
}

pub fn Company.send_reports(edit self) -> List<Report> {
  reports = replace(edit @unsent, [])
  @sent.extend(reports)
  reports
}
